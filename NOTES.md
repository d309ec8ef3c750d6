# Notes

## Open questions
- **Does a note excuse a lesson that it only partly covers?** Taken as no: every minute of the
  lesson has to be covered. A dentist visit that ends five minutes into a lesson doesn't explain
  missing all of it.
- **What if a whole class is marked absent in its last lesson?** That looks like a register mistake,
  but each pupil has also disappeared. The safer rule wins, so they're all listed for a call, with a
  remark about the register.
- **Does one child's note cover their siblings?** Only if it names them, or says `all`. Otherwise
  the call mentions the sibling's note.
- **Has a pupil on a trip's list disappeared?** Taken as no, so the list has to be of those who
  really went. They're shown under Excused. One who's marked in at school during the trip, and then
  absent, is also under Registers to check, but gets no call. Should they?
- **Should a late mark be queried against a note?** Taken as no, since pupils often come back early.
  So a pupil with a note for the day, who's marked late and then absent, is just excused.
- **Has a pupil with no mark disappeared?** Only an absence mark leads to a call. A pupil who's left
  off a register is listed under Registers to check, with where they were last seen.
- **Should a register that nobody is marked on name its pupils?** Only if it's waiting for just
  one, as in a one-to-one lesson, since naming them all would print whole classes after every bell.
  So two pupils who both leave before a lesson for two, which is left blank, aren't named.
- **When is a register due?** The program has no clock, so it's once any lesson that starts as late,
  or later, has a mark. A blank lesson after everyone else's last isn't reported until the next day
  has marks, and a mark that's entered for a later date makes all of today's registers due.
- **Should a school day with no marks at all be reported?** Only with `--date`, since registers.csv
  may hold just some dates. Otherwise a day that was left out of it is skipped without a word.
- **How small can a whole class be?** Taken as two. So a class of two who both skip the morning, and
  come to the next lesson, are listed as likely mistakes and get no call.
- **Is a register that's on nobody's timetable a class?** Taken as no, since it may hold only the
  truants of one. If an exam's register is all marked absent by mistake, its pupils get calls.
- **Can a gap in a pupil's timetable be trusted?** Taken as yes. If a row is missing, or its `day`
  is misspelled, skipping that lesson is listed as a likely mistake and gets no call.
- **Should `2:00` be refused?** Times are read on the 24-hour clock, so a note from `2:00` with no
  `until` excuses the whole school day, though the parent may have meant the afternoon.
- **Should one bad row stop the report?** Taken as yes, since a report made from part of the data
  could leave a child out and still look complete.

## Rules that must always hold
1. Every absence mark gets exactly one outcome.
2. A note never excuses a lesson outside its stated period and travel allowance.
3. A note never excuses a child that it isn't about.
4. A present mark is never changed.
5. A pupil who disappears midway through the day without a note is always listed, even if the
   register looks mistaken.
6. Nobody is called about a lesson that a note or a school trip covers.

## Other rules
- A late mark counts as seeing the pupil, and never leads to a call. Its outcome is `late` or
  `late_excused`.
- A pupil has been "seen since" a lesson if they're marked in for one that neither starts nor ends
  before it. They were "last seen" in the one that starts latest.
- Calls are by family, most urgent first: disappeared, then not seen all day, then seen since.
- "The whole class is marked absent" means that nobody is marked in, and that at least two of the
  pupils timetabled for it are marked absent. They have to outnumber those of it who have no note or
  trip and no mark on that register, even if they have one on another.
- Such a register is a likely mistake if at least two of its pupils, and more than half of those
  with no note or trip, attended either side. Other such registers are passed over in finding the
  lessons on either side, as are lessons in which the pupil has no mark. A first lesson needs only
  the one after it.
- A pupil who was due back during a lesson "attended the next" only if they're marked in for it.
- A pupil with no timetable for the day isn't taken to have free periods.
- A register expects the pupils who are timetabled for it, and any that it has a blank mark for. A
  blank whose date, period, class or pupil can't be placed is passed over, and isn't refused.
- A present mark is queried only if the whole lesson is in a stated period, without its travel. So
  is a late mark, but only against a trip.
- A note from one date to another is one unbroken period, and not the same hours of each day.
- Travel is at most 1,440 minutes, and isn't added to a date that has no time.
- A first name that fits two siblings is refused, and so is `all` if it's also one sibling's name.
- Children's names, marks and headings may be in any case, but ids, families, classes, periods, days
  and schedules have to match exactly.
- Each file's cells may be separated by commas, semicolons, tabs or bars, as its header shows.
- A second mark for a pupil on the same register is refused.
- A timetabled period that has no bell on a date isn't held. Periods may overlap.
- Only the first file with bad rows is reported, since later files refer to it.
- Without `--date`, `report` and `marks` show each date that has marks, and `covered` shows every
  date in the calendar.
