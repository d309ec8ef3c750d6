# Notes

## Rules that must always hold
1. Every absence mark gets exactly one outcome.
2. A note never excuses a lesson outside its stated period and travel allowance.
3. A note never excuses a child that it isn't about.
4. A present mark is never changed.
5. A pupil who disappears midway through the day is always listed as DISAPPEARED, even if the
   register looks mistaken, unless a note, a trip or the office's log accounts for it. If they were
   last seen signing in, only notes or trips that begin after that can account for a later lesson.
6. Nobody is called about a lesson that a note or a trip covers, unless a sighting had ended the
   note or trip, or shown that the pupil missed the trip.
7. Once a sighting has ended a note or a trip, or shown that the pupil missed the trip, it never
   excuses them from a later lesson, on any date.
8. A time such as `1:30` is never taken for the night.
9. An absence is `logged` only by that pupil's own entry for that date, and never by one that a
   sighting overtook before the lesson began.
10. A family is left out of Calls home only with `--uncalled`, and only if one of its own pupils has
    a `called` entry for that date, made once each listed pupil's first unexplained lesson had
    begun. The option changes no mark's outcome.

## Other rules
- A note doesn't excuse a lesson that it only partly covers.
- A child's note covers a sibling only if it names them, or says `all`. Otherwise the sibling's call
  mentions the note, unless a mark or the log had ended it for the child whom it names.
- A pupil on a trip's list is taken to be on it until they're seen during it, so the list has to be
  of those who really went. Each row of trips.csv is a trip of its own.
- A call has a line for each trip that the pupil was seen during on that date, if that trip or its
  travel would have reached into one of the call's lessons, even an earlier one. These lines come
  below the lessons and above any sibling's note.
- A call says "Back in school" only for a note or a trip that was ended before one of the call's
  lessons began, and that would have reached into that lesson. So if the marks had cut a trip off by
  then anyway, on that same date, it has just its "On the list" line. That holds even if the trip
  was first missed on an earlier date.
- An entry ends a note or a trip for later dates even if it's made after the last lesson, or on a
  date that has no marks.
- An entry doesn't join up with a note, a trip or another entry to cover a lesson. Nor is a present
  mark queried because the pupil is signed out.
- A pupil who's signed `out` before a lesson, is due back during it and attends the next one gets a
  call, unless they signed back in during that lesson. With a note, it would be a likely mistake.
- A pupil who's signed `out`, and never signs back in, is listed only if they have an unexplained
  absence. So `out` from 13:35 to 13:50, in the last lesson, gets no call.
- If periods overlap, a trip may stop covering a pupil partway through a lesson. They then count as
  due back at that time.
- Only an absence mark leads to a call. A pupil who's left off a register is listed under Registers
  to check, with where they were last seen.
- A late mark counts as seeing the pupil, and never leads to a call. Its outcome is `late` or
  `late_excused`.
- A pupil has been "seen since" a lesson if they're marked in for one that neither starts nor ends
  before it, or if the office saw them at or after its start. They were "last seen" in the lesson
  that starts latest, or by the office if that was at least as late.
- Calls are by family, most urgent first: disappeared, then not seen all day, then seen since.
- With `--uncalled`, a family with a pupil who has DISAPPEARED stays even if it was rung after they
  vanished, so it may be rung twice.
- "The whole class is marked absent" means that nobody is marked in, and that at least two of the
  pupils timetabled for it are marked absent. They have to outnumber those of it whom no note, trip
  or entry accounts for, and who have no mark on that register, even if they have one on another.
- Such a register is a likely mistake if at least two of its pupils, and more than half of those
  whom no note, trip or entry accounts for, attended either side. Other such registers are passed
  over in finding the lessons on either side, as are lessons in which the pupil has no mark. A first
  lesson needs only the one after it.
- If a whole class is marked absent in its last lesson, its pupils are all listed for a call, with a
  remark about the register.
- A class can be as small as two. So a class of two who both skip the morning, and come to the next
  lesson, are listed as likely mistakes and get no call.
- A register that's on nobody's timetable isn't a class. If an exam's register is all marked absent
  by mistake, its pupils get calls.
- A pupil who was due back during a lesson "attended the next" only if they're marked in for it.
- A pupil with no timetable for the day isn't taken to have free periods.
- A gap in a pupil's timetable is trusted. If a row is missing, or its `day` is misspelled, skipping
  that lesson is listed as a likely mistake and gets no call.
- A register expects the pupils who are timetabled for it, and any that it has a blank mark for. A
  blank whose date, period, class or pupil can't be placed is passed over, and isn't refused.
- A register is due once any lesson that starts as late, or later, has a mark. So a blank lesson
  after everyone else's last isn't reported until the next day has marks, and a mark that's entered
  for a later date makes all of today's registers due.
- A register that nobody is marked on names a pupil only if it's waiting for just one.
- A present mark is queried only if the whole lesson is in a stated period, without its travel. So
  is a late mark, but only against a trip.
- A note from one date to another is one unbroken period, and not the same hours of each day.
- Travel is at most 1,440 minutes, and isn't added to a date that has no time.
- A first name that fits two siblings is refused, and so is `all` if it's also one sibling's name.
- Children's names, marks, events and headings may be in any case, but ids, families, classes,
  periods, days and schedules have to match exactly.
- In a child's name, `i`, `ı`, `I` and `İ` count as one letter. So siblings whose names differ only
  in those have to be given by id.
- Each file's cells may be separated by commas, semicolons, tabs or bars, as its header shows.
- A ditto mark that also breaks the CSV, as one that's never closed does, gets a message for each.
- A second mark for a pupil on the same register is refused.
- A timetabled period that has no bell on a date isn't held. Periods may overlap.
- One bad row stops the report. Only the first file with bad rows is reported, since later files
  refer to it. A bad row in office.csv stops `covered` too.
- Without `--date`, `report` and `marks` show each date that has marks, and `covered` shows every
  date in the calendar. A school day with no marks at all is reported only with `--date`, even if
  the log has entries for it.
