# Notes

## Rules that must always hold
1. Every absence mark gets exactly one outcome.
2. A note never excuses a lesson outside its stated period and travel allowance.
3. A note never excuses a child that it isn't about.
4. A present mark is never changed.
5. A pupil who disappears midway through the day is always listed as DISAPPEARED, even if the
   register looks mistaken, unless a note, a trip or the office's log accounts for it. If they were
   last seen signing in, only notes or trips that begin after that can account for a later lesson.
6. Nobody is called about a lesson that a note or a trip covers, unless a sighting had ended the
   note or trip, or shown that the pupil missed the trip.
7. Once a sighting has ended a note or a trip, or shown that the pupil missed the trip, it never
   excuses them from a later lesson, on any date.
8. A time such as `1:30` is never taken for the night.
9. An absence is `logged` only by that pupil's own entry for that date, and never by one that a
   sighting overtook before the lesson began.
10. A family is left out of Calls home only with `--uncalled`, and only if one of its own pupils has
    a `called` entry for that date, made once each listed pupil's first unexplained lesson had
    begun. The option changes no mark's outcome.

## Other rules
These are the ones that neither SPEC.md nor README.md gives.

### Notes and trips
- A note from one date to another is one unbroken period, and not the same hours of each day.
- Travel is at most 1,440 minutes, and isn't added to a date that has no time.
- Each row of trips.csv is a trip of its own.
- If periods overlap, a missed trip may stop covering a pupil partway through a lesson. They then
  count as due back at that time.

### The office's log
- An entry ends a note or a trip for later dates even if it's made after the last lesson, or on a
  date that has no marks.
- An entry doesn't join up with a note, a trip or another entry to cover a lesson. Nor is a present
  mark queried because the pupil is signed out.
- An entry's sighting counts for "seen since" and for a call's label, but isn't attendance at a
  lesson.
- A pupil who's signed `out` before a lesson, is due back during it and attends the next one gets a
  call, unless they signed back in during that lesson. With a note, it would be a likely mistake.

### Calls
- A pupil has been "seen since" a lesson if they're marked in for one that neither starts nor ends
  before it, or if the office saw them at or after its start. They were "last seen" in the lesson
  that starts latest, or by the office if that was at least as late.
- A call mentions a sibling's note that reaches one of its lessons, but doesn't name the pupil.
- The "On the list" lines come below a call's lessons, and above any sibling's note. A trip gets one
  even if it would have reached only a lesson from before the pupil was seen.
- A call doesn't say "Back in school" for a lesson by whose start the pupil had missed the trip on
  that same date, even if they'd also missed it on an earlier one.

### Likely mistakes
- "The whole class is marked absent" means that nobody is marked in, and that at least two of the
  pupils timetabled for it are marked absent. They have to outnumber those of it whom no note, trip
  or entry accounts for, and who have no mark on that register, even if they have one on another.
- Such a register is a likely mistake if at least two of its pupils, and more than half of those
  whom no note, trip or entry accounts for, attended either side. Other such registers are passed
  over in finding the lessons on either side, as are lessons in which the pupil has no mark. A first
  lesson needs only the one after it.
- If a whole class is marked absent in its last lesson, its pupils are all listed for a call, with a
  remark about the register.
- A register that's on nobody's timetable isn't a class. If an exam's register is all marked absent
  by mistake, its pupils get calls.
- A pupil who was due back during a lesson "attended the next" only if they're marked in for it.
- A pupil with no timetable for the day isn't taken to have free periods.

### Registers to check
- A register expects the pupils who are timetabled for it, and any that it has a blank mark for. A
  blank whose date, period, class or pupil can't be placed is passed over, and isn't refused.
- A pupil who's left without a mark is listed with where they were last seen, unless they've been
  seen since. A register that nobody is marked on names a pupil only if it's waiting for just one.
- A register is due once any lesson that starts as late, or later, has a mark. So a blank lesson
  after everyone else's last isn't reported until the next day has marks, and a mark that's entered
  for a later date makes all of today's registers due.

### Reading the files
- Each file's cells may be separated by commas, semicolons, tabs or bars, as its header shows.
- Children's names, marks, events and headings may be in any case, but ids, families, classes,
  periods, days and schedules have to match exactly.
- In a child's name, `i`, `ı`, `I` and `İ` count as one letter. So siblings whose names differ only
  in those have to be given by id.
- `all` is refused if it's also the name of one of several siblings.
- A second mark for a pupil on the same register is refused.
- An entry is refused if its `until` is missing, unwanted or not a later time, if its pupil or event
  is unknown, or if its date isn't in the calendar.
- A ditto mark that also breaks the CSV, as one that's never closed does, gets a message for each.
- A timetabled period that has no bell on a date isn't held. Periods may overlap.
- One bad row in any file stops every command. Only the first file with bad rows is reported, since
  later files refer to it, and office.csv is checked last.

### The commands
- Without `--date`, `report` and `marks` show each date that has marks, and `covered` shows every
  date in the calendar. A school day with no marks at all is reported only with `--date`, even if
  the log has entries for it.
- `marks` gives a late mark the outcome `late` or `late_excused`.
- `marks` and `covered` accept `--uncalled`, and ignore it.
