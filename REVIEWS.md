# Reviews

## 2027-01-08, at 991949a
**No bug found.** Tried on the built program:
- Files: a byte-order mark, CR LF, semicolons, stray quotes, ragged rows, repeated columns and rows,
  control characters and formulas, odd names, dates, times and travel, a file cut short, links, and
  the output of `marks` as registers.csv. Each was read rightly or refused, apart from item 7 below.
- 3,000 random schools with overlapping periods, notes, trips and entries. The summary and the calls
  agreed with `marks`, and `--uncalled` took out just the families that NOTES.md says. Shuffling the
  rows of every file but office.csv changed no outcome.
- The 2,000-pupil year: 2 to 5 s and 560 MB. With everyone absent, or with a daily note for every
  family and a daily trip for all, it took about 10 s and 660 MB at most.

### For the owner to decide
These follow the written rules, but each can leave a missing child without a call. Each was seen by
changing sample/, where Cy (P3) is present for periods 1 and 2 on 2027-01-11, and then disappears.

1. **A note outlasts a teacher's sighting.** With the note `Lee,Cy,2027-01-11,,,flu`, Cy's last two
   lessons are excused, and his present marks are only queried. If he's absent, late, absent and
   absent, there isn't even a query. Only the office's log can end a note.
2. **A trip or a note of several days starts afresh each day.** With the trip
   `Camp,P3,2027-01-11,2027-01-12`, Monday's marks show that Cy missed it, but he's `on_trip` when
   he's absent all Tuesday. A two-day note likewise excuses Tuesday after he signed in on Monday.
3. **`--uncalled` hides what happens after a call, unless it's a disappearance.** After
   `2027-01-11,08:30,P1,called`, about Ada, her brother Ben is left out though he's absent all day
   with no note. So is a pupil who's rung about at 09:30, skips period 3 and comes back. The reverse
   case, a DISAPPEARED family that stays after it's rung, is the open question in NOTES.md.
4. **One minute in the log accounts for a whole lesson.** If Cy misses only the last lesson,
   13:30-14:30, he gets no call after `in` at 13:31, `elsewhere` from 13:20 to 13:31, or `out` from
   13:35 to 13:50 (which the owner has settled). And if he's `out` from 10:20 to 15:00, a late mark
   for the 10:20 lesson doesn't end that, so his later absences are logged.
5. **A pupil with no marks gets no call.** If Cy's last two marks are blank, he's only under
   Registers to check. If those registers aren't taken, he isn't named. If no class has marks for the
   last lesson, nothing at all is said of it that day.
6. **Truants can pass for a mistake.** Two pupils who skip a lesson and attend the next get no call
   if the rest of their class is on a trip or has notes. Nor does Cy, if he skips just period 3 and
   its row in timetable.csv has `a` for day `A`.
7. **Nothing says that the log wasn't read.** Take item 1's note and late mark, and Cy signing in at
   10:25, which makes him DISAPPEARED. If the log is saved as `Office.csv` on Linux, or office.csv is
   a broken link within the folder, he's excused, with exit code 0. (A link that leads out of the
   folder is refused with exit code 2, even to a readable file. README.md doesn't say so.)
8. **A trip is taken on trust.** A pupil on its list who never arrives is `on_trip`. An evening trip
   that's written as `2027-01-11 7:30` until `22:00` covers the whole school day.
