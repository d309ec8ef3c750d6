# Reviews

## 2027-01-08, at 991949a
**No bug found.** Tried on the built program:
- Files: a byte-order mark, CR LF, semicolons, stray quotes, ragged rows, repeated columns and rows,
  control characters and formulas, odd names, dates, times and travel, a file cut short, links, and
  the output of `marks` as registers.csv. Each was read rightly or refused, apart from item 7 below.
- 3,000 random schools with overlapping periods, notes, trips and entries. The summary and the calls
  agreed with `marks`, and `--uncalled` took out just the families that NOTES.md says. Shuffling the
  rows of every file but office.csv changed no outcome.
- The 2,000-pupil year: 2 to 5 s and 560 MB. With everyone absent, or with a daily note for every
  family and a daily trip for all, it took about 10 s and 660 MB at most.

### For the owner to decide
These follow the written rules, but each can leave a missing child without a call. Each was seen by
changing sample/, where Cy (P3) is present for periods 1 and 2 on 2027-01-11, and then disappears.

1. **A note outlasts a teacher's sighting.** With the note `Lee,Cy,2027-01-11,,,flu`, Cy's last two
   lessons are excused, and his present marks are only queried. If he's absent, late, absent and
   absent, there isn't even a query. Only the office's log can end a note.
2. **A trip or a note of several days starts afresh each day.** With the trip
   `Camp,P3,2027-01-11,2027-01-12`, Monday's marks show that Cy missed it, but he's `on_trip` when
   he's absent all Tuesday. A two-day note likewise excuses Tuesday after he signed in on Monday.
3. **`--uncalled` hides what happens after a call, unless it's a disappearance.** After
   `2027-01-11,08:30,P1,called`, about Ada, her brother Ben is left out though he's absent all day
   with no note. So is a pupil who's rung about at 09:30, skips period 3 and comes back. The reverse
   case, a DISAPPEARED family that stays after it's rung, is the open question in NOTES.md.
4. **One minute in the log accounts for a whole lesson.** If Cy misses only the last lesson,
   13:30-14:30, he gets no call after `in` at 13:31, `elsewhere` from 13:20 to 13:31, or `out` from
   13:35 to 13:50 (which the owner has settled). And if he's `out` from 10:20 to 15:00, a late mark
   for the 10:20 lesson doesn't end that, so his later absences are logged.
5. **A pupil with no marks gets no call.** If Cy's last two marks are blank, he's only under
   Registers to check. If those registers aren't taken, he isn't named. If no class has marks for the
   last lesson, nothing at all is said of it that day.
6. **Truants can pass for a mistake.** Two pupils who skip a lesson and attend the next get no call
   if the rest of their class is on a trip or has notes. Nor does Cy, if he skips just period 3 and
   its row in timetable.csv has `a` for day `A`.
7. **Nothing says that the log wasn't read.** Take item 1's note and late mark, and Cy signing in at
   10:25, which makes him DISAPPEARED. If the log is saved as `Office.csv` on Linux, or office.csv is
   a broken link within the folder, he's excused, with exit code 0. (A link that leads out of the
   folder is refused with exit code 2, even to a readable file. README.md doesn't say so.)
8. **A trip is taken on trust.** A pupil on its list who never arrives is `on_trip`. An evening trip
   that's written as `2027-01-11 7:30` until `22:00` covers the whole school day.

## 2027-01-08, at 8c6d95d
**One minor bug found.** This review looked where the one above didn't. Tried on the built program:
- The printed text, which isn't proved. On 3,000 random schools, `covered` and the trip, sibling and
  "Back in school" lines of calls agreed with a separate model. The lists of excused, logged, late
  and mistaken marks agreed with `marks`, and `--date` gave that date's part of the full report.
  These had dated timetables, two bell schedules, leap days, new years and columns in any order.
- 15,000 small corruptions of those files. None caused a panic, and no refusal printed a report.
- Names in other alphabets, UTF-16, Windows-1252, CR line ends, empty files, odd headings, notes from
  year 0 to 9999, wrong command lines, a linked folder and a full disk.
- Other forms of the 2,000-pupil year. With every mark's date refused, a register of blanks, or a
  family of 500, it took 6 s at most. With a timetable row for every date, it took 20 s and 790 MB.

### Bug
**A name with a Turkish `ı` or `İ` isn't matched in another case.** In sample/, rename `Cy Lee` to
`ASLI LEE` in pupils.csv, and add `Lee,Aslı,2027-01-11 11:25,,,dentist` to notes.csv.
- Right answer: periods 3 and 4 are excused. NOTES.md says that children's names may be in any case,
  and `ASLI` is `Aslı` in capitals. The same note works for `ZOË LEE` and `Zoë`.
- What it did: it printed no report, and exited with 1, saying
  `notes.csv, line 4: this family has no child called Aslı`. `İpek Lee` and `ipek` fail likewise.

It's minor because the row is named, and giving the pupil's id gets round it.

### For the owner to decide
These add to the eight above. Each was seen by changing sample/, and exits with 0. Items 9
to 13 can leave a missing child without a call, and 14 and 15 lead to needless ones.

9. **Two ditto marks swallow a row.** Take item 1's note, with Cy absent, late, absent and absent.
   If office.csv is typed by hand with `2027-01-11,10:25,P1,in,,"` and then
   `2027-01-11,10:25,P3,in,,"`, the second row is read as the first one's reason. That's valid CSV,
   but Cy's sign-in is lost, and he's excused. With `bus` for each `"`, he has DISAPPEARED.
10. **Signing out doesn't show that a pupil missed their trip.** Cy is listed for a trip from 09:00
    to 15:00, but the office signs him `out` from 09:30 to 10:00. He never comes back, and all four
    absences are `on_trip`, with no query.
11. **Signing in just before a note's time doesn't end it.** Cy signs in at 08:55, and misses every
    lesson. With a note from `2027-01-11` he has DISAPPEARED, but with one from `2027-01-11 09:00`,
    the first bell, he's excused all day.
12. **A slip in a note's date can excuse months.** `Lee,Cy,2027-01-04,2027-05-01,,flu`, meant to end
    on 2027-01-05, excuses all of 2027-01-11. The Excused list doesn't show a note's dates.
13. **A renamed period is free for everyone.** If a bell schedule calls period 3 `3-4`, as it might
    for a double lesson, and timetable.csv doesn't, skipping it and attending the next lesson is a
    likely mistake. That's so even though classmates are marked in on the same register.
14. **"At the same time" means the same start and end.** Cy is marked present in an exam period,
    09:00-12:25, and absent from the three lessons within it. All three are unexplained, even the one
    at 09:00, and he's DISAPPEARED until he's marked in after lunch.
15. **A misspelled optional heading is ignored.** With `travel (min)` in trips.csv, or `travel` and
    a no-break space, the trip has no travel, and nothing says so.
