# absences

Matches parents' absence notes to teachers' lesson-by-lesson marks, through a rotating timetable and
each day's bells. It tells the school office which lessons are excused, which marks are probably
mistakes, and who really needs a call home.

Build it with `stet build -o tmp/absences`, and try it on the school in sample/:

    tmp/absences report sample     # calls home, likely mistakes, excused lessons and lateness
    tmp/absences marks sample      # every mark and its outcome, as CSV
    tmp/absences covered sample    # the lessons that notes and trips cover, even on days to come
    tmp/absences report sample --date 2027-01-11 --travel 20

The report begins:

    Monday 2027-01-11, timetable day A
      8 absence marks: 3 unexplained, 3 likely mistakes, 1 excused, 1 on a trip

    Calls home
      Family Lee, 07700 900102
        Cy Lee (P3): DISAPPEARED, last seen in period 2, 10:20-11:20, Y7 English
          period 3, 11:25-12:25, Y7 Art
          period 4, 13:30-14:30, Y7 Science
      Family Okafor, 07700 900101
        Ben Okafor (P2): missed lessons, but seen since
          period 1, 09:00-10:00, Y9 History
          Sibling Ada Okafor has a note for this time: dentist

It only reads files. It exits with 1 if a file has bad rows, which it lists by line, and with 2 for
a wrong command line or a file that can't be read.

## The files
The folder holds these UTF-8 CSV files, each with a header row. Columns in brackets may be left out.

| File | Columns | |
|-|-|-|
| pupils.csv | pupil, name, family, [phone] | `pupil` is an id. Siblings share a `family`, which no other household may use. |
| bells.csv | bells, period, start, end | `bells` names a schedule, such as `normal`. |
| calendar.csv | date, day, bells | Each school date, its day of the rotation, and its schedule. |
| timetable.csv | pupil, day, period, class, [from], [until] | The dates are for a pupil who joins, leaves or changes class. |
| registers.csv | date, period, class, pupil, mark | `present`, `late` or `absent`, or `P`, `L` or `A`. Blank is no mark. |
| notes.csv | family, children, from, until, travel, reason | `children` is `all`, or first names, full names or ids, as in `Ada; Ben`. |
| trips.csv | trip, pupils, from, until, [travel] | `pupils` lists the ids of those who went. This file is optional. |

In a note or a trip, `from` is `2027-01-11` or `2027-01-11 14:00`. `until` is the same, or just a
time, or blank for the rest of that day. A date alone takes in the whole day. `travel` is the minutes
allowed before and after a stated time. If it's blank, a note gets `--travel` (15) and a trip none.

## What an absence mark can become
The first that fits is its outcome.

1. **excused:** notes and their travel cover the whole lesson.
2. **on_trip:** a trip covers it, alone or along with notes.
3. **likely_mistake:** the pupil was seen in that period or later, and
   - another class marked them in at the same time, or
   - the whole class is marked absent, but most of it attended either side, or
   - they have a free period then, or
   - they were due back during the lesson, and attended the next.
4. **unexplained:** the pupil is listed for a call.

The report also lists registers that weren't taken, pupils left without a mark, and present marks
that a note or a trip contradicts. NOTES.md has the finer rules.

## What's proved, and what's tested
Given each pupil's marks, notes and trips for a day, it's proved that:
- Every absence mark gets exactly one of the four outcomes.
- An absence is excused exactly when every minute of its lesson is in a note's stated period or
  travel allowance. Lateness is excused exactly when a note or a trip covers the lesson's start.
- A present mark stays present.
- A pupil who was seen, is then marked absent from a lesson that isn't covered, and isn't seen in
  that period or later, is on the call list as having disappeared.
- The call list has just the pupils with an unexplained absence, and an absence that notes and
  trips cover is never unexplained.

It's also proved that the children picked for a note are among the siblings that were looked up.

The rest is only tested: reading the files, matching names, giving each pupil the right marks and
notes, the timetable, which mistake is suggested, the checks on registers, and printing. One test
compares the output with a minute-by-minute model on generated days. Another runs a year of a
2,000-pupil school (2.3 million marks), which takes about 5 seconds and 500 MB for a command.
