# absences

This command tells a school office who really needs a call home. It matches parents' absence notes
to teachers' lesson-by-lesson marks, through a rotating timetable and each day's bells, and allows
for siblings, travel time and school trips. It also lists the lessons that are excused, and the
marks that are probably a teacher's mistake. It reads a folder of CSV files, and never changes them.

## Running it
Build it, and run the report on the small school in sample/:

    stet build -o tmp/absences
    tmp/absences report sample

It prints:

    Monday 2027-01-11, timetable day A
      8 absence marks: 3 unexplained, 3 likely mistakes, 1 excused, 1 on a trip

    Calls home
      Family Lee, 07700 900102
        Cy Lee (P3): DISAPPEARED, last seen in period 2, 10:20-11:20, Y7 English
          period 3, 11:25-12:25, Y7 Art
          period 4, 13:30-14:30, Y7 Science
      Family Okafor, 07700 900101
        Ben Okafor (P2): missed lessons, but seen since
          period 1, 09:00-10:00, Y9 History
          Sibling Ada Okafor has a note for this time: dentist

    Likely register mistakes
      period 2, 10:20-11:20, Y9 French: the whole class is marked absent, but attended either side
        Ben Okafor (P2)
        Dina Haddad (P4)
        Eli Novak (P5)

    Excused
      Ada Okafor (P1)  period 1  note: dentist
      Fay Novak (P6)   period 4  trip: Chess tournament

    Late
      Ada Okafor (P1)  period 2  note: dentist, due back 11:15

The calls are listed by family, with the most urgent first. A pupil who has `DISAPPEARED` was in
school that day, and hasn't been seen since an unexplained absence. After those come the pupils who
were `not seen all day`, and then those who `missed lessons, but seen since`.

The report may also have a section called Registers to check. It lists registers that weren't taken,
pupils who were left without a mark, and pupils who are marked in when a note or a trip has them
away.

There are two other commands, and three options.

| Write | To |
|-|-|
| `marks sample` | print every mark and its outcome, as CSV. |
| `covered sample` | list the lessons that notes and trips cover, even on days to come. It shows what was planned, whatever the registers and the office's log say. |
| `--date 2027-01-11` | show only that date. |
| `--travel 20` | allow 20 minutes of travel, and not 15, for a note that gives none. |
| `--uncalled` | leave the families who've already been rung out of the report. |

The command exits with 1 if a file has bad rows, which it lists by line. It exits with 2 if the
command line is wrong, or a file can't be read.

## Everyday use
### Setting up the folder
Copy sample/, and put your own school in its files. Each is UTF-8 CSV with a header row. The columns
in brackets may be left out, and so may the last two files.

| File | Columns | What they hold |
|-|-|-|
| pupils.csv | pupil, name, family, [phone] | `pupil` is an id. Siblings share a `family`, which no other household may use. |
| bells.csv | bells, period, start, end | `bells` names a schedule, such as `normal`. |
| calendar.csv | date, day, bells | Each school date has a day of the rotation and a schedule. |
| timetable.csv | pupil, day, period, class, [from], [until] | The dates are for a pupil who joins, leaves or changes class. |
| registers.csv | date, period, class, pupil, mark | A mark is `present`, `late` or `absent`, or `P`, `L` or `A`. A blank is no mark. |
| notes.csv | family, children, from, until, travel, reason | Each row is a parent's note. |
| trips.csv | trip, pupils, from, until, [travel] | Each row is a school trip. |
| office.csv | date, time, pupil, event, [until], [reason] | Each row is an entry in the office's log. |

### Writing a note
In these notes, Ada is at the dentist until eleven, all of the Novaks leave at noon, and Cy is ill
for three days:

    family,children,from,until,travel,reason
    Okafor,Ada,2027-01-11,11:00,,dentist
    Novak,all,2027-01-12 12:00,,10,family wedding
    Lee,Cy,2027-01-13,2027-01-15,,flu

- `children` is `all`, or a list of first names, full names or ids, such as `Ada; Ben`.
- `from` is a date, or a date and a time on the 24-hour clock. A date alone takes in the whole day.
- `until` is written the same way. It may also be just a time, or blank for the rest of that day.
- `travel` is the minutes that are allowed before and after a stated time.

A note ends once the pupil is seen in school during it. So **give a note a time if the pupil comes
to school first,** or they'll be listed as DISAPPEARED when they leave. A pupil who comes back and
then falls ill again needs a new note, which starts after they were seen.

### Adding a trip
A trip lists the ids of those who went. Its times are written as a note's are, but it has no travel
unless its row gives some.

    trip,pupils,from,until
    Zoo,P1;P3,2027-01-12 09:01,15:00

If the pupils are registered before they leave, **start the trip after that lesson starts,** such as
at 09:01 for a lesson at 09:00. Otherwise they're taken to have missed it.

### Keeping the office's log
The log records what happened, and never plans. Its rows may come in any order.

    date,time,pupil,event,until,reason
    2027-01-11,09:20,P2,in,,
    2027-01-11,11:22,P3,out,15:00,dentist

| Event | Meaning | `until` |
|-|-|-|
| in | The pupil signed in. | Leave it blank. |
| out | The pupil signed out. | Give when they're due back. |
| home | The pupil signed out for the rest of that date. | Leave it blank. |
| elsewhere | The pupil is in school with staff. | Give when that ends. |
| called | The office rang the family. | Leave it blank. |

An absence that the log accounts for needs no call, and is listed under "Logged by the office". If a
pupil does need a call, it ends with all of their entries for the date, such as
`office: called 10:15, no answer`.

### Working through the calls
Log each call as `called`, against any of the family's pupils, and run the report with `--uncalled`.
It leaves a family out if it was rung at or after the start of each listed pupil's first unexplained
lesson of that date. So a call at 08:30 doesn't hide a child who then never arrives. A line such as
`Left out: 2 families already rung` says how many went, and nothing else changes.

A family always stays if one of its pupils has DISAPPEARED, so look for an `office: called` line
before ringing again. There's none for a call that was logged against a sibling who isn't listed.

## Limits that an office needs to know
**Some slips in the files go unnoticed.**
- A misnamed office.csv or trips.csv is ignored without a warning, as is a broken link by that name.
  So is a misspelled optional heading, such as `travel (min)`.
- A trip's list and a note's dates are taken on trust. A pupil on the list who never arrives is on
  the trip, and a slip in a note's date can excuse months.
- A gap in a pupil's timetable is taken for a free period. So if a row is missing, or its day or
  period doesn't match, a pupil who skips that lesson and comes back gets no call.

**A missing pupil can go without a call.**
- Only an absence mark leads to a call. A pupil who has no mark is at most under Registers to check.
- One minute in the log can account for a whole lesson. A pupil who signs in at 13:31, or is `out`
  from 13:35 to 13:50 and never returns, gets no call about the lesson at 13:30.
- Signing out doesn't end a note or a trip, and nor does signing in just before its stated time.
- Truants can pass for a register mistake. Two pupils who skip a lesson and attend the next get no
  call if they're the whole class, or if the rest of it has notes or is on a trip.
- `--uncalled` counts a call that's logged as `no answer`. It also leaves out a pupil who's rung
  about, and then skips a later lesson and comes back. Run the report without it to see them.

**A family can get a needless call.**
- One mistaken present mark ends a long note for all of its remaining dates. The pupil is listed
  each day that they're absent, until the mark is corrected or a new note is added.
- A mark from another class explains an absence only if both lessons start and end together. So a
  pupil who's marked in for a long exam is listed if they're marked absent from lessons within it.

**Some files are refused.**
- A link that leads out of the folder is refused, even if the file that it leads to can be read.
- A time whose hour is a single digit from 1 to 6 is refused, since `1:30` could be the night or the
  afternoon. Write `01:30` or `13:30`. Others, such as `7:30` and `0:30`, are read as they're
  written.
- Ditto marks (`"`) are refused, since two of them would join their rows into one. A quoted cell may
  still have several lines, unless only spaces come between its opening quote and the next separator
  or line end.

## The finer rules
NOTES.md has the smallest details, and the rules that must always hold.

### What an absence mark can become
Its outcome is the first of these that fits.

1. It's **excused** if notes and their travel cover the whole lesson.
2. It's **on_trip** if a trip covers the lesson, alone or along with notes.
3. It's **logged** if the office's log has
   - a sighting in the lesson, counting its start but not its end, or
   - an `elsewhere` that stands as the lesson starts, or
   - an `out` or a `home` that stands for the whole lesson.
4. It's a **likely_mistake** if the pupil has been seen since, and
   - another class marked them in at the same time, or
   - the whole class is marked absent, but most of it attended either side, or
   - they have a free period then, or
   - a note or a trip had them due back during the lesson, and they attended the next.
5. Otherwise it's **unexplained**, and the pupil is listed for a call.

A late mark is excused if a note or a trip covers the lesson's start, or an entry stands then.

### Sightings and entries
A present or late mark is a **sighting** at its lesson's start, and each entry except `called` is
one at its own time. On a tie, marks come first, and then entries in row order.

An `out`, a `home` or an `elsewhere` **stands** for its period, but not for a lesson that starts
after the pupil's next sighting. If several entries account for a mark, the latest is shown.

### How a note or a trip ends
A pupil is **seen during** a note or a trip if they're marked present or late for a lesson that's
wholly within its stated period, or if they have an `in` or an `elsewhere` once that period has
begun.

That **ends** it for that pupil. It doesn't count, raise a query or get mentioned in a sibling's
call for any lesson that starts later, on any date, even with `--date`. A call that it would have
reached says so, as in `Back in school, despite note: flu`.

A trip differs on the date when a teacher sees the pupil during it, which shows that they **missed**
it. The trip and its travel then cover nothing from that very lesson's start, but it doesn't end
until the date is over, so each of their marks within it is queried. A call that it would have
reached says `On the list for Zoo, but marked in at school during it`.

## What's proved, and what's only tested
The proofs start at the cells of a CSV row, and stop at the outcomes and lists that get printed.
What they say holds for every school, and not just for the examples that were tried.

**These are proved.**
- Each mark and each entry in an accepted file reaches its own pupil and date, and none comes from
  anywhere else. No entry is accepted with a bad `until`, pupil, event or date.
- A note covers just the children of its own family whom it names, and a name that fits no sibling,
  or two, is refused. A trip covers just those on its list.
- A note or a trip has the period and travel that its row gives, and in those rows a time such as
  `1:30` is never taken for the night.
- Every absence mark gets exactly one outcome, and a present mark stays present.
- Each absence or late mark gets the outcome that the finer rules give it, with the head counts in
  NOTES.md for a whole class. So a note or a trip excuses a pupil only within its period and travel,
  and only until it's ended or missed. An absence is logged only by the pupil's own entry for that
  date, and never by one that a sighting overtook before the lesson began.
- The full list of calls has just the pupils with an unexplained absence. Each label is true of its
  pupil, siblings are together, and the most urgent family comes first.
- A pupil is listed as DISAPPEARED exactly when they were seen that day, are marked absent from a
  lesson that no note, trip or entry accounts for, and haven't been seen since.
- A pupil who's marked absent from a timetabled lesson gets a call if anyone is marked in on that
  register, unless a note or a trip covers its start, it's logged, or another class marked them in
  at that time.
- `--uncalled` leaves out exactly the families that are described above. The others keep all of
  their calls, in the same order.
- A pupil who's expected in a lesson, and has no mark, note, trip or entry for that time, is listed
  under Registers to check if its register was taken. If it wasn't, the register is listed once it's
  due.
- A present mark is queried exactly when its whole lesson is in the stated period of a note or a
  trip that hasn't ended. The same goes for a late mark, but only with a trip.

**These are only tested.**
- Splitting a file into cells and a cell into names, finding ditto marks, comparing names in any
  case, which other spellings of a date or a time are accepted, what a refusal says, and that a
  valid file is accepted.
- Reading the rows of pupils.csv, bells.csv, calendar.csv and timetable.csv, and the blank marks in
  registers.csv.
- Finding the latest lesson that has a mark, which decides when a register is due.
- Handing each step its inputs, such as the files, `--date`, `--travel` and `--uncalled`.
- That `--uncalled` changes nothing outside Calls home.
- Printing, including the summary, the remarks and the entries on calls, the `Left out` line, the
  name below an untaken register, and all of `covered`.

The tests run all three commands on examples and on generated days, and compare the generated days
with a minute-by-minute model. A script runs a year of a 2,000-pupil school (2.3 million marks), for
which a command takes up to about 5 seconds and 500 MB, or 570 MB with a daily entry for every
pupil.
