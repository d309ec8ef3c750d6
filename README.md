# absences

Matches parents' absence notes to teachers' lesson-by-lesson marks, through a rotating timetable and
each day's bells. It tells the school office which lessons are excused, which marks are probably
mistakes, and who really needs a call home. The office can add its own log of who signed in or out.

Build it with `stet build -o tmp/absences`, and try it on the school in sample/:

    tmp/absences report sample     # calls home, likely mistakes, excused lessons and lateness
    tmp/absences marks sample      # every mark and its outcome, as CSV
    tmp/absences covered sample    # the lessons that notes and trips cover, even on days to come
    tmp/absences report sample --date 2027-01-11 --travel 20
    tmp/absences report sample --uncalled   # without the families who've been rung

The report begins:

    Monday 2027-01-11, timetable day A
      8 absence marks: 3 unexplained, 3 likely mistakes, 1 excused, 1 on a trip

    Calls home
      Family Lee, 07700 900102
        Cy Lee (P3): DISAPPEARED, last seen in period 2, 10:20-11:20, Y7 English
          period 3, 11:25-12:25, Y7 Art
          period 4, 13:30-14:30, Y7 Science
      Family Okafor, 07700 900101
        Ben Okafor (P2): missed lessons, but seen since
          period 1, 09:00-10:00, Y9 History
          Sibling Ada Okafor has a note for this time: dentist

It only reads files. It exits with 1 if a file has bad rows, which it lists by line, and with 2 for
a wrong command line or a file that can't be read.

## The files
The folder holds these UTF-8 CSV files, each with a header row. Columns in brackets may be left out.

| File | Columns | |
|-|-|-|
| pupils.csv | pupil, name, family, [phone] | `pupil` is an id. Siblings share a `family`, which no other household may use. |
| bells.csv | bells, period, start, end | `bells` names a schedule, such as `normal`. |
| calendar.csv | date, day, bells | Each school date, its day of the rotation, and its schedule. |
| timetable.csv | pupil, day, period, class, [from], [until] | The dates are for a pupil who joins, leaves or changes class. |
| registers.csv | date, period, class, pupil, mark | `present`, `late` or `absent`, or `P`, `L` or `A`. Blank is no mark. |
| notes.csv | family, children, from, until, travel, reason | `children` is `all`, or first names, full names or ids, as in `Ada; Ben`. |
| trips.csv | trip, pupils, from, until, [travel] | `pupils` lists the ids of those who went. This file is optional. |
| office.csv | date, time, pupil, event, [until], [reason] | The office's log, described below. This file is optional. |

**Don't use ditto marks** (`"`), since two of them would join their rows into one. In any file, a
quoted cell that runs on to a later line makes a bad row if there's nothing but spaces between its
opening quote and the next separator or line end. Other cells may have several lines.

In a note or a trip, `from` is `2027-01-11` or `2027-01-11 14:00`. `until` is the same, or just a
time, or blank for the rest of that day. A date alone takes in the whole day. `travel` is the minutes
allowed before and after a stated time. If it's blank, a note gets `--travel` (15) and a trip none.

Times are on the 24-hour clock. In any file, a time whose hour is a single digit from 1 to 6 makes a
bad row, since `1:30` could be the night or the afternoon. Write `01:30` or `13:30`. Others, such as
`7:30` and `0:30`, are read as they're written.

A present or late mark, for a lesson that's wholly within a note's stated period, **ends** that note
for that pupil. The note still counts for that lesson. For any that starts later, it doesn't count,
raise a query or get mentioned in a sibling's call, and a call that it would have reached says
`Back in school, despite note: flu`.

**A pupil who leaves partway through a day needs a note with a time.** A note that gives only the
date is ended by their first mark that morning, so they'd be listed as DISAPPEARED when they leave.

A pupil who's marked present or late for a lesson that's wholly within a trip's stated period is
taken to have missed that trip. From the start of the earliest such lesson to the end of that date,
the trip and its travel cover nothing for them, and a call about a lesson that it would have reached
says so. So a trip whose pupils are registered before they leave needs a `from` that's after that
lesson's start, such as 09:01 for a lesson at 09:00.

Once a pupil has missed a trip, or a mark or the log has ended their note or trip, it's ended for
them on all later dates, as though they'd signed in before their first lesson. That holds with
`--date` too. So a pupil who comes back and then falls ill again needs a new note, which starts
after they were seen. `covered` shows what was planned, whatever the registers say.

## The office's log
office.csv records what happened, and never plans. Its rows may come in any order.

    date,time,pupil,event,until,reason
    2027-01-11,09:20,P2,in,,
    2027-01-11,11:22,P3,out,15:00,dentist

| Event | Meaning | `until` |
|-|-|-|
| in | signed in | none |
| out | signed out | when they're due back |
| home | signed out for the rest of that date | none |
| elsewhere | in school with staff | when that ends |
| called | the office rang the family | none |

A row is bad if its `until` is missing, unwanted or not a later time, if its pupil or event is
unknown, or if its date isn't in the calendar. This file is checked last.

- Each entry except `called` is a **sighting** at its time. A present or late mark is one at its
  lesson's start. On a tie, marks come first, and then entries in row order. An entry's sighting
  counts for "seen since" and for a call's label, but isn't attendance at a lesson.
- An `out`, `home` or `elsewhere` **stands** for its period, but not for a lesson that starts after
  the pupil's next sighting. A late mark is excused if an entry stands as its lesson starts.
- An `in` or an `elsewhere` **ends** the pupil's notes and trips whose stated period has begun by
  then. They don't count, or raise a query, for any lesson that starts later, on any date. If one
  would have reached a lesson in a call, the call says `Back in school, despite note: flu`.

So a pupil who signs in before an appointment needs a note with a time. A note for the whole day has
already begun, and signing in ends it.

Failing to sign back in doesn't by itself lead to a call. Only an unexplained absence does. So a
pupil who's `out` from 13:35 to 13:50, in the last lesson, and never returns isn't listed.

A call ends with all of the pupil's entries for the date, such as `office: called 10:15, no answer`.
A `called` entry does nothing else without `--uncalled`, and `covered` ignores all entries.

## Leaving out the families who've been rung
With `--uncalled`, `report` leaves a family out of Calls home if it was rung at or after the start
of each listed pupil's first unexplained lesson of that date. The `called` entry may be against any
of its pupils, and have any reason. Otherwise the family keeps all of its lines, so a call at 08:30
doesn't hide a child who then never arrives.

If any were left out, the section ends with a line such as `Left out: 2 families already rung`. The
rest of the report is the same, and `marks` and `covered` ignore the option.

**A call that's logged as `no answer` counts as rung.** Run the report without the option to see who
still needs another try.

A pupil who has DISAPPEARED is always listed, so their whole family stays, even if it's been rung.
Look for an `office: called` line before ringing again. There's none for a call that was logged
against a sibling who isn't listed.

## What an absence mark can become
The first that fits is its outcome.

1. **excused:** notes and their travel cover the whole lesson.
2. **on_trip:** a trip covers it, alone or along with notes.
3. **logged:** the office's log has
   - a sighting in the lesson, counting its start but not its end, or
   - an `elsewhere` that stands as the lesson starts, or
   - an `out` or a `home` that stands for the whole lesson.
4. **likely_mistake:** the pupil has been seen since, in that period, in a later one or by the
   office, and
   - another class marked them in at the same time, or
   - the whole class is marked absent, but most of it attended either side, or
   - they have a free period then, or
   - a note or a trip had them due back during the lesson, and they attended the next.
5. **unexplained:** the pupil is listed for a call.

A logged absence is listed under "Logged by the office", with the latest entry that fits. A lesson
that would be logged needs no mark, and counts as covered in the head counts for a whole class.

The report also lists registers that weren't taken, pupils left without a mark, and pupils who
are marked in when a note or a trip has them away. NOTES.md has the finer rules.

## What's proved, and what's tested
The proofs start at the cells of a CSV row, and stop at the findings and lists that get printed. In
the rules below, a note or a trip that's been ended no longer counts.

**Notes and trips.** It's proved that:
- A note covers just the children of its own family whom it names, or all of them if it says `all`.
  A name that fits no sibling, or two, is refused. A trip covers just those on its list.
- A note or a trip has the period and travel that its row gives. A note that gives only a date
  covers just that date.
- In a note or a trip, a time such as `1:30` is never taken for the night.
- On each date, a pupil has only their own notes and trips, and all of those that reach into it.
- A trip covers a pupil for all of its period and travel, unless they're marked in for a lesson
  that's wholly within its stated period. It then covers nothing from that lesson's start, on that
  date or any later one.
- A note or a trip never excuses a pupil from a lesson that starts after a mark or the log ended it,
  on any date. Until then it does, so nobody is called about a lesson that it covers.
- An absence is excused exactly when every minute of its lesson is in a note's stated period or
  travel allowance. Lateness is excused exactly when a note or a trip covers the lesson's start, or
  an entry stands then.

**The office's log.** It's proved that:
- If office.csv is accepted, each row's time, event and `until` reach its own pupil and date, and no
  entry comes from anywhere else. No row is accepted with a bad `until`, pupil, event or date.
- An `in` or an `elsewhere` ends each of the pupil's notes and trips whose stated period has begun,
  for the lessons that start later. No other entry ends one.
- An absence that notes and trips don't cover is logged exactly on the grounds listed above.
- A logged absence, or lateness that only the log excuses, is put down to the latest entry that
  fits.
- An absence is logged only by that pupil's own entry for that date, and never by one that a
  sighting overtook before the lesson began.

**Marks.** It's proved that:
- If registers.csv is accepted, each row's mark reaches its own pupil, date and lesson, once, and
  no mark comes from anywhere else.
- Every absence mark gets exactly one of the five outcomes, and a present mark stays present.
- An absence that isn't covered or logged is a likely mistake exactly when there are the grounds
  listed above, with the head counts in NOTES.md for a whole class.

**Calls.** Only an absence mark leads to a call, so these rules say nothing of a lesson in which a
pupil has no mark. Of the full list, without `--uncalled`, it's proved that:
- The call list has just the pupils with an unexplained absence, and an absence that's covered or
  logged is never unexplained.
- A pupil is listed as having disappeared exactly when they were seen that day, are marked absent
  from a lesson that isn't covered or logged, and haven't been seen since.
- The labels `not seen all day` and `missed lessons, but seen since` are true of those who get them.
- A pupil who was last seen signing in, and is absent from a lesson that starts later, is listed as
  having disappeared, unless notes or trips that begin after the sign-in cover it.
- A pupil who's marked in for a lesson that's wholly within a trip's stated period, and absent from
  one that starts after they were last seen, is listed as having disappeared, unless a note, another
  trip or an entry covers the missed lesson's start.
- A pupil who's marked absent from a timetabled lesson gets a call if anyone is marked in on that
  register, unless a note or a trip covers its start, it's logged, or another class marked them in
  at that time.
- Siblings are listed together, and the most urgent family comes first.

**`--uncalled`.** It's proved that:
- A listed family is left out exactly when one of its own pupils has a `called` entry for that date,
  at or after the start of each listed pupil's first unexplained lesson, and none of them has
  disappeared. So a pupil who has disappeared is still listed.
- The other families keep all of their calls, in the same order.

**Registers to check.** These lead to no call. On each date that's reported, it's proved that:
- A pupil who's expected in a lesson, and has no mark, note, trip or entry for that time, is listed
  if its register was taken. If it wasn't, the register is listed once it's due (see NOTES.md).
- A present mark is queried exactly when its whole lesson is in the stated period of a note or a
  trip. The same goes for a late mark, but only with a trip.

**Only tested:**
- Splitting a file into cells and a cell into names, finding ditto marks, comparing names in any
  case, which other spellings of a date or a time are accepted, what a refusal says, and that a
  valid file is accepted.
- Reading the rows of pupils.csv, bells.csv, calendar.csv and timetable.csv, and the blank marks in
  registers.csv.
- Finding the latest lesson that has a mark, which decides when a register is due.
- Handing each step its inputs, such as the files, `--date`, `--travel` and `--uncalled`.
- That `--uncalled` changes nothing outside Calls home.
- Printing, including the summary, the remarks and the entries on calls, the `Left out` line, the
  name below an untaken register, and all of `covered`.

Tests run all three commands on generated days, and compare them with a minute-by-minute model.
Those days have two dates, two classes, an overlapping period, and notes and entries in every form.
Another test writes each hour, with one digit and with two, in each cell that can hold a time. A
script runs a year of a 2,000-pupil school (2.3 million marks), which takes about 5 seconds and
500 MB for a command, or 570 MB with an entry for every pupil on every day.
