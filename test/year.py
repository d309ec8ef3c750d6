#!/usr/bin/env python3
# Runs each command of the built program on a whole year of a large school: 2,000 pupils, 190 days
# and six lessons a day. Each day has the same planted cases, so the totals are known exactly.
import collections
import datetime
import os
import subprocess

PUPILS, DAYS, PERIODS, CLASS_SIZE, ROTATION = 2000, 190, 6, 25, 10

first_monday = datetime.date(2026, 9, 7)
dates = [first_monday + datetime.timedelta(days=n // 5 * 7 + n % 5) for n in range(DAYS)]
pupils, periods = range(PUPILS), range(1, PERIODS + 1)


def write(name, header, rows):
    with open(name, "w") as file:
        file.write(header + "\n")
        file.writelines(row + "\n" for row in rows)


def class_of(pupil, day, period):
    return f"Group {pupil // CLASS_SIZE} subject {(day % ROTATION + period) % 7}"


def is_absent(pupil, period):
    if pupil < CLASS_SIZE:
        return period == 3  # a mistaken register
    if pupil % 100 == 30:
        return period <= 2  # at the dentist
    if pupil % 100 == 60:
        return period >= 4  # disappears
    return pupil in (90, 91)  # on a trip


def run(command, *options):
    return subprocess.run(
        [os.environ["PROGRAM"], command, ".", *options],
        check=True, stdout=subprocess.PIPE, text=True,
    ).stdout


write("pupils.csv", "pupil,name,family", (f"P{p},Child{p} Smith,F{p // 2}" for p in pupils))
write("bells.csv", "bells,period,start,end", (f"normal,{n},{8 + n}:00,{8 + n}:55" for n in periods))
write("calendar.csv", "date,day,bells", (f"{d},{n % ROTATION},normal" for n, d in enumerate(dates)))
write("timetable.csv", "pupil,day,period,class", (
    f"P{p},{day},{n},{class_of(p, day, n)}"
    for p in pupils for day in range(ROTATION) for n in periods))
write("notes.csv", "family,children,from,until,travel,reason", (
    f"F{p // 2},Child{p},{date},10:45,,dentist" for date in dates for p in pupils if p % 100 == 30))
write("trips.csv", "trip,pupils,from,until", (f"Museum,P90;P91,{date}," for date in dates))
write("registers.csv", "date,period,class,pupil,mark", (
    f"{date},{n},{class_of(p, day, n)},P{p},{'absent' if is_absent(p, n) else 'present'}"
    for day, date in enumerate(dates) for n in periods for p in pupils))

report = run("report")
summary = "137 absence marks: 60 unexplained, 25 likely mistakes, 40 excused, 12 on a trip"
assert report.count(summary) == DAYS
assert report.count("DISAPPEARED") == 20 * DAYS
assert "Registers to check" not in report

outcomes = collections.Counter(line.split(",")[6] for line in run("marks").splitlines()[1:])
each_day = {"unexplained": 60, "likely_mistake": 25, "excused": 40, "on_trip": 12}
each_day["present"] = PUPILS * PERIODS - 137
assert outcomes == {outcome: count * DAYS for outcome, count in each_day.items()}, outcomes

covered = run("covered")
assert covered.count("note: dentist") == 40 * DAYS
assert covered.count("trip: Museum") == 12 * DAYS


# With the office's log, the dentist's patients sign in during period 1, and so are missing from
# period 2. Half of those who disappeared went home. Everyone else signs in each morning.
def entry_of(pupil):
    if pupil % 100 == 30:
        return "09:30,in"
    if pupil % 200 == 60:
        return "11:57,home"
    return "08:30,called" if pupil in (90, 91) else "08:30,in"


write("office.csv", "date,pupil,time,event", (
    f"{date},P{p},{entry_of(p)}" for date in dates for p in pupils))

report = run("report")
summary = "50 unexplained, 25 likely mistakes, 20 excused, 12 on a trip, 30 logged"
assert report.count(summary) == DAYS
assert report.count("DISAPPEARED") == 10 * DAYS
assert report.count("Back in school, despite note: dentist") == 20 * DAYS
assert report.count("periods 4, 5, 6  office: home 11:57") == 10 * DAYS

# Every family is rung. Without their notes, the dentist's 20 patients missed two lessons and were
# seen since, so they're left out. The 20 who disappeared stay.
write("notes.csv", "family,children,from,until,travel,reason", [])
write("office.csv", "date,pupil,time,event", (
    f"{date},P{p},09:30,called" for date in dates for p in pupils))

report = run("report", "--uncalled")
assert report.count("Left out: 20 families already rung") == DAYS
assert report.count("  Family ") == report.count("DISAPPEARED") == 20 * DAYS

# Every family has a note for the whole year. The first marks end it for all but the pupils who are
# never seen, so from the second day on it excuses only those two.
write("notes.csv", "family,children,from,until,travel,reason", (
    f"F{f},all,{dates[0]},{dates[-1]},,flu" for f in range(PUPILS // 2)))

report = run("report")
assert report.count("100 unexplained, 25 likely mistakes, 12 excused, 0 on a trip") == DAYS - 1
assert report.count("Back in school, despite note: flu") == 40 * DAYS - 20
