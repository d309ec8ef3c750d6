import ./span
import ./small_school { january, refusal, small_calendar, small_roll }

fn registers_of(rows: Str) -> Registers {
  parse("date,period,class,pupil,mark\n{rows}", small_roll(), small_calendar())
}

test "marks are put in order, and a blank one is no mark" {
  rows = """
    2027-01-13,1,Maths,P1,L
    2027-01-11,3,Art,P1,Absent
    2027-01-11,2,PE,P1,
    2027-01-11,1,Maths,P1,p
    2027-01-11,1,Violin,P1,a
    """
  registers = registers_of(rows)
  expect registers.dates() == [january(11), january(13)]
  expect registers.on("P1", january(11)).map(mark => "{mark.lesson.class} {mark.attendance.name}")
    == ["Maths present", "Violin absent", "Art absent"]
  expect registers.latest_start == span.at(january(13), 9 * 60 + 30)
  expect registers.on("P5", january(11)).is_empty()
}

test "a blank is kept once, and is passed over if it can't be placed" {
  rows = """
    2027-01-11,2,PE,P1,
    2027-01-11,2,PE,P1,
    2027-01-14,2,PE,P1,
    2027-01-13,3,PE,P1,
    2027-01-11,2,PE,P9,
    """
  registers = registers_of(rows)
  expect registers.blanks_on("P1", january(11)).map(lesson => lesson.class) == ["PE"]
  expect registers.blanks_on("P1", january(13)).is_empty()
  expect registers.dates().is_empty() and registers.latest_start is none
}

test "a mark that can't be placed is refused, and never dropped" {
  rows = """
    2027-01-14,1,Maths,P1,absent
    2027-01-13,3,Art,P1,absent
    2027-01-11,1,Maths,P9,absent
    2027-01-11,1,Maths,P1,away
    2027-01-11,1,Maths,P5,present
    2027-01-11,1,Maths,P5,absent
    """
  expect refusal(() => { _ = registers_of(rows) }) == """
    "date" should be a date from calendar.csv, not "2027-01-14"
    "period" should be one that has a bell on 2027-01-13, not "3"
    there's no pupil P9 in pupils.csv
    "mark" should be present, late or absent, not "away"
    pupil P5 is already marked on this register
    """
}
