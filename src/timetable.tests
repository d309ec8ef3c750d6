import ./small_school { january, refusal, small_calendar, small_roll }

fn timetable_of(rows: Str) -> Timetable {
  parse("pupil,day,period,class,from,until\n{rows}", small_roll(), small_calendar())
}

fn lessons_on(day: Int, rows: Str) -> List<Text> {
  school_day = small_calendar().days.get(january(day)) else panic("not a school day")
  timetable_of(rows)
    .lessons("P1", school_day)
    .map(lesson => "{lesson.class} {lesson.time.clock_text()}")
}

test "lessons follow the rotation and the day's bells" {
  rows = "P1,A,3,Art,,\nP1,A,1,Maths,,\nP1,B,1,French,,\nP2,A,2,PE,,"
  expect lessons_on(11, rows) == ["Maths 09:00-10:00", "Art 13:30-14:30"]
  expect lessons_on(12, rows) == ["French 09:00-10:00"]
  expect lessons_on(13, rows) == ["Maths 09:30-10:00"]
}

test "a pupil can change class" {
  rows = "P1,A,1,Maths,,2027-01-11\nP1,A,1,Latin,2027-01-13,\nP1,B,1,French,,"
  expect lessons_on(11, rows) == ["Maths 09:00-10:00"]
  expect lessons_on(13, rows) == ["Latin 09:30-10:00"]
}

test "bad slots are refused" {
  rows = """
    P1,A,1,Maths,,2027-01-11
    P1,A,1,Latin,2027-01-11,
    P1,A,9,Art,,
    P9,A,1,Art,,
    P1,B,1,Art,2027-01-12,2027-01-11
    """
  expect refusal(() => { _ = timetable_of(rows) }) == """
    pupil P1 already has Maths in that period
    "period" should be a period from bells.csv, not "9"
    there's no pupil P9 in pupils.csv
    "until" should be 2027-01-12 or later, not "2027-01-11"
    """
}

test "the calendar can only name days that the timetable has" {
  expect refusal(() => { _ = timetable_of("P1,A,1,Maths,,") })
    == "there's no day B in timetable.csv"
}
