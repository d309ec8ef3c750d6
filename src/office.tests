import ./small_school { january, refusal, small_calendar, small_roll }
import ./wording { entry_text }

const header = "date,time,pupil,event,until,reason"

fn log_of(text: Str) -> OfficeLog { parse(text, small_roll(), small_calendar()) }

test "a pupil's entries on a date are in order of time, and then of row" {
  rows = """
    2027-01-11,12:00,P1,IN,,
    2027-01-11,9:50,P1,Out,12:00,dentist
    2027-01-11,12:00,P1,called,,
    2027-01-11,12:00,P1,in,,
    2027-01-12,08:00,P1,home,,sick
    2027-01-11,08:00,P5,elsewhere,08:01,
    """
  log = log_of("{header}\n{rows}".replace("\n", each("\n", "\r\n")))
  expect log.on("P1", january(11)).map(entry_text) == [
    "office: out 09:50-12:00, dentist",
    "office: in 12:00",
    "office: called 12:00",
    "office: in 12:00",
  ]
  expect log.on("P1", january(12)).map(entry_text) == ["office: home 08:00, sick"]
  expect log.on("P5", january(11)).map(entry_text) == ["office: elsewhere 08:00-08:01"]
  expect log.on("P5", january(12)).is_empty()
}

test "the until and reason columns may be left out" {
  log = log_of("pupil,event,date,time\nP2,in,2027-01-13,09:20")
  expect log.on("P2", january(13)).map(entry_text) == ["office: in 09:20"]
  expect refusal(() => { _ = log_of("pupil,event,date,time\nP2,out,2027-01-13,09:20") })
    == `"until" is blank`
}

test "an entry that can't be placed is refused, and never dropped" {
  rows = """
    2027-01-14,09:00,P1,in,,
    2027-01-11,1:30,P1,in,,
    2027-01-11,,P1,in,,
    2027-01-11,09:00,P9,in,,
    2027-01-11,09:00,P1,left,,
    2027-01-11,09:00,P1,elsewhere,,
    2027-01-11,09:00,P1,out,09:00,
    2027-01-11,09:00,P1,elsewhere,08:59,
    2027-01-11,00:30,P1,out,1:30,
    2027-01-11,09:00,P1,out,2027-01-12 10:00,
    2027-01-11,09:00,P1,in,10:00,
    2027-01-11,09:00,P1,Home,10:00,
    2027-01-11,09:00,P1,called,soon,
    """
  expect refusal(() => { _ = log_of("{header}\n{rows}") }) == """
    "date" should be a date from calendar.csv, not "2027-01-14"
    "time" should be on the 24-hour clock, as 01:30 or 13:30, not "1:30"
    "time" is blank
    there's no pupil P9 in pupils.csv
    "event" should be in, out, home, elsewhere or called, not "left"
    "until" is blank
    "until" should be after "time", not "09:00"
    "until" should be after "time", not "08:59"
    "until" should be on the 24-hour clock, as 01:30 or 13:30, not "1:30"
    "until" should be a time like 14:30, not "2027-01-12 10:00"
    "until" should be blank for "in", not "10:00"
    "until" should be blank for "home", not "10:00"
    "until" should be blank for "called", not "soon"
    """
}
