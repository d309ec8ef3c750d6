// The files of a small school, for other tests.
import time
import ./calendar { Calendar }
import ./roll { Roll }
import ./sheet { BadSheet }

pub const pupils_csv = """
  pupil,name,family,phone
  P1,Ada Okafor,Okafor,0123
  P2,Ben Okafor,Okafor,0123
  P3,Cy Lee,Lee,
  """

pub const bells_csv = """
  bells,period,start,end
  normal,1,09:00,10:00
  normal,2,10:00,11:00
  normal,3,11:20,12:20
  short,1,09:30,10:00
  short,2,10:00,10:30
  """

pub const calendar_csv = """
  date,day,bells
  2027-01-11,A,normal
  2027-01-12,B,normal
  2027-01-13,A,short
  """

pub fn small_roll() -> Roll { roll.parse(pupils_csv) }

pub fn small_calendar() -> Calendar { calendar.parse(calendar_csv, bells_csv) }

pub fn january(day: Int) -> time.Date { time.Date.of(2027, 1, day) else panic("not in January") }

// What `parse` refuses, with a line for each problem.
pub fn refusal(parse: fn() fails BadSheet) -> Text {
  parse() catch e { return e.problems.map(problem => problem.message).join("\n") }
  ""
}
