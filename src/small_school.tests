// The one way to set up a school for an example. Generated schools come from story.tests.
import time
import ./calendar { Calendar }
import ./roll { Roll }
import ./school { Files }
import ./sheet { BadSheet }

pub table Classmate | id: Str | full_name: Str | family: Str | phone: Str {
  ada               | "P1"    | "Ada Okafor"   | "Okafor"    | "07700 900101"
  cy                | "P2"    | "Cy Lee"       | "Lee"       | "07700 900102"
  di                | "P3"    | "Di Park"      | "Park"      | "07700 900103"
  eli               | "P4"    | "Eli Novak"    | "Novak"     | "07700 900104"
  ben               | "P5"    | "Ben Okafor"   | "Okafor"    | "07700 900101"
}

// The classes of periods 1, 2 and 3 on day A.
const classes = ["Maths", "Art", "PE"]

pub const usual_bells = """
  normal,1,9:00,10:00
  normal,2,10:00,11:00
  normal,3,13:30,14:30
  short,1,09:30,10:00
  short,2,10:00,10:30
  """

const usual_calendar = "2027-01-11,A,normal\n2027-01-12,A,normal"

pub const rotating_calendar = """
  2027-01-11,A,normal
  2027-01-12,B,normal
  2027-01-13,A,short
  """

pub fn usual_timetable(children: [Classmate]) -> Text {
  children.flat_map(child => [0, 1, 2].map(at => "{child.id},A,{at + 1},{classes[at]}")).join("\n")
}

fn register_rows(marks: [Str]) -> Text {
  var rows = ""
  for item in marks {
    [day, id, letters] = item.words().list() else panic("a day, a pupil and marks")
    for at, letter in letters.char_list() {
      if letter != '-' {
        rows.add("2027-01-{day},{at + 1},{classes[at]},{id},{letter}\n")
      }
    }
  }

  rows
}

// A school with just these children, who share their lessons unless it's given a timetable.
//
// Each item of `marks` is a date in January, a pupil and their marks in order, such as "11 P1 L-A",
// where a dash is a lesson with no row. `registers` has any rows that can't be written that way.
// Each other argument is the rows of its file, without the header.
pub fn school_of(
  children: [Classmate],
  marks: [Str] = [],
  registers: Str = "",
  notes: Str = "",
  trips: Str? = none,
  office: Str? = none,
  bells: Str = usual_bells,
  calendar: Str = usual_calendar,
  timetable: Str? = none,
) -> Files {
  pupils = children.map(child => "{child.id},{child.full_name},{child.family},{child.phone}")
  usual = usual_timetable(children)
  Files {
    pupils: "pupil,name,family,phone\n{pupils.join("\n")}",
    bells: "bells,period,start,end\n{bells}",
    calendar: "date,day,bells\n{calendar}",
    timetable: "pupil,day,period,class\n{timetable else usual}",
    notes: "family,children,from,until,travel,reason\n{notes}",
    trips: trips.map(rows => "trip,pupils,from,until,travel\n{rows}"),
    registers: "date,period,class,pupil,mark\n{register_rows(marks)}{registers}",
    office: office.map(rows => "date,time,pupil,event,until,reason\n{rows}"),
  }
}

// Ada is due back at 10:45, during period 2.
pub const dentist = "Okafor,Ada,2027-01-11,10:30,,dentist"

// Ada and Di are out for all of the lessons.
pub const zoo = "Zoo,P1;P3,2027-01-11 08:30,15:00,"

pub fn small_roll() -> Roll { roll.parse(school_of([:ada, :cy, :ben]).pupils) }

pub fn small_calendar(dates: Str = rotating_calendar, bells: Str = usual_bells) -> Calendar {
  school = school_of([], bells: bells, calendar: dates)
  calendar.parse(school.calendar, school.bells)
}

pub fn january(day: Int) -> time.Date { time.Date.of(2027, 1, day) else panic("not in January") }

// What `parse` refuses, with a line for each problem.
pub fn refusal(parse: fn() fails BadSheet) -> Text {
  parse() catch e { return e.problems.map(problem => problem.message).join("\n") }
  ""
}
