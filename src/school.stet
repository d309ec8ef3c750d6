// Brings the office's files together.
import ./attendance { PupilDay }
import ./calendar { Calendar, SchoolDay }
import ./cover { Travel }
import ./excuses { Excuses }
import ./registers { Registers }
import ./roll { Roll }
import ./timetable { Timetable }

// The text of each CSV file.
pub data Files {
  pupils: Text,
  bells: Text,
  calendar: Text,
  timetable: Text,
  notes: Text,
  trips: Text?,
  registers: Text,
}

pub data School {
  roll: Roll,
  calendar: Calendar,
  timetable: Timetable,
  excuses: Excuses,
  registers: Registers,
}

// Stops at the first file with problems, since later files refer to it.
pub fn parse(files: Files, usual_travel: Travel) -> School {
  pupils = roll.parse(files.pupils)
  days = calendar.parse(files.calendar, files.bells)
  lessons = timetable.parse(files.timetable, pupils, days)
  var excuses = Excuses.new()
  excuses.add_notes(files.notes, pupils, usual_travel)
  if files.trips is some(trips) { excuses.add_trips(trips, pupils) }
  marks = registers.parse(files.registers, pupils, days)
  School { roll: pupils, calendar: days, timetable: lessons, excuses, registers: marks }
}

// The days that have marks, in order.
pub fn School.marked_days(self) -> List<SchoolDay> {
  @registers.dates()
    .map(date => @calendar.days.get(date) else panic("a mark's date is in the calendar"))
}

// Every pupil's day, in the order of pupils.csv.
pub fn School.pupil_days(self, day: SchoolDay) -> List<PupilDay> {
  @roll.pupils.map((id, pupil) => PupilDay {
    pupil,
    timetable: @timetable.lessons(id, day),
    marks: @registers.on(id, day.date),
    covers: @excuses.on(id, day.date),
  })
}
