// Brings the office's files together.
import time
import ./calendar { Calendar, SchoolDay }
import ./cover { Cover, Travel, allows }
import ./endings { Endings, was_seen_before }
import ./entry { Entry }
import ./excuses { Excuses }
import ./office { OfficeLog }
import ./pupil_day { PupilDay }
import ./registers { Registers }
import ./roll { Roll }
import ./span { is_on, midnight }
import ./timetable { Timetable }

// The text of each CSV file.
pub data Files {
  pupils: Text,
  bells: Text,
  calendar: Text,
  timetable: Text,
  notes: Text,
  trips: Text?,
  registers: Text,
  office: Text? = none,
}

pub type School {
  pub readonly roll: Roll,
  pub readonly calendar: Calendar,
  timetable: Timetable,
  pub readonly excuses: Excuses,
  pub readonly registers: Registers,
  pub readonly log: OfficeLog,
  endings: Endings,
}
  claim @registers.fits(@roll, @calendar) and @log.fits(@calendar)
  claim @endings.fits(@excuses, @registers, @log)

// Stops at the first file with problems, since later files refer to it.
pub fn parse(files: Files, usual_travel: Travel) -> School {
  pupils = roll.parse(files.pupils)
  dates = calendar.parse(files.calendar, files.bells)
  lessons = timetable.parse(files.timetable, pupils, dates)
  var excuses = Excuses.new()
  excuses.add_notes(files.notes, pupils, usual_travel)
  if files.trips is some(trips) { excuses.add_trips(trips, pupils) }
  marks = registers.parse(files.registers, pupils, dates)
  log = if files.office is some(text) { office.parse(text, pupils, dates) } else { OfficeLog.new() }
  ended = endings.find(excuses, marks, log, dates)
  School {
    roll: pupils,
    calendar: dates,
    timetable: lessons,
    excuses,
    registers: marks,
    log,
    endings: ended,
  }
}

// The days that have marks, in order.
pub fn School.marked_days(self) -> List<SchoolDay> {
  claim result.all_distinct(day => day.date)
  claim every id: Text {
    every date: time.Date {
      @registers.marks_of(id, date).is_empty() or any day in result { day.date == date }
    }
  }

  @registers.dates()
    .map(date => @calendar.days.get(date) else panic("a mark's date is in the calendar"))
}

// Every pupil's day, in the order of pupils.csv.
pub fn School.pupil_days(self, day: SchoolDay) -> List<PupilDay> {
  // Each pupil is there once, with all of their own marks for the date and no others.
  claim result.map(own => own.pupil) == @roll.pupils.values()
  claim every id, _ in @roll.pupils {
    any own in result { own.pupil.id == id }
  }

  claim result.all_distinct(own => own.pupil.id)
  claim every own in result {
    is_permutation(own.marks, @registers.marks_of(own.pupil.id, day.date))
  }

  claim every own in result { own.marks.all_distinct(mark => mark.lesson) }

  claim every own in result { own.timetable == @timetable.lessons(own.pupil.id, day) }

  // They have all of their own entries for the date, and no others.
  claim every own in result {
    every entry: Entry {
      own.log.has(entry) == @log.holds(own.pupil.id, day.date, entry)
    }
  }

  // At each minute of the date, they're covered by just their own notes and trips.
  claim every own in result {
    every cover in own.covers { @excuses.holds(own.pupil.id, cover.planned) }
  }

  claim every own in result {
    every cover: Cover {
      every minute: Int {
        if @excuses.holds(own.pupil.id, cover)
            and is_on(day.date, minute)
            and allows(cover, minute) {
          any kept in own.covers { kept.planned == cover }
        }
      }
    }
  }

  // Those are missed and ended just as the marks and the log say.
  claim every own in result {
    every cover in own.covers {
      was_seen_earlier =
        was_seen_before(@registers, @log, own.pupil.id, cover.planned.stated, midnight(day.date))
      cover.fits(day.date, own.marks, own.log, was_seen_earlier)
    }
  }

  @roll.pupils.map((id, pupil) => {
    (marks, log) = (@registers.on(id, day.date), @log.on(id, day.date))
    covers = @excuses.on(id, day.date).map(cover => @endings.on(id, day.date, cover, marks, log))
    PupilDay {
      pupil,
      timetable: @timetable.lessons(id, day),
      marks,
      covers,
      blanks: @registers.blanks_on(id, day.date),
      log,
    }
  })
}
