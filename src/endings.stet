// Carries the end of a note or a trip over to its later dates. It's worked out once for the whole
// calendar, so that each date of a long note doesn't have to search all of those before it.
import time
import ./calendar { Calendar }
import ./cover { Cover }
import ./entry { Entry }
import ./excuses { Excuses }
import ./office { OfficeLog }
import ./registers { Registers }
import ./span { Minute, Span, is_on, midnight }

// When a pupil was first back in school, despite a note or a trip that goes on past that date.
data Ending { cover: Cover, time: Minute }

pub type Endings { by_pupil: Map<Text, List<Ending>> }

// On the date, and before this minute, a teacher had the pupil in a lesson that's wholly within the
// stated period, or the office had them in school once it had begun.
pub spec fn was_back(
  registers: Registers,
  log: OfficeLog,
  id: Text,
  date: time.Date,
  stated: Span,
  minute: Int,
) -> Bool {
  (any mark in registers.marks_of(id, date) {
    mark.attendance is not :absent
      and stated.start <= mark.lesson.time.start < minute
      and mark.lesson.time.end <= stated.end
  })
    or any entry: Entry {
      log.holds(id, date, entry)
        and entry.event is :signed_in | :elsewhere(_)
        and stated.start <= entry.time < minute
    }
}

pub spec fn was_back_before(
  registers: Registers,
  log: OfficeLog,
  id: Text,
  stated: Span,
  minute: Int,
) -> Bool {
  any date: time.Date { was_back(registers, log, id, date, stated, minute) }
}

// Each mark and entry is kept under the date that its time is on, which is in the calendar.
pub spec fn are_dated(registers: Registers, log: OfficeLog, calendar: Calendar) -> Bool {
  log.fits(calendar) and every id: Text {
    every date: time.Date {
      every mark in registers.marks_of(id, date) {
        calendar.days.has(date) and is_on(date, mark.lesson.time.start)
      }
    }
  }
}

fn first_back_on(
  registers: Registers,
  log: OfficeLog,
  id: Text,
  date: time.Date,
  stated: Span,
) -> Minute? {
  claim every minute: Int {
    (result is some(first) and first < minute) == was_back(registers, log, id, date, stated, minute)
  }

  marks = registers.on(id, date).filter(mark => mark.is_sighting_within(stated))
  entries = log.on(id, date).filter(entry => entry.is_in_school() and stated.start <= entry.time)
  (marks.map(mark => mark.lesson.time.start) + entries.map(entry => entry.time)).min()
}

// It's none if the pupil wasn't back before the cover's last date.
fn first_back(
  registers: Registers,
  log: OfficeLog,
  id: Text,
  cover: Cover,
  calendar: Calendar,
) -> Minute? {
  claim every date: time.Date {
    if are_dated(registers, log, calendar) and midnight(date) < cover.returns() {
      (result is some(first) and first < midnight(date))
        == was_back_before(registers, log, id, cover.stated, midnight(date))
    }
  }

  // Most are over on the date that they begin, and need no search.
  if cover.returns() <= span.next_midnight(cover.stated.start) { return none }

  calendar.days.keys()
    .filter(date => cover.stated.start < span.whole_day(date).end < cover.returns())
    .filter_map(date => first_back_on(registers, log, id, date, cover.stated))
    .min()
}

// Whether the pupil missed the trip, or their note or trip was ended, before this date.
pub fn Endings.is_before(self, id: Text, cover: Cover, date: time.Date) -> Bool {
  own = @by_pupil.get(id) else return false
  own.any(ending => ending.time < span.at(date, 0) and ending.cover == cover)
}

// `is_before` agrees with the marks and the log, on each date that a note or a trip reaches.
pub spec fn Endings.fits(self, excuses: Excuses, registers: Registers, log: OfficeLog) -> Bool {
  every id: Text {
    every cover: Cover {
      every date: time.Date {
        if excuses.holds(id, cover) and midnight(date) < cover.returns() {
          @is_before(id, cover, date)
            == was_back_before(registers, log, id, cover.stated, midnight(date))
        }
      }
    }
  }
}

pub fn find(excuses: Excuses, registers: Registers, log: OfficeLog, calendar: Calendar) -> Endings {
  claim if are_dated(registers, log, calendar) { result.fits(excuses, registers, log) }

  var by_pupil = Map<Text, List<Ending>>()
  for id, covers in excuses.by_pupil {
    by_pupil[id] = covers.filter_map(cover => Ending {
      cover,
      time: try first_back(registers, log, id, cover, calendar),
    })
  }

  Endings { by_pupil }
}

// What came before a minute came before its date began, or on that date.
pub proof fn back_earlier_or_that_day(
  registers: Registers,
  log: OfficeLog,
  calendar: Calendar,
  id: Text,
  stated: Span,
  date: time.Date,
  minute: Int,
) {
  require are_dated(registers, log, calendar) and is_on(date, minute)

  claim was_back_before(registers, log, id, stated, minute)
    == (was_back_before(registers, log, id, stated, midnight(date))
      or was_back(registers, log, id, date, stated, minute))
}
