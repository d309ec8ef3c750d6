// Carries the end of a note or a trip over to its later dates. It's worked out once for the whole
// calendar, so that each date of a long note doesn't have to search all of those before it.
import time
import ./attendance { Lesson, Mark }
import ./calendar { Calendar }
import ./cover { Cover, allows, allows_all }
import ./entry { Entry }
import ./excuses { Excuses }
import ./office { OfficeLog }
import ./pupil_day { PupilDay }
import ./registers { Registers }
import ./span { Minute, Span, is_on, midnight }

// When a pupil was first back in school, despite a note or a trip that goes on past that date.
data Ending { cover: Cover, time: Minute }

pub type Endings { by_pupil: Map<Text, List<Ending>> }

// On the date, and before this minute, a teacher had the pupil in a lesson that's wholly within the
// stated period, or the office had them in school once it had begun.
pub spec fn was_back(
  registers: Registers,
  log: OfficeLog,
  id: Text,
  date: time.Date,
  stated: Span,
  minute: Int,
) -> Bool {
  (any mark in registers.marks_of(id, date) {
    mark.attendance is not :absent
      and stated.start <= mark.lesson.time.start < minute
      and mark.lesson.time.end <= stated.end
  })
    or any entry: Entry {
      log.holds(id, date, entry)
        and entry.event is :signed_in | :elsewhere(_)
        and stated.start <= entry.time < minute
    }
}

pub spec fn was_back_before(
  registers: Registers,
  log: OfficeLog,
  id: Text,
  stated: Span,
  minute: Int,
) -> Bool {
  any date: time.Date { was_back(registers, log, id, date, stated, minute) }
}

// Each mark and entry is kept under the date that its time is on, which is in the calendar.
pub spec fn are_dated(registers: Registers, log: OfficeLog, calendar: Calendar) -> Bool {
  log.fits(calendar) and every id: Text {
    every date: time.Date {
      every mark in registers.marks_of(id, date) {
        calendar.days.has(date) and is_on(date, mark.lesson.time.start)
      }
    }
  }
}

fn first_back_on(
  registers: Registers,
  log: OfficeLog,
  id: Text,
  date: time.Date,
  stated: Span,
) -> Minute? {
  claim every minute: Int {
    (result is some(first) and first < minute) == was_back(registers, log, id, date, stated, minute)
  }

  marks = registers.on(id, date).filter(mark => mark.is_sighting_within(stated))
  entries = log.on(id, date).filter(entry => entry.is_in_school() and stated.start <= entry.time)
  (marks.map(mark => mark.lesson.time.start) + entries.map(entry => entry.time)).min()
}

// It's none if the pupil wasn't back before the cover's last date.
fn first_back(
  registers: Registers,
  log: OfficeLog,
  id: Text,
  cover: Cover,
  calendar: Calendar,
) -> Minute? {
  claim every date: time.Date {
    if are_dated(registers, log, calendar) and midnight(date) < cover.returns() {
      (result is some(first) and first < midnight(date))
        == was_back_before(registers, log, id, cover.stated, midnight(date))
    }
  }

  // Most are over on the date that they begin, and need no search.
  if cover.returns() <= span.next_midnight(cover.stated.start) { return none }

  calendar.days.keys()
    .filter(date => cover.stated.start < span.whole_day(date).end < cover.returns())
    .filter_map(date => first_back_on(registers, log, id, date, cover.stated))
    .min()
}

// Whether the pupil missed the trip, or their note or trip was ended, before this date.
pub fn Endings.is_before(self, id: Text, cover: Cover, date: time.Date) -> Bool {
  own = @by_pupil.get(id) else return false
  own.any(ending => ending.time < span.at(date, 0) and ending.cover == cover)
}

// `is_before` agrees with the marks and the log, on each date that a note or a trip reaches.
pub spec fn Endings.fits(self, excuses: Excuses, registers: Registers, log: OfficeLog) -> Bool {
  every id: Text {
    every cover: Cover {
      every date: time.Date {
        if excuses.holds(id, cover) and midnight(date) < cover.returns() {
          @is_before(id, cover, date)
            == was_back_before(registers, log, id, cover.stated, midnight(date))
        }
      }
    }
  }
}

pub fn find(excuses: Excuses, registers: Registers, log: OfficeLog, calendar: Calendar) -> Endings {
  claim if are_dated(registers, log, calendar) { result.fits(excuses, registers, log) }

  var by_pupil = Map<Text, List<Ending>>()
  for id, covers in excuses.by_pupil {
    by_pupil[id] = covers.filter_map(cover => Ending {
      cover,
      time: try first_back(registers, log, id, cover, calendar),
    })
  }

  Endings { by_pupil }
}

// What came before a minute came before its date began, or on that date.
pub proof fn back_earlier_or_that_day(
  registers: Registers,
  log: OfficeLog,
  calendar: Calendar,
  id: Text,
  stated: Span,
  date: time.Date,
  minute: Int,
) {
  require are_dated(registers, log, calendar) and is_on(date, minute)

  claim was_back_before(registers, log, id, stated, minute)
    == (was_back_before(registers, log, id, stated, midnight(date))
      or was_back(registers, log, id, date, stated, minute))
}

// The pupil is marked in for a lesson that's wholly within the trip's stated period, and that has
// started by this minute.
pub spec fn has_missed_trip(cover: Cover, marks: [Mark], minute: Int) -> Bool {
  cover.source is :trip and any mark in marks {
    mark.attendance is not :absent
      and cover.stated.start <= mark.lesson.time.start <= minute
      and mark.lesson.time.end <= cover.stated.end
  }
}

// A pupil who's in school during a trip isn't on it. `marks` are theirs for one date.
pub fn cut_off_if_seen(cover: Cover, marks: [Mark]) -> Cover {
  if cover.source is not :trip { return cover }
  seen = marks.filter(mark => mark.is_sighting_within(cover.stated))
  Cover { ..cover, cut_off: seen.min_by(mark => mark.lesson.time.start)?.lesson.time.start }
}

// The note or trip was over by this date. Or, before the lesson began, the office had the pupil in
// school once it had begun, or a teacher had them in a lesson that's wholly within the note. Such a
// mark cuts a trip off instead.
pub spec fn is_ended_for(pupil_day: PupilDay, cover: Cover, lesson: Lesson) -> Bool {
  pupil_day.ended_earlier.has(cover)
    or (any entry in pupil_day.log {
      entry.event is :signed_in | :elsewhere(_)
        and cover.stated.start <= entry.time < lesson.time.start
    })
    or (cover.source is :note and any mark in pupil_day.marks {
      mark.attendance is not :absent
        and cover.stated.start <= mark.lesson.time.start < lesson.time.start
        and mark.lesson.time.end <= cover.stated.end
    })
}

pub fn has_ended(pupil_day: PupilDay, cover: Cover, lesson: Lesson) -> Bool {
  claim result == is_ended_for(pupil_day, cover, lesson)

  start = lesson.time.start
  pupil_day.ended_earlier.has(cover)
    or pupil_day.log.any(entry => entry.is_in_school() and cover.stated.start <= entry.time < start)
    or (cover.source is :note
      and pupil_day.marks.any(
        mark => mark.is_sighting_within(cover.stated) and mark.lesson.time.start < start
      ))
}

pub spec fn covers_in_force(pupil_day: PupilDay, lesson: Lesson) -> [Cover] {
  pupil_day.covers.filter(cover => not is_ended_for(pupil_day, cover, lesson))
}

// The notes and trips that count for a lesson. One that ends during it still counts for all of it.
pub fn covers_for(pupil_day: PupilDay, lesson: Lesson) -> List<Cover> {
  claim result == covers_in_force(pupil_day, lesson)

  pupil_day.covers.filter(cover => not has_ended(pupil_day, cover, lesson))
}

// Notes and trips cover every minute of the lesson.
pub spec fn is_away(pupil_day: PupilDay, lesson: Lesson) -> Bool {
  allows_all(covers_in_force(pupil_day, lesson), lesson.time)
}

pub spec fn is_away_at_start(pupil_day: PupilDay, lesson: Lesson) -> Bool {
  any cover in covers_in_force(pupil_day, lesson) { allows(cover, lesson.time.start) }
}
