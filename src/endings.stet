// How a note or a trip ends early, for a pupil who turns out to be in school.
//
// A pupil is *seen during* a note or a trip if a teacher marks them in for a lesson that's wholly
// within its stated period, or if the office has them in school once that period has begun. The
// first such sighting *ends* it for them, so that it counts for no lesson that starts later, on any
// date.
//
// A trip differs only on the date when a teacher sees the pupil during it. They've then *missed*
// it:
// - It covers nothing from that lesson's start. A note still explains lateness to the lesson in
//   which a pupil returns, but a pupil who's in class can't be away on the trip.
// - It doesn't end until that date is over, so that each mark within it is queried. A pupil may
//   well return early from a note, but here either the trip's list or a register is wrong.
import time
import ./attendance { Lesson, Mark }
import ./calendar { Calendar }
import ./cover { Cover, Source, allows }
import ./entry { Entry }
import ./excuses { Excuses }
import ./office { OfficeLog }
import ./registers { Registers }
import ./span { Minute, Span, is_on, midnight }

// A note or a trip as it stands for one pupil on one date.
pub data PupilCover {
  planned: Cover,
  ended_at: Minute? = none,   // on this date or an earlier one
  missed_at: Minute? = none,  // only for a trip, and only on this date
}

pub spec fn has_ended_by(cover: PupilCover, minute: Int) -> Bool {
  cover.ended_at is some(time) and time < minute
}

pub spec fn is_missed_by(cover: PupilCover, minute: Int) -> Bool {
  cover.missed_at is some(time) and time <= minute
}

// The note or trip accounts for this minute of the lesson.
pub spec fn counts_for(cover: PupilCover, lesson: Lesson, minute: Int) -> Bool {
  allows(cover.planned, minute)
    and not has_ended_by(cover, lesson.time.start)
    and not is_missed_by(cover, minute)
}

// One that ends during a lesson still counts for all of it.
pub fn PupilCover.is_ended_for(self, lesson: Lesson) -> Bool {
  claim result == has_ended_by(self, lesson.time.start)

  @ended_at is some(time) and time < lesson.time.start
}

// All of a note, or as much of a trip as came before the pupil missed it.
pub fn PupilCover.unmissed_part(self) -> Cover? {
  time = @missed_at else return @planned
  @planned.part_before(time)
}

// What's left of a pupil's notes and trips for a lesson.
pub fn in_force(covers: [PupilCover], lesson: Lesson) -> List<Cover> {
  claim every source: Source {
    every minute: Int {
      (any part in result { part.source == source and allows(part, minute) })
        == any cover in covers {
          cover.planned.source == source and counts_for(cover, lesson, minute)
        }
    }
  }

  covers.filter_map(cover => if cover.is_ended_for(lesson) { none } else { cover.unmissed_part() })
}

// Before this minute, a teacher saw the pupil during the stated period.
spec fn teacher_saw(marks: [Mark], stated: Span, minute: Int) -> Bool {
  any mark in marks {
    mark.attendance is not :absent
      and stated.start <= mark.lesson.time.start < minute
      and mark.lesson.time.end <= stated.end
  }
}

// Before this minute, the office did, by this entry.
spec fn office_saw(entry: Entry, stated: Span, minute: Int) -> Bool {
  entry.event is :signed_in | :elsewhere(_) and stated.start <= entry.time < minute
}

// The pupil is marked in for a lesson that's wholly within the trip's stated period, and that has
// started by this minute.
pub spec fn has_missed_trip(cover: Cover, marks: [Mark], minute: Int) -> Bool {
  cover.source is :trip and teacher_saw(marks, cover.stated, minute + 1)
}

// One of a date's sightings ends the note or trip, before this minute.
spec fn sighting_ends(cover: Cover, marks: [Mark], log: [Entry], minute: Int) -> Bool {
  (any entry in log { office_saw(entry, cover.stated, minute) })
    or (cover.source is :note and teacher_saw(marks, cover.stated, minute))
}

fn first_seen_by_teacher(marks: [Mark], stated: Span) -> Minute? {
  claim every minute: Int {
    (result is some(first) and first < minute) == teacher_saw(marks, stated, minute)
  }

  marks
    .filter_map(mark => if mark.is_sighting_within(stated) { mark.lesson.time.start } else { none })
    .min()
}

fn first_seen_by_office(log: [Entry], stated: Span) -> Minute? {
  claim every minute: Int {
    (result is some(first) and first < minute)
      == any entry in log { office_saw(entry, stated, minute) }
  }

  log
    .filter_map(entry => {
      if entry.is_in_school() and stated.start <= entry.time { entry.time } else { none }
    })
    .min()
}

fn earliest(one: Minute?, other: Minute?) -> Minute? {
  if (one, other) is (some(first), some(second)) { min(first, second) } else { one else other }
}

// How the pupil's marks and entries for one date leave a note or a trip.
pub fn follow(take planned: Cover, marks: [Mark], log: [Entry]) -> PupilCover {
  claim result.planned == planned
  claim every minute: Int {
    is_missed_by(result, minute) == has_missed_trip(planned, marks, minute)
  }

  claim every minute: Int {
    has_ended_by(result, minute) == sighting_ends(planned, marks, log, minute)
  }

  by_teacher = first_seen_by_teacher(marks, planned.stated)
  by_office = first_seen_by_office(log, planned.stated)
  match planned.source {
    :note => PupilCover { planned, ended_at: earliest(by_teacher, by_office) }
    :trip => PupilCover { planned, ended_at: by_office, missed_at: by_teacher }
  }
}

// Each pupil's notes and trips that ended before their last date. They're found once for the whole
// calendar, so that each date of a long note doesn't have to search all of those before it.
pub type Endings { by_pupil: Map<Text, List<PupilCover>> }

// On the date, and before this minute, the pupil was seen during the stated period.
spec fn was_seen_on(
  registers: Registers,
  log: OfficeLog,
  id: Text,
  date: time.Date,
  stated: Span,
  minute: Int,
) -> Bool {
  teacher_saw(registers.marks_of(id, date), stated, minute) or any entry: Entry {
    log.holds(id, date, entry) and office_saw(entry, stated, minute)
  }
}

// The same, on any date.
pub spec fn was_seen_before(
  registers: Registers,
  log: OfficeLog,
  id: Text,
  stated: Span,
  minute: Int,
) -> Bool {
  any date: time.Date { was_seen_on(registers, log, id, date, stated, minute) }
}

// Each mark and entry is kept under the date that its time is on, which is in the calendar.
pub spec fn are_dated(registers: Registers, log: OfficeLog, calendar: Calendar) -> Bool {
  log.fits(calendar) and every id: Text {
    every date: time.Date {
      every mark in registers.marks_of(id, date) {
        calendar.days.has(date) and is_on(date, mark.lesson.time.start)
      }
    }
  }
}

fn first_seen_on(
  registers: Registers,
  log: OfficeLog,
  id: Text,
  date: time.Date,
  stated: Span,
) -> Minute? {
  claim every minute: Int {
    (result is some(first) and first < minute)
      == was_seen_on(registers, log, id, date, stated, minute)
  }

  earliest(
    first_seen_by_teacher(registers.on(id, date), stated),
    first_seen_by_office(log.on(id, date), stated),
  )
}

// It's none if the pupil wasn't seen before the cover's last date.
fn first_seen(
  registers: Registers,
  log: OfficeLog,
  id: Text,
  cover: Cover,
  calendar: Calendar,
) -> Minute? {
  claim every date: time.Date {
    if are_dated(registers, log, calendar) and midnight(date) < cover.returns() {
      (result is some(first) and first < midnight(date))
        == was_seen_before(registers, log, id, cover.stated, midnight(date))
    }
  }

  // Most are over on the date that they begin, and need no search.
  if cover.returns() <= span.next_midnight(cover.stated.start) { return none }

  calendar.days.keys()
    .filter(date => cover.stated.start < span.whole_day(date).end < cover.returns())
    .filter_map(date => first_seen_on(registers, log, id, date, cover.stated))
    .min()
}

// When the pupil's note or trip ended, if that was before this date.
fn Endings.ended_before(self, id: Text, planned: Cover, date: time.Date) -> Minute? {
  own = try @by_pupil.get(id)
  own.first_where(
    cover => cover.ended_at is some(time) and time < span.at(date, 0) and cover.planned == planned
  )?.ended_at
}

// `ended_before` agrees with the marks and the log, on each date that a note or a trip reaches.
pub spec fn Endings.fits(self, excuses: Excuses, registers: Registers, log: OfficeLog) -> Bool {
  every id: Text {
    every cover: Cover {
      every date: time.Date {
        if excuses.holds(id, cover) and midnight(date) < cover.returns() {
          (@ended_before(id, cover, date) is not none)
            == was_seen_before(registers, log, id, cover.stated, midnight(date))
        }
      }
    }
  }
}

pub fn find(excuses: Excuses, registers: Registers, log: OfficeLog, calendar: Calendar) -> Endings {
  claim if are_dated(registers, log, calendar) { result.fits(excuses, registers, log) }

  var by_pupil = Map<Text, List<PupilCover>>()
  for id, covers in excuses.by_pupil {
    by_pupil[id] = covers.filter_map(planned => {
      time = try first_seen(registers, log, id, planned, calendar)
      PupilCover { planned, ended_at: time }
    })
  }

  Endings { by_pupil }
}

// At each minute of the date, it has been missed or has ended just if the pupil's sightings say so.
pub spec fn PupilCover.fits(
  self,
  date: time.Date,
  marks: [Mark],
  log: [Entry],
  was_seen_earlier: Bool,
) -> Bool {
  every minute: Int {
    is_missed_by(self, minute) == has_missed_trip(@planned, marks, minute)
      and if is_on(date, minute) {
        has_ended_by(self, minute)
          == (was_seen_earlier or sighting_ends(@planned, marks, log, minute))
      }
  }
}

// How a note or a trip stands on a date, given the pupil's marks and entries for that date.
pub fn Endings.on(
  self,
  id: Text,
  date: time.Date,
  take planned: Cover,
  marks: [Mark],
  log: [Entry],
) -> PupilCover {
  claim result.planned == planned
  claim result.fits(date, marks, log, @ended_before(id, planned, date) is not none)

  earlier = @ended_before(id, planned, date)
  var cover = follow(planned, marks, log)
  cover.ended_at = earlier else cover.ended_at
  cover
}

// A cover that fits its date counts for a lesson just until the pupil is seen, on any date.
pub proof fn counts_until_seen(
  registers: Registers,
  log: OfficeLog,
  calendar: Calendar,
  id: Text,
  date: time.Date,
  marks: [Mark],
  entries: [Entry],
  cover: PupilCover,
  lesson: Lesson,
  minute: Int,
) {
  spec stated = cover.planned.stated
  spec start = lesson.time.start
  spec was_seen_earlier = was_seen_before(registers, log, id, stated, midnight(date))

  require are_dated(registers, log, calendar) and is_on(date, start) and start <= minute
  require every mark: Mark { marks.has(mark) == registers.marks_of(id, date).has(mark) }
  require every entry: Entry { entries.has(entry) == log.holds(id, date, entry) }
  require cover.fits(date, marks, entries, was_seen_earlier)

  claim counts_for(cover, lesson, minute)
    == (allows(cover.planned, minute)
      and not has_missed_trip(cover.planned, registers.marks_of(id, date), minute)
      and not was_seen_before(registers, log, id, stated, start))

  prove was_seen_before(registers, log, id, stated, start)
    == (was_seen_earlier or was_seen_on(registers, log, id, date, stated, start))
  prove was_seen_on(registers, log, id, date, stated, start)
    == (teacher_saw(marks, stated, start)
      or any entry in entries { office_saw(entry, stated, start) })
}
