// What the registers and the office's log say about a pupil.
import ./cover { Cover, allows, allows_all, is_covered }
import ./entry { Entry }
import ./roll { Pupil }
import ./span { Minute, Span }

// One class in one period of one date. Each lesson has its own register.
pub data Lesson { time: Span, period: Text, class: Text }

pub Lesson is Ordered

pub type Attendance = present | late | absent

pub data Mark { lesson: Lesson, attendance: Attendance }

// All that's known about one pupil on one date.
pub data PupilDay {
  pupil: Pupil,
  timetable: List<Lesson>,
  marks: List<Mark>,
  covers: List<Cover>,              // with each trip cut off where the marks say so
  ended_earlier: List<Cover> = [],  // those of them that were missed or ended on an earlier date
  blanks: List<Lesson> = [],        // whose registers have a row for the pupil, with no mark in it
  log: List<Entry> = [],            // the office's entries, in order
}

pub spec fn is_expected(pupil_day: PupilDay, lesson: Lesson) -> Bool {
  pupil_day.timetable.has(lesson) or pupil_day.blanks.has(lesson)
}

// The lessons that should have a mark for the pupil. A register may be ahead of the timetable.
pub fn PupilDay.expected_lessons(self) -> List<Lesson> {
  claim every lesson: Lesson { result.has(lesson) == is_expected(self, lesson) }

  @timetable + @blanks.filter(lesson => not @timetable.has(lesson))
}

pub fn Mark.is_sighting(self) -> Bool { @attendance is :present | :late }

// A teacher or the office saw the pupil on this date.
pub spec fn seen_that_day(pupil_day: PupilDay) -> Bool {
  (any mark in pupil_day.marks { mark.attendance is not :absent })
    or any entry in pupil_day.log { entry.event is not :called }
}

// A teacher marked the pupil in for a lesson that neither starts nor ends before this one, or the
// office saw them once it had started.
pub spec fn seen_since(pupil_day: PupilDay, lesson: Lesson) -> Bool {
  (any mark in pupil_day.marks {
    mark.attendance is not :absent
      and mark.lesson.time.start >= lesson.time.start
      and mark.lesson.time.end >= lesson.time.end
  })
    or any entry in pupil_day.log {
      entry.event is not :called and entry.time >= lesson.time.start
    }
}

// A register is taken as its lesson starts, so a long lesson that began earlier doesn't count.
pub fn PupilDay.is_seen_since(self, lesson: Lesson) -> Bool {
  claim result == seen_since(self, lesson)

  @marks.any(mark => {
    seen = mark.lesson.time
    mark.is_sighting() and seen.start >= lesson.time.start and seen.end >= lesson.time.end
  }) or @log.any(entry => entry.is_sighting() and entry.time >= lesson.time.start)
}

// The pupil is marked in for a lesson that's wholly within the period.
pub fn Mark.is_sighting_within(self, period: Span) -> Bool {
  @is_sighting() and period.contains(@lesson.time)
}

// The pupil is marked in for a lesson that's wholly within the trip's stated period, and that has
// started by this minute.
pub spec fn has_missed_trip(cover: Cover, marks: [Mark], minute: Int) -> Bool {
  cover.source is :trip and any mark in marks {
    mark.attendance is not :absent
      and cover.stated.start <= mark.lesson.time.start <= minute
      and mark.lesson.time.end <= cover.stated.end
  }
}

// A pupil who's in school during a trip isn't on it. `marks` are theirs for one date.
pub fn cut_off_if_seen(cover: Cover, marks: [Mark]) -> Cover {
  if cover.source is not :trip { return cover }
  seen = marks.filter(mark => mark.is_sighting_within(cover.stated))
  Cover { ..cover, cut_off: seen.min_by(mark => mark.lesson.time.start)?.lesson.time.start }
}

// The note or trip was over by this date. Or, before the lesson began, the office had the pupil in
// school once it had begun, or a teacher had them in a lesson that's wholly within the note. Such a
// mark cuts a trip off instead.
pub spec fn is_ended_for(pupil_day: PupilDay, cover: Cover, lesson: Lesson) -> Bool {
  pupil_day.ended_earlier.has(cover)
    or (any entry in pupil_day.log {
      entry.event is :signed_in | :elsewhere(_)
        and cover.stated.start <= entry.time < lesson.time.start
    })
    or (cover.source is :note and any mark in pupil_day.marks {
      mark.attendance is not :absent
        and cover.stated.start <= mark.lesson.time.start < lesson.time.start
        and mark.lesson.time.end <= cover.stated.end
    })
}

pub fn PupilDay.has_ended(self, cover: Cover, lesson: Lesson) -> Bool {
  claim result == is_ended_for(self, cover, lesson)

  start = lesson.time.start
  @ended_earlier.has(cover)
    or @log.any(entry => entry.is_in_school() and cover.stated.start <= entry.time < start)
    or (cover.source is :note
      and @marks.any(
        mark => mark.is_sighting_within(cover.stated) and mark.lesson.time.start < start
      ))
}

pub spec fn covers_in_force(pupil_day: PupilDay, lesson: Lesson) -> [Cover] {
  pupil_day.covers.filter(cover => not is_ended_for(pupil_day, cover, lesson))
}

// The notes and trips that count for a lesson. One that ends during it still counts for all of it.
pub fn PupilDay.covers_for(self, lesson: Lesson) -> List<Cover> {
  claim result == covers_in_force(self, lesson)

  @covers.filter(cover => not @has_ended(cover, lesson))
}

// Notes and trips cover every minute of the lesson.
pub spec fn is_away(pupil_day: PupilDay, lesson: Lesson) -> Bool {
  allows_all(covers_in_force(pupil_day, lesson), lesson.time)
}

pub spec fn is_away_at_start(pupil_day: PupilDay, lesson: Lesson) -> Bool {
  any cover in covers_in_force(pupil_day, lesson) { allows(cover, lesson.time.start) }
}

pub spec fn comes_before(entry: Entry, other: Entry) -> Bool {
  entry.time < other.time or (entry.time == other.time and entry.line < other.line)
}

// The pupil was seen again after the entry, and before the lesson began.
pub spec fn is_overtaken(pupil_day: PupilDay, entry: Entry, lesson: Lesson) -> Bool {
  (any mark in pupil_day.marks {
    mark.attendance is not :absent and entry.time < mark.lesson.time.start < lesson.time.start
  })
    or any other in pupil_day.log {
      other.event is not :called and comes_before(entry, other) and other.time < lesson.time.start
    }
}

pub spec fn stands_at_start(pupil_day: PupilDay, entry: Entry, lesson: Lesson) -> Bool {
  not is_overtaken(pupil_day, entry, lesson) and match entry.event {
    :out(until) | :elsewhere(until) => entry.time <= lesson.time.start < until
    :home => entry.time <= lesson.time.start
    :signed_in | :called => false
  }
}

fn PupilDay.is_standing(self, entry: Entry, lesson: Lesson) -> Bool {
  claim result == stands_at_start(self, entry, lesson)

  start = lesson.time.start
  entry.includes(start)
    and not @marks.any(mark => mark.is_sighting() and entry.time < mark.lesson.time.start < start)
    and not @log.any(
      other => other.is_sighting() and other.order() > entry.order() and other.time < start
    )
}

pub spec fn is_latest_to_stand(pupil_day: PupilDay, entry: Entry, lesson: Lesson) -> Bool {
  pupil_day.log.has(entry)
    and stands_at_start(pupil_day, entry, lesson)
    and not any other in pupil_day.log {
      stands_at_start(pupil_day, other, lesson) and comes_before(entry, other)
    }
}

// The latest entry that accounts for being late to the lesson.
pub fn PupilDay.entry_for_lateness(self, lesson: Lesson) -> Entry? {
  claim (result is not none) == any entry in @log { stands_at_start(self, entry, lesson) }
  claim if result is some(entry) { is_latest_to_stand(self, entry, lesson) }

  @log.filter(entry => @is_standing(entry, lesson)).max_by(entry => entry.order())
}

// The entry is a sighting during the lesson, an `elsewhere` that stands as it starts, or an `out`
// or a `home` that stands for all of it.
pub spec fn logs(pupil_day: PupilDay, entry: Entry, lesson: Lesson) -> Bool {
  (entry.event is not :called and lesson.time.start <= entry.time < lesson.time.end)
    or (stands_at_start(pupil_day, entry, lesson)
      and not (entry.event is :out(until) and until < lesson.time.end))
}

pub spec fn is_logged(pupil_day: PupilDay, lesson: Lesson) -> Bool {
  any entry in pupil_day.log { logs(pupil_day, entry, lesson) }
}

pub spec fn is_latest_to_log(pupil_day: PupilDay, entry: Entry, lesson: Lesson) -> Bool {
  pupil_day.log.has(entry) and logs(pupil_day, entry, lesson) and not any other in pupil_day.log {
    logs(pupil_day, other, lesson) and comes_before(entry, other)
  }
}

// The latest entry that accounts for an absence from the lesson.
pub fn PupilDay.entry_for_absence(self, lesson: Lesson) -> Entry? {
  claim (result is not none) == is_logged(self, lesson)
  claim if result is some(entry) { is_latest_to_log(self, entry, lesson) }

  Span { start, end } = lesson.time
  fitting = @log.filter(entry => {
    if entry.is_sighting() and start <= entry.time < end { return true }
    @is_standing(entry, lesson) and (entry.event is :elsewhere(_) or entry.includes(end - 1))
  })

  fitting.max_by(entry => entry.order())
}

pub spec fn is_accounted_for(pupil_day: PupilDay, lesson: Lesson) -> Bool {
  is_away(pupil_day, lesson) or is_logged(pupil_day, lesson)
}

// Whether notes and trips, or else the log, would account for an absence from the lesson.
pub fn PupilDay.has_reason_to_miss(self, lesson: Lesson) -> Bool {
  claim result == is_accounted_for(self, lesson)

  is_covered(lesson.time, @covers_for(lesson)) or @entry_for_absence(lesson) is not none
}

// No register, note, trip or entry accounts for the pupil during this lesson.
pub spec fn is_unmarked(pupil_day: PupilDay, lesson: Lesson) -> Bool {
  (every mark in pupil_day.marks { mark.lesson.time != lesson.time })
    and not is_accounted_for(pupil_day, lesson)
}

pub fn PupilDay.lacks_mark(self, lesson: Lesson) -> Bool {
  claim result == is_unmarked(self, lesson)

  not @marks.any(mark => mark.lesson.time == lesson.time) and not @has_reason_to_miss(lesson)
}

pub type Sighting = by_teacher(Mark) | by_office(Entry)

// A register is taken as its lesson starts.
pub spec fn Sighting.time(self) -> Minute {
  match self {
    :by_teacher(mark) => mark.lesson.time.start
    :by_office(entry) => entry.time
  }
}

// An entry comes after a mark that has the same time.
pub fn PupilDay.last_sighting(self) -> Sighting? {
  claim if result is some(:by_teacher(last)) {
    @marks.has(last) and last.attendance is not :absent and every entry in @log {
      entry.event is :called or entry.time < last.lesson.time.start
    }
  }

  claim if result is some(:by_office(last)) { @log.has(last) and last.event is not :called }
  claim every mark in @marks {
    mark.attendance is :absent or (result is some(last) and last.time() >= mark.lesson.time.start)
  }

  claim every entry in @log {
    entry.event is :called or (result is some(last) and last.time() >= entry.time)
  }

  marked = @marks.filter(mark => mark.is_sighting()).max_by(mark => mark.lesson.time)
  logged = @log.filter(entry => entry.is_sighting()).max_by(entry => entry.time)
    else return :by_teacher(try marked)
  if marked is some(mark) and mark.lesson.time.start > logged.time { return :by_teacher(mark) }
  :by_office(logged)
}
