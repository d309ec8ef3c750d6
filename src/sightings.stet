// When a teacher or the office saw a pupil.
import ./attendance { Lesson, Mark }
import ./entry { Entry }
import ./pupil_day { PupilDay }
import ./span { Minute }

// A teacher or the office saw the pupil on this date.
pub spec fn seen_that_day(pupil_day: PupilDay) -> Bool {
  (any mark in pupil_day.marks { mark.attendance is not :absent })
    or any entry in pupil_day.log { entry.event is not :called }
}

// A teacher marked the pupil in for a lesson that neither starts nor ends before this one, or the
// office saw them once it had started.
pub spec fn seen_since(pupil_day: PupilDay, lesson: Lesson) -> Bool {
  (any mark in pupil_day.marks {
    mark.attendance is not :absent
      and mark.lesson.time.start >= lesson.time.start
      and mark.lesson.time.end >= lesson.time.end
  })
    or any entry in pupil_day.log {
      entry.event is not :called and entry.time >= lesson.time.start
    }
}

// A register is taken as its lesson starts, so a long lesson that began earlier doesn't count.
pub fn is_seen_since(pupil_day: PupilDay, lesson: Lesson) -> Bool {
  claim result == seen_since(pupil_day, lesson)

  pupil_day.marks.any(mark => {
    seen = mark.lesson.time
    mark.is_sighting() and seen.start >= lesson.time.start and seen.end >= lesson.time.end
  }) or pupil_day.log.any(entry => entry.is_sighting() and entry.time >= lesson.time.start)
}

pub type Sighting = by_teacher(Mark) | by_office(Entry)

// A register is taken as its lesson starts.
pub spec fn Sighting.time(self) -> Minute {
  match self {
    :by_teacher(mark) => mark.lesson.time.start
    :by_office(entry) => entry.time
  }
}

// An entry comes after a mark that has the same time.
pub fn last_sighting(pupil_day: PupilDay) -> Sighting? {
  claim if result is some(:by_teacher(last)) {
    pupil_day.marks.has(last) and last.attendance is not :absent and every entry in pupil_day.log {
      entry.event is :called or entry.time < last.lesson.time.start
    }
  }

  claim if result is some(:by_office(last)) {
    pupil_day.log.has(last) and last.event is not :called
  }

  claim every mark in pupil_day.marks {
    mark.attendance is :absent or (result is some(last) and last.time() >= mark.lesson.time.start)
  }

  claim every entry in pupil_day.log {
    entry.event is :called or (result is some(last) and last.time() >= entry.time)
  }

  marked = pupil_day.marks.filter(mark => mark.is_sighting()).max_by(mark => mark.lesson.time)
  logged = pupil_day.log.filter(entry => entry.is_sighting()).max_by(entry => entry.time)
    else return :by_teacher(try marked)
  if marked is some(mark) and mark.lesson.time.start > logged.time { return :by_teacher(mark) }
  :by_office(logged)
}
