// Which of the office's entries account for a pupil's absence or lateness.
import ./attendance { Lesson }
import ./entry { Entry }
import ./pupil_day { PupilDay }
import ./span { Span }

pub spec fn comes_before(entry: Entry, other: Entry) -> Bool {
  entry.time < other.time or (entry.time == other.time and entry.line < other.line)
}

// The pupil was seen again after the entry, and before the lesson began.
pub spec fn is_overtaken(pupil_day: PupilDay, entry: Entry, lesson: Lesson) -> Bool {
  (any mark in pupil_day.marks {
    mark.attendance is not :absent and entry.time < mark.lesson.time.start < lesson.time.start
  })
    or any other in pupil_day.log {
      other.event is not :called and comes_before(entry, other) and other.time < lesson.time.start
    }
}

pub spec fn stands_at_start(pupil_day: PupilDay, entry: Entry, lesson: Lesson) -> Bool {
  not is_overtaken(pupil_day, entry, lesson) and match entry.event {
    :out(until) | :elsewhere(until) => entry.time <= lesson.time.start < until
    :home => entry.time <= lesson.time.start
    :signed_in | :called => false
  }
}

fn is_standing(pupil_day: PupilDay, entry: Entry, lesson: Lesson) -> Bool {
  claim result == stands_at_start(pupil_day, entry, lesson)

  start = lesson.time.start
  entry.includes(start)
    and not pupil_day.marks.any(
      mark => mark.is_sighting() and entry.time < mark.lesson.time.start < start
    )
    and not pupil_day.log.any(
      other => other.is_sighting() and other.order() > entry.order() and other.time < start
    )
}

pub spec fn is_latest_to_stand(pupil_day: PupilDay, entry: Entry, lesson: Lesson) -> Bool {
  pupil_day.log.has(entry)
    and stands_at_start(pupil_day, entry, lesson)
    and not any other in pupil_day.log {
      stands_at_start(pupil_day, other, lesson) and comes_before(entry, other)
    }
}

// The latest entry that accounts for being late to the lesson.
pub fn entry_for_lateness(pupil_day: PupilDay, lesson: Lesson) -> Entry? {
  claim (result is not none)
    == any entry in pupil_day.log { stands_at_start(pupil_day, entry, lesson) }
  claim if result is some(entry) { is_latest_to_stand(pupil_day, entry, lesson) }

  pupil_day.log
    .filter(entry => is_standing(pupil_day, entry, lesson))
    .max_by(entry => entry.order())
}

// The entry is a sighting during the lesson, an `elsewhere` that stands as it starts, or an `out`
// or a `home` that stands for all of it.
pub spec fn logs(pupil_day: PupilDay, entry: Entry, lesson: Lesson) -> Bool {
  (entry.event is not :called and lesson.time.start <= entry.time < lesson.time.end)
    or (stands_at_start(pupil_day, entry, lesson)
      and not (entry.event is :out(until) and until < lesson.time.end))
}

pub spec fn is_logged(pupil_day: PupilDay, lesson: Lesson) -> Bool {
  any entry in pupil_day.log { logs(pupil_day, entry, lesson) }
}

pub spec fn is_latest_to_log(pupil_day: PupilDay, entry: Entry, lesson: Lesson) -> Bool {
  pupil_day.log.has(entry) and logs(pupil_day, entry, lesson) and not any other in pupil_day.log {
    logs(pupil_day, other, lesson) and comes_before(entry, other)
  }
}

// The latest entry that accounts for an absence from the lesson.
pub fn entry_for_absence(pupil_day: PupilDay, lesson: Lesson) -> Entry? {
  claim (result is not none) == is_logged(pupil_day, lesson)
  claim if result is some(entry) { is_latest_to_log(pupil_day, entry, lesson) }

  Span { start, end } = lesson.time
  fitting = pupil_day.log.filter(entry => {
    if entry.is_sighting() and start <= entry.time < end { return true }
    is_standing(pupil_day, entry, lesson)
      and (entry.event is :elsewhere(_) or entry.includes(end - 1))
  })

  fitting.max_by(entry => entry.order())
}
