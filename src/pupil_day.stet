// One pupil on one date: where they're expected, and which lessons are accounted for.
import ./attendance { Lesson, Mark }
import ./cover { Cover, is_covered }
import ./endings { PupilCover, counts_for }
import ./entry { Entry }
import ./log_rules { entry_for_absence, is_logged }
import ./roll { Pupil }

// All that's known about one pupil on one date.
pub data PupilDay {
  pupil: Pupil,
  timetable: List<Lesson>,
  marks: List<Mark>,
  covers: List<PupilCover>,   // their notes and trips that reach into the date
  blanks: List<Lesson> = [],  // whose registers have a row for the pupil, with no mark in it
  log: List<Entry> = [],      // the office's entries, in order
}

pub spec fn is_expected(pupil_day: PupilDay, lesson: Lesson) -> Bool {
  pupil_day.timetable.has(lesson) or pupil_day.blanks.has(lesson)
}

// The lessons that should have a mark for the pupil. A register may be ahead of the timetable.
pub fn PupilDay.expected_lessons(self) -> List<Lesson> {
  claim every lesson: Lesson { result.has(lesson) == is_expected(self, lesson) }

  @timetable + @blanks.filter(lesson => not @timetable.has(lesson))
}

pub fn PupilDay.covers_for(self, lesson: Lesson) -> List<Cover> {
  endings.in_force(@covers, lesson)
}

// Notes and trips cover every minute of the lesson.
pub spec fn is_away(pupil_day: PupilDay, lesson: Lesson) -> Bool {
  every minute in lesson.time.start..lesson.time.end {
    any cover in pupil_day.covers { counts_for(cover, lesson, minute) }
  }
}

pub spec fn is_away_at_start(pupil_day: PupilDay, lesson: Lesson) -> Bool {
  any cover in pupil_day.covers { counts_for(cover, lesson, lesson.time.start) }
}

pub spec fn is_accounted_for(pupil_day: PupilDay, lesson: Lesson) -> Bool {
  is_away(pupil_day, lesson) or is_logged(pupil_day, lesson)
}

// Whether notes and trips, or else the log, would account for an absence from the lesson.
pub fn PupilDay.has_reason_to_miss(self, lesson: Lesson) -> Bool {
  claim result == is_accounted_for(self, lesson)

  is_covered(lesson.time, @covers_for(lesson)) or entry_for_absence(self, lesson) is not none
}

// No register, note, trip or entry accounts for the pupil during this lesson.
pub spec fn is_unmarked(pupil_day: PupilDay, lesson: Lesson) -> Bool {
  (every mark in pupil_day.marks { mark.lesson.time != lesson.time })
    and not is_accounted_for(pupil_day, lesson)
}

pub fn PupilDay.lacks_mark(self, lesson: Lesson) -> Bool {
  claim result == is_unmarked(self, lesson)

  not @marks.any(mark => mark.lesson.time == lesson.time) and not @has_reason_to_miss(lesson)
}
