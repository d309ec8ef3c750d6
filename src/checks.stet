// Finds faults in the registers that have no absence mark to show for them.
import ./attendance { Attendance, Lesson, Mark }
import ./cover { Cover }
import ./endings { has_ended_by }
import ./pupil_day { PupilDay, is_expected, is_unmarked }

pub type Check =
  | not_taken                         // nobody in the class has a mark
  | left_unmarked                     // others in the class have marks
  | seen_but_away(Attendance, Cover)  // marked in, though a note or a trip says otherwise

// The lessons that have at least one mark.
pub fn taken_registers(pupil_days: [PupilDay]) -> Set<Lesson> {
  claim every lesson: Lesson {
    result.has(lesson) == any pupil_day in pupil_days {
      any mark in pupil_day.marks { mark.lesson == lesson }
    }
  }

  var taken = Set<Lesson>()
  for pupil_day in pupil_days {
    for mark in pupil_day.marks { _ = taken.add(mark.lesson) }
  }

  taken
}

// A pupil with a note is often back early and marked late, but one on a trip can't be in school.
spec fn contradicts(cover: Cover, mark: Mark) -> Bool {
  (mark.attendance is :present or (mark.attendance is :late and cover.source is :trip))
    and cover.stated.start <= mark.lesson.time.start
    and mark.lesson.time.end <= cover.stated.end
}

// The pupil has this note or trip, and it hadn't ended when the lesson began.
spec fn is_unended(pupil_day: PupilDay, planned: Cover, lesson: Lesson) -> Bool {
  any cover in pupil_day.covers {
    cover.planned == planned and not has_ended_by(cover, lesson.time.start)
  }
}

// The office may run this at any hour. A register is due once the school has taken one for a lesson
// that starts as late, and `latest_start` is the start of the last such lesson.
pub fn find(pupil_day: PupilDay, taken: Set<Lesson>, latest_start: Int) -> List<(Lesson, Check)> {
  // A pupil is reported just when they're left off a register that was taken.
  claim every lesson: Lesson {
    result.has((lesson, :left_unmarked))
      == (is_expected(pupil_day, lesson) and is_unmarked(pupil_day, lesson) and taken.has(lesson))
  }

  // A register is reported just when it's due, and the pupil's mark is missing for want of it.
  claim every lesson: Lesson {
    result.has((lesson, :not_taken))
      == (is_expected(pupil_day, lesson)
        and is_unmarked(pupil_day, lesson)
        and not taken.has(lesson)
        and lesson.time.start <= latest_start)
  }

  // A mark is queried just when a note or a trip contradicts it.
  claim every (lesson, check) in result {
    if check is :seen_but_away(attendance, cover) {
      mark = Mark { lesson, attendance }
      is_unended(pupil_day, cover, lesson)
        and pupil_day.marks.has(mark)
        and contradicts(cover, mark)
    }
  }

  claim every mark in pupil_day.marks {
    if any cover in pupil_day.covers {
      not has_ended_by(cover, mark.lesson.time.start) and contradicts(cover.planned, mark)
    } {
      any (lesson, check) in result { lesson == mark.lesson and check is :seen_but_away(_, _) }
    }
  }

  var found = List<(Lesson, Check)>()
  for lesson in pupil_day.expected_lessons() {
    if not pupil_day.lacks_mark(lesson) { continue }
    if taken.has(lesson) {
      found.push((lesson, :left_unmarked))
    } else if lesson.time.start <= latest_start {
      found.push((lesson, :not_taken))
    }
  }

  // Travel is left out here, since a pupil may well need less than the allowance.
  for mark in pupil_day.marks {
    if not mark.is_sighting() { continue }
    contradicting = pupil_day.covers.first_where(cover => {
      cover.planned.stated.contains(mark.lesson.time)
        and (mark.attendance is :present or cover.planned.source is :trip)
        and not cover.is_ended_for(mark.lesson)
    })

    if contradicting is some(cover) {
      found.push((mark.lesson, :seen_but_away(mark.attendance, cover.planned)))
    }
  }

  found
}
