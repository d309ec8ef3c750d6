// Finds faults in the registers that have no absence mark to show for them.
import ./attendance { Lesson, PupilDay }
import ./cover { Cover }

pub type Check =
  | not_taken                // nobody in the class has a mark
  | left_unmarked            // others in the class have marks
  | present_but_away(Cover)  // marked present, though a note or a trip says otherwise

// The lessons that have at least one mark.
pub fn taken_registers(days: [PupilDay]) -> Set<Lesson> {
  var taken = Set<Lesson>()
  for day in days {
    for mark in day.marks { _ = taken.add(mark.lesson) }
  }

  taken
}

// The office may run this at any hour. A register is due once the school has taken one for a lesson
// that starts as late, and `latest_start` is the start of the last such lesson.
pub fn find(day: PupilDay, taken: Set<Lesson>, latest_start: Int) -> List<(Lesson, Check)> {
  var found = List<(Lesson, Check)>()
  for lesson in day.timetable {
    if not day.lacks_mark(lesson) { continue }
    if taken.has(lesson) {
      found.push((lesson, :left_unmarked))
    } else if lesson.time.start <= latest_start {
      found.push((lesson, :not_taken))
    }
  }

  // Travel is left out here, since a pupil may well need less than the allowance.
  for mark in day.marks {
    if mark.attendance is :present
        and day.covers.first_where(cover => cover.stated.contains(mark.lesson.time))
          is some(cover) {
      found.push((mark.lesson, :present_but_away(cover)))
    }
  }

  found
}
