// Finds absence marks that are more likely a teacher's slip than a missing pupil.
import ./attendance { Lesson, Mark }
import ./pupil_day { PupilDay, is_accounted_for, is_away_at_start, is_expected }
import ./sightings { is_seen_since, seen_since }

pub table Mistake | explanation: Str {
  other_class     | "marked in by another class at the same time"
  whole_class     | "the whole class is marked absent, but attended either side"
  free_period     | "has no lesson on the timetable at this time"
  came_back       | "due back during this lesson and attended the next, so probably late"
}

// The pupil is marked in for one of their lessons that start soonest after this one.
spec fn is_seen_next(lesson: Lesson, marks: [Mark]) -> Bool {
  any next in marks {
    next.attendance is not :absent
      and next.lesson.time.start > lesson.time.start
      and not any mark in marks {
        lesson.time.start < mark.lesson.time.start < next.lesson.time.start
      }
  }
}

// The pupil's next mark isn't for a later lesson than the next one that expects them.
spec fn is_marked_next(lesson: Lesson, pupil_day: PupilDay) -> Bool {
  every later: Lesson {
    if is_expected(pupil_day, later) and later.time.start > lesson.time.start {
      any mark in pupil_day.marks {
        lesson.time.start < mark.lesson.time.start <= later.time.start
      }
    }
  }
}

// What has to be true of a pupil's day before the mistake is suggested.
pub spec fn has_grounds(
  mistake: Mistake,
  missed: Lesson,
  pupil_day: PupilDay,
  doubted: Set<Lesson>,
) -> Bool {
  seen_since(pupil_day, missed) and match mistake {
    :other_class => any mark in pupil_day.marks {
      mark.attendance is not :absent and mark.lesson.time == missed.time
    }
    :whole_class => doubted.has(missed)
    :free_period => pupil_day.timetable.size > 0 and every lesson in pupil_day.timetable {
      lesson.time.end <= missed.time.start or lesson.time.start >= missed.time.end
    }
    :came_back => is_seen_next(missed, pupil_day.marks)
      and is_marked_next(missed, pupil_day)
      and is_away_at_start(pupil_day, missed)
  }
}

// `doubted` has the lessons whose whole register looks wrong.
pub fn explain(missed: Lesson, pupil_day: PupilDay, doubted: Set<Lesson>) -> Mistake? {
  // A guess about a register is never the reason that nobody looks for a child.
  claim if result is not none { seen_since(pupil_day, missed) }

  // It gives the first mistake that there are grounds for, if there is one.
  claim if result is some(mistake) { has_grounds(mistake, missed, pupil_day, doubted) }
  claim every other: Mistake {
    if has_grounds(other, missed, pupil_day, doubted) {
      result is some(mistake) and Int(mistake) <= Int(other)
    }
  }

  if not is_seen_since(pupil_day, missed) { return none }
  if pupil_day.marks.any(mark => mark.is_sighting() and mark.lesson.time == missed.time) {
    return :other_class
  }

  if doubted.has(missed) { return :whole_class }
  if is_free_period(missed, pupil_day) { return :free_period }
  if is_due_back_during(missed, pupil_day) and attends_next_expected_lesson(missed, pupil_day) {
    return :came_back
  }

  none
}

// A pupil with no timetable at all is more likely missing from the file than free all day.
fn is_free_period(missed: Lesson, pupil_day: PupilDay) -> Bool {
  not pupil_day.timetable.is_empty()
    and not pupil_day.timetable.any(lesson => lesson.time.overlaps(missed.time))
}

// The register is taken at the start of a lesson, so it can miss a pupil who's due back later.
fn is_due_back_during(missed: Lesson, pupil_day: PupilDay) -> Bool {
  pupil_day.covers_for(missed).any(cover => cover.includes(missed.time.start))
}

fn is_seen_at(start: Int, marks: [Mark]) -> Bool {
  marks.any(mark => mark.lesson.time.start == start and mark.is_sighting())
}

// Lessons in which the pupil has no mark are passed over.
fn attends_next_marked_lesson(lesson: Lesson, marks: [Mark]) -> Bool {
  claim result == is_seen_next(lesson, marks)

  later = marks.map(mark => mark.lesson.time.start).filter(start => start > lesson.time.start)
  later.min() is some(next) and is_seen_at(next, marks)
}

// A pupil with no mark for their next lesson isn't known to have attended it.
fn attends_next_expected_lesson(lesson: Lesson, pupil_day: PupilDay) -> Bool {
  claim result == (is_seen_next(lesson, pupil_day.marks) and is_marked_next(lesson, pupil_day))

  later = pupil_day.expected_lessons().filter(own => own.time.start > lesson.time.start)
  next = later.min_by(own => own.time.start)
    else return attends_next_marked_lesson(lesson, pupil_day.marks)
  attends_next_marked_lesson(lesson, pupil_day.marks)
    and pupil_day.marks.any(mark => lesson.time.start < mark.lesson.time.start <= next.time.start)
}

// The first lesson of a day has no earlier one to miss, so that counts as true.
spec fn is_seen_before(lesson: Lesson, marks: [Mark]) -> Bool {
  (every mark in marks { mark.lesson.time.start >= lesson.time.start }) or any previous in marks {
    previous.attendance is not :absent
      and previous.lesson.time.start < lesson.time.start
      and not any mark in marks {
        previous.lesson.time.start < mark.lesson.time.start < lesson.time.start
      }
  }
}

fn attends_previous_marked_lesson(lesson: Lesson, marks: [Mark]) -> Bool {
  claim result == is_seen_before(lesson, marks)

  earlier = marks.map(mark => mark.lesson.time.start).filter(start => start < lesson.time.start)
  previous = earlier.max() else return true
  is_seen_at(previous, marks)
}

data Headcount { seen: Int = 0, absent: Int = 0, unmarked: Int = 0 }

spec fn seen_in(lesson: Lesson, marks: [Mark]) -> Int {
  marks.count(mark => mark.lesson == lesson and mark.attendance is not :absent)
}

// A class is the pupils who are timetabled for it, whichever register their marks are on.
spec fn absent_from(lesson: Lesson, pupil_day: PupilDay, marks: [Mark]) -> Int {
  marks.count(
    mark => mark.lesson == lesson
      and mark.attendance is :absent
      and pupil_day.timetable.has(mark.lesson)
  )
}

spec fn unmarked_in(lesson: Lesson, pupil_day: PupilDay, timetable: [Lesson]) -> Int {
  timetable.count(
    own => own == lesson
      and (every mark in pupil_day.marks { mark.lesson != own })
      and not is_accounted_for(pupil_day, own)
  )
}

pub spec fn is_all_absent(lesson: Lesson, pupil_days: [PupilDay]) -> Bool {
  absent = pupil_days.sum(pupil_day => absent_from(lesson, pupil_day, pupil_day.marks))
  pupil_days.sum(pupil_day => seen_in(lesson, pupil_day.marks)) == 0
    and absent >= 2
    and absent > pupil_days.sum(pupil_day => unmarked_in(lesson, pupil_day, pupil_day.timetable))
}

spec fn are_counted(counts: Map<Lesson, Headcount>, done: [PupilDay]) -> Bool {
  every lesson: Lesson {
    count = counts.get(lesson) else Headcount {}
    count.seen == done.sum(pupil_day => seen_in(lesson, pupil_day.marks))
      and count.absent == done.sum(pupil_day => absent_from(lesson, pupil_day, pupil_day.marks))
      and count.unmarked
        == done.sum(pupil_day => unmarked_in(lesson, pupil_day, pupil_day.timetable))
  }
}

fn count_heads(edit counts: Map<Lesson, Headcount>, pupil_day: PupilDay) {
  claim every lesson: Lesson {
    was = (old counts).get(lesson) else Headcount {}
    now = counts.get(lesson) else Headcount {}
    now.seen == was.seen + seen_in(lesson, pupil_day.marks)
      and now.absent == was.absent + absent_from(lesson, pupil_day, pupil_day.marks)
      and now.unmarked == was.unmarked + unmarked_in(lesson, pupil_day, pupil_day.timetable)
  }

  for at, mark in pupil_day.marks {
    invariant every lesson: Lesson {
      was = (old counts).get(lesson) else Headcount {}
      now = counts.get(lesson) else Headcount {}
      now.seen == was.seen + seen_in(lesson, pupil_day.marks[..at])
        and now.absent == was.absent + absent_from(lesson, pupil_day, pupil_day.marks[..at])
        and now.unmarked == was.unmarked
    }

    edit count = counts.get_or_insert(mark.lesson, Headcount {})
    if mark.is_sighting() {
      count.seen += 1
    } else if pupil_day.timetable.has(mark.lesson) {
      count.absent += 1
    }
  }

  spec marked = counts
  for at, own in pupil_day.timetable {
    invariant every lesson: Lesson {
      was = marked.get(lesson) else Headcount {}
      now = counts.get(lesson) else Headcount {}
      now.seen == was.seen
        and now.absent == was.absent
        and now.unmarked == was.unmarked + unmarked_in(lesson, pupil_day, pupil_day.timetable[..at])
    }

    if pupil_day.marks.any(mark => mark.lesson == own) or pupil_day.has_reason_to_miss(own) {
      continue
    }

    counts.get_or_insert(own, Headcount {}).unmarked += 1
  }
}

// The lessons in which nobody is marked in, and two or more of the class are marked absent. Those
// have to outnumber the rest of it, or a register with only the truants would seem to be the class.
pub fn all_absent_registers(pupil_days: [PupilDay]) -> Set<Lesson> {
  claim every lesson: Lesson { result.has(lesson) == is_all_absent(lesson, pupil_days) }
  claim every pupil_day in pupil_days {
    every mark in pupil_day.marks { mark.attendance is :absent or not result.has(mark.lesson) }
  }

  var counts = Map<Lesson, Headcount>()
  for at, pupil_day in pupil_days {
    invariant are_counted(counts, pupil_days[..at])

    count_heads(edit counts, pupil_day)
  }

  Set.of(counts.filter_map((lesson, count) => {
    if count.seen == 0 and count.absent >= 2 and count.absent > count.unmarked {
      lesson
    } else {
      none
    }
  }))
}

data Tally { uncovered: Int = 0, either_side: Int = 0 }

spec fn is_seen_either_side(lesson: Lesson, pupil_day: PupilDay, all_absent: Set<Lesson>) -> Bool {
  others = pupil_day.marks.filter(other => not all_absent.has(other.lesson))
  is_seen_before(lesson, others) and is_seen_next(lesson, others)
}

spec fn uncovered_in(
  lesson: Lesson,
  pupil_day: PupilDay,
  marks: [Mark],
  all_absent: Set<Lesson>,
) -> Int {
  marks.count(
    mark => mark.lesson == lesson
      and all_absent.has(mark.lesson)
      and not is_accounted_for(pupil_day, mark.lesson)
  )
}

spec fn either_side_of(
  lesson: Lesson,
  pupil_day: PupilDay,
  marks: [Mark],
  all_absent: Set<Lesson>,
) -> Int {
  if is_seen_either_side(lesson, pupil_day, all_absent) {
    uncovered_in(lesson, pupil_day, marks, all_absent)
  } else {
    0
  }
}

// At least two of its pupils who aren't accounted for, and more than half of them, attended either
// side.
spec fn is_doubtful(lesson: Lesson, pupil_days: [PupilDay], all_absent: Set<Lesson>) -> Bool {
  either_side =
    pupil_days.sum(pupil_day => either_side_of(lesson, pupil_day, pupil_day.marks, all_absent))
  either_side >= 2
    and either_side * 2
      > pupil_days.sum(pupil_day => uncovered_in(lesson, pupil_day, pupil_day.marks, all_absent))
}

fn add_to_tallies(edit tallies: Map<Lesson, Tally>, pupil_day: PupilDay, all_absent: Set<Lesson>) {
  claim every lesson: Lesson {
    was = (old tallies).get(lesson) else Tally {}
    now = tallies.get(lesson) else Tally {}
    now.uncovered == was.uncovered + uncovered_in(lesson, pupil_day, pupil_day.marks, all_absent)
      and now.either_side
        == was.either_side + either_side_of(lesson, pupil_day, pupil_day.marks, all_absent)
  }

  for at, mark in pupil_day.marks {
    invariant every lesson: Lesson {
      was = (old tallies).get(lesson) else Tally {}
      now = tallies.get(lesson) else Tally {}
      now.uncovered
          == was.uncovered + uncovered_in(lesson, pupil_day, pupil_day.marks[..at], all_absent)
        and now.either_side
          == was.either_side + either_side_of(lesson, pupil_day, pupil_day.marks[..at], all_absent)
    }

    if not all_absent.has(mark.lesson) or pupil_day.has_reason_to_miss(mark.lesson) { continue }

    edit tally = tallies.get_or_insert(mark.lesson, Tally {})
    tally.uncovered += 1
    if attends_either_side(mark.lesson, pupil_day, all_absent) { tally.either_side += 1 }
  }
}

// Other all-absent registers are passed over, so that both halves of a double lesson are doubted.
fn attends_either_side(lesson: Lesson, pupil_day: PupilDay, all_absent: Set<Lesson>) -> Bool {
  claim result == is_seen_either_side(lesson, pupil_day, all_absent)

  others = pupil_day.marks.filter(other => not all_absent.has(other.lesson))
  attends_previous_marked_lesson(lesson, others) and attends_next_marked_lesson(lesson, others)
}

// The all-absent registers whose pupils attended the lessons on either side. It takes most of them
// and not all, since a class nearly always has someone who really is away.
pub fn doubted_registers(pupil_days: [PupilDay], all_absent: Set<Lesson>) -> Set<Lesson> {
  claim every lesson: Lesson {
    result.has(lesson) == is_doubtful(lesson, pupil_days, all_absent)
  }

  claim every lesson in result { all_absent.has(lesson) }

  var tallies = Map<Lesson, Tally>()
  for at, pupil_day in pupil_days {
    invariant every lesson: Lesson {
      tally = tallies.get(lesson) else Tally {}
      tally.uncovered
          == pupil_days[..at].sum(own => uncovered_in(lesson, own, own.marks, all_absent))
        and tally.either_side
          == pupil_days[..at].sum(own => either_side_of(lesson, own, own.marks, all_absent))
    }

    add_to_tallies(edit tallies, pupil_day, all_absent)
  }

  Set.of(tallies.filter_map((lesson, tally) => {
    if tally.either_side >= 2 and tally.either_side * 2 > tally.uncovered { lesson } else { none }
  }))
}
