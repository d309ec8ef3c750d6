const lesson = Span { start: 600, end: 660 }

fn note(start: span.Minute, end: span.Minute, travel: Travel = 0) -> Cover {
  stated = Span { start, end }
  Cover { source: :note, reason: "dentist", stated, travel_before: travel, travel_after: travel }
}

test "a lesson is covered only if all of it is" {
  expect is_covered(lesson, [note(600, 660)])
  expect not is_covered(lesson, [note(601, 660)])
  expect not is_covered(lesson, [note(600, 659)])
  expect not is_covered(lesson, [])
}

test "travel extends a note on both sides, by no more than the allowance" {
  expect is_covered(lesson, [note(615, 645, 15)])
  expect not is_covered(lesson, [note(616, 645, 15)])
  expect not is_covered(lesson, [note(615, 644, 15)])
}

test "notes join up in any order, but not across a gap" {
  expect is_covered(lesson, [note(630, 700), note(500, 630)])
  expect not is_covered(lesson, [note(631, 700), note(500, 630)])
}

test "the part of a cover before a minute has its earlier travel, and nothing later" {
  part = note(630, 700, 30).part_before(630) else panic("it has travel before 10:30")
  expect part.includes(each(600, 629)) and not part.includes(each(599, 630, 699, 700))
  expect part.touches(lesson) and not is_covered(lesson, [part])
  expect is_covered(lesson, [note(630, 700, 30)])
  expect note(630, 700).part_before(630) is none
}

test "a note that ends as a lesson starts doesn't touch it" {
  expect not note(500, 600).touches(lesson)
  expect note(500, 600, 1).touches(lesson)
  expect not note(660, 700).touches(lesson)
}
