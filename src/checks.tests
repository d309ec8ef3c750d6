import ./days { away, day_of, lesson, with_entries }

fn expected_in_three(day: PupilDay) -> PupilDay {
  PupilDay { ..day, timetable: [lesson(1), lesson(2), lesson(3)] }
}

test "a pupil who's left off a register is found" {
  day = expected_in_three(day_of([:present]))
  taken = taken_registers([day, day_of([:present, :present])])
  expect find(day, taken, lesson(2).time.start) == [(lesson(2), :left_unmarked)]
}

test "a register isn't missing until it's due" {
  day = expected_in_three(day_of([:present]))
  expect find(day, taken_registers([day]), lesson(1).time.start).is_empty()
  expect find(day, taken_registers([day]), lesson(2).time.start) == [(lesson(2), :not_taken)]
}

test "no mark is needed for a pupil who's on a trip, or marked by another class" {
  on_trip = expected_in_three(day_of([], [away(:trip, 0, 1440)]))
  expect find(on_trip, Set(), 1440).is_empty()
  swapped = PupilDay { ..day_of([:present]), timetable: [lesson(1, "Art")] }
  expect find(swapped, Set(), 1440).is_empty()
}

test "a present mark within a note's stated period is queried" {
  ill = away(:note, 540, 630)
  day = day_of([:present, :present], [Cover { ..ill, travel_after: 60 }])
  expect find(day, Set(), 1440) is [(queried, :seen_but_away(:present, _))] and queried == lesson(1)
}

test "a trip that has ended raises no query, and doesn't stand in for a mark" {
  day = expected_in_three(day_of([:present, :present], [away(:trip, 0, 1440)]))
  expect find(with_entries(day, [(540, :signed_in)]), Set(), 1440)
      is [(untaken, :not_taken), (queried, :seen_but_away(:present, _))]
    and (queried, untaken) == (lesson(1), lesson(3))
}
