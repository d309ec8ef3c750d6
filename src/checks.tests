import ./one_pupil { away, lesson, marked, with_entries }

fn expected_in_three(pupil_day: PupilDay) -> PupilDay {
  PupilDay { ..pupil_day, timetable: [lesson(1), lesson(2), lesson(3)] }
}

test "a pupil who's left off a register is found" {
  pupil_day = expected_in_three(marked([:present]))
  taken = taken_registers([pupil_day, marked([:present, :present])])
  expect find(pupil_day, taken, lesson(2).time.start) == [(lesson(2), :left_unmarked)]
}

test "a register isn't missing until it's due" {
  pupil_day = expected_in_three(marked([:present]))
  expect find(pupil_day, taken_registers([pupil_day]), lesson(1).time.start).is_empty()
  expect find(pupil_day, taken_registers([pupil_day]), lesson(2).time.start)
    == [(lesson(2), :not_taken)]
}

test "no mark is needed for a pupil who's on a trip, or marked by another class" {
  on_trip = expected_in_three(marked([], [away(:trip, 0, 1440)]))
  expect find(on_trip, Set(), 1440).is_empty()
  swapped = PupilDay { ..marked([:present]), timetable: [lesson(1, "Art")] }
  expect find(swapped, Set(), 1440).is_empty()
}

test "a present mark within a note's stated period is queried" {
  ill = away(:note, 540, 630)
  pupil_day = marked([:present, :present], [Cover { ..ill, travel_after: 60 }])
  expect find(pupil_day, Set(), 1440) is [(queried, :seen_but_away(:present, _))]
    and queried == lesson(1)
}

test "a trip that has ended raises no query, and doesn't stand in for a mark" {
  pupil_day = expected_in_three(marked([:present, :present], [away(:trip, 0, 1440)]))
  expect find(with_entries(pupil_day, [(540, :signed_in)]), Set(), 1440)
      is [(untaken, :not_taken), (queried, :seen_but_away(:present, _))]
    and (queried, untaken) == (lesson(1), lesson(3))
}
