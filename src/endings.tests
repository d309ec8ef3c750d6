import ./one_pupil { away, lesson, marked, with_entries }

// The pupil is absent at 09:00, and marked in at 10:00 and 11:00.
fn seen_from_ten(source: Source) -> PupilCover {
  marked([:absent, :late, :present], [away(source, 0, 1440)]).covers[0]
}

test "a mark ends a note for the lessons after its own" {
  note = seen_from_ten(:note)
  expect note.ended_at == 600 and note.missed_at is none
  expect in_force([note], lesson(2)) == [note.planned]
  expect in_force([note], lesson(3)).is_empty()
}

test "a mark shows that a trip was missed from its lesson's start, and doesn't end it that day" {
  trip = seen_from_ten(:trip)
  expect trip.missed_at == 600 and trip.ended_at is none
  expect in_force([trip], lesson(2)) is [part] and part.includes(599) and not part.includes(600)
}

test "the office ends a note and a trip alike" {
  pupil_day = marked([:absent, :absent], [away(each(Source.all), 0, 1440)])
  cover = with_entries(pupil_day, [(570, :signed_in), (580, :signed_in)]).covers[0]
  expect cover.ended_at == 570 and cover.missed_at is none
}
