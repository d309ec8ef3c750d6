import ./attendance { Attendance }
import ./cover { Cover }
import ./entry { Event }
import ./one_pupil { away, lesson, marked, with_entries }
import ./span { Minute }

fn assess_alone(pupil_day: PupilDay) -> Assessment { assess(pupil_day, Set()) }

fn outcomes(pupil_day: PupilDay) -> List<Outcome> {
  assess_alone(pupil_day).findings.map(finding => finding.outcome)
}

test "a dentist visit until eleven, marked absent, late and present" {
  pupil_day = marked([:absent, :late, :present], [away(:note, 0, 11 * 60)])
  expect outcomes(pupil_day) == [:excused, :late_excused, :present]
  expect assess_alone(pupil_day).concern is none
}

test "lateness is excused only if the pupil wasn't due at the start of the lesson" {
  expect outcomes(marked([:late], [away(:note, 0, 541)])) == [:late_excused]
  expect outcomes(marked([:late], [away(:note, 0, 540)])) == [:late]
  expect outcomes(marked([:late], [away(:note, 541, 600)])) == [:late]
}

test "a lesson is put down to a trip unless notes alone cover it" {
  expect outcomes(marked([:absent], [away(:trip, 540, 600)])) == [:on_trip]
  expect outcomes(marked([:absent], [away(:note, 0, 570), away(:trip, 570, 600)])) == [:on_trip]
  expect outcomes(marked([:absent], [away(:trip, 540, 600), away(:note, 0, 900)])) == [:excused]
}

test "the concern depends on when the pupil was seen" {
  expect assess_alone(marked([:present, :absent, :absent])).concern == :disappeared
  expect assess_alone(marked([:absent, :late, :absent])).concern == :disappeared
  expect assess_alone(marked([:absent, :absent])).concern == :not_arrived
  expect assess_alone(marked([:present, :absent, :late])).concern == :seen_since
  expect assess_alone(marked([:late, :present])).concern is none
  expect assess_alone(marked([])).concern is none
}

test "a pupil who doesn't come back from an appointment has disappeared" {
  pupil_day = marked([:present, :absent, :absent], [away(:note, 600, 660)])
  expect outcomes(pupil_day) == [:present, :excused, :unexplained]
  expect assess_alone(pupil_day).concern == :disappeared
}

test "the order of the marks doesn't matter" (attendances: [Attendance; 5]) {
  pupil_day = marked(attendances)
  expect assess_alone(PupilDay { ..pupil_day, marks: pupil_day.marks.reversed() }).concern
    == assess_alone(pupil_day).concern
}

test "a likely mistake needs no call" {
  assessment = assess(marked([:present, :absent, :present]), Set.of([lesson(2)]))
  expect assessment.findings[1].outcome == :mistake(:whole_class)
  expect assessment.concern is none
}

test "a doubted register doesn't hide a pupil who isn't seen again" {
  expect assess(marked([:present, :absent, :absent]), Set.of([lesson(2)])).concern == :disappeared
}

test "the office's sightings count for the concern" {
  missed = marked([:absent])
  expect assess_alone(with_entries(missed, [(539, :signed_in)])).concern == :disappeared
  expect assess_alone(with_entries(missed, [(600, :home)])).concern == :seen_since
  expect assess_alone(with_entries(missed, [(each(539, 600), :called)])).concern == :not_arrived
}

test "a mark ends a note only if its lesson is wholly within the stated period" {
  seen = each(Attendance.present, :late)
  for (start, expected) in [(540, Outcome.unexplained), (541, :excused)] {
    note = Cover { ..away(:note, start, 1440), travel_before: 60 }
    expect outcomes(marked([seen, :absent], [note]))[1] == expected
  }

  for (end, expected) in [(600, Outcome.unexplained), (599, :excused)] {
    note = Cover { ..away(:note, 0, end), travel_after: 120 }
    expect outcomes(marked([seen, :absent], [note]))[1] == expected
  }
}

// The outcomes of a late mark at 09:00 and an absence at 10:00. They're on separate days, since the
// late mark would itself end the note.
fn ill_until_seen(time: Minute, event: Event, note_start: Minute = 0) -> List<Outcome> {
  note = Cover { ..away(:note, note_start, 1440), travel_before: 60 }
  late = with_entries(marked([:late], [note]), [(time, event)])
  absent = with_entries(marked([:absent, :absent], [note]), [(time, event)])
  [outcomes(late)[0], outcomes(absent)[1]]
}

test "signing in ends a note, for the lessons that start later" {
  expect ill_until_seen(600, each(Event.signed_in, :elsewhere(601))) == [:late_excused, :excused]
  expect ill_until_seen(599, :signed_in) == [:late_excused, :unexplained]
  expect ill_until_seen(500, each(Event.signed_in, :elsewhere(501))) == [:late, :unexplained]
}

test "only a pupil in school ends a note, and only once its stated period has begun" {
  expect ill_until_seen(500, each(Event.called, :out(501))) == [:late_excused, :excused]
  expect ill_until_seen(500, :signed_in, note_start: 501) == [:late_excused, :excused]
  expect ill_until_seen(500, :signed_in, note_start: 500) == [:late, :unexplained]
}

// The time of the entry that logs an absence from 10:00 to 11:00, after this mark at 09:00.
fn logged_at(first: Attendance, rows: [(Minute, Event)]) -> Minute? {
  :logged(entry) = outcomes(with_entries(marked([first, :absent]), rows))[1] else return none
  entry.time
}

test "a sighting logs the lesson that it's in, counting the start but not the end" {
  time = each(600, 659)
  expect logged_at(:absent, [(time, each(Event.signed_in, :out(time + 1), :home))]) == time
  expect logged_at(:absent, [(each(599, 660), :signed_in), (630, :called)]) is none
}

test "elsewhere has to stand as the lesson starts, and out for all of it" {
  expect logged_at(:present, [(590, each(Event.elsewhere(601), :out(660), :home))]) == 590
  expect logged_at(:present, [(590, each(Event.elsewhere(600), :out(659)))]) is none
}

test "an entry stands until a sighting that comes before the lesson" {
  expect logged_at(:present, [(539, :home)]) is none
  expect logged_at(:present, [(540, :home)]) == 540
  expect logged_at(:absent, [(539, :home), (550, :called)]) == 539
  expect logged_at(:absent, [(550, :home), (550, :signed_in)]) is none
  expect logged_at(:absent, [(550, :signed_in), (550, :home)]) == 550
  expect logged_at(:absent, [(550, :home), (630, :signed_in)]) == 630
}
