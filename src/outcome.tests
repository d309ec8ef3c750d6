import ./attendance { Attendance, Lesson }
import ./span { Minute, Span }

// Period 1 is from 09:00 to 10:00, period 2 from 10:00 to 11:00, and so on.
fn lesson(period: Int, class: Str = "Maths") -> Lesson {
  start = (8 + period) * 60
  Lesson { time: Span { start, end: start + 60 }, period: "{period}", class }
}

fn day_of(attendances: [Attendance], covers: [Cover] = []) -> PupilDay {
  marks = List.filled_by(attendances.size, at => Mark {
    lesson: lesson(at + 1),
    attendance: attendances[at],
  })

  PupilDay { marks, covers }
}

fn away(source: cover.Source, start: Minute, end: Minute) -> Cover {
  Cover { source, reason: "away", stated: Span { start, end } }
}

fn outcomes(day: PupilDay) -> List<Outcome> { assess(day).findings.map(finding => finding.outcome) }

test "a dentist visit until eleven, marked absent, late and present" {
  day = day_of([:absent, :late, :present], [away(:note, 0, 11 * 60)])
  expect outcomes(day) == [:excused, :late_excused, :present]
  expect assess(day).concern is none
}

test "lateness is excused only if the pupil wasn't due at the start of the lesson" {
  expect outcomes(day_of([:late], [away(:note, 0, 541)])) == [:late_excused]
  expect outcomes(day_of([:late], [away(:note, 0, 540)])) == [:late]
  expect outcomes(day_of([:late], [away(:note, 541, 600)])) == [:late]
}

test "a lesson is put down to a trip unless notes alone cover it" {
  expect outcomes(day_of([:absent], [away(:trip, 540, 600)])) == [:on_trip]
  expect outcomes(day_of([:absent], [away(:note, 0, 570), away(:trip, 570, 600)])) == [:on_trip]
  expect outcomes(day_of([:absent], [away(:trip, 540, 600), away(:note, 0, 900)])) == [:excused]
}

test "the concern depends on when the pupil was seen" {
  expect assess(day_of([:present, :absent, :absent])).concern == :disappeared
  expect assess(day_of([:absent, :late, :absent])).concern == :disappeared
  expect assess(day_of([:absent, :absent])).concern == :not_arrived
  expect assess(day_of([:present, :absent, :late])).concern == :seen_since
  expect assess(day_of([:late, :present])).concern is none
  expect assess(day_of([])).concern is none
}

test "a pupil who doesn't come back from an appointment has disappeared" {
  day = day_of([:present, :absent, :absent], [away(:note, 600, 660)])
  expect outcomes(day) == [:present, :excused, :unexplained]
  expect assess(day).concern == :disappeared
}

test "the order of the marks doesn't matter" (attendances: [Attendance; 5]) {
  day = day_of(attendances)
  expect assess(PupilDay { ..day, marks: day.marks.reversed() }).concern == assess(day).concern
}
