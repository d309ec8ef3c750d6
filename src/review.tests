import ./attendance { Attendance }
import ./one_pupil { marked }
import ./roll { Pupil }

fn child(name: Str, family: Str, attendances: [Attendance]) -> PupilDay {
  PupilDay { ..marked(attendances), pupil: Pupil { id: name, name, family, phone: none } }
}

fn calls_to_make(pupil_days: [PupilDay]) -> List<Text> {
  review_school(pupil_days).calls
    .map(call => "{call.case.pupil_day.pupil.name} {call.concern.name}")
}

test "siblings are listed together, and the most urgent family is first" {
  pupil_days = [
    child("Ada", "Okafor", [:absent, :present]),
    child("Cy", "Lee", [:absent, :absent]),
    child("Di", "Park", [:present, :present]),
    child("Ben", "Okafor", [:present, :absent]),
  ]
  expect calls_to_make(pupil_days) == ["Ben disappeared", "Ada seen_since", "Cy not_arrived"]
}

test "a mistaken register spares the class a call, but not the pupil who left" {
  pupil_days = [
    child("Ada", "Okafor", [:present, :absent, :present]),
    child("Cy", "Lee", [:present, :absent, :present]),
    child("Di", "Park", [:present, :absent, :absent]),
  ]
  expect calls_to_make(pupil_days) == ["Di disappeared"]
}
