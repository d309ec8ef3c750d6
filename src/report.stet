// Writes the office's report for one day.
import unicode
import ./attendance { Lesson }
import ./calendar { SchoolDay }
import ./checks
import ./outcome { Finding, Outcome }
import ./pupil_day { PupilDay }
import ./review { Call, Case, Review, Shortlist, review_school }
import ./sightings { is_seen_since }
import ./span { Minute }
import ./wording { lesson_text, pupil_text }

pub const no_registers = "No registers have been taken."

// `latest_start` is the start of the last lesson that has a mark, on any date.
pub fn text(
  day: SchoolDay,
  pupil_days: [PupilDay],
  latest_start: Minute?,
  only_uncalled: Bool,
) -> Text {
  title = wording.day_text(day)
  if pupil_days.all(own => own.marks.is_empty()) { return wording.section(title, [no_registers]) }
  due = latest_start else panic("there are marks")
  review = review_school(pupil_days)
  calls = if only_uncalled {
    uncalled_lines(review, pupil_days)
  } else {
    call_lines(review.calls, review, pupil_days)
  }

  sections = [
    wording.section(title, [summary(review.cases)]),
    wording.section("Calls home", calls),
    wording.section("Likely register mistakes", mistake_lines(review.cases)),
    wording.section("Registers to check", check_lines(pupil_days, due)),
    wording.section(
      "Excused",
      pupil_lines(review.cases, outcome => outcome is :excused | :on_trip),
    ),
    wording.section(
      "Logged by the office",
      pupil_lines(review.cases, outcome => outcome is :logged(_)),
    ),
    wording.section(
      "Late",
      pupil_lines(review.cases, outcome => outcome is :late | :late_excused | :late_logged(_)),
    ),
  ]
  sections.filter(section => not section.is_empty()).join("\n")
}

fn count_outcomes(cases: [Case], is_wanted: fn(Outcome) -> Bool) -> Int {
  cases.sum(case => case.assessment.findings.count(finding => is_wanted(finding.outcome)))
}

fn summary(cases: [Case]) -> Text {
  absences = cases.sum(case => case.pupil_day.marks.count(mark => mark.attendance is :absent))
  unexplained = count_outcomes(cases, outcome => outcome is :unexplained)
  mistakes = count_outcomes(cases, outcome => outcome is :mistake(_))
  excused = count_outcomes(cases, outcome => outcome is :excused)
  on_trip = count_outcomes(cases, outcome => outcome is :on_trip)
  logged = count_outcomes(cases, outcome => outcome is :logged(_))
  "{absences.with_noun("absence mark", "absence marks")}: {unexplained} unexplained, "
    + "{mistakes.with_noun("likely mistake", "likely mistakes")}, {excused} excused, {on_trip} on a trip"
    + if logged > 0 { ", {logged} logged" } else { "" }
}

fn uncalled_lines(review: Review, pupil_days: [PupilDay]) -> List<Text> {
  Shortlist { calls, left_out } = review.without_rung_families()
  lines = call_lines(calls, review, pupil_days)
  if left_out.is_empty() { return lines }
  lines + ["Left out: {left_out.size.with_noun("family", "families")} already rung"]
}

fn call_lines(listed: [Call], review: Review, pupil_days: [PupilDay]) -> List<Text> {
  if listed.is_empty() { return ["None."] }
  families = pupil_days.group_by(pupil_day => pupil_day.pupil.family)
  var lines = List<Text>()
  for calls in listed.chunks_by(call => call.case.pupil_day.pupil.family) {
    name = calls[0].case.pupil_day.pupil.family
    family = families.get(name) else panic("a pupil is in their own family")
    phones = Set.of(family.filter_map(pupil_day => pupil_day.pupil.phone)).keys()
    lines.push((["Family {name}"] + phones).join(", "))
    for call in calls {
      lines.push("  {pupil_text(call.case.pupil_day.pupil)}: {concern_text(call)}")
      missed = call.case.assessment.findings.filter(finding => finding.outcome is :unexplained)
      for finding in missed {
        lines.push("    {missed_text(finding, call.case.pupil_day, review)}")
      }

      for hint in trip_hints(missed, call.case.pupil_day) { lines.push("    {hint}") }
      for hint in sibling_hints(missed, call.case.pupil_day, family) { lines.push("    {hint}") }
      for hint in ended_hints(missed, call.case.pupil_day) { lines.push("    {hint}") }
      for entry in call.case.pupil_day.log { lines.push("    {wording.entry_text(entry)}") }
    }
  }

  lines
}

fn concern_text(call: Call) -> Text {
  match call.concern {
    :disappeared => "DISAPPEARED, {wording.last_seen_text(call.case.pupil_day)}"
    :not_arrived => "not seen all day"
    :seen_since => "missed lessons, but seen since"
  }
}

// An unexplained absence, with anything that the office should know before it calls.
fn missed_text(finding: Finding, pupil_day: PupilDay, review: Review) -> Text {
  lesson = finding.mark.lesson
  var remarks = List<Text>()
  covers = wording.detail(finding, pupil_day)
  if not covers.is_empty() { remarks.push("only partly covered by {covers}") }
  if review.all_absent_registers.has(lesson) { remarks.push("the whole class is marked absent") }
  if not pupil_day.timetable.has(lesson) { remarks.push("not on the pupil's timetable") }
  if remarks.is_empty() {
    lesson_text(lesson)
  } else {
    "{lesson_text(lesson)} ({remarks.join("; ")})"
  }
}

// The family may think that the pupil is on a trip, so the caller should know why it doesn't count.
fn trip_hints(missed: [Finding], pupil_day: PupilDay) -> List<Text> {
  pupil_day.covers
    .filter(cover => cover.missed_at is not none)
    .filter(trip => missed.any(finding => trip.planned.touches(finding.mark.lesson.time)))
    .map(trip => "On the list for {trip.planned.reason}, but marked in at school during it")
}

// A parent often names one child and takes both, so the caller should know of a sibling's note.
fn sibling_hints(missed: [Finding], pupil_day: PupilDay, family: [PupilDay]) -> List<Text> {
  family.flat_map(sibling => {
    sibling.covers
      .filter(cover => cover.planned.source is :note)
      .filter(note => not pupil_day.covers.any(own => own.planned == note.planned))
      .filter(note => missed.any(finding => {
        note.planned.touches(finding.mark.lesson.time)
          and not note.is_ended_for(finding.mark.lesson)
      }))
      .map(note => "Sibling {sibling.pupil.name} has a note for this time: {note.planned.reason}")
  })
}

// The family may think that a note or a trip still holds, so the caller should know otherwise.
fn ended_hints(missed: [Finding], pupil_day: PupilDay) -> List<Text> {
  pupil_day.covers
    .filter(cover => missed.any(finding => {
      cover.is_ended_for(finding.mark.lesson)
        and cover.unmissed_part() is some(part)
        and part.touches(finding.mark.lesson.time)
    }))
    .map(cover => "Back in school, despite {cover.planned.source.name}: {cover.planned.reason}")
}

// Mistakes are listed by register, since one teacher can settle all of those at once.
fn mistake_lines(cases: [Case]) -> List<Text> {
  var pupils = Map<(Lesson, Text), List<Text>>()
  for case in cases {
    for finding in case.assessment.findings {
      if finding.outcome is not :mistake(_) { continue }
      key = (finding.mark.lesson, wording.detail(finding, case.pupil_day))
      pupils.get_or_insert(key, []).push(pupil_text(case.pupil_day.pupil))
    }
  }

  wording.register_lines(pupils)
}

fn unmarked_text(pupil_day: PupilDay, lesson: Lesson) -> Text {
  pupil = pupil_text(pupil_day.pupil)
  if is_seen_since(pupil_day, lesson) {
    pupil
  } else {
    "{pupil}, {wording.last_seen_text(pupil_day)}"
  }
}

fn check_lines(pupil_days: [PupilDay], latest_start: Minute) -> List<Text> {
  taken = checks.taken_registers(pupil_days)
  var pupils = Map<(Lesson, Text), List<Text>>(), untaken = Map<Lesson, List<Text>>()
  for pupil_day in pupil_days {
    for (lesson, check) in checks.find(pupil_day, taken, latest_start) {
      match check {
        :not_taken => untaken.get_or_insert(lesson, []).push(unmarked_text(pupil_day, lesson))
        :left_unmarked => {
          pupils.get_or_insert((lesson, "no mark was given"), [])
            .push(unmarked_text(pupil_day, lesson))
        }
        :seen_but_away(attendance, cover) => {
          problem = "marked {attendance.name}, despite {cover.source.name}: {cover.reason}"
          pupils.get_or_insert((lesson, problem), []).push(pupil_text(pupil_day.pupil))
        }
      }
    }
  }

  // A class with no marks points to its teacher, but a lone pupil may never have come.
  for lesson, waiting in untaken {
    pupils[(lesson, "the register hasn't been taken")] = if waiting.size == 1 {
      waiting
    } else {
      []
    }
  }

  wording.register_lines(pupils)
}

// A table of the wanted outcomes, with one row for all of a pupil's periods that have one reason.
fn pupil_lines(cases: [Case], is_wanted: fn(Outcome) -> Bool) -> List<Text> {
  var rows = List<List<Text>>()
  for case in cases {
    wanted = case.assessment.findings.filter(finding => is_wanted(finding.outcome))
    for reason, findings in wanted.group_by(finding => reason_text(finding, case.pupil_day)) {
      periods = findings.map(finding => finding.mark.lesson.period)
      noun = if periods.size == 1 { "period" } else { "periods" }
      rows.push([pupil_text(case.pupil_day.pupil), "{noun} {periods.join(", ")}", reason])
    }
  }

  unicode.format_table(rows, []).lines().map(line => copy line)
}

fn reason_text(finding: Finding, pupil_day: PupilDay) -> Text {
  if finding.outcome is :late { "not excused" } else { wording.detail(finding, pupil_day) }
}
