// The words and layout that the outputs share.
import printf
import ./attendance { Lesson }
import ./calendar { SchoolDay }
import ./cover { Cover }
import ./entry { Entry, event_word }
import ./outcome { Finding, Outcome }
import ./pupil_day { PupilDay }
import ./roll { Pupil }
import ./sightings { last_sighting }
import ./span { Span }

const weekdays = ["Monday", "Tuesday", "Wednesday", "Thursday", "Friday", "Saturday", "Sunday"]

pub fn day_text(day: SchoolDay) -> Text {
  "{weekdays[day.date.weekday() - 1]} {day.date}, timetable day {day.rotation_day}"
}

pub fn pupil_text(pupil: Pupil) -> Text { "{pupil.name} ({pupil.id})" }

pub fn lesson_text(lesson: Lesson) -> Text {
  "period {lesson.period}, {lesson.time.clock_text()}, {lesson.class}"
}

pub fn entry_text(entry: Entry) -> Text {
  var text = "office: {event_word(entry.event)} {span.clock_text(entry.time)}"
  if entry.event.until() is some(until) { text.add("-{span.clock_text(until)}") }
  if entry.reason is some(reason) { text.add(", {reason}") }
  text
}

pub fn last_seen_text(pupil_day: PupilDay) -> Text {
  match last_sighting(pupil_day) {
    some(:by_teacher(mark)) => "last seen in {lesson_text(mark.lesson)}"
    some(:by_office(entry)) => "last seen by the office at {span.clock_text(entry.time)}"
    none => "not seen all day"
  }
}

pub table outcome_name(outcome: Outcome) -> Str {
  :present                         => "present"
  :late                            => "late"
  :late_excused or :late_logged(_) => "late_excused"
  :excused                         => "excused"
  :on_trip                         => "on_trip"
  :logged(_)                       => "logged"
  :mistake(_)                      => "likely_mistake"
  :unexplained                     => "unexplained"
}

// Names the notes and trips that reach into a lesson. For one that covers only part of it, this
// says which part.
pub fn covers_text(lesson: Span, covers: [Cover]) -> Text {
  covers
    .filter(cover => cover.touches(lesson))
    .map(cover => {
      var text = "{cover.source.name}: {cover.reason}"
      if cover.leaves() > lesson.start { text.add(", from {span.clock_text(cover.leaves())}") }
      if cover.returns() < lesson.end { text.add(", due back {span.clock_text(cover.returns())}") }
      text
    })
    .join("; ")
}

fn followed_by(reason: Str, covers: Str) -> Text {
  if covers.is_empty() { reason } else { "{reason}; {covers}" }
}

pub fn detail(finding: Finding, pupil_day: PupilDay) -> Text {
  covers = covers_text(finding.mark.lesson.time, pupil_day.covers_for(finding.mark.lesson))
  match finding.outcome {
    :present => ""
    :logged(entry) | :late_logged(entry) => followed_by(entry_text(entry), covers)
    :mistake(mistake) => followed_by(mistake.explanation, covers)
    :late | :late_excused | :excused | :on_trip | :unexplained => covers
  }
}

// Lists each register and what's wrong with it, in order, with the pupils concerned below it.
pub fn register_lines(pupils: Map<(Lesson, Text), List<Text>>) -> List<Text> {
  var lines = List<Text>()
  for entry in pupils.entry_list().sorted_by(entry => entry.key) {
    (lesson, problem) = entry.key
    lines.push("{lesson_text(lesson)}: {problem}")
    for pupil in entry.value { lines.push("  {pupil}") }
  }

  lines
}

// A title with its lines indented below it, or nothing if there are no lines. Text from the files
// can't start a line of its own or control the terminal.
pub fn section(title: Str, lines: [Text]) -> Text {
  if lines.is_empty() { return "" }
  var text = "{printf.replace_control_chars(title)}\n"
  for line in lines { text.add("  {printf.replace_control_chars(line)}\n") }
  text
}
