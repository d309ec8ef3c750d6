// Puts notes, trips and outcomes into words.
import ./attendance { PupilDay }
import ./cover { Cover }
import ./outcome { Finding, Outcome }
import ./span { Span }

pub table outcome_name(outcome: Outcome) -> Str {
  :present      => "present"
  :late         => "late"
  :late_excused => "late_excused"
  :excused      => "excused"
  :on_trip      => "on_trip"
  :mistake(_)   => "likely_mistake"
  :unexplained  => "unexplained"
}

// Names the notes and trips that reach into a lesson. For one that covers only part of it, this
// says which part.
pub fn covers_text(lesson: Span, covers: [Cover]) -> Text {
  covers
    .filter(cover => cover.touches(lesson))
    .map(cover => {
      var text = "{cover.source.name}: {cover.reason}"
      if cover.leaves() > lesson.start { text.add(", from {span.clock_text(cover.leaves())}") }
      if cover.returns() < lesson.end { text.add(", due back {span.clock_text(cover.returns())}") }
      text
    })
    .join("; ")
}

pub fn detail(finding: Finding, day: PupilDay) -> Text {
  covers = covers_text(finding.mark.lesson.time, day.covers)
  match finding.outcome {
    :present => ""
    :mistake(mistake) if covers.is_empty() => mistake.explanation
    :mistake(mistake) => "{mistake.explanation}; {covers}"
    :late | :late_excused | :excused | :on_trip | :unexplained => covers
  }
}
