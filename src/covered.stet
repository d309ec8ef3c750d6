// Lists the timetabled lessons that notes and trips cover, so that teachers know whom not to
// expect. It shows what was planned, whatever the registers say.
import ./attendance { Lesson }
import ./calendar { SchoolDay }
import ./cover { is_covered }
import ./pupil_day { PupilDay }
import ./wording

pub fn text(day: SchoolDay, pupil_days: [PupilDay]) -> Text {
  var pupils = Map<(Lesson, Text), List<Text>>()
  for pupil_day in pupil_days {
    covers = pupil_day.covers.map(cover => cover.planned)
    for lesson in pupil_day.timetable {
      if not covers.any(cover => cover.touches(lesson.time)) { continue }
      extent = if is_covered(lesson.time, covers) { "away" } else { "away for part of it" }
      line = "{wording.pupil_text(pupil_day.pupil)}, {wording.covers_text(lesson.time, covers)}"
      pupils.get_or_insert((lesson, extent), []).push(line)
    }
  }

  var lines = wording.register_lines(pupils)
  if lines.is_empty() { lines.push("No note or trip covers a lesson.") }
  wording.section(wording.day_text(day), lines)
}
