// Writes every mark and its outcome as CSV, for a spreadsheet or the school's records.
import csv
import printf
import time
import ./review { Review }
import ./wording

pub const header = "date,period,class,pupil,name,mark,outcome,detail\n"

pub fn rows(date: time.Date, review: Review) -> Text {
  // Parents write the reasons, so no cell may run as a formula or control a terminal.
  var writer = csv.Writer.for_people(',', line_ending: :lf)
  for case in review.cases {
    for finding in case.assessment.findings {
      mark = finding.mark
      cells: [Str; 8] = [
        "{date}",
        mark.lesson.period,
        mark.lesson.class,
        case.pupil_day.pupil.id,
        case.pupil_day.pupil.name,
        mark.attendance.name,
        wording.outcome_name(finding.outcome),
        wording.detail(finding, case.pupil_day),
      ]
      for cell in cells { writer.write_cell(printf.replace_control_chars(cell)) }
      writer.end_row()
    }
  }

  writer.take_text()
}
