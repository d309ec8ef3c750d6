// Writes every mark and its outcome as CSV, for a spreadsheet or the school's records.
import csv
import time
import ./review { Review }
import ./wording

pub const header = "date,period,class,pupil,name,mark,outcome,detail\n"

pub fn rows(date: time.Date, review: Review) -> Text {
  // Parents write the reasons, so no cell may run as a formula.
  var writer = csv.Writer.for_people(',', line_ending: :lf)
  for case in review.cases {
    for finding in case.assessment.findings {
      mark = finding.mark
      writer.write_cell("{date}")
      writer.write_cell(mark.lesson.period)
      writer.write_cell(mark.lesson.class)
      writer.write_cell(case.day.pupil.id)
      writer.write_cell(case.day.pupil.name)
      writer.write_cell(mark.attendance.name)
      writer.write_cell(wording.outcome_name(finding.outcome))
      writer.write_cell(wording.detail(finding, case.day))
      writer.end_row()
    }
  }

  writer.take_text()
}
