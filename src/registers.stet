// The teachers' marks, from registers.csv.
import time
import ./attendance { Attendance, Lesson, Mark }
import ./calendar { Calendar }
import ./roll { Roll }
import ./sheet { BadRow, Row }
import ./span { Minute }

// The marks are kept by date, and then by pupil.
pub type Registers {
  marks: Map<time.Date, Map<Text, List<Mark>>>,
  pub readonly latest_start: Minute?,  // of any lesson that has a mark
}

table attendance_of(word: Str) -> Attendance? {
  "present" or "p" => :present
  "late" or "l"    => :late
  "absent" or "a"  => :absent
  else             => none
}

fn parse_lesson(row: Row, date: time.Date, calendar: Calendar) -> Lesson {
  day = calendar.days.get(date) else fail row.expected("date", "a date from calendar.csv")
  period = row.text("period")
  bell = day.periods.get(period) else fail row.expected("period", "one that has a bell on {date}")
  Lesson { time: bell, period, class: row.text("class") }
}

pub fn parse(text: Str, roll: Roll, calendar: Calendar) -> Registers {
  var marks = Map<time.Date, Map<Text, List<Mark>>>()
  var latest_start: Minute? = none
  sheet.each_row("registers.csv", text, ["date", "period", "class", "pupil", "mark"], row => {
    word = row.optional("mark") else return  // The teacher hasn't marked this pupil.
    attendance =
      attendance_of(word.lower_ascii()) else fail row.expected("mark", "present, late or absent")
    date = row.date("date")
    lesson = parse_lesson(row, date, calendar)
    id = roll.pupil(row.text("pupil")).id
    edit own = marks.get_or_insert(date, Map()).get_or_insert(id, [])
    if own.any(mark => mark.lesson == lesson) {
      fail BadRow { message: "pupil {id} is already marked on this register" }
    }

    latest_start = max(latest_start else lesson.time.start, lesson.time.start)
    own.push(Mark { lesson, attendance })
  })

  Registers { marks, latest_start }
}

// The dates that have marks, in order.
pub fn Registers.dates(self) -> List<time.Date> { @marks.keys().sorted() }

// The pupil's marks on a date, in order.
pub fn Registers.on(self, pupil: Str, date: time.Date) -> List<Mark> {
  day = @marks.get(date) else return []
  own = day.get(pupil) else return []
  own.sorted_by(mark => mark.lesson)
}
