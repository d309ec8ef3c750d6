// The teachers' marks, from registers.csv.
import time
import ./attendance { Attendance, Lesson, Mark }
import ./calendar { Calendar }
import ./roll { Roll }
import ./sheet { BadRow, Row }
import ./span { Minute }

// The marks and the blanks are kept by date, and then by pupil.
pub type Registers {
  marks: Map<time.Date, Map<Text, List<Mark>>> = Map(),
  blanks: Map<time.Date, Map<Text, List<Lesson>>> = Map(),
  pub readonly latest_start: Minute? = none,  // of any lesson that has a mark
}
  // No mark is kept twice.
  claim every _, by_pupil in @marks {
    every _, own in by_pupil { own.all_distinct(mark => mark.lesson) }
  }
  claim every _, by_pupil in @marks {
    every _, own in by_pupil {
      every mark in own {
        @latest_start is some(latest) and mark.lesson.time.start <= latest
      }
    }
  }

table attendance_of(word: Str) -> Attendance? {
  "present" or "p" => :present
  "late" or "l"    => :late
  "absent" or "a"  => :absent
  else             => none
}

fn parse_lesson(row: Row, date: time.Date, calendar: Calendar) -> Lesson {
  day = calendar.days.get(date) else fail row.expected("date", "a date from calendar.csv")
  period = row.text("period")
  bell = day.periods.get(period) else fail row.expected("period", "one that has a bell on {date}")
  Lesson { time: bell, period, class: row.text("class") }
}

// One row of registers.csv.
data MarkRow { date: time.Date, pupil: Str, mark: Mark }

// Returns none if the teacher hasn't marked this pupil.
fn parse_mark_row(row: Row, roll: Roll, calendar: Calendar) -> MarkRow? {
  claim if succeeds { (result is none) == (row.optional("mark") is none) }
  claim if succeeds and result is some(marked) {
    row.optional("pupil") == marked.pupil
      and roll.pupils.has(marked.pupil)
      and row.optional("date") is some(date)
      and time.Date.parse(date) == marked.date
      and row.optional("class") == marked.mark.lesson.class
      and row.optional("period") == marked.mark.lesson.period
      and calendar.days.get(marked.date) is some(day)
      and day.periods.get(marked.mark.lesson.period) == marked.mark.lesson.time
      and row.optional("mark") is some(word)
      and spells(word, marked.mark.attendance)
  }

  word = try row.optional("mark")
  attendance =
    attendance_of(word.lower_ascii()) else fail row.expected("mark", "present, late or absent")
  date = row.date("date")
  lesson = parse_lesson(row, date, calendar)
  MarkRow { date, pupil: roll.pupil(row.text("pupil")).id, mark: Mark { lesson, attendance } }
}

spec fn spells(word: Str, attendance: Attendance) -> Bool {
  match attendance {
    :present => word.lower_ascii() is "present" | "p"
    :late => word.lower_ascii() is "late" | "l"
    :absent => word.lower_ascii() is "absent" | "a"
  }
}

pub spec fn Registers.marks_of(self, pupil: Str, date: time.Date) -> [Mark] {
  if @marks.get(date) is some(by_pupil) and by_pupil.get(pupil) is some(own) { own } else { [] }
}

fn Registers.add(edit self, take marked: MarkRow) {
  claim fails == any mark in (old self).marks_of(marked.pupil, marked.date) {
    mark.lesson == marked.mark.lesson
  }

  claim every id: Text {
    every date: time.Date {
      @marks_of(id, date)
        == if succeeds and id == marked.pupil and date == marked.date {
          (old self).marks_of(id, date) + [marked.mark]
        } else {
          (old self).marks_of(id, date)
        }
    }
  }

  edit own = @marks.get_or_insert(marked.date, Map()).get_or_insert(marked.pupil, [])
  if own.any(mark => mark.lesson == marked.mark.lesson) {
    fail BadRow { message: "pupil {marked.pupil} is already marked on this register" }
  }

  start = marked.mark.lesson.time.start
  @latest_start = max(@latest_start else start, start)
  own.push(take marked.mark)
}

// An export may have blanks for days off, or for pupils who've left, so those aren't refused.
fn Registers.add_blank(edit self, row: Row, roll: Roll, calendar: Calendar) {
  claim identical(@marks, old @marks)

  date = row.date("date") catch _ { return }
  lesson = parse_lesson(row, date, calendar) catch _ { return }
  pupil = roll.pupil(row.text("pupil")) catch _ { return }
  @blanks.get_or_insert(date, Map()).get_or_insert(pupil.id, []).push_unique(lesson)
}

// Every mark is for a pupil on the roll, at one of its date's bells.
pub spec fn Registers.fits(self, roll: Roll, calendar: Calendar) -> Bool {
  every id: Text {
    every date: time.Date {
      every mark in @marks_of(id, date) {
        roll.pupils.has(id)
          and calendar.days.get(date) is some(day)
          and day.periods.get(mark.lesson.period) == mark.lesson.time
      }
    }
  }
}

pub fn parse(text: Str, roll: Roll, calendar: Calendar) -> Registers {
  claim if succeeds { result.fits(roll, calendar) }

  // Each row's mark is kept for its own pupil and date, and no other mark is.
  claim if succeeds and Registers.add never failed {
    every parse_mark_row(_, _, _) returned parsed {
      if parsed is some(marked) { result.marks_of(marked.pupil, marked.date).has(marked.mark) }
    }
  }

  claim every id: Text {
    every date: time.Date {
      if succeeds {
        every mark in result.marks_of(id, date) {
          any parse_mark_row(_, _, _) returned some(marked) {
            marked.pupil == id and marked.date == date and marked.mark == mark
          }
        }
      }
    }
  }

  var registers = Registers {}
  sheet.each_row("registers.csv", text, ["date", "period", "class", "pupil", "mark"], row => {
    // No row is skipped, and one that's refused is reported to `each_row`, which then fails.
    claim parse_mark_row.calls.size == 1
    claim if succeeds { parse_mark_row never failed and Registers.add never failed }

    match parse_mark_row(row, roll, calendar) {
      some(marked) => registers.add(marked)
      none => registers.add_blank(row, roll, calendar)
    }
  })

  registers
}

// The dates that have marks, in order.
pub fn Registers.dates(self) -> List<time.Date> {
  claim result.all_distinct(date => date)
  claim every id: Text {
    every date: time.Date {
      if not @marks_of(id, date).is_empty() { result.has(date) }
    }
  }

  @marks.keys().sorted()
}

// The pupil's marks on a date, in order.
pub fn Registers.on(self, pupil: Str, date: time.Date) -> List<Mark> {
  claim is_permutation(result, @marks_of(pupil, date))
  claim result.all_distinct(mark => mark.lesson)
  claim every mark in result {
    @latest_start is some(latest) and mark.lesson.time.start <= latest
  }

  by_pupil = @marks.get(date) else return []
  own = by_pupil.get(pupil) else return []
  own.sorted_by(mark => mark.lesson)
}

// The lessons on a date whose registers have a blank for the pupil.
pub fn Registers.blanks_on(self, pupil: Str, date: time.Date) -> List<Lesson> {
  by_pupil = @blanks.get(date) else return []
  by_pupil.get(pupil) else []
}
