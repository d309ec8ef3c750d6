// Where each pupil should be on each day of the rotation, from timetable.csv.
import time
import ./attendance { Lesson }
import ./calendar { Calendar, SchoolDay }
import ./roll { Roll }
import ./sheet { BadRow, BadSheet, Problem, Row }

// A slot applies from its first date to its last, so a pupil can change class during the year.
data Slot { period: Text, class: Text, first: time.Date, last: time.Date }

// The slots are kept by pupil and rotation day.
pub type Timetable { slots: Map<(Text, Text), List<Slot>> }

const earliest = time.Date { year: 0, month: 1, day: 1 }
const latest = time.Date { year: 9999, month: 12, day: 31 }

fn parse_slot(row: Row, calendar: Calendar) -> Slot {
  period = row.text("period")
  if not calendar.period_names.has(period) {
    fail row.expected("period", "a period from bells.csv")
  }

  first = if row.optional("from") is none { earliest } else { row.date("from") }
  last = if row.optional("until") is none { latest } else { row.date("until") }
  if last < first { fail row.expected("until", "{first} or later") }
  Slot { period, class: row.text("class"), first, last }
}

fn Slot.clashes(self, other: Slot) -> Bool {
  @period == other.period and @first <= other.last and other.first <= @last
}

pub fn parse(text: Str, roll: Roll, calendar: Calendar) -> Timetable {
  var slots = Map<(Text, Text), List<Slot>>()
  sheet.each_row("timetable.csv", text, ["pupil", "day", "period", "class"], row => {
    id = roll.pupil(row.text("pupil")).id
    slot = parse_slot(row, calendar)
    edit own = slots.get_or_insert((id, row.text("day")), [])
    if own.first_where(other => other.clashes(slot)) is some(other) {
      fail BadRow { message: "pupil {id} already has {other.class} in that period" }
    }

    own.push(slot)
  })

  check_rotation(calendar, Set.of(slots.map((key, _) => key.1)))
  Timetable { slots }
}

// A misspelled day in the calendar would otherwise leave the whole school without lessons.
fn check_rotation(calendar: Calendar, rotation: Set<Text>) {
  problems = calendar.days.values().filter(day => not rotation.has(day.rotation_day)).map(day => {
    Problem { line: day.line, message: "there's no day {day.rotation_day} in timetable.csv" }
  })

  if not problems.is_empty() { fail BadSheet { file: "calendar.csv", problems } }
}

spec fn is_held(slot: Slot, day: SchoolDay, lesson: Lesson) -> Bool {
  slot.first <= day.date <= slot.last
    and lesson.period == slot.period
    and lesson.class == slot.class
    and day.periods.get(slot.period) == lesson.time
}

// The pupil's lessons on a date, in order. A period with no bell that day isn't held.
pub fn Timetable.lessons(self, pupil: Str, day: SchoolDay) -> List<Lesson> {
  claim every lesson: Lesson {
    result.has(lesson)
      == (@slots.get((pupil, day.rotation_day)) is some(slots)
        and any slot in slots { is_held(slot, day, lesson) })
  }

  slots = @slots.get((pupil, day.rotation_day)) else return []
  var lessons = List<Lesson>()
  for slot in slots {
    if slot.first <= day.date <= slot.last and day.periods.get(slot.period) is some(bell) {
      lessons.push(Lesson { time: bell, period: slot.period, class: slot.class })
    }
  }

  lessons.sort()
  lessons
}
