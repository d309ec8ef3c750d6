// Says which day of the rotation each date is, and when its bells ring.
import time
import ./sheet { BadRow }
import ./span { ClockTime, Span, is_on }

data Bell { start: ClockTime, end: ClockTime } where start < end

// `rotation_day` names a day of the timetable, such as A-Mon or 3.
pub data SchoolDay { date: time.Date, rotation_day: Text, periods: Map<Text, Span>, line: Int }

pub type Calendar {
  pub readonly days: Map<time.Date, SchoolDay>,
  pub readonly period_names: Set<Text>,  // of every bell schedule
}
  claim are_on_their_dates(@days)

spec fn are_on_their_dates(days: Map<time.Date, SchoolDay>) -> Bool {
  every date, day in days {
    day.date == date
      and every _, bell in day.periods { is_on(date, bell.start) and is_on(date, bell.end - 1) }
  }
}

// Returns the periods of each schedule. They may overlap, as they do around a staggered lunch.
fn parse_bells(text: Str) -> Map<Text, Map<Text, Bell>> {
  var schedules = Map<Text, Map<Text, Bell>>()
  sheet.each_row("bells.csv", text, ["bells", "period", "start", "end"], row => {
    (name, period) = (row.text("bells"), row.text("period"))
    (start, end) = (row.clock("start"), row.clock("end"))
    if end <= start { fail row.expected("end", "after the start") }
    edit schedule = schedules.get_or_insert(name, Map())
    if schedule.has(period) { fail BadRow { message: "{name} has period {period} twice" } }
    schedule[period] = Bell { start, end }
  })

  schedules
}

pub fn parse(calendar_text: Str, bells_text: Str) -> Calendar {
  schedules = parse_bells(bells_text)
  var days = Map<time.Date, SchoolDay>()
  sheet.each_row("calendar.csv", calendar_text, ["date", "day", "bells"], row => {
    invariant are_on_their_dates(days)

    date = row.date("date")
    if days.has(date) { fail BadRow { message: "{date} is listed twice" } }
    schedule =
      schedules.get(row.text("bells")) else fail row.expected("bells", "a name from bells.csv")
    var periods = Map<Text, Span>()
    for period, bell in schedule {
      periods[period] = Span { start: span.at(date, bell.start), end: span.at(date, bell.end) }
    }

    days[date] = SchoolDay { date, rotation_day: row.text("day"), periods, line: row.line() }
  })

  Calendar { days, period_names: Set.of(schedules.values().flat_map(schedule => schedule.keys())) }
}
