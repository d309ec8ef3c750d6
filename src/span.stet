// Stretches of time on the school's own clock, to the minute. There are no time zones.
import time

const minutes_per_day = 24 * 60

// Minutes since the start of 1970. The range holds every date from year 0 to year 9999.
pub type Minute = Int where -2_000_000_000 <= it <= 5_000_000_000

// Minutes since midnight.
pub type ClockTime = Int where 0 <= it < minutes_per_day

// `end` is the first minute after the span, so 09:00-10:00 and 10:00-11:00 don't overlap.
pub data Span { start: Minute, end: Minute } where start < end

pub Span is Ordered

pub spec fn midnight(date: time.Date) -> Int { date.day_number() * 1440 }

pub spec fn is_on(date: time.Date, minute: Int) -> Bool {
  midnight(date) <= minute < midnight(date) + 1440
}

pub fn at(date: time.Date, clock: ClockTime) -> Minute {
  claim result == midnight(date) + clock

  date.day_number() * minutes_per_day + clock
}

pub fn whole_day(date: time.Date) -> Span {
  Span { start: at(date, 0), end: at(date, 0) + minutes_per_day }
}

pub fn next_midnight(minute: Minute) -> Int {
  (minute.floor_div(minutes_per_day) + 1) * minutes_per_day
}

// Reads a 24-hour time, such as 9:05 or 14:30. It refuses 1:30, which may mean the afternoon.
pub fn parse_clock(text: Str) -> ClockTime? {
  claim if result is some(clock) {
    text.cut(':') is (hours, some(minutes))
      and hours.parse_digits(10) == clock / 60
      and minutes.parse_digits(10) == clock % 60
  }

  // A time is taken for the night, from 01:00 to 06:59, only if its hour has two digits.
  claim if result is some(clock) and 1 * 60 <= clock < 7 * 60 { text.cut(':').0.size == 2 }

  clock = try clock_as_written(text)
  if may_be_afternoon(text, clock) { none } else { clock }
}

// The two times that one such as 1:30 could mean, the earlier first.
pub fn both_readings(text: Str) -> (ClockTime, ClockTime)? {
  clock = try clock_as_written(text)
  if may_be_afternoon(text, clock) { (clock, clock + 12 * 60) } else { none }
}

fn may_be_afternoon(text: Str, clock: ClockTime) -> Bool {
  text.cut(':').0.size == 1 and 1 <= clock / 60 <= 6
}

fn clock_as_written(text: Str) -> ClockTime? {
  (hours, some(minutes)) = text.cut(':') else return none
  if hours.size > 2 or minutes.size != 2 { return none }
  hour = try hours.parse_digits(10)
  minute = try minutes.parse_digits(10)
  if hour < 24 and minute < 60 { Int(hour) * 60 + Int(minute) } else { none }
}

pub fn clock_text(minute: Int) -> Text {
  clock = minute.floor_mod(minutes_per_day)
  "{(clock / 60).zero_pad(2)}:{(clock % 60).zero_pad(2)}"
}

pub fn Span.clock_text(self) -> Text { "{clock_text(@start)}-{clock_text(@end)}" }

pub fn Span.overlaps(self, other: Span) -> Bool { @start < other.end and other.start < @end }

pub fn Span.contains(self, other: Span) -> Bool { @start <= other.start and other.end <= @end }
