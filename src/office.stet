// The office's own log, from office.csv.
import time
import ./calendar { Calendar }
import ./entry { Entry, Event, event_word }
import ./roll { Roll }
import ./sheet { Row }
import ./span { Minute, is_on, midnight }

// The entries are kept by pupil and date.
pub type OfficeLog { entries: Map<(Text, time.Date), List<Entry>> = Map() }

pub fn OfficeLog.new() -> OfficeLog { OfficeLog {} }

// The cell has this time of day on the date.
spec fn is_time_in(row: Row, column: Str, date: time.Date, minute: Int) -> Bool {
  row.optional(column) is some(text)
    and span.parse_clock(text) is some(clock)
    and minute == midnight(date) + clock
}

fn parse_until(row: Row, date: time.Date, start: Minute) -> Minute {
  until = span.at(date, row.clock("until"))
  if until <= start { fail row.expected("until", "after \"time\"") }
  until
}

fn parse_event(row: Row, date: time.Date, start: Minute) -> Event {
  word = row.text("event").lower_ascii()
  event: Event = match word {
    "in" => :signed_in
    "out" => :out(parse_until(row, date, start))
    "home" => :home
    "elsewhere" => :elsewhere(parse_until(row, date, start))
    "called" => :called
    else => fail row.expected("event", "in, out, home, elsewhere or called")
  }

  if event.until() is none and row.optional("until") is not none {
    fail row.expected("until", "blank for \"{word}\"")
  }

  event
}

// One row of office.csv.
data EntryRow { pupil: Text, date: time.Date, entry: Entry }

fn parse_entry_row(row: Row, roll: Roll, calendar: Calendar) -> EntryRow {
  claim if succeeds {
    row.optional("pupil") == result.pupil
      and roll.pupils.has(result.pupil)
      and row.optional("date") is some(date)
      and time.Date.parse(date) == result.date
      and calendar.days.has(result.date)
      and is_time_in(row, "time", result.date, result.entry.time)
      and row.optional("event") is some(word)
      and word.lower_ascii() == event_word(result.entry.event)
      and result.entry.line == row.line()
  }

  // Just `out` and `elsewhere` have an "until", which is a later time on the same date.
  claim if succeeds {
    match result.entry.event {
      :out(until) | :elsewhere(until) =>
        is_time_in(row, "until", result.date, until) and until > result.entry.time
      :signed_in | :home | :called => row.optional("until") is none
    }
  }

  date = row.date("date")
  if not calendar.days.has(date) { fail row.expected("date", "a date from calendar.csv") }
  start = span.at(date, row.clock("time"))
  pupil = roll.pupil(row.text("pupil")).id
  event = parse_event(row, date, start)
  entry = Entry { time: start, event, reason: row.optional("reason"), line: row.line() }
  EntryRow { pupil, date, entry }
}

pub spec fn OfficeLog.holds(self, pupil: Text, date: time.Date, entry: Entry) -> Bool {
  @entries.get((pupil, date)) is some(own) and own.has(entry)
}

fn OfficeLog.add(edit self, parsed: EntryRow) {
  claim every id: Text {
    every date: time.Date {
      every entry: Entry {
        @holds(id, date, entry)
          == ((old self).holds(id, date, entry) or parsed == EntryRow { pupil: id, date, entry })
      }
    }
  }

  @entries.get_or_insert((parsed.pupil, parsed.date), []).push(parsed.entry)
}

// Every entry's time is on its date, which is in the calendar.
pub spec fn OfficeLog.fits(self, calendar: Calendar) -> Bool {
  every id: Text {
    every date: time.Date {
      every entry: Entry {
        if @holds(id, date, entry) { calendar.days.has(date) and is_on(date, entry.time) }
      }
    }
  }
}

pub fn parse(text: Str, roll: Roll, calendar: Calendar) -> OfficeLog {
  claim if succeeds { result.fits(calendar) }

  // Each row's entry is kept for its own pupil and date, and no other entry is.
  claim every id: Text {
    every date: time.Date {
      every entry: Entry {
        if succeeds {
          result.holds(id, date, entry) == any parse_entry_row(_, _, _) returned parsed {
            parsed == EntryRow { pupil: id, date, entry }
          }
        }
      }
    }
  }

  var log = OfficeLog.new()
  sheet.each_row("office.csv", text, ["date", "time", "pupil", "event"], row => {
    claim parse_entry_row.calls.size == 1 and (fails or parse_entry_row never failed)

    log.add(parse_entry_row(row, roll, calendar))
  })

  log
}

// The pupil's entries on a date, in order.
pub fn OfficeLog.on(self, pupil: Text, date: time.Date) -> List<Entry> {
  claim every entry: Entry { result.has(entry) == @holds(pupil, date, entry) }

  own = @entries.get((pupil, date)) else return []
  own.sorted_by(entry => entry.order())
}
