// One thing that the office recorded about a pupil.
import ./span { Minute }

pub type Event =
  | signed_in
  | out(until: Minute)        // signed out, and due back then
  | home                      // signed out for the rest of the date
  | elsewhere(until: Minute)  // in school with staff
  | called                    // The office rang the family.

// `line` is its row's line in office.csv, which orders the entries that have the same time.
pub data Entry { time: Minute, event: Event, reason: Text? = none, line: Int }

// The event as office.csv spells it.
pub table event_word(event: Event) -> Str {
  :signed_in    => "in"
  :out(_)       => "out"
  :home         => "home"
  :elsewhere(_) => "elsewhere"
  :called       => "called"
}

pub fn Event.until(self) -> Minute? {
  if self is :out(until) | :elsewhere(until) { until } else { none }
}

pub fn Entry.order(self) -> (Minute, Int) { (@time, @line) }

pub fn Entry.is_sighting(self) -> Bool { @event is not :called }

pub fn Entry.is_in_school(self) -> Bool { @event is :signed_in | :elsewhere(_) }

// The minute is in the period of an `out`, a `home` or an `elsewhere`. It has to be on their date.
pub fn Entry.includes(self, minute: Int) -> Bool {
  @time <= minute and (@event is :home or (@event.until() is some(until) and minute < until))
}
