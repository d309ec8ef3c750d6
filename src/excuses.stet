// Parents' notes and school trips, from notes.csv and trips.csv.
import time
import ./cover { Cover, Source, Travel, allows }
import ./roll { Pupil, Roll, goes_by }
import ./sheet { BadRow, Row }
import ./span { ClockTime, Span, is_on, midnight }

pub type Excuses { pub readonly by_pupil: Map<Text, List<Cover>> = Map() }

pub fn Excuses.new() -> Excuses { Excuses {} }

// One end of a period. With no clock time, it takes in the whole date.
data Bound { date: time.Date, clock: ClockTime? }

// Reads "2027-01-11" or "2027-01-11 14:30".
fn parse_bound(text: Str) -> Bound? {
  (date_text, clock_text) = text.cut(' ')
  date = try time.Date.parse(date_text)
  clock = clock_text else return Bound { date, clock: none }
  Bound { date, clock: try span.parse_clock(clock.trim()) }
}

// An end that has no date is on the day that the period starts.
fn parse_until(text: Str?, first_date: time.Date) -> Bound? {
  given = text else return Bound { date: first_date, clock: none }
  if span.parse_clock(given) is some(clock) { return Bound { date: first_date, clock } }
  parse_bound(given)
}

fn parse_travel(row: Row, usual: Travel) -> Travel {
  text = row.optional("travel") else return usual
  if text.to_int() is some(minutes) and Travel.of(minutes) is some(travel) { return travel }
  fail row.expected("travel", "a number of minutes from 0 to 1440")
}

// The cover starts when the "from" cell says. Only a time of day has travel before it.
spec fn starts_at(cover: Cover, from: Str, travel: Int) -> Bool {
  (date_text, clock_text) = from.cut(' ')
  date = time.Date.parse(date_text) else return false
  given = clock_text else return cover.stated.start == midnight(date) and cover.travel_before == 0
  clock = span.parse_clock(given.trim()) else return false
  cover.stated.start == midnight(date) + clock and cover.travel_before == travel
}

spec fn ends_on(cover: Cover, date: time.Date, clock: ClockTime?, travel: Int) -> Bool {
  match clock {
    some(minutes) => cover.stated.end == midnight(date) + minutes and cover.travel_after == travel
    none => cover.stated.end == midnight(date) + 1440 and cover.travel_after == 0
  }
}

// The cover ends when the "until" cell says, which may be blank, a time, a date or both.
spec fn ends_at(cover: Cover, until: Str?, first_date: time.Date, travel: Int) -> Bool {
  text = until else return ends_on(cover, first_date, none, travel)
  if span.parse_clock(text) is some(clock) { return ends_on(cover, first_date, clock, travel) }
  (date_text, clock_text) = text.cut(' ')
  date = time.Date.parse(date_text) else return false
  given = clock_text else return ends_on(cover, date, none, travel)
  span.parse_clock(given.trim()) is some(clock) and ends_on(cover, date, clock, travel)
}

// The cover's period and travel are exactly those that the row states.
spec fn is_stated_in(cover: Cover, row: Row, usual_travel: Travel) -> Bool {
  from = row.optional("from") else return false
  first_date = time.Date.parse(from.cut(' ').0) else return false
  given_travel = if row.optional("travel") is some(text) { text.to_int() } else { usual_travel }
  travel = given_travel else return false
  starts_at(cover, from, travel) and ends_at(cover, row.optional("until"), first_date, travel)
}

fn parse_cover(row: Row, source: Source, reason: Str, usual_travel: Travel) -> Cover {
  claim if succeeds {
    result.source == source and is_stated_in(result, row, usual_travel)
  }

  // A note that gives just a date covers all of it, and no other, whatever its travel is.
  claim if succeeds
      and row.optional("from") is some(from)
      and time.Date.parse(from) is some(date)
      and row.optional("until") is none {
    every minute: Int { allows(result, minute) == is_on(date, minute) }
  }

  from = parse_bound(row.text("from"))
    else fail row.expected_time("from", "like 2027-01-11 or 2027-01-11 14:30")
  until = parse_until(row.optional("until"), from.date)
    else fail row.expected_time("until", "like 14:30, 2027-01-11 or 2027-01-11 14:30")
  start = span.at(from.date, from.clock else 0)
  end = if until.clock is some(clock) {
    span.at(until.date, clock)
  } else {
    span.whole_day(until.date).end
  }

  if end <= start { fail row.expected("until", "after \"from\"") }

  // Travel is added only to a time of day, so a note for Monday can't reach Tuesday.
  travel = parse_travel(row, usual_travel)
  Cover {
    source,
    reason,
    stated: Span { start, end },
    travel_before: if from.clock is none { 0 } else { travel },
    travel_after: if until.clock is none { 0 } else { travel },
  }
}

spec fn says_all(names: [Text]) -> Bool { names is [only] and only.equals_no_case_ascii("all") }

spec fn is_named(child: Pupil, names: [Text]) -> Bool {
  says_all(names) or any name in names { goes_by(child, name) }
}

// The children whom a note is about. Siblings are never assumed.
fn named_children(siblings: [Pupil], names: [Text]) -> List<Pupil> {
  // A note can't reach outside its own family.
  claim if succeeds {
    every child in result { siblings.has(child) }
  }

  // It covers just the siblings that it names, and no name stands for two of them.
  claim if succeeds {
    every child in siblings { result.has(child) == is_named(child, names) }
  }

  claim if not says_all(names) {
    succeeds == every name in names { siblings.count(child => goes_by(child, name)) == 1 }
  }

  claim if says_all(names) {
    fails == (siblings.size > 1 and any child in siblings { goes_by(child, names[0]) })
  }

  if names is [only] and only.equals_no_case_ascii("all") {
    if siblings.size > 1 and siblings.any(child => child.answers_to(only)) {
      fail BadRow { message: "{only} could be one child or all of them, so give their full names" }
    }

    return siblings
  }

  var children = List<Pupil>()
  for name in names { children.push(roll.find_child(siblings, name)) }
  children
}

// One row of notes.csv or trips.csv, with the ids of the pupils whom it's about.
data Excuse { cover: Cover, pupils: List<Text> }

fn parse_note(row: Row, roll: Roll, usual_travel: Travel) -> Excuse {
  claim if succeeds {
    result.cover.source is :note and is_stated_in(result.cover, row, usual_travel)
  }

  // It's about just the pupils of its own family whom it names.
  claim if succeeds {
    every id: Text {
      result.pupils.has(id)
        == (roll.pupils.get(id) is some(child)
          and row.optional("family") == child.family
          and is_named(child, row.items("children")))
    }
  }

  cover = parse_cover(row, :note, row.optional("reason") else "no reason given", usual_travel)
  children = named_children(roll.family(row.text("family")), row.items("children"))
  Excuse { cover, pupils: children.map(child => child.id) }
}

// A trip's times are when it leaves and gets back, so it has no travel unless its row gives some.
fn parse_trip(row: Row, roll: Roll) -> Excuse {
  claim if succeeds {
    result.cover.source is :trip and is_stated_in(result.cover, row, 0)
  }

  claim if succeeds { result.pupils == row.items("pupils") }

  cover = parse_cover(row, :trip, row.text("trip"), 0)
  Excuse { cover, pupils: row.items("pupils").map(id => roll.pupil(id).id) }
}

pub spec fn Excuses.holds(self, pupil: Str, cover: Cover) -> Bool {
  @by_pupil.get(pupil) is some(covers) and covers.has(cover)
}

spec fn Excuse.gives(self, pupil: Text, cover: Cover) -> Bool {
  @cover == cover and @pupils.has(pupil)
}

fn Excuses.add(edit self, excuse: Excuse) {
  claim every id: Text {
    every cover: Cover {
      @holds(id, cover) == ((old self).holds(id, cover) or excuse.gives(id, cover))
    }
  }

  for at, pupil in excuse.pupils {
    invariant every id: Text {
      every cover: Cover {
        @holds(id, cover)
          == ((old self).holds(id, cover)
            or (cover == excuse.cover and excuse.pupils[..at].has(id)))
      }
    }

    @by_pupil.get_or_insert(pupil, []).push_unique(excuse.cover)
  }
}

// Every column has to be there, since a misspelled "until" would turn each note into a whole day.
pub fn Excuses.add_notes(edit self, text: Str, roll: Roll, usual_travel: Travel) {
  // A pupil gains just the notes that are about them, and loses nothing.
  claim every id: Text {
    every cover: Cover {
      @holds(id, cover)
        == ((old self).holds(id, cover)
          or any parse_note(_, _, _) returned note { note.gives(id, cover) })
    }
  }

  claim before parse_note(_, _, travel) { travel == usual_travel }

  columns = ["family", "children", "from", "until", "travel", "reason"]
  sheet.each_row("notes.csv", text, columns, row => {
    claim parse_note.calls.size == 1 and (fails or parse_note never failed)

    @add(parse_note(row, roll, usual_travel))
  })
}

pub fn Excuses.add_trips(edit self, text: Str, roll: Roll) {
  claim every id: Text {
    every cover: Cover {
      @holds(id, cover)
        == ((old self).holds(id, cover)
          or any parse_trip(_, _) returned trip { trip.gives(id, cover) })
    }
  }

  columns = ["trip", "pupils", "from", "until"]
  sheet.each_row("trips.csv", text, columns, row => {
    claim parse_trip.calls.size == 1 and (fails or parse_trip never failed)

    @add(parse_trip(row, roll))
  })
}

// The pupil's notes and trips that reach into a date.
pub fn Excuses.on(self, pupil: Str, date: time.Date) -> List<Cover> {
  // It has no other pupil's, and leaves out none that covers any minute of the date.
  claim every cover in result { @holds(pupil, cover) }
  claim every cover: Cover {
    every minute: Int {
      if @holds(pupil, cover) and is_on(date, minute) and allows(cover, minute) {
        result.has(cover)
      }
    }
  }

  covers = @by_pupil.get(pupil) else return []
  covers.filter(cover => cover.touches(span.whole_day(date)))
}
