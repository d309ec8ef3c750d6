// What README.md and NOTES.md say should become of a story, worked out minute by minute. It's slow
// and plain on purpose, and calls nothing of the program's.
import ./story {
  Away, Child, Day, Entry, Mark, Register, Story, clock_text, date_text, registers_on,
}

pub type Model {
  marks: List<Mark>,
  blanks: List<Mark>,
  aways: List<Away>,
  log: List<Entry>,
  usual_travel: Int,
}

pub fn Model.new(told: Story) -> Model {
  marks = told.marks().filter(mark => mark.cell is not :blank)
  blanks = told.marks().filter(mark => mark.cell is :blank)
  log = told.log.filter_map(entry => entry)
  Model { marks, blanks, aways: told.valid_aways(), log, usual_travel: told.usual_minutes() }
}

fn Model.marks_of(self, child: Child, day: Day) -> List<Mark> {
  @marks.filter(mark => mark.child == child and mark.register.day == day)
}

fn Model.sightings(self, child: Child, day: Day) -> List<Register> {
  @marks_of(child, day).filter(mark => mark.cell is not :absent).map(mark => mark.register)
}

fn Model.log_of(self, child: Child, day: Day) -> List<Entry> {
  @log.filter(entry => entry.child == child and entry.day == day).sorted_by(entry => entry.time())
}

fn Model.office_sightings(self, child: Child, day: Day) -> List<Entry> {
  @log_of(child, day).filter(entry => entry.event is not :called)
}

type Seen = in_class(Register) | at_office(Entry)

// Every sighting with its time, in order. The sort leaves marks ahead of entries on a tie.
fn Model.timeline(self, child: Child, day: Day) -> List<(Int, Seen)> {
  marked = @sightings(child, day).map(seen => (seen.start(), Seen.in_class(seen)))
  logged = @office_sightings(child, day).map(seen => (seen.time(), Seen.at_office(seen)))
  (marked + logged).sorted_by(sighting => sighting.0)
}

fn log_text(entry: Entry) -> Text {
  until = if entry.until() is some(minute) { "-{clock_text(minute)}" } else { "" }
  "office: {entry.event.word} {clock_text(entry.time())}{until}"
}

// The minutes of travel before and after.
fn Model.travel(self, away: Away) -> (Int, Int) {
  travel = away.travel.minutes else if away.naming is :trip { 0 } else { @usual_travel }
  before = if away.from is none { 0 } else { travel }
  after = if away.until is :blank | :date(_) { 0 } else { travel }
  (before, after)
}

fn Model.allows(self, away: Away, minute: Int) -> Bool {
  (before, after) = @travel(away)
  away.start() - before <= minute < away.end() + after
}

fn Model.aways_of(self, child: Child) -> List<Away> {
  @aways.filter(away => away.children().has(child))
}

// The start of the child's earliest lesson that day that's within a note or a trip, and has them
// marked in.
fn Model.seen_during(self, child: Child, away: Away, day: Day) -> Int? {
  @sightings(child, day)
    .filter(seen => away.start() <= seen.start() and seen.end() <= away.end())
    .map(seen => seen.start())
    .min()
}

fn Model.missed_trip_at(self, child: Child, away: Away, day: Day) -> Int? {
  if away.naming is :trip { @seen_during(child, away, day) } else { none }
}

fn Model.is_away(self, child: Child, away: Away, day: Day, minute: Int) -> Bool {
  @allows(away, minute) and not (@missed_trip_at(child, away, day) is some(seen) and seen <= minute)
}

// Before the lesson began, a teacher had the child in school during the note, or the office had
// them there once the note or trip had begun. A trip that they missed is ended from the next day.
fn Model.is_ended(self, child: Child, away: Away, register: Register) -> Bool {
  if register.day is :tuesday and @seen_during(child, away, :monday) is not none { return true }
  if away.naming is not :trip
      and @seen_during(child, away, register.day) is some(seen)
      and register.start() > seen {
    return true
  }

  @log
    .filter(entry => entry.child == child and entry.event is :signs_in | :elsewhere)
    .any(entry => entry.time() >= away.start() and register.start() > entry.time())
}

fn Model.aways_for(self, child: Child, register: Register) -> List<Away> {
  @aways_of(child).filter(away => not @is_ended(child, away, register))
}

fn Model.covers(self, child: Child, aways: [Away], register: Register) -> Bool {
  for minute in register.start()..register.end() {
    if not aways.any(away => @is_away(child, away, register.day, minute)) { return false }
  }

  true
}

// The minutes of the lesson that notes and trips would cover, if there were no marks.
fn Model.minutes_planned(self, aways: [Away], register: Register) -> Int {
  var count = 0
  for minute in register.start()..register.end() {
    if aways.any(away => @allows(away, minute)) { count += 1 }
  }

  count
}

fn Model.is_away_at_start(self, child: Child, register: Register) -> Bool {
  @aways_for(child, register).any(away => @is_away(child, away, register.day, register.start()))
}

// The time of the sighting that follows each of the office's own.
fn Model.with_next_sightings(self, child: Child, day: Day) -> List<(Entry, Int?)> {
  timeline = @timeline(child, day)
  var found = List<(Entry, Int?)>()
  for at, sighting in timeline {
    if sighting.1 is :at_office(entry) { found.push((entry, timeline.get(at + 1)?.0)) }
  }

  found
}

fn stands(entry: Entry, next_seen: Int?, register: Register, minute: Int) -> Bool {
  if entry.event is not :out | :home | :elsewhere { return false }
  if next_seen is some(time) and register.start() > time { return false }
  entry.time() <= minute < (entry.until() else (Int(entry.day) + 1) * 1440)
}

fn stands_throughout(entry: Entry, next_seen: Int?, register: Register) -> Bool {
  for minute in register.start()..register.end() {
    if not stands(entry, next_seen, register, minute) { return false }
  }

  true
}

// The latest entry that logs an absence from the lesson.
fn Model.logged_by(self, child: Child, register: Register) -> Entry? {
  @with_next_sightings(child, register.day)
    .last_where(((entry, next_seen)) => {
      register.start() <= entry.time() < register.end()
        or (entry.event is :elsewhere and stands(entry, next_seen, register, register.start()))
        or (entry.event is :out | :home and stands_throughout(entry, next_seen, register))
    })?.0
}

fn Model.counts_as_covered(self, child: Child, register: Register) -> Bool {
  @covers(child, @aways_for(child, register), register) or @logged_by(child, register) is not none
}

fn Model.is_seen_since(self, child: Child, missed: Register) -> Bool {
  @timeline(child, missed.day).any(((time, seen)) => match seen {
    :in_class(register) => time >= missed.start() and register.end() >= missed.end()
    :at_office(_) => time >= missed.start()
  })
}

// The timetable puts the child on the register, or the register itself has a blank for them.
fn Model.is_expected(self, child: Child, register: Register) -> Bool {
  register.expects(child) or @blanks.has(Mark { register, child, cell: :blank })
}

fn Model.is_unmarked(self, child: Child, register: Register) -> Bool {
  @is_expected(child, register)
    and not @marks_of(child, register.day).any(mark => mark.register.period == register.period)
    and not @counts_as_covered(child, register)
}

fn Model.is_all_absent(self, register: Register) -> Bool {
  marks = @marks.filter(mark => mark.register == register)
  class = Child.all.filter(child => register.expects(child))
  absent = class.filter(child => marks.any(mark => mark.child == child))
  rest = class.filter(child => not absent.has(child) and not @counts_as_covered(child, register))
  marks.all(mark => mark.cell is :absent) and absent.size >= 2 and absent.size > rest.size
}

// Whether the child is marked in for the period of the first of these marks, if there is one.
fn attends_first(marks: [Mark]) -> Bool? {
  first = try marks.first()
  marks.any(mark => mark.register.period == first.register.period and mark.cell is not :absent)
}

fn attends_next_marked_lesson(marks: [Mark], register: Register) -> Bool {
  attends_first(marks.filter(mark => mark.register.start() > register.start())) else false
}

// The next lesson is the first after this one that expects the child, or has a mark for them.
fn Model.attends_next_expected_lesson(self, child: Child, missed: Register) -> Bool {
  marked = @marks_of(child, missed.day).map(mark => mark.register)
  next = registers_on(missed.day).first_where(later => {
    later.start() > missed.start() and (@is_expected(child, later) or marked.has(later))
  }) else return false

  @sightings(child, missed.day).any(seen => seen.period == next.period)
}

fn Model.attends_either_side(self, child: Child, register: Register) -> Bool {
  marks = @marks_of(child, register.day).filter(mark => not @is_all_absent(mark.register))
  earlier = marks.filter(mark => mark.register.start() < register.start())
  (attends_first(earlier.reversed()) else true) and attends_next_marked_lesson(marks, register)
}

fn Model.is_doubted(self, register: Register) -> Bool {
  if not @is_all_absent(register) { return false }
  uncovered = @marks.filter(
    mark => mark.register == register and not @counts_as_covered(mark.child, register)
  )
  either_side = uncovered.count(mark => @attends_either_side(mark.child, register))
  either_side >= 2 and either_side * 2 > uncovered.size
}

fn is_free(child: Child, missed: Register) -> Bool {
  lessons = registers_on(missed.day).filter(register => register.expects(child))
  lessons.size > 0
    and lessons.all(own => own.end() <= missed.start() or own.start() >= missed.end())
}

fn Model.mistake(self, child: Child, missed: Register) -> Str? {
  if not @is_seen_since(child, missed) { return none }
  if @sightings(child, missed.day).any(seen => seen.period == missed.period) {
    return "marked in by another class at the same time"
  }

  if @is_doubted(missed) {
    return "the whole class is marked absent, but attended either side"
  }

  if is_free(child, missed) { return "has no lesson on the timetable at this time" }
  if @is_away_at_start(child, missed) and @attends_next_expected_lesson(child, missed) {
    return "due back during this lesson and attended the next, so probably late"
  }

  none
}

// The outcome's name, and after it any entry or mistake.
fn Model.outcome(self, mark: Mark) -> Text {
  Mark { child, register, cell } = mark
  aways = @aways_for(child, register)
  if cell is :present { return "present" }
  if cell is :late {
    if @is_away_at_start(child, register) { return "late_excused" }
    (standing, _) = @with_next_sightings(child, register.day)
        .last_where(((entry, next_seen)) => stands(entry, next_seen, register, register.start()))
      else return "late"
    return "late_excused: {log_text(standing)}"
  }

  if @covers(child, aways.filter(away => away.naming is not :trip), register) { return "excused" }
  if @covers(child, aways, register) { return "on_trip" }
  if @logged_by(child, register) is some(entry) { return "logged: {log_text(entry)}" }
  if @mistake(child, register) is some(mistake) {
    "likely_mistake: {mistake}"
  } else {
    "unexplained"
  }
}

// A line for each row that the marks command should print.
pub fn Model.mark_lines(self) -> List<Text> {
  @marks.sorted_by(mark => (Int(mark.register.day), Int(mark.child))).map(mark => {
    Register { period, class, .. } = mark.register
    date = date_text(mark.register.start())
    "{date} {period.name} {class.name} {mark.child.id} {mark.cell.name} {@outcome(mark)}"
  })
}

fn pupil_text(child: Child) -> Text { "{child.first_name} {child.family} ({child.id})" }

fn register_text(register: Register) -> Text {
  times = "{clock_text(register.start())}-{clock_text(register.end())}"
  "period {register.period.name}, {times}, {register.class.name}"
}

fn Model.last_seen(self, child: Child, day: Day) -> Text {
  (time, seen) = @timeline(child, day).last() else return "not seen all day"
  if seen is :at_office(_) { return "last seen by the office at {clock_text(time)}" }
  last = @sightings(child, day).max_by(marked => marked.start()) else panic("a teacher saw them")
  "last seen in {register_text(last)}"
}

fn Model.unexplained(self, child: Child, day: Day) -> List<Register> {
  @marks_of(child, day).filter(mark => @outcome(mark) == "unexplained").map(mark => mark.register)
}

// The most urgent label has rank 0.
fn Model.rank(self, child: Child, day: Day) -> Int? {
  missed = @unexplained(child, day)
  if missed.is_empty() { return none }
  if @timeline(child, day).is_empty() { return 1 }
  if missed.all(register => @is_seen_since(child, register)) { 2 } else { 0 }
}

// The trips that the child was seen during, and that would have reached a lesson in their call.
// Rows that say the same are one trip.
fn Model.missed_trip_count(self, child: Child, day: Day) -> Int {
  trips = @aways_of(child).filter(away => {
    @missed_trip_at(child, away, day) is not none
      and @unexplained(child, day).any(missed => @minutes_planned([away], missed) > 0)
  })

  Set.of(trips.map(trip => {
    has_times = trip.from is not none or trip.until is :time(_) | :both(_, _)
    (trip.start(), trip.end(), if has_times { trip.travel.minutes else 0 } else { 0 })
  })).size
}

// A line for each note, and then each trip, that only its ending keeps from a lesson in the call.
// Rows that say the same are one.
fn Model.ended_lines(self, child: Child, day: Day) -> List<Text> {
  ended = @aways_of(child).filter(away => @unexplained(child, day).any(missed => {
    @is_ended(child, away, missed) and @reaches(child, away, missed)
  }))

  Set.of(ended.map(away => (away.naming is :trip, away.start(), away.end(), @travel(away))))
    .map(away => "    Back in school, despite {if away.0 { "trip" } else { "note" }}: away")
    .sorted()
}

fn Model.reaches(self, child: Child, away: Away, register: Register) -> Bool {
  for minute in register.start()..register.end() {
    if @is_away(child, away, register.day, minute) { return true }
  }

  false
}

// The lines under "Calls home", without the remarks about lessons and siblings.
pub fn Model.call_lines(self, day: Day) -> List<Text> {
  var waiting = List<Child>()
  for rank in 0..3 {
    waiting.append(Child.all.filter(child => @rank(child, day) == rank))
  }

  if waiting.is_empty() { return ["None."] }

  var lines = List<Text>()
  for family in Set.of(waiting.map(child => child.family)) {
    lines.push("Family {family}")
    for child in waiting.filter(child => child.family == family) {
      label = match @rank(child, day) {
        some(0) => "DISAPPEARED, {@last_seen(child, day)}"
        some(1) => "not seen all day"
        else => "missed lessons, but seen since"
      }

      lines.push("  {pupil_text(child)}: {label}")
      for missed in @unexplained(child, day) { lines.push("    {register_text(missed)}") }
      for _ in 0..@missed_trip_count(child, day) {
        lines.push("    On the list for away, but marked in at school during it")
      }

      lines.append(@ended_lines(child, day))
      for entry in @log_of(child, day) { lines.push("    {log_text(entry)}") }
    }
  }

  lines
}

// One of the family's calls that day was made at or after the start of each listed child's first
// unexplained lesson, and none of them has disappeared.
fn Model.is_left_out(self, family: Str, day: Day) -> Bool {
  children = Child.all.filter(child => child.family == family)
  rung = children.flat_map(child => @log_of(child, day)).filter(entry => entry.event is :called)
  firsts =
    children.filter_map(child => @unexplained(child, day).map(missed => missed.start()).min())
  rung.any(entry => firsts.all(first => entry.time() >= first))
    and children.all(child => @rank(child, day) != 0)
}

// The lines under "Calls home" with --uncalled, given those without it.
pub fn Model.uncalled_lines(self, day: Day, everyone: [Text]) -> List<Text> {
  var lines = List<Text>(), left_out = 0, is_kept = true
  for line in everyone {
    if line.strip_prefix("Family ") is some(family) {
      is_kept = not @is_left_out(family, day)
      if not is_kept { left_out += 1 }
    }

    if is_kept { lines.push(line) }
  }

  if lines.is_empty() { lines.push("None.") }
  if left_out == 1 { lines.push("Left out: 1 family already rung") }
  if left_out > 1 { lines.push("Left out: {left_out} families already rung") }
  lines
}

fn listed(register: Register, problem: Str, pupils: [Text]) -> List<Text> {
  if pupils.is_empty() { return [] }
  ["{register_text(register)}: {problem}"] + pupils.map(pupil => "  {pupil}")
}

// Whether a note or a trip states all of the lesson. A note comes first, but allows lateness.
fn Model.contradiction(self, mark: Mark) -> Str? {
  stating = @aways_for(mark.child, mark.register)
    .filter(away => away.start() <= mark.register.start() and mark.register.end() <= away.end())
  match mark.cell {
    :late if stating.any(away => away.naming is :trip) => "late, despite trip"
    :present if stating.any(away => away.naming is not :trip) => "present, despite note"
    :present if stating.size > 0 => "present, despite trip"
    else => none
  }
}

// The lines under "Registers to check".
pub fn Model.check_lines(self, day: Day) -> List<Text> {
  var lines = List<Text>()
  for register in registers_on(day) {
    marks = @marks.filter(mark => mark.register == register)
    for kind in ["late, despite trip", "present, despite note", "present, despite trip"] {
      queried = marks.filter(mark => @contradiction(mark) == kind)
      problem = "marked {kind}: away"
      lines.append(listed(register, problem, queried.map(mark => pupil_text(mark.child))))
    }

    unmarked = Child.all.filter(child => @is_unmarked(child, register))
    names = unmarked.map(child => {
      if @is_seen_since(child, register) {
        pupil_text(child)
      } else {
        "{pupil_text(child)}, {@last_seen(child, day)}"
      }
    })

    if marks.size > 0 {
      lines.append(listed(register, "no mark was given", names))
    } else if unmarked.size > 0 and @marks.any(mark => mark.register.start() >= register.start()) {
      lines.push("{register_text(register)}: the register hasn't been taken")
      if names is [only] { lines.push("  {only}") }
    }
  }

  lines
}

pub fn Model.has_marks(self, day: Day) -> Bool { @marks.any(mark => mark.register.day == day) }

// The lines that the covered command should print for a day, without the reasons.
pub fn Model.covered_lines(self, day: Day) -> List<Text> {
  lines = registers_on(day).flat_map(register => {
    away = Child.all.filter(
      child => register.expects(child) and @minutes_planned(@aways_of(child), register) > 0
    )
    wholly = away.filter(
      child => @minutes_planned(@aways_of(child), register) == register.end() - register.start()
    )
    partly = away.filter(child => not wholly.has(child))
    listed(register, "away", wholly.map(pupil_text))
      + listed(register, "away for part of it", partly.map(pupil_text))
  })

  if lines.is_empty() { ["No note or trip covers a lesson."] } else { lines }
}
