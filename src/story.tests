// Two generated days of a school, for other tests. Everyone attends their timetabled lessons until
// twists say otherwise, since marks that are all random would never look like a class.
// Times are minutes since 11 January began. Nothing here calls the program.
import ./school { Files }

// Those who are also in small_school.tests have the same ids there.
pub table Child | id: Str | first_name: Str | family: Str {
  ada_okafor    | "P1"    | "Ada"           | "Okafor"
  cy            | "P2"    | "Cy"            | "Lee"
  ben           | "P5"    | "Ben"           | "Okafor"
  ada_lee       | "P6"    | "Ada"           | "Lee"
  di            | "P3"    | "Di"            | "Park"
  eve           | "P7"    | "Eve"           | "Okafor"
}

pub table Day | rotation: Str {
  monday      | "A"
  tuesday     | "B"
}

// `long` overlaps the end of `two` and all of `three`.
pub type Period = one | two | long | three | four
pub type Class = maths | art
pub type Cell = present | late | absent | blank

pub data Register { day: Day, period: Period, class: Class }

// A row of registers.csv.
pub data Mark { register: Register, child: Child, cell: Cell }

table bell(day: Day, period: Period) -> (Int, Int)? {
  :monday  | :one   => (540, 600)
  :monday  | :two   => (600, 660)
  :monday  | :long  => (630, 740)
  :monday  | :three => (680, 740)
  :monday  | :four  => (780, 840)
  :tuesday | :one   => (570, 600)
  :tuesday | :two   => (600, 645)
  :tuesday | :long  => none
  :tuesday | :three => (645, 690)
  :tuesday | :four  => (720, 765)
}

pub table class_of(child: Child, day: Day, period: Period) -> Class? {
  :eve            | _        | _      => none  // She has no timetable.
  :di             | :monday  | :two   => none
  :ada_lee        | _        | :three => none
  :ada_lee        | _        | :long  => :art
  _               | _        | :long  => none
  :ben            | :tuesday | _      => :art
  :ada_lee or :di | _        | _      => :art
  _               | _        | _      => :maths
}

pub fn Register.start(self) -> Int { Int(@day) * 1440 + (bell(@day, @period) else (0, 0)).0 }

pub fn Register.end(self) -> Int { Int(@day) * 1440 + (bell(@day, @period) else (0, 0)).1 }

// The registers that a day has a bell for, in the order that they're printed.
pub fn registers_on(day: Day) -> List<Register> {
  Period.all.filter(period => bell(day, period) is not none).flat_map(period => {
    [Class.art, :maths].map(class => Register { day, period, class })
  })
}

pub fn Register.expects(self, child: Child) -> Bool { class_of(child, @day, @period) == @class }

pub fn date_text(minute: Int) -> Text { "2027-01-{11 + minute.floor_div(1440)}" }

pub fn clock_text(minute: Int) -> Text {
  "{(minute.floor_mod(1440) / 60).zero_pad(2)}:{minute.floor_mod(60).zero_pad(2)}"
}

// Quarter hours from 08:30 to 14:15, which often fall on a bell.
pub type Quarter = Int where 34 <= it <= 57
pub type DayOffset = Int where -1 <= it <= 1
pub type DaysLater = Int where 0 <= it <= 2

pub type Until = blank | time(Quarter) | date(DaysLater) | both(DaysLater, Quarter)
pub type Naming = first_name | full_name | id | all | two_siblings | trip

pub table Allowance | minutes: Int? {
  blank             | none
  zero              | 0
  short             | 14
  usual             | 15
  long              | 20
  whole_day         | 1440
}

// A row of notes.csv or trips.csv.
pub data Away {
  child: Child,
  naming: Naming,
  day: DayOffset,
  from: Quarter?,
  until: Until,
  travel: Allowance,
}

pub fn Away.start(self) -> Int { @day * 1440 + (@from else 0) * 15 }

pub fn Away.end(self) -> Int {
  @day * 1440 + match @until {
    :blank => 1440
    :time(quarter) => quarter * 15
    :date(later) => (later + 1) * 1440
    :both(later, quarter) => later * 1440 + quarter * 15
  }
}

pub fn Away.children(self) -> List<Child> {
  siblings = Child.all.filter(other => other.family == @child.family)
  match @naming {
    :first_name | :full_name | :id => [@child]
    :all => siblings
    :two_siblings => [@child, siblings[0]]
    :trip => [@child, :di]
  }
}

fn Away.row(self) -> Text {
  first_date = date_text(@start())
  from = if @from is none { first_date } else { "{first_date} {clock_text(@start())}" }
  until = match @until {
    :blank => ""
    :time(_) => clock_text(@end())
    :date(_) => date_text(@end() - 1)
    :both(_, _) => "{date_text(@end())} {clock_text(@end())}"
  }

  who = match @naming {
    :first_name => "{@child.family},{@child.first_name.upper_ascii()}"
    :full_name => "{@child.family},{@child.first_name} {@child.family}"
    :id => "{@child.family},{@child.id}"
    :all => "{@child.family},all"
    :two_siblings => "{@child.family},{@children().map(child => child.first_name).join("; ")}"
    :trip => "away,{@children().map(child => child.id).join(";")}"
  }

  travel = if @travel.minutes is some(minutes) { "{minutes}" } else { "" }
  "{who},{from},{until},{travel},away\n"
}

pub table Event | word: Str {
  signs_in      | "in"
  out           | "out"
  home          | "home"
  elsewhere     | "elsewhere"
  called        | "called"
}

pub type Quarters = Int where 1 <= it <= 16

// A row of office.csv. Only `out` and `elsewhere` use `lasts`.
pub data Entry { child: Child, day: Day, at: Quarter, event: Event, lasts: Quarters }

pub fn Entry.time(self) -> Int { Int(@day) * 1440 + @at * 15 }

pub fn Entry.until(self) -> Int? {
  if @event is :out | :elsewhere { @time() + @lasts * 15 } else { none }
}

fn Entry.row(self) -> Text {
  until = if @until() is some(minute) { clock_text(minute) } else { "" }
  "{date_text(@time())},{clock_text(@time())},{@child.id},{@event.word},{until}\n"
}

// A departure from everyone attending their lessons.
pub type Twist =
  | mark(Mark)  // on any register, whether or not it's the child's
  | own_mark(Child, Day, Period, Cell)
  | whole_class(Register, Cell)
  | leaves(Child, Day, Period, Cell)  // from this period on
  | arrives(Child, Day, Period)       // and is absent before it
  | school_stops(Day, Period)         // No register has been taken from then on.

// The cell that a twist leaves on a register that expects the child, if it changes it.
fn Twist.cell_for(self, register: Register, child: Child) -> Cell? {
  match self {
    :own_mark(who, day, period, cell)
      if (who, day, period) == (child, register.day, register.period) => cell
    :whole_class(whole, cell) if whole == register => cell
    :leaves(who, day, period, cell)
      if (who, day) == (child, register.day) and Int(register.period) >= Int(period) => cell
    :arrives(who, day, period)
      if (who, day) == (child, register.day) and Int(register.period) < Int(period) => :absent
    :school_stops(day, period)
      if (Int(register.day), Int(register.period)) >= (Int(day), Int(period)) => :blank
    else => none
  }
}

pub data Story {
  twists: [Twist?; 10],
  aways: [Away?; 4],
  log: [Entry?; 5],
  usual_travel: Allowance,
  is_reversed: Bool,
}

// Everyone attends all of their lessons.
pub fn uneventful() -> Story {
  Story {
    twists: [none; 10],
    aways: [none; 4],
    log: [none; 5],
    usual_travel: :blank,
    is_reversed: false,
  }
}

// The minutes that are given as --travel.
pub fn Story.usual_minutes(self) -> Int { @usual_travel.minutes else 15 }

// A period that ends before it starts is refused, as excuses.tests shows.
pub fn Story.valid_aways(self) -> List<Away> {
  @aways.filter_map(away => away).filter(away => away.start() < away.end())
}

// The rows of registers.csv, in the order of the registers.
pub fn Story.marks(self) -> List<Mark> {
  twists = @twists.filter_map(twist => twist)
  var marks = List<Mark>()
  for register in Day.all.flat_map(day => registers_on(day)) {
    for child in Child.all {
      var cell: Cell? = if register.expects(child) { :present } else { none }
      for twist in twists {
        if twist is :mark(mark) and (mark.register, mark.child) == (register, child) {
          cell = mark.cell
        } else if register.expects(child) {
          cell = twist.cell_for(register, child) else cell
        }
      }

      if cell is some(given) { marks.push(Mark { register, child, cell: given }) }
    }
  }

  marks
}

pub fn Story.files(self) -> Files {
  var pupils = "pupil,name,family\n"
  for child in Child.all {
    pupils.add("{child.id},{child.first_name} {child.family},{child.family}\n")
  }

  var calendar = "date,day,bells\n", bells = "bells,period,start,end\n"
  var timetable = "pupil,day,period,class\n"
  for day in Day.all {
    calendar.add("{date_text(Int(day) * 1440)},{day.rotation},{day.name}\n")
    for period in Period.all {
      if bell(day, period) is some((start, end)) {
        bells.add("{day.name},{period.name},{clock_text(start)},{clock_text(end)}\n")
      }

      for child in Child.all {
        class = class_of(child, day, period) else continue
        timetable.add("{child.id},{day.rotation},{period.name},{class.name}\n")
      }
    }
  }

  var registers = "date,period,class,pupil,mark\n"
  for mark in if @is_reversed { @marks().reversed() } else { @marks() } {
    Register { period, class, .. } = mark.register
    word = if mark.cell is :blank { "" } else { mark.cell.name }
    date = date_text(mark.register.start())
    registers.add("{date},{period.name},{class.name},{mark.child.id},{word}\n")
  }

  var notes = "family,children,from,until,travel,reason\n"
  var trips = "trip,pupils,from,until,travel,remark\n"
  for away in @valid_aways() {
    if away.naming is :trip { trips.add(away.row()) } else { notes.add(away.row()) }
  }

  entries = @log.filter_map(entry => entry?.row()).join("")
  office = "date,time,pupil,event,until\n{entries}"
  Files { pupils, bells, calendar, timetable, notes, trips, registers, office }
}
