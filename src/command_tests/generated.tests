// Compares each command with the model, on generated days.
import server/scenarios
import /src/main { run_in }
import /src/model { Model }
import /src/printed { mark_lines, other_sections, section }
import /src/story { Away, Cell, Child, Day, Entry, Mark, Period, Register, Story }

fn output_of(command: Str, told: Story) -> Text {
  travel = if told.usual_travel.minutes is some(minutes) { " --travel {minutes}" } else { "" }
  ran = run_in(told.files(), "{command} s{travel}")
  expect ran.exit_code == 0 and ran.stderr == ""
  ran.stdout
}

fn check_marks(told: Story) {
  expect mark_lines(output_of("marks", told)) == Model(told).mark_lines()
}

fn without_remarks(call_lines: [Text]) -> List<Text> {
  call_lines
    .filter(line => not line.starts_with("    Sibling"))
    .map(line => if line.starts_with("    ") { copy line.cut('(').0.trim_end() } else { line })
}

fn check_report(told: Story) {
  expected = Model(told)
  var reports = List<Text>()
  for day in Day.all.filter(day => expected.has_marks(day)) {
    printed = output_of("report --date 2027-01-{11 + Int(day)}", told)
    expect without_remarks(section(printed, "Calls home")) == expected.call_lines(day)
    expect section(printed, "Registers to check") == expected.check_lines(day)
    reports.push(printed)
  }

  if reports.is_empty() { reports.push("No registers have been taken.\n") }
  expect output_of("report", told) == reports.join("\n")
}

test "each mark gets the model's outcome, on generated days" (told: Story) with scenarios {
  check_marks(told)
}

test "the calls and the registers to check are the model's, on generated days" (told: Story)
    with scenarios {
  check_report(told)
}

test "the covered lessons are the model's, on generated days" (told: Story) with scenarios {
  printed = output_of("covered", told)
  for (day, title) in [(Day.monday, "Monday"), (:tuesday, "Tuesday")] {
    lines = section(printed, title)
      .map(line => if line.starts_with("  ") { copy line.cut(',').0 } else { line })
    expect lines == Model(told).covered_lines(day)
  }
}

fn with_monday_marks(rest: Story, child: Child, cells: [Cell; 5]) -> Story {
  var told = rest
  for at, period in Period.all {
    register = Register {
      day: :monday,
      period,
      class: story.class_of(child, :monday, period) else :art,
    }

    told.twists[at] = :mark(Mark { register, child, cell: cells[at] })
  }

  told
}

// Generated days seldom have a pupil who's both seen and missed during a trip. Here the child has
// two trips, and a drawn mark for each of Monday's periods.
test "a trip covers a pupil until they're seen, on generated days" (
  child: Child,
  cells: [Cell; 5],
  trips: [Away; 2],
  rest: Story,
) with scenarios {
  var told = with_monday_marks(rest, child, cells)
  for at, trip in trips {
    told.aways[at] = Away { ..trip, child, naming: :trip, day: min(trip.day, 0) }
  }

  check_marks(told)
  check_report(told)
}

// Generated days seldom give one pupil entries, notes and absences together. Here the child has all
// of the log, two notes or trips, and a drawn mark for each of Monday's periods.
test "the log is followed as the model says, on generated days" (
  child: Child,
  cells: [Cell; 5],
  aways: [Away?; 2],
  rest: Story,
) with scenarios {
  var told = with_monday_marks(rest, child, cells)
  for at, drawn in aways {
    if drawn is some(away) {
      told.aways[at] = Away { ..away, child, day: min(away.day, 0) }
    }
  }

  for at, drawn in rest.log {
    if drawn is some(entry) { told.log[at] = Entry { ..entry, child, day: :monday } }
  }

  check_marks(told)
  check_report(told)
}

// Generated days seldom have a pupil who's seen during a long note or trip, and then missed. Here
// the child has two that end on Tuesday or can reach it by travel, and misses Tuesday's lessons.
test "what ends on Monday stays ended on Tuesday, on generated days" (
  child: Child,
  cells: [Cell; 5],
  aways: [Away; 2],
  leaves_at: Period,
  rest: Story,
) with scenarios {
  var told = with_monday_marks(rest, child, cells)
  told.twists[5] = :leaves(child, :tuesday, leaves_at, :absent)
  told.aways[0] = Away { ..aways[0], child, day: 0, until: :date(1) }
  told.aways[1] = Away { ..aways[1], child, day: min(aways[1].day, 0), travel: :whole_day }
  if rest.log[0] is some(entry) { told.log[0] = Entry { ..entry, child, day: :monday } }

  check_marks(told)
  check_report(told)
}

const maths_class = [Child.ada_okafor, :ben, :cy]

// Monday morning, with a row of cells for each child of the maths class.
fn morning_of(grid: [[Cell; 3]; 3]) -> Story {
  var told = story.uneventful()
  for row, child in maths_class {
    for column, period in [Period.one, :two, :three] {
      told.twists[row * 3 + column] = :own_mark(child, :monday, period, grid[row][column])
    }
  }

  told.twists[9] = :school_stops(:monday, :four)
  told
}

// The quarter hours from 08:30 to 12:30.
type MorningQuarter = Int where 34 <= it <= 50

// Generated days seldom have a whole class marked at random. Here all of the maths class's morning
// is drawn, and each note or trip is for one of them, from one time of a morning to another.
test "any marks for a class get the model's outcomes, on generated mornings" (
  grid: [[Cell; 3]; 3],
  aways: [(Away, Bool, [MorningQuarter; 2])?; 4],
) with scenarios {
  var told = morning_of(grid)
  for at, drawn in aways {
    (away, is_trip, ends) = drawn else continue
    told.aways[at] = Away {
      ..away,
      child: maths_class[Int(away.child) % 3],
      naming: if is_trip { :trip } else { away.naming },
      day: max(away.day, 0),
      from: min(ends[0], ends[1]),
      until: :time(max(ends[0], ends[1]) + 1),
    }
  }

  check_marks(told)
  check_report(told)
}

test "every way to mark one pupil of a class that's absent in period 2 gets the model's outcomes"
    with scenarios {
  others: [Cell; 3] = [:present, :absent, :present]
  var told = morning_of([[each(Cell.all), each(Cell.all), each(Cell.all)], others, others])

  // The note is from 10:00 to 10:30, 10:45 or 11:00.
  told.aways[0] = Away {
    child: each(:ada_okafor, :ben),
    naming: :first_name,
    day: 0,
    from: 40,
    until: :time(each(42, 43, 44)),
    travel: each(:short, :usual),
  }

  check_marks(told)
  check_report(told)
}

// Generated days seldom have several families who are both listed and rung. Here three children
// arrive late or leave early on Monday, and the office rings three times that day.
test "--uncalled leaves out the model's families and nothing else, on generated days" (
  absences: [(Child, Period, Bool); 3],
  rung: [Entry; 3],
  rest: Story,
) with scenarios {
  var told = rest
  for at, (child, period, is_leaving) in absences {
    told.twists[at] = if is_leaving {
      :leaves(child, :monday, period, :absent)
    } else {
      :arrives(child, :monday, period)
    }
  }

  for at, entry in rung {
    told.log[at] = Entry { ..entry, day: :monday, event: :called }
  }

  for day in Day.all.filter(day => Model(told).has_marks(day)) {
    command = "report --date 2027-01-{11 + Int(day)}"
    everyone = output_of(command, told)
    uncalled = output_of("{command} --uncalled", told)
    expect section(uncalled, "Calls home")
      == Model(told).uncalled_lines(day, section(everyone, "Calls home"))
    expect uncalled.count("DISAPPEARED") == everyone.count("DISAPPEARED")
    expect other_sections(uncalled) == other_sections(everyone)
  }

  expect output_of("marks --uncalled", told) == output_of("marks", told)
}

// Generated days seldom have three siblings on the list at once.
test "everyone is listed on a day when the whole school leaves" with scenarios {
  (period, cell) = (each(Period.all), each(Cell.absent, Cell.blank))
  var told = story.uneventful()
  for at, child in Child.all { told.twists[at] = :leaves(child, :monday, period, cell) }
  register = Register { day: :monday, period: :four, class: :maths }
  told.twists[9] = :mark(Mark { register, child: :eve, cell: :absent })
  check_report(told)
}
