// These tests run the real main on a simulated machine, with the small school in the folder "s".
import server/scenarios { CommandResult, read_file, run_command, write_file }
import ./model { Model }
import ./printed { mark_lines, other_sections, section }
import ./small_school { bells_csv, calendar_csv, pupils_csv }
import ./story { Away, Cell, Child, Day, Entry, Event, LogRow, Period, Register, Story }

// Runs a command, such as "report s", with the school's files in the folder "s".
pub fn run_in(school: Files, command: Str) -> CommandResult {
  var ran = CommandResult {}
  scenarios.run(main, autostart: false, () => {
    write_file("s/pupils.csv", school.pupils)
    write_file("s/bells.csv", school.bells)
    write_file("s/calendar.csv", school.calendar)
    write_file("s/timetable.csv", school.timetable)
    write_file("s/notes.csv", school.notes)
    write_file("s/registers.csv", school.registers)
    if school.trips is some(trips) { write_file("s/trips.csv", trips) }
    if school.office is some(office) { write_file("s/office.csv", office) }
    ran = run_command(command)
  })

  ran
}

const timetable_csv = """
  pupil,day,period,class
  P1,A,1,Maths
  P1,A,2,Art
  P1,A,3,PE
  P1,B,1,Art
  P2,A,1,Maths
  P2,A,2,Art
  P2,A,3,PE
  """

const dentist = "Okafor,Ada,2027-01-11,10:30,,dentist"

const three_marks = """
  2027-01-11,1,Maths,P1,absent
  2027-01-11,2,Art,P1,late
  2027-01-11,3,PE,P1,present
  """

fn with_school(notes: Str, registers: Str, scene: fn()) {
  scenarios.run(
    main,
    autostart: false,
    files: [
      ("s/pupils.csv", pupils_csv),
      ("s/bells.csv", bells_csv),
      ("s/calendar.csv", calendar_csv),
      ("s/timetable.csv", timetable_csv),
      ("s/notes.csv", "family,children,from,until,travel,reason\n{notes}"),
      ("s/registers.csv", "date,period,class,pupil,mark\n{registers}"),
    ],
    scene,
  )
}

// Ada, Cy and Di share three lessons. Each item of `marks` is a date in January, a pupil and their
// marks in order, such as "11 P1 L-A", where a dash is a lesson with no row.
fn with_class_of_three(notes: Str, trips: Str, marks: [Str], scene: fn()) {
  classes = ["Maths", "Art", "PE"]
  var timetable = "pupil,day,period,class\n", registers = ""
  for id in ["P1", "P2", "P3"] {
    for at, class in classes { timetable.add("{id},A,{at + 1},{class}\n") }
  }

  for item in marks {
    [day, id, letters] = item.words().list() else panic("a day, a pupil and marks")
    for at, letter in letters.char_list() {
      if letter != '-' {
        registers.add("2027-01-{day},{at + 1},{classes[at]},{id},{letter}\n")
      }
    }
  }

  with_school(notes, registers, () => {
    write_file(
      "s/pupils.csv",
      """
        pupil,name,family,phone
        P1,Ada Okafor,Okafor,07700 900101
        P2,Cy Lee,Lee,07700 900102
        P3,Di Park,Park,07700 900103
        """,
    )
    write_file("s/bells.csv", "{morning_bells}normal,3,13:30,14:30\n")
    write_file("s/calendar.csv", "date,day,bells\n2027-01-11,A,normal\n2027-01-12,A,normal\n")
    write_file("s/timetable.csv", timetable)
    write_file("s/trips.csv", "trip,pupils,from,until,travel\n{trips}")
    scene()
  })
}

const morning_bells = "bells,period,start,end\nnormal,1,9:00,10:00\nnormal,2,10:00,11:00\n"

// Eli joins the class of three, and `log` has the rows of office.csv.
fn with_log(notes: Str, trips: Str, marks: [Str], log: Str, scene: fn()) {
  with_class_of_three(notes, trips, marks, () => {
    add_eli()
    write_file("s/office.csv", "date,time,pupil,event,until,reason\n{log}")
    scene()
  })
}

fn add_eli() {
  add_rows("s/pupils.csv", "\nP4,Eli Novak,Novak,07700 900104")
  add_rows("s/timetable.csv", "P4,A,1,Maths\nP4,A,2,Art\nP4,A,3,PE")
}

fn add_rows(path: Str, rows: Str) {
  text = read_file(path) else panic("the file is there")
  write_file(path, "{text}{rows}")
}

const ada_rung = "2027-01-11,09:30,P1,called,,"

test "--uncalled leaves out a family that's been rung, which is otherwise listed" with scenarios {
  marks = ["11 P1 AAA", "11 P2 AAA", "11 P3 PPA", "11 P4 PPP"]
  with_log("", "", marks, "{ada_rung}mother will send a note", () => {
    uncalled = """
      Monday 2027-01-11, timetable day A
        7 absence marks: 7 unexplained, 0 likely mistakes, 0 excused, 0 on a trip

      Calls home
        Family Park, 07700 900103
          Di Park (P3): DISAPPEARED, last seen in period 2, 10:00-11:00, Art
            period 3, 13:30-14:30, PE
        Family Lee, 07700 900102
          Cy Lee (P2): not seen all day
            period 1, 09:00-10:00, Maths
            period 2, 10:00-11:00, Art
            period 3, 13:30-14:30, PE
        Left out: 1 family already rung

      """
    expect run_command("report s --uncalled") == CommandResult { stdout: uncalled }

    everyone = """
      Monday 2027-01-11, timetable day A
        7 absence marks: 7 unexplained, 0 likely mistakes, 0 excused, 0 on a trip

      Calls home
        Family Park, 07700 900103
          Di Park (P3): DISAPPEARED, last seen in period 2, 10:00-11:00, Art
            period 3, 13:30-14:30, PE
        Family Okafor, 07700 900101
          Ada Okafor (P1): not seen all day
            period 1, 09:00-10:00, Maths
            period 2, 10:00-11:00, Art
            period 3, 13:30-14:30, PE
            office: called 09:30, mother will send a note
        Family Lee, 07700 900102
          Cy Lee (P2): not seen all day
            period 1, 09:00-10:00, Maths
            period 2, 10:00-11:00, Art
            period 3, 13:30-14:30, PE

      """
    expect run_command("report s") == CommandResult { stdout: everyone }
  })
}

// As `with_log`, but P2 is Ada's brother Ben.
fn with_siblings(marks: [Str], log: Str, scene: fn()) {
  with_log("", "", marks, log, () => {
    pupils = read_file("s/pupils.csv") else panic("the file is there")
    ben = "Ben Okafor,Okafor,07700 900101"
    write_file("s/pupils.csv", pupils.replace("Cy Lee,Lee,07700 900102", ben))
    scene()
  })
}

test "one call does for all the siblings, even if it's logged against one in school"
    with scenarios {
  with_siblings(["11 P1 PPP", "11 P2 AAA", "11 P3 PPP", "11 P4 PPP"], ada_rung, () => {
    expected = """
      Monday 2027-01-11, timetable day A
        3 absence marks: 3 unexplained, 0 likely mistakes, 0 excused, 0 on a trip

      Calls home
        None.
        Left out: 1 family already rung

      """
    expect run_command("report s --uncalled") == CommandResult { stdout: expected }
  })
}

test "--uncalled counts families, and takes a call with no answer as a call" with scenarios {
  log = """
    2027-01-11,09:30,P2,Called,,no answer
    2027-01-11,11:15,P2,called,,no answer
    2027-01-11,09:35,P3,called,,on her way
    """
  with_siblings(["11 P1 AAA", "11 P2 AAA", "11 P3 APP", "11 P4 PLP"], log, () => {
    expected = """
      Monday 2027-01-11, timetable day A
        7 absence marks: 7 unexplained, 0 likely mistakes, 0 excused, 0 on a trip

      Calls home
        None.
        Left out: 2 families already rung

      Late
        Eli Novak (P4)  period 2  not excused

      """
    expect run_command("report s --uncalled") == CommandResult { stdout: expected }
  })
}

test "a family has been rung only on the date of the call" with scenarios {
  marks = [
    "11 P1 AA", "11 P2 PP", "11 P3 PP", "11 P4 PP", "12 P1 AA", "12 P2 PP", "12 P3 PP", "12 P4 PP",
  ]
  with_log("", "", marks, ada_rung, () => {
    expected = """
      Monday 2027-01-11, timetable day A
        2 absence marks: 2 unexplained, 0 likely mistakes, 0 excused, 0 on a trip

      Calls home
        None.
        Left out: 1 family already rung

      Registers to check
        period 3, 13:30-14:30, PE: the register hasn't been taken

      Tuesday 2027-01-12, timetable day A
        2 absence marks: 2 unexplained, 0 likely mistakes, 0 excused, 0 on a trip

      Calls home
        Family Okafor, 07700 900101
          Ada Okafor (P1): not seen all day
            period 1, 09:00-10:00, Maths
            period 2, 10:00-11:00, Art

      """
    expect run_command("report s --uncalled") == CommandResult { stdout: expected }
  })
}

test "a family that needed no call isn't counted, and signing in isn't being rung" with scenarios {
  marks = ["11 P1 AAA", "11 P2 AAP", "11 P3 PPP", "11 P4 PPP"]
  log = "{ada_rung}\n2027-01-11,10:20,P2,in,,"
  with_log("Okafor,Ada,2027-01-11,,,flu", "", marks, log, () => {
    expected = """
      Monday 2027-01-11, timetable day A
        5 absence marks: 1 unexplained, 0 likely mistakes, 3 excused, 0 on a trip, 1 logged

      Calls home
        Family Lee, 07700 900102
          Cy Lee (P2): missed lessons, but seen since
            period 1, 09:00-10:00, Maths
            office: in 10:20

      Excused
        Ada Okafor (P1)  periods 1, 2, 3  note: flu

      Logged by the office
        Cy Lee (P2)  period 2  office: in 10:20

      """
    expect run_command("report s --uncalled --date 2027-01-11")
      == CommandResult { stdout: expected }
  })
}

test "--uncalled needs no office.csv" with scenarios {
  with_class_of_three("", "", ["11 P1 AA", "11 P2 PP", "11 P3 PP"], () => {
    add_eli()
    add_rows("s/registers.csv", "2027-01-11,1,Maths,P4,P\n2027-01-11,2,Art,P4,P")
    expected = """
      Monday 2027-01-11, timetable day A
        2 absence marks: 2 unexplained, 0 likely mistakes, 0 excused, 0 on a trip

      Calls home
        Family Okafor, 07700 900101
          Ada Okafor (P1): not seen all day
            period 1, 09:00-10:00, Maths
            period 2, 10:00-11:00, Art

      """
    expect run_command("report s --uncalled") == CommandResult { stdout: expected }
  })
}

test "marks and covered ignore --uncalled" with scenarios {
  with_log("", "", ["11 P1 A", "11 P2 P", "11 P3 P", "11 P4 P"], ada_rung, () => {
    expected = """
      date,period,class,pupil,name,mark,outcome,detail
      2027-01-11,1,Maths,P1,Ada Okafor,absent,unexplained,
      2027-01-11,1,Maths,P2,Cy Lee,present,present,
      2027-01-11,1,Maths,P3,Di Park,present,present,
      2027-01-11,1,Maths,P4,Eli Novak,present,present,

      """
    expect run_command("marks s --uncalled") == CommandResult { stdout: expected }

    add_rows("s/notes.csv", dentist)
    expect run_command("covered s --uncalled")
      == CommandResult { stdout: run_command("covered s").stdout }
  })
}

// The call is before Ada vanishes or after, and is logged against her or her brother.
test "a family stays, with all of its lines, if one of its pupils has disappeared" with scenarios {
  log =
    "2027-01-11,{each("09:30", "14:45")},{each("P1", "P2")},called,,\n2027-01-11,09:35,P3,called,,"
  with_siblings(["11 P1 PPA", "11 P2 AAA", "11 P3 AAA", "11 P4 PPP"], log, () => {
    everyone = section(run_command("report s").stdout, "Calls home")
    park = everyone.find("Family Park, 07700 900103") else panic("Di is absent")
    expect everyone[1].starts_with("  Ada Okafor (P1): DISAPPEARED")
    expect everyone[..park].has("  Ben Okafor (P2): not seen all day")
    expect section(run_command("report s --uncalled").stdout, "Calls home")
      == everyone[..park] + ["Left out: 1 family already rung"]
  })
}

test "a pupil who's rung about, signs in and then vanishes is listed again" with scenarios {
  log = "{ada_rung}on her way\n2027-01-11,09:50,P1,in,,"
  with_log("", "", ["11 P1 AAA", "11 P2 PPP", "11 P3 PPP", "11 P4 PPP"], log, () => {
    expect section(run_command("report s --uncalled").stdout, "Calls home") == [
      "Family Okafor, 07700 900101",
      "  Ada Okafor (P1): DISAPPEARED, last seen by the office at 09:50",
      "    period 2, 10:00-11:00, Art",
      "    period 3, 13:30-14:30, PE",
      "    office: called 09:30, on her way",
      "    office: in 09:50",
    ]
  })
}

fn add_ben() {
  add_rows("s/pupils.csv", "\nP5,Ben Okafor,Okafor,07700 900101")
  add_rows("s/timetable.csv", "\nP5,A,1,Maths\nP5,A,2,Art\nP5,A,3,PE")
}

test "a call before a pupil's first unexplained lesson doesn't leave them out" with scenarios {
  log = "2027-01-11,08:30,P1,called,,lost bus pass\n2027-01-11,09:00,P2,called,,"
  with_log("", "", ["11 P1 PPP", "11 P2 AAA", "11 P3 PPP", "11 P4 PPP", "11 P5 AAA"], log, () => {
    add_ben()
    expected = """
      Monday 2027-01-11, timetable day A
        6 absence marks: 6 unexplained, 0 likely mistakes, 0 excused, 0 on a trip

      Calls home
        Family Okafor, 07700 900101
          Ben Okafor (P5): not seen all day
            period 1, 09:00-10:00, Maths
            period 2, 10:00-11:00, Art
            period 3, 13:30-14:30, PE
        Left out: 1 family already rung

      """
    expect run_command("report s --uncalled") == CommandResult { stdout: expected }
  })
}

test "a family keeps all of its lines if its last call was too early for one pupil" with scenarios {
  log = "2027-01-11,09:30,P1,called,,\n2027-01-11,09:40,P2,called,,\n2027-01-11,08:30,P2,called,,"
  with_log("", "", ["11 P1 AAA", "11 P2 AAA", "11 P3 PPP", "11 P4 PPP", "11 P5 PAP"], log, () => {
    add_ben()
    expected = """
      Monday 2027-01-11, timetable day A
        7 absence marks: 7 unexplained, 0 likely mistakes, 0 excused, 0 on a trip

      Calls home
        Family Okafor, 07700 900101
          Ada Okafor (P1): not seen all day
            period 1, 09:00-10:00, Maths
            period 2, 10:00-11:00, Art
            period 3, 13:30-14:30, PE
            office: called 09:30
          Ben Okafor (P5): missed lessons, but seen since
            period 2, 10:00-11:00, Art
        Left out: 1 family already rung

      """
    expect run_command("report s --uncalled") == CommandResult { stdout: expected }
  })
}

test "a call has to follow an unexplained lesson, and not just an excused one" with scenarios {
  (time, is_left_out) = each(("09:59", false), ("10:00", true))
  marks = ["11 P1 AAA", "11 P2 PPP", "11 P3 PPP", "11 P4 PPP"]
  with_log(
    "Okafor,Ada,2027-01-11,10:00,0,dentist",
    "",
    marks,
    "2027-01-11,{time},P1,called,,",
    () => {
      expect run_command("report s --uncalled").stdout.contains("Left out") == is_left_out
    },
  )
}

fn with_story(told: Story, scene: fn()) {
  scenarios.run(main, autostart: false, files: [], () => {
    for (path, text) in told.files() { write_file(path, text) }
    scene()
  })
}

fn output_of(command: Str, told: Story) -> Text {
  travel = if told.usual_travel.minutes is some(minutes) { " --travel {minutes}" } else { "" }
  ran = run_command("{command} s{travel}")
  expect ran.exit_code == 0 and ran.stderr == ""
  ran.stdout
}

test "each mark gets the model's outcome, on generated days" (told: Story) with scenarios {
  with_story(told, () => {
    expect mark_lines(output_of("marks", told)) == Model(told).mark_lines()
  })
}

fn without_remarks(call_lines: [Text]) -> List<Text> {
  call_lines
    .filter(line => not line.starts_with("    Sibling"))
    .map(line => if line.starts_with("    ") { copy line.cut('(').0.trim_end() } else { line })
}

fn check_report(told: Story) {
  expected = Model(told)
  var reports = List<Text>()
  for day in Day.all.filter(day => expected.has_marks(day)) {
    printed = output_of("report --date 2027-01-{11 + Int(day)}", told)
    expect without_remarks(section(printed, "Calls home")) == expected.call_lines(day)
    expect section(printed, "Registers to check") == expected.check_lines(day)
    reports.push(printed)
  }

  if reports.size > 0 { expect output_of("report", told) == reports.join("\n") }
}

test "the calls and the registers to check are the model's, on generated days" (told: Story)
    with scenarios {
  with_story(told, () => check_report(told))
}

fn with_monday_marks(rest: Story, child: Child, cells: [Cell; 5]) -> Story {
  var told = rest
  for at, period in Period.all {
    register = Register {
      day: :monday,
      period,
      class: story.class_of(child, :monday, period) else :art,
    }

    told.events[at] = :mark(Entry { register, child, cell: cells[at] })
  }

  told
}

// Generated days seldom have a pupil who's both seen and missed during a trip. Here the child has
// two trips, and a drawn mark for each of Monday's periods.
test "a trip covers a pupil until they're seen, on generated days" (
  child: Child,
  cells: [Cell; 5],
  trips: [Away; 2],
  rest: Story,
) with scenarios {
  var told = with_monday_marks(rest, child, cells)
  for at, trip in trips {
    told.aways[at] = Away { ..trip, child, naming: :trip, day: min(trip.day, 0) }
  }

  with_story(told, () => {
    expect mark_lines(output_of("marks", told)) == Model(told).mark_lines()
    check_report(told)
  })
}

// Generated days seldom give one pupil entries, notes and absences together. Here the child has all
// of the log, two notes or trips, and a drawn mark for each of Monday's periods.
test "the log is followed as the model says, on generated days" (
  child: Child,
  cells: [Cell; 5],
  aways: [Away?; 2],
  rest: Story,
) with scenarios {
  var told = with_monday_marks(rest, child, cells)
  for at, drawn in aways {
    if drawn is some(away) {
      told.aways[at] = Away { ..away, child, day: min(away.day, 0) }
    }
  }

  for at, drawn in rest.log {
    if drawn is some(logged) { told.log[at] = LogRow { ..logged, child, day: :monday } }
  }

  with_story(told, () => {
    expect mark_lines(output_of("marks", told)) == Model(told).mark_lines()
    check_report(told)
  })
}

// Generated days seldom have a pupil who's seen during a long note or trip, and then missed. Here
// the child has two that end on Tuesday or can reach it by travel, and misses Tuesday's lessons.
test "what ends on Monday stays ended on Tuesday, on generated days" (
  child: Child,
  cells: [Cell; 5],
  aways: [Away; 2],
  leaves_at: Period,
  rest: Story,
) with scenarios {
  var told = with_monday_marks(rest, child, cells)
  told.events[5] = :leaves(child, :tuesday, leaves_at, :absent)
  told.aways[0] = Away { ..aways[0], child, day: 0, until: :date(1) }
  told.aways[1] = Away { ..aways[1], child, day: min(aways[1].day, 0), travel: :whole_day }
  if rest.log[0] is some(logged) { told.log[0] = LogRow { ..logged, child, day: :monday } }

  with_story(told, () => {
    expect mark_lines(output_of("marks", told)) == Model(told).mark_lines()
    check_report(told)
  })
}

// Generated days seldom have several families who are both listed and rung. Here three children
// arrive late or leave early on Monday, and the office makes three calls that day.
test "--uncalled leaves out the model's families and nothing else, on generated days" (
  absences: [(Child, Period, Bool); 3],
  calls: [LogRow; 3],
  rest: Story,
) with scenarios {
  var told = rest
  for at, (child, period, is_leaving) in absences {
    told.events[at] = if is_leaving {
      :leaves(child, :monday, period, :absent)
    } else {
      :arrives(child, :monday, period)
    }
  }

  for at, call in calls {
    told.log[at] = LogRow { ..call, day: :monday, happening: :called }
  }

  with_story(told, () => {
    for day in Day.all.filter(day => Model(told).has_marks(day)) {
      command = "report --date 2027-01-{11 + Int(day)}"
      everyone = output_of(command, told)
      uncalled = output_of("{command} --uncalled", told)
      expect section(uncalled, "Calls home")
        == Model(told).uncalled_lines(day, section(everyone, "Calls home"))
      expect uncalled.count("DISAPPEARED") == everyone.count("DISAPPEARED")
      expect other_sections(uncalled) == other_sections(everyone)
    }

    expect output_of("marks --uncalled", told) == output_of("marks", told)
  })
}

// Generated days seldom have three siblings on the list at once.
test "everyone is listed on a day when the whole school leaves" with scenarios {
  (period, cell) = (each(Period.all), each(Cell.absent, Cell.blank))
  var events: [Event?; 10] = [none; 10]
  for at, child in Child.all { events[at] = :leaves(child, :monday, period, cell) }
  register = Register { day: :monday, period: :four, class: :maths }
  events[9] = :mark(Entry { register, child: :eve, cell: :absent })
  told = Story {
    events,
    aways: [none; 4],
    log: [none; 5],
    usual_travel: :blank,
    is_reversed: false,
  }

  with_story(told, () => check_report(told))
}

test "the covered lessons are the model's, on generated days" (told: Story) with scenarios {
  with_story(told, () => {
    printed = output_of("covered", told)
    for (day, title) in [(Day.monday, "Monday"), (:tuesday, "Tuesday")] {
      lines = section(printed, title)
        .map(line => if line.starts_with("  ") { copy line.cut(',').0 } else { line })
      expect lines == Model(told).covered_lines(day)
    }
  })
}
