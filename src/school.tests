// Checks the rules in NOTES.md from the files' text to the printed text, on generated days. The
// model counts minute by minute, and calls nothing of the program's.
import csv
import ./export
import ./report
import ./small_school { bells_csv, calendar_csv, pupils_csv, refusal }

// Quarter hours from 08:30 to 12:30, which often fall on a bell.
type Quarter = Int where 34 <= it <= 50
type Cell = present | late | absent | blank

table Who | family: Str | children: Str | ids: Str {
  ada     | "Okafor"    | "Ada"         | "P1"
  ben     | "Okafor"    | "Ben"         | "P2"
  both    | "Okafor"    | "all"         | "P1;P2"
  cy      | "Lee"       | "all"         | "P3"
}

table Allowance | cell: Str | minutes: Int {
  zero          | "0"       | 0
  short         | "14"      | 14
  usual         | "15"      | 15
  long          | "20"      | 20
}

data Away { who: Who, is_trip: Bool, is_next_day: Bool, ends: [Quarter; 2], travel: Allowance }

const periods = [(540, 600), (600, 660), (680, 740)]
const names = ["Ada Okafor", "Ben Okafor", "Cy Lee"]

fn Away.start(self) -> Int { min(@ends[0], @ends[1]) * 15 }

fn Away.end(self) -> Int { max(@ends[0], @ends[1]) * 15 + 15 }

fn clock(minute: Int) -> Text { "{minute / 60}:{(minute % 60).zero_pad(2)}" }

fn files_of(grid: [[Cell; 3]; 3], aways: [Away]) -> Files {
  var timetable = "pupil,day,period,class\nP1,B,1,Art\n"
  var registers = "date,period,class,pupil,mark\n"
  for pupil, cells in grid {
    for period, cell in cells {
      timetable.add("P{pupil + 1},A,{period + 1},Maths\n")
      word = if cell is :blank { "" } else { cell.name }
      registers.add("2027-01-11,{period + 1},Maths,P{pupil + 1},{word}\n")
    }
  }

  var notes = "family,children,from,until,travel,reason\n"
  var trips = "trip,pupils,from,until,travel\n"
  for away in aways {
    date = if away.is_next_day { "2027-01-12" } else { "2027-01-11" }
    times = "{date} {clock(away.start())},{clock(away.end())},{away.travel.cell}"
    if away.is_trip {
      trips.add("Zoo,{away.who.ids},{times}\n")
    } else {
      notes.add("{away.who.family},{away.who.children},{times},dentist\n")
    }
  }

  Files {
    pupils: pupils_csv,
    bells: bells_csv,
    calendar: calendar_csv,
    timetable,
    notes,
    trips,
    registers,
  }
}

fn is_seen_during(away: Away, cells: [Cell; 3], minute: Int) -> Bool {
  [0, 1, 2].any(period => {
    (start, end) = periods[period]
    cells[period] is :present | :late and away.start() <= start <= minute and end <= away.end()
  })
}

fn model_covers(aways: [Away], pupil: Int, cells: [Cell; 3], period: Int) -> Bool {
  own = aways.filter(away => not away.is_next_day and away.who.ids.contains("P{pupil + 1}"))
  for minute in periods[period].0..periods[period].1 {
    if not own.any(
      away => away.start() - away.travel.minutes <= minute < away.end() + away.travel.minutes
        and not is_seen_during(away, cells, minute)
    ) {
      return false
    }
  }

  true
}

fn check_rules(grid: [[Cell; 3]; 3], aways: [Away]) {
  loaded = parse(files_of(grid, aways), 15)
  [day] = loaded.marked_days() else {
    expect grid.all(cells => cells.all(cell => cell is :blank))
    return
  }

  days = loaded.pupil_days(day)
  rows = csv.rows(export.rows(day.date, review_school(days)), ',')
  printed = report.text(day, days, loaded.registers.latest_start, only_uncalled: false)
  expect rows.size == grid.sum(cells => cells.count(cell => cell is not :blank))
  for pupil, cells in grid {
    var is_unexplained = false, has_disappeared = false
    for period, cell in cells {
      if cell is :blank { continue }
      [row] = rows.filter(row => row[3] == "P{pupil + 1}" and row[1] == "{period + 1}")
        else panic("a mark has exactly one row")
      outcome = row[6]
      expect row[5] == cell.name
      if cell is :present {
        expect outcome == "present"
      } else if cell is :late {
        expect outcome is "late" | "late_excused"
      } else if model_covers(aways.filter(away => not away.is_trip), pupil, cells, period) {
        expect outcome == "excused"
      } else if model_covers(aways, pupil, cells, period) {
        expect outcome == "on_trip"
      } else if cells[period..].any(later => later is :present | :late) {
        expect outcome is "unexplained" | "likely_mistake"
      } else {
        expect outcome == "unexplained"
        has_disappeared = cells.any(earlier => earlier is :present | :late)
      }

      if outcome == "unexplained" { is_unexplained = true }
    }

    call = "\n    {names[pupil]} (P{pupil + 1}): "
    expect printed.contains(call) == is_unexplained
    expect printed.contains("{call}DISAPPEARED") == has_disappeared
  }
}

test "the rules hold from the files to the output" (grid: [[Cell; 3]; 3], aways: [Away?; 4]) {
  check_rules(grid, aways.filter_map(away => away))
}

test "the rules hold for every way to mark one pupil of a class that's absent in period 2" {
  others: [Cell; 3] = [:present, :absent, :present]
  ends: [Quarter; 2] = [40, each(41, 42, 43)]
  note = Away {
    who: each(:ada, :ben),
    is_trip: false,
    is_next_day: false,
    ends,
    travel: each(:short, :usual),
  }

  check_rules([[each(Cell.all), each(Cell.all), each(Cell.all)], others, others], [note])
}

// Each cell that can hold a time, in a row that's valid for any time from 00:01 to 23:58.
fn files_with_time(time: Str) -> List<Files> {
  files = files_of([[:present; 3]; 3], [])
  var all = ["early,1,{time},23:59", "early,1,00:00,{time}"].map(row => Files {
    ..files,
    bells: "{bells_csv}\n{row}",
  })

  for period in ["2027-01-11 {time},", "2027-01-11,{time}", "2027-01-11,2027-01-12  {time}"] {
    all.push(Files { ..files, notes: "{files.notes}Lee,Cy,{period},,ill" })
    all.push(Files { ..files, trips: "trip,pupils,from,until\nZoo,P3,{period}" })
  }

  for entry in ["{time},in,", "00:00,out,{time}"] {
    all.push(Files { ..files, office: "date,pupil,time,event,until\n2027-01-11,P3,{entry}" })
  }

  all
}

test "a time is refused, with both readings, just if it could be the afternoon or the night" {
  (hour, digits, minutes) = (each(0..24), each(1, 2), each("01", "58"))
  for files in files_with_time("{hour.zero_pad(digits)}:{minutes}") {
    message = refusal(() => { _ = parse(files, 15) })
    if digits == 1 and 1 <= hour <= 6 {
      expect message.contains("0{hour}:{minutes}") and message.contains("{hour + 12}:{minutes}")
    } else {
      expect message == ""
    }
  }
}
