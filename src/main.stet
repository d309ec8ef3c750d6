// Reads the office's folder of CSV files, and prints what the command asks for.
import cli
import io
import system
import time
import ./calendar { SchoolDay }
import ./cover { Travel }
import ./export
import ./report
import ./review { review_school }
import ./school { Files, School }
import ./sheet { BadSheet }

// Matches parents' absence notes to class registers, and finds what needs a call home.
data Options {
  command: Command,
  date: time.Date?,     // show only this date, written as 2027-01-11
  travel: Travel = 15,  // minutes of travel for a note that gives none
}

type Command =
  | report(folder: cli.File)  // the calls to make, likely register mistakes and excused lessons
  | marks(folder: cli.File)   // every mark and its outcome, as CSV

Options is cli.Cli {
  command as "COMMAND", date as "--date DATE", travel as "--travel MINUTES"
}

data NotSchoolDay { date: time.Date }

fn read_files(folder: Path) -> Files {
  Files {
    pupils: io.read_text("{folder}/pupils.csv"),
    bells: io.read_text("{folder}/bells.csv"),
    calendar: io.read_text("{folder}/calendar.csv"),
    timetable: io.read_text("{folder}/timetable.csv"),
    notes: io.read_text("{folder}/notes.csv"),
    trips: read_if_there("{folder}/trips.csv"),
    registers: io.read_text("{folder}/registers.csv"),
  }
}

fn read_if_there(path: Path) -> Text? {
  text = io.read_text(path) catch io.Error { reason: :missing, .. } { return none }
  text
}

fn chosen_days(school: School, date: time.Date?) -> List<SchoolDay> {
  chosen = date else return school.marked_days()
  [school.calendar.days.get(chosen) else fail NotSchoolDay { date: chosen }]
}

// Prints each day's text, with a blank line between days.
fn print_days(days: [SchoolDay], day_text: fn(SchoolDay) -> Text) {
  io.with_stdout(print => {
    if days.is_empty() { print("{report.no_registers}\n") }
    for at, day in days {
      if at > 0 { print("\n") }
      print(day_text(day))
    }
  })
}

fn run(options: Options) {
  :report(folder) | :marks(folder) = options.command
  loaded = school.parse(read_files(folder.path()), options.travel)
  days = chosen_days(loaded, options.date)
  match options.command {
    :report(_) => print_days(
      days,
      day => report.text(day, loaded.pupil_days(day), loaded.registers.latest_start),
    )
    :marks(_) => io.with_stdout(print => {
      print(export.header)
      for day in days {
        print(export.rows(day.date, review_school(loaded.pupil_days(day))))
      }
    })
  }
}

fn report_problems(sheet: BadSheet) -> u8 {
  for problem in sheet.problems {
    message = "{sheet.file}, line {problem.line}: {problem.message}"
    Log.line("absences: {system.unquoted_line(message)}")
  }

  1
}

fn main() -> u8 {
  options = cli.read<Options>("absences") catch e { return cli.report(e) }
  run(options) catch e {
    return match e {
      BadSheet(sheet) => report_problems(sheet)
      NotSchoolDay(chosen) => io.report(2, "absences: {chosen.date} isn't in calendar.csv")
      io.Error(failure) => io.report(2, "absences: {failure}")
    }
  }

  0
}
