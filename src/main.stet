// Reads the office's folder of CSV files, and prints what the command asks for.
import cli
import io
import system
import time
import ./calendar { SchoolDay }
import ./cover { Travel }
import ./covered
import ./export
import ./report
import ./review { review_school }
import ./school { Files, School }
import ./sheet { BadSheet }

// Matches parents' absence notes to class registers, and finds what needs a call home.
data Options {
  command: Command,
  date: time.Date?,     // show only this date, written as 2027-01-11
  travel: Travel = 15,  // minutes of travel for a note that gives none
  uncalled: Bool,       // leave out families already rung, unless a pupil has disappeared
}

type Command =
  | report(folder: cli.File)   // the calls to make, likely register mistakes and excused lessons
  | marks(folder: cli.File)    // every mark and its outcome, as CSV
  | covered(folder: cli.File)  // the lessons that notes and trips cover

Options is cli.Cli {
  command as "COMMAND", date as "--date DATE", travel as "--travel MINUTES"
}

data NotSchoolDay { date: time.Date }

fn read_files(folder: Path) -> Files {
  Files {
    pupils: io.read_text("{folder}/pupils.csv"),
    bells: io.read_text("{folder}/bells.csv"),
    calendar: io.read_text("{folder}/calendar.csv"),
    timetable: io.read_text("{folder}/timetable.csv"),
    notes: io.read_text("{folder}/notes.csv"),
    trips: read_if_there("{folder}/trips.csv"),
    registers: io.read_text("{folder}/registers.csv"),
    office: read_if_there("{folder}/office.csv"),
  }
}

fn read_if_there(path: Path) -> Text? {
  text = io.read_text(path) catch io.Error { reason: :missing, .. } { return none }
  text
}

// `covered` needs no registers, so it also shows the days to come.
fn chosen_days(school: School, options: Options) -> List<SchoolDay> {
  if options.date is some(date) {
    return [school.calendar.days.get(date) else fail NotSchoolDay { date }]
  }

  match options.command {
    :report(_) | :marks(_) => school.marked_days()
    :covered(_) => school.calendar.days.values().sorted_by(day => day.date)
  }
}

// Prints each day's text, with a blank line between days.
fn print_days(days: [SchoolDay], day_text: fn(SchoolDay) -> Text) {
  io.with_stdout(print => {
    for at, day in days {
      if at > 0 { print("\n") }
      print(day_text(day))
    }
  })
}

fn run(options: Options) {
  :report(folder) | :marks(folder) | :covered(folder) = options.command
  loaded = school.parse(read_files(folder.path()), options.travel)
  days = chosen_days(loaded, options)
  latest_start = loaded.registers.latest_start
  match options.command {
    :report(_) if days.is_empty() => Console.print(report.no_registers)
    :report(_) => print_days(days, day => {
      report.text(day, loaded.pupil_days(day), latest_start, options.uncalled)
    })
    :covered(_) => print_days(days, day => covered.text(day, loaded.pupil_days(day)))
    :marks(_) => io.with_stdout(print => {
      print(export.header)
      for day in days {
        print(export.rows(day.date, review_school(loaded.pupil_days(day))))
      }
    })
  }
}

fn report_problems(sheet: BadSheet) -> u8 {
  for problem in sheet.problems {
    message = "{sheet.file}, line {problem.line}: {problem.message}"
    Log.line("absences: {system.unquoted_line(message)}")
  }

  1
}

fn main() -> u8 {
  options = cli.read<Options>("absences") catch e { return cli.report(e) }
  run(options) catch e {
    return match e {
      BadSheet(sheet) => report_problems(sheet)
      NotSchoolDay(chosen) => io.report(2, "absences: {chosen.date} isn't in calendar.csv")
      io.Error(failure) => io.report(2, "absences: {failure}")
    }
  }

  0
}
