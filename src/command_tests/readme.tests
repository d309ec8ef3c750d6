// README.md's example has to run as it's shown.
import server/scenarios { CommandResult }
import /src/main { run_in }
import /src/school { Files }

const readme: Str = embed "../../README.md"
const sample = embed "../../sample/"

fn sample_file(wanted: Str) -> Text {
  (_, bytes) = sample.first_where(((name, _)) => name == wanted) else panic("it's in sample/")
  bytes.utf8_lossy()
}

test "the report on the sample school is the one in README.md" with scenarios {
  school = Files {
    pupils: sample_file("pupils.csv"),
    bells: sample_file("bells.csv"),
    calendar: sample_file("calendar.csv"),
    timetable: sample_file("timetable.csv"),
    notes: sample_file("notes.csv"),
    trips: sample_file("trips.csv"),
    registers: sample_file("registers.csv"),
  }

  CommandResult { exit_code: 0, stdout, .. } = run_in(school, "report s") else panic("it runs")
  shown = stdout.lines().map(line => if line.is_empty() { "" } else { "    {line}" }).join("\n")
  expect readme.contains("It prints:\n\n{shown}\n\nThe calls")
}
