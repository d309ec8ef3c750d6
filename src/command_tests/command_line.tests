// The options, and the exit code for a wrong one.
import server/scenarios { CommandResult }
import /src/main { run_in }
import /src/small_school { dentist, school_of }

test "--travel sets the allowance, and trips.csv is read if it's there" with scenarios {
  school = school_of([:ada], marks: ["11 P1 -A"], notes: dentist)
  expect run_in(school, "marks s --travel 30").stdout.contains("absent,excused")
  expect run_in(school, "marks s --travel 29").stdout.contains("absent,unexplained")

  with_trip = school_of([:ada], marks: ["11 P1 -A"], notes: dentist, trips: "Zoo,P1,2027-01-11,,")
  expect run_in(with_trip, "marks s").stdout.contains("absent,on_trip")
}

test "a wrong command line or a missing file exits with 2" with scenarios {
  school = school_of([:ada], marks: ["11 P1 PPP"])
  expect run_in(school, "{each("marks", "report")} s --date 2027-01-16")
    == CommandResult { exit_code: 2, stderr: "absences: 2027-01-16 isn't in calendar.csv\n" }
  expect run_in(school, "marks t") == CommandResult {
    exit_code: 2,
    stderr: "absences: \"t/pupils.csv\": no such file or folder\n",
  }

  expect run_in(school, "marks s --travel 1441").exit_code == 2
}

test "a day without marks isn't reported as a day without absences" with scenarios {
  school = school_of([:ada], notes: dentist)
  expect run_in(school, "report s") == CommandResult { stdout: "No registers have been taken.\n" }
  expect run_in(school, "report s --date 2027-01-11").stdout
    .contains("No registers have been taken.")
}

test "--uncalled is in the help, and takes no value" with scenarios {
  school = school_of([:ada], marks: ["11 P1 PPP"])
  expect run_in(school, "--help").stdout.contains("\n  --uncalled  ")
  expect run_in(school, "report s --uncalled=yes").exit_code == 2
}
