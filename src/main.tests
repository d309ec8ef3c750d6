// These tests run the real main on a simulated machine, with the small school in the folder "s".
import server/scenarios { CommandResult, run_command, write_file }
import ./small_school { bells_csv, calendar_csv, pupils_csv }

const timetable_csv = """
  pupil,day,period,class
  P1,A,1,Maths
  P1,A,2,Art
  P1,A,3,PE
  P1,B,1,Art
  P2,A,1,Maths
  P2,A,2,Art
  P2,A,3,PE
  """

const dentist = "Okafor,Ada,2027-01-11,10:30,,dentist"

const three_marks = """
  2027-01-11,1,Maths,P1,absent
  2027-01-11,2,Art,P1,late
  2027-01-11,3,PE,P1,present
  """

fn with_school(notes: Str, registers: Str, scene: fn()) {
  scenarios.run(
    main,
    autostart: false,
    files: [
      ("s/pupils.csv", pupils_csv),
      ("s/bells.csv", bells_csv),
      ("s/calendar.csv", calendar_csv),
      ("s/timetable.csv", timetable_csv),
      ("s/notes.csv", "family,children,from,until,travel,reason\n{notes}"),
      ("s/registers.csv", "date,period,class,pupil,mark\n{registers}"),
    ],
    scene,
  )
}

test "marks gives every mark its outcome" with scenarios {
  with_school(dentist, three_marks, () => {
    expected = """
      date,period,class,pupil,name,mark,outcome,detail
      2027-01-11,1,Maths,P1,Ada Okafor,absent,excused,note: dentist
      2027-01-11,2,Art,P1,Ada Okafor,late,late_excused,"note: dentist, due back 10:45"
      2027-01-11,3,PE,P1,Ada Okafor,present,present,

      """
    expect run_command("marks s") == CommandResult { stdout: expected }
    expect run_command("marks s --date 2027-01-12") == CommandResult { stdout: export.header }
  })
}

test "--travel sets the allowance, and trips.csv is read if it's there" with scenarios {
  with_school(dentist, "2027-01-11,2,Art,P1,absent", () => {
    expect run_command("marks s --travel 30").stdout.contains("absent,excused")
    expect run_command("marks s --travel 29").stdout.contains("absent,unexplained")
    write_file("s/trips.csv", "trip,pupils,from,until\nZoo,P1,2027-01-11,")
    expect run_command("marks s").stdout.contains("absent,on_trip")
  })
}

test "bad rows are listed, and nothing else is printed" with scenarios {
  with_school("Okafor,Al,2027-01-11,,,\nPark,all,2027-01-11,,,", three_marks, () => {
    expected = """
      absences: notes.csv, line 2: this family has no child called Al
      absences: notes.csv, line 3: there's no family Park in pupils.csv

      """
    expect run_command("marks s") == CommandResult { exit_code: 1, stderr: expected }
  })
}

test "a wrong command line or a missing file exits with 2" with scenarios {
  with_school(dentist, three_marks, () => {
    expect run_command("marks s --date 2027-01-16")
      == CommandResult { exit_code: 2, stderr: "absences: 2027-01-16 isn't in calendar.csv\n" }
    expect run_command("marks t") == CommandResult {
      exit_code: 2,
      stderr: "absences: \"t/pupils.csv\": no such file or folder\n",
    }

    expect run_command("marks s --travel 1441").exit_code == 2
  })
}
