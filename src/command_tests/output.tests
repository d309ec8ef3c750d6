// What `report` and `marks` print for notes and marks.
import server/scenarios { CommandResult }
import /src/export
import /src/main { run_in }
import /src/small_school { dentist, school_of, usual_bells, usual_timetable }

test "marks gives every mark its outcome" with scenarios {
  school = school_of([:ada], marks: ["11 P1 ALP"], notes: dentist)
  expected = """
    date,period,class,pupil,name,mark,outcome,detail
    2027-01-11,1,Maths,P1,Ada Okafor,absent,excused,note: dentist
    2027-01-11,2,Art,P1,Ada Okafor,late,late_excused,"note: dentist, due back 10:45"
    2027-01-11,3,PE,P1,Ada Okafor,present,present,

    """
  expect run_in(school, "marks s") == CommandResult { stdout: expected }
  expect run_in(school, "marks s --date 2027-01-12") == CommandResult { stdout: export.header }
}

test "the report lists calls, mistakes, excused lessons and lateness" with scenarios {
  school = school_of(
    [:ada, :ben],
    marks: ["11 P1 ALP", "11 P5 LAA"],
    registers: "2027-01-11,3,Drama,P1,absent",
    notes: dentist,
  )
  expected = """
    Monday 2027-01-11, timetable day A
      4 absence marks: 2 unexplained, 1 likely mistake, 1 excused, 0 on a trip

    Calls home
      Family Okafor, 07700 900101
        Ben Okafor (P5): DISAPPEARED, last seen in period 1, 09:00-10:00, Maths
          period 2, 10:00-11:00, Art
          period 3, 13:30-14:30, PE
          Sibling Ada Okafor has a note for this time: dentist

    Likely register mistakes
      period 3, 13:30-14:30, Drama: marked in by another class at the same time
        Ada Okafor (P1)

    Excused
      Ada Okafor (P1)  period 1  note: dentist

    Late
      Ada Okafor (P1)  period 2  note: dentist, due back 10:45
      Ben Okafor (P5)  period 1  not excused

    """
  expect run_in(school, "report s") == CommandResult { stdout: expected }
}

test "a call says what casts doubt on the absence" with scenarios {
  school = school_of(
    [:ada, :ben, :cy],
    marks: ["11 P1 -A", "11 P5 -A", "11 P2 -A"],
    notes: dentist,
    timetable: usual_timetable([:ada, :ben]),
  )
  output = run_in(school, "report s").stdout
  expect output.contains("(only partly covered by note: dentist, due back 10:45; the whole class")
  expect output.contains("Art (the whole class is marked absent; not on the pupil's timetable)")
}

test "a call shows a note that ran out, even for a sibling whom it doesn't name" with scenarios {
  school = school_of(
    [:ada, :cy, :ben],
    marks: ["11 P1 AAA", "11 P2 PPP", "11 P5 APP"],
    notes: "Okafor,Ada,2027-01-11,10:00,,dentist",
  )
  expected = """
    Monday 2027-01-11, timetable day A
      4 absence marks: 3 unexplained, 0 likely mistakes, 1 excused, 0 on a trip

    Calls home
      Family Okafor, 07700 900101
        Ada Okafor (P1): not seen all day
          period 2, 10:00-11:00, Art (only partly covered by note: dentist, due back 10:30)
          period 3, 13:30-14:30, PE
        Ben Okafor (P5): missed lessons, but seen since
          period 1, 09:00-10:00, Maths
          Sibling Ada Okafor has a note for this time: dentist

    Excused
      Ada Okafor (P1)  period 1  note: dentist

    """
  expect run_in(school, "report s --travel 30") == CommandResult { stdout: expected }
}

test "a long period that began earlier doesn't hide a pupil who left during it" with scenarios {
  school = school_of(
    [:ada],
    marks: ["11 P1 -PA"],
    registers: "2027-01-11,am,Form,P1,present",
    bells: "{usual_bells}\nnormal,am,09:00,14:30",
  )
  expect run_in(school, "report s").stdout
    .contains("Ada Okafor (P1): DISAPPEARED, last seen in period 2, 10:00-11:00, Art")
}

test "a parent's words can't control the terminal or run in a spreadsheet" with scenarios {
  notes = "Okafor,Ada,2027-01-11,,,\"ill\u{1b}[2J\n=1+1\""
  school = school_of([:ada], marks: ["11 P1 ALP"], notes: notes)
  expect not run_in(school, "report s").stdout.contains("\u{1b}")
  expect not run_in(school, "marks s").stdout.contains("\n=1+1")
  expect not run_in(school, "marks s").stdout.contains("\u{1b}")
}
