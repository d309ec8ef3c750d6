// Gaps in the registers, and marks that a note or a trip contradicts.
import server/scenarios { CommandResult }
import /src/main { run_in }
import /src/printed { section }
import /src/small_school { dentist, school_of, usual_timetable }

test "the report shows registers with gaps, and present marks that a note contradicts"
    with scenarios {
  school = school_of(
    [:ada, :ben],
    marks: ["11 P1 P-P", "11 P5 P"],
    registers: "2027-01-11,3,PE,P5,",
    notes: dentist,
  )
  expected = """
    Monday 2027-01-11, timetable day A
      0 absence marks: 0 unexplained, 0 likely mistakes, 0 excused, 0 on a trip

    Calls home
      None.

    Registers to check
      period 1, 09:00-10:00, Maths: marked present, despite note: dentist
        Ada Okafor (P1)
      period 2, 10:00-11:00, Art: the register hasn't been taken
      period 3, 13:30-14:30, PE: no mark was given
        Ben Okafor (P5), last seen in period 1, 09:00-10:00, Maths

    """
  expect run_in(school, "report s") == CommandResult { stdout: expected }
}

test "a pupil who's left blank is listed, even if the timetable doesn't have them" with scenarios {
  school = school_of(
    [:ada, :ben, :cy],
    marks: ["11 P1 PPP", "11 P5 PPP", "11 P2 P"],
    registers: "2027-01-11,2,Art,P2,",
    timetable: usual_timetable([:ada, :ben]),
  )
  expect section(run_in(school, "report s").stdout, "Registers to check") == [
    "period 2, 10:00-11:00, Art: no mark was given",
    "  Cy Lee (P2), last seen in period 1, 09:00-10:00, Maths",
  ]
}

test "a pupil is named when their one-to-one lesson is left blank" with scenarios {
  school = school_of(
    [:ada, :cy],
    marks: ["11 P1 -PP", "11 P2 -P"],
    registers: "2027-01-11,3,Violin,P2,",
    timetable: "P1,A,2,Art\nP1,A,3,PE\nP2,A,2,Art\nP2,A,3,Violin",
  )
  expect section(run_in(school, "report s").stdout, "Registers to check") == [
    "period 3, 13:30-14:30, Violin: the register hasn't been taken",
    "  Cy Lee (P2), last seen in period 2, 10:00-11:00, Art",
  ]
}

test "a pupil who comes in late while their trip is away is queried" with scenarios {
  school = school_of([:ada, :ben], marks: ["11 P1 LAA"], trips: "Zoo,P1;P5,2027-01-11 08:30,15:00,")
  expect section(run_in(school, "report s").stdout, "Registers to check")
    == ["period 1, 09:00-10:00, Maths: marked late, despite trip: Zoo", "  Ada Okafor (P1)"]
}
