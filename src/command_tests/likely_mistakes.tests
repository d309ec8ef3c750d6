// Absence marks that are put down to a teacher's slip, and those that aren't.
import server/scenarios { CommandResult }
import /src/main { run_in }
import /src/small_school { school_of, usual_timetable }

test "a mistaken register spares the class a call, but not the pupil who left" with scenarios {
  school = school_of([:ada, :cy, :di], marks: ["11 P1 PAP", "11 P2 PAP", "11 P3 PAA"])
  expected = """
    Monday 2027-01-11, timetable day A
      4 absence marks: 2 unexplained, 2 likely mistakes, 0 excused, 0 on a trip

    Calls home
      Family Park, 07700 900103
        Di Park (P3): DISAPPEARED, last seen in period 1, 09:00-10:00, Maths
          period 2, 10:00-11:00, Art (the whole class is marked absent)
          period 3, 13:30-14:30, PE

    Likely register mistakes
      period 2, 10:00-11:00, Art: the whole class is marked absent, but attended either side
        Ada Okafor (P1)
        Cy Lee (P2)

    """
  expect run_in(school, "report s") == CommandResult { stdout: expected }
}

test "marks gives the grounds for each likely mistake" with scenarios {
  school = school_of(
    [:ada, :cy, :di],
    marks: ["11 P1 APP", "11 P2 PAP", "11 P3 PAP"],
    registers: "2027-01-11,2,Violin,P2,P",
    notes: "Okafor,Ada,2027-01-11,09:30,,dentist",
    timetable: "{usual_timetable([:ada, :cy])}\nP3,A,1,Maths\nP3,A,3,PE",
  )
  expected = """
    date,period,class,pupil,name,mark,outcome,detail
    2027-01-11,1,Maths,P1,Ada Okafor,absent,likely_mistake,"due back during this lesson and attended the next, so probably late; note: dentist, due back 09:45"
    2027-01-11,2,Art,P1,Ada Okafor,present,present,
    2027-01-11,3,PE,P1,Ada Okafor,present,present,
    2027-01-11,1,Maths,P2,Cy Lee,present,present,
    2027-01-11,2,Art,P2,Cy Lee,absent,likely_mistake,marked in by another class at the same time
    2027-01-11,2,Violin,P2,Cy Lee,present,present,
    2027-01-11,3,PE,P2,Cy Lee,present,present,
    2027-01-11,1,Maths,P3,Di Park,present,present,
    2027-01-11,2,Art,P3,Di Park,absent,likely_mistake,has no lesson on the timetable at this time
    2027-01-11,3,PE,P3,Di Park,present,present,

    """
  expect run_in(school, "marks s") == CommandResult { stdout: expected }
}

test "two truants aren't the whole class when the rest are on another register" with scenarios {
  (truants, rest) = each(("Art", "Library"), ("art", "Art"))
  registers = """
    2027-01-11,2,{truants},P1,absent
    2027-01-11,2,{truants},P5,absent
    2027-01-11,2,{rest},P2,present
    2027-01-11,2,{rest},P3,present
    """
  school = school_of(
    [:ada, :ben, :cy, :di],
    marks: ["11 P1 P-P", "11 P5 P-P"],
    registers: registers,
    timetable: "{usual_timetable([:ada, :ben])}\nP2,A,2,Art\nP3,A,2,Art",
  )
  printed = run_in(school, "report s").stdout
  expect printed.contains("Ada Okafor (P1): missed lessons, but seen since")
  expect printed.contains("Ben Okafor (P5): missed lessons, but seen since")
  expect not printed.contains("the whole class")
}

test "a pupil who's left off the next register didn't attend the next lesson" with scenarios {
  school = school_of(
    [:ada, :ben],
    marks: ["11 P1 A-P", "11 P5 PPP"],
    notes: "Okafor,Ada,2027-01-11,09:00,,dentist",
  )
  printed = run_in(school, "report s").stdout
  expect printed.contains("Ada Okafor (P1): missed lessons, but seen since")
  expect not printed.contains("attended the next")
}
