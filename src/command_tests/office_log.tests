// What the office's entries account for, and how they're printed.
import server/scenarios { CommandResult }
import /src/main { run_in }
import /src/printed { section }
import /src/school { Files }
import /src/small_school { school_of }

test "pupils whom the office has logged get no call" with scenarios {
  office = """
    2027-01-11,09:20,P1,in,,
    2027-01-11,11:30,P2,Home,,sick
    2027-01-11,10:00,P3,elsewhere,10:30,violin
    """
  school = school_of(
    [:ada, :cy, :di, :eli],
    marks: ["11 P1 APP", "11 P2 PPA", "11 P3 PAP", "11 P4 PPP"],
    office: office,
  )
  expected = """
    Monday 2027-01-11, timetable day A
      3 absence marks: 0 unexplained, 0 likely mistakes, 0 excused, 0 on a trip, 3 logged

    Calls home
      None.

    Logged by the office
      Ada Okafor (P1)  period 1  office: in 09:20
      Cy Lee (P2)      period 3  office: home 11:30, sick
      Di Park (P3)     period 2  office: elsewhere 10:00-10:30, violin

    """
  expect run_in(school, "report s") == CommandResult { stdout: expected }
}

test "marks gives a logged absence its entry, and then any note" with scenarios {
  notes = "Novak,Eli,2027-01-11 09:00,10:00,,dentist"
  office = """
    2027-01-11,09:30,P1,home,,sick
    2027-01-11,10:00,P2,in,,
    2027-01-11,09:55,P3,out,14:00,hospital
    2027-01-11,10:30,P4,in,,
    """
  school = school_of(
    [:ada, :cy, :di, :eli],
    marks: ["11 P1 PPA", "11 P2 AAP", "11 P3 PAA", "11 P4 AAP"],
    notes: notes,
    office: office,
  )
  expected = """
    date,period,class,pupil,name,mark,outcome,detail
    2027-01-11,1,Maths,P1,Ada Okafor,present,present,
    2027-01-11,2,Art,P1,Ada Okafor,present,present,
    2027-01-11,3,PE,P1,Ada Okafor,absent,unexplained,
    2027-01-11,1,Maths,P2,Cy Lee,absent,unexplained,
    2027-01-11,2,Art,P2,Cy Lee,absent,logged,office: in 10:00
    2027-01-11,3,PE,P2,Cy Lee,present,present,
    2027-01-11,1,Maths,P3,Di Park,present,present,
    2027-01-11,2,Art,P3,Di Park,absent,logged,"office: out 09:55-14:00, hospital"
    2027-01-11,3,PE,P3,Di Park,absent,unexplained,
    2027-01-11,1,Maths,P4,Eli Novak,absent,excused,note: dentist
    2027-01-11,2,Art,P4,Eli Novak,absent,logged,"office: in 10:30; note: dentist, due back 10:15"
    2027-01-11,3,PE,P4,Eli Novak,present,present,

    """
  expect run_in(school, "marks s") == CommandResult { stdout: expected }
}

test "an entry stands until the next sighting, and only on its date" with scenarios {
  office = """
    pupil,date,time,event,until
    P1,2027-01-11,10:00,home,
    P2,2027-01-11,11:30,out,15:00
    P2,2027-01-11,11:30,in,
    P3,2027-01-11,09:30,elsewhere,15:00
    P3,2027-01-11,09:50,in,
    """
  marks = [
    "11 P1 PPA", "11 P2 PPA", "11 P3 PAP", "11 P4 PPP", "12 P1 A", "12 P2 P", "12 P3 P", "12 P4 P",
  ]
  school = Files { ..school_of([:ada, :cy, :di, :eli], marks: marks), office }
  expected = """
    date,period,class,pupil,name,mark,outcome,detail
    2027-01-11,1,Maths,P1,Ada Okafor,present,present,
    2027-01-11,2,Art,P1,Ada Okafor,present,present,
    2027-01-11,3,PE,P1,Ada Okafor,absent,logged,office: home 10:00
    2027-01-11,1,Maths,P2,Cy Lee,present,present,
    2027-01-11,2,Art,P2,Cy Lee,present,present,
    2027-01-11,3,PE,P2,Cy Lee,absent,unexplained,
    2027-01-11,1,Maths,P3,Di Park,present,present,
    2027-01-11,2,Art,P3,Di Park,absent,unexplained,
    2027-01-11,3,PE,P3,Di Park,present,present,
    2027-01-11,1,Maths,P4,Eli Novak,present,present,
    2027-01-11,2,Art,P4,Eli Novak,present,present,
    2027-01-11,3,PE,P4,Eli Novak,present,present,
    2027-01-12,1,Maths,P1,Ada Okafor,absent,unexplained,
    2027-01-12,1,Maths,P2,Cy Lee,present,present,
    2027-01-12,1,Maths,P3,Di Park,present,present,
    2027-01-12,1,Maths,P4,Eli Novak,present,present,

    """
  expect run_in(school, "marks s") == CommandResult { stdout: expected }
}

test "a pupil who's due back during a lesson gets a call, unless they sign in during it"
    with scenarios {
  office =
    "2027-01-11,09:50,P1,out,10:30,\n2027-01-11,09:50,P2,out,10:30,\n2027-01-11,10:35,P2,in,,"
  school = school_of(
    [:ada, :cy, :di, :eli],
    marks: ["11 P1 PAP", "11 P2 PAP", "11 P3 PPP", "11 P4 PPP"],
    office: office,
  )
  expect section(run_in(school, "report s").stdout, "Calls home") == [
    "Family Okafor, 07700 900101",
    "  Ada Okafor (P1): missed lessons, but seen since",
    "    period 2, 10:00-11:00, Art",
    "    office: out 09:50-10:30",
  ]
}

test "failing to sign back in doesn't by itself lead to a call" with scenarios {
  office = "2027-01-11,13:35,P1,out,13:50,"
  marks = ["11 P1 PP{each("P", "A")}", "11 P2 PPP", "11 P3 PPP", "11 P4 PPP"]
  school = school_of([:ada, :cy, :di, :eli], marks: marks, office: office)
  expect section(run_in(school, "report s").stdout, "Calls home") == ["None."]
}

test "an entry excuses lateness if it stands as the lesson starts" with scenarios {
  office = """
    2027-01-11,10:00,P1,elsewhere,10:20,violin
    2027-01-11,09:10,P2,in,,
    2027-01-11,10:40,P3,home,,sick
    2027-01-11,10:05,P3,elsewhere,11:00,sick bay
    2027-01-11,12:00,P4,in,,
    """
  school = school_of(
    [:ada, :cy, :di, :eli],
    marks: ["11 P1 PLP", "11 P2 LPP", "11 P3 PA", "11 P4 PP"],
    office: office,
  )
  expected = """
    Monday 2027-01-11, timetable day A
      1 absence mark: 0 unexplained, 0 likely mistakes, 0 excused, 0 on a trip, 1 logged

    Calls home
      None.

    Registers to check
      period 3, 13:30-14:30, PE: no mark was given
        Eli Novak (P4), last seen by the office at 12:00

    Logged by the office
      Di Park (P3)  period 2  office: home 10:40, sick

    Late
      Ada Okafor (P1)  period 2  office: elsewhere 10:00-10:20, violin
      Cy Lee (P2)      period 1  not excused

    """
  expect run_in(school, "report s") == CommandResult { stdout: expected }
}

test "lateness is put down to a note before an entry, and a note that starts later is named"
    with scenarios {
  notes = "Okafor,Ada,2027-01-11,10:15,0,dentist\nLee,Cy,2027-01-11 10:45,,0,funeral"
  office = """
    2027-01-11,09:50,P1,out,10:15,
    2027-01-11,10:00,P2,elsewhere,10:20,violin
    2027-01-11,09:50,P2,out,10:15,
    2027-01-11,09:50,P3,out,10:15,
    2027-01-11,09:59,P3,in,,
    """
  school = school_of(
    [:ada, :cy, :di, :eli],
    marks: ["11 P1 AL", "11 P2 PL", "11 P3 PL"],
    notes: notes,
    office: office,
  )
  expect section(run_in(school, "report s").stdout, "Late") == [
    "Ada Okafor (P1)  period 2  note: dentist, due back 10:15",
    "Cy Lee (P2)      period 2  office: elsewhere 10:00-10:20, violin; note: funeral, from 10:45",
    "Di Park (P3)     period 2  not excused",
  ]
}

test "a pupil who vanishes after the office saw them has disappeared" with scenarios {
  office = """
    2027-01-11,13:45,P1,called,,left a message
    2027-01-11,9:20,P1,in,,
    2027-01-11,10:15,P1,called,,no answer
    2027-01-11,09:50,P2,out,12:00,dentist
    2027-01-11,09:30,P3,called,,
    """
  school = school_of(
    [:ada, :cy, :di, :eli],
    marks: ["11 P1 AAA", "11 P2 PAA", "11 P3 AAA", "11 P4 PPP"],
    office: office,
  )
  expected = """
    Monday 2027-01-11, timetable day A
      8 absence marks: 6 unexplained, 0 likely mistakes, 0 excused, 0 on a trip, 2 logged

    Calls home
      Family Okafor, 07700 900101
        Ada Okafor (P1): DISAPPEARED, last seen by the office at 09:20
          period 2, 10:00-11:00, Art
          period 3, 13:30-14:30, PE
          office: in 09:20
          office: called 10:15, no answer
          office: called 13:45, left a message
      Family Lee, 07700 900102
        Cy Lee (P2): DISAPPEARED, last seen by the office at 09:50
          period 3, 13:30-14:30, PE
          office: out 09:50-12:00, dentist
      Family Park, 07700 900103
        Di Park (P3): not seen all day
          period 1, 09:00-10:00, Maths
          period 2, 10:00-11:00, Art
          period 3, 13:30-14:30, PE
          office: called 09:30

    Logged by the office
      Ada Okafor (P1)  period 1  office: in 09:20
      Cy Lee (P2)      period 2  office: out 09:50-12:00, dentist

    """
  expect run_in(school, "report s") == CommandResult { stdout: expected }
}

test "a pupil was last seen by the office, unless a lesson started later" with scenarios {
  office = "2027-01-11,10:00,P1,in,,\n2027-01-11,09:59,P2,in,,\n2027-01-11,12:00,P2,called,,"
  school = school_of(
    [:ada, :cy, :di, :eli],
    marks: ["11 P1 PPA", "11 P2 PPA", "11 P3 PPP", "11 P4 PPP"],
    office: office,
  )
  printed = run_in(school, "report s").stdout
  expect printed.contains("(P1): DISAPPEARED, last seen by the office at 10:00\n")
  expect printed.contains("(P2): DISAPPEARED, last seen in period 2, 10:00-11:00, Art\n")
}

test "a call ends with the pupil's entries, and ringing the family does nothing else"
    with scenarios {
  office = """
    2027-01-11,13:45,P1,called,,"left a\nmessage"
    2027-01-11,09:30,P1,called,,
    2027-01-12,09:30,P1,called,,
    2027-01-11,09:30,P2,called,,
    """
  school = school_of(
    [:ada, :cy, :di, :eli],
    marks: ["11 P1 AAA", "11 P2 PPP", "11 P3 PPP", "11 P4 PPP"],
    office: office,
  )
  expect section(run_in(school, "report s").stdout, "Calls home") == [
    "Family Okafor, 07700 900101",
    "  Ada Okafor (P1): not seen all day",
    "    period 1, 09:00-10:00, Maths",
    "    period 2, 10:00-11:00, Art",
    "    period 3, 13:30-14:30, PE",
    "    office: called 09:30",
    "    office: called 13:45, left a\u{fffd}message",  // A reason can't start a line.
  ]
}
