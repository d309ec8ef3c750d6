// A pupil who's marked in at school during a trip has missed it.
import server/scenarios { CommandResult }
import /src/main { run_in }
import /src/printed { section }
import /src/small_school { school_of, zoo }

test "a pupil who misses the coach, and then leaves, has disappeared" with scenarios {
  school = school_of([:ada, :cy, :di], marks: ["11 P1 LAA", "11 P2 PPP", "11 P3 AAA"], trips: zoo)
  expected = """
    Monday 2027-01-11, timetable day A
      5 absence marks: 2 unexplained, 0 likely mistakes, 0 excused, 3 on a trip

    Calls home
      Family Okafor, 07700 900101
        Ada Okafor (P1): DISAPPEARED, last seen in period 1, 09:00-10:00, Maths
          period 2, 10:00-11:00, Art
          period 3, 13:30-14:30, PE
          On the list for Zoo, but marked in at school during it

    Registers to check
      period 1, 09:00-10:00, Maths: marked late, despite trip: Zoo
        Ada Okafor (P1)

    Excused
      Di Park (P3)  periods 1, 2, 3  trip: Zoo

    Late
      Ada Okafor (P1)  period 1  not excused

    """
  expect run_in(school, "report s") == CommandResult { stdout: expected }
}

test "a trip covers a pupil before they're seen, and not on its later dates" with scenarios {
  marks = ["11 P1 APA", "11 P2 PPP", "11 P3 PAA", "12 P1 A", "12 P2 P", "12 P3 A"]
  notes = "Park,Di,2027-01-11 13:30,14:30,,dentist"
  school = school_of(
    [:ada, :cy, :di],
    marks: marks,
    notes: notes,
    trips: "Camp,P1;P3,2027-01-11,2027-01-12,",
  )
  expected = """
    date,period,class,pupil,name,mark,outcome,detail
    2027-01-11,1,Maths,P1,Ada Okafor,absent,on_trip,trip: Camp
    2027-01-11,2,Art,P1,Ada Okafor,present,present,
    2027-01-11,3,PE,P1,Ada Okafor,absent,unexplained,
    2027-01-11,1,Maths,P2,Cy Lee,present,present,
    2027-01-11,2,Art,P2,Cy Lee,present,present,
    2027-01-11,3,PE,P2,Cy Lee,present,present,
    2027-01-11,1,Maths,P3,Di Park,present,present,
    2027-01-11,2,Art,P3,Di Park,absent,unexplained,
    2027-01-11,3,PE,P3,Di Park,absent,excused,note: dentist
    2027-01-12,1,Maths,P1,Ada Okafor,absent,unexplained,
    2027-01-12,1,Maths,P2,Cy Lee,present,present,
    2027-01-12,1,Maths,P3,Di Park,absent,unexplained,

    """
  expect run_in(school, "marks s") == CommandResult { stdout: expected }
}

test "a pupil who's seen during their trip needs marks, and each is queried" with scenarios {
  school = school_of([:ada, :cy, :di], marks: ["11 P1 P-P", "11 P2 PPP"], trips: zoo)
  expected = """
    Monday 2027-01-11, timetable day A
      0 absence marks: 0 unexplained, 0 likely mistakes, 0 excused, 0 on a trip

    Calls home
      None.

    Registers to check
      period 1, 09:00-10:00, Maths: marked present, despite trip: Zoo
        Ada Okafor (P1)
      period 2, 10:00-11:00, Art: no mark was given
        Ada Okafor (P1)
      period 3, 13:30-14:30, PE: marked present, despite trip: Zoo
        Ada Okafor (P1)

    """
  expect run_in(school, "report s") == CommandResult { stdout: expected }
}

test "a trip covers a pupil who's registered before it leaves" with scenarios {
  marks = ["11 P1 PAA", "11 P2 PPP", "11 P3 PPP"]
  school = school_of([:ada, :cy, :di], marks: marks, trips: "Zoo,P1,2027-01-11 09:01,15:00,30")
  expected = """
    Monday 2027-01-11, timetable day A
      2 absence marks: 0 unexplained, 0 likely mistakes, 0 excused, 2 on a trip

    Calls home
      None.

    Excused
      Ada Okafor (P1)  periods 2, 3  trip: Zoo

    """
  expect run_in(school, "report s") == CommandResult { stdout: expected }
}

test "a call names each missed trip that would have reached it, above a sibling's note"
    with scenarios {
  trips = """
    Zoo,P1,2027-01-11,,
    Swim,P1,2027-01-11 09:00,10:00,
    Choir,P1,2027-01-11 09:00,10:00,1
    Chess,P1,2027-01-11 10:30,14:30,
    """
  school = school_of(
    [:ada, :ben],
    marks: ["11 P1 PAA"],
    notes: "Okafor,Ben,2027-01-11,,,ill",
    trips: trips,
  )
  printed = run_in(school, "report s").stdout
  expect section(printed, "Calls home") == [
    "Family Okafor, 07700 900101",
    "  Ada Okafor (P1): DISAPPEARED, last seen in period 1, 09:00-10:00, Maths",
    "    period 2, 10:00-11:00, Art (only partly covered by trip: Chess, from 10:30)",
    "    On the list for Zoo, but marked in at school during it",
    "    On the list for Choir, but marked in at school during it",
    "    Sibling Ben Okafor has a note for this time: ill",
  ]
  expect section(printed, "Excused") == ["Ada Okafor (P1)  period 3  trip: Chess"]
}

test "pupils who missed their trip count in the head count for a whole class" with scenarios {
  school = school_of([:ada, :cy, :di], marks: ["11 P1 PAP", "11 P2 PAP", "11 P3 PAP"], trips: zoo)
  expect run_in(school, "report s").stdout.contains("0 unexplained, 3 likely mistakes")
}

test "a call says why a trip doesn't count, once for each trip" with scenarios {
  office = "2027-01-11,09:10,P1,in,,\n2027-01-11,09:10,P3,in,,"
  school = school_of(
    [:ada, :cy, :di, :eli],
    marks: ["11 P1 AAA", "11 P2 PPP", "11 P3 APA", "11 P4 PPP"],
    trips: zoo,
    office: office,
  )
  expect section(run_in(school, "report s").stdout, "Calls home") == [
    "Family Okafor, 07700 900101",
    "  Ada Okafor (P1): DISAPPEARED, last seen by the office at 09:10",
    "    period 2, 10:00-11:00, Art",
    "    period 3, 13:30-14:30, PE",
    "    Back in school, despite trip: Zoo",
    "    office: in 09:10",
    "Family Park, 07700 900103",
    "  Di Park (P3): DISAPPEARED, last seen in period 2, 10:00-11:00, Art",
    "    period 3, 13:30-14:30, PE",
    "    On the list for Zoo, but marked in at school during it",
    "    office: in 09:10",
  ]
}

test "a trip that's missed again the next day has just its \"On the list\" line" with scenarios {
  school = school_of(
    [:ada, :cy],
    marks: ["11 P1 PPP", "11 P2 PPP", "12 P1 PAA", "12 P2 PPP"],
    trips: "Camp,P1,2027-01-11,2027-01-12,",
  )
  expected = """
    Tuesday 2027-01-12, timetable day A
      2 absence marks: 2 unexplained, 0 likely mistakes, 0 excused, 0 on a trip

    Calls home
      Family Okafor, 07700 900101
        Ada Okafor (P1): DISAPPEARED, last seen in period 1, 09:00-10:00, Maths
          period 2, 10:00-11:00, Art
          period 3, 13:30-14:30, PE
          On the list for Camp, but marked in at school during it

    """
  expect run_in(school, "report s --date 2027-01-12") == CommandResult { stdout: expected }
}
