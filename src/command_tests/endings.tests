// How a mark or the office's log ends a note or a trip, on that date and on later ones.
import server/scenarios { CommandResult }
import /src/main { run_in }
import /src/printed { mark_lines, other_sections, section }
import /src/small_school { school_of }

test "a pupil who comes in despite a note, and then vanishes, has disappeared" with scenarios {
  notes = "Okafor,Ada,2027-01-11,,,flu\nLee,Cy,2027-01-11,,,cold"
  school = school_of([:ada, :cy, :di], marks: ["11 P1 ALA", "11 P2 PPP", "11 P3 PPP"], notes: notes)
  expected = """
    Monday 2027-01-11, timetable day A
      2 absence marks: 1 unexplained, 0 likely mistakes, 1 excused, 0 on a trip

    Calls home
      Family Okafor, 07700 900101
        Ada Okafor (P1): DISAPPEARED, last seen in period 2, 10:00-11:00, Art
          period 3, 13:30-14:30, PE
          Back in school, despite note: flu

    Registers to check
      period 1, 09:00-10:00, Maths: marked present, despite note: cold
        Cy Lee (P2)

    Excused
      Ada Okafor (P1)  period 1  note: flu

    Late
      Ada Okafor (P1)  period 2  note: flu

    """
  expect run_in(school, "report s") == CommandResult { stdout: expected }
}

test "a note that a mark has ended isn't mentioned for a sibling's later lessons" with scenarios {
  (ben, is_mentioned) = each(("A", true), ("-A", true), ("--A", false))
  school = school_of(
    [:ada, :ben],
    marks: ["11 P1 -L", "11 P5 {ben}"],
    notes: "Okafor,Ada,2027-01-11,,,flu",
  )
  printed = run_in(school, "report s").stdout
  expect printed.contains("Ben Okafor (P5): not seen all day")
  expect printed.contains("Sibling Ada Okafor has a note for this time: flu") == is_mentioned
}

test "a mark ends one note for one pupil, on later dates too" with scenarios {
  notes = """
    Okafor,all,2027-01-11,2027-01-12,,flu
    Okafor,Ada,2027-01-11 13:30,14:30,,dentist
    Park,Di,2027-01-11 09:45,,,hospital
    """
  marks = [
    "11 P1 PAA", "11 P3 PAA", "11 P4 PPP", "11 P5 AAA", "12 P1 A", "12 P3 P", "12 P4 P", "12 P5 A",
  ]
  school = school_of([:ada, :cy, :di, :eli, :ben], marks: marks, notes: notes)
  expected = """
    date,period,class,pupil,name,mark,outcome,detail
    2027-01-11,1,Maths,P1,Ada Okafor,present,present,
    2027-01-11,2,Art,P1,Ada Okafor,absent,unexplained,
    2027-01-11,3,PE,P1,Ada Okafor,absent,excused,note: dentist
    2027-01-11,1,Maths,P3,Di Park,present,present,
    2027-01-11,2,Art,P3,Di Park,absent,excused,note: hospital
    2027-01-11,3,PE,P3,Di Park,absent,excused,note: hospital
    2027-01-11,1,Maths,P4,Eli Novak,present,present,
    2027-01-11,2,Art,P4,Eli Novak,present,present,
    2027-01-11,3,PE,P4,Eli Novak,present,present,
    2027-01-11,1,Maths,P5,Ben Okafor,absent,excused,note: flu
    2027-01-11,2,Art,P5,Ben Okafor,absent,excused,note: flu
    2027-01-11,3,PE,P5,Ben Okafor,absent,excused,note: flu
    2027-01-12,1,Maths,P1,Ada Okafor,absent,unexplained,
    2027-01-12,1,Maths,P3,Di Park,present,present,
    2027-01-12,1,Maths,P4,Eli Novak,present,present,
    2027-01-12,1,Maths,P5,Ben Okafor,absent,excused,note: flu

    """
  expect run_in(school, "marks s") == CommandResult { stdout: expected }
}

test "signing in ends the notes and trips that have begun, and no others" with scenarios {
  notes = "Okafor,Ada,2027-01-11,,,flu\nPark,Di,2027-01-11 13:30,14:30,,dentist"
  trips = "Zoo,P2,2027-01-11 08:30,15:00,"
  office = """
    2027-01-11,10:30,P1,in,,
    2027-01-11,09:10,P2,elsewhere,09:40,missed the coach
    2027-01-11,09:20,P3,in,,
    """
  school = school_of(
    [:ada, :cy, :di, :eli],
    marks: ["11 P1 AAA", "11 P2 APP", "11 P3 APA", "11 P4 PPP"],
    notes: notes,
    trips: trips,
    office: office,
  )
  expected = """
    Monday 2027-01-11, timetable day A
      6 absence marks: 1 unexplained, 0 likely mistakes, 3 excused, 1 on a trip, 1 logged

    Calls home
      Family Okafor, 07700 900101
        Ada Okafor (P1): DISAPPEARED, last seen by the office at 10:30
          period 3, 13:30-14:30, PE
          Back in school, despite note: flu
          office: in 10:30

    Excused
      Ada Okafor (P1)  periods 1, 2  note: flu
      Cy Lee (P2)      period 1      trip: Zoo
      Di Park (P3)     period 3      note: dentist

    Logged by the office
      Di Park (P3)  period 1  office: in 09:20

    """
  expect run_in(school, "report s") == CommandResult { stdout: expected }
}

test "a note for two siblings ends just for the one who signs in, and stays ended" with scenarios {
  notes = "Okafor,all,2027-01-11,2027-01-12,,flu\nOkafor,Ben,2027-01-11 09:00,15:00,,dentist"
  marks = ["11 P1 --A", "11 P5 --A", "12 P1 A"]
  ada_in = "2027-01-11,10:30,P1,in,,"
  school = school_of([:ada, :ben], marks: marks, notes: notes, office: ada_in)
  expect section(run_in(school, "report s").stdout, "Calls home") == [
    "Family Okafor, 07700 900101",
    "  Ada Okafor (P1): DISAPPEARED, last seen by the office at 10:30",
    "    period 3, 13:30-14:30, PE (the whole class is marked absent)",
    "    Sibling Ben Okafor has a note for this time: dentist",
    "    Back in school, despite note: flu",
    "    office: in 10:30",
  ]
  printed = run_in(school, "marks s").stdout
  expect printed.contains("2027-01-11,3,PE,P5,Ben Okafor,absent,excused,")
  expect printed.contains("2027-01-12,1,Maths,P1,Ada Okafor,absent,unexplained,")

  // Once Ben signs in too, his note says nothing of where Ada may be.
  both_in = school_of(
    [:ada, :ben],
    marks: marks,
    notes: notes,
    office: "{ada_in}\n2027-01-11,10:30,P5,in,,",
  )
  expect not run_in(both_in, "report s").stdout.contains("Sibling")
}

const camp = "Camp,P1;P3,2027-01-11,2027-01-12,"

test "a missed trip and an ended note don't excuse the next day, even with --date" with scenarios {
  marks = [
    "11 P1 PPP", "11 P2 PPP", "11 P3 AAA", "11 P4 PPP", "12 P1 A", "12 P2 A", "12 P3 A", "12 P4 P",
  ]
  school = school_of(
    [:ada, :cy, :di, :eli],
    marks: marks,
    notes: "Lee,Cy,2027-01-11,2027-01-12,,flu",
    trips: camp,
    office: "2027-01-11,08:55,P2,in,,",
  )
  expected = """
    Tuesday 2027-01-12, timetable day A
      3 absence marks: 2 unexplained, 0 likely mistakes, 0 excused, 1 on a trip

    Calls home
      Family Okafor, 07700 900101
        Ada Okafor (P1): not seen all day
          period 1, 09:00-10:00, Maths
          Back in school, despite trip: Camp
      Family Lee, 07700 900102
        Cy Lee (P2): not seen all day
          period 1, 09:00-10:00, Maths
          Back in school, despite note: flu

    Excused
      Di Park (P3)  period 1  trip: Camp

    """
  expect run_in(school, "report s --date 2027-01-12") == CommandResult { stdout: expected }
}

test "signing in on a date with no marks ends a note, past dates with no school" with scenarios {
  office = "2027-01-12,23:59,P2,in,,"
  school = school_of(
    [:ada, :cy, :di, :eli],
    marks: ["11 P2 A", "18 P2 A"],
    notes: "Lee,Cy,2027-01-11,2027-01-31,,flu",
    office: office,
    calendar: "2027-01-18,A,normal\n2027-01-12,A,normal\n2027-01-11,A,normal",
  )
  expect mark_lines(run_in(school, "marks s").stdout)
    == ["2027-01-11 1 Maths P2 absent excused", "2027-01-18 1 Maths P2 absent unexplained"]
}

test "a trip that was missed yesterday is judged as if the pupil had signed in today"
    with scenarios {
  tuesday = ["12 P1 {each("AAA", "PAA", "APA", "L-P")}", "12 P2 PPP", "12 P3 AAA", "12 P4 PPP"]
  signs_in = school_of(
    [:ada, :cy, :di, :eli],
    marks: tuesday,
    trips: camp,
    office: "2027-01-12,08:00,P1,in,,",
  )
  misses = school_of([:ada, :cy, :di, :eli], marks: tuesday + ["11 P1 P"], trips: camp)
  signed_in = run_in(signs_in, "report s --date 2027-01-12").stdout
  missed = run_in(misses, "report s --date 2027-01-12").stdout
  expect other_sections(missed) == other_sections(signed_in)
  expect missed.lines().filter(line => line.contains("Camp"))
    == signed_in.lines().filter(line => line.contains("Camp"))
}
