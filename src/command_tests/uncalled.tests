// Which families `--uncalled` leaves out.
import server/scenarios { CommandResult }
import /src/main { run_in }
import /src/printed { section }
import /src/small_school { dentist, school_of }

const ada_rung = "2027-01-11,09:30,P1,called,,"

test "--uncalled leaves out a family that's been rung, which is otherwise listed" with scenarios {
  marks = ["11 P1 AAA", "11 P2 AAA", "11 P3 PPA", "11 P4 PPP"]
  school =
    school_of([:ada, :cy, :di, :eli], marks: marks, office: "{ada_rung}mother will send a note")
  uncalled = """
    Monday 2027-01-11, timetable day A
      7 absence marks: 7 unexplained, 0 likely mistakes, 0 excused, 0 on a trip

    Calls home
      Family Park, 07700 900103
        Di Park (P3): DISAPPEARED, last seen in period 2, 10:00-11:00, Art
          period 3, 13:30-14:30, PE
      Family Lee, 07700 900102
        Cy Lee (P2): not seen all day
          period 1, 09:00-10:00, Maths
          period 2, 10:00-11:00, Art
          period 3, 13:30-14:30, PE
      Left out: 1 family already rung

    """
  expect run_in(school, "report s --uncalled") == CommandResult { stdout: uncalled }

  everyone = """
    Monday 2027-01-11, timetable day A
      7 absence marks: 7 unexplained, 0 likely mistakes, 0 excused, 0 on a trip

    Calls home
      Family Park, 07700 900103
        Di Park (P3): DISAPPEARED, last seen in period 2, 10:00-11:00, Art
          period 3, 13:30-14:30, PE
      Family Okafor, 07700 900101
        Ada Okafor (P1): not seen all day
          period 1, 09:00-10:00, Maths
          period 2, 10:00-11:00, Art
          period 3, 13:30-14:30, PE
          office: called 09:30, mother will send a note
      Family Lee, 07700 900102
        Cy Lee (P2): not seen all day
          period 1, 09:00-10:00, Maths
          period 2, 10:00-11:00, Art
          period 3, 13:30-14:30, PE

    """
  expect run_in(school, "report s") == CommandResult { stdout: everyone }
}

test "one call does for all the siblings, even if it's logged against one in school"
    with scenarios {
  school = school_of(
    [:ada, :ben, :di, :eli],
    marks: ["11 P1 PPP", "11 P5 AAA", "11 P3 PPP", "11 P4 PPP"],
    office: ada_rung,
  )
  expected = """
    Monday 2027-01-11, timetable day A
      3 absence marks: 3 unexplained, 0 likely mistakes, 0 excused, 0 on a trip

    Calls home
      None.
      Left out: 1 family already rung

    """
  expect run_in(school, "report s --uncalled") == CommandResult { stdout: expected }
}

test "--uncalled counts families, and takes a call with no answer as a call" with scenarios {
  office = """
    2027-01-11,09:30,P5,Called,,no answer
    2027-01-11,11:15,P5,called,,no answer
    2027-01-11,09:35,P3,called,,on her way
    """
  school = school_of(
    [:ada, :ben, :di, :eli],
    marks: ["11 P1 AAA", "11 P5 AAA", "11 P3 APP", "11 P4 PLP"],
    office: office,
  )
  expected = """
    Monday 2027-01-11, timetable day A
      7 absence marks: 7 unexplained, 0 likely mistakes, 0 excused, 0 on a trip

    Calls home
      None.
      Left out: 2 families already rung

    Late
      Eli Novak (P4)  period 2  not excused

    """
  expect run_in(school, "report s --uncalled") == CommandResult { stdout: expected }
}

test "a family has been rung only on the date of the call" with scenarios {
  marks = [
    "11 P1 AA", "11 P2 PP", "11 P3 PP", "11 P4 PP", "12 P1 AA", "12 P2 PP", "12 P3 PP", "12 P4 PP",
  ]
  school = school_of([:ada, :cy, :di, :eli], marks: marks, office: ada_rung)
  expected = """
    Monday 2027-01-11, timetable day A
      2 absence marks: 2 unexplained, 0 likely mistakes, 0 excused, 0 on a trip

    Calls home
      None.
      Left out: 1 family already rung

    Registers to check
      period 3, 13:30-14:30, PE: the register hasn't been taken

    Tuesday 2027-01-12, timetable day A
      2 absence marks: 2 unexplained, 0 likely mistakes, 0 excused, 0 on a trip

    Calls home
      Family Okafor, 07700 900101
        Ada Okafor (P1): not seen all day
          period 1, 09:00-10:00, Maths
          period 2, 10:00-11:00, Art

    """
  expect run_in(school, "report s --uncalled") == CommandResult { stdout: expected }
}

test "a family that needed no call isn't counted, and signing in isn't being rung" with scenarios {
  marks = ["11 P1 AAA", "11 P2 AAP", "11 P3 PPP", "11 P4 PPP"]
  office = "{ada_rung}\n2027-01-11,10:20,P2,in,,"
  school = school_of(
    [:ada, :cy, :di, :eli],
    marks: marks,
    notes: "Okafor,Ada,2027-01-11,,,flu",
    office: office,
  )
  expected = """
    Monday 2027-01-11, timetable day A
      5 absence marks: 1 unexplained, 0 likely mistakes, 3 excused, 0 on a trip, 1 logged

    Calls home
      Family Lee, 07700 900102
        Cy Lee (P2): missed lessons, but seen since
          period 1, 09:00-10:00, Maths
          office: in 10:20

    Excused
      Ada Okafor (P1)  periods 1, 2, 3  note: flu

    Logged by the office
      Cy Lee (P2)  period 2  office: in 10:20

    """
  expect run_in(school, "report s --uncalled --date 2027-01-11")
    == CommandResult { stdout: expected }
}

test "a call before a pupil's first unexplained lesson doesn't leave them out" with scenarios {
  office = "2027-01-11,08:30,P1,called,,lost bus pass\n2027-01-11,09:00,P2,called,,"
  school = school_of(
    [:ada, :cy, :di, :eli, :ben],
    marks: ["11 P1 PPP", "11 P2 AAA", "11 P3 PPP", "11 P4 PPP", "11 P5 AAA"],
    office: office,
  )
  expected = """
    Monday 2027-01-11, timetable day A
      6 absence marks: 6 unexplained, 0 likely mistakes, 0 excused, 0 on a trip

    Calls home
      Family Okafor, 07700 900101
        Ben Okafor (P5): not seen all day
          period 1, 09:00-10:00, Maths
          period 2, 10:00-11:00, Art
          period 3, 13:30-14:30, PE
      Left out: 1 family already rung

    """
  expect run_in(school, "report s --uncalled") == CommandResult { stdout: expected }
}

test "a family keeps all of its lines if its last call was too early for one pupil" with scenarios {
  office =
    "2027-01-11,09:30,P1,called,,\n2027-01-11,09:40,P2,called,,\n2027-01-11,08:30,P2,called,,"
  school = school_of(
    [:ada, :cy, :di, :eli, :ben],
    marks: ["11 P1 AAA", "11 P2 AAA", "11 P3 PPP", "11 P4 PPP", "11 P5 PAP"],
    office: office,
  )
  expected = """
    Monday 2027-01-11, timetable day A
      7 absence marks: 7 unexplained, 0 likely mistakes, 0 excused, 0 on a trip

    Calls home
      Family Okafor, 07700 900101
        Ada Okafor (P1): not seen all day
          period 1, 09:00-10:00, Maths
          period 2, 10:00-11:00, Art
          period 3, 13:30-14:30, PE
          office: called 09:30
        Ben Okafor (P5): missed lessons, but seen since
          period 2, 10:00-11:00, Art
      Left out: 1 family already rung

    """
  expect run_in(school, "report s --uncalled") == CommandResult { stdout: expected }
}

test "a call has to follow an unexplained lesson, and not just an excused one" with scenarios {
  (time, is_left_out) = each(("09:59", false), ("10:00", true))
  school = school_of(
    [:ada, :cy, :di, :eli],
    marks: ["11 P1 AAA", "11 P2 PPP", "11 P3 PPP", "11 P4 PPP"],
    notes: "Okafor,Ada,2027-01-11,10:00,0,dentist",
    office: "2027-01-11,{time},P1,called,,",
  )
  expect run_in(school, "report s --uncalled").stdout.contains("Left out") == is_left_out
}

// The call is before Ada vanishes or after, and is logged against her or her brother.
test "a family stays, with all of its lines, if one of its pupils has disappeared" with scenarios {
  office =
    "2027-01-11,{each("09:30", "14:45")},{each("P1", "P5")},called,,\n2027-01-11,09:35,P3,called,,"
  school = school_of(
    [:ada, :ben, :di, :eli],
    marks: ["11 P1 PPA", "11 P5 AAA", "11 P3 AAA", "11 P4 PPP"],
    office: office,
  )
  everyone = section(run_in(school, "report s").stdout, "Calls home")
  park = everyone.find("Family Park, 07700 900103") else panic("Di is absent")
  expect everyone[1].starts_with("  Ada Okafor (P1): DISAPPEARED")
  expect everyone[..park].has("  Ben Okafor (P5): not seen all day")
  expect section(run_in(school, "report s --uncalled").stdout, "Calls home")
    == everyone[..park] + ["Left out: 1 family already rung"]
}

test "a family that's rung after a pupil disappeared stays, and shows the call" with scenarios {
  school = school_of(
    [:ada, :cy, :di, :ben],
    marks: ["11 P1 PPA", "11 P2 AAA", "11 P3 PPP", "11 P5 APP"],
    office: "2027-01-11,13:45,P1,called,,no answer\n2027-01-11,09:30,P2,called,,",
  )
  expected = """
    Monday 2027-01-11, timetable day A
      5 absence marks: 5 unexplained, 0 likely mistakes, 0 excused, 0 on a trip

    Calls home
      Family Okafor, 07700 900101
        Ada Okafor (P1): DISAPPEARED, last seen in period 2, 10:00-11:00, Art
          period 3, 13:30-14:30, PE
          office: called 13:45, no answer
        Ben Okafor (P5): missed lessons, but seen since
          period 1, 09:00-10:00, Maths
      Left out: 1 family already rung

    """
  expect run_in(school, "report s --uncalled") == CommandResult { stdout: expected }
}

test "a pupil who's rung about, signs in and then vanishes is listed again" with scenarios {
  office = "{ada_rung}on her way\n2027-01-11,09:50,P1,in,,"
  school = school_of(
    [:ada, :cy, :di, :eli],
    marks: ["11 P1 AAA", "11 P2 PPP", "11 P3 PPP", "11 P4 PPP"],
    office: office,
  )
  expect section(run_in(school, "report s --uncalled").stdout, "Calls home") == [
    "Family Okafor, 07700 900101",
    "  Ada Okafor (P1): DISAPPEARED, last seen by the office at 09:50",
    "    period 2, 10:00-11:00, Art",
    "    period 3, 13:30-14:30, PE",
    "    office: called 09:30, on her way",
    "    office: in 09:50",
  ]
}

test "--uncalled needs no office.csv" with scenarios {
  school =
    school_of([:ada, :cy, :di, :eli], marks: ["11 P1 AA", "11 P2 PP", "11 P3 PP", "11 P4 PP"])
  expected = """
    Monday 2027-01-11, timetable day A
      2 absence marks: 2 unexplained, 0 likely mistakes, 0 excused, 0 on a trip

    Calls home
      Family Okafor, 07700 900101
        Ada Okafor (P1): not seen all day
          period 1, 09:00-10:00, Maths
          period 2, 10:00-11:00, Art

    """
  expect run_in(school, "report s --uncalled") == CommandResult { stdout: expected }
}

test "marks and covered ignore --uncalled" with scenarios {
  school = school_of(
    [:ada, :cy, :di, :eli],
    marks: ["11 P1 A", "11 P2 P", "11 P3 P", "11 P4 P"],
    office: ada_rung,
  )
  expected = """
    date,period,class,pupil,name,mark,outcome,detail
    2027-01-11,1,Maths,P1,Ada Okafor,absent,unexplained,
    2027-01-11,1,Maths,P2,Cy Lee,present,present,
    2027-01-11,1,Maths,P3,Di Park,present,present,
    2027-01-11,1,Maths,P4,Eli Novak,present,present,

    """
  expect run_in(school, "marks s --uncalled") == CommandResult { stdout: expected }

  with_note = school_of([:ada], marks: ["11 P1 A"], notes: dentist, office: ada_rung)
  expect run_in(with_note, "covered s --uncalled")
    == CommandResult { stdout: run_in(with_note, "covered s").stdout }
}
