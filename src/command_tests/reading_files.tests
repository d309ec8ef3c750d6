// What the commands accept in the files, and what they refuse.
import server/scenarios { CommandResult }
import /src/main { run_in }
import /src/school { Files }
import /src/small_school { school_of }

test "a spreadsheet's export is read, whatever its separators, order and case" with scenarios {
  school = Files {
    ..school_of([:ada, :cy]),
    notes: "family|children|from|until|travel|reason\nOkafor|ADA|2027-01-11|||cough, fever\n",
    registers: """
      \u{feff}Pupil;Mark;Date;Period;Class;Teacher
      P2;Late;2027-01-11;1;Maths;JB
      ;;;;;
      P1;a;2027-01-11;1;Maths;JB
      P1;;2027-01-11;2;Art;KM

      """.replace("\n", "\r\n"),
  }

  expected = """
    date,period,class,pupil,name,mark,outcome,detail
    2027-01-11,1,Maths,P1,Ada Okafor,absent,excused,"note: cough, fever"
    2027-01-11,1,Maths,P2,Cy Lee,late,late,

    """
  expect run_in(school, "marks s") == CommandResult { stdout: expected }
}

test "notes for children with Turkish names are accepted in another case" with scenarios {
  notes = "Kaya,Aslı,2027-01-11,,,flu\nKaya,ipek kaya,2027-01-11,10:00,,dentist"
  school = Files {
    ..school_of([:ada, :cy], marks: ["11 P1 A", "11 P2 A"], notes: notes),
    pupils: "pupil,name,family\nP1,ASLI KAYA,Kaya\nP2,İpek Kaya,Kaya",
  }

  expected = """
    date,period,class,pupil,name,mark,outcome,detail
    2027-01-11,1,Maths,P1,ASLI KAYA,absent,excused,note: flu
    2027-01-11,1,Maths,P2,İpek Kaya,absent,excused,note: dentist

    """
  expect run_in(school, "marks s") == CommandResult { stdout: expected }
}

test "bad rows are listed, and nothing else is printed" with scenarios {
  notes = "Okafor,Al,2027-01-11,,,\nPark,all,2027-01-11,,,"
  school = school_of([:ada, :ben], marks: ["11 P1 ALP"], notes: notes)
  expected = """
    absences: notes.csv, line 2: this family has no child called Al
    absences: notes.csv, line 3: there's no family Park in pupils.csv

    """
  expect run_in(school, "marks s") == CommandResult { exit_code: 1, stderr: expected }
}

test "a bad row in office.csv stops the report, once the other files are sound" with scenarios {
  marks = ["11 P1 PPP", "11 P2 PAA", "11 P3 PPP", "11 P4 PPP"]
  office = "2027-01-11,09:05,P1,in,,\n2027-01-11,09:50,P2,out,,dentist"
  school = school_of([:ada, :cy, :di, :eli], marks: marks, office: office)
  expect run_in(school, "report s")
    == CommandResult { exit_code: 1, stderr: "absences: office.csv, line 3: \"until\" is blank\n" }

  with_stranger = school_of([:ada, :cy, :di, :eli], marks: marks + ["11 P9 P"], office: office)
  expect run_in(with_stranger, "report s").stderr
    == "absences: registers.csv, line 14: there's no pupil P9 in pupils.csv\n"
}

test "two ditto marks make a bad row, and don't swallow a sign-in" with scenarios {
  office = """
    2027-01-11,09:20,P4,in,,late bus
    2027-01-11,09:20,P2,in,,"
    2027-01-11,09:20,P1,in,,"

    """
  school = school_of(
    [:ada, :cy, :di, :eli],
    marks: ["11 P1 AAA", "11 P2 APP", "11 P4 APP"],
    notes: "Okafor,Ada,2027-01-11,,,flu",
    office: office,
  )
  message = "a lone quote runs on to a later line, so write out any ditto marks in words"
  expect run_in(school, "report s")
    == CommandResult { exit_code: 1, stderr: "absences: office.csv, line 3: {message}\n" }
}

test "a reason may still have several lines" with scenarios {
  notes = "Lee,Cy,2027-01-12,,,\"wedding,\nback on Wednesday\"\nOkafor,Ada,2027-01-11,,,flu\n"
  school = school_of([:ada, :cy, :di], marks: ["11 P1 AAA", "11 P2 PPP", "11 P3 PPP"], notes: notes)
  expected = """
    Monday 2027-01-11, timetable day A
      3 absence marks: 0 unexplained, 0 likely mistakes, 3 excused, 0 on a trip

    Calls home
      None.

    Excused
      Ada Okafor (P1)  periods 1, 2, 3  note: flu

    """
  expect run_in(school, "report s") == CommandResult { stdout: expected }
}

// What a command says of the one bad row, which offers both readings of a time.
fn unclear(place: Str, column: Str, readings: Str, cell: Str) -> CommandResult {
  message = "\"{column}\" should be on the 24-hour clock, as {readings}, not \"{cell}\""
  CommandResult { exit_code: 1, stderr: "absences: {place}: {message}\n" }
}

test "a note from 1:30 doesn't excuse the morning" with scenarios {
  notes = "Okafor,Ada,2027-01-11 1:30,,,dentist"
  school = school_of([:ada, :cy, :di], marks: ["11 P1 AAA", "11 P2 PPP", "11 P3 PPP"], notes: notes)
  expect run_in(school, "report s")
    == unclear("notes.csv, line 2", "from", "01:30 or 13:30", "2027-01-11 1:30")
}

test "a bell at 1:30 doesn't put the afternoon first" with scenarios {
  school = school_of(
    [:ada, :cy, :di],
    marks: ["11 P1 PPA", "11 P2 PPP", "11 P3 PPP"],
    bells: "normal,1,9:00,10:00\nnormal,2,10:00,11:00\nnormal,3,1:30,2:30",
  )
  expect run_in(school, "report s")
    == unclear("bells.csv, line 4", "start", "01:30 or 13:30", "1:30")
}

test "a trip until 6:59 is refused" with scenarios {
  trip = "Zoo,P1,2027-01-11 08:30,2027-01-12 6:59,"
  school = school_of([:ada, :cy, :di], marks: ["11 P1 AAA", "11 P2 PPP", "11 P3 PPP"], trips: trip)
  expect run_in(school, "covered s")
    == unclear("trips.csv, line 2", "until", "06:59 or 18:59", "2027-01-12 6:59")
}

test "06:45, 7:30 and 0:30 are read as they're written" with scenarios {
  notes = "Lee,Cy,2027-01-11 7:30,9:45,,dentist\nPark,Di,2027-01-11 0:30,10:00,,flight home"
  trip = "Zoo,P1,2027-01-11 06:45,15:00,"
  school = school_of(
    [:ada, :cy, :di],
    marks: ["11 P1 AAA", "11 P2 APP", "11 P3 APP"],
    notes: notes,
    trips: trip,
  )
  expected = """
    Monday 2027-01-11, timetable day A
      5 absence marks: 0 unexplained, 0 likely mistakes, 2 excused, 3 on a trip

    Calls home
      None.

    Excused
      Ada Okafor (P1)  periods 1, 2, 3  trip: Zoo
      Cy Lee (P2)      period 1         note: dentist
      Di Park (P3)     period 1         note: flight home

    """
  expect run_in(school, "report s") == CommandResult { stdout: expected }
}
