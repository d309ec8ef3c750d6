// What `covered` prints.
import server/scenarios { CommandResult }
import /src/main { run_in }
import /src/school { Files }
import /src/small_school { dentist, rotating_calendar, school_of, usual_timetable }

test "covered follows a note through the rotation and each day's bells" with scenarios {
  school = school_of(
    [:ada, :ben],
    notes: "Okafor,Ada,2027-01-11 14:00,2027-01-13 09:45,,funeral",
    calendar: rotating_calendar,
    timetable: "{usual_timetable([:ada, :ben])}\nP1,B,1,Art",
  )
  expected = """
    Monday 2027-01-11, timetable day A
      period 3, 13:30-14:30, PE: away for part of it
        Ada Okafor (P1), note: funeral, from 13:45

    Tuesday 2027-01-12, timetable day B
      period 1, 09:00-10:00, Art: away
        Ada Okafor (P1), note: funeral

    Wednesday 2027-01-13, timetable day A
      period 1, 09:30-10:00, Maths: away
        Ada Okafor (P1), note: funeral

    """
  expect run_in(school, "covered s") == CommandResult { stdout: expected }
}

test "covered follows a change of class, and lists trips as well as notes" with scenarios {
  timetable = """
    pupil,day,period,class,from,until
    P1,A,1,Maths,,
    P1,A,3,PE,,
    P1,B,1,French,,2027-01-11
    P1,B,1,Latin,2027-01-12,
    P1,B,2,Art,,
    P2,B,2,Art,,
    P2,B,3,PE,,
    """
  bells = """
    normal,1,09:00,10:00
    normal,2,10:00,11:00
    normal,3,13:30,14:30
    short,1,09:15,09:45
    short,2,09:45,10:15
    """
  school = school_of(
    [:ada, :cy],
    notes: "Okafor,Ada,2027-01-11 14:00,2027-01-12 09:30,,funeral",
    trips: "Zoo,P2,2027-01-12,,",
    bells: bells,
    calendar: "2027-01-11,A,normal\n2027-01-12,B,short\n2027-01-13,A,normal",
  )
  expected = """
    Monday 2027-01-11, timetable day A
      period 3, 13:30-14:30, PE: away for part of it
        Ada Okafor (P1), note: funeral, from 13:45

    Tuesday 2027-01-12, timetable day B
      period 1, 09:15-09:45, Latin: away
        Ada Okafor (P1), note: funeral
      period 2, 09:45-10:15, Art: away
        Cy Lee (P2), trip: Zoo

    Wednesday 2027-01-13, timetable day A
      No note or trip covers a lesson.

    """
  expect run_in(Files { ..school, timetable }, "covered s") == CommandResult { stdout: expected }
}

test "covered says so when nothing is" with scenarios {
  expect run_in(school_of([:ada], notes: dentist), "covered s --date 2027-01-12").stdout
    == "Tuesday 2027-01-12, timetable day A\n  No note or trip covers a lesson.\n"
}

test "covered ignores the log" with scenarios {
  notes = "Okafor,Ada,2027-01-11 09:00,11:00,,dentist"
  office = "2027-01-11,09:20,P1,in,,\n2027-01-11,11:30,P2,home,,sick"
  school = school_of(
    [:ada, :cy, :di, :eli],
    marks: ["11 P1 APP", "11 P2 PPA", "11 P3 PPP", "11 P4 PPP"],
    notes: notes,
    office: office,
  )
  expected = """
    Monday 2027-01-11, timetable day A
      period 1, 09:00-10:00, Maths: away
        Ada Okafor (P1), note: dentist
      period 2, 10:00-11:00, Art: away
        Ada Okafor (P1), note: dentist

    """
  expect run_in(school, "covered s --date 2027-01-11") == CommandResult { stdout: expected }
}
