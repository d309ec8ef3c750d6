// Builds one pupil's day, without any files, for the tests of the rules.
import ./attendance { Attendance, Lesson, Mark }
import ./cover { Cover, Source }
import ./endings
import ./entry { Entry, Event }
import ./pupil_day { PupilDay }
import ./roll { Pupil }
import ./span { Minute, Span }

// Period 1 is from 09:00 to 10:00, period 2 from 10:00 to 11:00, and so on.
pub fn lesson(period: Int, class: Str = "Maths") -> Lesson {
  start = (8 + period) * 60
  Lesson { time: Span { start, end: start + 60 }, period: "{period}", class }
}

pub fn marked(attendances: [Attendance], covers: [Cover] = []) -> PupilDay {
  marks = List.filled_by(attendances.size, at => Mark {
    lesson: lesson(at + 1),
    attendance: attendances[at],
  })

  pupil = Pupil { id: "P1", name: "Ada", family: "Okafor", phone: none }
  PupilDay {
    pupil,
    timetable: marks.map(mark => mark.lesson),
    marks,
    covers: covers.map(cover => endings.follow(cover, marks, [])),
  }
}

pub fn away(source: Source, start: Minute, end: Minute) -> Cover {
  Cover { source, reason: "away", stated: Span { start, end } }
}

// The day with these times and events as its rows of office.csv.
pub fn with_entries(pupil_day: PupilDay, rows: [(Minute, Event)]) -> PupilDay {
  log = List.filled_by(rows.size, at => Entry { time: rows[at].0, event: rows[at].1, line: at + 2 })
  covers = pupil_day.covers.map(cover => endings.follow(cover.planned, pupil_day.marks, log))
  PupilDay { ..pupil_day, covers, log }
}
