// Brings the office's files together.
import time
import ./attendance {
  Mark, PupilDay, comes_before, covers_in_force, cut_off_if_seen, has_missed_trip, is_away,
  is_ended_for, is_logged,
}
import ./calendar { Calendar, SchoolDay }
import ./cover { Cover, Travel, allows }
import ./endings { Endings, was_back, was_back_before }
import ./entry { Entry }
import ./excuses { Excuses }
import ./office { OfficeLog }
import ./outcome { vanishes_at }
import ./registers { Registers }
import ./review { Call, is_rung_since, review_school }
import ./roll { Roll }
import ./span { Span, is_on, midnight }
import ./timetable { Timetable }

// The text of each CSV file.
pub data Files {
  pupils: Text,
  bells: Text,
  calendar: Text,
  timetable: Text,
  notes: Text,
  trips: Text?,
  registers: Text,
  office: Text? = none,
}

pub type School {
  pub readonly roll: Roll,
  pub readonly calendar: Calendar,
  timetable: Timetable,
  pub readonly excuses: Excuses,
  pub readonly registers: Registers,
  pub readonly log: OfficeLog,
  endings: Endings,
}
  claim @registers.fits(@roll, @calendar) and @log.fits(@calendar)
  claim @endings.fits(@excuses, @registers, @log)

// Stops at the first file with problems, since later files refer to it.
pub fn parse(files: Files, usual_travel: Travel) -> School {
  pupils = roll.parse(files.pupils)
  dates = calendar.parse(files.calendar, files.bells)
  lessons = timetable.parse(files.timetable, pupils, dates)
  var excuses = Excuses.new()
  excuses.add_notes(files.notes, pupils, usual_travel)
  if files.trips is some(trips) { excuses.add_trips(trips, pupils) }
  marks = registers.parse(files.registers, pupils, dates)
  log = if files.office is some(text) { office.parse(text, pupils, dates) } else { OfficeLog.new() }
  ended = endings.find(excuses, marks, log, dates)
  School {
    roll: pupils,
    calendar: dates,
    timetable: lessons,
    excuses,
    registers: marks,
    log,
    endings: ended,
  }
}

// The days that have marks, in order.
pub fn School.marked_days(self) -> List<SchoolDay> {
  claim result.all_distinct(day => day.date)
  claim every id: Text {
    every date: time.Date {
      @registers.marks_of(id, date).is_empty() or any day in result { day.date == date }
    }
  }

  @registers.dates()
    .map(date => @calendar.days.get(date) else panic("a mark's date is in the calendar"))
}

// Every pupil's day, in the order of pupils.csv.
pub fn School.pupil_days(self, day: SchoolDay) -> List<PupilDay> {
  // Each pupil is there once, with all of their own marks for the date and no others.
  claim result.map(own => own.pupil) == @roll.pupils.values()
  claim every id, _ in @roll.pupils {
    any own in result { own.pupil.id == id }
  }

  claim result.all_distinct(own => own.pupil.id)
  claim every own in result {
    is_permutation(own.marks, @registers.marks_of(own.pupil.id, day.date))
  }

  claim every own in result { own.marks.all_distinct(mark => mark.lesson) }

  claim every own in result { own.timetable == @timetable.lessons(own.pupil.id, day) }

  // They have all of their own entries for the date, and no others.
  claim every own in result {
    every entry: Entry {
      own.log.has(entry) == @log.holds(own.pupil.id, day.date, entry)
    }
  }

  // At each minute of the date, they're covered by just their own notes and trips.
  claim every own in result {
    every cover in own.covers { @excuses.holds(own.pupil.id, cover.as_planned()) }
  }

  claim every own in result {
    every cover: Cover {
      every minute: Int {
        if @excuses.holds(own.pupil.id, cover)
            and is_on(day.date, minute)
            and allows(cover, minute) {
          any kept in own.covers { kept.as_planned() == cover }
        }
      }
    }
  }

  // A note or a trip covers all of its period and travel, until the pupil has missed the trip.
  claim every own in result {
    every cover in own.covers {
      every minute: Int {
        allows(cover, minute)
          == (cover.stated.start - cover.travel_before
              <= minute
              < cover.stated.end + cover.travel_after
            and not has_missed_trip(cover, own.marks, minute))
      }
    }
  }

  // Those that are already over are the ones that the pupil was back from before this date.
  claim every own in result {
    every cover in own.covers {
      own.ended_earlier.has(cover)
        == was_back_before(@registers, @log, own.pupil.id, cover.stated, midnight(day.date))
    }
  }

  @roll.pupils.map((id, pupil) => {
    marks = @registers.on(id, day.date)
    covers = @excuses.on(id, day.date).map(cover => cut_off_if_seen(cover, marks))
    PupilDay {
      pupil,
      timetable: @timetable.lessons(id, day),
      marks,
      ended_earlier: covers.filter(cover => @endings.is_before(id, cover.as_planned(), day.date)),
      covers,
      blanks: @registers.blanks_on(id, day.date),
      log: @log.on(id, day.date),
    }
  })
}

// Each mark that was read gets exactly one outcome, in its own pupil's case.
pub proof fn each_mark_has_one_finding(school: School, day: SchoolDay, id: Text, mark: Mark) {
  require school.registers.marks_of(id, day.date).has(mark)

  claim if school.pupil_days(day) returns pupil_days and review_school(pupil_days) returns review {
    review.cases.all_distinct(case => case.pupil_day.pupil.id) and any case in review.cases {
      case.pupil_day.pupil.id == id
        and case.assessment.findings.all_distinct(finding => finding.mark)
        and any finding in case.assessment.findings { finding.mark == mark }
    }
  }

  if school.pupil_days(day) returns pupil_days and review_school(pupil_days) returns review {
    prove school.roll.pupils.has(id)
    prove any own in pupil_days { own.pupil.id == id }
    if pupil_days.find_where(own => own.pupil.id == id) is some(at) {
      prove pupil_days[at].marks.has(mark)
      prove review.cases[at].pupil_day == pupil_days[at]
      prove review.cases[at].assessment.findings.all_distinct(finding => finding.mark)
    }
  }
}

// At this minute of the lesson, the pupil has a note or a trip that no sighting has ended.
spec fn School.has_cover(self, id: Text, date: time.Date, lesson: Span, minute: Int) -> Bool {
  any cover: Cover {
    @excuses.holds(id, cover)
      and allows(cover, minute)
      and not has_missed_trip(cover, @registers.marks_of(id, date), minute)
      and not was_back_before(@registers, @log, id, cover.stated, lesson.start)
  }
}

spec fn School.is_all_covered(self, id: Text, date: time.Date, lesson: Span) -> Bool {
  every minute in lesson.start..lesson.end { @has_cover(id, date, lesson, minute) }
}

// A note or a trip never excuses a pupil from a lesson that starts after a sighting ended it, on
// any date. Until then it does, so nobody is called about that lesson.
pub proof fn covers_count_until_a_sighting_ends_them(school: School, day: SchoolDay) {
  claim if school.pupil_days(day) returns pupil_days and review_school(pupil_days) returns review {
    every case in review.cases {
      every finding in case.assessment.findings {
        (id, lesson) = (case.pupil_day.pupil.id, finding.mark.lesson.time)
        match finding.mark.attendance {
          :absent =>
            (finding.outcome is :excused | :on_trip) == school.is_all_covered(id, day.date, lesson)
          :late => (finding.outcome is :late_excused)
            == school.has_cover(id, day.date, lesson, lesson.start)
          :present => true
        }
      }
    }
  }

  if school.pupil_days(day) returns pupil_days {
    prove every own in pupil_days {
      every mark in own.marks {
        every minute in mark.lesson.time.start..mark.lesson.time.end {
          school.has_cover(own.pupil.id, day.date, mark.lesson.time, minute)
            == any cover in covers_in_force(own, mark.lesson) { allows(cover, minute) }
        }
      }
    } by {
      covers_in_force_are_not_ended(school, day, own, mark, minute)
    }

    prove every own in pupil_days {
      every mark in own.marks {
        is_away(own, mark.lesson) == school.is_all_covered(own.pupil.id, day.date, mark.lesson.time)
      }
    }
  }
}

proof fn covers_in_force_are_not_ended(
  school: School,
  day: SchoolDay,
  own: PupilDay,
  mark: Mark,
  minute: Int,
) {
  spec id = own.pupil.id
  spec lesson = mark.lesson.time

  require school.pupil_days(day) returns _ and school.pupil_days(day).has(own)
  require own.marks.has(mark) and lesson.start <= minute < lesson.end

  claim school.has_cover(id, day.date, lesson, minute)
    == any cover in covers_in_force(own, mark.lesson) { allows(cover, minute) }

  spec marks = school.registers.marks_of(id, day.date)
  prove every other: Mark { own.marks.has(other) == marks.has(other) }
  prove is_on(day.date, minute) and is_on(day.date, lesson.start)
  prove every cover in own.covers {
    was_back_before(school.registers, school.log, id, cover.stated, lesson.start)
      == (own.ended_earlier.has(cover)
        or was_back(school.registers, school.log, id, day.date, cover.stated, lesson.start))
  } by {
    endings.back_earlier_or_that_day(
      school.registers, school.log, school.calendar, id, cover.stated, day.date, lesson.start,
    )
  }

  prove every cover in own.covers {
    allows(cover, minute)
      == (allows(cover.as_planned(), minute)
        and not has_missed_trip(cover.as_planned(), marks, minute))
  }

  prove every cover in own.covers {
    if allows(cover, minute) {
      is_ended_for(own, cover, mark.lesson)
        == (own.ended_earlier.has(cover)
          or was_back(school.registers, school.log, id, day.date, cover.stated, lesson.start))
    }
  }
}

// Being on a trip's list never hides a pupil who was seen in school during it, and then vanished.
pub proof fn no_trip_hides_a_missing_pupil(school: School, day: SchoolDay, id: Text, missed: Mark) {
  spec marks = school.registers.marks_of(id, day.date)
  spec start = missed.lesson.time.start

  require marks.has(missed) and missed.attendance is :absent
  require any mark in marks { mark.attendance is not :absent }
  require every mark in marks { mark.attendance is :absent or mark.lesson.time.start < start }
  require every entry: Entry {
    if school.log.holds(id, day.date, entry) {
      entry.event is :called or (entry.time < start and not entry.includes(start))
    }
  }

  require every cover: Cover {
    if school.excuses.holds(id, cover) and allows(cover, start) {
      has_missed_trip(cover, marks, start)
    }
  }

  claim if school.pupil_days(day) returns pupil_days and review_school(pupil_days) returns review {
    any call in review.calls {
      call.case.pupil_day.pupil.id == id and call.concern is :disappeared
    }
  }

  if school.pupil_days(day) returns pupil_days {
    prove school.roll.pupils.has(id)
    prove any own in pupil_days { own.pupil.id == id }
    if pupil_days.first_where(own => own.pupil.id == id) is some(own) {
      prove every mark: Mark { own.marks.has(mark) == marks.has(mark) }
      prove every cover in own.covers {
        if allows(cover, start) { allows(cover.as_planned(), start) }
      }

      prove every cover in own.covers {
        if allows(cover, start) { has_missed_trip(cover, marks, start) }
      }

      prove every cover in own.covers { not allows(cover, start) }
      prove vanishes_at(own, missed)
    }
  }
}

// Nothing from before a pupil's last sign-in hides an absence from a lesson that starts after it.
pub proof fn a_pupil_who_signs_in_and_vanishes_is_listed(
  school: School,
  day: SchoolDay,
  id: Text,
  sign_in: Entry,
  missed: Mark,
) {
  spec marks = school.registers.marks_of(id, day.date)
  spec lesson = missed.lesson.time

  require school.log.holds(id, day.date, sign_in) and sign_in.event is :signed_in
  require marks.has(missed) and missed.attendance is :absent and lesson.start > sign_in.time
  require every mark in marks {
    mark.attendance is :absent or mark.lesson.time.start <= sign_in.time
  }

  require every entry: Entry {
    if school.log.holds(id, day.date, entry) {
      entry == sign_in or entry.event is :called or comes_before(entry, sign_in)
    }
  }

  // The notes and trips that begin after the sign-in leave some minute of the lesson uncovered.
  require any minute in lesson.start..lesson.end {
    every cover: Cover {
      if school.excuses.holds(id, cover) and allows(cover, minute) {
        cover.stated.start <= sign_in.time
      }
    }
  }

  claim if school.pupil_days(day) returns pupil_days and review_school(pupil_days) returns review {
    any call in review.calls {
      call.case.pupil_day.pupil.id == id and call.concern is :disappeared
    }
  }

  if school.pupil_days(day) returns pupil_days {
    prove school.roll.pupils.has(id)
    prove any own in pupil_days { own.pupil.id == id }
    if pupil_days.first_where(own => own.pupil.id == id) is some(own) {
      prove every mark: Mark { own.marks.has(mark) == marks.has(mark) }
      prove own.log.has(sign_in)
      prove not is_logged(own, missed.lesson)
      prove every cover in covers_in_force(own, missed.lesson) {
        cover.stated.start > sign_in.time and school.excuses.holds(id, cover.as_planned())
      }

      prove not is_away(own, missed.lesson)
      prove vanishes_at(own, missed)
    }
  }
}

// An absence is logged only by the pupil's own entry for that date, made before the lesson ended,
// and only if nobody saw them between that entry and the lesson's start.
pub proof fn no_stale_entry_logs_an_absence(school: School, day: SchoolDay) {
  claim if school.pupil_days(day) returns pupil_days and review_school(pupil_days) returns review {
    every case in review.cases {
      every finding in case.assessment.findings {
        if finding.outcome is :logged(entry) {
          school.is_latest_word(case.pupil_day.pupil.id, day.date, entry, finding.mark.lesson.time)
        }
      }
    }
  }
}

spec fn School.is_latest_word(self, id: Text, date: time.Date, entry: Entry, lesson: Span) -> Bool {
  @log.holds(id, date, entry)
    and entry.event is not :called
    and entry.time < lesson.end
    and (every mark in @registers.marks_of(id, date) {
      mark.attendance is :absent or not (entry.time < mark.lesson.time.start < lesson.start)
    })
    and every other: Entry {
      if @log.holds(id, date, other) and comes_before(entry, other) {
        other.event is :called or other.time >= lesson.start
      }
    }
}

// The family was rung on the date, at or after this minute.
spec fn School.has_rung(self, family: Text, date: time.Date, since: Int) -> Bool {
  any id, pupil in @roll.pupils {
    pupil.family == family and any entry: Entry {
      @log.holds(id, date, entry) and entry.event is :called and entry.time >= since
    }
  }
}

// With --uncalled, a pupil is left out only if their own family was rung on that date, once one of
// their unexplained lessons had begun.
pub proof fn only_a_rung_family_is_left_out(school: School, day: SchoolDay, call: Call) {
  spec family = call.case.pupil_day.pupil.family

  claim if school.pupil_days(day) returns pupil_days
      and review_school(pupil_days) returns review
      and review.without_rung_families() returns shortlist {
    if review.calls.has(call) {
      shortlist.calls.has(call) or any finding in call.case.assessment.findings {
        finding.outcome is :unexplained
          and school.has_rung(family, day.date, finding.mark.lesson.time.start)
      }
    }
  }

  if school.pupil_days(day) returns pupil_days
      and review_school(pupil_days) returns review
      and review.without_rung_families() returns shortlist
      and review.calls.has(call)
      and not shortlist.calls.has(call) {
    prove shortlist.left_out.has(family)
    prove every own in pupil_days { school.roll.pupils.values().has(own.pupil) }
    prove every case in review.cases {
      school.roll.pupils.get(case.pupil_day.pupil.id) == case.pupil_day.pupil
    }

    prove every minute: Int {
      if is_rung_since(family, minute, review.cases) { school.has_rung(family, day.date, minute) }
    }
  }
}

// Ringing a family never hides a pupil who has disappeared, whenever the call was made.
pub proof fn no_call_hides_a_missing_pupil(pupil_days: [PupilDay]) {
  claim if review_school(pupil_days) returns review
      and review.without_rung_families() returns shortlist {
    every call in review.calls {
      if call.concern is :disappeared { shortlist.calls.has(call) }
    }
  }
}
