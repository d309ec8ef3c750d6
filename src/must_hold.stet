// Proves the rules that must always hold, by their numbers in NOTES.md. Those that span several
// modules are here. The rest are claims of the one function that's responsible:
// - Rule 2, that only a note's own period and travel excuse: excuses.parse_cover, outcome.assess.
// - Rule 3, that a note is about just the children whom it names: excuses.parse_note.
// - Rule 4, that a present mark stays present: outcome.assess.
// - Rule 5, that a pupil who disappears is listed: review.review_school.
// - Rule 8, that 1:30 isn't taken for the night: span.parse_clock.
//
// Of rule 10, what the `--uncalled` option itself switches on is only tested.
import time
import ./attendance { Mark }
import ./calendar { SchoolDay }
import ./cover { Cover, allows }
import ./endings { counts_for, has_missed_trip, was_seen_before }
import ./entry { Entry }
import ./log_rules { comes_before, is_logged }
import ./outcome { vanishes_at }
import ./pupil_day { PupilDay, is_away }
import ./review { Call, is_rung_since, review_school }
import ./school { School }
import ./span { Span, is_on }

// Rule 1. Each mark that was read gets exactly one outcome, in its own pupil's case.
pub proof fn each_mark_has_one_finding(school: School, day: SchoolDay, id: Text, mark: Mark) {
  require school.registers.marks_of(id, day.date).has(mark)

  claim if school.pupil_days(day) returns pupil_days and review_school(pupil_days) returns review {
    review.cases.all_distinct(case => case.pupil_day.pupil.id) and any case in review.cases {
      case.pupil_day.pupil.id == id
        and case.assessment.findings.all_distinct(finding => finding.mark)
        and any finding in case.assessment.findings { finding.mark == mark }
    }
  }

  if school.pupil_days(day) returns pupil_days and review_school(pupil_days) returns review {
    prove school.roll.pupils.has(id)
    prove any own in pupil_days { own.pupil.id == id }
    if pupil_days.find_where(own => own.pupil.id == id) is some(at) {
      prove pupil_days[at].marks.has(mark)
      prove review.cases[at].pupil_day == pupil_days[at]
      prove review.cases[at].assessment.findings.all_distinct(finding => finding.mark)
    }
  }
}

// At this minute of the lesson, the pupil has a note or a trip that no sighting has ended.
spec fn has_cover(school: School, id: Text, date: time.Date, lesson: Span, minute: Int) -> Bool {
  any cover: Cover {
    school.excuses.holds(id, cover)
      and allows(cover, minute)
      and not has_missed_trip(cover, school.registers.marks_of(id, date), minute)
      and not was_seen_before(school.registers, school.log, id, cover.stated, lesson.start)
  }
}

spec fn is_all_covered(school: School, id: Text, date: time.Date, lesson: Span) -> Bool {
  every minute in lesson.start..lesson.end { has_cover(school, id, date, lesson, minute) }
}

// Rules 2, 3, 6 and 7. A note or a trip never excuses a pupil from a lesson that starts after a
// sighting ended it, on any date. Until then it does, so nobody is called about that lesson.
pub proof fn covers_count_until_a_sighting_ends_them(school: School, day: SchoolDay) {
  claim if school.pupil_days(day) returns pupil_days and review_school(pupil_days) returns review {
    every case in review.cases {
      every finding in case.assessment.findings {
        (id, lesson) = (case.pupil_day.pupil.id, finding.mark.lesson.time)
        match finding.mark.attendance {
          :absent =>
            (finding.outcome is :excused | :on_trip) == is_all_covered(school, id, day.date, lesson)
          :late => (finding.outcome is :late_excused)
            == has_cover(school, id, day.date, lesson, lesson.start)
          :present => true
        }
      }
    }
  }

  if school.pupil_days(day) returns pupil_days {
    prove every own in pupil_days {
      every mark in own.marks {
        every minute in mark.lesson.time.start..mark.lesson.time.end {
          has_cover(school, own.pupil.id, day.date, mark.lesson.time, minute)
            == any cover in own.covers { counts_for(cover, mark.lesson, minute) }
        }
      }
    } by {
      own_covers_follow_the_sightings(school, day, own, mark, minute)
    }

    prove every own in pupil_days {
      every mark in own.marks {
        is_away(own, mark.lesson)
          == is_all_covered(school, own.pupil.id, day.date, mark.lesson.time)
      }
    }
  }
}

proof fn own_covers_follow_the_sightings(
  school: School,
  day: SchoolDay,
  own: PupilDay,
  mark: Mark,
  minute: Int,
) {
  spec id = own.pupil.id
  spec lesson = mark.lesson.time

  require school.pupil_days(day) returns _ and school.pupil_days(day).has(own)
  require own.marks.has(mark) and lesson.start <= minute < lesson.end

  claim has_cover(school, id, day.date, lesson, minute)
    == any cover in own.covers { counts_for(cover, mark.lesson, minute) }

  spec marks = school.registers.marks_of(id, day.date)
  prove every other: Mark { own.marks.has(other) == marks.has(other) }
  prove is_on(day.date, minute) and is_on(day.date, lesson.start)
  prove every cover in own.covers {
    Cover { stated, .. } = cover.planned
    counts_for(cover, mark.lesson, minute)
      == (allows(cover.planned, minute)
        and not has_missed_trip(cover.planned, marks, minute)
        and not was_seen_before(school.registers, school.log, id, stated, lesson.start))
  } by {
    endings.counts_until_seen(
      school.registers, school.log, school.calendar, id, day.date, own.marks, own.log, cover,
      mark.lesson, minute,
    )
  }
}

// Rule 5. Being on a trip's list never hides a pupil who was seen in school during it, and then
// vanished.
pub proof fn no_trip_hides_a_missing_pupil(school: School, day: SchoolDay, id: Text, missed: Mark) {
  spec marks = school.registers.marks_of(id, day.date)
  spec start = missed.lesson.time.start

  require marks.has(missed) and missed.attendance is :absent
  require any mark in marks { mark.attendance is not :absent }
  require every mark in marks { mark.attendance is :absent or mark.lesson.time.start < start }
  require every entry: Entry {
    if school.log.holds(id, day.date, entry) {
      entry.event is :called or (entry.time < start and not entry.includes(start))
    }
  }

  require every cover: Cover {
    if school.excuses.holds(id, cover) and allows(cover, start) {
      has_missed_trip(cover, marks, start)
    }
  }

  claim if school.pupil_days(day) returns pupil_days and review_school(pupil_days) returns review {
    any call in review.calls {
      call.case.pupil_day.pupil.id == id and call.concern is :disappeared
    }
  }

  if school.pupil_days(day) returns pupil_days {
    prove school.roll.pupils.has(id)
    prove any own in pupil_days { own.pupil.id == id }
    if pupil_days.first_where(own => own.pupil.id == id) is some(own) {
      prove every mark: Mark { own.marks.has(mark) == marks.has(mark) }
      prove every cover in own.covers { not counts_for(cover, missed.lesson, start) }
      prove vanishes_at(own, missed)
    }
  }
}

// Rule 5. Nothing from before a pupil's last sign-in hides an absence from a lesson that starts
// after it.
pub proof fn a_pupil_who_signs_in_and_vanishes_is_listed(
  school: School,
  day: SchoolDay,
  id: Text,
  sign_in: Entry,
  missed: Mark,
) {
  spec marks = school.registers.marks_of(id, day.date)
  spec lesson = missed.lesson.time

  require school.log.holds(id, day.date, sign_in) and sign_in.event is :signed_in
  require marks.has(missed) and missed.attendance is :absent and lesson.start > sign_in.time
  require every mark in marks {
    mark.attendance is :absent or mark.lesson.time.start <= sign_in.time
  }

  require every entry: Entry {
    if school.log.holds(id, day.date, entry) {
      entry == sign_in or entry.event is :called or comes_before(entry, sign_in)
    }
  }

  // The notes and trips that begin after the sign-in leave some minute of the lesson uncovered.
  require any minute in lesson.start..lesson.end {
    every cover: Cover {
      if school.excuses.holds(id, cover) and allows(cover, minute) {
        cover.stated.start <= sign_in.time
      }
    }
  }

  claim if school.pupil_days(day) returns pupil_days and review_school(pupil_days) returns review {
    any call in review.calls {
      call.case.pupil_day.pupil.id == id and call.concern is :disappeared
    }
  }

  if school.pupil_days(day) returns pupil_days {
    prove school.roll.pupils.has(id)
    prove any own in pupil_days { own.pupil.id == id }
    if pupil_days.first_where(own => own.pupil.id == id) is some(own) {
      prove every mark: Mark { own.marks.has(mark) == marks.has(mark) }
      prove own.log.has(sign_in)
      prove not is_logged(own, missed.lesson)
      prove every cover in own.covers {
        if not cover.is_ended_for(missed.lesson) { cover.planned.stated.start > sign_in.time }
      }

      prove not is_away(own, missed.lesson)
      prove vanishes_at(own, missed)
    }
  }
}

// Rule 5. Ringing a family never hides a pupil who has disappeared, whenever the call was made.
pub proof fn no_call_hides_a_missing_pupil(pupil_days: [PupilDay]) {
  claim if review_school(pupil_days) returns review
      and review.without_rung_families() returns shortlist {
    every call in review.calls {
      if call.concern is :disappeared { shortlist.calls.has(call) }
    }
  }
}

spec fn is_latest_word(
  school: School,
  id: Text,
  date: time.Date,
  entry: Entry,
  lesson: Span,
) -> Bool {
  school.log.holds(id, date, entry)
    and entry.event is not :called
    and entry.time < lesson.end
    and (every mark in school.registers.marks_of(id, date) {
      mark.attendance is :absent or not (entry.time < mark.lesson.time.start < lesson.start)
    })
    and every other: Entry {
      if school.log.holds(id, date, other) and comes_before(entry, other) {
        other.event is :called or other.time >= lesson.start
      }
    }
}

// Rule 9. An absence is logged only by the pupil's own entry for that date, made before the lesson
// ended, and only if nobody saw them between that entry and the lesson's start.
pub proof fn no_stale_entry_logs_an_absence(school: School, day: SchoolDay) {
  claim if school.pupil_days(day) returns pupil_days and review_school(pupil_days) returns review {
    every case in review.cases {
      every finding in case.assessment.findings {
        if finding.outcome is :logged(entry) {
          is_latest_word(school, case.pupil_day.pupil.id, day.date, entry, finding.mark.lesson.time)
        }
      }
    }
  }
}

// The family was rung on the date, at or after this minute.
spec fn has_rung(school: School, family: Text, date: time.Date, since: Int) -> Bool {
  any id, pupil in school.roll.pupils {
    pupil.family == family and any entry: Entry {
      school.log.holds(id, date, entry) and entry.event is :called and entry.time >= since
    }
  }
}

// Rule 10. With --uncalled, a pupil is left out only if their own family was rung on that date,
// once one of their unexplained lessons had begun.
pub proof fn only_a_rung_family_is_left_out(school: School, day: SchoolDay, call: Call) {
  spec family = call.case.pupil_day.pupil.family

  claim if school.pupil_days(day) returns pupil_days
      and review_school(pupil_days) returns review
      and review.without_rung_families() returns shortlist {
    if review.calls.has(call) {
      shortlist.calls.has(call) or any finding in call.case.assessment.findings {
        finding.outcome is :unexplained
          and has_rung(school, family, day.date, finding.mark.lesson.time.start)
      }
    }
  }

  if school.pupil_days(day) returns pupil_days
      and review_school(pupil_days) returns review
      and review.without_rung_families() returns shortlist
      and review.calls.has(call)
      and not shortlist.calls.has(call) {
    prove shortlist.left_out.has(family)
    prove every own in pupil_days { school.roll.pupils.values().has(own.pupil) }
    prove every case in review.cases {
      school.roll.pupils.get(case.pupil_day.pupil.id) == case.pupil_day.pupil
    }

    prove every minute: Int {
      if is_rung_since(family, minute, review.cases) { has_rung(school, family, day.date, minute) }
    }
  }
}
