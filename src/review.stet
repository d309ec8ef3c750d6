// Assesses a whole school's day, and lists the calls to make.
import ./attendance { Lesson, Mark }
import ./log_rules { is_logged }
import ./mistakes
import ./outcome { Assessment, Concern, vanishes_at }
import ./pupil_day { PupilDay, is_away_at_start }
import ./span { Minute }

pub data Case { pupil_day: PupilDay, assessment: Assessment }

pub data Call { concern: Concern, case: Case }

// `calls` has siblings side by side, and the family with the most urgent concern first.
pub data Review { cases: List<Case>, calls: List<Call>, all_absent_registers: Set<Lesson> }

spec fn family_of(call: Call) -> Text { call.case.pupil_day.pupil.family }

spec fn urgency(call: Call) -> Int {
  match call.concern {
    :disappeared => 3
    :not_arrived => 2
    :seen_since => 1
  }
}

spec fn are_siblings_together(calls: [Call]) -> Bool {
  every last in 0..calls.size {
    every between in 0..last {
      every first in 0..between {
        if family_of(calls[first]) == family_of(calls[last]) {
          family_of(calls[between]) == family_of(calls[last])
        }
      }
    }
  }
}

// A call comes ahead of a more urgent one only if they're for different families, and its own has
// one that's at least as urgent.
spec fn is_most_urgent_first(calls: [Call]) -> Bool {
  every later in 0..calls.size {
    every earlier in 0..later {
      if urgency(calls[earlier]) < urgency(calls[later]) {
        family_of(calls[earlier]) != family_of(calls[later]) and any sibling in calls {
          family_of(sibling) == family_of(calls[earlier])
            and urgency(sibling) >= urgency(calls[later])
        }
      }
    }
  }
}

fn sort_by_family(edit calls: List<Call>) {
  claim is_permutation(calls, old calls)
  claim are_siblings_together(calls)
  claim is_most_urgent_first(calls)

  calls.sort_by_int(call => Int(call.concern))
  var ranks = Map<Text, Int>()
  for at, call in calls {
    invariant every family, rank in ranks { 0 <= rank < at and family_of(calls[rank]) == family }
    invariant every done in 0..at {
      ranks.get(family_of(calls[done])) is some(rank) and rank <= done
    }

    _ = ranks.get_or_insert(call.case.pupil_day.pupil.family, at)
  }

  // A family's rank is the place of its most urgent call.
  spec by_urgency = calls
  prove every call in calls {
    ranks.get(family_of(call)) is some(rank) and urgency(by_urgency[rank]) >= urgency(call)
  }

  calls.sort_by_int(
    call => ranks.get(call.case.pupil_day.pupil.family) else panic("each family is ranked")
  )

  prove every call in calls {
    ranks.get(family_of(call)) is some(rank)
      and urgency(by_urgency[rank]) >= urgency(call)
      and calls.has(by_urgency[rank])
  }
}

// The pupil is marked absent from a lesson on their timetable, though a classmate is marked in. No
// note or trip covers its start, it isn't logged, and no other class has the pupil at that time.
spec fn skips(pupil_day: PupilDay, missed: Mark, school: [PupilDay]) -> Bool {
  missed.attendance is :absent
    and pupil_day.timetable.has(missed.lesson)
    and not is_away_at_start(pupil_day, missed.lesson)
    and not is_logged(pupil_day, missed.lesson)
    and (every mark in pupil_day.marks {
      mark.attendance is :absent or mark.lesson.time != missed.lesson.time
    })
    and any classmate in school {
      any mark in classmate.marks {
        mark.lesson == missed.lesson and mark.attendance is not :absent
      }
    }
}

pub fn review_school(pupil_days: [PupilDay]) -> Review {
  // A pupil who disappears is on the call list, whatever the rest of the school did.
  claim every pupil_day in pupil_days {
    if any mark in pupil_day.marks { vanishes_at(pupil_day, mark) } {
      any call in result.calls {
        call.case.pupil_day == pupil_day and call.concern is :disappeared
      }
    }
  }

  // So is one who skips a lesson, even if they come back.
  claim every pupil_day in pupil_days {
    if any mark in pupil_day.marks { skips(pupil_day, mark, pupil_days) } {
      any call in result.calls { call.case.pupil_day == pupil_day }
    }
  }

  // Every unexplained absence is on the call list, and nobody is on it without one.
  claim every case in result.cases {
    if any finding in case.assessment.findings { finding.outcome is :unexplained } {
      any call in result.calls { call.case == case }
    }
  }

  claim every call in result.calls {
    any finding in call.case.assessment.findings { finding.outcome is :unexplained }
  }

  // Each call has its pupil's own label, and nobody is listed twice.
  claim every call in result.calls {
    result.cases.has(call.case) and call.case.assessment.concern == call.concern
  }

  claim result.calls.size == result.cases.count(case => case.assessment.concern is not none)
  claim are_siblings_together(result.calls) and is_most_urgent_first(result.calls)

  // No pupil is left out, and nor is any mark.
  claim result.cases.size == pupil_days.size
  claim every at, case in result.cases { case.pupil_day == pupil_days[at] }
  claim every case in result.cases { case.assessment.findings.size == case.pupil_day.marks.size }
  claim every case in result.cases {
    every at, finding in case.assessment.findings { finding.mark == case.pupil_day.marks[at] }
  }

  claim every lesson: Lesson {
    result.all_absent_registers.has(lesson) == mistakes.is_all_absent(lesson, pupil_days)
  }

  // Each pupil's assessment is of their own day, so all that `assess` claims holds of it.
  claim every case in result.cases {
    case.assessment == outcome.assess(
      case.pupil_day,
      mistakes.doubted_registers(pupil_days, result.all_absent_registers),
    )
  }

  all_absent_registers = mistakes.all_absent_registers(pupil_days)
  doubted = mistakes.doubted_registers(pupil_days, all_absent_registers)
  cases =
    pupil_days.map(pupil_day => Case { pupil_day, assessment: outcome.assess(pupil_day, doubted) })
  prove every case in cases {
    every at, mark in case.pupil_day.marks {
      if skips(case.pupil_day, mark, pupil_days) {
        case.assessment.findings[at].outcome is :unexplained
      }
    }
  }

  var calls = cases.filter_map(case => Call { concern: try case.assessment.concern, case })
  sort_by_family(edit calls)
  Review { cases, calls, all_absent_registers }
}

// The calls that are still to make, and the families whose calls were left out.
pub data Shortlist { calls: List<Call>, left_out: Set<Text> }

// One of the family's pupils has a `called` entry at or after this minute.
pub spec fn is_rung_since(family: Text, minute: Int, cases: [Case]) -> Bool {
  any case in cases {
    case.pupil_day.pupil.family == family
      and any entry in case.pupil_day.log { entry.event is :called and entry.time >= minute }
  }
}

// The family was rung at or after the start of the pupil's first unexplained lesson.
spec fn is_asked_about(case: Case, cases: [Case]) -> Bool {
  any finding in case.assessment.findings {
    finding.outcome is :unexplained
      and is_rung_since(case.pupil_day.pupil.family, finding.mark.lesson.time.start, cases)
  }
}

// The family has pupils who need a call. Each has been asked about, and none has disappeared.
spec fn can_be_left_out(family: Text, cases: [Case]) -> Bool {
  (any case in cases {
    case.pupil_day.pupil.family == family and case.assessment.concern is not none
  })
    and every case in cases {
      if case.pupil_day.pupil.family == family and case.assessment.concern is some(concern) {
        concern is not :disappeared and is_asked_about(case, cases)
      }
    }
}

// When each family was last rung.
fn last_rung(cases: [Case]) -> Map<Text, Minute> {
  claim every family: Text {
    every minute: Int {
      (result.get(family) is some(time) and time >= minute) == is_rung_since(family, minute, cases)
    }
  }

  var times = Map<Text, Minute>()
  for at, case in cases {
    invariant every family: Text {
      every minute: Int {
        (times.get(family) is some(time) and time >= minute)
          == is_rung_since(family, minute, cases[..at])
      }
    }

    rung = case.pupil_day.log.filter(entry => entry.event is :called)
    latest = rung.map(entry => entry.time).max() else continue
    edit time = times.get_or_insert(case.pupil_day.pupil.family, latest)
    time = max(time, latest)
  }

  times
}

// A call says nothing of an absence that hadn't yet begun, or of a pupil who has disappeared.
fn Case.still_needs_call(self, rung_at: Minute?) -> Bool {
  concern = @assessment.concern else return false
  time = rung_at else return true
  concern is :disappeared
    or not @assessment.findings.any(
      finding => finding.outcome is :unexplained and finding.mark.lesson.time.start <= time
    )
}

fn Review.families_where(self, is_wanted: fn(Case) -> Bool) -> Set<Text> {
  Set.of(@cases.filter_map(case => if is_wanted(case) {
    case.pupil_day.pupil.family
  } else {
    none
  }))
}

// One call home does for all the siblings. But if any of them still needs one, they all stay.
pub fn Review.without_rung_families(self) -> Shortlist {
  claim every family: Text {
    result.left_out.has(family) == can_be_left_out(family, @cases)
  }

  // The other families' calls are all kept, in order.
  claim result.calls == @calls.filter(call => not result.left_out.has(family_of(call)))

  rung = last_rung(@cases)
  listed = @families_where(case => case.assessment.concern is not none)
  waiting = @families_where(case => case.still_needs_call(rung.get(case.pupil_day.pupil.family)))
  left_out = listed.difference(waiting)
  Shortlist {
    calls: @calls.filter(call => not left_out.has(call.case.pupil_day.pupil.family)),
    left_out,
  }
}
