// Assesses a whole school's day, and lists the calls to make.
import ./attendance { Lesson, PupilDay }
import ./mistakes
import ./outcome { Assessment, Concern, vanishes_at }

pub data Case { day: PupilDay, assessment: Assessment }

pub data Call { concern: Concern, case: Case }

// `calls` has siblings side by side, and the family with the most urgent concern first.
pub data Review { cases: List<Case>, calls: List<Call>, empty_registers: Set<Lesson> }

fn sort_by_family(edit calls: List<Call>) {
  claim is_permutation(calls, old calls)

  calls.sort_by_int(call => Int(call.concern))
  var ranks = Map<Text, Int>()
  for at, call in calls { _ = ranks.get_or_insert(call.case.day.pupil.family, at) }
  calls.sort_by_int(
    call => ranks.get(call.case.day.pupil.family) else panic("each family is ranked")
  )
}

pub fn review_school(days: [PupilDay]) -> Review {
  // A pupil who disappears is on the call list, whatever the rest of the school did.
  claim every day in days {
    if any mark in day.marks { vanishes_at(day, mark) } {
      any call in result.calls { call.case.day == day and call.concern is :disappeared }
    }
  }

  // Every unexplained absence is on the call list, and nobody is on it without one.
  claim every case in result.cases {
    if any finding in case.assessment.findings { finding.outcome is :unexplained } {
      any call in result.calls { call.case == case }
    }
  }

  claim every call in result.calls {
    any finding in call.case.assessment.findings { finding.outcome is :unexplained }
  }

  // No pupil is left out, and nor is any mark.
  claim result.cases.size == days.size
  claim every at, case in result.cases { case.day == days[at] }
  claim every case in result.cases { case.assessment.findings.size == case.day.marks.size }
  claim every case in result.cases {
    every at, finding in case.assessment.findings { finding.mark == case.day.marks[at] }
  }

  // Each pupil's assessment is of their own day, so all that `assess` claims holds of it.
  claim every case in result.cases {
    case.assessment
      == outcome.assess(case.day, mistakes.doubted_registers(days, result.empty_registers))
  }

  empty_registers = mistakes.empty_registers(days)
  doubted = mistakes.doubted_registers(days, empty_registers)
  cases = days.map(day => Case { day, assessment: outcome.assess(day, doubted) })
  var calls = cases.filter_map(case => Call { concern: try case.assessment.concern, case })
  sort_by_family(edit calls)
  Review { cases, calls, empty_registers }
}
