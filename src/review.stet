// Assesses a whole school's day.
import ./attendance { Lesson, PupilDay }
import ./mistakes
import ./outcome { Assessment }

pub data Case { day: PupilDay, assessment: Assessment }

pub data Review { cases: List<Case>, empty_registers: Set<Lesson> }

pub fn review(days: [PupilDay]) -> Review {
  empty_registers = mistakes.empty_registers(days)
  doubted = mistakes.doubted_registers(days, empty_registers)
  cases = days.map(day => Case { day, assessment: outcome.assess(day, doubted) })
  Review { cases, empty_registers }
}
