// Decides what each mark means, and whether a pupil's day needs a call home.
import ./attendance { Lesson, Mark }
import ./cover { is_covered }
import ./endings { counts_for }
import ./entry { Entry }
import ./log_rules {
  entry_for_absence, entry_for_lateness, is_latest_to_log, is_latest_to_stand, is_logged,
  stands_at_start,
}
import ./mistakes { Mistake, has_grounds }
import ./pupil_day { PupilDay, is_accounted_for, is_away, is_away_at_start }
import ./sightings { is_seen_since, last_sighting, seen_since, seen_that_day }

pub type Outcome =
  | present
  | late
  | late_excused        // by a note or a trip
  | late_logged(Entry)  // excused by the log
  | excused
  | on_trip
  | logged(Entry)
  | mistake(Mistake)
  | unexplained

// Why a pupil needs a call, with the most urgent first.
pub type Concern =
  | disappeared  // seen earlier, and not since an unexplained absence
  | not_arrived  // not seen all day
  | seen_since   // seen again after every unexplained absence

pub data Finding { mark: Mark, outcome: Outcome }

pub data Assessment { findings: List<Finding>, concern: Concern? }

pub spec fn is_absence_outcome(outcome: Outcome) -> Bool {
  outcome is :excused | :on_trip | :logged(_) | :mistake(_) | :unexplained
}

// Every minute of the lesson is in the stated period or travel allowance of a note that's in force.
pub spec fn notes_allow(pupil_day: PupilDay, mark: Mark) -> Bool {
  every minute in mark.lesson.time.start..mark.lesson.time.end {
    any cover in pupil_day.covers {
      cover.planned.source is :note and counts_for(cover, mark.lesson, minute)
    }
  }
}

// The pupil was in school, then missed a lesson without a reason, and hasn't been seen since.
pub spec fn vanishes_at(pupil_day: PupilDay, missed: Mark) -> Bool {
  missed.attendance is :absent
    and not is_accounted_for(pupil_day, missed.lesson)
    and seen_that_day(pupil_day)
    and not seen_since(pupil_day, missed.lesson)
}

fn outcome_of(mark: Mark, pupil_day: PupilDay, doubted: Set<Lesson>) -> Outcome {
  time = mark.lesson.time
  covers = pupil_day.covers_for(mark.lesson)
  match mark.attendance {
    :present => :present
    :late if covers.any(cover => cover.includes(time.start)) => :late_excused
    :late if entry_for_lateness(pupil_day, mark.lesson) is some(entry) => :late_logged(entry)
    :late => :late
    :absent if is_covered(time, covers.filter(cover => cover.source is :note)) => :excused
    :absent if is_covered(time, covers) => :on_trip
    :absent if entry_for_absence(pupil_day, mark.lesson) is some(entry) => :logged(entry)
    :absent if mistakes.explain(mark.lesson, pupil_day, doubted) is some(mistake) =>
      :mistake(mistake)
    :absent => :unexplained
  }
}

fn concern_of(findings: [Finding], pupil_day: PupilDay) -> Concern? {
  unexplained = findings.filter(finding => finding.outcome is :unexplained)
  if unexplained.is_empty() { return none }
  if last_sighting(pupil_day) is none { return :not_arrived }
  if unexplained.all(finding => is_seen_since(pupil_day, finding.mark.lesson)) {
    return :seen_since
  }

  :disappeared
}

// `doubted` has the lessons whose whole register looks wrong.
pub fn assess(pupil_day: PupilDay, doubted: Set<Lesson>) -> Assessment {
  // Each mark gets exactly one outcome, and is itself left as it was.
  claim result.findings.size == pupil_day.marks.size
  claim every at, finding in result.findings { finding.mark == pupil_day.marks[at] }
  claim every finding in result.findings {
    is_absence_outcome(finding.outcome) == (finding.mark.attendance is :absent)
  }

  // A present mark stays present, whatever the notes say.
  claim every finding in result.findings {
    (finding.outcome is :present) == (finding.mark.attendance is :present)
  }

  // Notes excuse just the absences that are wholly within their periods and travel allowances.
  claim every finding in result.findings {
    (finding.outcome is :excused)
      == (finding.mark.attendance is :absent and notes_allow(pupil_day, finding.mark))
  }

  // Lateness is excused just when the pupil wasn't due at the start of the lesson.
  claim every finding in result.findings {
    (finding.outcome is :late_excused)
      == (finding.mark.attendance is :late and is_away_at_start(pupil_day, finding.mark.lesson))
  }

  // Failing that, it's excused just when an entry stands then, and by the latest that does.
  claim every finding in result.findings {
    (finding.outcome is :late_logged(_))
      == (finding.mark.attendance is :late
        and not is_away_at_start(pupil_day, finding.mark.lesson)
        and any entry in pupil_day.log { stands_at_start(pupil_day, entry, finding.mark.lesson) })
  }

  claim every finding in result.findings {
    if finding.outcome is :late_logged(entry) {
      is_latest_to_stand(pupil_day, entry, finding.mark.lesson)
    }
  }

  // An absence is excused or on a trip just when notes and trips cover all of it.
  claim every finding in result.findings {
    (finding.outcome is :excused | :on_trip)
      == (finding.mark.attendance is :absent and is_away(pupil_day, finding.mark.lesson))
  }

  // Any other absence is logged just when an entry accounts for it, and by the latest that does.
  claim every finding in result.findings {
    (finding.outcome is :logged(_))
      == (finding.mark.attendance is :absent
        and not is_away(pupil_day, finding.mark.lesson)
        and is_logged(pupil_day, finding.mark.lesson))
  }

  claim every finding in result.findings {
    if finding.outcome is :logged(entry) { is_latest_to_log(pupil_day, entry, finding.mark.lesson) }
  }

  // An absence is put down to a mistake just when there are grounds for one.
  claim every finding in result.findings {
    if finding.outcome is :mistake(mistake) {
      has_grounds(mistake, finding.mark.lesson, pupil_day, doubted)
    }
  }

  claim every finding in result.findings {
    every mistake: Mistake {
      if finding.outcome is :unexplained {
        not has_grounds(mistake, finding.mark.lesson, pupil_day, doubted)
      }
    }
  }

  // A pupil needs a call just when they have an unexplained absence.
  claim (result.concern is not none)
    == any finding in result.findings { finding.outcome is :unexplained }

  // One who disappears is always reported as that, however doubtful the register is. Each label is
  // true of the pupil, since a call that's neither of these can only be for one who was seen since.
  claim (result.concern == :disappeared)
    == any mark in pupil_day.marks { vanishes_at(pupil_day, mark) }
  claim if result.concern is some(concern) {
    (concern is :not_arrived) == not seen_that_day(pupil_day)
  }

  findings =
    pupil_day.marks.map(mark => Finding { mark, outcome: outcome_of(mark, pupil_day, doubted) })
  Assessment { concern: concern_of(findings, pupil_day), findings }
}
