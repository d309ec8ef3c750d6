// The time that a parent's note or a school trip accounts for, as its row states it.
import ./span { Minute, Span }

// Minutes of travel, up to a whole day.
pub type Travel = Int where 0 <= it <= 24 * 60

pub type Source = note | trip

pub data Cover {
  source: Source,
  reason: Text,
  stated: Span,
  travel_before: Travel = 0,
  travel_after: Travel = 0,
}

// The minute is in the cover's stated period or its travel allowance.
pub spec fn allows(cover: Cover, minute: Int) -> Bool {
  cover.stated.start - cover.travel_before <= minute < cover.stated.end + cover.travel_after
}

pub spec fn allows_all(covers: [Cover], lesson: Span) -> Bool {
  every minute in lesson.start..lesson.end {
    any cover in covers { allows(cover, minute) }
  }
}

// When the pupil may leave school.
pub fn Cover.leaves(self) -> Int { @stated.start - @travel_before }

// When the pupil is due back.
pub fn Cover.returns(self) -> Int { @stated.end + @travel_after }

pub fn Cover.includes(self, minute: Int) -> Bool { @leaves() <= minute < @returns() }

pub fn Cover.touches(self, period: Span) -> Bool {
  @leaves() < period.end and period.start < @returns()
}

// A shorter cover, for just the minutes of this one that come before `end`, if there are any.
pub fn Cover.part_before(self, end: Minute) -> Cover? {
  claim if result is some(part) { part.source == @source }
  claim every minute: Int {
    (result is some(part) and allows(part, minute)) == (allows(self, minute) and minute < end)
  }

  if end <= @leaves() { return none }
  Cover {
    source: @source,
    reason: @reason,
    stated: Span { start: @leaves(), end: min(end, @returns()) },
  }
}

// Whether every minute of the lesson is covered. One cover may take over where another ends.
pub fn is_covered(lesson: Span, covers: [Cover]) -> Bool {
  claim result == allows_all(covers, lesson)

  var reached: Int = lesson.start
  while reached < lesson.end {
    next = covers.first_where(cover => cover.includes(reached)) else return false
    reached = next.returns()
  }

  true
}
