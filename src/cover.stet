// The time that a parent's note or a school trip accounts for.
import ./span { Minute, Span }

// Minutes of travel, up to a whole day.
pub type Travel = Int where 0 <= it <= 24 * 60

pub type Source = note | trip

pub data Cover {
  source: Source,
  reason: Text,
  stated: Span,
  travel_before: Travel = 0,
  travel_after: Travel = 0,
  cut_off: Minute? = none,  // when the registers show that the pupil isn't on this trip
}

// The minute is in the cover's stated period or its travel allowance, and before any cut-off.
pub spec fn allows(cover: Cover, minute: Int) -> Bool {
  cover.stated.start - cover.travel_before <= minute < cover.stated.end + cover.travel_after
    and not (cover.cut_off is some(cut_off) and cut_off <= minute)
}

pub spec fn allows_all(covers: [Cover], lesson: Span) -> Bool {
  every minute in lesson.start..lesson.end {
    any cover in covers { allows(cover, minute) }
  }
}

// The cover as its row states it, whatever the registers say.
pub fn Cover.as_planned(self) -> Cover { Cover { ..self, cut_off: none } }

// When the pupil may leave school.
pub fn Cover.leaves(self) -> Int { @stated.start - @travel_before }

// When the pupil is due back.
pub fn Cover.returns(self) -> Int {
  planned = @stated.end + @travel_after
  min(planned, @cut_off else planned)
}

pub fn Cover.includes(self, minute: Int) -> Bool { @leaves() <= minute < @returns() }

// A trip that's cut off as it leaves touches nothing.
pub fn Cover.touches(self, period: Span) -> Bool {
  max(@leaves(), period.start) < min(@returns(), period.end)
}

// Whether every minute of the lesson is covered. One cover may take over where another ends.
pub fn is_covered(lesson: Span, covers: [Cover]) -> Bool {
  claim result == allows_all(covers, lesson)

  var reached: Int = lesson.start
  while reached < lesson.end {
    next = covers.first_where(cover => cover.includes(reached)) else return false
    reached = next.returns()
  }

  true
}
