// Lessons, and the marks that teachers give in them.
import ./span { Span }

// One class in one period of one date. Each lesson has its own register.
pub data Lesson { time: Span, period: Text, class: Text }

pub Lesson is Ordered

pub type Attendance = present | late | absent

pub data Mark { lesson: Lesson, attendance: Attendance }

pub fn Mark.is_sighting(self) -> Bool { @attendance is :present | :late }

// The pupil is marked in for a lesson that's wholly within the period.
pub fn Mark.is_sighting_within(self, period: Span) -> Bool {
  @is_sighting() and period.contains(@lesson.time)
}
