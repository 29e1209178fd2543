// The form that a tester fills in after one trial.
import ../share/scale { Measure, Rating }

pub type Comment = Text where it.char_count() <= 1_000, "Keep the comment to 1,000 characters."

// It doesn't name its prototype. That follows from the tester's order and the answer's position, so
// the two can't disagree.
pub data Answer { sharpness: Rating, comfort: Rating, comment: Comment = "" }

pub fn Answer.rating(self, measure: Measure) -> Int {
  if measure is :sharpness { @sharpness } else { @comfort }
}
