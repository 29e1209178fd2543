// What testers rate, and on what scale. A higher rating is better.

pub const top_rating = 7

pub type Rating = Int where 1 <= it <= top_rating, "Choose a rating from 1 to 7."

pub type Points = Decimal(1)

pub const smallest_gaps: List<Points> = [0.5, 1.0, 1.5, 2.0]

// The smallest gap between two prototypes' means that matters to a study's lead.
pub type SmallestGap = Points where smallest_gaps.has(it), "Choose 0.5, 1, 1.5 or 2 points."

pub fn points_text(gap: SmallestGap) -> Text {
  if gap == 1.0 { "1 point" } else { "{gap.text().replace(".0", "")} points" }
}

pub table Measure | label: Str  | question: Str                | worst: Str           | best: Str {
  sharpness       | "Sharpness" | "How sharp was the picture?" | "Very blurry"        | "Very sharp"
  comfort         | "Comfort"   | "How comfortable was it?"    | "Very uncomfortable" | "Very comfortable"
}

// The ratings from a group of answers, such as all those for one prototype.
pub data Scores { sharpness: List<Rating>, comfort: List<Rating> }

pub fn Scores.answer_count(self) -> Int { @sharpness.size }

pub fn Scores.ratings(self, measure: Measure) -> [Rating] {
  if measure is :sharpness { @sharpness } else { @comfort }
}

pub fn Scores.mean(self, measure: Measure) -> F64? {
  given = @ratings(measure)
  if given.is_empty() { return none }
  F64(given.sum(rating => Int(rating))) / F64(given.size)
}
