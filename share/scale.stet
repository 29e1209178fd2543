// What testers rate, and on what scale. A higher rating is better.

pub const top_rating = 7

pub type Rating = Int where 1 <= it <= top_rating, "Choose a rating from 1 to 7."

pub table Measure | label: Str  | question: Str                | worst: Str           | best: Str {
  sharpness       | "Sharpness" | "How sharp was the picture?" | "Very blurry"        | "Very sharp"
  comfort         | "Comfort"   | "How comfortable was it?"    | "Very uncomfortable" | "Very comfortable"
}
