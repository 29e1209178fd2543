// The drawings on the results screen.
import ../../share/scale { top_rating, Measure, Rating, Scores }

pub fn mean_text(mean: F64?) -> Text { mean?.to_fixed(2) else "–" }

pub table ordinal(position: Int) -> Text {
  0    => "1st"
  1    => "2nd"
  2    => "3rd"
  else => "{position + 1}th"
}

// A bar for each rating, which is taller the more often it was given.
pub view Spread(ratings: [Rating], measure: Measure) {
  live counts = List.filled_by(top_rating, i => ratings.count(rating => rating == i + 1))
  live tallest = max(1, @counts.max() else 0)

  <svg
    class="spread {measure.name}"
    viewBox="0 0 140 42"
    role="img"
    aria-label="Answers at each rating: {@counts.map(count => "{count}").join(", ")}"
  >
    for i, count in @counts key i {
      height = 2 + 28 * count / @tallest
      <rect
        x="{i * 20}"
        y="{30 - height}"
        width="17"
        height="{height}"
        rx="2"
        class.unused={count == 0}
      />
      <text x="{i * 20 + 8}" y="41">"{i + 1}"</text>
    }
  </svg>
}

// The chart always shows the whole scale, so that a small change looks small.
pub view PositionChart(by_position: [Scores], measure: Measure) {
  live side = by_position.size

  <svg
    class="chart {measure.name}"
    viewBox="0 0 440 200"
    role="img"
    aria-label="Mean {measure.name} by position"
  >
    for rating in 1..=top_rating {
      y = y_of(F64(rating))
      <line class="rule" x1="24" x2="440" y1="{y}" y2="{y}"/>
      <text x="8" y="{y + 4.0}">"{rating}"</text>
    }
    for position, scores in by_position key position {
      x = x_of(position, @side)
      <text x="{x}" y="195">{ordinal(position)}</text>
      mean = scores.mean(measure) else continue
      if by_position.get(position + 1)?.mean(measure) is some(next) {
        <line
          class="trend"
          x1="{x}"
          y1="{y_of(mean)}"
          x2="{x_of(position + 1, @side)}"
          y2="{y_of(next)}"
        />
      }
      <circle cx="{x}" cy="{y_of(mean)}" r="5"/>
      <text class="value" x="{x}" y="{y_of(mean) - 11.0}">{mean_text(mean)}</text>
    }
  </svg>
}

// Each position is in the middle of an equal share of the width.
fn x_of(position: Int, side: Int) -> Int { 24 + 208 * (2 * position + 1) / side }

fn y_of(rating: F64) -> F64 { 200.0 - 25.0 * rating }
