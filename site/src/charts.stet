// The drawings on the results screen.
import ../../share/scale { points_text, top_rating, Measure, Rating, Scores, SmallestGap }

pub fn mean_text(mean: F64?) -> Text { mean?.to_fixed(2) else "–" }

pub table ordinal(position: Int) -> Text {
  0    => "1st"
  1    => "2nd"
  2    => "3rd"
  else => "{position + 1}th"
}

// A bar for each rating, which is taller the more often it was given.
pub view Spread(ratings: [Rating], measure: Measure) {
  live counts = List.filled_by(top_rating, i => ratings.count(rating => rating == i + 1))
  live tallest = max(1, @counts.max() else 0)

  <svg
    class="spread {measure.name}"
    viewBox="0 0 140 42"
    role="img"
    aria-label="Answers at each rating: {@counts.map(count => "{count}").join(", ")}"
  >
    for i, count in @counts key i {
      height = 2 + 28 * count / @tallest
      <rect
        x="{i * 20}"
        y="{30 - height}"
        width="17"
        height="{height}"
        rx="2"
        class.unused={count == 0}
      />
      <text x="{i * 20 + 8}" y="41">"{i + 1}"</text>
    }
  </svg>
}

// The chart always shows the whole scale, so that a small change looks small.
pub view PositionChart(by_position: [Scores], measure: Measure) {
  live side = by_position.size

  <svg
    class="chart {measure.name}"
    viewBox="0 0 440 200"
    role="img"
    aria-label="Mean {measure.name} by position"
  >
    for rating in 1..=top_rating {
      y = y_of(F64(rating))
      <line class="rule" x1="24" x2="440" y1="{y}" y2="{y}"/>
      <text x="8" y="{y + 4.0}">"{rating}"</text>
    }
    for position, scores in by_position key position {
      x = x_of(position, @side)
      <text x="{x}" y="195">{ordinal(position)}</text>
      mean = scores.mean(measure) else continue
      if by_position.get(position + 1)?.mean(measure) is some(next) {
        <line
          class="trend"
          x1="{x}"
          y1="{y_of(mean)}"
          x2="{x_of(position + 1, @side)}"
          y2="{y_of(next)}"
        />
      }
      <circle cx="{x}" cy="{y_of(mean)}" r="5"/>
      <text class="value" x="{x}" y="{y_of(mean) - 11.0}">{mean_text(mean)}</text>
    }
  </svg>
}

// Each position is in the middle of an equal share of the width.
fn x_of(position: Int, side: Int) -> Int { 24 + 208 * (2 * position + 1) / side }

fn y_of(rating: F64) -> F64 { 200.0 - 25.0 * rating }

// A gap with its margin, against zero and the gap that matters. Shapes tell them apart, and not
// colors. A rating's pairs have the same `widest_gap`, so their drawings have the same scale.
pub view GapChart(
  gap: F64,
  margin: F64,
  smallest_gap: SmallestGap,
  widest_gap: F64,
  measure: Measure,
) {
  live span = Span { low: -margin, high: max(widest_gap + margin, F64(smallest_gap)) }

  (from, to) = (@span.x_of(gap - margin), @span.x_of(gap + margin))
  (zero, matters) = (@span.x_of(0.0), @span.x_of(F64(smallest_gap)))

  <svg
    class="gap {measure.name}"
    role="img"
    aria-label="From {(gap - margin).to_fixed(2)} to {(gap + margin).to_fixed(2)}, where {points_text(smallest_gap)} matters"
  >
    <line class="zero" x1="{zero}%" x2="{zero}%" y1="0" y2="40"/>
    <line class="matters" x1="{matters}%" x2="{matters}%" y1="0" y2="40"/>

    // The labels face away from each other, since a wide margin brings the lines close together.
    <text class="left" x="{zero}%" dx="-4" y="38">"0"</text>
    <text class="right" x="{matters}%" dx="4" y="38">"{F64(smallest_gap)}"</text>
    <line class="margin" x1="{from}%" x2="{to}%" y1="14" y2="14"/>
    <line class="cap" x1="{from}%" x2="{from}%" y1="8" y2="20"/>
    <line class="cap" x1="{to}%" x2="{to}%" y1="8" y2="20"/>
    <circle cx="{@span.x_of(gap)}%" cy="14" r="5"/>
  </svg>
}

data Span { low: F64, high: F64 }

// As a percentage of the width, with room at each side for a label.
fn Span.x_of(self, points: F64) -> F64 { 5.0 + 84.0 * (points - @low) / (@high - @low) }
