// Judges every pair of prototypes on one rating. README.md gives the method.
import ../share/scale { SmallestGap }
import ../share/square
import ../share/square { Index, Side }
import ../share/verdict { min_testers, Verdict }
import ./evidence { Evidence }
import ./student
import ./study { Goal }

// The chance of a false winner, which all of a rating's pairs share.
const risk = 0.05

// Ratings are whole numbers, and rounding to one adds this much.
const least_noise = 1.0 / 12.0

// `first` has the earlier letter.
pub data Pair { first: Index, second: Index, gap: F64, verdict: Verdict }

// Without a clear best, it lists those that no other is ahead of.
pub type Headline = clear_best(Index) | no_clear_best(List<Index>)

// How many finishers in each order should settle the pairs that are too close to call.
pub type Outlook = settled | wants(Goal) | beyond_any_goal

pub data Verdicts { margin: F64, pairs: List<Pair>, headline: Headline, outlook: Outlook }

pub fn judge(found: Evidence, smallest_gap: SmallestGap) -> Verdicts {
  require found.tester_count >= min_testers

  margin = margin_for(noise_of(found), found.tester_count, found.side)
  pairs = pairs_of(found, margin, F64(smallest_gap))
  is_unsettled = pairs.any(it => it.verdict is :too_close)
  Verdicts {
    margin,
    pairs,
    headline: headline_of(pairs, found.side),
    outlook: if is_unsettled { outlook_of(found, F64(smallest_gap)) } else { :settled },
  }
}

fn degrees_of_freedom(tester_count: Int, side: Side) -> Int { (tester_count - 2) * (side - 1) }

fn noise_of(found: Evidence) -> F64 {
  score_count = F64(found.tester_count * found.side)
  degrees = F64(degrees_of_freedom(found.tester_count, found.side))
  max(F64(found.squares) / (score_count * score_count * degrees), least_noise)
}

fn margin_for(noise: F64, tester_count: Int, side: Side) -> F64 {
  pair_count = side * (side - 1) / 2
  t = student.critical_value(degrees_of_freedom(tester_count, side), risk / F64(pair_count))
  t * (2.0 * noise / F64(tester_count)).sqrt()
}

fn pairs_of(found: Evidence, margin: F64, smallest_gap: F64) -> List<Pair> {
  var pairs = List<Pair>()
  for first in 0..found.side {
    for second in first + 1..found.side {
      pairs.push(pair_of(found, first, second, margin, smallest_gap))
    }
  }

  pairs
}

fn pair_of(found: Evidence, first: Index, second: Index, margin: F64, smallest_gap: F64) -> Pair {
  difference = found.advantages[first] - found.advantages[second]
  gap = F64(difference.abs()) / F64(found.tester_count)
  verdict: Verdict = if gap + margin < smallest_gap {
    :alike
  } else if gap > margin {
    :ahead(if difference > 0 { first } else { second })
  } else {
    :too_close
  }

  Pair { first, second, gap, verdict }
}

fn headline_of(pairs: [Pair], side: Side) -> Headline {
  for best in square.all(side) {
    if pairs.all(it => not it.has(best) or it.verdict == :ahead(best)) { return :clear_best(best) }
  }

  :no_clear_best(square.all(side).filter(prototype => not pairs.any(it => it.beats(prototype))))
}

// With a margin of under half the gap that matters, no pair can be too close to call.
fn outlook_of(found: Evidence, smallest_gap: F64) -> Outlook {
  noise = noise_of(found)
  var rounds = found.tester_count / found.side + 1
  while Goal.of(rounds) is some(goal) {
    if margin_for(noise, goal * found.side, found.side) < smallest_gap / 2.0 { return :wants(goal) }
    rounds += 1
  }

  :beyond_any_goal
}

fn Pair.has(self, prototype: Index) -> Bool { @first == prototype or @second == prototype }

fn Pair.beats(self, prototype: Index) -> Bool {
  @has(prototype) and @verdict is :ahead(higher) and higher != prototype
}
