// Judges every pair of prototypes on one rating. README.md gives the method.
import ../share/goal { max_goal }
import ../share/scale { SmallestGap }
import ../share/square
import ../share/square { Index, Side }
import ../share/verdict { min_testers, Verdict }
import ./evidence { Evidence }
import ./student
import ./study { Goal }

// The chance of a false winner, which all of a rating's pairs share.
const risk = 0.05

// Ratings are whole numbers, and rounding to one adds this much.
const least_noise = 1.0 / 12.0

// `first` has the earlier letter.
pub data Pair { first: Index, second: Index, gap: F64, verdict: Verdict }

// Without a clear best, it lists those that no other is ahead of.
pub type Headline = clear_best(Index) | no_clear_best(List<Index>)

// What it takes to settle the pairs that are too close to call, in finishers in each order.
pub type Outlook =
  | settled
  | wants(Goal)
  | may_exceed_any_goal  // That goes by the noise alone, and a wide gap would be settled sooner.
  | unsettled_by(Int)    // The comparison has this many, which meets any goal.

pub data Verdicts { margin: F64, pairs: List<Pair>, headline: Headline, outlook: Outlook }

// Whether a comparison of this many testers has verdicts, but is still short of its goal.
pub fn are_provisional(tester_count: Int, side: Side, goal: Goal) -> Bool {
  min_testers <= tester_count < goal * side
}

pub fn judge(found: Evidence, smallest_gap: SmallestGap) -> Verdicts {
  require found.tester_count >= min_testers

  // Every pair of prototypes is judged, with the margin that's shown.
  claim every second in 0..found.side {
    every first in 0..second {
      result.pairs.any(it => it.first == first and it.second == second)
    }
  }

  claim every pair in result.pairs {
    pair.first < pair.second < found.side
      and follows_the_rule(pair, result.margin, F64(smallest_gap))
  }

  claim sums_up(result.headline, result.pairs, found.side)

  // Nobody is told that the prototype with the lower scores is ahead, or is the clear best.
  claim every pair in result.pairs { favors_the_higher(pair, found.advantages) }
  claim if result.headline is :clear_best(best) {
    every other in 0..found.side {
      best < found.side and found.advantages[best] >= found.advantages[other]
    }
  }

  // More testers are asked for just if a pair is too close to call, and never fewer than today's.
  claim (result.outlook is :settled) == result.pairs.all(it => it.verdict is not :too_close)
  claim if result.outlook is :wants(rounds) { rounds * found.side > found.tester_count }

  // A lead is only told that some number in each order aren't enough once that many have finished.
  claim if result.outlook is :unsettled_by(rounds) {
    rounds >= 50 and rounds == found.tester_count / found.side
  }

  claim if result.outlook is :may_exceed_any_goal { found.tester_count < 50 * found.side }

  margin = margin_for(noise_of(found), found.tester_count, found.side)
  pairs = pairs_of(found, margin, F64(smallest_gap))
  is_unsettled = pairs.any(it => it.verdict is :too_close)
  Verdicts {
    margin,
    pairs,
    headline: headline_of(pairs, found.side),
    outlook: if is_unsettled { outlook_of(found, F64(smallest_gap)) } else { :settled },
  }
}

spec fn is_fair(pair: Pair, found: Evidence, margin: F64, smallest_gap: F64) -> Bool {
  pair.first < pair.second < found.side
    and follows_the_rule(pair, margin, smallest_gap)
    and favors_the_higher(pair, found.advantages)
}

spec fn follows_the_rule(pair: Pair, margin: F64, smallest_gap: F64) -> Bool {
  (is_small, is_sure) = (pair.gap + margin < smallest_gap, pair.gap > margin)
  match pair.verdict {
    :alike => is_small
    :ahead(_) => not is_small and is_sure
    :too_close => not is_small and not is_sure
  }
}

spec fn favors_the_higher(pair: Pair, totals: [Int]) -> Bool {
  :ahead(winner) = pair.verdict else return true
  (some(first), some(second)) = (totals.get(pair.first), totals.get(pair.second)) else return false
  (winner == pair.first and first >= second) or (winner == pair.second and second >= first)
}

fn degrees_of_freedom(tester_count: Int, side: Side) -> Int { (tester_count - 2) * (side - 1) }

fn noise_of(found: Evidence) -> F64 {
  score_count = F64(found.tester_count * found.side)
  degrees = F64(degrees_of_freedom(found.tester_count, found.side))
  max(F64(found.squares) / (score_count * score_count * degrees), least_noise)
}

fn margin_for(noise: F64, tester_count: Int, side: Side) -> F64 {
  pair_count = side * (side - 1) / 2
  t = student.critical_value(degrees_of_freedom(tester_count, side), risk / F64(pair_count))
  t * (2.0 * noise / F64(tester_count)).sqrt()
}

fn pairs_of(found: Evidence, margin: F64, smallest_gap: F64) -> List<Pair> {
  claim every second in 0..found.side {
    every first in 0..second { result.any(it => it.first == first and it.second == second) }
  }

  claim every pair in result { is_fair(pair, found, margin, smallest_gap) }

  var pairs = List<Pair>()
  for first in 0..found.side {
    invariant every pair in pairs { is_fair(pair, found, margin, smallest_gap) }
    invariant every a in 0..first {
      every b in a + 1..found.side { pairs.any(it => it.first == a and it.second == b) }
    }

    for second in first + 1..found.side {
      invariant every pair in pairs { is_fair(pair, found, margin, smallest_gap) }
      invariant every a in 0..first {
        every b in a + 1..found.side { pairs.any(it => it.first == a and it.second == b) }
      }

      invariant every b in first + 1..second {
        pairs.any(it => it.first == first and it.second == b)
      }

      pairs.push(pair_of(found, first, second, margin, smallest_gap))
    }
  }

  pairs
}

fn pair_of(found: Evidence, first: Index, second: Index, margin: F64, smallest_gap: F64) -> Pair {
  require first < second < found.side
  claim result.first == first and result.second == second
  claim is_fair(result, found, margin, smallest_gap)

  difference = found.advantages[first] - found.advantages[second]
  gap = F64(difference.abs()) / F64(found.tester_count)
  verdict: Verdict = if gap + margin < smallest_gap {
    :alike
  } else if gap > margin {
    :ahead(if difference > 0 { first } else { second })
  } else {
    :too_close
  }

  Pair { first, second, gap, verdict }
}

fn headline_of(pairs: [Pair], side: Side) -> Headline {
  claim sums_up(result, pairs, side)

  for best in square.all(side) {
    if pairs.all(it => not it.has(best) or it.verdict == :ahead(best)) { return :clear_best(best) }
  }

  :no_clear_best(square.all(side).filter(prototype => not pairs.any(it => it.beats(prototype))))
}

spec fn sums_up(headline: Headline, pairs: [Pair], side: Side) -> Bool {
  match headline {
    :clear_best(best) => best < side and is_ahead_of_all(pairs, best)
    :no_clear_best(unbeaten) => every prototype in 0..side {
      not is_ahead_of_all(pairs, prototype)
        and unbeaten.has(prototype) != is_behind_any(pairs, prototype)
    }
  }
}

spec fn is_ahead_of_all(pairs: [Pair], best: Index) -> Bool {
  every pair in pairs {
    if pair.first == best or pair.second == best { pair.verdict == :ahead(best) }
  }
}

spec fn is_behind_any(pairs: [Pair], prototype: Index) -> Bool {
  any pair in pairs {
    (pair.first == prototype or pair.second == prototype)
      and pair.verdict is :ahead(_)
      and pair.verdict != :ahead(prototype)
  }
}

// With a margin of under half the gap that matters, no pair can be too close to call.
fn outlook_of(found: Evidence, smallest_gap: F64) -> Outlook {
  claim result is not :settled
  claim if result is :wants(goal) { goal * found.side > found.tester_count }
  claim if result is :unsettled_by(reached) {
    reached >= 50 and reached == found.tester_count / found.side
  }

  claim if result is :may_exceed_any_goal { found.tester_count < 50 * found.side }

  finished = found.tester_count / found.side
  if finished >= max_goal { return :unsettled_by(finished) }

  noise = noise_of(found)
  for rounds in finished + 1..=max_goal {
    if margin_for(noise, rounds * found.side, found.side) < smallest_gap / 2.0 {
      return :wants(rounds)
    }
  }

  :may_exceed_any_goal
}

fn Pair.has(self, prototype: Index) -> Bool { @first == prototype or @second == prototype }

fn Pair.beats(self, prototype: Index) -> Bool {
  @has(prototype) and @verdict is :ahead(higher) and higher != prototype
}
