import random
import ../share/scale
import ./evidence { evidence_of, Sheet }

// Each text has one tester's scores, as digits, and the testers get each order in turn.
fn evidence_from(scores: [Str]) -> Evidence {
  side = scores[0].size
  sheets = List.filled_by(scores.size, i => Sheet {
    order: i % side,
    scores: scores[i].bytes.map(digit => Int(digit - '0')),
  })

  evidence_of(sheets, side)
}

const letters: List<Text> = ["A", "B", "C", "D", "E", "F", "G", "H"]

fn told(scores: [Str], smallest_gap: SmallestGap = 1.0) -> List<Text> {
  found = judge(evidence_from(scores), smallest_gap)
  headline = match found.headline {
    :clear_best(best) => "best {letters[best]}"
    :no_clear_best(unbeaten) => "among {unbeaten.map(it => letters[it]).join("")}"
  }

  ["{headline}, margin {found.margin.to_fixed(2)}"] + found.pairs.map(it => {
    "{letters[it.first]}{letters[it.second]} {it.gap.to_fixed(2)} {it.verdict.text(letters)}"
  })
}

test "two prototypes" {
  (sharpness, comfort) = (["73", "36", "63", "47"], ["63", "55", "54", "65"])
  expect noise_of(evidence_from(sharpness)) == 0.125 and noise_of(evidence_from(comfort)) == 0.625
  expect told(sharpness) == ["best A, margin 1.08", "AB 3.25 A is ahead"]
  expect told(comfort) == ["among AB, margin 2.41", "AB 0.75 Too close to call"]
}

test "three prototypes" {
  expect told(["743", "435", "463", "632", "546", "472"])
    == ["best A, margin 0.71", "AB 2.67 A is ahead", "AC 2.83 A is ahead", "BC 0.17 Alike"]
  expect told(["653", "642", "454", "762", "543", "443"]) == [
    "among AB, margin 1.25",
    "AB 0.33 Too close to call",
    "AC 1.00 Too close to call",
    "BC 1.33 B is ahead",
  ]
}

test "with no noise there's still a margin, and it's judged before it's rounded" {
  tired = ["753", "753", "753", "642", "642", "642"]
  expect noise_of(evidence_from(tired)) == 1.0 / 12.0
  expect judge(evidence_from(tired), 0.5).margin.to_fixed(4) == "0.5026"
  expect told(tired)
    == ["among ABC, margin 0.50", "AB 0.00 Alike", "AC 0.00 Alike", "BC 0.00 Alike"]
  expect told(tired, 0.5)[1..].all(it => it.ends_with("0.00 Too close to call"))
}

test "a gap that's sure, but too small to matter, makes no winner" {
  b_is_one_better = ["45", "54", "45", "54", "45", "54"]
  expect told(b_is_one_better, 1.0) == ["best B, margin 0.46", "AB 1.00 B is ahead"]
  expect told(b_is_one_better, 1.5) == ["among AB, margin 0.46", "AB 1.00 Alike"]
}

// Two prototypes that score alike on the whole, with this much noise.
fn outlook_with(rounds: Int, noise: F64) -> Outlook {
  n = 2 * rounds
  squares = (noise * F64(4 * n * n * (n - 2))).to_int() else panic("it's small")
  judge(Evidence { side: 2, tester_count: n, advantages: [0, 0], squares }, 0.5).outlook
}

// With 50 in each order t is 1.9845, so the margin is 0.25 at a noise of 0.7935.
test outlook_with {
  5, 0.79  => :wants(50)
  5, 0.80  => :may_exceed_any_goal
  49, 3.5  => :may_exceed_any_goal
  50, 3.5  => :unsettled_by(50)
  60, 4.0  => :unsettled_by(60)
  60, 0.79 => :settled
}

// ## Generated studies

type Rounds = Int where 1 <= it <= 12

// `quality` is how much each prototype is worth, and luck adds up to 2 to every score.
fn simulated(edit rng: random.Rng, quality: [Int], rounds: Int) -> List<Sheet> {
  side = quality.size
  List.filled_by(side * rounds, i => Sheet {
    order: i % side,
    scores: square.sequence(side, i % side).map(it => 1 + quality[it] + rng.below(3)),
  })
}

fn some_study(seed: Int, side: Side, rounds: Int) -> List<Sheet> {
  var rng = random.new(seed)
  quality = List.filled_by(side, _ => Int(rng.below(3)))
  simulated(edit rng, quality, if side == 2 { rounds + 1 } else { rounds })
}

pub data Mark { tester: Int, position: Int, prototype: Int, score: Int }

fn mean_of(marks: [Mark], is_in: fn(Mark) -> Bool) -> F64 {
  F64(marks.filter(is_in).sum(it => it.score)) / F64(marks.count(is_in))
}

fn plain_margin(noise: F64, n: Int, k: Int) -> F64 {
  t = student.critical_value((n - 2) * (k - 1), 0.05 / F64(k * (k - 1) / 2))
  t * (2.0 * noise / F64(n)).sqrt()
}

// The ticket's words, done plainly. It shares only t with the app, and student.tests checks that.
pub fn expect_as_the_ticket_says(found: Verdicts, marks: [Mark], k: Int, smallest_gap: F64) {
  (n, overall) = (marks.size / k, mean_of(marks, _ => true))
  var squares = 0.0
  for mark in marks {
    left = F64(mark.score)
      - mean_of(marks, it => it.tester == mark.tester)
      - mean_of(marks, it => it.position == mark.position)
      - mean_of(marks, it => it.prototype == mark.prototype)
      + 2.0 * overall
    squares += left * left
  }

  noise = max(squares / F64((n - 2) * (k - 1)), 1.0 / 12.0)
  margin = plain_margin(noise, n, k)
  expect found.margin.is_near(margin, 1e-9) and found.pairs.size == k * (k - 1) / 2

  means = List.filled_by(k, prototype => mean_of(marks, it => it.prototype == prototype))
  var wins = List.filled(k, 0), losses = List.filled(k, 0), at = 0
  for a in 0..k {
    for b in a + 1..k {
      (higher, lower) = if means[a] > means[b] { (a, b) } else { (b, a) }
      (gap, pair) = (means[higher] - means[lower], found.pairs[at])
      at += 1
      expect pair.first == a and pair.second == b and pair.gap.is_near(gap, 1e-9)
      if gap + margin < smallest_gap {
        expect pair.verdict is :alike
      } else if gap > margin {
        expect pair.verdict == :ahead(higher)
        wins[higher] += 1
        losses[lower] += 1
      } else {
        expect pair.verdict is :too_close
      }
    }
  }

  expect found.headline == match wins.find(k - 1) {
    some(best) => Headline.clear_best(best)
    none => Headline.no_clear_best(square.all(k).filter(it => losses[it] == 0))
  }

  if not found.pairs.any(it => it.verdict is :too_close) {
    expect found.outlook is :settled
    return
  }

  enough = List.filled_by(50, i => i + 1).first_where(rounds => {
    rounds * k > n and plain_margin(noise, rounds * k, k) < smallest_gap / 2.0
  })

  expect found.outlook == match enough {
    some(rounds) => Outlook.wants(rounds)
    none => if n < 50 * k { Outlook.may_exceed_any_goal } else { Outlook.unsettled_by(n / k) }
  }
}

test "the verdicts are those of the ticket's formulas" (
  seed: Int,
  side: Side,
  rounds: Rounds,
  choice: u8,
) {
  sheets = some_study(seed, side, rounds)
  var marks = List<Mark>()
  for tester, sheet in sheets {
    for position, prototype in square.sequence(side, sheet.order) {
      marks.push(Mark { tester, position, prototype, score: sheet.scores[position] })
    }
  }

  found = judge(evidence_of(sheets, side), scale.smallest_gaps[choice % 4])
  expect_as_the_ticket_says(found, marks, side, [0.5, 1.0, 1.5, 2.0][choice % 4])
}

test "shifting a position's scores, or a tester's, changes nothing at all" (
  seed: Int,
  side: Side,
  rounds: Rounds,
  shifts: List<(Bool, u8, i8)>,
) {
  var sheets = some_study(seed, side, rounds)
  before = judge(evidence_of(sheets, side), 1.0)
  for (is_position, which, amount) in shifts {
    if is_position {
      for edit sheet in sheets { sheet.scores[which % side] += amount }
    } else {
      for edit score in sheets[which % sheets.size].scores { score += amount }
    }

    expect judge(evidence_of(sheets, side), 1.0) == before
  }
}

test "of 4 identical prototypes and 8 testers, some pair has a winner at most 5% of the time" {
  var rng = random.new(1), false_winners = 0
  for _ in 0..2_000 {
    found = judge(evidence_of(simulated(edit rng, [2, 2, 2, 2], 2), 4), 1.0)
    if found.pairs.any(it => it.verdict is :ahead(_)) { false_winners += 1 }
  }

  expect 40 <= false_winners <= 100
}
