import random
import ../share/scale
import ./evidence { evidence_of, Sheet }
import ./helpers/plain_method { expect_plain_method_agrees, Mark }

// Each text has one tester's scores, as digits, and the testers get each order in turn.
fn evidence_from(scores: [Str]) -> Evidence {
  side = scores[0].size
  sheets = List.filled_by(scores.size, i => Sheet {
    order: i % side,
    scores: scores[i].bytes.map(digit => Int(digit - '0')),
  })

  evidence_of(sheets, side)
}

const letters: List<Text> = ["A", "B", "C", "D", "E", "F", "G", "H"]

fn told(scores: [Str], smallest_gap: SmallestGap = 1.0) -> List<Text> {
  found = judge(evidence_from(scores), smallest_gap)
  headline = match found.headline {
    :clear_best(best) => "best {letters[best]}"
    :no_clear_best(unbeaten) => "among {unbeaten.map(it => letters[it]).join("")}"
  }

  ["{headline}, margin {found.margin.to_fixed(2)}"] + found.pairs.map(it => {
    "{letters[it.first]}{letters[it.second]} {it.gap.to_fixed(2)} {it.verdict.text(letters)}"
  })
}

test "two prototypes" {
  (sharpness, comfort) = (["73", "36", "63", "47"], ["63", "55", "54", "65"])
  expect noise_of(evidence_from(sharpness)) == 0.125 and noise_of(evidence_from(comfort)) == 0.625
  expect told(sharpness) == ["best A, margin 1.08", "AB 3.25 A is ahead"]
  expect told(comfort) == ["among AB, margin 2.41", "AB 0.75 Too close to call"]
}

test "three prototypes" {
  expect told(["743", "435", "463", "632", "546", "472"])
    == ["best A, margin 0.71", "AB 2.67 A is ahead", "AC 2.83 A is ahead", "BC 0.17 Alike"]
  expect told(["653", "642", "454", "762", "543", "443"]) == [
    "among AB, margin 1.25",
    "AB 0.33 Too close to call",
    "AC 1.00 Too close to call",
    "BC 1.33 B is ahead",
  ]
}

test "with no noise there's still a margin, and it's judged before it's rounded" {
  tired = ["753", "753", "753", "642", "642", "642"]
  expect noise_of(evidence_from(tired)) == 1.0 / 12.0
  expect judge(evidence_from(tired), 0.5).margin.to_fixed(4) == "0.5026"
  expect told(tired)
    == ["among ABC, margin 0.50", "AB 0.00 Alike", "AC 0.00 Alike", "BC 0.00 Alike"]
  expect told(tired, 0.5)[1..].all(it => it.ends_with("0.00 Too close to call"))
}

test "a gap that's sure, but too small to matter, makes no winner" {
  b_is_one_better = ["45", "54", "45", "54", "45", "54"]
  expect told(b_is_one_better, 1.0) == ["best B, margin 0.46", "AB 1.00 B is ahead"]
  expect told(b_is_one_better, 1.5) == ["among AB, margin 0.46", "AB 1.00 Alike"]
}

// Two prototypes that score alike on the whole, with this much noise.
fn outlook_with(rounds: Int, noise: F64) -> Outlook {
  n = 2 * rounds
  squares = (noise * F64(4 * n * n * (n - 2))).to_int() else panic("it's small")
  judge(Evidence { side: 2, tester_count: n, advantages: [0, 0], squares }, 0.5).outlook
}

// With 50 in each order t is 1.9845, so the margin is 0.25 at a noise of 0.7935.
test outlook_with {
  5, 0.79  => :wants(50)
  5, 0.80  => :may_exceed_any_goal
  49, 3.5  => :may_exceed_any_goal
  50, 3.5  => :unsettled_by(50)
  60, 4.0  => :unsettled_by(60)
  60, 0.79 => :settled
}

// ## Generated studies

type Rounds = Int where 1 <= it <= 12

// `quality` is how much each prototype is worth, and luck adds up to 2 to every score.
fn simulated(edit rng: random.Rng, quality: [Int], rounds: Int) -> List<Sheet> {
  side = quality.size
  List.filled_by(side * rounds, i => Sheet {
    order: i % side,
    scores: square.sequence(side, i % side).map(it => 1 + quality[it] + rng.below(3)),
  })
}

fn some_study(seed: Int, side: Side, rounds: Int) -> List<Sheet> {
  var rng = random.new(seed)
  quality = List.filled_by(side, _ => Int(rng.below(3)))
  simulated(edit rng, quality, if side == 2 { rounds + 1 } else { rounds })
}

test "the verdicts are those of the plain method" (
  seed: Int,
  side: Side,
  rounds: Rounds,
  choice: u8,
) {
  sheets = some_study(seed, side, rounds)
  var marks = List<Mark>()
  for tester, sheet in sheets {
    for position, prototype in square.sequence(side, sheet.order) {
      marks.push(Mark { tester, position, prototype, score: sheet.scores[position] })
    }
  }

  found = judge(evidence_of(sheets, side), scale.smallest_gaps[choice % 4])
  expect_plain_method_agrees(found, marks, side, [0.5, 1.0, 1.5, 2.0][choice % 4])
}

test "shifting a position's scores, or a tester's, changes nothing at all" (
  seed: Int,
  side: Side,
  rounds: Rounds,
  shifts: List<(Bool, u8, i8)>,
) {
  var sheets = some_study(seed, side, rounds)
  before = judge(evidence_of(sheets, side), 1.0)
  for (is_position, which, amount) in shifts {
    if is_position {
      for edit sheet in sheets { sheet.scores[which % side] += amount }
    } else {
      for edit score in sheets[which % sheets.size].scores { score += amount }
    }

    expect judge(evidence_of(sheets, side), 1.0) == before
  }
}

test "of 4 identical prototypes and 8 testers, some pair has a winner at most 5% of the time" {
  var rng = random.new(1), false_winners = 0
  for _ in 0..2_000 {
    found = judge(evidence_of(simulated(edit rng, [2, 2, 2, 2], 2), 4), 1.0)
    if found.pairs.any(it => it.verdict is :ahead(_)) { false_winners += 1 }
  }

  expect 40 <= false_winners <= 100
}
