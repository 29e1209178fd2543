// Boils one rating's scores down to all that its verdicts may depend on. It's in whole numbers, so
// tiredness and harsh marking cancel exactly, and leave nothing for rounding to tip a verdict with.
import ../share/square
import ../share/square { Index, Side }

// One finisher's scores, from their first trial to their last.
pub data Sheet { order: Index, scores: List<Int> }

pub data Evidence {
  side: Side,
  tester_count: Size,
  advantages: List<Int>,  // Each prototype's total score, less the first prototype's.
  squares: i128,  // The sum of the squared leftovers, each taken times the number of scores.
}

pub fn evidence_of(sheets: [Sheet], side: Side) -> Evidence {
  totals = totals_of(sheets, side)
  Evidence {
    side,
    tester_count: sheets.size,
    advantages: totals.by_prototype.map(total => total - totals.by_prototype[0]),
    squares: sheets.sum(sheet => squares_of(sheet, totals)),
  }
}

data Totals {
  side: Side,
  tester_count: Size,
  by_position: List<Int>,
  by_prototype: List<Int>,
  overall: Int,
}

fn totals_of(sheets: [Sheet], side: Side) -> Totals {
  Totals {
    side,
    tester_count: sheets.size,
    by_position: List.filled_by(side, position => sheets.sum(it => it.scores[position])),
    by_prototype: List.filled_by(side, prototype => {
      sheets.sum(it => it.scores[square.position_of(side, it.order, prototype)])
    }),
    overall: sheets.sum(it => it.scores.sum()),
  }
}

fn squares_of(sheet: Sheet, totals: Totals) -> i128 {
  square.all(totals.side).sum(position => {
    left = i128(leftover(sheet, position, totals))
    left * left
  })
}

// The score, minus its tester's mean, its position's and its prototype's, plus twice the overall
// mean. It's all multiplied by the number of scores, which makes each of those means whole.
fn leftover(sheet: Sheet, position: Index, totals: Totals) -> Int {
  (n, k) = (Int(totals.tester_count), Int(totals.side))
  prototype = square.prototype_at(totals.side, sheet.order, position)
  n * k * sheet.scores[position]
    - n * sheet.scores.sum()
    - k * totals.by_position[position]
    - k * totals.by_prototype[prototype]
    + 2 * totals.overall
}
