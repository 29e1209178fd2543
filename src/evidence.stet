// Boils one rating's scores down to all that its verdicts may depend on. It's in whole numbers, so
// tiredness and harsh marking cancel exactly, and leave nothing for rounding to tip a verdict with.
import ../share/square
import ../share/square { Index, Side }

// One finisher's scores, from their first trial to their last.
pub data Sheet { order: Index, scores: List<Int> }

pub data Evidence {
  side: Side,
  tester_count: Size,
  advantages: List<Int>,  // Each prototype's total score, less the first prototype's.
  squares: i128,  // The sum of the squared leftovers, each taken times the number of scores.
} where advantages.size == side

pub fn evidence_of(sheets: [Sheet], side: Side) -> Evidence {
  claim result.side == side and result.tester_count == sheets.size
  claim every prototype in 0..side {
    result.advantages[prototype]
      == prototype_total(sheets, side, prototype) - prototype_total(sheets, side, 0)
  }

  claim result.squares == sheets.sum(sheet => exact_squares(sheets, side, sheet))

  totals = totals_of(sheets, side)
  Evidence {
    side,
    tester_count: sheets.size,
    advantages: totals.by_prototype.map(total => total - totals.by_prototype[0]),
    squares: sheets.sum(sheet => squares_of(sheet, totals)),
  }
}

data Totals {
  side: Side,
  tester_count: Size,
  by_position: List<Int>,
  by_prototype: List<Int>,
  overall: Int,
}

fn totals_of(sheets: [Sheet], side: Side) -> Totals {
  claim are_totals(result, sheets, side)

  Totals {
    side,
    tester_count: sheets.size,
    by_position: List.filled_by(side, position => sheets.sum(it => it.scores[position])),
    by_prototype: List.filled_by(side, prototype => {
      sheets.sum(it => it.scores[square.position_of(side, it.order, prototype)])
    }),
    overall: sheets.sum(it => it.scores.sum()),
  }
}

fn squares_of(sheet: Sheet, totals: Totals) -> i128 {
  claim every sheets: List<Sheet> {
    if are_totals(totals, sheets, totals.side) {
      result == exact_squares(sheets, totals.side, sheet)
    }
  }

  square.all(totals.side).sum(position => {
    left = i128(leftover(sheet, position, totals))
    left * left
  })
}

// The score, minus its tester's mean, its position's and its prototype's, plus twice the overall
// mean. It's all multiplied by the number of scores, which makes each of those means whole.
fn leftover(sheet: Sheet, position: Index, totals: Totals) -> Int {
  (n, k) = (Int(totals.tester_count), Int(totals.side))
  prototype = square.prototype_at(totals.side, sheet.order, position)
  n * k * sheet.scores[position]
    - n * sheet.scores.sum()
    - k * totals.by_position[position]
    - k * totals.by_prototype[prototype]
    + 2 * totals.overall
}

// ## The same in numbers that can't overflow, for the proofs

pub spec fn score_at(sheet: Sheet, position: Int) -> Int { sheet.scores.get(position) else 0 }

pub spec fn position_total(sheets: [Sheet], position: Int) -> Int {
  sheets.sum(it => score_at(it, position))
}

pub spec fn prototype_total(sheets: [Sheet], side: Side, prototype: Index) -> Int {
  sheets.sum(it => score_at(it, square.position_of(side, it.order, prototype)))
}

pub spec fn overall_total(sheets: [Sheet]) -> Int { sheets.sum(it => it.scores.sum()) }

pub spec fn exact_leftover(sheets: [Sheet], side: Side, sheet: Sheet, position: Index) -> Int {
  sheets.size * side * score_at(sheet, position)
    - sheets.size * sheet.scores.sum()
    - side * position_total(sheets, position)
    - side * prototype_total(sheets, side, square.prototype_at(side, sheet.order, position))
    + 2 * overall_total(sheets)
}

pub spec fn exact_squares(sheets: [Sheet], side: Side, sheet: Sheet) -> Int {
  square.all(side).sum(position => {
    left = exact_leftover(sheets, side, sheet, position)
    left * left
  })
}

spec fn are_totals(totals: Totals, sheets: [Sheet], side: Side) -> Bool {
  totals.side == side
    and totals.tester_count == sheets.size
    and totals.overall == overall_total(sheets)
    and totals.by_position.size == side
    and totals.by_prototype.size == side
    and every i in 0..side {
      totals.by_position[i] == position_total(sheets, i)
        and totals.by_prototype[i] == prototype_total(sheets, side, i)
    }
}
