// Proves that tiredness and harsh markers never make a winner. Nothing calls these functions.
import ../share/scale { Measure, SmallestGap }
import ../share/square
import ../share/square { position_of, prototype_at, Index, Side }
import ./balance
import ./evidence {
  evidence_of, exact_leftover, exact_squares, overall_total, position_total, prototype_total, Sheet,
}
import ./score_sheets { expected_sheets }
import ./state { State }
import ./verdicts { judge, Verdicts }

// The amounts can be anything. Make all but one zero, to shift just one tester or one position.
pub fn shifts_change_no_verdict(
  was: [Sheet],
  now: [Sheet],
  side: Side,
  rounds: Size,
  by_tester: [Int],
  by_position: [Int],
  smallest_gap: SmallestGap,
) -> (Verdicts, Verdicts) {
  proved require by_position.size == side and is_balanced(was, side, rounds)
  proved require are_shifted(was, now, by_tester, by_position)
  claim identical(result.0, result.1)

  (before, after) = (evidence_of(was, side), evidence_of(now, side))
  proof advantages_stay(was, now, side, rounds, by_tester, by_position)
  proof squares_stay(was, now, side, rounds, by_tester, by_position)
  prove before.advantages == after.advantages
  prove identical(before, after)
  (judge(before, smallest_gap), judge(after, smallest_gap))
}

// So that covers the sheets that a study's verdicts are made from.
pub proof fn the_compared_sheets_are_balanced(
  db: State,
  study_id: Text,
  side: Side,
  measure: Measure,
) {
  spec entries = db.entries_of(study_id)
  claim is_balanced(
    expected_sheets(db, study_id, side, balance.balanced(entries, side), measure),
    side,
    balance.full_rounds(entries, side),
  )

  counted = balance.balanced(entries, side)
  sheets = expected_sheets(db, study_id, side, counted, measure)
  prove sheets.size == counted.size
  prove every i in 0..sheets.size { sheets[i].order == counted[i].tester.order }
  prove sheets.map(it => it.order) == counted.map(it => it.tester.order)
  prove every order in 0..side {
    sheets.count(it => it.order == order) == counted.count(it => it.tester.order == order)
  }
}

// Each score has moved by its tester's amount, and by its position's.
spec fn are_shifted(was: [Sheet], now: [Sheet], by_tester: [Int], by_position: [Int]) -> Bool {
  now.size == was.size
    and by_tester.size == was.size
    and every i in 0..was.size { is_shifted(was[i], now[i], by_tester[i], by_position) }
}

spec fn is_shifted(was: Sheet, now: Sheet, amount: Int, by_position: [Int]) -> Bool {
  now.order == was.order
    and was.scores.size == by_position.size
    and now.scores.size == by_position.size
    and every at in 0..by_position.size {
      now.scores[at] == was.scores[at] + amount + by_position[at]
    }
}

spec fn is_balanced(sheets: [Sheet], side: Side, rounds: Int) -> Bool {
  sheets.size == side * rounds
    and sheets.all(it => it.order < side)
    and every order in 0..side { sheets.count(it => it.order == order) == rounds }
}

// Every prototype's total moves by the same amount, since each has every position equally often.
proof fn advantages_stay(
  was: [Sheet],
  now: [Sheet],
  side: Side,
  rounds: Size,
  by_tester: [Int],
  by_position: [Int],
) {
  require by_position.size == side, is_balanced(was, side, rounds)
  require are_shifted(was, now, by_tester, by_position)
  claim every prototype in 0..side {
    prototype_total(now, side, prototype)
      == prototype_total(was, side, prototype) + by_tester.sum() + rounds * by_position.sum()
  }

  prove every prototype in 0..side {
    prototype_total(now, side, prototype)
      == prototype_total(was, side, prototype) + by_tester.sum() + rounds * by_position.sum()
  } by {
    totals_move(was, now, side, by_tester, by_position, prototype)
    tiredness_is_shared(was, side, rounds, by_position, prototype, side)
  }
}

// `i` stands for a position, and also for a prototype.
proof fn totals_move(
  was: [Sheet],
  now: [Sheet],
  side: Side,
  by_tester: [Int],
  by_position: [Int],
  i: Index,
) {
  require i < side, by_position.size == side, are_shifted(was, now, by_tester, by_position)
  claim overall_total(now)
    == overall_total(was) + side * by_tester.sum() + was.size * by_position.sum()
  claim position_total(now, i)
    == position_total(was, i) + by_tester.sum() + was.size * by_position[i]
  claim prototype_total(now, side, i)
    == prototype_total(was, side, i) + by_tester.sum() + tiredness(was, side, by_position, i, side)

  if was.size > 0 {
    last = was.size - 1
    totals_move(was[..last], now[..last], side, by_tester[..last], by_position, i)
    sheet_moves(was[last], now[last], by_tester[last], by_position, side)
  }
}

proof fn sheet_moves(was: Sheet, now: Sheet, amount: Int, by_position: [Int], count: Size) {
  require is_shifted(was, now, amount, by_position), count <= by_position.size
  claim now.scores[..count].sum()
    == was.scores[..count].sum() + count * amount + by_position[..count].sum()

  if count > 0 { sheet_moves(was, now, amount, by_position, count - 1) }
}

// What the first `count` positions' shifts add to a prototype's total.
spec fn tiredness(
  sheets: [Sheet],
  side: Side,
  by_position: [Int],
  prototype: Index,
  count: Int,
) -> Int {
  require by_position.size == side

  sheets.sum(it => {
    position = position_of(side, it.order, prototype)
    if position < count { by_position[position] } else { 0 }
  })
}

proof fn tiredness_is_shared(
  sheets: [Sheet],
  side: Side,
  rounds: Size,
  by_position: [Int],
  prototype: Index,
  count: Size,
) {
  require prototype < side,
    count <= side,
    by_position.size == side,
    is_balanced(sheets, side, rounds)
  claim tiredness(sheets, side, by_position, prototype, count)
    == rounds * by_position[..count].sum()

  if count > 0 {
    tiredness_is_shared(sheets, side, rounds, by_position, prototype, count - 1)
    order = (prototype - prototype_at(side, 0, count - 1)).floor_mod(side)
    one_order_is_added(sheets, side, by_position, prototype, count - 1, order)
    prove sheets.count(it => it.order == order) == rounds
    prove by_position[..count].sum() == by_position[..count - 1].sum() + by_position[count - 1]
  }
}

proof fn one_order_is_added(
  sheets: [Sheet],
  side: Side,
  by_position: [Int],
  prototype: Index,
  position: Index,
  order: Index,
) {
  require position < side, order < side, by_position.size == side, sheets.all(it => it.order < side)
  require prototype_at(side, order, position) == prototype
  claim tiredness(sheets, side, by_position, prototype, position + 1)
    == tiredness(sheets, side, by_position, prototype, position)
      + sheets.count(it => it.order == order) * by_position[position]

  if sheets.last() is some(last) {
    one_order_is_added(sheets[..sheets.size - 1], side, by_position, prototype, position, order)
    prove (position_of(side, last.order, prototype) == position) == (last.order == order)
  }
}

proof fn squares_stay(
  was: [Sheet],
  now: [Sheet],
  side: Side,
  rounds: Size,
  by_tester: [Int],
  by_position: [Int],
) {
  require by_position.size == side, is_balanced(was, side, rounds)
  require are_shifted(was, now, by_tester, by_position)
  claim now.sum(it => exact_squares(now, side, it)) == was.sum(it => exact_squares(was, side, it))

  prove every i in 0..was.size {
    exact_squares(now, side, now[i]) == exact_squares(was, side, was[i])
  } by {
    prove every position in 0..side {
      exact_leftover(now, side, now[i], position) == exact_leftover(was, side, was[i], position)
    } by {
      leftover_stays(was, now, side, rounds, by_tester, by_position, i, position)
    }
  }

  prove now.map(it => exact_squares(now, side, it)) == was.map(it => exact_squares(was, side, it))
}

proof fn leftover_stays(
  was: [Sheet],
  now: [Sheet],
  side: Side,
  rounds: Size,
  by_tester: [Int],
  by_position: [Int],
  i: Size,
  position: Index,
) {
  require by_position.size == side, is_balanced(was, side, rounds)
  require are_shifted(was, now, by_tester, by_position), i < was.size, position < side
  claim exact_leftover(now, side, now[i], position) == exact_leftover(was, side, was[i], position)

  advantages_stay(was, now, side, rounds, by_tester, by_position)
  totals_move(was, now, side, by_tester, by_position, position)
  sheet_moves(was[i], now[i], by_tester[i], by_position, side)
}
