// Someone's part in one study, as it's saved, and how they're given an order.
import calls
import server/store
import ../share/square { max_prototypes, Index, Side }

pub type TrialCount = Int where 0 <= it <= max_prototypes

pub type Tester {
  pub order: Index,
  pub active_at: Moment,  // When they joined, or last answered.
  pub answered: TrialCount = 0,

  // This is 1 for the study's first finisher. It isn't a time, which could tie or be set back.
  pub finish_place: Int? = none,
  pub readonly is_withdrawn: Bool = false,
}

pub Tester is store.Row

pub fn Tester.new(order: Index, active_at: Moment) -> Tester { Tester { order, active_at } }

// No other function withdraws anyone, and main.stet lists those that may call this one.
pub fn Tester.withdrawn(self) -> Tester {
  // The rules and the code both call this, so only this claim would notice a mistake in it.
  claim result.is_withdrawn
    and (result.order, result.active_at, result.answered, result.finish_place)
      == (@order, @active_at, @answered, @finish_place)

  Tester { ..self, is_withdrawn: true }
}

pub type Stage = testing | finished | withdrawn

pub fn Tester.stage(self) -> Stage {
  if @is_withdrawn { return :withdrawn }
  if @finish_place is none { :testing } else { :finished }
}

// The rules would all hold if every answer were refused, so this claims exactly when one is taken.
pub fn Tester.check_is_due(self, position: Index, side: Side) {
  claim succeeds
    == (position == @answered and position < side and @finish_place is none and not @is_withdrawn)

  if @is_withdrawn {
    fail calls.invalid("You're no longer in this study, so that wasn't saved.")
  }

  if position < @answered {
    fail calls.invalid("You've already answered for that trial, and your first answer stands.")
  }

  if @finish_place is not none or position >= side { fail calls.invalid("There's no such trial.") }
  if position > @answered {
    fail calls.invalid("Answer for trial {@answered + 1} first.")
  }
}

// Someone who withdraws keeps their place, so no place is given twice.
pub fn next_finish_place(testers: [Tester]) -> Int {
  // A late finisher never ties with an earlier one, or gets ahead of them.
  claim every other in testers {
    if other.finish_place is some(place) { place < result }
  }

  // Places start at 1, and none is skipped.
  claim result == 1 or (result > 1 and testers.any(it => it.finish_place == result - 1))

  var last = 0
  for other in testers { last = max(last, other.finish_place else 0) }
  last + 1
}

// Of the orders that are used least, this gives the lowest.
pub fn least_used_order(testers: [Tester], side: Side) -> Index {
  claim result < side
  claim every order in 0..side { uses(testers, result) <= uses(testers, order) }
  claim every order in 0..result { uses(testers, result) < uses(testers, order) }

  // Nobody doubles up on an order while another has no tester left in it.
  claim if testers.any(it => it.order == result and not it.is_withdrawn) {
    every order in 0..side { testers.any(it => it.order == order and not it.is_withdrawn) }
  }

  var best: Index = 0
  for order in 1..side {
    if uses(testers, order) < uses(testers, best) { best = order }
  }

  best
}

pub fn uses(testers: [Tester], order: Int) -> Int {
  // The rules and the code both call this, so only this claim would notice a mistake in it.
  claim result
    == testers.count(it => it.order == order)
      - testers.count(it => it.order == order and it.is_withdrawn)

  testers.count(it => it.order == order and not it.is_withdrawn)
}
