// Someone's part in one study, as it's saved, and how they're given an order.
import ../share/square { max_prototypes, Index, Side }

pub type TrialCount = Int where 0 <= it <= max_prototypes

pub data Tester {
  order: Index,
  active_at: Moment,  // When they joined, or last answered.
  answered: TrialCount = 0,
  is_withdrawn: Bool = false,
}

// Of the orders that are used least, this gives the lowest.
pub fn least_used_order(testers: [Tester], side: Side) -> Index {
  claim result < side
  claim every order in 0..side { uses(testers, result) <= uses(testers, order) }
  claim every order in 0..result { uses(testers, result) < uses(testers, order) }

  // Nobody doubles up on an order while another has no tester left in it.
  claim if testers.any(it => it.order == result and not it.is_withdrawn) {
    every order in 0..side { testers.any(it => it.order == order and not it.is_withdrawn) }
  }

  var best: Index = 0
  for order in 1..side {
    if uses(testers, order) < uses(testers, best) { best = order }
  }

  best
}

pub fn uses(testers: [Tester], order: Int) -> Int {
  testers.count(it => it.order == order and not it.is_withdrawn)
}
