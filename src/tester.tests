// For other modules' tests, which can't set every field.
pub fn in_order(
  order: Index,
  answered: TrialCount = 0,
  finish_place: Int? = none,
  is_withdrawn: Bool = false,
) -> Tester {
  Tester { order, active_at: Moment.epoch(), answered, finish_place, is_withdrawn }
}

test "a finishing place isn't given again after its holder withdraws" {
  testing = Tester { order: 0, active_at: Moment.epoch() }
  first = Tester { ..testing, finish_place: 1, is_withdrawn: true }
  second = Tester { ..testing, finish_place: 2 }
  expect next_finish_place([testing]) == 1
  expect next_finish_place([second, testing, first]) == 3
}

test "the next place comes after the last one, even if there's a gap before that" {
  third = Tester { order: 0, active_at: Moment.epoch(), finish_place: 3 }
  expect next_finish_place([third, Tester { ..third, finish_place: 1 }]) == 4
}
