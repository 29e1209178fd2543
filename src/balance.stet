// Chooses the testers that the balanced comparison uses.
import ../share/square { Side }
import ./tester { Tester }

pub data Entry { user_id: Text, tester: Tester }

pub fn balanced(entries: [Entry], side: Side) -> List<Entry> {
  // Every order has the same number.
  claim every a in 0..side {
    every b in 0..side {
      result.count(it => it.tester.order == a) == result.count(it => it.tester.order == b)
    }
  }

  // They've all finished, and none has withdrawn.
  claim every chosen in result {
    entries.has(chosen)
      and chosen.tester.finish_place is not none
      and not chosen.tester.is_withdrawn
  }

  // Nobody is used twice.
  claim if entries.all_distinct(it => it.user_id) { result.all_distinct(it => it.user_id) }

  // It's made of whole rounds, and nothing else.
  claim result.size == side * full_rounds(entries, side)
  claim every chosen in result { chosen.tester.order < side }
  claim every order in 0..side {
    result.count(it => it.tester.order == order) == full_rounds(entries, side)
  }

  // Nobody is passed over for someone in their order who finished later.
  claim every chosen in result {
    every other in entries {
      if finished_ahead(other.tester, chosen.tester) { result.has(other) }
    }
  }

  // No more could be used, since some order has no finisher left over.
  claim any order in 0..side {
    result.count(it => it.tester.order == order) == finisher_count(entries, order)
  }

  each_order = full_rounds(entries, side)
  var chosen = List<Entry>()
  for order in 0..side {
    invariant every other in 0..side {
      chosen.count(it => it.tester.order == other) == if other < order { each_order } else { 0 }
    }

    invariant chosen.size == order * each_order
    invariant every one in chosen { entries.has(one) and one.tester.order < order }

    // Those chosen so far are from earlier orders, so this one can't repeat any of them.
    invariant if entries.all_distinct(it => it.user_id) { chosen.all_distinct(it => it.user_id) }

    chosen.extend(earliest(entries, order, each_order))
  }

  chosen
}

spec fn finished_ahead(a: Tester, b: Tester) -> Bool {
  a.order == b.order
    and not a.is_withdrawn
    and a.finish_place is some(first)
    and b.finish_place is some(second)
    and first < second
}

// A round is one finisher from every order.
pub fn full_rounds(entries: [Entry], side: Side) -> Size {
  claim every order in 0..side { result <= finisher_count(entries, order) }
  claim any order in 0..side { result == finisher_count(entries, order) }

  var fewest = finisher_count(entries, 0)
  for order in 1..side { fewest = min(fewest, finisher_count(entries, order)) }
  fewest
}

pub fn finisher_count(entries: [Entry], order: Int) -> Size {
  // Without this, the claims above would hold if nobody were ever taken for a finisher.
  claim result == entries.count(
    it => it.tester.order == order
      and it.tester.finish_place is not none
      and not it.tester.is_withdrawn
  )

  entries.count(it => it.is_finisher_of(order))
}

fn earliest(entries: [Entry], order: Int, wanted: Size) -> List<Entry> {
  require wanted <= finisher_count(entries, order)
  claim result.size == wanted
  claim every chosen in result { entries.has(chosen) and chosen.is_finisher_of(order) }
  claim if entries.all_distinct(it => it.user_id) { result.all_distinct(it => it.user_id) }
  claim every chosen in result {
    every other in entries {
      if finished_ahead(other.tester, chosen.tester) { result.has(other) }
    }
  }

  var finishers = entries.filter(it => it.is_finisher_of(order))
  finishers.sort_by(it => it.tester.finish_place else 0)
  finishers.truncate(wanted)
  finishers
}

fn Entry.is_finisher_of(self, order: Int) -> Bool {
  @tester.order == order and @tester.stage() is :finished
}
