import ./tester { in_order }

fn entry(user_id: Str, order: Int, finish_place: Int?, is_withdrawn: Bool = false) -> Entry {
  Entry { user_id, tester: in_order(order, finish_place: finish_place, is_withdrawn: is_withdrawn) }
}

fn chosen_ids(entries: [Entry], side: Side) -> List<Text> {
  balanced(entries, side).map(it => it.user_id).sorted()
}

expect chosen_ids([], 2).is_empty()

test "nobody is used while an order has no finisher" {
  unfinished = each(entry("cy", 2, none), entry("cy", 2, 3, is_withdrawn: true))
  expect chosen_ids([entry("ann", 0, 1), entry("bo", 1, 2), unfinished], 3).is_empty()
}

test "the first to finish is used, wherever they're listed" {
  expect chosen_ids([entry("ann", 0, 3), entry("bo", 1, 2), entry("cy", 0, 1)], 2) == ["bo", "cy"]
}

// The model goes through the finishers as they came in, and seats a round whenever every order has
// someone waiting.
test "it matches seating one round at a time" (arrivals: List<(u8, u8)>) {
  side = each(2, 3)
  var entries = List<Entry>(), queues = List.filled(side, List<Text>()), seated = List<Text>()
  for i, (pick, fate) in arrivals {
    (order, has_finished, is_withdrawn) = (Int(pick) % side, fate % 5 != 1, fate % 7 == 2)
    place: Int? = if has_finished { i + 1 } else { none }
    entries.insert(Int(fate) % (i + 1), entry("{i}", order, place, is_withdrawn))
    if has_finished and not is_withdrawn { queues[order].push("{i}") }
    if queues.all(queue => not queue.is_empty()) {
      for edit queue in queues { seated.push(queue.remove(0)) }
    }
  }

  expect chosen_ids(entries, side) == seated.sorted()
}
