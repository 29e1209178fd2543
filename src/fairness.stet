// Proves what the app is for: in the balanced results, no prototype has more of its scores from
// tired eyes than another has. Nothing calls these functions.
import server/backend { User }
import ../share/square { prototype_at, Index, Side }
import ./balance
import ./balance { Entry }
import ./observations { expected_observations, expected_observations_of, Observation }
import ./results
import ./state { State }

pub fn every_prototype_has_every_position_equally(
  db: State,
  user: User,
  study_id: Text,
  prototype: Index,
  position: Index,
) -> Bool {
  proved require db.has_every_answer()
  claim if succeeds { result }

  found = results.of_study(user, db, study_id, :balanced)
  side = db.studies.get(study_id)?.side() else return false
  if prototype >= side or position >= side { return true }

  entries = db.entries_of(study_id)
  spec chosen = balance.balanced(entries, side)
  proof each_gives_one_score(db, study_id, side, chosen, prototype, position)
  proof one_order_has_the_cell(
    side,
    chosen,
    balance.full_rounds(entries, side),
    prototype,
    position,
  )
  scores = found.by_prototype.get(prototype)?.by_position.get(position) else return false
  spec rated = expected_observations(db, study_id, side, chosen)
  spec cell = rated.filter(it => it.prototype == prototype).filter(it => it.position == position)
  prove scores.answer_count() == cell.size
  proof cell_size(rated, prototype, position)
  scores.answer_count() == balance.full_rounds(entries, side)
}

proof fn cell_size(rated: [Observation], prototype: Index, position: Index) {
  claim rated.filter(it => it.prototype == prototype).filter(it => it.position == position).size
    == rated.count(it => it.prototype == prototype and it.position == position)
}

// A finisher gives a prototype one score at a position if their order has it there, and else none.
proof fn each_gives_one_score(
  db: State,
  study_id: Text,
  side: Side,
  chosen: [Entry],
  prototype: Index,
  position: Index,
) {
  require position < side
  require every entry in chosen { has_answered_all(db, study_id, side, entry) }
  claim expected_observations(db, study_id, side, chosen)
      .count(it => it.prototype == prototype and it.position == position)
    == chosen.count(it => prototype_at(side, it.tester.order, position) == prototype)

  if chosen.last() is some(last) {
    each_gives_one_score(db, study_id, side, chosen[..chosen.size - 1], prototype, position)
    one_gives_one_score(db, study_id, side, last, prototype, position)
  }
}

proof fn one_gives_one_score(
  db: State,
  study_id: Text,
  side: Side,
  entry: Entry,
  prototype: Index,
  position: Index,
) {
  require position < side, has_answered_all(db, study_id, side, entry)

  spec rated = expected_observations_of(db, study_id, side, entry)
  claim rated.count(it => it.prototype == prototype and it.position == position)
    == Int(prototype_at(side, entry.tester.order, position) == prototype)

  prove rated.size == side
  prove every i in 0..side {
    rated[i].position == i and rated[i].prototype == prototype_at(side, entry.tester.order, i)
  }

  count_differs_at(
    rated,
    position,
    it => it.prototype == prototype and it.position == position,
    _ => false,
  )
}

proof fn one_order_has_the_cell(
  side: Side,
  chosen: [Entry],
  rounds: Int,
  prototype: Index,
  position: Index,
) {
  require prototype < side, position < side
  require every entry in chosen { entry.tester.order < side }
  require every order in 0..side { chosen.count(it => it.tester.order == order) == rounds }
  claim chosen.count(it => prototype_at(side, it.tester.order, position) == prototype) == rounds

  order = (prototype - prototype_at(side, 0, position)).floor_mod(side)
  count_same(
    chosen,
    it => prototype_at(side, it.tester.order, position) == prototype,
    it => it.tester.order == order,
  )
}

spec fn has_answered_all(db: State, study_id: Text, side: Side, entry: Entry) -> Bool {
  not entry.tester.is_withdrawn and every position in 0..side {
    db.answers.row((study_id, entry.user_id, position))?.owner == entry.user_id
  }
}
