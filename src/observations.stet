// Reads a study's answers for its lead. The results, the closings and both CSV files are made from
// these.
import ../share/square
import ../share/square { Index, Side }
import ./access
import ./access { LedStudy }
import ./account
import ./answer { Answer }
import ./balance { Entry }
import ./state { State }

// An answer, with who gave it and what it was about.
pub type Observation {
  pub readonly tester_name: Text,
  pub readonly position: Index,
  pub readonly prototype: Index,
  pub readonly given: Answer,
}

pub fn of_testers(db: State, led: LedStudy, entries: [Entry]) -> List<Observation> {
  proved require every entry in entries { db.testers.row((led.id, entry.user_id)) == entry.tester }
  claim result == expected_observations(db, led.id, led.study.side(), entries)

  entries.flat_map(entry => of_tester(db, led, entry))
}

pub fn of_tester(db: State, led: LedStudy, entry: Entry) -> List<Observation> {
  claim if db.testers.row((led.id, entry.user_id)) == entry.tester {
    result == expected_observations_of(db, led.id, led.study.side(), entry)
  }

  side = led.study.side()
  positions = List.filled_by(side, position => position)
  prove positions == range_list(0, side)
  positions.filter_map(position => Observation {
    tester_name: account.name_of(db, entry.user_id),
    position,
    prototype: square.prototype_at(side, entry.tester.order, position),
    given: try access.answer_for_lead(db, led, entry.user_id, position),
  })
}

// ## What the saved rows call for, for the proofs

// Each saved answer of these testers, once, unless they've withdrawn.
pub spec fn expected_observations(
  db: State,
  study_id: Str,
  side: Side,
  entries: [Entry],
) -> [Observation] {
  entries.flat_map(entry => expected_observations_of(db, study_id, side, entry))
}

pub spec fn expected_observations_of(
  db: State,
  study_id: Str,
  side: Side,
  entry: Entry,
) -> [Observation] {
  if entry.tester.is_withdrawn { return [] }
  range_list(0, side).filter_map(at => expected_observation_at(db, study_id, side, entry, at))
}

// An answer is about the prototype that its tester's order has at its position.
pub spec fn expected_observation_at(
  db: State,
  study_id: Str,
  side: Side,
  entry: Entry,
  position: Index,
) -> Observation? {
  Observation {
    tester_name: account.name_of(db, entry.user_id),
    position,
    prototype: square.sequence(side, entry.tester.order)[position],
    given: try access.saved_answer(db, study_id, entry.user_id, position),
  }
}
