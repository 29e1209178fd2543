// Proves that a closing's line says what the results said then, and goes on saying it. None of this
// is run.
import server/backend { User }
import ../share/scale { Measure }
import ../share/square { Side }
import ./access
import ./balance
import ./balance { Entry }
import ./closing { Closing }
import ./closings {
  expected_line, expected_outcome, expected_sheet_by_id, expected_sheets_by_id, ClosingLine,
}
import ./observations { expected_observation_at, expected_observations_of }
import ./results
import ./results { HeadToHead }
import ./score_sheets { expected_sheets, sheet_of }
import ./state { keeps_history, State }
import ./study { Study }

// ## It says what the results said

// `closing_now` is what a closing saves, by `State.rules`.
pub fn a_new_line_says_what_the_results_say(
  db: State,
  user: User,
  study_id: Text,
  number: Int,
  now: Moment,
) -> ProofOnly<Bool> {
  claim if succeeds { result }

  found = results.of_study(user, db, study_id, :balanced)
  study = db.studies.get(study_id) else return proof_only(false)
  saved = db.closing_now(study_id, study, now)
  chosen = balance.balanced(db.entries_of(study_id), study.side())
  proof repeats_the_verdicts(db, study_id, study, chosen, number, saved)
  spec line = expected_line(db, study_id, study, number, saved)
  proof_only(
    line.at == now
      and line.goal == study.plan.goal
      and line.tester_count == chosen.size
      and repeats(line, found.head_to_head)
  )
}

proof fn repeats_the_verdicts(
  db: State,
  study_id: Str,
  study: Study,
  chosen: [Entry],
  number: Int,
  saved: Closing,
) {
  require saved.goal == study.plan.goal, saved.counted_ids == chosen.map(it => it.user_id)
  require every entry in chosen {
    db.testers.row((study_id, entry.user_id)) == entry.tester and not entry.tester.is_withdrawn
  }

  spec sharpness = expected_sheets(db, study_id, study.side(), chosen, :sharpness)
  spec comfort = expected_sheets(db, study_id, study.side(), chosen, :comfort)
  claim if results.head_to_head(study, sharpness, comfort) returns shown {
    repeats(expected_line(db, study_id, study, number, saved), shown)
  }

  sheets_agree_by_id(db, study_id, study.side(), chosen, saved.counted_ids, :sharpness)
  sheets_agree_by_id(db, study_id, study.side(), chosen, saved.counted_ids, :comfort)
  prove every id in saved.counted_ids { db.testers.row((study_id, id))?.is_withdrawn == false }
}

spec fn repeats(line: ClosingLine, shown: HeadToHead?) -> Bool {
  judged = shown else return line.outcome is :no_verdict and not line.is_provisional
  line.is_provisional == judged.is_provisional
    and line.outcome is :found(findings)
    and findings.size == judged.by_measure.size
    and every i, (measure, given) in judged.by_measure {
      findings[i].measure == measure
        and identical(findings[i].headline, given.headline)
        and identical(findings[i].margin, given.margin)
    }
}

pub proof fn sheets_agree_by_id(
  db: State,
  study_id: Str,
  side: Side,
  entries: [Entry],
  ids: [Text],
  measure: Measure,
) {
  require entries.size == ids.size
  require every i, entry in entries {
    entry.user_id == ids[i]
      and db.testers.row((study_id, ids[i])) == entry.tester
      and not entry.tester.is_withdrawn
  }

  claim identical(
    expected_sheets(db, study_id, side, entries, measure),
    expected_sheets_by_id(db, study_id, side, ids, measure),
  )

  prove every i in 0..ids.size {
    identical(
      sheet_of(entries[i], expected_observations_of(db, study_id, side, entries[i]), measure),
      expected_sheet_by_id(db, study_id, side, ids[i], measure),
    )
  } by {
    sheet_agrees_by_id(db, study_id, side, entries[i], measure)
  }
}

proof fn sheet_agrees_by_id(db: State, study_id: Str, side: Side, entry: Entry, measure: Measure) {
  require db.testers.row((study_id, entry.user_id)) == entry.tester, not entry.tester.is_withdrawn
  claim identical(
    sheet_of(entry, expected_observations_of(db, study_id, side, entry), measure),
    expected_sheet_by_id(db, study_id, side, entry.user_id, measure),
  )

  observes_the_saved_answers(db, study_id, side, entry, side)
}

// This is about the first `count` positions, and at `side` that's all of a tester's observations.
proof fn observes_the_saved_answers(
  db: State,
  study_id: Str,
  side: Side,
  entry: Entry,
  count: Int,
) {
  require 0 <= count <= side

  spec observed =
    range_list(0, count).filter_map(at => expected_observation_at(db, study_id, side, entry, at))
  claim observed.map(it => it.given)
    == range_list(0, count).filter_map(at => access.saved_answer(db, study_id, entry.user_id, at))

  if count > 0 {
    observes_the_saved_answers(db, study_id, side, entry, count - 1)
    prove range_list(0, count) == range_list(0, count - 1) + [count - 1]
  }
}

// ## It goes on saying it

// `State.rules` proves what this requires of every change. So nothing alters a line, such as a
// reopening, a later finisher or a new goal, apart from the withdrawal of a tester that it counted.
pub proof fn a_line_never_changes(before: State, after: State, study_id: Text, number: Int) {
  require before.has_every_answer(), before.closings_count_finishers()
  require keeps_history(before, after)
  claim if before.closings.row((study_id, number)) is some(saved)
      and before.studies.row(study_id) is some(was)
      and after.studies.row(study_id) is some(now)
      and nobody_withdraws(before, after, study_id, saved) {
    after.closings.row((study_id, number)) == saved
      and identical(
        expected_line(before, study_id, was, number, saved),
        expected_line(after, study_id, now, number, saved),
      )
  }

  if before.closings.row((study_id, number)) is some(saved)
      and before.studies.row(study_id) is some(was)
      and after.studies.row(study_id) is some(now)
      and nobody_withdraws(before, after, study_id, saved) {
    prove after.closings.row((study_id, number)) == saved
    if saved.counted_ids.first() is some(first) {
      prove after.testers.row((study_id, first)) is not none
      prove was.side() == now.side() and was.plan.smallest_gap == now.plan.smallest_gap
      prove every id in saved.counted_ids {
        counts_the_same(before, after, study_id, was.side(), id)
      }

      same_outcome(before, after, study_id, was, saved)
    }
  }
}

spec fn nobody_withdraws(before: State, after: State, study_id: Str, saved: Closing) -> Bool {
  every id in saved.counted_ids {
    before.testers.row((study_id, id))?.is_withdrawn
      == after.testers.row((study_id, id))?.is_withdrawn
  }
}

// A tester has withdrawn in both States, or has the same order and answers in both.
spec fn counts_the_same(was: State, now: State, study_id: Str, side: Side, id: Str) -> Bool {
  (earlier, later) = (was.testers.row((study_id, id)), now.testers.row((study_id, id)))
  earlier?.is_withdrawn == later?.is_withdrawn
    and if earlier?.is_withdrawn == false {
      earlier?.order == later?.order and every at in 0..side {
        access.saved_answer(was, study_id, id, at) == access.saved_answer(now, study_id, id, at)
      }
    }
}

pub proof fn same_outcome(was: State, now: State, study_id: Str, study: Study, saved: Closing) {
  require every id in saved.counted_ids { counts_the_same(was, now, study_id, study.side(), id) }
  claim identical(
    expected_outcome(was, study_id, study, saved),
    expected_outcome(now, study_id, study, saved),
  )

  if saved.counted_ids.all(id => was.testers.row((study_id, id))?.is_withdrawn == false) {
    same_sheets(was, now, study_id, study.side(), saved.counted_ids, :sharpness)
    same_sheets(was, now, study_id, study.side(), saved.counted_ids, :comfort)
  }
}

proof fn same_sheets(
  was: State,
  now: State,
  study_id: Str,
  side: Side,
  ids: [Text],
  measure: Measure,
) {
  require every id in ids {
    counts_the_same(was, now, study_id, side, id)
      and was.testers.row((study_id, id))?.is_withdrawn == false
  }

  claim identical(
    expected_sheets_by_id(was, study_id, side, ids, measure),
    expected_sheets_by_id(now, study_id, side, ids, measure),
  )

  prove every id in ids {
    identical(
      expected_sheet_by_id(was, study_id, side, id, measure),
      expected_sheet_by_id(now, study_id, side, id, measure),
    )
  }
}
