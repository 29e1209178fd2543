// Proofs that a tester can't learn anyone else's scores, or see a hidden study. Nothing calls these
// functions.
import server/backend { User }
import server/private_rows { Private }
import ../share/scale { Measure }
import ../share/square { Side }
import ./access
import ./answer { Answer }
import ./answers_file
import ./balance
import ./balance { Entry }
import ./closing { Closing }
import ./closings
import ./history
import ./leadership { leads }
import ./observations { expected_observations, expected_observations_of }
import ./progress
import ./results
import ./score_sheets { expected_sheets }
import ./sessions
import ./sessions { Session }
import ./state { State }
import ./study { Prototypes }
import ./verdicts_file

// Whatever someone else answers, the user is sent the same session, or the same refusal.
pub fn a_session_hides_other_answers(
  edit db: State,
  user: User,
  study_id: Text,
  key: (Text, Text, Int),
  other_answer: Private<Answer>,
) -> ProofOnly<Bool> fails nothing {
  claim result

  if key.1 == user.id { return proof_only(true) }
  before = outcome(() => sessions.one(user, db, study_id))
  db.answers.put(key, other_answer)
  after = outcome(() => sessions.one(user, db, study_id))
  proof_only(identical(before, after))
}

pub fn the_list_hides_other_answers(
  edit db: State,
  user: User,
  key: (Text, Text, Int),
  other_answer: Private<Answer>,
) -> ProofOnly<Bool> fails nothing {
  claim result

  if key.1 == user.id { return proof_only(true) }
  before = outcome(() => sessions.list(user, db))
  db.answers.put(key, other_answer)
  after = outcome(() => sessions.list(user, db))
  prove identical(access.offered_study_ids(db, user), access.offered_study_ids(old db, user))
  prove if before is :replied(was) { after is :replied(now) and was.size == now.size }
  prove if before is :replied(was) and after is :replied(now) {
    every i in 0..was.size { identical(was[i], now[i]) }
  }

  proof_only(identical(before, after))
}

// A lead can be a tester in someone else's study, and learns nothing of it through their own.
pub fn results_hide_other_studies(
  edit db: State,
  user: User,
  study_id: Text,
  scope: results.Scope,
  key: (Text, Text, Int),
  other_answer: Private<Answer>,
) -> ProofOnly<Bool> fails nothing {
  claim result

  if db.studies.get(key.0)?.lead_id == user.id { return proof_only(true) }
  before = outcome(() => results.of_study(user, db, study_id, scope))
  db.answers.put(key, other_answer)
  after = outcome(() => results.of_study(user, db, study_id, scope))
  proof other_studies_are_ignored(old db, db, study_id, key)
  proof_only(identical(before, after))
}

pub fn the_answers_file_hides_other_studies(
  edit db: State,
  user: User,
  study_id: Text,
  key: (Text, Text, Int),
  other_answer: Private<Answer>,
) -> ProofOnly<Bool> fails nothing {
  claim result

  if db.studies.get(key.0)?.lead_id == user.id { return proof_only(true) }
  before = outcome(() => answers_file.download(user, db, study_id))
  db.answers.put(key, other_answer)
  after = outcome(() => answers_file.download(user, db, study_id))
  proof other_studies_are_ignored(old db, db, study_id, key)
  proof_only(identical(before, after))
}

pub fn the_verdicts_file_hides_other_studies(
  edit db: State,
  user: User,
  study_id: Text,
  key: (Text, Text, Int),
  other_answer: Private<Answer>,
) -> ProofOnly<Bool> fails nothing {
  claim result

  if db.studies.get(key.0)?.lead_id == user.id { return proof_only(true) }
  before = outcome(() => verdicts_file.download(user, db, study_id))
  db.answers.put(key, other_answer)
  after = outcome(() => verdicts_file.download(user, db, study_id))
  proof other_studies_are_ignored(old db, db, study_id, key)
  proof_only(identical(before, after))
}

pub fn closings_hide_other_studies(
  edit db: State,
  user: User,
  study_id: Text,
  key: (Text, Text, Int),
  other_answer: Private<Answer>,
) -> ProofOnly<Bool> fails nothing {
  claim result

  if db.studies.get(key.0)?.lead_id == user.id { return proof_only(true) }
  before = outcome(() => closings.of_study(user, db, study_id))
  db.answers.put(key, other_answer)
  after = outcome(() => closings.of_study(user, db, study_id))
  proof closings_are_unaffected(old db, db, study_id, key)
  proof_only(identical(before, after))
}

// An answer in another study changes nothing that a lead's results or file are made from.
proof fn other_studies_are_ignored(was: State, now: State, study_id: Text, key: (Text, Text, Int)) {
  require identical(was.names, now.names), identical(was.testers, now.testers)
  require now.answers.differs_only_at(was.answers, key)
  claim identical(was.entries_of(study_id), now.entries_of(study_id))
  claim if key.0 != study_id and now.studies.row(study_id) is some(saved) {
    every entry: Entry {
      identical(
        expected_observations_of(was, study_id, saved.side(), entry),
        expected_observations_of(now, study_id, saved.side(), entry),
      )
    }
  }

  claim if key.0 != study_id and now.studies.row(study_id) is some(saved) {
    identical(
      answers_file.expected_lines(was, study_id, saved),
      answers_file.expected_lines(now, study_id, saved),
    )
  }

  claim if key.0 != study_id and now.studies.row(study_id) is some(saved) {
    give_the_same_scores(was, now, study_id, saved.side())
  }

  if key.0 != study_id and now.studies.row(study_id) is some(saved) {
    prove every entry: Entry {
      identical(
        expected_observations_of(was, study_id, saved.side(), entry),
        expected_observations_of(now, study_id, saved.side(), entry),
      )
    } by {
      one_tester_is_unaffected(was, now, study_id, key, saved.side(), entry)
    }

    counted = balance.balanced(now.entries_of(study_id), saved.side())
    same_for_all_of(was, now, study_id, saved.side(), counted)
  }
}

proof fn same_for_all_of(was: State, now: State, study_id: Str, side: Side, entries: [Entry]) {
  require every entry in entries {
    identical(
      expected_observations_of(was, study_id, side, entry),
      expected_observations_of(now, study_id, side, entry),
    )
  }

  claim identical(
    expected_observations(was, study_id, side, entries),
    expected_observations(now, study_id, side, entries),
  )
}

spec fn give_the_same_scores(was: State, now: State, study_id: Str, side: Side) -> Bool {
  entries = now.entries_of(study_id)
  counted = balance.balanced(entries, side)
  identical(
    expected_observations(was, study_id, side, entries),
    expected_observations(now, study_id, side, entries),
  )
    and identical(
      expected_observations(was, study_id, side, counted),
      expected_observations(now, study_id, side, counted),
    )
    and every measure: Measure {
      identical(
        expected_sheets(was, study_id, side, counted, measure),
        expected_sheets(now, study_id, side, counted, measure),
      )
    }
}

// Whatever someone answered before they withdrew, the lead is sent the same results and the same
// file, whether the study is open or closed.
pub fn results_leave_out_withdrawn_testers(
  edit db: State,
  user: User,
  scope: results.Scope,
  key: (Text, Text, Int),
  other_answer: Private<Answer>,
) -> ProofOnly<Bool> fails nothing {
  claim result

  if db.testers.get((key.0, key.1))?.is_withdrawn != true { return proof_only(true) }
  before = outcome(() => results.of_study(user, db, key.0, scope))
  db.answers.put(key, other_answer)
  after = outcome(() => results.of_study(user, db, key.0, scope))
  proof withdrawn_testers_are_ignored(old db, db, key)
  proof_only(identical(before, after))
}

pub fn the_answers_file_leaves_out_withdrawn_testers(
  edit db: State,
  user: User,
  key: (Text, Text, Int),
  other_answer: Private<Answer>,
) -> ProofOnly<Bool> fails nothing {
  claim result

  if db.testers.get((key.0, key.1))?.is_withdrawn != true { return proof_only(true) }
  before = outcome(() => answers_file.download(user, db, key.0))
  db.answers.put(key, other_answer)
  after = outcome(() => answers_file.download(user, db, key.0))
  proof withdrawn_testers_are_ignored(old db, db, key)
  proof_only(identical(before, after))
}

pub fn the_verdicts_file_leaves_out_withdrawn_testers(
  edit db: State,
  user: User,
  key: (Text, Text, Int),
  other_answer: Private<Answer>,
) -> ProofOnly<Bool> fails nothing {
  claim result

  if db.testers.get((key.0, key.1))?.is_withdrawn != true { return proof_only(true) }
  before = outcome(() => verdicts_file.download(user, db, key.0))
  db.answers.put(key, other_answer)
  after = outcome(() => verdicts_file.download(user, db, key.0))
  proof withdrawn_testers_are_ignored(old db, db, key)
  proof_only(identical(before, after))
}

// That includes the closings from before they withdrew.
pub fn closings_leave_out_withdrawn_testers(
  edit db: State,
  user: User,
  key: (Text, Text, Int),
  other_answer: Private<Answer>,
) -> ProofOnly<Bool> fails nothing {
  claim result

  if db.testers.get((key.0, key.1))?.is_withdrawn != true { return proof_only(true) }
  before = outcome(() => closings.of_study(user, db, key.0))
  db.answers.put(key, other_answer)
  after = outcome(() => closings.of_study(user, db, key.0))
  proof closings_are_unaffected(old db, db, key.0, key)
  proof_only(identical(before, after))
}

proof fn withdrawn_testers_are_ignored(was: State, now: State, key: (Text, Text, Int)) {
  require identical(was.names, now.names), identical(was.testers, now.testers)
  require now.answers.differs_only_at(was.answers, key)
  require now.testers.row((key.0, key.1))?.is_withdrawn == true
  claim identical(was.entries_of(key.0), now.entries_of(key.0))
  claim if now.studies.row(key.0) is some(saved) {
    every entry in now.entries_of(key.0) {
      identical(
        expected_observations_of(was, key.0, saved.side(), entry),
        expected_observations_of(now, key.0, saved.side(), entry),
      )
    }
  }

  claim if now.studies.row(key.0) is some(saved) {
    identical(
      answers_file.expected_lines(was, key.0, saved),
      answers_file.expected_lines(now, key.0, saved),
    )
  }

  claim if now.studies.row(key.0) is some(saved) {
    give_the_same_scores(was, now, key.0, saved.side())
  }

  if now.studies.row(key.0) is some(saved) {
    prove every entry in now.entries_of(key.0) {
      identical(
        expected_observations_of(was, key.0, saved.side(), entry),
        expected_observations_of(now, key.0, saved.side(), entry),
      )
    } by {
      one_tester_is_unaffected(was, now, key.0, key, saved.side(), entry)
    }

    counted = balance.balanced(now.entries_of(key.0), saved.side())
    same_for_all_of(was, now, key.0, saved.side(), counted)
  }
}

proof fn one_tester_is_unaffected(
  was: State,
  now: State,
  study_id: Text,
  key: (Text, Text, Int),
  side: Side,
  entry: Entry,
) {
  require identical(was.names, now.names), now.answers.differs_only_at(was.answers, key)
  require study_id != key.0 or entry.tester.is_withdrawn or entry.user_id != key.1
  claim identical(
    expected_observations_of(was, study_id, side, entry),
    expected_observations_of(now, study_id, side, entry),
  )
}

proof fn closings_are_unaffected(was: State, now: State, study_id: Text, key: (Text, Text, Int)) {
  require identical(was.testers, now.testers), now.answers.differs_only_at(was.answers, key)

  spec is_unread = key.0 != study_id or now.testers.row((key.0, key.1))?.is_withdrawn == true
  claim if is_unread and now.studies.row(study_id) is some(study) {
    every saved: Closing {
      identical(
        closings.expected_outcome(was, study_id, study, saved),
        closings.expected_outcome(now, study_id, study, saved),
      )
    }
  }

  if is_unread and now.studies.row(study_id) is some(study) {
    prove every saved: Closing {
      identical(
        closings.expected_outcome(was, study_id, study, saved),
        closings.expected_outcome(now, study_id, study, saved),
      )
    } by {
      history.same_outcome(was, now, study_id, study, saved)
    }
  }
}

// Whatever a blind study's prototypes are called, its testers are sent the same session.
pub fn a_blind_session_hides_the_names(
  edit db: State,
  user: User,
  study_id: Text,
  other_names: Prototypes,
) -> ProofOnly<Bool> fails nothing {
  claim result

  var renamed = db.studies.get(study_id) else return proof_only(true)
  if not renamed.plan.is_blind or other_names.size != renamed.side() { return proof_only(true) }
  before = outcome(() => sessions.one(user, db, study_id))
  renamed.plan.prototypes = other_names
  db.studies.put(study_id, renamed)
  after = outcome(() => sessions.one(user, db, study_id))
  proof_only(identical(before, after))
}

type Outcome<T, E> = replied(T) | refused(E)

fn outcome<T, E>(ask: fn() -> T fails E) -> Outcome<T, E> {
  :replied(ask() catch refusal { return :refused(refusal) })
}

// `State.rules` keeps that lead from being one of the study's testers.
pub fn only_the_lead_gets_results(db: State, user: User, study_id: Text, scope: results.Scope) {
  claim succeeds == leads(db, user, study_id)

  _ = results.of_study(user, db, study_id, scope)
}

pub fn only_the_lead_gets_closings(db: State, user: User, study_id: Text) {
  claim succeeds == leads(db, user, study_id)

  _ = closings.of_study(user, db, study_id)
}

pub fn only_the_lead_gets_progress(db: State, user: User, study_id: Text) {
  claim succeeds == leads(db, user, study_id)

  _ = progress.of_study(user, db, study_id)
}

pub fn only_the_lead_gets_the_answers_file(db: State, user: User, study_id: Text) {
  claim succeeds == leads(db, user, study_id)

  _ = answers_file.download(user, db, study_id)
}

pub fn only_the_lead_gets_the_verdicts_file(db: State, user: User, study_id: Text) {
  claim succeeds == leads(db, user, study_id)

  _ = verdicts_file.download(user, db, study_id)
}

pub fn only_the_lead_sees_a_draft(db: State, user: User, study_id: Text) {
  claim succeeds
    == (db.studies.row(study_id)?.status is some(:open | :closed) or leads(db, user, study_id))

  _ = sessions.one(user, db, study_id)
}
