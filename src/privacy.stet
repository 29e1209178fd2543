// Proves that nobody is sent scores that they may not see, or a hidden study. Nothing calls these
// functions.
import server/backend { User }
import server/private_rows { Private }
import ../share/scale { Measure }
import ../share/square { Side }
import ./access
import ./answer { Answer }
import ./answers_file
import ./answers_file { expected_lines }
import ./balance
import ./balance { Entry }
import ./closing { Closing }
import ./closings
import ./history
import ./leadership { leads }
import ./observations { expected_observation_at, expected_observations, expected_observations_of }
import ./progress
import ./results
import ./score_sheets { expected_sheets }
import ./sessions
import ./sessions { Session }
import ./state { State }
import ./study { Prototypes }
import ./verdicts_file

type Outcome<T, E> = replied(T) | refused(E)

fn outcome<T, E>(ask: fn() -> T fails E) -> Outcome<T, E> {
  :replied(ask() catch refusal { return :refused(refusal) })
}

// ## What a tester is sent

// Whatever someone else answers, the user is sent the same session, or the same refusal.
pub fn a_session_hides_other_answers(
  edit db: State,
  user: User,
  study_id: Text,
  key: (Text, Text, Int),
  other_answer: Private<Answer>,
) -> ProofOnly<Bool> fails nothing {
  claim result

  if key.1 == user.id { return proof_only(true) }
  before = outcome(() => sessions.one(user, db, study_id))
  db.answers.put(key, other_answer)
  after = outcome(() => sessions.one(user, db, study_id))
  proof_only(identical(before, after))
}

pub fn the_list_hides_other_answers(
  edit db: State,
  user: User,
  key: (Text, Text, Int),
  other_answer: Private<Answer>,
) -> ProofOnly<Bool> fails nothing {
  claim result

  if key.1 == user.id { return proof_only(true) }
  before = outcome(() => sessions.list(user, db))
  db.answers.put(key, other_answer)
  after = outcome(() => sessions.list(user, db))
  prove identical(access.offered_study_ids(db, user), access.offered_study_ids(old db, user))
  prove if before is :replied(was) { after is :replied(now) and was.size == now.size }
  prove if before is :replied(was) and after is :replied(now) {
    every i in 0..was.size { identical(was[i], now[i]) }
  }

  proof_only(identical(before, after))
}

// Whatever a blind study's prototypes are called, its testers are sent the same session.
pub fn a_blind_session_hides_the_names(
  edit db: State,
  user: User,
  study_id: Text,
  other_names: Prototypes,
) -> ProofOnly<Bool> fails nothing {
  claim result

  var renamed = db.studies.get(study_id) else return proof_only(true)
  if not renamed.plan.is_blind or other_names.size != renamed.side() { return proof_only(true) }
  before = outcome(() => sessions.one(user, db, study_id))
  renamed.plan.prototypes = other_names
  db.studies.put(study_id, renamed)
  after = outcome(() => sessions.one(user, db, study_id))
  proof_only(identical(before, after))
}

// ## What a lead is sent

// The four replies that open answers for a lead, as main.stet lists them.
pub type LeadsReply = results(results.Scope) | closings | answers_file | verdicts_file

// A lead can be a tester in someone else's study, and learns nothing of it through their own. Nor
// do they learn what anyone answered before withdrawing, even from the closings of that time.
pub fn a_lead_learns_nothing_of_other_studies_or_withdrawn_testers(
  edit db: State,
  user: User,
  study_id: Text,
  reply: LeadsReply,
  key: (Text, Text, Int),
  other_answer: Private<Answer>,
) -> ProofOnly<Bool> fails nothing {
  claim result

  is_own_study = db.studies.get(key.0)?.lead_id == user.id
  has_withdrawn = db.testers.get((key.0, key.1))?.is_withdrawn == true
  if is_own_study and not has_withdrawn { return proof_only(true) }
  was = copy db
  db.answers.put(key, other_answer)
  match reply {
    :results(scope) => {
      proof scores_are_unaffected(was, db, study_id, key)
      agree(was, db, it => results.of_study(user, it, study_id, scope))
    }
    :closings => {
      proof closings_are_unaffected(was, db, study_id, key)
      agree(was, db, it => closings.of_study(user, it, study_id))
    }
    :answers_file => {
      proof scores_are_unaffected(was, db, study_id, key)
      agree(was, db, it => answers_file.download(user, it, study_id))
    }
    :verdicts_file => {
      proof scores_are_unaffected(was, db, study_id, key)
      agree(was, db, it => verdicts_file.download(user, it, study_id))
    }
  }
}

// Whether both States give the same reply, or the same refusal.
fn agree<T, E>(was: State, now: State, ask: fn(State) -> T fails E) -> ProofOnly<Bool> {
  (before, after) = (outcome(() => ask(was)), outcome(() => ask(now)))
  proof_only(identical(before, after))
}

// The answer is in another study, or is by a tester who has withdrawn.
spec fn is_unread(db: State, study_id: Str, key: (Text, Text, Int)) -> Bool {
  key.0 != study_id or db.testers.row((key.0, key.1))?.is_withdrawn == true
}

// Such an answer changes nothing that the results or the CSV files are made from.
proof fn scores_are_unaffected(was: State, now: State, study_id: Text, key: (Text, Text, Int)) {
  require identical(was.names, now.names), identical(was.testers, now.testers)
  require now.answers.differs_only_at(was.answers, key)

  spec entries = now.entries_of(study_id)
  claim identical(was.entries_of(study_id), entries)
  claim if is_unread(now, study_id, key) and now.studies.row(study_id) is some(study) {
    give_the_same_scores(was, now, study_id, study.side(), entries)
  }

  claim if is_unread(now, study_id, key) and now.studies.row(study_id) is some(study) {
    give_the_same_scores(was, now, study_id, study.side(), balance.balanced(entries, study.side()))
  }

  claim if is_unread(now, study_id, key) and now.studies.row(study_id) is some(study) {
    identical(expected_lines(was, study_id, study), expected_lines(now, study_id, study))
  }

  if is_unread(now, study_id, key) and now.studies.row(study_id) is some(study) {
    side = study.side()
    testers_are_unaffected(was, now, study_id, key, side, entries)
    testers_are_unaffected(was, now, study_id, key, side, balance.balanced(entries, side))
    prove every i in 0..entries.size {
      identical(
        expected_observations_of(was, study_id, side, entries[i]),
        expected_observations_of(now, study_id, side, entries[i]),
      )
    }
  }
}

proof fn closings_are_unaffected(was: State, now: State, study_id: Text, key: (Text, Text, Int)) {
  require identical(was.testers, now.testers), now.answers.differs_only_at(was.answers, key)
  claim if is_unread(now, study_id, key) and now.studies.row(study_id) is some(study) {
    every saved: Closing {
      identical(
        closings.expected_outcome(was, study_id, study, saved),
        closings.expected_outcome(now, study_id, study, saved),
      )
    }
  }

  if is_unread(now, study_id, key) and now.studies.row(study_id) is some(study) {
    prove every saved: Closing {
      identical(
        closings.expected_outcome(was, study_id, study, saved),
        closings.expected_outcome(now, study_id, study, saved),
      )
    } by {
      history.same_outcome(was, now, study_id, study, saved)
    }
  }
}

proof fn testers_are_unaffected(
  was: State,
  now: State,
  study_id: Text,
  key: (Text, Text, Int),
  side: Side,
  entries: [Entry],
) {
  require identical(was.names, now.names), now.answers.differs_only_at(was.answers, key)
  require every entry in entries {
    study_id != key.0 or entry.tester.is_withdrawn or entry.user_id != key.1
  }

  claim every entry in entries {
    identical(
      expected_observations_of(was, study_id, side, entry),
      expected_observations_of(now, study_id, side, entry),
    )
  }

  claim give_the_same_scores(was, now, study_id, side, entries)

  prove every entry in entries {
    identical(
      expected_observations_of(was, study_id, side, entry),
      expected_observations_of(now, study_id, side, entry),
    )
  } by {
    if not entry.tester.is_withdrawn {
      prove every at in 0..side {
        identical(
          expected_observation_at(was, study_id, side, entry, at),
          expected_observation_at(now, study_id, side, entry, at),
        )
      }
    }
  }
}

spec fn give_the_same_scores(
  was: State,
  now: State,
  study_id: Str,
  side: Side,
  entries: [Entry],
) -> Bool {
  identical(
    expected_observations(was, study_id, side, entries),
    expected_observations(now, study_id, side, entries),
  )
    and every measure: Measure {
      identical(
        expected_sheets(was, study_id, side, entries, measure),
        expected_sheets(now, study_id, side, entries, measure),
      )
    }
}

// ## Who is refused

// `State.rules` keeps that lead from being one of the study's testers.
pub fn only_the_lead_gets_results(db: State, user: User, study_id: Text, scope: results.Scope) {
  claim succeeds == leads(db, user, study_id)

  _ = results.of_study(user, db, study_id, scope)
}

pub fn only_the_lead_gets_closings(db: State, user: User, study_id: Text) {
  claim succeeds == leads(db, user, study_id)

  _ = closings.of_study(user, db, study_id)
}

pub fn only_the_lead_gets_progress(db: State, user: User, study_id: Text) {
  claim succeeds == leads(db, user, study_id)

  _ = progress.of_study(user, db, study_id)
}

pub fn only_the_lead_gets_the_answers_file(db: State, user: User, study_id: Text) {
  claim succeeds == leads(db, user, study_id)

  _ = answers_file.download(user, db, study_id)
}

pub fn only_the_lead_gets_the_verdicts_file(db: State, user: User, study_id: Text) {
  claim succeeds == leads(db, user, study_id)

  _ = verdicts_file.download(user, db, study_id)
}

pub fn only_the_lead_sees_a_draft(db: State, user: User, study_id: Text) {
  claim succeeds
    == (db.studies.row(study_id)?.status is some(:open | :closed) or leads(db, user, study_id))

  _ = sessions.one(user, db, study_id)
}
