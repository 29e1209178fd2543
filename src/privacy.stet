// Proofs that a tester can't learn anyone else's scores. Nothing calls these functions.
import server/backend { User }
import server/private_rows { Private }
import ./answer { Answer }
import ./progress
import ./results
import ./sessions
import ./sessions { Session }
import ./state { State }

// Whatever someone else answers, the user is sent the same session, or the same refusal.
pub fn a_session_hides_other_answers(
  edit db: State,
  user: User,
  study_id: Text,
  key: (Text, Text, Int),
  other_answer: Private<Answer>,
) -> ProofOnly<Bool> fails nothing {
  claim result

  if key.1 == user.id { return proof_only(true) }
  before = outcome(() => sessions.one(user, db, study_id))
  db.answers.put(key, other_answer)
  after = outcome(() => sessions.one(user, db, study_id))
  proof_only(identical(before, after))
}

type Outcome<T, E> = replied(T) | refused(E)

fn outcome<T, E>(ask: fn() -> T fails E) -> Outcome<T, E> {
  :replied(ask() catch refusal { return :refused(refusal) })
}

// `State.rules` keeps that lead from being one of the study's testers.
pub fn only_the_lead_gets_results(db: State, user: User, study_id: Text, scope: results.Scope) {
  claim if succeeds { db.studies.get(study_id)?.lead_id == user.id }

  _ = results.of_study(user, db, study_id, scope)
}

pub fn only_the_lead_gets_progress(db: State, user: User, study_id: Text) {
  claim if succeeds { db.studies.get(study_id)?.lead_id == user.id }

  _ = progress.of_study(user, db, study_id)
}
