// What a tester sees and does. A session is one person's view of one study.
import calls
import server/backend
import server/backend { After, Password, Request, Tx, User }
import server/private_rows { Private }
import ../share/scale { Rating }
import ../share/square
import ../share/square { Index, Side }
import ./access
import ./access { Visit }
import ./account
import ./answer { Answer, Comment }
import ./leadership { has_led }
import ./state { State }
import ./study { Status }
import ./tester { least_used_order, next_finish_place, Stage, Tester }

// An answer, as the page sends it and is shown it.
pub data Feedback { sharpness: Rating, comfort: Rating, comment: Comment = "" }

pub data Trial { key position: Index, prototype: Index, name: Text, feedback: Feedback? }

pub data Session {
  key study_id: Text,
  title: Text,
  briefing: Text,
  lead_name: Text,
  status: Status,
  side: Side,
  rest_minutes: Int,
  is_lead: Bool,
  is_former_lead: Bool,

  // These are none, or empty, until they've joined.
  stage: Stage?,
  trials: List<Trial>,
}

export query list(user: User, db: State) -> List<Session> {
  // An unlisted study's id is what lets someone in, so it's only given to those who have joined.
  claim if succeeds {
    every session in result { access.is_offered(db, user, session.study_id) }
  }

  claim if succeeds {
    every study_id: Text {
      if access.is_offered(db, user, study_id) { result.any(it => it.study_id == study_id) }
    }
  }

  visits = access.offered_study_ids(db, user).map(id => access.visit(db, user, id))
  visits.map(visit => session_of(db, visit))
}

export query one(user: User, db: State, study_id: Text) -> Session {
  // A tester is shown their own row of the square, with what they answered at each position.
  claim if succeeds and db.testers.row((study_id, user.id)) is some(own) {
    db.studies.row(study_id) is some(joined)
      and result.trials.size == joined.side()
      and every position, trial in result.trials {
        trial.position == position
          and trial.prototype == square.sequence(joined.side(), own.order)[position]
          and trial.name == joined.name_for_testers(trial.prototype)
          and says_the_same(trial.feedback, access.saved_answer(db, study_id, user.id, position))
      }
  }

  session_of(db, access.visit(db, user, study_id))
}

fn session_of(db: State, visit: Visit) -> Session {
  Session {
    study_id: visit.study_id,
    title: visit.study.plan.title,
    briefing: visit.study.plan.briefing,
    lead_name: account.name_of(db, visit.study.lead_id),
    status: visit.study.status,
    side: visit.study.side(),
    rest_minutes: visit.study.plan.rest_minutes,
    is_lead: visit.is_by_lead(),
    is_former_lead: visit.is_by_former_lead(),
    stage: visit.tester?.stage(),
    trials: trials_of(db, visit),
  }
}

fn trials_of(db: State, visit: Visit) -> List<Trial> {
  order = visit.tester?.order else return []
  side = visit.study.side()
  square.all(side).map(position => {
    prototype = square.prototype_at(side, order, position)
    Trial {
      position,
      prototype,
      name: visit.study.name_for_testers(prototype),
      feedback: access.own_answer(db, visit, position).map(it => feedback_of(it)),
    }
  })
}

fn feedback_of(saved: Answer) -> Feedback {
  Feedback { sharpness: saved.sharpness, comfort: saved.comfort, comment: saved.comment }
}

export mutation join(user: User, edit db: State, edit tx: Tx, study_id: Text) {
  // Anyone who has never led it can join an open study, once.
  claim succeeds
    == (is_open(old db, study_id)
      and not has_led(old db, study_id, user.id)
      and (old db).testers.row((study_id, user.id)) is none)

  // They start at the first trial of the least-used order.
  claim if succeeds {
    (old db).studies.row(study_id) is some(joined)
      and db.testers.row((study_id, user.id)) is some(added)
      and added.order == least_used_order((old db).testers_of(study_id), joined.side())
      and (added.active_at, added.answered) == (tx.now, 0)
      and added.stage() is :testing
  }

  visit = access.visit(db, user, study_id)
  if visit.is_by_lead() {
    fail calls.forbidden("You see everyone's scores in this study, so you can't be a tester in it.")
  }

  if visit.is_by_former_lead() {
    fail calls.forbidden("You used to lead this study, so you can't be a tester in it.")
  }

  if visit.tester is not none { fail calls.invalid("You can only join a study once.") }
  visit.study.check_is_open()

  order = least_used_order(db.testers_of(study_id), visit.study.side())
  db.testers.insert((study_id, user.id), Tester(order, tx.now))
}

// `position` is the trial that the form was shown for. Without it, a form on a screen that's behind
// would be saved against the next prototype.
export mutation submit(
  user: User,
  edit db: State,
  edit tx: Tx,
  study_id: Text,
  position: Index,
  feedback: Feedback,
) {
  // While the study is open, a tester's next answer is taken, and no other is.
  claim succeeds
    == (is_open(old db, study_id)
      and (old db).testers.row((study_id, user.id)) is some(was)
      and not was.is_withdrawn
      and was.finish_place is none
      and position == was.answered
      and position < trial_count(old db, study_id))

  // What's saved is what was sent.
  claim if succeeds {
    says_the_same(feedback, access.saved_answer(db, study_id, user.id, position))
  }

  // The last answer, and only that, makes them a finisher, behind all who had already finished.
  claim if succeeds {
    (db.testers.row((study_id, user.id))?.stage() == :finished)
      == (position + 1 == trial_count(db, study_id))
  }

  claim if succeeds and db.testers.row((study_id, user.id))?.finish_place is some(own_place) {
    every other_id: Text {
      if (old db).testers.row((study_id, other_id))?.finish_place is some(place) {
        place < own_place
      }
    }
  }

  visit = access.visit(db, user, study_id)
  var own = visit.own_part()
  visit.study.check_is_open()
  own.check_is_due(position, visit.study.side())

  own.answered += 1
  own.active_at = tx.now
  if own.answered == visit.study.side() {
    own.finish_place = next_finish_place(db.testers_of(study_id))
  }

  Feedback { sharpness, comfort, comment } = feedback
  given = Answer { sharpness, comfort, comment }
  db.answers.insert((study_id, user.id, position), Private(user.id, given))
  db.testers.put((study_id, user.id), own)
}

// A session isn't enough, since a tester may have walked off and left it signed in. Checking the
// password needs a port, which a transaction can't use, so Withdrawal's `save` is the transaction.
export mutation withdraw(
  request: Request,
  user: User,
  study_id: Text,
  password: Password,
) -> After<Withdrawal, ()> {
  claim succeeds == (backend.confirm_password(user: user) returned _)
  claim if succeeds { result.value.study_id == study_id }

  After(Withdrawal { study_id, confirmed: access.confirm_password(request, user, password) })
}

// Nothing reads `confirmed`, which is here so that no Withdrawal can be made without the password.
data Withdrawal { study_id: Text, confirmed: access.PasswordGiven }

Withdrawal is backend.Change {
  fn save(self, user: User, edit db: State, edit _tx: Tx) {
    // A tester can always leave, whether the study is open or closed.
    claim if (old db).studies.row(@study_id)?.status is some(:open | :closed) {
      succeeds == (old db).testers.has((@study_id, user.id))
    }

    claim if succeeds {
      (old db).testers.row((@study_id, user.id)) is some(was)
        and db.testers.row((@study_id, user.id)) == was.withdrawn()
    }

    own = access.visit(db, user, @study_id).own_part()
    db.testers.put((@study_id, user.id), own.withdrawn())
  }
}

spec fn is_open(db: State, study_id: Str) -> Bool { db.studies.row(study_id)?.status == :open }

spec fn trial_count(db: State, study_id: Str) -> Int {
  db.studies.row(study_id)?.plan.prototypes.size else 0
}

spec fn says_the_same(shown: Feedback?, saved: Answer?) -> Bool {
  shown?.sharpness == saved?.sharpness
    and shown?.comfort == saved?.comfort
    and shown?.comment == saved?.comment
}
