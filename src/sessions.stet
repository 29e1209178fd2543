// What a tester sees and does. A session is one person's view of one study.
import calls
import server/backend { Tx, User }
import ../share/square
import ../share/square { Index, Side }
import ./access
import ./access { Visit }
import ./account
import ./state { State }
import ./study { Status }
import ./tester { least_used_order, Tester }

pub type Standing = leading | not_joined | testing

pub data Trial { key position: Index, prototype: Index, name: Text }

pub data Session {
  key study_id: Text,
  title: Text,
  briefing: Text,
  lead_name: Text,
  status: Status,
  side: Side,
  standing: Standing,
  trials: List<Trial>,  // This is empty until they've joined.
}

export query list(user: User, db: State) -> List<Session> {
  access.offered_study_ids(db, user).map(id => session_of(db, access.visit(db, user, id)))
}

export query one(user: User, db: State, study_id: Text) -> Session {
  session_of(db, access.visit(db, user, study_id))
}

fn session_of(db: State, visit: Visit) -> Session {
  Session {
    study_id: visit.study_id,
    title: visit.study.plan.title,
    briefing: visit.study.plan.briefing,
    lead_name: account.name_of(db, visit.study.lead_id),
    status: visit.study.status,
    side: visit.study.side(),
    standing: standing_of(visit),
    trials: trials_of(visit),
  }
}

fn standing_of(visit: Visit) -> Standing {
  if visit.is_by_lead() { return :leading }
  if visit.tester is none { :not_joined } else { :testing }
}

fn trials_of(visit: Visit) -> List<Trial> {
  order = visit.tester?.order else return []
  side = visit.study.side()
  square.all(side).map(position => {
    prototype = square.prototype_at(side, order, position)
    Trial { position, prototype, name: visit.study.name_for_testers(prototype) }
  })
}

export mutation join(user: User, edit db: State, edit tx: Tx, study_id: Text) {
  visit = access.visit(db, user, study_id)
  if visit.is_by_lead() {
    fail calls.forbidden("You see everyone's scores in this study, so you can't be a tester in it.")
  }

  if visit.tester is not none { fail calls.invalid("You can only join a study once.") }
  visit.study.check_is_open()

  order = least_used_order(db.testers_of(study_id), visit.study.side())
  db.testers.insert((study_id, user.id), Tester { order, active_at: tx.now })
}
