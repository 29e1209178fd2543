// How an admin gives a new lead to a stranded study, which is one whose lead can no longer run it.
import calls { Seen }
import server/backend { Tx, User }
import server/members { Members }
import ./access
import ./account
import ./roles { Role }
import ./state { database, State }
import ./study { Status, Study }

// Two people may have the same name, so the admin is shown their address too.
pub data Successor { key id: Text, name: Text, email: Text }

pub data Stranded {
  key id: Text,
  title: Text,
  status: Status,
  lead_id: Text,
  lead_name: Text,
  successors: List<Successor>,
}

export query stranded(user: User) -> List<Stranded> {
  list_stranded(user, database.state(), database.members())
}

fn list_stranded(user: User, db: State, accounts: Members) -> List<Stranded> {
  // Only an admin gets the list, which has just the stranded studies, and so no draft.
  claim succeeds == (user.role >= Role.admin.rank())
  claim if succeeds {
    every study_id: Text {
      result.any(it => it.id == study_id) == is_stranded(db, accounts, study_id)
    }
  }

  access.stranded_studies(db, accounts, user).map(((id, study)) => Stranded {
    id,
    title: study.plan.title,
    status: study.status,
    lead_id: study.lead_id,
    lead_name: account.name_of(db, study.lead_id),
    successors: access.successors(db, accounts, id).map(member => Successor {
      id: member.id,
      name: account.name_of(db, member.id),
      email: member.name,
    }),
  })
}

// The admin passes the lead that they saw, in case the study has changed hands since.
export mutation hand_over(
  user: User,
  edit db: State,
  edit tx: Tx,
  study_id: Text,
  lead_id: Seen<Text>,
  successor_id: Text,
) {
  claim succeeds
    == (user.role >= Role.admin.rank()
      and is_stranded(old db, (old tx).members, study_id)
      and (old db).studies.row(study_id)?.lead_id == lead_id.value
      and is_active_lead((old tx).members, successor_id)
      and (old db).testers.row((study_id, successor_id)) is none)

  // Only the lead changes.
  claim if succeeds {
    (old db).studies.row(study_id) is some(was)
      and db.studies.row(study_id) is some(now)
      and now.lead_id == successor_id
      and now.plan == was.plan
      and now.status == was.status
  }

  claim db.studies.differs_only_at((old db).studies, study_id)
  claim identical(db, State { ..old db, studies: db.studies })

  study = access.stranded_study(db, tx.members, user, study_id)
  lead_id.check_unchanged(study.lead_id, "Someone else has handed this study over.")
  access.check_may_succeed(db, tx.members, study_id, successor_id)
  former_lead_ids = study.former_lead_ids + [study.lead_id]
  db.studies.put(study_id, Study { ..study, lead_id: successor_id, former_lead_ids })
}

spec fn is_stranded(db: State, accounts: Members, study_id: Str) -> Bool {
  db.studies.row(study_id) is some(saved)
    and saved.status is :open | :closed
    and not is_active_lead(accounts, saved.lead_id)
}

spec fn is_active_lead(accounts: Members, id: Str) -> Bool {
  accounts.get(id) is some(member)
    and member.role >= Role.lead.rank()
    and not (member.disabled or member.invited)
}
