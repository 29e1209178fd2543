// Who leads a study, as the claims see it. These don't call access.stet, or a mistake there would
// change the rule along with the code.
import server/backend { User }
import ./roles { Role }
import ./state { State }

pub spec fn leads(db: State, user: User, study_id: Str) -> Bool {
  db.studies.row(study_id)?.lead_id == user.id and user.role >= Role.lead.rank()
}

// Whether they lead it now, or ever did.
pub spec fn has_led(db: State, study_id: Str, user_id: Str) -> Bool {
  db.studies.row(study_id) is some(saved)
    and (saved.lead_id == user_id or saved.former_lead_ids.has(user_id))
}
