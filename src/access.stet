// Who may see and do what. Queries and mutations get their rows from these functions, and don't
// test the user themselves.
import calls
import server/backend { User }
import ./roles { Role }
import ./state { State }
import ./study { Study }

pub fn may_lead(user: User) -> Bool { user.role >= Role.lead.rank() }

pub fn check_may_lead(user: User) {
  if not may_lead(user) {
    fail calls.forbidden("That's only for study leads. An admin can make you one.")
  }
}

// A study, in the hands of its lead. Only this module can make one.
pub check LedStudy { pub readonly id: Text, pub readonly study: Study }

pub fn led_study(db: State, user: User, id: Str) -> LedStudy {
  check_may_lead(user)
  if db.studies.get(id) is some(study) and study.lead_id == user.id {
    return LedStudy { id, study }
  }

  fail calls.not_found("That isn't one of the studies that you lead.")
}

// The newest is first.
pub fn led_study_ids(db: State, user: User) -> List<Text> {
  if not may_lead(user) { return [] }
  db.studies.all_with_key(it => it.lead, user.id).reversed().keys()
}
