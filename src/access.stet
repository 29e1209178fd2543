// Who may see and do what. Queries and mutations get their rows from these functions, and don't
// test the user themselves.
import calls
import server/backend { User }
import ./roles { Role }
import ./state { State }
import ./study { Study }

pub fn may_lead(user: User) -> Bool { user.role >= Role.lead.rank() }

pub fn check_may_lead(user: User) {
  if not may_lead(user) {
    fail calls.forbidden("That's only for study leads. An admin can make you one.")
  }
}

// The studies that the user leads, with their ids, newest first.
pub fn led_studies(db: State, user: User) -> List<(Text, Study)> {
  if not may_lead(user) { return [] }
  db.studies.all_with_key(it => it.lead, user.id).reversed().to_list()
}
