// Who may see and do what. Queries and mutations get their rows from these functions, and don't
// test the user themselves.
import server/backend { User }
import ./state { State }
import ./study { Study }

// The studies that the user leads, with their ids, newest first.
pub fn led_studies(db: State, user: User) -> List<(Text, Study)> {
  db.studies.all_with_key(it => it.lead, user.id).reversed().to_list()
}
