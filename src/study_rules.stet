// What each rule in `State.rules` tests. Each compares the State before a change with the State
// after it, and `user_id` is whoever made the change.
import ../share/square
import ./roles { Role }
import ./state { State }
import ./tester { uses }

pub fn only_own_studies(before: State, after: State, user_id: Str, rank: Int) -> Bool {
  after.studies.all_changes(before.studies, (_, was, now) => {
    rank >= Role.lead.rank()
      and (was is none or was?.lead_id == user_id)
      and (now is none or now?.lead_id == user_id)
  })
}

// Deleting the study would change its prototypes too.
pub fn prototypes_are_fixed(before: State, after: State) -> Bool {
  after.studies.all_changes(before.studies, (id, was, now) => {
    was is none or not after.has_testers(id) or was?.plan.prototypes == now?.plan.prototypes
  })
}

pub fn only_while_open(before: State, after: State) -> Bool {
  after.testers.all_changes(before.testers, ((study_id, _), _, _) => {
    before.studies.get(study_id)?.status == :open
  })
}

pub fn joining_is_voluntary(before: State, after: State, user_id: Str) -> Bool {
  after.testers.all_changes(before.testers, ((study_id, tester_id), was, _) => {
    was is not none or (tester_id == user_id and before.studies.get(study_id)?.lead_id != user_id)
  })
}

pub fn orders_are_least_used(before: State, after: State) -> Bool {
  after.testers.all_changes(before.testers, ((study_id, _), was, now) => {
    (none, some(newcomer)) = (was, now) else return true
    side = before.studies.get(study_id)?.side() else return false
    others = before.testers_of(study_id)
    newcomer.order < side
      and square.all(side).all(order => uses(others, newcomer.order) <= uses(others, order))
  })
}

pub fn orders_are_kept(before: State, after: State) -> Bool {
  after.testers.all_changes(
    before.testers,
    (_, was, now) => was is none or was?.order == now?.order,
  )
}
