// What each rule in `State.rules` and `State.invariants` tests. Each compares the State before a
// change with the State after it, and `user_id` is whoever made the change.
import server/members { Member }
import ../share/square
import ./roles { Role }
import ./state { State }
import ./study { Study }
import ./tester { next_finish_place, uses }

pub fn only_own_studies(before: State, after: State, user_id: Str, rank: Int) -> Bool {
  after.studies.all_changes(before.studies, (_, was, now) => {
    if was is some(earlier) and now is some(later) and is_handover(earlier, later) { return true }
    rank >= Role.lead.rank()
      and (was is none or was?.lead_id == user_id)
      and (now is none or now?.lead_id == user_id)
  })
}

// The study has a new lead and one more former lead, and is otherwise the same.
fn is_handover(was: Study, now: Study) -> Bool {
  former_lead_ids = was.former_lead_ids + [was.lead_id]
  now.lead_id != was.lead_id and now == Study { ..was, lead_id: now.lead_id, former_lead_ids }
}

pub fn handovers_are_allowed(
  before: State,
  after: State,
  rank: Int,
  account: fn(Str) -> Member?,
) -> Bool {
  after.studies.all_changes(before.studies, (id, was, now) => {
    (some(earlier), some(later)) = (was, now) else return true
    earlier.lead_id == later.lead_id
      or (rank >= Role.admin.rank()
        and earlier.status is not :draft
        and not is_able_to_lead(account(earlier.lead_id))
        and is_able_to_lead(account(later.lead_id))
        and not after.testers.has((id, later.lead_id)))
  })
}

fn is_able_to_lead(account: Member?) -> Bool {
  member = account else return false
  member.role >= Role.lead.rank() and not member.disabled and not member.invited
}

// Deleting the study would change its prototypes too.
pub fn prototypes_are_fixed(before: State, after: State) -> Bool {
  after.studies.all_changes(before.studies, (id, was, now) => {
    was is none or not after.has_testers(id) or was?.plan.prototypes == now?.plan.prototypes
  })
}

// Otherwise a lead could fit it to the scores.
pub fn smallest_gap_is_fixed(before: State, after: State) -> Bool {
  after.studies.all_changes(before.studies, (id, was, now) => {
    was is none or not after.has_testers(id) or was?.plan.smallest_gap == now?.plan.smallest_gap
  })
}

pub fn only_while_open(before: State, after: State, user_id: Str) -> Bool {
  after.testers.all_changes(before.testers, ((study_id, tester_id), was, now) => {
    is_leaving = tester_id == user_id and was is some(own) and now == own.withdrawn()
    is_leaving or before.studies.get(study_id)?.status == :open
  })
}

pub fn joining_is_voluntary(before: State, after: State, user_id: Str) -> Bool {
  after.testers.all_changes(before.testers, ((study_id, tester_id), was, _) => {
    was is not none
      or (tester_id == user_id and before.studies.get(study_id)?.was_ever_led_by(user_id) != true)
  })
}

pub fn leads_are_remembered(before: State, after: State) -> Bool {
  after.studies.all_changes(before.studies, (_, was, now) => {
    (some(earlier), some(later)) = (was, now) else return true
    later.was_ever_led_by(earlier.lead_id)
      and earlier.former_lead_ids.all(id => later.was_ever_led_by(id))
  })
}

pub fn orders_are_least_used(before: State, after: State) -> Bool {
  after.testers.all_changes(before.testers, ((study_id, _), was, now) => {
    (none, some(newcomer)) = (was, now) else return true
    side = before.studies.get(study_id)?.side() else return false
    others = before.testers_of(study_id)
    newcomer.order < side
      and square.all(side).all(order => uses(others, newcomer.order) <= uses(others, order))
  })
}

pub fn orders_are_kept(before: State, after: State) -> Bool {
  after.testers.all_changes(
    before.testers,
    (_, was, now) => was is none or was?.order == now?.order,
  )
}

pub fn only_own_answers(before: State, after: State, user_id: Str) -> Bool {
  after.answers.all_changes(before.answers, ((_, tester_id, _), _, now) => {
    tester_id == user_id and (now is none or now?.owner == user_id)
  })
}

pub fn answers_are_kept(before: State, after: State) -> Bool {
  after.answers.all_old_rows(before.answers, _ => false)
}

pub fn answers_are_in_turn(before: State, after: State) -> Bool {
  after.answers.all_changes(before.answers, ((study_id, tester_id, position), _, _) => {
    before.testers.get((study_id, tester_id)) is some(was)
      and was.stage() is :testing
      and was.answered == position
      and after.testers.get((study_id, tester_id))?.answered == position + 1
  })
}

pub fn progress_is_earned(before: State, after: State) -> Bool {
  after.testers.all_changes(before.testers, ((study_id, tester_id), was, now) => {
    (from, to) = (was?.answered else 0, now?.answered else 0)
    to == from or (to == from + 1 and after.answers.has((study_id, tester_id, from)))
  })
}

pub fn places_are_earned(before: State, after: State) -> Bool {
  after.testers.all_changes(before.testers, ((study_id, _), was, now) => {
    side = before.studies.get(study_id)?.side() else return false
    if now?.answered == side and was?.answered != side {
      now?.finish_place == next_finish_place(before.testers_of(study_id))
    } else {
      now?.finish_place == was?.finish_place
    }
  })
}

pub fn withdrawing_is_final(before: State, after: State) -> Bool {
  after.testers.all_old_rows(before.testers, was => not was.is_withdrawn)
}

pub fn others_only_withdraw(before: State, after: State, user_id: Str) -> Bool {
  after.testers.all_changes(before.testers, ((study_id, tester_id), was, now) => {
    if tester_id == user_id { return true }
    before.studies.get(study_id)?.lead_id == user_id
      and was is some(unfinished)
      and unfinished.finish_place is none
      and now == unfinished.withdrawn()
  })
}

pub fn closings_are_kept(before: State, after: State) -> Bool {
  after.closings.all_changes(before.closings, ((study_id, _), was, now) => {
    was is none or (now is none and not after.studies.has(study_id))
  })
}

pub fn closings_are_recorded(before: State, after: State, time: Moment) -> Bool {
  none_is_missed = after.studies.all_changes(before.studies, (id, was, now) => {
    not is_closing(was, now) or after.closings.has((id, before.next_closing_number(id)))
  })

  none_is_made_up = after.closings.all_changes(before.closings, ((study_id, number), _, now) => {
    added = now else return true
    study = before.studies.get(study_id) else return false
    is_closing(study, after.studies.get(study_id))
      and number == before.next_closing_number(study_id)
      and added == before.closing_now(study_id, study, time)
  })

  none_is_missed and none_is_made_up
}

fn is_closing(was: Study?, now: Study?) -> Bool { was?.status == :open and now?.status == :closed }

pub fn answers_are_all_saved(before: State, after: State) -> Bool {
  // It never refuses a change, or the data that this release saved.
  claim if after.has_every_answer() { result }

  after.testers.all_changes(before.testers, ((study_id, tester_id), _, now) => {
    joined = now else return true
    side = after.studies.get(study_id)?.side() else return false
    (joined.finish_place is none or joined.answered == side)
      and has_first_answers(after, study_id, tester_id, joined.answered)
  })
}

fn has_first_answers(db: State, study_id: Str, tester_id: Str, count: Int) -> Bool {
  claim result == every position in 0..count {
    db.answers.row((study_id, tester_id, position))?.owner == tester_id
  }

  for position in 0..count {
    if db.answers.get((study_id, tester_id, position))?.owner != tester_id { return false }
  }

  true
}
