// What the server saves, and the rules that it follows. Rows are held in memory, and each change is
// synced to a log on disk before the reply is sent.
import server/members
import server/private_rows { Private }
import server/saved_state
import server/store
import ./answer { Answer }
import ./balance
import ./balance { Entry }
import ./closing { Closing }
import ./roles { Role }
import ./study { Study }
import ./study_rules
import ./tester { uses, Tester }

// A form shows the message that follows each `where`.
pub type UserName = Text
  where not it.is_blank() and it.char_count() <= 100, "Enter a name of up to 100 characters."

pub type State {
  // By user id. Show these to others, and not email addresses.
  pub names: store.Table<Text, UserName> = store.Table(),
  pub studies: store.Table<Text, Study, store.InMemory, StudyIndexes> = store.Table(),  // by id

  // By the study's id and the user's.
  pub testers: store.Table<(Text, Text), Tester> = store.Table(),

  // By the study's id, the user's, and the position. Only access.stet can look inside these.
  pub answers: store.Table<(Text, Text, Int), Private<Answer>> = store.Table(),

  // By the study's id, and the closing's number, from 1.
  pub closings: store.Table<(Text, Int), Closing> = store.Table(),
}

pub State is store.Tables

// Everyone who has joined a study, including those who withdrew.
pub fn State.entries_of(self, study_id: Str) -> List<Entry> {
  // It has each of this study's testers once, and nobody else.
  claim every entry in result { @testers.row((study_id, entry.user_id)) == entry.tester }
  claim every user_id: Text {
    if @testers.row((study_id, user_id)) is some(joined) {
      result.has(Entry { user_id, tester: joined })
    }
  }

  claim result.all_distinct(it => it.user_id)

  rows = @testers.all().under(study_id).to_list()
  rows.map(((key, joined)) => Entry { user_id: key.1, tester: joined })
}

pub fn State.testers_of(self, study_id: Str) -> List<Tester> {
  // A join, its claim and its rule all call this, so only this claim would notice a mistake in it.
  claim every order: Int {
    uses(result, order)
      == @entries_of(study_id).count(it => it.tester.order == order and not it.tester.is_withdrawn)
  }

  @entries_of(study_id).map(it => it.tester)
}

pub fn State.has_testers(self, study_id: Str) -> Bool { @testers.count_under(study_id) > 0 }

pub fn State.next_closing_number(self, study_id: Str) -> Int { @closings.count_under(study_id) + 1 }

// What there is to remember, if this study is closed now.
pub fn State.closing_now(self, study_id: Str, study: Study, now: Moment) -> Closing {
  // A closing and its rule both call this, so only this claim would notice a mistake in it.
  claim result.at == now and result.goal == study.plan.goal
  claim result.counted_ids
    == balance.balanced(@entries_of(study_id), study.side()).map(it => it.user_id)

  counted = balance.balanced(@entries_of(study_id), study.side())
  Closing { at: now, goal: study.plan.goal, counted_ids: counted.map(it => it.user_id) }
}

// Each trial that a tester has got past has their answer, and a finisher has got past them all.
pub spec fn State.has_every_answer(self) -> Bool {
  every key: (Text, Text) {
    if @testers.row(key) is some(joined) {
      @studies.row(key.0) is some(saved)
        and (joined.finish_place is none or joined.answered == saved.side())
        and every position in 0..joined.answered {
          @answers.row((key.0, key.1, position))?.owner == key.1
        }
    }
  }
}

pub proof fn a_new_server_has_every_answer() { claim State {}.has_every_answer() }

// Nobody who has joined a study leads it, or ever did. The rules keep both from being forgotten.
pub spec fn State.keeps_leads_apart(self) -> Bool {
  every key: (Text, Text) {
    if @testers.row(key) is not none {
      @studies.row(key.0) is some(saved)
        and saved.lead_id != key.1
        and not saved.former_lead_ids.has(key.1)
    }
  }
}

pub proof fn a_new_server_keeps_leads_apart() { claim State {}.keeps_leads_apart() }

// So all of the answers that a closing rests on were saved before it.
pub spec fn State.closings_count_finishers(self) -> Bool {
  every key: (Text, Int) {
    if @closings.row(key) is some(saved) {
      every id in saved.counted_ids { @testers.row((key.0, id))?.finish_place is not none }
    }
  }
}

pub proof fn a_new_servers_closings_count_finishers() { claim State {}.closings_count_finishers() }

// A change leaves alone all that a closing's line is made from, apart from who has withdrawn.
pub spec fn keeps_history(before: State, after: State) -> Bool {
  closings_stay = every key: (Text, Int) {
    if before.closings.row(key) is some(saved) and after.studies.row(key.0) is not none {
      after.closings.row(key) == saved
    }
  }

  answers_stay = every key: (Text, Text, Int) {
    before.answers.row(key) is none or identical(after.answers.row(key), before.answers.row(key))
  }

  closings_stay and answers_stay and every key: (Text, Text) {
    if before.testers.row(key) is some(joined) and before.studies.row(key.0) is some(was) {
      after.testers.row(key)?.order == joined.order
        and after.studies.row(key.0) is some(now)
        and now.plan.prototypes == was.plan.prototypes
        and now.plan.smallest_gap == was.plan.smallest_gap
    }
  }
}

pub data StudyIndexes { lead: store.Index<Text> }

pub StudyIndexes is store.Indexes<Text, Study> {
  fn add_keys(edit self, _id: Text, study: Study) { @lead.add(study.lead_id) }
}

pub const database = saved_state.Database<State>.new()

// Users sign in with an email address that they've shown is theirs. Their session is in a cookie.
pub const store_options: saved_state.Options = saved_state.Options {
  members: members.Options {
    token_transport: :cookie,
    names: :confirmed_emails,
    // So that an admin who leaves can be removed by another. Any admin can then demote or disable
    // the rest.
    top_role: Role.admin.rank(),
  },
}

pub State is saved_state.Stored {
  keeps_members = true
  keeps_jobs = true
  staff_role = Role.lead.rank()  // The lowest rank for an export that takes `Staff`.

  // This runs after every change, whichever mutation, job or sign-up made it. If a rule is broken,
  // nothing is saved. `stet prove` shows that no mutation breaks one that says `proved require`.
  fn rules(before: State, after: State, edit tx: saved_state.Tx) {
    // A new table won't compile until it's listed here. study_rules.stet tests all but the names.
    State { names, studies: _, testers: _, answers: _, closings: _ } = after

    only_own_name = names.all_changes(before.names, (member_id, _, _) => member_id == tx.user_id)
    tx.guard_rule(
      "only a lead can set someone else's name",
      only_own_name or tx.role >= Role.lead.rank(),
    )

    kept_lead = tx.keeps_rule(
      "only its lead changes a study, apart from a handover",
      study_rules.only_own_studies(before, after, tx.user_id, tx.role),
    )
    proved require kept_lead

    kept_handovers = tx.keeps_rule(
      "only an admin hands over a study, when it's stranded, to a lead who never joined it",
      study_rules.handovers_are_allowed(before, after, tx.role, id => tx.members.get(id)),
    )
    proved require kept_handovers

    kept_prototypes = tx.keeps_rule(
      "once someone has joined, a study's prototypes are fixed",
      study_rules.prototypes_are_fixed(before, after),
    )
    proved require kept_prototypes

    kept_gap = tx.keeps_rule(
      "once someone has joined, the gap that matters is fixed",
      study_rules.smallest_gap_is_fixed(before, after),
    )
    proved require kept_gap

    kept_open = tx.keeps_rule(
      "nobody joins, answers or withdraws someone else unless the study is open",
      study_rules.only_while_open(before, after, tx.user_id),
    )
    proved require kept_open

    kept_joining = tx.keeps_rule(
      "people join for themselves, and never in a study that they have led",
      study_rules.joining_is_voluntary(before, after, tx.user_id),
    )
    proved require kept_joining

    kept_former_leads = tx.keeps_rule(
      "a study never forgets who has led it",
      study_rules.leads_are_remembered(before, after),
    )
    proved require kept_former_leads

    kept_least_used = tx.keeps_rule(
      "a new tester gets the least-used order",
      study_rules.orders_are_least_used(before, after),
    )
    proved require kept_least_used

    kept_orders =
      tx.keeps_rule("a tester's order never changes", study_rules.orders_are_kept(before, after))
    proved require kept_orders

    kept_own_answers = tx.keeps_rule(
      "nobody answers for someone else",
      study_rules.only_own_answers(before, after, tx.user_id),
    )
    proved require kept_own_answers

    kept_answers = tx.keeps_rule(
      "an answer is never changed or removed",
      study_rules.answers_are_kept(before, after),
    )
    proved require kept_answers

    kept_turns = tx.keeps_rule(
      "testers answer strictly in their order",
      study_rules.answers_are_in_turn(before, after),
    )
    proved require kept_turns

    kept_progress = tx.keeps_rule(
      "a tester moves on only by answering",
      study_rules.progress_is_earned(before, after),
    )
    proved require kept_progress

    kept_places = tx.keeps_rule(
      "a tester takes the next finishing place with their last answer",
      study_rules.places_are_earned(before, after),
    )
    proved require kept_places

    kept_withdrawals =
      tx.keeps_rule("withdrawing is final", study_rules.withdrawing_is_final(before, after))
    proved require kept_withdrawals

    kept_finishers = tx.keeps_rule(
      "only the lead withdraws someone else, and never a finisher",
      study_rules.others_only_withdraw(before, after, tx.user_id),
    )
    proved require kept_finishers

    kept_closings = tx.keeps_rule(
      "a closing is never changed, and goes only with its study",
      study_rules.closings_are_kept(before, after),
    )
    proved require kept_closings

    kept_record = tx.keeps_rule(
      "closing an open study is recorded as it happened, and nothing else is",
      study_rules.closings_are_recorded(before, after, tx.now),
    )
    proved require kept_record

    if not tx.skips_proof {
      proved require if before.has_every_answer() { after.has_every_answer() }
      proved require if before.keeps_leads_apart() { after.keeps_leads_apart() }
      proved require if before.closings_count_finishers() { after.closings_count_finishers() }
      proved require keeps_history(before, after)
    }
  }

  // This also runs at a start, on all the rows that another release may have saved. The results
  // would skip a missing answer, and still call themselves balanced.
  fn invariants(before: State, after: State, edit checks: saved_state.Checks) {
    checks.guard_rule(
      "a tester's answers are all saved",
      study_rules.answers_are_all_saved(before, after),
    )
  }
}
