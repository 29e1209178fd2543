// These tests break each rule in `State.rules` on purpose. The mutations never do, so nothing else
// would notice if a rule were weakened or removed.
import ./helpers/leads { sample_plan }
import ./study { Status }
import ./tester { in_order }

// Lena leads two studies. In "open", Ann has order 0 and has answered two of her three trials.
// Bo had order 1, but withdrew. Di has order 0, and has finished.
fn sample_state() -> State {
  var db = State {}
  db.studies.insert("open", led_by("lena"))
  db.studies.insert("closed", led_by("lena", :closed))
  db.testers.insert(("open", "ann"), in_order(0))
  for position in 0..2 { force_answer(edit db, "ann", position) }
  db.testers.insert(("open", "bo"), in_order(1).withdrawn())
  db.testers.insert(("open", "di"), in_order(0))
  for position in 0..3 { force_answer(edit db, "di", position, 1) }
  db
}

fn led_by(lead_id: Str, status: Status = :open) -> Study {
  Study { lead_id, plan: sample_plan(), status }
}

// Saves an answer and moves its tester on, with none of the mutation's checks.
fn force_answer(edit db: State, user_id: Str, position: Int, finish_place: Int? = none) {
  db.answers.put(("open", user_id, position), Private(user_id, Answer { sharpness: 4, comfort: 4 }))
  _ = db.testers.update(("open", user_id), row => {
    row.answered = position + 1
    row.finish_place = finish_place
  })
}

// Returns "allowed", or the name of the rule that this edit breaks. Lena and Max are leads.
fn verdict(user_id: Str, make_edit: fn(edit State)) -> Text {
  verdict_from(sample_state(), user_id, make_edit)
}

fn verdict_from(before: State, user_id: Str, make_edit: fn(edit State)) -> Text {
  role: Role = if user_id == "lena" or user_id == "max" { :lead } else { :tester }
  var after = copy before, tx = saved_state.fake_tx(user_id, Moment.epoch(), role.rank())
  make_edit(edit after)
  saved_state.run_rules(before, after, edit tx)
  if tx.broken_rule is some(rule) { "{rule.text()}" } else { "allowed" }
}

test "names" {
  expect verdict(each("ann", "lena"), db => db.names.put("ann", "Ann")) == "allowed"
  expect verdict("bo", db => db.names.put("ann", "Ann")).contains("someone else's name")
}

test "who changes a study" {
  rule = "only its lead changes a study"
  expect verdict("lena", db => db.studies.remove("closed")) == "allowed"
  expect verdict("max", db => db.studies.put("new", led_by("max"))) == "allowed"
  expect verdict("max", db => db.studies.remove("closed")).contains(rule)
  expect verdict("max", db => db.studies.put("closed", led_by("max"))).contains(rule)
  expect verdict("max", db => db.studies.put("new", led_by("lena"))).contains(rule)
  expect verdict("ann", db => db.studies.put("new", led_by("ann"))).contains(rule)
}

// Lena is disabled, Ed has only been invited, and Flo is a tester. The rest are leads.
fn sample_account(id: Str) -> members.Member? {
  role: Role = if id == "flo" { :tester } else { :lead }
  members.Member { id, name: id, role: role.rank(), disabled: id == "lena", invited: id == "ed" }
}

fn handed_to(successor_id: Str, study: Study) -> Study {
  Study { ..study, lead_id: successor_id, former_lead_ids: [study.lead_id] }
}

fn may_hand_over(role: Role, study: Study, successor_id: Str) -> Bool {
  var before = sample_state()
  before.studies.put("open", study)
  var after = copy before
  after.studies.put("open", handed_to(successor_id, study))
  study_rules.handovers_are_allowed(before, after, role.rank(), id => sample_account(id))
}

test "who hands over which study, and to whom" {
  expect may_hand_over(:admin, led_by("lena", each(:open, :closed)), "noor")
  expect not may_hand_over(each(:tester, :lead), led_by("lena"), "noor")
  expect not may_hand_over(:admin, led_by("lena", :draft), "noor")
  expect not may_hand_over(:admin, led_by("max"), "noor")
  expect may_hand_over(:admin, led_by("flo"), "noor")
  for unfit in ["ann", "bo", "ed", "flo", "lena"] {
    expect not may_hand_over(:admin, led_by(if unfit == "lena" { "flo" } else { "lena" }), unfit)
  }
}

test "a handover by a lead, or one that changes more than the lead" {
  given = handed_to("max", led_by("lena"))
  expect verdict(each("lena", "max"), db => db.studies.put("open", given)).contains("only an admin")
  expect verdict("max", db => db.studies.put("open", Study { ..given, status: :closed }))
    .contains("only its lead changes a study")
}

test "changing the prototypes" {
  changed = Study { ..led_by("lena"), plan: sample_plan(["Corona", "Borealis", "Aurora"]) }
  expect verdict("lena", db => db.studies.put("closed", changed)) == "allowed"
  expect verdict("lena", db => db.studies.put("open", changed)).contains("are fixed")
  expect verdict("lena", db => db.studies.remove("open")).contains("are fixed")
}

test "changing the gap that matters" {
  var changed = led_by("lena")
  changed.plan.smallest_gap = 2.0
  expect verdict("lena", db => db.studies.put("closed", changed)) == "allowed"
  expect verdict("lena", db => db.studies.put("open", changed))
    .contains("gap that matters is fixed")
}

test "who joins, and when" {
  expect verdict("cy", db => db.testers.put(("closed", "cy"), in_order(0))).contains("is open")
  key = (Text("open"), Text(each("cy", "lena")))
  expect verdict("lena", db => db.testers.put(key, in_order(1))).contains("join for themselves")
}

test "a former lead" {
  var inherited = sample_state()
  inherited.studies.put("open", Study { ..led_by("lena"), former_lead_ids: ["max"] })
  expect verdict_from(inherited, "max", db => db.testers.put(("open", "max"), in_order(1)))
    .contains("that they have led")
  expect verdict_from(inherited, "lena", db => db.studies.put("open", led_by("lena")))
    .contains("never forgets")
}

test "answering or withdrawing once a study has closed" {
  var closed = sample_state()
  closed.studies.put("open", led_by("lena", :closed))
  expect verdict_from(closed, "ann", db => force_answer(edit db, "ann", 2, 2)).contains("is open")
  expect verdict_from(closed, "lena", db => set_withdrawn(edit db, "ann")).contains("is open")
  for name in ["ann", "di"] {
    expect verdict_from(closed, name, db => set_withdrawn(edit db, name)) == "allowed"
  }

  answering_and_leaving = verdict_from(closed, "ann", db => {
    force_answer(edit db, "ann", 2, 2)
    set_withdrawn(edit db, "ann")
  })

  expect answering_and_leaving.contains("is open")
}

test "a newcomer's order" {
  (free, not_free) = (each(1, 2), each(0, 3))
  expect verdict("cy", db => db.testers.put(("open", "cy"), in_order(free))) == "allowed"
  expect verdict("cy", db => db.testers.put(("open", "cy"), in_order(not_free)))
    .contains("least-used")
}

test "changing an order" {
  expect verdict("ann", db => db.testers.put(("open", "ann"), in_order(2)))
    .contains("never changes")
  expect verdict("ann", db => db.testers.remove(("open", "ann"))).contains("never changes")
}

test "who answers" {
  expect verdict("ann", db => force_answer(edit db, "ann", 2, 2)) == "allowed"
  expect verdict(each("bo", "lena"), db => force_answer(edit db, "ann", 2, 2))
    .contains("for someone else")
}

test "saving an answer as another's private row" {
  found = verdict("ann", db => {
    force_answer(edit db, "ann", 2, 2)
    db.answers.put(("open", "ann", 2), Private("di", Answer { sharpness: 4, comfort: 4 }))
  })

  expect found.contains("for someone else")
}

test "changing an answer" {
  better = Private("ann", Answer { sharpness: 7, comfort: 7 })
  expect verdict("ann", db => db.answers.put(("open", "ann", 0), better)).contains("never changed")
  expect verdict("ann", db => db.answers.remove(("open", "ann", 0))).contains("never changed")
}

test "answering out of turn" {
  expect verdict("ann", db => force_answer(edit db, "ann", 3)).contains("strictly in their order")
  expect verdict("bo", db => force_answer(edit db, "bo", 0)).contains("strictly in their order")
  moved = in_order(0, answered: each(1, 3))
  expect verdict("ann", db => db.testers.put(("open", "ann"), moved)).contains("only by answering")
}

test "answering without moving on" {
  given = Private("ann", Answer { sharpness: 4, comfort: 4 })
  expect verdict("ann", db => db.answers.put(("open", "ann", 2), given))
    .contains("strictly in their order")
}

test "changing or giving up a finishing place" {
  place: Int? = each(some(0), none)
  moved = in_order(0, answered: 3, finish_place: place)
  expect verdict("di", db => db.testers.put(("open", "di"), moved)).contains("next finishing place")
}

test "finishing places" {
  expect verdict("ann", db => force_answer(edit db, "ann", 2)).contains("next finishing place")
  expect verdict("ann", db => force_answer(edit db, "ann", 2, 1)).contains("next finishing place")
  early = in_order(0, answered: 2, finish_place: 2)
  expect verdict("ann", db => db.testers.put(("open", "ann"), early))
    .contains("next finishing place")
}

fn set_withdrawn(edit db: State, user_id: Str, is_withdrawn: Bool = true) {
  _ = db.testers.update(("open", user_id), row => {
    row = in_order(row.order, row.answered, row.finish_place, is_withdrawn)
  })
}

test "withdrawing" {
  expect verdict(each("ann", "lena"), db => set_withdrawn(edit db, "ann")) == "allowed"
  expect verdict("di", db => set_withdrawn(edit db, "di")) == "allowed"
  expect verdict("lena", db => set_withdrawn(edit db, "di")).contains("never a finisher")
  expect verdict(each("di", "max"), db => set_withdrawn(edit db, "ann")).contains("only the lead")
  expect verdict("bo", db => set_withdrawn(edit db, "bo", false)).contains("is final")
}

test "a lead who changes more than whether a tester has withdrawn" {
  var edited = in_order(0, answered: 2).withdrawn()
  edited.active_at += 1h
  expect verdict("lena", db => db.testers.put(("open", "ann"), edited)).contains("only the lead")
}

// Closes the study "open", and saves a closing for it, with none of the mutation's checks.
fn force_close(edit db: State, number: Int, made: Closing) {
  db.studies.put("open", led_by("lena", :closed))
  db.closings.put(("open", number), made)
}

// Only Di has finished, so the balanced comparison has nobody.
const true_closing = Closing { at: Moment.epoch(), goal: 2, counted_ids: [] }

test "recording a closing" {
  rule = "recorded as it happened"
  expect verdict("lena", db => force_close(edit db, 1, true_closing)) == "allowed"
  expect verdict("lena", db => db.studies.put("open", led_by("lena", :closed))).contains(rule)
  expect verdict("lena", db => force_close(edit db, 2, true_closing)).contains(rule)
  for untrue in [
    Closing { ..true_closing, at: Moment.epoch() + 1h },
    Closing { ..true_closing, goal: 1 },
    Closing { ..true_closing, counted_ids: ["di"] },
  ] {
    expect verdict("lena", db => force_close(edit db, 1, untrue)).contains(rule)
  }

  for study_id in ["open", "closed", "unknown"] {
    expect verdict("lena", db => db.closings.put((study_id, 1), true_closing)).contains(rule)
  }
}

// An earlier release left such a study closed, with no row among the closings.
test "a study that was closed before closings were kept starts at number 1" {
  var reopened = sample_state()
  expect verdict("lena", db => db.studies.put("closed", led_by("lena"))) == "allowed"
  reopened.studies.put("closed", led_by("lena"))
  number = each(0, 1, 2)
  found = verdict_from(reopened, "lena", db => {
    db.studies.put("closed", led_by("lena", :closed))
    db.closings.put(("closed", number), true_closing)
  })

  expect (found == "allowed") == (number == 1)
}

test "changing or removing a closing" {
  var before = sample_state()
  before.closings.insert(("closed", 1), true_closing)
  lowered = Closing { ..true_closing, goal: 1 }
  rule = "a closing is never changed"
  expect verdict_from(before, "lena", db => db.closings.put(("closed", 1), lowered)).contains(rule)
  expect verdict_from(before, "lena", db => db.closings.remove(("closed", 1))).contains(rule)
  with_its_study = verdict_from(before, "lena", db => {
    db.studies.remove("closed")
    db.closings.remove(("closed", 1))
  })

  expect with_its_study == "allowed"
}

// Whether a server would start on the sample, after this edit.
fn is_sound(make_edit: fn(edit State)) -> Bool {
  var db = sample_state()
  make_edit(edit db)
  study_rules.answers_are_all_saved(State {}, db)
}

test "data from another release, with an answer or a study missing" {
  expect is_sound(_ => {})
  expect not is_sound(db => db.answers.remove(("open", each("ann", "di"), each(0, 1))))
  expect not is_sound(db => force_answer(edit db, "ann", 1, 2))
  expect not is_sound(db => db.studies.remove("open"))
}

test "saving a tester who has lost an answer" {
  var damaged = sample_state()
  damaged.answers.remove(("open", "di", 1))
  expect verdict_from(damaged, "di", db => set_withdrawn(edit db, "di")).contains("all saved")
}
