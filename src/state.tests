// These tests break each rule in `State.rules` on purpose. The mutations never do, so nothing else
// would notice if a rule were weakened or removed.
import ./studies { sample_plan }

// Returns whether the rules let `user_id` make this edit, starting from a State in which Ann has
// one study.
fn is_allowed(user_id: Str, role: Int = 0, make_edit: fn(edit State)) -> Bool {
  var before = State {}
  before.studies.insert("1", led_by("ann"))
  var after = copy before, tx = saved_state.fake_tx(user_id, Moment.epoch(), role)
  make_edit(edit after)
  saved_state.run_rules(before, after, edit tx)
  tx.broken_rule is none  // It's an Error, whose text() is the rule's message, or else its name.
}

test "only a lead can set someone else's name" {
  expect is_allowed("ann", current => current.names.put("ann", "Ann"))
  expect not is_allowed("bo", current => current.names.put("ann", "Ann"))
  expect is_allowed("bo", Role.lead.rank(), current => current.names.put("ann", "Ann"))
}

test "only its lead changes a study" {
  expect is_allowed("ann", current => current.studies.remove("1"))
  expect not is_allowed("bo", current => current.studies.remove("1"))

  lead = Role.lead.rank()
  expect is_allowed("bo", lead, current => current.studies.put("2", led_by("bo")))
  expect not is_allowed("bo", current => current.studies.put("2", led_by("bo")))
  expect not is_allowed("bo", lead, current => current.studies.put("1", led_by("bo")))
  expect not is_allowed("bo", lead, current => current.studies.put("2", led_by("ann")))
}

fn led_by(lead_id: Str) -> Study { Study { lead_id, plan: sample_plan() } }
