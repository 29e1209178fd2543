// These tests break each rule in `State.rules` on purpose. The mutations never do, so nothing else
// would notice if a rule were weakened or removed.
import ./studies { sample_plan }
import ./study { Status }

// Lena leads two studies. In "open", Ann has order 0, and Bo had order 1 but withdrew.
fn sample_state() -> State {
  var db = State {}
  db.studies.insert("open", led_by("lena"))
  db.studies.insert("closed", led_by("lena", :closed))
  db.testers.insert(("open", "ann"), in_order(0))
  db.testers.insert(("open", "bo"), Tester { ..in_order(1), is_withdrawn: true })
  db
}

fn led_by(lead_id: Str, status: Status = :open) -> Study {
  Study { lead_id, plan: sample_plan(), status }
}

fn in_order(order: Int) -> Tester { Tester { order, active_at: Moment.epoch() } }

// Returns "allowed", or the name of the rule that this edit breaks. Lena and Max are leads.
fn verdict(user_id: Str, make_edit: fn(edit State)) -> Text {
  before = sample_state()
  role: Role = if user_id == "lena" or user_id == "max" { :lead } else { :tester }
  var after = copy before, tx = saved_state.fake_tx(user_id, Moment.epoch(), role.rank())
  make_edit(edit after)
  saved_state.run_rules(before, after, edit tx)
  if tx.broken_rule is some(rule) { "{rule.text()}" } else { "allowed" }
}

test "names" {
  expect verdict(each("ann", "lena"), db => db.names.put("ann", "Ann")) == "allowed"
  expect verdict("bo", db => db.names.put("ann", "Ann")).contains("someone else's name")
}

test "who changes a study" {
  rule = "only its lead changes a study"
  expect verdict("lena", db => db.studies.remove("closed")) == "allowed"
  expect verdict("max", db => db.studies.put("new", led_by("max"))) == "allowed"
  expect verdict("max", db => db.studies.remove("closed")).contains(rule)
  expect verdict("max", db => db.studies.put("closed", led_by("max"))).contains(rule)
  expect verdict("max", db => db.studies.put("new", led_by("lena"))).contains(rule)
  expect verdict("ann", db => db.studies.put("new", led_by("ann"))).contains(rule)
}

test "changing the prototypes" {
  changed = Study { ..led_by("lena"), plan: sample_plan(["Corona", "Borealis", "Aurora"]) }
  expect verdict("lena", db => db.studies.put("closed", changed)) == "allowed"
  expect verdict("lena", db => db.studies.put("open", changed)).contains("are fixed")
  expect verdict("lena", db => db.studies.remove("open")).contains("are fixed")
}

test "who joins, and when" {
  expect verdict("cy", db => db.testers.put(("closed", "cy"), in_order(0))).contains("is open")
  key = (Text("open"), Text(each("cy", "lena")))
  expect verdict("lena", db => db.testers.put(key, in_order(1))).contains("join for themselves")
}

test "a newcomer's order" {
  (free, not_free) = (each(1, 2), each(0, 3))
  expect verdict("cy", db => db.testers.put(("open", "cy"), in_order(free))) == "allowed"
  expect verdict("cy", db => db.testers.put(("open", "cy"), in_order(not_free)))
    .contains("least-used")
}

test "changing an order" {
  expect verdict("ann", db => db.testers.put(("open", "ann"), in_order(2)))
    .contains("never changes")
  expect verdict("ann", db => db.testers.remove(("open", "ann"))).contains("never changes")
}
