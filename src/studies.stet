// How a lead sets up a study, opens it and closes it.
import calls { Edit }
import unicode
import server/backend { Tx, User }
import ./access
import ./balance
import ./state { State }
import ./study { Plan, Status, Study }

// `counted` is how many testers the balanced comparison uses.
pub data Setup { key id: Text, plan: Plan, status: Status, has_testers: Bool, counted: Int }

export query mine(user: User, db: State) -> List<Setup> {
  access.led_study_ids(db, user).map(id => setup_of(db, access.led_study(db, user, id)))
}

export query setup(user: User, db: State, study_id: Text) -> Setup {
  setup_of(db, access.led_study(db, user, study_id))
}

fn setup_of(db: State, led: access.LedStudy) -> Setup {
  claim result.counted
    == led.study.side() * balance.full_rounds(db.entries_of(led.id), led.study.side())

  Setup {
    id: led.id,
    plan: led.study.plan,
    status: led.study.status,
    has_testers: db.has_testers(led.id),
    counted: balance.balanced(access.entries(db, led), led.study.side()).size,
  }
}

export mutation create(user: User, edit db: State, edit tx: Tx, plan: Plan) -> Text {
  access.check_may_lead(user)
  check_names_differ(plan)
  study_id = tx.new_id()
  db.studies.insert(study_id, Study { lead_id: user.id, plan })
  study_id
}

export mutation update(user: User, edit db: State, study_id: Text, change: Edit<Plan>) -> Plan {
  led = access.led_study(db, user, study_id)
  plan = change.over(led.study.plan)
  if plan.prototypes != led.study.plan.prototypes {
    if db.has_testers(study_id) {
      fail calls.invalid("Someone has joined this study, so its prototypes can't change.")
    }

    check_names_differ(plan)
  }

  db.studies.put(study_id, Study { ..led.study, plan })
  plan
}

export mutation set_open(user: User, edit db: State, study_id: Text, is_open: Bool) {
  led = access.led_study(db, user, study_id)
  if led.study.status is :draft and not is_open {
    fail calls.invalid("This study hasn't been opened yet.")
  }

  db.studies.put(study_id, Study { ..led.study, status: if is_open { :open } else { :closed } })
}

export mutation delete(user: User, edit db: State, study_id: Text) {
  _ = access.led_study(db, user, study_id)
  if db.has_testers(study_id) {
    fail calls.invalid("Someone has joined this study, so it can't be deleted. Close it instead.")
  }

  db.studies.remove(study_id)
}

fn check_names_differ(plan: Plan) {
  names = Set.of(plan.prototypes.map(prototype => as_it_reads(prototype.name)))
  if names.size < plan.prototypes.size {
    fail calls.invalid("Two prototypes have the same name. Give each its own.")
  }
}

// A page draws any run of spaces as one, and some characters not at all.
fn as_it_reads(name: Str) -> Text {
  visible = unicode.split_where(name, unicode.is_default_ignorable).join("")
  unicode.name_key(unicode.words(visible).join(" "))
}
