// How a lead sets up a study, opens it and closes it.
import calls { Edit }
import unicode
import server/backend { Tx, User }
import ./access
import ./balance
import ./leadership { leads }
import ./roles { Role }
import ./state { State }
import ./study { Goal, Plan, Status, Study }

// `counted` is how many testers the balanced comparison uses.
pub data Setup { key id: Text, plan: Plan, status: Status, has_testers: Bool, counted: Int }

export query mine(user: User, db: State) -> List<Setup> {
  access.led_study_ids(db, user).map(id => setup_of(db, access.led_study(db, user, id)))
}

export query setup(user: User, db: State, study_id: Text) -> Setup {
  setup_of(db, access.led_study(db, user, study_id))
}

fn setup_of(db: State, led: access.LedStudy) -> Setup {
  claim result.counted
    == led.study.side() * balance.full_rounds(db.entries_of(led.id), led.study.side())

  Setup {
    id: led.id,
    plan: led.study.plan,
    status: led.study.status,
    has_testers: db.has_testers(led.id),
    counted: balance.balanced(access.entries(db, led), led.study.side()).size,
  }
}

export mutation create(user: User, edit db: State, edit tx: Tx, plan: Plan) -> Text {
  claim if user.role >= Role.lead.rank() and names_differ(plan) { succeeds }
  claim if succeeds {
    db.studies.row(result) == Study { lead_id: user.id, plan, status: :draft }
  }

  access.check_may_lead(user)
  check_names_differ(plan)
  study_id = tx.new_id()
  db.studies.insert(study_id, Study { lead_id: user.id, plan })
  study_id
}

export mutation update(user: User, edit db: State, study_id: Text, change: Edit<Plan>) -> Plan {
  // It saves the plan that it returns, and never opens, closes or hides the study.
  claim if succeeds {
    (old db).studies.row(study_id) is some(was)
      and db.studies.row(study_id) == Study { ..was, plan: result }
  }

  // Its lead's edit of the saved plan is taken, unless it changes something that it may not.
  claim if leads(old db, user, study_id) and (old db).studies.row(study_id) is some(was) {
    every typed: Plan {
      if identical(change, Edit.of(was.plan, typed)) {
        is_unjoined = (old db).testers.count_under(study_id) == 0
        may_be_listed = is_unjoined and names_differ(typed)
        is_allowed = (typed.prototypes == was.plan.prototypes or may_be_listed)
          and (typed.smallest_gap == was.plan.smallest_gap or is_unjoined)
        succeeds == is_allowed and (fails or result == typed)
      }
    }
  }

  led = access.led_study(db, user, study_id)
  plan = change.over(led.study.plan)
  if plan.prototypes != led.study.plan.prototypes {
    if db.has_testers(study_id) {
      fail calls.invalid("Someone has joined this study, so its prototypes can't change.")
    }

    check_names_differ(plan)
  }

  if plan.smallest_gap != led.study.plan.smallest_gap and db.has_testers(study_id) {
    fail calls.invalid("Someone has joined this study, so the gap that matters can't change.")
  }

  db.studies.put(study_id, Study { ..led.study, plan })
  plan
}

// Returns the goal as it now stands, which is higher than `wanted` if the screen was behind.
export mutation raise_goal(user: User, edit db: State, study_id: Text, wanted: Goal) -> Int {
  claim succeeds == leads(old db, user, study_id)

  // It never lowers the goal, and changes nothing else.
  claim if succeeds {
    (old db).studies.row(study_id) is some(was)
      and result == max(was.plan.goal, wanted)
      and db.studies.row(study_id) == Study { ..was, plan: Plan { ..was.plan, goal: result } }
  }

  claim db.studies.differs_only_at((old db).studies, study_id)
  claim identical(db, State { ..old db, studies: db.studies })

  led = access.led_study(db, user, study_id)
  goal = max(led.study.plan.goal, wanted)
  db.studies.put(study_id, Study { ..led.study, plan: Plan { ..led.study.plan, goal } })
  goal
}

export mutation set_open(user: User, edit db: State, edit tx: Tx, study_id: Text, is_open: Bool) {
  claim succeeds
    == (leads(old db, user, study_id)
      and (is_open or (old db).studies.row(study_id)?.status != :draft))
  claim if succeeds {
    (old db).studies.row(study_id) is some(was)
      and db.studies.row(study_id) is some(now)
      and (now.status is :open) == is_open
      and now.status is not :draft
      and now.plan == was.plan
  }

  // Only closing an open study adds a closing.
  claim if succeeds {
    db.closings.count_under(study_id) - (old db).closings.count_under(study_id)
      == Int(not is_open and (old db).studies.row(study_id)?.status == :open)
  }

  led = access.led_study(db, user, study_id)
  if led.study.status is :draft and not is_open {
    fail calls.invalid("This study hasn't been opened yet.")
  }

  if led.study.status is :open and not is_open {
    number = db.next_closing_number(study_id)
    db.closings.insert((study_id, number), db.closing_now(study_id, led.study, tx.now))
  }

  db.studies.put(study_id, Study { ..led.study, status: if is_open { :open } else { :closed } })
}

export mutation delete(user: User, edit db: State, study_id: Text) {
  claim succeeds == (leads(old db, user, study_id) and (old db).testers.count_under(study_id) == 0)
  claim if succeeds { db.studies.row(study_id) is none }
  claim if succeeds {
    every number: Int { db.closings.row((study_id, number)) is none }
  }

  _ = access.led_study(db, user, study_id)
  if db.has_testers(study_id) {
    fail calls.invalid("Someone has joined this study, so it can't be deleted. Close it instead.")
  }

  db.studies.remove(study_id)
  _ = db.closings.remove_range(:under(study_id))
}

fn names_differ(plan: Plan) -> Bool {
  Set.of(plan.prototypes.map(it => as_it_reads(it.name))).size == plan.prototypes.size
}

fn check_names_differ(plan: Plan) {
  if not names_differ(plan) {
    fail calls.invalid("Two prototypes have the same name. Give each its own.")
  }
}

// A page draws any run of spaces as one, and some characters not at all.
fn as_it_reads(name: Str) -> Text {
  visible = unicode.split_where(name, unicode.is_default_ignorable).join("")
  unicode.name_key(unicode.words(visible).join(" "))
}
