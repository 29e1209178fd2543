import calls { Edit, Seen }
import server/access_test { Customer }
import server/request_search
import server/scenarios { TestClient, anonymous }
import server/two_worlds
import ./handovers
import ./helpers/accounts { id_of, invited, joined, signed_in }
import ./helpers/leads { opened, sample_plan, set_open }
import ./helpers/testers { enrolled, rate }
import ./main { play }
import ./people
import ./progress
import ./sessions { Feedback }
import ./studies
import ./study { Plan }

// This fails if a user can see or change what's another's, or use what's only for staff. It finds
// each export by itself, and the list has those that are meant for everyone.
test "each route keeps users apart" with scenarios {
  set_time_limit(5m)
  access_test.run(play, set_up_users, [
    :shared("/_calls/account/join"),
    :shared("/_calls/reset/*"),

    // A study's link works for whoever has it.
    :shared("/_calls/sessions/one /_calls/sessions/join"),
  ])
}

// The test above lets a `:shared` route send anything. This one plays a scene twice, changing only
// a secret, and fails if any route then sends an outsider something different. The tests that
// follow do the same for each other thing that the app hides.
test "only an admin can tell what a tester's email address is" with scenarios {
  set_time_limit(5m)
  two_worlds.run(play, worlds => {
    (admin, (bo, _), (max, _)) = (signed_in("admin"), invited("bo"), invited("max", :lead))
    _ = worlds.secretly_either(
      owner: admin,
      outsiders: [copy bo, copy max, anonymous()],
      () => admin.post_call(Server.people.invite("Ann", "ann@example.com", :tester)),
      () => admin.post_call(Server.people.invite("Ann", "amy@example.com", :tester)),
    )
    id = admin.send(Server.studies.create(sample_plan()))
    for outsider in [bo, max] { try_to_lead(outsider, id, sample_plan()) }
  })
}

test "only the lead can tell what a tester answered" with scenarios {
  set_time_limit(5m)
  two_worlds.run(play, worlds => {
    (lena, id) = opened(sample_plan(["Aurora", "Borealis"]))
    (ann, bo, admin) = (enrolled("ann", id), enrolled("bo", id), signed_in("admin"))
    rate(ann, id, [(4, 4)])
    delighted = Feedback { sharpness: 7, comfort: 6, comment: "Lovely" }
    _ = worlds.secretly_either(
      owner: lena,
      outsiders: [copy bo, copy admin, anonymous()],
      () => ann.post_call(Server.sessions.submit(id, 1, delighted)),
      () => ann.post_call(Server.sessions.submit(id, 1, Feedback { sharpness: 1, comfort: 2 })),
    )
    rate(bo, id, [(3, 3), (5, 5)])
    for outsider in [bo, admin] {
      try_to_lead(outsider, id, sample_plan(["Aurora", "Borealis"]))
    }
  })
}

test "a lead who is a tester in another's study can't tell what was answered there" with scenarios {
  set_time_limit(5m)
  two_worlds.run(play, worlds => {
    plan = sample_plan(["Aurora", "Borealis"])
    ((lena, id), (max, _)) = (opened(plan), invited("max", :lead))
    own_id = max.send(Server.studies.create(plan))
    set_open(max, own_id, true)
    max.send(Server.sessions.join(id))

    // Ann is in both studies, so Max may read some of her answers.
    ann = enrolled("ann", own_id)
    rate(ann, own_id, [(4, 4)])
    ann.send(Server.sessions.join(id))
    rate(ann, id, [(4, 4)])
    _ = worlds.secretly_either(
      owner: lena,
      outsiders: [copy max],
      () => ann.post_call(Server.sessions.submit(id, 1, Feedback { sharpness: 7, comfort: 6 })),
      () => ann.post_call(Server.sessions.submit(id, 1, Feedback { sharpness: 1, comfort: 2 })),
    )
    rate(max, id, [(3, 3), (5, 5)])
    _ = max.send(Server.studies.update(own_id, Edit.of(plan, Plan { ..plan, goal: 1 })))
  })
}

test "a blind study's testers can't tell what its prototypes are called" with scenarios {
  set_time_limit(5m)
  two_worlds.run(play, worlds => {
    first = blind_plan(["Aurora", "Borealis"])
    ((lena, id), ann) = (opened(first), joined("ann"))
    _ = worlds.secretly_either(
      owner: lena,
      outsiders: [copy ann],
      () => lena.post_call(Server.studies.update(id, Edit.of(first, blind_plan(["Old", "New"])))),
      () => lena.post_call(Server.studies.update(id, Edit.of(first, blind_plan([
        "Ours", "Rival",
      ])))),
    )
    ann.send(Server.sessions.join(id))
    rate(ann, id, [(3, 3), (5, 5)])
  })
}

// two_worlds can't make up a plan or a `Seen`, so this sends the calls that need one.
fn try_to_lead(outsider: TestClient, id: Str, plan: Plan) {
  _ = outsider.post_call(Server.studies.create(plan))
  _ = outsider.post_call(Server.studies.update(id, Edit.of(plan, Plan { ..plan, goal: 1 })))
  _ = outsider.post_call(Server.studies.raise_goal(id, 50))
  _ = outsider.post_call(Server.progress.withdraw_tester(id, "nobody", Seen.of(0)))
  _ = outsider.post_call(Server.handovers.hand_over(id, Seen.of(Text("nobody")), "nobody"))
}

fn blind_plan(names: [Str]) -> Plan { Plan { ..sample_plan(names), is_blind: true } }

test "only its lead can tell that a draft exists" with scenarios {
  set_time_limit(5m)
  two_worlds.run(play, worlds => {
    ((lena, _), (max, _), plan) = (invited("lena", :lead), invited("max", :lead), sample_plan())
    _ = worlds.secretly(
      owner: lena,
      outsiders: [copy max, joined("ann")],
      () => lena.post_call(Server.studies.create(plan)),
    )
    try_to_lead(max, max.send(Server.studies.create(plan)), plan)
  })
}

test "no request breaks a rule, or panics" (seed: request_search.Seed) with scenarios {
  set_time_limit(5m)
  request_search.run(play, seed, set_up_users)
}

// List what a lower role may use after `except`, so that a route that's added later is refused too.
const only_for_admins = """
  /_calls/handovers/* /_calls/people/* except /_calls/people/invite /_calls/people/invitable_roles
  """

// This is called for each of two users, on one server. If the test can't make an export work, it
// prints a line to add here, and a release waits for that.
fn set_up_users(name: Str) -> Customer {
  (user, signed_out, admin) = (joined(name), joined("old-{name}"), signed_in("admin"))
  expect signed_out.post("/_calls/sign_out", "").status() == 204
  ((lead, _), (leaver, leaver_id)) = (invited("lead-{name}", :lead), invited("left-{name}", :lead))
  run_a_study(name, lead, user, leaver)
  strand_studies(name, admin)
  Customer {
    people: [user],
    staff: [copy admin, copy lead],
    staff_only: [
      "/_calls/people/*",
      "/_calls/handovers/*",
      "/_calls/studies/* except /_calls/studies/mine",
      "/_calls/progress/*",
      "/_calls/results/*",
      "/_calls/closings/*",
      "/downloads/*",
    ],
    refused: [(signed_out, "/_calls/account/my_name"), (lead, only_for_admins)],
    leavers: [(leaver, admin.new_call(Server.people.set_disabled(leaver_id, true)))],
  }
}

// Sends each of the app's mutations once, and leaves a study that's under way.
fn run_a_study(name: Str, lead: TestClient, tester: TestClient, no_show: TestClient) {
  plan = Plan { ..sample_plan(), title: "{name}'s optics", is_listed: false }
  lead.send(Server.studies.delete(lead.send(Server.studies.create(plan))))
  id = lead.send(Server.studies.create(plan))
  _ = lead.send(Server.studies.update(id, Edit.of(plan, Plan { ..plan, goal: 1 })))
  _ = lead.send(Server.studies.raise_goal(id, 3))
  for is_open in [true, false, true] { set_open(lead, id, is_open) }

  no_show.send(Server.sessions.join(id))
  no_show_id = copy lead.send(Server.progress.of_study(id)).testers[0].user_id
  lead.send(Server.progress.withdraw_tester(id, no_show_id, Seen.of(0)))

  tester.send(Server.sessions.join(id))
  feedback = Feedback { sharpness: 5, comfort: 3, comment: "{name} saw glare" }
  tester.send(Server.sessions.submit(id, 0, feedback))
}

// Hands over one stranded study, and leaves another.
fn strand_studies(name: Str, admin: TestClient) {
  (gone, gone_id) = invited("gone-{name}", :lead)
  plan = Plan { ..sample_plan(), title: "{name}'s old optics", is_listed: false }
  ids = List.filled_by(2, _ => gone.send(Server.studies.create(plan)))
  for id in ids { set_open(gone, id, true) }
  admin.send(Server.people.set_disabled(gone_id, true))
  newest = copy admin.send(Server.handovers.stranded())[0]
  admin.send(
    Server.handovers.hand_over(newest.id, Seen.of(newest.lead_id), id_of(admin, "lead-{name}"))
  )
}
