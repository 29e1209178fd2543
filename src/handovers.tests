import test_tabs { BrowserTab, css }
import server/scenarios { TestClient, kill, start, wait }
import ./helpers/accounts { disable, id_of, invited, joined, signed_in }
import ./helpers/leads { opened, sample_plan, set_open }
import ./helpers/samples { study_under_way }
import ./helpers/testers { withdraw }
import ./helpers/timing { race }
import ./main { play }
import ./people
import ./progress
import ./results
import ./sessions
import ./studies

// The call with which an admin hands on one of Lena's studies.
fn handing(admin: TestClient, id: Str, name: Str) -> calls.ExportCall<()> {
  Server.handovers.hand_over(id, Seen.of(id_of(admin, "lena")), id_of(admin, name))
}

fn stranded_for(admin: TestClient) -> List<Text> {
  admin.send(Server.handovers.stranded()).map(it => "{it.title} {it.status.name} {it.lead_name}")
}

// The replies that only a study's lead gets.
fn leads_replies(client: TestClient, id: Str) -> List<(Int, Text)> {
  replies = [
    client.post_call(Server.studies.setup(id)),
    client.post_call(Server.progress.of_study(id)),
    client.post_call(Server.results.of_study(id, :balanced)),
    client.post_call(Server.results.of_study(id, :everyone)),
    client.get("/downloads/{id}"),
    client.get("/downloads/{id}/verdicts"),
  ]

  replies.map(it => (Int(it.status()), copy it.body))
}

test "a stranded study goes only to a lead or an admin who can sign in, and never joined it"
    with scenarios {
  play(() => {
    ((lena, id), admin) = (opened(), signed_in("admin"))
    draft_id = lena.send(Server.studies.create(sample_plan()))
    ((max, _), _, _, _) =
      (invited("max", :lead), invited("bo"), invited("off", :lead), invited("noor", :lead))
    max.send(Server.sessions.join(id))
    withdraw(max, id)
    disable(admin, "off")
    admin.send(Server.people.invite("new", "new@example.com", :lead))
    expect stranded_for(admin).is_empty()
    expect admin.send(handing(admin, id, "noor")) fails e and e.message.contains("isn't stranded")

    disable(admin, "lena")
    expect stranded_for(admin) == ["Optics open lena"]
    expect admin.send(Server.handovers.stranded())[0].successors.map(it => it.name)
      == ["Admin", "noor"]
    expect admin.send(handing(admin, id, "max")) fails e and e.message.contains("as a tester")
    for name in ["bo", "off", "new", "lena"] {
      expect admin.send(handing(admin, id, name)) fails e and e.message.contains("who can sign in")
    }

    // A draft is refused just as a study that doesn't exist is.
    for hidden_id in [draft_id, "unknown"] {
      expect admin.send(handing(admin, hidden_id, "noor")) fails e
        and e.message.contains("isn't stranded")
    }

    successor = each("noor", "admin")
    admin.send(handing(admin, id, successor))
    expect stranded_for(admin).is_empty()
    expect signed_in(successor).send(Server.studies.mine()).map(it => it.id) == [id]
  })
}

test "a successor gets just what the lead had, and the former lead loses it for good"
    with scenarios {
  play(() => {
    ((lena, id), (noor, _), admin) = (study_under_way(), invited("noor", :lead), signed_in("admin"))
    draft_id = lena.send(Server.studies.create(sample_plan()))
    (lenas_replies, ed) = (leads_replies(lena, id), signed_in("ed"))
    eds_session = ed.send(Server.sessions.one(id))
    disable(admin, "lena")
    admin.send(handing(admin, id, "noor"))

    expect leads_replies(noor, id) == lenas_replies and lenas_replies.all(it => it.0 == 200)
    expect ed.send(Server.sessions.one(id)) == sessions.Session { ..eds_session, lead_name: "noor" }
    expect leads_replies(admin, id).all(it => it.0 == 404)
    expect noor.send(Server.sessions.join(id)) fails e and e.kind is :forbidden
    set_open(noor, id, false)

    kill()
    start([])
    set_open(noor, id, true)
    disable(admin, "lena", false)
    restored = signed_in("lena")
    expect restored.send(Server.studies.mine()).map(it => it.id) == [draft_id]
    expect leads_replies(restored, id).all(it => it.0 == 404)
    expect set_open(restored, id, false) fails e and e.kind is :not_found
    expect restored.send(Server.sessions.list()).is_empty()
    expect restored.send(Server.sessions.join(id)) fails e and e.message.contains("used to lead")
  })
}

test "a study can be stranded again, and none of its leads can ever join it" with scenarios {
  play(() => {
    ((_, id), (noor, noor_id), (max, max_id)) =
      (opened(), invited("noor", :lead), invited("max", :lead))
    admin = signed_in("admin")
    disable(admin, "lena")
    admin.send(handing(admin, id, "noor"))
    admin.send(Server.people.set_role(noor_id, :tester))
    expect admin.send(handing(admin, id, "max")) fails e and e.code == "changed_elsewhere"
    admin.send(Server.handovers.hand_over(id, Seen.of(noor_id), max_id))

    disable(admin, "lena", false)
    for former in [signed_in("lena"), noor] {
      expect former.send(Server.sessions.join(id)) fails e and e.message.contains("used to lead")
    }

    // Lena never joined it, so an admin may choose her like any other lead.
    admin.send(Server.people.set_role(max_id, :tester))
    admin.send(Server.handovers.hand_over(id, Seen.of(max_id), id_of(admin, "lena")))
    expect signed_in("lena").send(Server.studies.mine()).size == 1
    expect max.send(Server.sessions.join(id)) fails e and e.message.contains("used to lead")
  })
}

// ## Acting at the same time

test "a lead who joins a study just as it's handed to them gets only one of the two"
    with scenarios {
  play(() => {
    ((_, id), (noor, _), admin) = (opened(), invited("noor", :lead), signed_in("admin"))
    disable(admin, "lena")
    call = handing(admin, id, "noor")
    statuses = race(() => admin.post_call(call), () => noor.post_call(Server.sessions.join(id)))
    session = noor.send(Server.sessions.one(id))
    expect (statuses, session.is_lead, session.stage) is ((200, 403), true, none)
      | ((400, 200), false, some(:testing))
  })
}

test "of two admins who take a study at once, only one gets it" with scenarios {
  play(() => {
    ((_, id), (ada, _), admin) = (opened(), invited("ada", :admin), signed_in("admin"))
    disable(admin, "lena")
    (to_admin, to_ada) = (handing(admin, id, "admin"), handing(admin, id, "ada"))
    statuses = race(() => admin.post_call(to_admin), () => ada.post_call(to_ada))
    led = (admin.send(Server.studies.mine()).size, ada.send(Server.studies.mine()).size)
    expect (statuses, led) is ((200, 403), (1, 0)) | ((403, 200), (0, 1))
  })
}

// ## Through the page

fn choose_successor(tab: BrowserTab, name: Str) {
  tab.type("New lead for Optics", "{name} ({name}@example.com)")
  tab.click("Hand over Optics")
}

test "an admin disables a lead, sees their study without its scores, and hands it over"
    with scenarios, test_tabs {
  play(() => {
    ((lena, id), (noor, _), ann) = (opened(), invited("noor", :lead), joined("ann"))
    _ = lena.send(Server.studies.create(study.Plan { ..sample_plan(), title: "Secret draft" }))
    anns_tab = ann.open_tab("/take-part/{id}")
    expect anns_tab.has_text(css("main"), "that successor will see them too")
    anns_tab.click("Join this study")
    glare = sessions.Feedback { sharpness: 6, comfort: 2, comment: "Glare" }
    for position in 0..3 { ann.send(Server.sessions.submit(id, position, glare)) }

    office = signed_in("admin").open_tab("/")
    expect not office.is_visible("Stranded studies")
    office.click("People")
    office.click("Change lena@example.com")
    office.click("Disable")
    office.click("Studies")
    expect office.texts(css("#stranded :is(h3, li > p)")) == ["Optics", "Open Led by lena"]
    expect office.is_disabled("Hand over Optics")

    choose_successor(office, "noor")
    office.click("Cancel")
    expect noor.send(Server.studies.mine()).is_empty()
    office.click("Hand over Optics")
    office.click("Hand over study")
    expect office.is_visible("noor now leads “Optics”.")
      and not office.is_visible("Stranded studies")
    expect not ["Glare", "sharpness\":", "Secret draft"].any(
      it => office.received_text().contains(it)
    )
    expect scenarios.becomes_true(5s, () => anns_tab.is_visible("Led by noor"))
    expect noor.open_tab("/studies/{id}/results?scope=everyone").has_text(css("#remarks"), "Glare")

    disable(signed_in("admin"), "lena", false)
    lenas_tab = signed_in("lena").open_tab("/")
    expect lenas_tab.texts(css("main h3")) == ["Secret draft"]
    lenas_tab.visit("/take-part/{id}")
    expect lenas_tab.is_visible("You used to lead this study, so you can't join it.")
    expect not lenas_tab.is_visible("Join this study")
  })
}

test "a handover from a screen that's behind is refused once the lead is back"
    with scenarios, test_tabs {
  play(() => {
    ((lena, id), (max, _), (ada, _)) = (opened(), invited("max", :lead), invited("ada", :admin))
    admin = signed_in("admin")
    set_open(lena, id, false)
    admin.send(Server.people.set_role(id_of(admin, "lena"), :tester))
    office = admin.open_tab("/")
    expect office.texts(css("#stranded :is(h3, li > p)")) == ["Optics", "Closed Led by lena"]

    expect not max.open_tab("/").is_visible("Stranded studies")
    expect max.send(Server.handovers.stranded()) fails e and e.kind is :forbidden
    expect max.send(handing(admin, id, "max")) fails e and e.kind is :forbidden

    choose_successor(office, "max")
    office.set_network(:late_request(each(1s, 5s)))
    office.click("Hand over study")
    ada.send(Server.people.set_role(id_of(ada, "lena"), :lead))
    wait(15s)
    expect office.has_text(css("body"), "That study isn't stranded.")
    expect lena.send(Server.studies.mine()).size == 1 and max.send(Server.studies.mine()).is_empty()
  })
}

test "an admin is told if nobody can take a study" with scenarios, test_tabs {
  play(() => {
    ((_, id), admin) = (opened(), signed_in("admin"))
    admin.send(Server.sessions.join(id))
    disable(admin, "lena")
    expect admin.open_tab("/").has_text(css("#stranded"), "Make someone else a lead first.")
  })
}
