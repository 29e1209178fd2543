import test_tabs { css, open_tab }
import server/scenarios { anonymous, checkpoint }
import ./account
import ./helpers/accounts { id_of, invited, mailed_code, signed_in, usual_password }
import ./main { play }
import ./people
import ./reset

test "an admin invites someone as a lead, demotes them, and disables them"
    with scenarios, test_tabs {
  play(() => {
    (office, since) = (signed_in("admin").open_tab("/account"), checkpoint())
    office.click("People")
    office.type("Their name", "ann")
    office.type("Their email", "ann@example.com")
    office.type("Their role", "lead")
    office.click("Invite")
    anonymous().send(Server.reset.set_password(mailed_code("ann", since), usual_password))

    ann = signed_in("ann")
    expect ann.send(Server.account.is_lead())
    office.click("Change ann@example.com")
    office.click("Make tester")
    expect not ann.send(Server.account.is_lead())
    expect ann.send(Server.people.invitable_roles()) fails e and e.kind is :forbidden
    office.click("Change ann@example.com")
    office.click("Disable")
    expect ann.send(Server.people.list()) fails e and e.kind is :signed_out
  })
}

test "a lead can't give a role, or change their equals or an admin" with scenarios {
  play(() => {
    ((ann, _), _) = (invited("ann", :lead), invited("bo", :lead))
    inviting = Server.people.invite("cy", "cy@example.com", :lead)
    expect ann.send(inviting) fails e and e.kind is :forbidden
    for person in signed_in("admin").send(Server.people.list()) {
      expect ann.send(Server.people.set_disabled(person.id, true)) fails e and e.kind is :forbidden
    }
  })
}

test "an admin can disable another, even the first, but not themselves" with scenarios {
  play(() => {
    ((ann, ann_id), first) = (invited("ann", :admin), signed_in("admin"))
    ann.send(Server.people.set_disabled(id_of(ann, "admin"), true))
    expect first.send(Server.people.list()) fails e and e.kind is :signed_out
    expect ann.send(Server.people.set_disabled(ann_id, true)) fails e and e.kind is :forbidden
  })
}

test "canceling an invitation ends its link, and can't remove someone who has accepted"
    with scenarios {
  play(() => {
    ((lena, _), (bo, bo_id), since) = (invited("lena", :lead), invited("bo"), checkpoint())
    admin = signed_in("admin")
    lena.send(Server.people.invite("ann", "ann@example.com", :tester))
    code = mailed_code("ann", since)
    admin.send(Server.people.withdraw(id_of(admin, "ann")))
    expect anonymous().send(Server.reset.set_password(code, usual_password)) fails e
      and e.kind is :invalid
    expect admin.send(Server.people.list()).map(it => it.name) == ["Admin", "lena", "bo"]

    expect admin.post_call(Server.people.withdraw(bo_id)).status() == 409
    expect lena.post_call(Server.people.invite("cy", "bo@example.com", :tester)).status() == 409
    expect bo.send(Server.account.my_name()) == "bo"
  })
}

test "a lead can invite a tester, and only an admin can do anything else with accounts"
    with scenarios {
  play(() => {
    ((max, _), (_, cy_id), admin) = (invited("max", :lead), invited("cy"), signed_in("admin"))
    since = checkpoint()
    max.send(Server.people.invite("di", "di@example.com", :tester))
    expect not mailed_code("di", since).is_empty()

    expect max.send(Server.people.list()) fails e and e.kind is :forbidden
    for change in [
      Server.people.set_disabled(cy_id, true),
      Server.people.set_disabled(cy_id, false),
      Server.people.withdraw(id_of(admin, "di")),
    ] {
      before = admin.send(Server.people.list())
      expect max.send(change) fails e and e.kind is :forbidden
      expect admin.send(Server.people.list()) == before
      admin.send(change)
      expect admin.send(Server.people.list()) != before
    }
  })
}

test "a lead's People screen invites a tester, and shows no account" with scenarios, test_tabs {
  play(() => {
    ((max, _), _, since) = (invited("max", :lead), invited("cy"), checkpoint())
    tab = max.open_tab("/")
    tab.click("People")
    expect tab.texts(css("option")) == ["tester"] and tab.count(css("table")) == 0
    tab.type("Their name", "Di")
    tab.type("Their email", "di@example.com")
    tab.click("Invite")
    expect tab.is_visible("The invitation is on its way.")
      and not mailed_code("di", since).is_empty()
    expect not tab.received_text().contains("@example.com")
  })
}
