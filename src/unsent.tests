// What someone has entered and not yet sent waits for them, whatever takes its form off the screen.
import calls { Edit }
import test_tabs { BrowserTab, css, open_tab }
import server/scenarios { TestClient, wait }
import ./helpers/accounts { invited, sign_in_by_form }
import ./helpers/leads { opened, sample_plan, set_open }
import ./helpers/testers { choose, enrolled, rate }
import ./main { play }
import ./sessions { Feedback }
import ./studies
import ./study { Plan }

type Detour = reload | link_and_back | close_the_tab

// Returns the tab in which the person is back at their form.
fn after_detour(client: TestClient, tab: BrowserTab, detour: Detour) -> BrowserTab {
  wait(2s)
  match detour {
    :reload => tab.reload()
    :link_and_back => {
      tab.click("Account")
      tab.back()
    }
    :close_the_tab => {
      address = tab.address()
      tab.close()
      return client.open_tab(address)
    }
  }

  tab
}

// ## A lead's plan

test "a briefing is still there after a look at the study's progress" with scenarios, test_tabs {
  play(() => {
    (lena, id) = opened()
    tab = lena.open_tab("/studies/{id}/setup")
    tab.type("Briefing", "Go to room four.")
    tab.click("Progress")
    tab.click("Setup")
    expect tab.value("Briefing") == "Go to room four."
  })
}

// Changes a text, a number, a choice, a switch and the rows, in a blind plan of three prototypes.
fn enter_plan(tab: BrowserTab) {
  tab.type("Title", "Lenses")
  tab.type("Finishers wanted in each order", "5")
  tab.type("Smallest gap that matters", "1.5 points")
  tab.click(css(".card:last-child [role=switch]"))
  tab.click("Add a prototype")
  for letter in ["A", "B", "C", "D"] { tab.type("Prototype {letter}", "Lens {letter}") }
}

fn expect_as_entered(plan: Plan) {
  expect plan.title == "Lenses"
    and plan.goal == 5
    and plan.smallest_gap == 1.5
    and not plan.is_blind
  expect plan.prototypes.map(it => Text(it.name)) == ["Lens A", "Lens B", "Lens C", "Lens D"]
}

test "a new study can be created after any detour" with scenarios, test_tabs {
  play(() => {
    (lena, _) = invited("lena", :lead)
    tab = lena.open_tab("/new-study")
    enter_plan(tab)
    returned = after_detour(lena, tab, each(Detour.all))
    returned.click("Create study")
    created = lena.send(Server.studies.mine())
    expect created.size == 1
    expect_as_entered(created[0].plan)

    returned.visit("/new-study")
    expect returned.value("Title") == ""
  })
}

test "a study's edits can be saved after any of its tabs and any detour" with scenarios, test_tabs {
  play(() => {
    (lena, id) = opened(Plan { ..sample_plan(), is_blind: true })
    tab = lena.open_tab("/studies/{id}/setup")
    enter_plan(tab)
    tab.click(each("Progress", "Results"))
    tab.click("Setup")
    after_detour(lena, tab, each(Detour.all)).click("Save changes")
    expect_as_entered(lena.send(Server.studies.setup(id)).plan)
  })
}

test "edits to prototypes that have since locked are listed, to copy" with scenarios, test_tabs {
  play(() => {
    (lena, id) = opened()
    tab = lena.open_tab("/studies/{id}/setup")
    tab.type("Title", "Lenses")
    tab.type("Prototype A", "Zenith")
    tab.click("Progress")
    _ = enrolled("ann", id)
    tab.click("Setup")
    expect tab.is_visible("Lenses") and tab.is_visible("Zenith")
    expect tab.value("Prototype A") == "Aurora"
  })
}

test "edits that were kept don't undo what has been saved since" with scenarios, test_tabs {
  play(() => {
    (lena, id) = opened()
    tab = lena.open_tab("/studies/{id}/setup")
    tab.type("Title", "Lenses")
    tab.click("Progress")
    blind = Plan { ..sample_plan(), is_blind: true }
    _ = lena.send(Server.studies.update(id, Edit.of(sample_plan(), blind)))
    tab.click("Setup")
    tab.click("Save changes")
    expect lena.send(Server.studies.setup(id)).plan == Plan { ..blind, title: "Lenses" }
  })
}

test "a new study doesn't come back after Cancel, or a sign-out" with scenarios, test_tabs {
  play(() => {
    tab = invited("lena", :lead).0.open_tab("/new-study")
    enter_plan(tab)
    wait(2s)
    if each(true, false) {
      tab.click("Cancel")
    } else {
      tab.set_allowed(:dialogs, true)
      tab.click("Sign out")
      sign_in_by_form(tab, "lena")
    }

    tab.click("New study")
    expect tab.value("Title") == "" and not tab.screen().contains("Lens")
  })
}

// ## A tester's form

// It waits after closing and after reopening, so that an open screen hears of each.
fn close_for_a_while(lena: TestClient, id: Str) {
  for is_open in [false, true] {
    set_open(lena, id, is_open)
    wait(3s)
  }
}

test "ratings are still chosen after the study was closed for a moment" with scenarios, test_tabs {
  play(() => {
    (lena, id) = opened()
    tab = enrolled("ann", id).open_tab("/take-part/{id}")
    choose(tab, 6, 2)
    close_for_a_while(lena, id)
    expect tab.is_checked("Sharpness 6") and tab.is_checked("Comfort 2")
  })
}

type Interruption = closed_for_a_while | nearly_withdrew

test "a form can be sent after any interruption and any detour" with scenarios, test_tabs {
  play(() => {
    (lena, id) = opened()
    ann = enrolled("ann", id)
    (tab, comment) = (ann.open_tab("/take-part/{id}"), each("", "Glare"))
    choose(tab, 6, 2)
    tab.type(css("textarea"), comment)
    match each(Interruption.all) {
      :closed_for_a_while => close_for_a_while(lena, id)
      :nearly_withdrew => {
        tab.click("Withdraw from this study")
        tab.click("Cancel")
      }
    }

    returned = after_detour(ann, tab, each(Detour.all))
    returned.click("Save and go on")
    expect ann.send(Server.sessions.one(id)).trials.filter_map(it => it.feedback)
      == [Feedback { sharpness: 6, comfort: 2, comment }]
    expect not returned.is_checked("Sharpness 6") and returned.value(css("textarea")) == ""
    expect returned.stored_keys(:unsent).is_empty()
  })
}

test "ratings that were never sent don't come back for another prototype, or another tester"
    with scenarios, test_tabs {
  play(() => {
    (_, id) = opened()
    (ann, _) = (enrolled("ann", id), enrolled("bo", id))
    tablet = open_tab("/take-part/{id}")
    sign_in_by_form(tablet, "ann")
    choose(tablet, 1, 1)
    tablet.type(css("textarea"), "Dreadful")
    wait(5s)
    if each(true, false) {
      tablet.close()
      rate(ann, id, [(7, 7)])
    } else {
      tablet.set_allowed(:dialogs, true)
      tablet.click("Sign out")
      sign_in_by_form(tablet, "bo")
    }

    reopened = open_tab("/take-part/{id}")
    wait(5s)
    expect not reopened.is_checked("Sharpness 1") and reopened.value(css("textarea")) == ""
  })
}

test "unsent scores leave a shared tablet when their tester signs out" with scenarios, test_tabs {
  play(() => {
    (_, id) = opened()
    tablet = enrolled("ann", id).open_tab("/take-part/{id}")
    choose(tablet, 6, 2)
    wait(2s)
    expect not tablet.stored_keys(:unsent).is_empty()
    tablet.set_allowed(:dialogs, true)
    tablet.click("Sign out")
    sign_in_by_form(tablet, "ann")
    tablet.click("Optics")
    expect tablet.stored_keys(:unsent).is_empty() and not tablet.is_checked("Sharpness 6")
  })
}
