// What someone has entered and not yet sent waits for them, whatever takes its form off the screen.
import test_tabs { BrowserTab, css }
import server/scenarios { TestClient, wait }
import ./main { play }
import ./people { invited }
import ./studies { opened, sample_plan }
import ./study { Plan }

type Detour = reload | link_and_back | close_the_tab

// Returns the tab in which the person is back at their form.
fn after_detour(client: TestClient, tab: BrowserTab, detour: Detour) -> BrowserTab {
  wait(2s)
  match detour {
    :reload => tab.reload()
    :link_and_back => {
      tab.click("Account")
      tab.back()
    }
    :close_the_tab => {
      address = tab.address()
      tab.close()
      return client.open_tab(address)
    }
  }

  tab
}

// ## A lead's plan

test "a briefing is still there after a look at the study's progress" with scenarios, test_tabs {
  play(() => {
    (lena, id) = opened()
    tab = lena.open_tab("/studies/{id}/setup")
    tab.type("Briefing", "Go to room four.")
    tab.click("Progress")
    tab.click("Setup")
    expect tab.value("Briefing") == "Go to room four."
  })
}

// Changes a text, a number, a switch and the rows, in a blind plan of three prototypes.
fn enter_plan(tab: BrowserTab) {
  tab.type("Title", "Lenses")
  tab.type("Finishers wanted in each order", "5")
  tab.click(css(".card:last-child [role=switch]"))
  tab.click("Add a prototype")
  for letter in ["A", "B", "C", "D"] { tab.type("Prototype {letter}", "Lens {letter}") }
}

fn expect_as_entered(plan: Plan) {
  expect plan.title == "Lenses" and plan.goal == 5 and not plan.is_blind
  expect plan.prototypes.map(it => Text(it.name)) == ["Lens A", "Lens B", "Lens C", "Lens D"]
}

test "a new study can be created after any detour" with scenarios, test_tabs {
  play(() => {
    (lena, _) = invited("lena", :lead)
    tab = lena.open_tab("/new-study")
    enter_plan(tab)
    returned = after_detour(lena, tab, each(Detour.all))
    returned.click("Create study")
    created = lena.send(Server.studies.mine())
    expect created.size == 1
    expect_as_entered(created[0].plan)

    returned.visit("/new-study")
    expect returned.value("Title") == ""
  })
}

test "a study's edits can be saved after any of its tabs and any detour" with scenarios, test_tabs {
  play(() => {
    (lena, id) = opened(Plan { ..sample_plan(), is_blind: true })
    tab = lena.open_tab("/studies/{id}/setup")
    enter_plan(tab)
    tab.click(each("Progress", "Results"))
    tab.click("Setup")
    after_detour(lena, tab, each(Detour.all)).click("Save changes")
    expect_as_entered(lena.send(Server.studies.setup(id)).plan)
  })
}
