import bytes { Bytes }
import format
import test_tabs { css }
import server/scenarios { anonymous, becomes_true, wait }
import ./helpers/accounts { invited, joined, signed_in }
import ./helpers/leads { opened, sample_plan }
import ./helpers/testers { enrolled, withdraw }
import ./main { play }
import ./people
import ./sessions
import ./study { Prototype }

test "a study goes from a draft to open, closed and open again" with scenarios {
  play(() => {
    (lena, _) = invited("lena", :lead)
    id = lena.send(Server.studies.create(sample_plan()))
    expect lena.send(Server.studies.set_open(id, false)) fails e
      and e.message == "This study hasn't been opened yet."
    expect lena.send(Server.studies.setup(id)).status is :draft
    for status in [Status.open, Status.closed, Status.open] {
      lena.send(Server.studies.set_open(id, status is :open))
      expect lena.send(Server.studies.setup(id)).status == status
    }
  })
}

test "a tester or a visitor can't set up a study" with scenarios {
  play(() => {
    creating = Server.studies.create(sample_plan())
    expect joined("bo").send(creating) fails e and e.kind is :forbidden
    expect anonymous().send(creating) fails e and e.kind is :signed_out
  })
}

test "another lead, or an admin, can't see or change a study's setup" with scenarios {
  play(() => {
    (_, id) = opened()
    change = Edit.of(sample_plan(), Plan { ..sample_plan(), title: "Mine" })
    for other in [invited("max", :lead).0, signed_in("admin")] {
      expect other.send(Server.studies.mine()).is_empty()
      expect other.send(Server.studies.setup(id)) fails e and e.kind is :not_found
      expect other.send(Server.studies.update(id, change)) fails e and e.kind is :not_found
      expect other.send(Server.studies.raise_goal(id, 9)) fails e and e.kind is :not_found
      expect other.send(Server.studies.set_open(id, false)) fails e and e.kind is :not_found
      expect other.send(Server.studies.delete(id)) fails e and e.kind is :not_found
    }
  })
}

test "a lead who is made a tester loses sight of their studies" with scenarios {
  play(() => {
    (max, max_id) = invited("max", :lead)
    id = max.send(Server.studies.create(sample_plan()))
    signed_in("admin").send(Server.people.set_role(max_id, :tester))
    expect max.send(Server.studies.mine()).is_empty()
    expect max.send(Server.studies.setup(id)) fails e and e.kind is :forbidden
    expect max.send(Server.sessions.one(id)) fails e and e.kind is :not_found
  })
}

test "two prototypes can't share a name, however it's spelled" with scenarios {
  play(() => {
    (lena, id) = opened()
    twins = sample_plan(["Aurora", " aurora"])
    expect lena.send(Server.studies.create(twins)) fails e and e.message.contains("same name")
    expect lena.send(Server.studies.update(id, Edit.of(sample_plan(), twins))) fails e
      and e.message.contains("same name")
  })
}

test "a doubled space doesn't make a new name" {
  expect check_names_differ(sample_plan(["Lens A", "Lens  A"])) fails _
}

test "names differ just if they look different" {
  gap = each(" ", "   ", "\t", "\n", "\u{a0}")
  unseen = each("", "\u{ad}", "\u{200b}", "\u{200e}", "\u{feff}")
  for name in ["{unseen}{gap}LENS{gap}", "Le{unseen}ns{gap}", "lens{gap}{unseen}{gap}"] {
    expect check_names_differ(sample_plan(["Lens A", "{name}A{unseen}"])) fails _
    check_names_differ(sample_plan(["Lens A", "LensA", "Lens Á", "{name}B{unseen}"]))
  }
}

// ## Through the page

test "a study is listed for its lead, and for nobody else" with scenarios, test_tabs {
  play(() => {
    (lena, _) = invited("lena", :lead)
    _ = lena.send(Server.studies.create(sample_plan()))
    expect lena.open_tab("/").texts(css("li h3")) == ["Optics"]
    expect joined("bo").open_tab("/").count(css("li")) == 0
  })
}

test "a tester who opens the address for a new study is told whom it's for"
    with scenarios, test_tabs {
  play(() => {
    tab = joined("bo").open_tab("/new-study")
    expect tab.has_text(css("main"), "only for study leads") and tab.count(css("form")) == 0
  })
}

test "no screen that a lead has a link to offers a tester anything to fill in or press"
    with scenarios, test_tabs {
  play(() => {
    (lena, lena_id) = invited("lena", :lead)
    id = lena.send(Server.studies.create(sample_plan()))
    tab = lena.open_tab("/")
    links = tab.texts(css("a")).filter(it => it != "Account")
    var addresses = List<Text>()
    for link in links {
      addresses.push(tab.attribute(css("a", text: link), "href") else panic("a link"))
    }

    expect addresses.has("/new-study") and addresses.has("/people")

    signed_in("admin").send(Server.people.set_role(lena_id, :tester))
    for address in addresses + ["/studies/{id}/results", "/studies/{id}/setup"] {
      tab.visit(address)
      expect tab.count(css("main :is(form, input, button)")) == 0
    }
  })
}

test "a lead lists the prototypes, sees their orders, and opens the study"
    with scenarios, test_tabs {
  play(() => {
    (lena, _) = invited("lena", :lead)
    tab = lena.open_tab("/")
    tab.click("New study")
    tab.type("Title", "Optics")
    for _ in 0..2 { tab.click("Add a prototype") }
    for letter in ["A", "B", "C", "D", "E"] { tab.type("Prototype {letter}", "Lens {letter}") }
    tab.click("Remove prototype B")
    orders = tab.texts(css(".square li")).map(row => row.replace(" ", ""))
    expect orders == ["ABDC", "BCAD", "CDBA", "DACB"]
    expect tab.is_visible("That makes 8 finishers in all.")

    tab.type("Finishers wanted in each order", "0")
    tab.click("Create study")
    expect tab.is_visible("Choose a number from 1 to 50.")
    tab.type("Finishers wanted in each order", "3")
    tab.click("Create study")
    tab.click("Open to testers")

    saved = copy lena.send(Server.studies.mine())[0]
    expect saved.status is :open and saved.plan.goal == 3 and saved.plan.is_blind
    expect saved.plan.prototypes.map(it => Text(it.name))
      == ["Lens A", "Lens C", "Lens D", "Lens E"]
  })
}

test "a new study is unlisted, unless its lead turns on the switch that warns of strangers"
    with scenarios, test_tabs {
  play(() => {
    ((lena, _), bo, lists_it) = (invited("lena", :lead), joined("bo"), each(false, true))
    tab = lena.open_tab("/new-study")
    expect tab.has_text(
      css(".card:first-child label:has([role=switch])"),
      "Anyone who can reach this site can sign up and join a listed study.",
    )

    tab.type("Title", "Optics")
    for letter in ["A", "B", "C"] { tab.type("Prototype {letter}", "Lens {letter}") }
    if lists_it { tab.click(css(".card:first-child [role=switch]")) }
    tab.click("Create study")
    tab.click("Open to testers")
    expect bo.open_tab("/").is_visible("Optics") == lists_it

    by_link = bo.open_tab("/take-part/{lena.send(Server.studies.mine())[0].id}")
    by_link.click("Join this study")
    expect by_link.is_visible("Try Headset A")
  })
}

test "an edit doesn't overwrite one from the lead's other device" with scenarios, test_tabs {
  play(() => {
    (lena, id) = opened()
    laptop = lena.open_tab("/studies/{id}/setup")
    phone = lena.open_tab("/studies/{id}/setup", browser: "phone")
    laptop.type("Title", "Spring optics")
    phone.type("Title", "Autumn optics")
    laptop.click("Save changes")
    phone.click("Save changes")
    expect phone.has_text(css("body"), "This changed to “Spring optics” while you were editing")
    expect lena.send(Server.studies.setup(id)).plan.title == "Spring optics"
  })
}

test "a lead deletes a study that nobody has joined" with scenarios, test_tabs {
  play(() => {
    (lena, id) = opened()
    tab = lena.open_tab("/studies/{id}/setup")
    tab.click("Delete study")
    tab.click("Delete")
    expect tab.address() == "/" and lena.send(Server.studies.mine()).is_empty()
  })
}

// ## Once someone has joined

test "once someone has joined, the prototypes are fixed and the study stays" with scenarios {
  play(() => {
    (lena, id) = opened()
    _ = enrolled("ann", id)
    swapped = sample_plan(["Borealis", "Aurora", "Corona"])
    expect lena.send(Server.studies.update(id, Edit.of(sample_plan(), swapped))) fails e
      and e.message.contains("its prototypes can't change")
    expect lena.send(Server.studies.delete(id)) fails e and e.message.contains("Close it instead")

    renamed = Plan { ..sample_plan(), title: "Lenses" }
    expect lena.send(Server.studies.update(id, Edit.of(sample_plan(), renamed))) == renamed
    expect lena.send(Server.studies.setup(id)).status is :open
  })
}

test "the prototypes lock if someone joins while they're being edited" with scenarios, test_tabs {
  play(() => {
    (lena, id) = opened()
    tab = lena.open_tab("/studies/{id}")
    tab.click("Setup")
    tab.type("Title", "Lenses")
    tab.type("Prototype A", "Zenith")
    _ = enrolled("ann", id)
    expect becomes_true(5s, () => tab.attribute("Prototype A", "readonly") is not none)
    expect tab.value("Prototype A") == "Aurora" and not tab.is_visible("Delete study")
    tab.press_in("Title", "enter")
    expect tab.texts(css("h1")) == ["Lenses"]
  })
}

// ## The gap that matters

const gap_field = "Smallest gap that matters"

// A plan as it was saved before it had a gap that matters.
data EarlierPlan {
  title: Text,
  prototypes: List<Prototype>,
  goal: Int,
  is_blind: Bool,
  is_listed: Bool,
}

data Saved<T> { plan: T }

Saved<T: format.Coded<bytes.Format<For>>> is Bytes

test "a plan that was saved without a gap that matters opens with 1" {
  plan = Plan { ..sample_plan(), goal: 5, smallest_gap: 1.0 }
  earlier = EarlierPlan {
    title: "Optics",
    prototypes: plan.prototypes,
    goal: 5,
    is_blind: false,
    is_listed: true,
  }

  expect bytes.try_decode<Saved<Plan>>(bytes.encode(Saved { plan: earlier }))?.plan == plan
}

test "only four gaps that matter are taken" with scenarios {
  play(() => {
    (lena, _) = invited("lena", :lead)
    for gap in ["0", "0.7", "3", "-1", "0.55", "0.5", "1", "1.5", "2"] {
      body = """
        \{"plan": \{"title": "Optics", "smallest_gap": {gap}, "is_blind": true, "is_listed": true,
          "prototypes": [\{"id": 0, "name": "A"}, \{"id": 1, "name": "B"}]}}
        """
      is_offered = gap is "0.5" | "1" | "1.5" | "2"
      expect lena.post("/_calls/studies/create", body).status()
        == if is_offered { 200 } else { 400 }
    }

    expect lena.send(Server.studies.mine()).map(it => "{it.plan.smallest_gap}")
      == ["2.0", "1.5", "1.0", "0.5"]
  })
}

test "the gap that matters starts at 1, and is fixed once someone has joined, even if they left"
    with scenarios, test_tabs {
  play(() => {
    (lena, id) = opened()
    tab = lena.open_tab("/new-study")
    expect tab.value(gap_field) == "1.0"
    expect tab.texts(css("option")) == ["0.5 points", "1 point", "1.5 points", "2 points"]
    tab.visit("/studies/{id}/setup")
    tab.type(gap_field, "2 points")
    tab.click("Save changes")
    saved = Plan { ..sample_plan(), smallest_gap: 2.0 }
    expect lena.send(Server.studies.setup(id)).plan == saved

    withdraw(enrolled("zoe", id), id)
    refitted = Edit.of(saved, Plan { ..saved, smallest_gap: 0.5 })
    expect lena.send(Server.studies.update(id, refitted)) fails e
      and e.message.contains("the gap that matters can't change")

    tab.reload()
    expect tab.is_disabled(gap_field) and tab.value(gap_field) == "2.0"
    tab.type("Title", "Lenses")
    tab.type("Finishers wanted in each order", "5")
    tab.click("Save changes")
    expect lena.send(Server.studies.setup(id)).plan == Plan { ..saved, title: "Lenses", goal: 5 }
  })
}

test "a form that was opened before someone joined can't change the gap, and still saves the rest"
    with scenarios, test_tabs {
  play(() => {
    ((lena, id), zoe) = (opened(), joined("zoe"))
    tab = lena.open_tab("/studies/{id}/setup")
    tab.type("Title", "Lenses")
    tab.type(gap_field, "2 points")
    is_behind = each(false, true)
    if is_behind { tab.set_network(:offline) }
    zoe.send(Server.sessions.join(id))
    if is_behind {
      tab.click("Save changes")
      tab.set_network(:ok)
    }

    wait(20s)
    expect tab.has_text(css("form"), "the gap that matters can't change") == is_behind
    expect tab.is_disabled(gap_field) and tab.value(gap_field) == "1.0"
    tab.click("Save changes")
    expect lena.send(Server.studies.setup(id)).plan == Plan { ..sample_plan(), title: "Lenses" }
  })
}
