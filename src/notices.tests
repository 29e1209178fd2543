// A notice never gets in a button's way, or says what's no longer so.
import test_tabs { BrowserTab, css }
import server/scenarios { TestClient, wait }
import ./helpers/accounts { disable, signed_in }
import ./helpers/leads { opened, sample_plan, set_open }
import ./helpers/samples { case_of_two, finish }
import ./helpers/testers { enrolled }
import ./main { play }
import ./sessions
import ./studies
import ./study { Plan }

const saved = "Your changes are saved."
const hide_names = ".card:last-child [role=switch]"

const screens: List<(Int, Int)> = [
  (1366, 768), (1366, 650), (1440, 790), (1200, 900), (820, 1100), (390, 750),
]

fn scroll_to_end(tab: BrowserTab) { tab.scroll_by(css("main"), 0.0, 100_000.0) }

// The shares are of the button's width and height. This fails if anything else is at that point.
fn press_at(tab: BrowserTab, button: Str, across: F64, down: F64) {
  box = tab.bounding_box(button)
  tab.point_at(button, box.width * across, box.height * down)
  tab.pointer_down()
  tab.pointer_up()
}

test "a second save straight after the first is taken, wherever its button is pressed"
    with scenarios, test_tabs {
  set_time_limit(5m)
  play(() => {
    (lena, id) = opened(sample_plan(["Aurora", "Borealis"]))
    ann = enrolled("ann", id)
    tab = lena.open_tab("/studies/{id}/setup")
    (width, height) = each(screens)
    tab.resize(width, height)
    tab.type("Title", "Lenses")
    scroll_to_end(tab)
    tab.click("Save changes")
    for i, (across, down) in [(0.5, 0.5), (0.03, 0.5), (0.97, 0.5), (0.5, 0.05), (0.5, 0.95)] {
      expect tab.is_visible(saved)
      expect not tab.bounding_box(css(".toasts")).overlaps(tab.bounding_box("Save changes"))
      tab.click(css(hide_names))
      expect not tab.screen().contains(saved)
      scroll_to_end(tab)
      press_at(tab, "Save changes", across, down)
      expect tab.is_visible(saved)
      expect ann.send(Server.sessions.one(id)).trials.map(it => it.name)
        == if i % 2 == 0 { ["Headset A", "Headset B"] } else { ["Aurora", "Borealis"] }
    }
  })
}

test "Setup stops saying that changes are saved once the names are hidden"
    with scenarios, test_tabs {
  play(() => {
    (lena, id) = opened()
    tab = lena.open_tab("/studies/{id}/setup")
    tab.type("Title", "Lenses")
    tab.click("Save changes")
    expect tab.is_visible(saved)
    tab.click(css(hide_names))
    expect not tab.screen().contains(saved)
  })
}

test "Setup doesn't say that changes are saved while it lists some that aren't"
    with scenarios, test_tabs {
  play(() => {
    (lena, id) = opened()
    first = lena.open_tab("/studies/{id}/setup")
    first.type("Prototype A", "Zenith")
    wait(2s)
    tab = if each(true, false) {
      lena.open_tab("/studies/{id}/setup")
    } else {
      first.click("Progress")
      _ = enrolled("ann", id)
      first.click("Setup")
      first
    }

    tab.type("Title", "Lenses")
    tab.click("Save changes")
    expect tab.is_visible("Zenith") and not tab.screen().contains(saved)
    expect tab.is_visible("The form is saved, but not the edits that are listed above it.")
    expect lena.send(Server.studies.setup(id)).plan == Plan { ..sample_plan(), title: "Lenses" }
  })
}

// ## Any notice, on any screen

// Returns the admin, who leads "Lenses", has joined "Optics", and can hand over a stranded study
// that has the longest title.
fn admin_with_every_screen() -> TestClient {
  (admin, (lena, joined_id)) = (signed_in("admin"), opened())
  admin.send(Server.sessions.join(joined_id))
  own_id = admin.send(Server.studies.create(Plan { ..sample_plan(["A", "B"]), title: "Lenses" }))
  set_open(admin, own_id, true)
  finish(own_id, case_of_two)
  _ = enrolled("zoe", own_id)

  left_id = lena.send(Server.studies.create(Plan { ..sample_plan(), title: "W".repeat(100) }))
  set_open(lena, left_id, true)
  disable(admin, "lena")
  admin
}

// The links from "Studies" to each screen.
const ways: List<List<Text>> = [
  [],
  ["Lenses"],
  ["Lenses", "Results"],
  ["Lenses", "Setup"],
  ["Optics"],
  ["New study"],
  ["People"],
  ["Account"],
]

fn expect_nothing_covered(tab: BrowserTab) {
  for (width, height) in screens + [(320, 570)] {
    tab.resize(width, height)
    scroll_to_end(tab)
    controls = tab.bounding_boxes(css(".shell :is(a, button, input, select, textarea, summary)"))
    notices = tab.bounding_boxes(css(".toasts, #notices"))
    for i, notice in notices {
      expect notice.y >= 0.0 and notice.y + notice.height <= F64(height)
      expect (controls + notices[..i]).filter(it => it.overlaps(notice)) == []
    }
  }
}

test "at the end of any screen, no notice covers a control or another notice"
    with scenarios, test_tabs {
  set_time_limit(10m)
  play(() => {
    tab = admin_with_every_screen().open_tab("/")
    tab.click("Lenses")
    for _ in 0..4 { tab.click("Copy link") }
    tab.click("Studies")
    stranded = "W".repeat(100)
    tab.type("New lead for {stranded}", "Admin (admin@example.com)")
    tab.click("Hand over {stranded}")
    tab.click("Hand over study")
    for link in each(ways) { tab.click(link) }
    expect tab.has_text(css(".toasts"), "Admin now leads")
    expect_nothing_covered(tab)

    // Stet has notices of its own, such as this one that the screen is out of date.
    tab.set_network(:offline)
    tab.hide()
    tab.show()
    wait(4s)
    expect tab.is_visible(css("#notices")) and tab.is_visible(css(".toasts"))
    expect_nothing_covered(tab)
    wait(10s)
    expect tab.is_visible(css("#notices"))
    expect_nothing_covered(tab)
  })
}

// ## Any edit of Setup

type Step =
  | retitle(Bool)
  | blank_the_goal(Bool)
  | hide_the_names
  | add_a_prototype
  | save
  | save_slowly_and_edit
  | leave_and_return
  | pause

type Steps = List<Step> where it.size <= 10

fn take_step(tab: BrowserTab, step: Step) {
  match step {
    :retitle(is_new) => tab.type("Title", if is_new { "Lenses" } else { "Optics" })
    :blank_the_goal(is_blank) => tab.type(goal_field, if is_blank { "" } else { "2" })
    :hide_the_names => tab.click(css(hide_names))
    :add_a_prototype => if tab.is_enabled("Add a prototype") { tab.click("Add a prototype") }
    :save => {
      wait(1s)  // Or it would count as the rest of a double click.
      tab.click("Save changes")
    }
    :save_slowly_and_edit => {
      tab.set_network(:late_reply(1s), optional: true)
      take_step(tab, :save)
      take_step(tab, :hide_the_names)
      wait(1.5s)
      tab.set_network(:ok)
    }
    :leave_and_return => {
      for link in ["Progress", "Setup"] { tab.click(link) }
    }
    :pause => wait(2s)
  }
}

const goal_field = "Finishers wanted in each order"

fn shows(tab: BrowserTab, plan: Plan) -> Bool {
  tab.value("Title") == plan.title
    and tab.value(goal_field) == "{plan.goal}"
    and tab.is_checked(css(hide_names)) == plan.is_blind
    and tab.count(css(".prototype")) == plan.prototypes.size
}

test "Setup says that changes are saved after a save, and never while it shows unsaved ones" (
  steps: Steps,
) with scenarios, test_tabs {
  set_time_limit(5m)
  play(() => {
    (lena, id) = opened()
    tab = lena.open_tab("/studies/{id}/setup")
    for step in [Step.save] + steps {
      said_so = tab.screen().contains(saved)
      take_step(tab, step)
      (says_so, is_so) =
        (tab.screen().contains(saved), shows(tab, lena.send(Server.studies.setup(id)).plan))
      match step {
        :save => expect says_so == is_so
        :save_slowly_and_edit => expect is_so or not says_so
        else => expect (said_so and is_so) or not says_so
      }
    }
  })
}
