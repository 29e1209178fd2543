// A notice never gets in a button's way, or says what's no longer so.
import test_tabs { BrowserTab, css }
import server/scenarios { TestClient, wait }
import ./main { play }
import ./sessions { enrolled }
import ./studies { opened, sample_plan }

const saved = "Your changes are saved."
const hide_names = ".card:last-child [role=switch]"

const screens: List<(Int, Int)> = [
  (1366, 768), (1366, 650), (1440, 790), (1200, 900), (820, 1100), (390, 750),
]

fn scroll_to_end(tab: BrowserTab) { tab.scroll_by(css("main"), 0.0, 100_000.0) }

// The shares are of the button's width and height. This fails if anything else is at that point.
fn press_at(tab: BrowserTab, button: Str, across: F64, down: F64) {
  box = tab.bounding_box(button)
  tab.point_at(button, box.width * across, box.height * down)
  tab.pointer_down()
  tab.pointer_up()
}

test "a second save straight after the first is taken, wherever its button is pressed"
    with scenarios, test_tabs {
  set_time_limit(5m)
  play(() => {
    (lena, id) = opened(sample_plan(["Aurora", "Borealis"]))
    ann = enrolled("ann", id)
    tab = lena.open_tab("/studies/{id}/setup")
    (width, height) = each(screens)
    tab.resize(width, height)
    tab.type("Title", "Lenses")
    scroll_to_end(tab)
    tab.click("Save changes")
    for i, (across, down) in [(0.5, 0.5), (0.03, 0.5), (0.97, 0.5), (0.5, 0.05), (0.5, 0.95)] {
      expect tab.is_visible(saved)
      tab.click(css(hide_names))
      scroll_to_end(tab)
      press_at(tab, "Save changes", across, down)
      expect tab.is_visible(saved)
      expect ann.send(Server.sessions.one(id)).trials.map(it => it.name)
        == if i % 2 == 0 { ["Headset A", "Headset B"] } else { ["Aurora", "Borealis"] }
    }
  })
}

test "Setup stops saying that changes are saved once the names are hidden"
    with scenarios, test_tabs {
  play(() => {
    (lena, id) = opened()
    tab = lena.open_tab("/studies/{id}/setup")
    tab.type("Title", "Lenses")
    tab.click("Save changes")
    expect tab.is_visible(saved)
    tab.click(css(hide_names))
    expect not tab.screen().contains(saved)
  })
}
