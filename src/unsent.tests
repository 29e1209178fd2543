// What someone has entered and not yet sent waits for them, whatever takes its form off the screen.
import test_tabs
import server/scenarios
import ./main { play }
import ./studies { opened }

test "a briefing is still there after a look at the study's progress" with scenarios, test_tabs {
  play(() => {
    (lena, id) = opened()
    tab = lena.open_tab("/studies/{id}/setup")
    tab.type("Briefing", "Go to room four.")
    tab.click("Progress")
    tab.click("Setup")
    expect tab.value("Briefing") == "Go to room four."
  })
}
