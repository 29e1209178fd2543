// Ways to have two things happen at the same time.
import test_tabs { BrowserTab }
import server/scenarios { wait }

// Returns once the press has reached the server, from a screen that hasn't heard of the change.
pub fn press_while_behind(tab: BrowserTab, button: Str, change: fn()) {
  tab.set_network(:offline)
  change()
  tab.click(button)
  tab.set_network(:ok)
  wait(20s)
}
