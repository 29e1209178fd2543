// Ways to have two things happen at the same time.
import tasks
import test_tabs { BrowserTab }
import server/scenarios { Reply, wait }

// Sends two calls together, with either of them ahead, and returns their statuses.
pub fn race(first: fn() -> Reply, second: fn() -> Reply) -> (Int, Int) {
  head_start = each(-20ms, 0ms, 1ms, 20ms)
  statuses = simulate(only: [], () => tasks.map_index(2, i => {
    wait(max(0ms, if i == 0 { 0ms - head_start } else { head_start }))
    Int(if i == 0 { first().status() } else { second().status() })
  }))

  (statuses[0], statuses[1])
}

// Returns once the press has reached the server, from a screen that hasn't heard of the change.
pub fn press_while_behind(tab: BrowserTab, button: Str, change: fn()) {
  tab.set_network(:offline)
  change()
  tab.click(button)
  tab.set_network(:ok)
  wait(20s)
}
