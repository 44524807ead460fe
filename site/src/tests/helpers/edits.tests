// The changes that a planner can make, for tests to make or to generate.
import test_tabs { BrowserTab, css, wait }

pub type Notch = Int where 0 <= it <= 5

pub type Change =
  | vans(Notch)
  | seats(Notch)
  | detour(Notch)
  | longest_walk(Notch)
  | requests(Notch)
  | floor(Notch)
  | toggle_point(Notch)
  | toggle_street(Notch)
  | line_avenues
  | clear

pub fn make(tab: BrowserTab, change: Change) {
  match change {
    :vans(notch) => tab.type("Vans", "{1 + notch * 20}")
    :seats(notch) => tab.type("Seats", "{1 + notch}")
    :detour(notch) => tab.type("Allowed detour", "{notch * 20}")
    :longest_walk(notch) => tab.type("Longest walk", "{notch}")
    :requests(notch) => tab.type("Requests", "{50 + notch * 150}")
    :floor(notch) => tab.type("Every area gets", "{notch * 20}")
    :toggle_point(steps) => use_tool(tab, "1", steps)
    :toggle_street(steps) => use_tool(tab, "2", steps)
    :line_avenues => tab.click("Line avenues")
    :clear => tab.click("Clear")
  }
}

// The crosshair goes so many steps down from where it is, and a long one to the right.
fn use_tool(tab: BrowserTab, key: Str, steps: Int) {
  tab.press_in(css("canvas"), key)
  for _ in 0..=steps { tab.press("down") }
  tab.press("shift+right")
  tab.press("enter")
}

// This waits for the new answers too.
pub fn set_floor(tab: BrowserTab, percent: Int) {
  tab.type("Every area gets", "{percent}")
  wait(2s)
}
