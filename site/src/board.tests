import test_tabs { BrowserTab, css, open_tab }
import ./player { hole }

with test_tabs

test "a hint that's asked for by key takes the focus to its hole" {
  tab = open_tab("/")
  tab.click(hole("C3"))
  tab.press("h")
  expect tab.is_visible("Hole A1") and tab.is_focused(hole("A1"))
}

fn take_step(tab: BrowserTab, step: Str) {
  match step {
    "back" => tab.back()
    "focus" => tab.focus(hole("C1"))
    "hint button" => tab.click("Hint")
    else => tab.press(step)
  }
}

test "whatever moves the selection or the focus, a hole that has the focus is the selected one" {
  set_time_limit(2m)
  tab = open_tab("/")
  tab.click("Earlies")
  tab.click(hole("B2"))
  for step in each("back|down", "h|right|h|left", "focus|h", "hint button|down|h").split('|') {
    take_step(tab, step)
    expect tab.count(css(".hole:focus:not([aria-current])")) == 0
    expect tab.count(css(".hole:focus")) == Int(step != "hint button")
  }
}
