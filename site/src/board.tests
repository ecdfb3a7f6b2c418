import test_tabs { open_tab }
import ./player { hole }

with test_tabs

test "a hint that's asked for by key takes the focus to its hole" {
  tab = open_tab("/")
  tab.click(hole("C3"))
  tab.press("h")
  expect tab.is_visible("Hole A1") and tab.is_focused(hole("A1"))
}
