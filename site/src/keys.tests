import test_tabs { open_tab, wait }
import ./player { marks_on, play }

with test_tabs

test "a pause after L still notes a limit, and only for the next digit" {
  tab = open_tab("/?bed=earlies-3")
  play(tab, "At most 3, l")
  wait(1m)
  tab.press("2")
  expect marks_on(tab, "A1") == "from 2 to 3"
  tab.press("2")
  expect marks_on(tab, "A1") == "size 2"
}
