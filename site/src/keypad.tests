import test_tabs { open_tab }
import ./player { fates, play }

with test_tabs

test "the keypad follows each potato as the marks change" {
  tab = open_tab("/?bed=earlies-3")
  expect fates(tab)
    == ["Row 1: 1 lands. 2 arrives. 4 arrives.", "Column A: 1 lands. 2 arrives. 3 arrives."]
  play(tab, "At least 2, At most 3")
  expect fates(tab)
    == ["Row 1: 1 lands. 2 lands. 4 too big.", "Column A: 1 lands. 2 lands. 3 arrives."]
  play(tab, "C1")
  expect fates(tab)[0] == "Row 1: 1 gone. 2 gone. 4 may arrive."
}

test "limits alone can settle how far a potato gets" {
  tab = open_tab("/?bed=prize-7")
  play(tab, "At least 2, At most 3, B1, At most 5")
  expect fates(tab)[0] == "Row 1: 2 gone. 3 may arrive. 5 arrives. 7 too big."
}
