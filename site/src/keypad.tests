import test_tabs { css, open_tab, wait }
import ./player { facts, fates, fill, hole, labels, marks_on, play, status }

with test_tabs

test "the keypad follows each potato as the marks change" {
  tab = open_tab("/?bed=earlies-3")
  expect fates(tab)
    == ["Row 1: 1 lands. 2 arrives. 4 arrives.", "Column A: 1 lands. 2 arrives. 3 arrives."]
  play(tab, "At least 2, At most 3")
  expect fates(tab)
    == ["Row 1: 1 lands. 2 lands. 4 too big.", "Column A: 1 lands. 2 lands. 3 arrives."]
  play(tab, "C1")
  expect fates(tab)[0] == "Row 1: 1 gone. 2 gone. 4 may arrive."
}

test "limits alone can settle how far a potato gets" {
  tab = open_tab("/?bed=prize-7")
  play(tab, "At least 2, At most 3, B1, At most 5")
  expect fates(tab)[0] == "Row 1: 2 gone. 3 may arrive. 5 arrives. 7 too big."
}

test "the keypad gives the least and the most that a labelled bin could hold" {
  tab = open_tab("/?bed=earlies-3")
  expect labels(tab, "open") == "A1 C1 D1 A2 A3 B3 C3 B4"
  for (steps, holding) in [
    ("A1", "Open: it holds from 2 to 13."),
    ("At least 2, At most 3", "Open: it holds from 6 to 9."),
    ("Size 3", "Met: it holds just 9."),
    ("Erase, At most 2, Size 1", "Broken: it holds just 2."),
    ("Size 1", "Broken: it holds from 2 to 6."),
  ] {
    play(tab, steps)
    expect facts(tab) == "Σ9 Its bin caught a total size of 9. {holding}"
  }

  expect tab.attribute(hole("A1"), "aria-describedby") == "outlook"
}

test "each change of marks says which labels it meets and breaks" {
  tab = open_tab("/?bed=earlies-3")
  news = css(".board [role=status]")
  play(tab, "Size 3")
  expect (labels(tab, "met"), labels(tab, "open")) == ("A1", "C1 D1 A2 A3 B3 C3 B4")
  expect tab.texts(news) == ["1 label is met: A1."]
  play(tab, "Size 4")
  expect labels(tab, "broken") == "A1 D1"
  play(tab, "Size 2, A2")
  expect (labels(tab, "broken"), labels(tab, "open")) == ("A1 A2", "C1 D1 A3 B3 C3 B4")
  expect facts(tab).ends_with("Broken: it holds from 1 to 9, but never 6.")
  play(tab, "Undo")
  expect labels(tab, "broken") == "A1 D1"
  expect tab.texts(news) == ["2 labels are broken: A1 and D1."]
}

test "Check labels hides how the labels stand, on every bed, visit and tab, and nothing else" {
  set_time_limit(2m)
  tab = open_tab("/?bed=earlies-3")
  play(tab, "At most 2")
  expect tab.is_checked("Check labels") and tab.screen().contains("broken")
  other = open_tab("/?bed=prize-7")
  tab.click("Check labels")
  for _ in 0..2 {
    expect not tab.is_checked("Check labels")
    expect ["met", "broken", "open"].all(standing => labels(tab, standing) == "")
    expect not tab.screen().contains("broken")
    expect facts(tab) == "Σ9 Its bin caught a total size of 9."
    expect fates(tab)[0] == "Row 1: 1 lands. 2 arrives. 4 too big."
    tab.reload()
  }

  wait(100ms)
  expect not other.is_checked("Check labels")
  tab.visit("/?bed=prize-7")
  expect not tab.is_checked("Check labels") and labels(tab, "open") == ""

  // The keys still work while the switch has the focus.
  play(tab, "Check labels, 2")
  expect marks_on(tab, "A1") == "size 2" and labels(tab, "open") != ""
}

test "broken labels don't stop a hint or a run" {
  set_time_limit(2m)
  tab = open_tab("/?bed=earlies-3")
  tab.set_frame_rate(1)
  fill(tab, "3214 4123 1432 2341")
  expect (labels(tab, "broken"), labels(tab, "met")) == ("A3 B3 B4", "A1 C1 D1 A2 C3")
  play(tab, "Run the belt, Skip to the end")
  expect status(tab).starts_with("Not quite: 3 labels don't match.")
  play(tab, "Hint")
  expect status(tab).starts_with("Have another look at A3.")
}
