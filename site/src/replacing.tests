// Undo after Start over and "Use the link's".
import test_tabs { open_tab, wait }
import ./player { marks_of, marks_on, play }

with test_tabs

const linked = "/?bed=earlies-3&marks=323022003" + "0".repeat(39)

test "Undo brings back what Start over replaced, after another bed and a reload" {
  set_time_limit(2m)
  tab = open_tab("/?bed=earlies-3")
  play(tab, "At least 2, At most 3, Size 3, B1, At least 2, At most 2, Start over, Maincrop")
  tab.back()
  tab.reload()
  tab.click("Copy link")
  expect tab.is_disabled("Start over") and (tab.copied() else "").ends_with("/?bed=earlies-3")
  tab.click("Undo")
  expect marks_of(tab, "A1 B1") == ["size 3", "size 2"]
  tab.reload()
  expect marks_of(tab, "A1 B1") == ["size 3", "size 2"] and tab.is_disabled("Undo")
  play(tab, "A1, Size 3, B1, At most 2")
  expect marks_of(tab, "A1 B1") == ["from 2 to 3", "at least 2"]
}

test "Undo brings back what a link replaced after a reload, and again after Redo and another" {
  set_time_limit(2m)
  tab = open_tab("/?bed=earlies-3")
  play(tab, "Size 1, B1, Size 4")
  tab.visit(linked)
  tab.click("Use the link's")
  for _ in 0..2 {
    tab.reload()
    expect marks_of(tab, "A1 B1 C1") == ["size 3", "size 2", "at most 3"]
    tab.click("Undo")
    expect marks_of(tab, "A1 B1 C1") == ["size 1", "size 4", "unknown"]
    tab.click("Redo")
    expect marks_of(tab, "A1 B1 C1") == ["size 3", "size 2", "at most 3"]
  }
}

test "each bed remembers its own replaced marks, until another tab marks it" {
  set_time_limit(2m)
  tab = open_tab("/?bed=earlies-3")
  play(tab, "Size 3, Start over")
  tab.visit("/?bed=prize-7")
  play(tab, "Size 6, Start over")
  tab.visit("/?bed=earlies-4")
  expect tab.is_disabled("Undo")
  for (bed, marks) in [("earlies-3", "size 3"), ("prize-7", "size 6")] {
    tab.visit("/?bed={bed}")
    tab.click("Undo")
    expect marks_on(tab, "A1") == marks
  }

  tab.click("Start over")
  play(open_tab("/?bed=prize-7"), "B1, Size 2")
  wait(100ms)
  for _ in 0..2 {
    expect tab.is_disabled("Undo") and marks_of(tab, "A1 B1") == ["unknown", "size 2"]
    tab.reload()
  }
}
