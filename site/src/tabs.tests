// Several tabs at once, including one that has missed another's save.
import test_tabs { open_tab, wait }
import ./player {
  fill, first_answer, marks_of, marks_on, open_slowly, play, save_unheard, says, status,
}

with test_tabs

test "two tabs share one bed's marks, and leave each other's beds alone" {
  first = open_tab("/?bed=seedlings-1")
  second = open_tab("/?bed=seedlings-1")
  third = open_tab("/?bed=earlies-1")
  third.click("Size 4")
  fill(first, "..1 ... ...")
  fill(second, "... 1.. ...")
  wait(100ms)
  expect (says(first, "A2"), says(second, "C1")) == ("A2, size 1.", "C1, size 1.")
  expect first.is_disabled("Undo") and third.is_enabled("Undo")
  third.reload()
  expect says(third, "A1").starts_with("A1, size 4.")
}

test "a tab that hasn't heard of another's marks doesn't save over them" {
  tab = open_tab("/")
  save_unheard(tab, `{"marks":{"seedlings-1":"132211131313131313"}}`)
  tab.click("Size 3")
  tab.reload()
  expect marks_of(tab, "A1 B1 C1") == ["size 3", "size 2", "size 1"]
}

// Each of these changes A1 or B1, the only holes that this tab knows to be marked.
test "whatever the player does next, a mark that this tab hasn't heard of is kept" {
  set_time_limit(2m)
  (button, a1, b1) = each(
    ("At most 2", "size 1", "at most 2"),
    ("Erase", "size 1", "unknown"),
    ("Undo", "size 1", "unknown"),
    ("Redo", "size 1", "size 3"),
    ("Rub it out", "unknown", "size 2"),
    ("Start over", "unknown", "unknown"),
  )
  tab = open_tab("/")
  for key in ["1", "right", "2", "3", "ctrl+z"] { tab.press(key) }
  if button == "Rub it out" { tab.click("Hint") }
  with_c1 = `{"marks":{"seedlings-1":"112212131313131313"}}`
  save_unheard(tab, with_c1)
  tab.click(button)
  expect marks_of(tab, "A1 B1 C1") == [a1, b1, "at most 2"]
  expect tab.is_enabled("Undo") == (button == "Start over")
  tab.reload()
  expect marks_of(tab, "A1 B1 C1") == [a1, b1, "at most 2"]
}

test "limits that another tab has kept beneath a number outlast this tab's save" {
  tab = open_tab("/")
  save_unheard(
    tab,
    `{"marks":{"seedlings-1":"132213131313131313"},"kept":{"seedlings-1":{"B1":"23"}}}`,
  )
  tab.click("Size 3")
  tab.reload()
  play(tab, "B1, Size 2")
  expect (marks_on(tab, "A1"), marks_on(tab, "B1")) == ("size 3", "at least 2")
}

test "a mark stays on show when its save finds that another tab has been to another bed" {
  tab = open_tab("/")
  save_unheard(tab, `{"recent":["earlies-1"]}`)
  tab.click("Size 3")
  expect says(tab, "A1").starts_with("A1, size 3.") and tab.is_enabled("Undo")
}

test "a run is stopped, and grades nothing, when another tab changes its holes" {
  running = open_slowly("/")
  other = open_tab("/")
  fill(running, first_answer)
  running.click("Run the belt")
  wait(1s)
  expect status(running).starts_with("Here they come")
  other.click("Erase")
  wait(12s)
  expect status(running).starts_with("1 hole to number")
  running.click("Bed 1")
  expect running.is_visible("0 of 100 graded")
}
