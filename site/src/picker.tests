import test_tabs { css, open_tab, wait }
import ./player {
  fill, filled, first_answer, hole, marks_of, marks_on, open_slowly, open_with_save, play,
  save_unheard, says, status,
}
import ./rules/grid { spots }
import ./rules/level { BedId, Level }
import ./rules/setter

with test_tabs

test "each level keeps its own marks, and undo doesn't reach back into another bed" {
  tab = open_tab("/")
  fill(tab, "... ... .2.")
  tab.click("Maincrop")
  expect tab.address() == "/?bed=maincrop-1" and status(tab).starts_with("25 holes to number")
  expect tab.is_disabled("Undo") and tab.count(css(".hole")) == 25
  tab.click(hole("E5"))
  tab.back()
  expect says(tab, "B3") == "B3, size 2." and tab.is_visible("Hole A1")
}

test "a later visit comes back to the same bed, with its marks" {
  tab = open_tab("/?bed=earlies-7")
  tab.click("At most 3")
  tab.visit("/")
  expect tab.address() == "/?bed=earlies-7" and says(tab, "A1").starts_with("A1, at most 3.")
  tab.click("Wonky")
  tab.click("Earlies")
  expect tab.is_visible("Bed 7")
}

// A round trip would still pass if the digits changed their meaning, and this wouldn't.
test "what the first release saved still opens" {
  tab = open_with_save(
    `{"marks":{"seedlings-2":"133323121313131313"},"graded":["seedlings-7"],"recent":["seedlings-2"]}`
  )
  expect marks_of(tab, "A1 B1 C1 A2") == ["unknown", "size 3", "at least 2", "at most 2"]
  tab.click(hole("B1"))
  expect tab.texts(css(".keys [aria-pressed=true]")) == ["3"]
  tab.click("Bed 2")
  expect tab.is_visible("1 of 100 graded") and tab.is_visible("Number 7, graded")
}

test "what the second release saved still opens, with nothing beneath its numbers" {
  tab = open_with_save(
    `{"marks":{"seedlings-2":"223323131313131313"},"met":{"seedlings-2":["A1"]},"graded":["seedlings-7"],"recent":["seedlings-2"]}`
  )
  expect marks_of(tab, "A1 B1 C1") == ["size 2", "size 3", "at least 2"]
  expect tab.texts(css(".keys [aria-pressed=true]")) == ["2", "≥2", "≤2"]
  play(tab, "At most 2, B1, Size 3")
  expect marks_of(tab, "A1 B1 C1") == ["at least 2", "unknown", "at least 2"]
  tab.click("Bed 2")
  expect tab.is_visible("1 of 100 graded") and tab.is_visible("Number 7, graded")
}

test "what the third release saved still opens, with nothing to undo" {
  tab = open_with_save(
    `{"marks":{"seedlings-2":"223323131313131313"},"met":{"seedlings-2":["A1"]},"kept":{"seedlings-2":{"B1":"23"}},"graded":[],"recent":["seedlings-2"]}`
  )
  expect marks_of(tab, "A1 B1 C1") == ["size 2", "size 3", "at least 2"] and tab.is_disabled("Undo")
  play(tab, "At most 2, B1, Size 3")
  expect marks_of(tab, "A1 B1 C1") == ["at least 2", "at least 2", "at least 2"]
}

test "an undo and a redo are both saved" {
  tab = open_tab("/")
  fill(tab, "..1 2.. .3.")
  for step in ["Undo", "Undo", "Redo"] { tab.click(step) }
  tab.reload()
  expect (says(tab, "A2"), says(tab, "B3")) == ("A2, size 2.", "B3, unknown.")
}

test "the list of beds shows which are graded and which are begun" {
  tab = open_tab("/")
  fill(tab, first_answer)
  tab.click("Run the belt")
  tab.click("Skip to the end")
  tab.click("Next bed")
  expect status(tab).starts_with("9 holes to number")
  tab.click("Size 1")
  tab.click("Bed 2")
  expect tab.is_visible("1 of 100 graded")
  expect tab.is_visible("Number 1, graded") and tab.is_visible("Number 2, begun")
  tab.click("Number 40")
  expect tab.is_visible("Bed 40") and not tab.is_visible("1 of 100 graded")
}

test "neither a wrong run nor one that's left halfway grades a bed" {
  tab = filled(each("321 213 132", first_answer))
  tab.click("Run the belt")
  if says(tab, "A2") == "A2, size 2." { tab.click("Skip to the end") }
  tab.click("Earlies")
  wait(15s)
  expect status(tab).starts_with("16 holes to number")
  tab.click("Seedlings")
  tab.click("Bed 1")
  expect tab.is_visible("0 of 100 graded")
}

test "a link to no bed says so, and opens one that exists" {
  tab = open_tab("/?bed=prize-101")
  expect tab.is_visible("That link doesn't lead to a bed.")
  expect tab.address() == "/?bed=seedlings-1"
}

test "two tabs share one bed's marks, and leave each other's beds alone" {
  first = open_tab("/?bed=seedlings-1")
  second = open_tab("/?bed=seedlings-1")
  third = open_tab("/?bed=earlies-1")
  third.click("Size 4")
  fill(first, "..1 ... ...")
  fill(second, "... 1.. ...")
  wait(100ms)
  expect (says(first, "A2"), says(second, "C1")) == ("A2, size 1.", "C1, size 1.")
  expect first.is_disabled("Undo") and third.is_enabled("Undo")
  third.reload()
  expect says(third, "A1").starts_with("A1, size 4.")
}

test "a tab that hasn't heard of another's marks doesn't save over them" {
  tab = open_tab("/")
  save_unheard(tab, `{"marks":{"seedlings-1":"132211131313131313"}}`)
  tab.click("Size 3")
  tab.reload()
  expect marks_of(tab, "A1 B1 C1") == ["size 3", "size 2", "size 1"]
}

// Each of these changes A1 or B1, the only holes that this tab knows to be marked.
test "whatever the player does next, a mark that this tab hasn't heard of is kept" {
  set_time_limit(2m)
  (button, a1, b1) = each(
    ("At most 2", "size 1", "at most 2"),
    ("Erase", "size 1", "unknown"),
    ("Undo", "size 1", "unknown"),
    ("Redo", "size 1", "size 3"),
    ("Rub it out", "unknown", "size 2"),
    ("Start over", "unknown", "unknown"),
  )
  tab = open_tab("/")
  for key in ["1", "right", "2", "3", "ctrl+z"] { tab.press(key) }
  if button == "Rub it out" { tab.click("Hint") }
  with_c1 = `{"marks":{"seedlings-1":"112212131313131313"}}`
  save_unheard(tab, with_c1)
  tab.click(button)
  expect marks_of(tab, "A1 B1 C1") == [a1, b1, "at most 2"]
  expect tab.is_enabled("Undo") == (button == "Start over")
  tab.reload()
  expect marks_of(tab, "A1 B1 C1") == [a1, b1, "at most 2"]
}

test "limits that another tab has kept beneath a number outlast this tab's save" {
  tab = open_tab("/")
  save_unheard(
    tab,
    `{"marks":{"seedlings-1":"132213131313131313"},"kept":{"seedlings-1":{"B1":"23"}}}`,
  )
  tab.click("Size 3")
  tab.reload()
  play(tab, "B1, Size 2")
  expect (marks_on(tab, "A1"), marks_on(tab, "B1")) == ("size 3", "at least 2")
}

test "a mark stays on show when its save finds that another tab has been to another bed" {
  tab = open_tab("/")
  save_unheard(tab, `{"recent":["earlies-1"]}`)
  tab.click("Size 3")
  expect says(tab, "A1").starts_with("A1, size 3.") and tab.is_enabled("Undo")
}

test "a run is stopped, and grades nothing, when another tab changes its holes" {
  running = open_slowly("/")
  other = open_tab("/")
  fill(running, first_answer)
  running.click("Run the belt")
  wait(1s)
  expect status(running).starts_with("Here they come")
  other.click("Erase")
  wait(12s)
  expect status(running).starts_with("1 hole to number")
  running.click("Bed 1")
  expect running.is_visible("0 of 100 graded")
}

test "a bed can still be played when nothing can be saved" {
  tab = open_tab("/")
  tab.set_storage_full(true)
  fill(tab, first_answer)
  tab.press("r")
  tab.press("r")
  expect status(tab).starts_with("Graded!")
}

// The tests of the setter don't run in a browser, so this checks that it sets the same beds there.
test "each level's last bed has the answer that the setter gave outside the browser" {
  set_time_limit(2m)
  id = BedId { level: each(Level.all), number: 100 }
  answer = setter.set(id).answer
  tab = open_tab("/?bed={id.key()}")
  for spot in spots(answer.side) {
    tab.click(hole(spot.name()))
    tab.click("Size {answer.hole(spot)}")
  }

  tab.click("Run the belt")
  tab.click("Skip to the end")
  expect status(tab).starts_with("Graded!: All {2 * id.level.side * id.level.load} potatoes")
  tab.click("Next bed")
  expect tab.address() == "/?bed={id.level.name}-1"
}

test "clicking about at random breaks nothing" {
  set_time_limit(2m)
  tab = open_slowly(each("/", "/?bed=wonky-3"), frame_rate: 2)
  tab.run_random_steps(60)
}
