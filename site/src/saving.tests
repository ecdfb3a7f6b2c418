// What is saved, and how it comes back on a later visit.
import test_tabs { css, open_tab }
import ./player {
  fill, first_answer, hole, marks_of, marks_on, open_with_save, play, sample_link, save_in, says,
  status,
}

with test_tabs

test "a later visit comes back to the same bed, with its marks" {
  tab = open_tab("/?bed=earlies-7")
  tab.click("At most 3")
  tab.visit("/")
  expect tab.address() == "/?bed=earlies-7" and says(tab, "A1").starts_with("A1, at most 3.")
  tab.click("Wonky")
  tab.click("Earlies")
  expect tab.is_visible("Bed 7")
}

test "an undo and a redo are both saved" {
  tab = open_tab("/")
  fill(tab, "..1 2.. .3.")
  for step in ["Undo", "Undo", "Redo"] { tab.click(step) }
  tab.reload()
  expect (says(tab, "A2"), says(tab, "B3")) == ("A2, size 2.", "B3, unknown.")
}

// A round trip would still pass if the digits changed their meaning, and this wouldn't.
test "what the first release saved still opens" {
  tab = open_with_save(
    `{"marks":{"seedlings-2":"133323121313131313"},"graded":["seedlings-7"],"recent":["seedlings-2"]}`
  )
  expect marks_of(tab, "A1 B1 C1 A2") == ["unknown", "size 3", "at least 2", "at most 2"]
  tab.click(hole("B1"))
  expect tab.texts(css(".keys [aria-pressed=true]")) == ["3"]
  tab.click("Bed 2")
  expect tab.is_visible("1 of 100 graded") and tab.is_visible("Number 7, graded")
}

test "what the second release saved still opens, with nothing beneath its numbers" {
  tab = open_with_save(
    `{"marks":{"seedlings-2":"223323131313131313"},"met":{"seedlings-2":["A1"]},"graded":["seedlings-7"],"recent":["seedlings-2"]}`
  )
  expect marks_of(tab, "A1 B1 C1") == ["size 2", "size 3", "at least 2"]
  expect tab.texts(css(".keys [aria-pressed=true]")) == ["2", "≥2", "≤2"]
  play(tab, "At most 2, B1, Size 3")
  expect marks_of(tab, "A1 B1 C1") == ["at least 2", "unknown", "at least 2"]
  tab.click("Bed 2")
  expect tab.is_visible("1 of 100 graded") and tab.is_visible("Number 7, graded")
}

test "what the third release saved still opens, with nothing to undo" {
  tab = open_with_save(
    `{"marks":{"seedlings-2":"223323131313131313"},"met":{"seedlings-2":["A1"]},"kept":{"seedlings-2":{"B1":"23"}},"graded":[],"recent":["seedlings-2"]}`
  )
  expect marks_of(tab, "A1 B1 C1") == ["size 2", "size 3", "at least 2"] and tab.is_disabled("Undo")
  play(tab, "At most 2, B1, Size 3")
  expect marks_of(tab, "A1 B1 C1") == ["at least 2", "at least 2", "at least 2"]
}

// The save once the link has replaced a 1 on A1 and a 4 on B1.
const save_after_link = `{"marks":{"earlies-3":"33221314141414141414141414141414"},"met":{"earlies-3":["B1"]},"kept":{"earlies-3":{"A1":"23"}},"replaced":{"earlies-3":"100400000000000000000000000000000000000000000000"},"graded":[],"recent":["earlies-3"]}`

test "a link's marks and those that it replaced are saved as exactly this text" {
  tab = open_tab("/?bed=earlies-3")
  play(tab, "Size 1, B1, Size 4")
  tab.visit(sample_link)
  tab.click("Use the link's")
  expect save_in(tab) == save_after_link
}

test "replaced marks come back from a save with their kept limits" {
  tab = open_with_save(save_after_link.replace("100400", "420040"))
  expect marks_of(tab, "A1 B1 C1") == ["size 3", "size 2", "at most 3"]
  play(tab, "Undo")
  expect marks_of(tab, "A1 B1 C1") == ["size 4, repeated", "size 4, repeated", "unknown"]
  play(tab, "A1, Size 4")
  expect marks_on(tab, "A1") == "at least 2"
}

test "replaced marks that are a digit short aren't offered, and the bed's own still open" {
  tab = open_with_save(save_after_link.replace("100400", "42004"))
  expect marks_of(tab, "A1 B1 C1") == ["size 3", "size 2", "at most 3"] and tab.is_disabled("Undo")
}

test "a save that's cut short opens a blank first bed without a notice, and is saved over" {
  tab = open_with_save(save_after_link[..save_after_link.size - 1])
  expect tab.address() == "/?bed=seedlings-1" and status(tab).starts_with("9 holes to number")
  expect tab.is_disabled("Start over") and tab.count(css(".toast, [role=alert]:not(:empty)")) == 0
  play(tab, "Size 3")
  tab.reload()
  expect marks_on(tab, "A1") == "size 3"
}

test "a bed can still be played when nothing can be saved" {
  tab = open_tab("/")
  tab.set_storage_full(true)
  fill(tab, first_answer)
  tab.press("r")
  tab.press("r")
  expect status(tab).starts_with("Graded!")
}
