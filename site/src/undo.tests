// Undo and Redo, above all after Start over and "Use the link's".
import json
import random
import test_tabs { BrowserTab, css, open_tab, wait }
import ./player {
  fill, filled, first_answer, marks_of, marks_on, play, sample_link, save_in, save_unheard, says,
  status,
}
import ./progress { Progress }
import ./rules/level { BedId }
import ./rules/sheet { Sheet }

with test_tabs

test "undo and redo go a mark at a time, and starting over can be undone" {
  tab = open_tab("/")
  expect tab.is_disabled("Undo") and tab.is_disabled("Start over")
  fill(tab, "..1 2.. ...")
  tab.press("ctrl+z")
  expect (says(tab, "C1"), says(tab, "A2")) == ("C1, size 1.", "A2, unknown.")
  tab.click("Redo")
  tab.click("Start over")
  expect (says(tab, "C1"), says(tab, "A2")) == ("C1, unknown.", "A2, unknown.")
  tab.click("Undo")
  expect (says(tab, "C1"), says(tab, "A2")) == ("C1, size 1.", "A2, size 2.")
}

test "Undo brings back what Start over replaced, after another bed and a reload" {
  set_time_limit(2m)
  tab = open_tab("/?bed=earlies-3")
  play(tab, "At least 2, At most 3, Size 3, B1, At least 2, At most 2, Start over, Maincrop")
  tab.back()
  tab.reload()
  tab.click("Copy link")
  expect tab.is_disabled("Start over") and (tab.copied() else "").ends_with("/?bed=earlies-3")
  tab.click("Undo")
  expect marks_of(tab, "A1 B1") == ["size 3", "size 2"]
  tab.reload()
  expect marks_of(tab, "A1 B1") == ["size 3", "size 2"] and tab.is_disabled("Undo")
  play(tab, "A1, Size 3, B1, At most 2")
  expect marks_of(tab, "A1 B1") == ["from 2 to 3", "at least 2"]
}

test "Undo brings back what a link replaced after a reload, and again after Redo and another" {
  set_time_limit(2m)
  tab = open_tab("/?bed=earlies-3")
  play(tab, "Size 1, B1, Size 4")
  tab.visit(sample_link)
  tab.click("Use the link's")
  for _ in 0..2 {
    tab.reload()
    expect marks_of(tab, "A1 B1 C1") == ["size 3", "size 2", "at most 3"]
    tab.click("Undo")
    expect marks_of(tab, "A1 B1 C1") == ["size 1", "size 4", "unknown"]
    tab.click("Redo")
    expect marks_of(tab, "A1 B1 C1") == ["size 3", "size 2", "at most 3"]
  }
}

test "each bed remembers its own replaced marks, until another tab marks it" {
  set_time_limit(2m)
  tab = open_tab("/?bed=earlies-3")
  play(tab, "Size 3, Start over")
  tab.visit("/?bed=prize-7")
  play(tab, "Size 6, Start over")
  tab.visit("/?bed=earlies-4")
  expect tab.is_disabled("Undo")
  for (bed, marks) in [("earlies-3", "size 3"), ("prize-7", "size 6")] {
    tab.visit("/?bed={bed}")
    tab.click("Undo")
    expect marks_on(tab, "A1") == marks
  }

  tab.click("Start over")
  play(open_tab("/?bed=prize-7"), "B1, Size 2")
  wait(100ms)
  for _ in 0..2 {
    expect tab.is_disabled("Undo") and marks_of(tab, "A1 B1") == ["unknown", "size 2"]
    tab.reload()
  }
}

fn saved_marks(tab: BrowserTab, bed: Str) -> Sheet {
  saved = json.decode<Progress>(save_in(tab) else "\{}")
  saved.version(BedId.parse(bed) else panic("{bed} is no bed")).sheet
}

// `owed` has the marks that Undo has to bring back on each bed, in whichever tab it's pressed.
test "in two tabs that wander, Undo offers each bed's replaced marks until that bed changes" {
  set_time_limit(4m)
  tabs = [open_tab("/?bed=earlies-3"), open_tab("/?bed=earlies-3")]
  marks = ["l, 2, m, 3, 3", "l, 2, m, 2", "4", "m, 3", "backspace"]
  var rng = random.new(each(1, 2)), owed = Map<Text, Sheet>(), brought_back = 0
  for _ in 0..70 {
    turn = rng.below(2)
    (tab, other) = (tabs[turn], tabs[1 - turn])
    bed = Text(tab.address().cut('=').1 else "")
    before = saved_marks(tab, bed)
    var is_replacing = false
    match rng.below(8) {
      0 | 1 => play(tab, "{["A1", "B1"][rng.below(2)]}, {marks[rng.below(marks.size)]}")
      2 | 3 if tab.is_enabled("Start over") => {
        tab.click("Start over")
        is_replacing = true
      }
      2..=4 => {
        tab.visit("/?bed={bed}&marks={rng.below(2) + 2}23" + "0".repeat(45))
        is_replacing = tab.is_visible("Use the link's")
        if is_replacing { tab.click("Use the link's") }
      }
      5 => {
        next = "earlies-{3 + rng.below(2)}"
        tab.visit("/?bed={next}")
        expect tab.is_enabled("Undo") == owed.has(next)
      }
      else => {
        tab.press("ctrl+z")
        if owed.get(bed) is some(replaced) {
          expect saved_marks(tab, bed) == replaced
          brought_back += 1
          if rng.below(2) == 0 { tab.click("Redo") }
        }
      }
    }

    wait(100ms)
    if saved_marks(tab, bed) == before { continue }
    if is_replacing { owed[bed] = before } else { _ = owed.swap_remove(bed) }
    if other.address() == tab.address() { expect other.is_enabled("Undo") == is_replacing }
  }

  expect brought_back >= 3
}

// Plays on as another tab would while this one is frozen, and gives the marks that it left.
fn behind_its_back(tab: BrowserTab, steps: Str) -> Sheet {
  other = open_tab("/?bed=earlies-3", browser: "unheard")
  save_unheard(other, save_in(tab))
  other.reload()
  play(other, steps)
  save_unheard(tab, save_in(other))
  saved_marks(other, "earlies-3")
}

test "neither Undo nor Redo rubs out a mark from a tab that this one hasn't heard from" {
  set_time_limit(3m)
  (steps, button, theirs) = each(
    ("Size 3", "Undo", "A1, Size 2"),
    ("Size 3, Undo", "Redo", "A1, Size 2"),
    ("Size 3, Start over", "Undo", "A1, Size 2"),
    ("Size 3, Start over", "Undo", "B1, Size 2"),
    ("Size 3, Start over, Undo", "Redo", "A1, At most 2"),
    ("Size 3, Start over, B1, Size 1, Undo", "Undo", "A1, Size 2"),
    ("Size 3, Start over", "Undo", "A1, Size 2, Start over"),
  )
  tab = open_tab("/?bed=earlies-3")
  play(tab, steps)
  left = behind_its_back(tab, theirs)
  tab.click(button)
  expect saved_marks(tab, "earlies-3") == left and tab.is_disabled("Redo")
  expect tab.is_enabled("Undo") == theirs.ends_with("Start over")
}

test "a tab that hasn't heard of a Start over loses no marks by starting over too" {
  set_time_limit(2m)
  (theirs, b1) = each(("Start over", "unknown"), ("B1, Size 2", "size 2"))
  tab = open_tab("/?bed=earlies-3")
  play(tab, "Size 3")
  _ = behind_its_back(tab, theirs)
  play(tab, "Start over, Undo")
  expect marks_of(tab, "A1 B1") == ["size 3", b1]
}

test "after a later mark, replaced marks can be undone back to only until a reload" {
  tab = open_tab("/?bed=earlies-3")
  play(tab, "Size 3, Start over, B1, Size 1, Undo, Undo")
  expect marks_of(tab, "A1 B1") == ["size 3", "unknown"]
  play(tab, "Start over, B1, Size 1, Undo")
  tab.reload()
  expect tab.is_disabled("Start over") and tab.is_disabled("Undo")
}

test "a link that opens on a blank bed asks nothing, and forgets what Start over replaced" {
  tab = open_tab("/?bed=earlies-3")
  play(tab, "Size 3, Start over")
  tab.visit("/?bed=earlies-3&marks=000200" + "0".repeat(42))
  expect not tab.is_visible("Use the link's") and marks_of(tab, "A1 B1") == ["unknown", "size 2"]
  tab.reload()
  expect marks_on(tab, "B1") == "size 2" and tab.is_disabled("Undo")
}

test "a link that replaces a graded bed's answer keeps its grade, and Undo brings the answer back" {
  set_time_limit(2m)
  tab = filled(first_answer)
  play(tab, "r, r")
  tab.visit("/?bed=seedlings-1&marks=100" + "0".repeat(24))
  tab.click("Use the link's")
  tab.reload()
  expect status(tab).starts_with("8 holes to number")
  play(tab, "Bed 1")
  expect tab.is_visible("1 of 100 graded")
  play(tab, "Close, Undo")
  expect tab.texts(css(".standing h2, .actions > *"))
    == ["Already graded", "Watch again", "Next bed"]
}
