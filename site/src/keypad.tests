import test_tabs { css, open_blank_tab, open_tab, wait }
import ./pixels { dark_hole, paint_at, seedlings }
import ./player {
  endings, facts, fates, fill, first_answer, hole, labels, marks_on, open_slowly, play, save_in,
  status,
}
import ./rules/samples { spot }

with test_tabs

test "the keypad follows each potato as the marks change" {
  tab = open_tab("/?bed=earlies-3")
  expect fates(tab)
    == ["Row 1: 1 lands. 2 arrives. 4 arrives.", "Column A: 1 lands. 2 arrives. 3 arrives."]
  play(tab, "At least 2, At most 3")
  expect fates(tab)
    == ["Row 1: 1 lands. 2 lands. 4 too big.", "Column A: 1 lands. 2 lands. 3 arrives."]
  play(tab, "C1")
  expect fates(tab)[0] == "Row 1: 1 gone. 2 gone. 4 may arrive."
}

test "limits alone can settle how far a potato gets" {
  tab = open_tab("/?bed=prize-7")
  play(tab, "At least 2, At most 3, B1, At most 5")
  expect fates(tab)[0] == "Row 1: 2 gone. 3 may arrive. 5 arrives. 7 too big."
}

test "the keypad gives the least and the most that a labelled bin could hold" {
  tab = open_tab("/?bed=earlies-3")
  expect labels(tab, "open") == "A1 C1 D1 A2 A3 B3 C3 B4"
  for (steps, holding) in [
    ("A1", "Open: it holds from 2 to 13."),
    ("At least 2, At most 3", "Open: it holds from 6 to 9."),
    ("Size 3", "Met: it holds just 9."),
    ("Erase, At most 2, Size 1", "Broken: it holds just 2."),
    ("Size 1", "Broken: it holds from 2 to 6."),
  ] {
    play(tab, steps)
    expect facts(tab) == "Σ9 Its bin caught a total size of 9. {holding}"
  }

  expect tab.attribute(hole("A1"), "aria-describedby") == "outlook"
}

test "each change of marks says which labels it meets and breaks" {
  tab = open_tab("/?bed=earlies-3")
  news = css(".board [role=status]")
  play(tab, "Size 3")
  expect (labels(tab, "met"), labels(tab, "open")) == ("A1", "C1 D1 A2 A3 B3 C3 B4")
  expect tab.texts(news) == ["1 label is met: A1."]
  play(tab, "Size 4")
  expect labels(tab, "broken") == "A1 D1"
  play(tab, "Size 2, A2")
  expect (labels(tab, "broken"), labels(tab, "open")) == ("A1 A2", "C1 D1 A3 B3 C3 B4")
  expect facts(tab).ends_with("Broken: it holds from 1 to 9, but never 6.")
  play(tab, "Undo")
  expect labels(tab, "broken") == "A1 D1"
  expect tab.texts(news) == ["2 labels are broken: A1 and D1."]
}

test "Check labels hides how the labels stand, on every bed, visit and tab, and nothing else" {
  set_time_limit(2m)
  tab = open_tab("/?bed=earlies-3")
  play(tab, "At most 2")
  expect tab.is_checked("Check labels") and tab.screen().contains("broken")
  other = open_tab("/?bed=prize-7")
  tab.click("Check labels")
  for _ in 0..2 {
    expect not tab.is_checked("Check labels")
    expect ["met", "broken", "open"].all(standing => labels(tab, standing) == "")
    expect not tab.screen().contains("broken")
    expect facts(tab) == "Σ9 Its bin caught a total size of 9."
    expect fates(tab)[0] == "Row 1: 1 lands. 2 arrives. 4 too big."
    tab.reload()
  }

  wait(100ms)
  expect not other.is_checked("Check labels")
  tab.visit("/?bed=prize-7")
  expect not tab.is_checked("Check labels") and labels(tab, "open") == ""

  // The keys still work while the switch has the focus.
  play(tab, "Check labels, 2")
  expect marks_on(tab, "A1") == "size 2" and labels(tab, "open") != ""
}

test "broken labels don't stop a hint or a run, and no lane is tried while that's on show" {
  set_time_limit(2m)
  tab = open_slowly("/?bed=earlies-3", frame_rate: 1)
  fill(tab, "3214 4123 1432 2341")
  expect (labels(tab, "broken"), labels(tab, "met")) == ("A3 B3 B4", "A1 C1 D1 A2 C3")
  play(tab, "Try row, r, t")
  expect endings(tab) == "" and tab.is_disabled("Try row")
  play(tab, "Skip to the end")
  expect status(tab).starts_with("Not quite: 3 labels don't match.")
  play(tab, "Hint, escape, c")
  expect status(tab).starts_with("Have another look at A3.")
  expect endings(tab) == "" and tab.is_disabled("Try row") and tab.is_disabled("Try column")
  play(tab, "Rub it out, Try column")
  expect endings(tab).starts_with("Column A:")
}

test "a try says where each potato ends, and stays on show while other holes are picked" {
  tab = open_slowly("/?bed=prize-7")
  play(tab, "At least 2, At most 3, B1, At most 5, l, Try row")
  expect tab.count(css(".keys.waiting")) == 0
  play(tab, "F6")
  wait(1m)
  expect endings(tab)
    == "Row 1: the 2 drops through A1, the 3 stops on A1, the 5 stops on B1 and the 7 rolls into the crate."
  play(tab, "Undo")
  expect endings(tab) == "" and marks_on(tab, "B1") == "unknown"
}

test "a lane can be tried with a repeat in it" {
  tab = open_slowly("/?bed=prize-7")
  play(tab, "2, B1, 2, C1, At least 4, At most 5, Try row")
  expect status(tab).starts_with("A size repeats") and labels(tab, "met").contains("B1")
  expect endings(tab)
    == "Row 1: the 2 drops through A1, the 3 drops through C1, the 5 stops on C1 and the 7 rolls into the crate."
  play(tab, "escape")
  expect endings(tab) == ""
}

test "a crate has just its own lane to try" {
  tab = open_slowly("/?bed=wonky-12")
  play(tab, "A5, 5, E5, right, c")
  expect endings(tab) == "" and tab.is_disabled("Try column")
  play(tab, "t, C5, down, t")
  expect endings(tab).ends_with("the 5 drops through A5 and the 6 stops on B5.")
  expect tab.is_disabled("Try row") and tab.is_enabled("Try column")
}

test "a try ends on just the things that the rules name" {
  set_time_limit(3m)
  tab = open_slowly("/?bed=earlies-3")
  play(tab, "D4, 1, 2, Undo, A1, t")
  for steps in [
    "B2",
    "down",
    "l",
    "9",
    "backspace",
    "r",
    "Check labels",
    "Sound",
    "How to play, escape",
  ] {
    play(tab, steps)
    expect endings(tab).starts_with("Row 1:")
  }

  for steps in ["escape", "l, escape", "Redo", "Undo", "3", "Start over", "h", "Mark it", "Prize"] {
    play(tab, "t")
    expect endings(tab) != ""
    play(tab, steps)
    expect endings(tab) == "" and tab.count(css(".keys.waiting")) == 0
  }

  play(tab, "t, c")
  expect endings(tab).starts_with("Column A:")
  play(open_tab(tab.address()), "1")
  wait(100ms)
  expect endings(tab) == ""
}

test "a try leaves a hint on show, and so does the Escape that ends it" {
  tab = open_slowly("/?bed=earlies-3")
  play(tab, "Hint")
  hint = status(tab)
  for step in ["Try row", "escape"] {
    play(tab, step)
    expect status(tab) == hint and tab.is_visible("Mark it")
  }
}

test "tried potatoes take under three seconds to settle, or none with reduced motion" {
  is_reduced = each(false, true)
  tab = open_blank_tab()
  tab.set_reduced_motion(is_reduced)
  tab.set_frame_rate(4)
  tab.visit("/")
  play(tab, "t")
  pit = seedlings.berth(:under(spot("A1")), 0).plus(0.0, -16.0)
  expect (paint_at(tab, pit) == dark_hole) == is_reduced
  wait(3s)
  expect paint_at(tab, pit) == dark_hole
}

test "picking, trying and the switch save nothing, leave Undo alone, and grade nothing" {
  set_time_limit(3m)
  tab = open_slowly("/?bed=earlies-3")
  fill(tab, "3214 4123 2341 1432")
  expect labels(tab, "met") == "A1 C1 D1 A2 A3 B3 C3 B4"
  saved = save_in(tab)
  for name in ["A1", "B2", "C3", "D4"] {
    for button in ["Try row", "Try column"] {
      play(tab, "{name}, {button}, Check labels")
      wait(3s)
    }
  }

  expect save_in(tab) == saved
  play(tab, "Undo")
  expect marks_on(tab, "D4") == "unknown"
  play(tab, "Redo")
  tab.reload()
  expect status(tab).starts_with("Every hole is numbered")
  play(tab, "r, r")
  expect status(tab).starts_with("Graded!")
}

test "the keys still work after a run disables the Try button that had the focus" {
  tab = open_slowly("/?bed=seedlings-1")
  fill(tab, first_answer)
  play(tab, "Try row, r, r")
  expect status(tab).starts_with("Graded!")
}

test "the keypad lists the potatoes that ride toward the picked hole" {
  tab = open_tab("/")
  tab.click(hole("C1"))
  expect fates(tab) == ["Row 1: 1 gone. 2 may arrive.", "Column C: 2 arrives. 3 arrives."]
  expect tab.texts(css(".facts")) == ["Its bin has no label."]
  tab.click(hole("A2"))
  expect fates(tab) == ["Row 2: 2 arrives. 3 arrives.", "Column A: 1 gone. 3 may arrive."]
}
