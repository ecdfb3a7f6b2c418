// Giving a hole its number or its limits, and the limits that are kept beneath a number.
import test_tabs { css, open_tab }
import ./picture/scene { Focus }
import ./player { hole, marks_on, play, says }
import ./rules/grid { spots }
import ./rules/hint { next_hint }
import ./rules/level { BedId }
import ./rules/outlook
import ./rules/setter
import ./rules/sheet { Limits }
import ./words

test "the keypad numbers the picked hole, notes its limits, and rubs them out" with test_tabs {
  tab = open_tab("/")
  tab.click(hole("C1"))
  expect tab.is_visible("Hole C1") and tab.is_disabled("Erase")
  tab.click("At least 2")
  expect says(tab, "C1") == "C1, at least 2."
  tab.click("At most 2")
  expect says(tab, "C1") == "C1, size 2."
  expect tab.texts(css(".keys [aria-pressed=true]")) == ["2", "≥2", "≤2"]
  tab.click("Size 2")
  expect says(tab, "C1") == "C1, unknown."
  tab.click("At most 2")
  expect tab.texts(css(".keys [aria-pressed=true]")) == ["≤2"]
  tab.click("Erase")
  expect says(tab, "C1") == "C1, unknown."
}

test "pressing a limit again rubs it out, even though it has numbered the hole" with test_tabs {
  tab = open_tab("/?bed=earlies-3")
  tab.click("At least 4")
  expect says(tab, "A1").starts_with("A1, size 4.")
  expect tab.texts(css(".keys [aria-pressed=true]")) == ["4", "≥4"]
  tab.click("At least 4")
  expect says(tab, "A1").starts_with("A1, unknown.")
  for key in ["At least 2", "At most 2", "At most 2"] { tab.click(key) }
  expect says(tab, "A1").starts_with("A1, at least 2.")
  expect tab.texts(css(".keys [aria-pressed=true]")) == ["≥2"]
}

test "a limit that's pressed on a number takes its place, and never leaves the opposite limit"
    with test_tabs {
  tab = open_tab("/?bed=earlies-3")
  for key in ["Size 3", "At least 3"] { tab.click(key) }
  expect says(tab, "A1").starts_with("A1, at least 3.")
}

test "moving one of two limits that meet keeps the other, even after a reload" with test_tabs {
  tab = open_tab("/?bed=earlies-3")
  for key in ["At least 2", "At most 2"] { tab.click(key) }
  tab.reload()
  tab.click("At most 3")
  expect says(tab, "A1").starts_with("A1, from 2 to 3.")
}

test "trying a number and rubbing it out brings the notes back" with test_tabs {
  tab = open_tab("/?bed=earlies-3")
  play(tab, "At least 2, At most 3, Size 3, Size 3")
  expect marks_on(tab, "A1") == "from 2 to 3"
}

test "a number hides the limits that it keeps, through a reload and an undo" with test_tabs {
  tab = open_tab("/?bed=earlies-3")
  play(tab, "At least 2, At most 3, Size 2, Size 3")
  tab.reload()
  expect says(tab, "A1") == "A1, size 3. Its bin caught a total size of 9. The label is met."
  expect tab.texts(css(".keys [aria-pressed=true]")) == ["3"]
  for (step, marks) in [("Size 3", "from 2 to 3"), ("Undo", "size 3"), ("Size 3", "from 2 to 3")] {
    play(tab, step)
    expect marks_on(tab, "A1") == marks
  }
}

test "a number keeps the limits that it allows, until they're erased or contradicted"
    with test_tabs {
  set_time_limit(2m)
  (steps, marks) = each(
    ("At most 3, Size 4, Size 4", "at least 2"),
    ("At most 2, Size 3, Size 3", "at least 2"),
    ("At most 3, Size 4, Size 3, Size 3", "at least 2"),
    ("At most 3, Size 4, Undo", "from 2 to 3"),
    ("At most 2, Size 2", "unknown"),
    ("At most 3, Size 3, Erase, Size 3, Size 3", "unknown"),
    ("At most 3, Size 3, Start over, Size 3, Size 3", "unknown"),
    ("At most 3, Size 3, At least 2", "from 2 to 3"),
    ("At most 3, Size 2, At least 3", "size 3"),
    ("At most 3, Size 2, At least 3, At least 3", "at most 3"),
  )
  tab = open_tab("/?bed=earlies-3")
  play(tab, "At least 2, {steps}")
  expect marks_on(tab, "A1") == marks
}

type EarliesGauge = Int where 1 <= it <= 4

test "limits beneath a number change no hint, picture, description or check" (
  holes: List<(EarliesGauge, EarliesGauge, Bool)>,
) {
  earlies = setter.set(BedId { level: :earlies, number: 3 })
  var keeping = earlies.puzzle.blank_sheet(), bare = earlies.puzzle.blank_sheet()
  for i, spot in spots(4) {
    (one, other, is_right) = holes.get(i) else break
    size = if is_right { earlies.answer.hole(spot) } else { one }
    keeping.note(spot, Limits { low: min(one, other), high: max(one, other) })
    keeping.give_number(spot, size)
    bare.give_number(spot, size)
    expect words.hole(earlies.puzzle, keeping, spot) == words.hole(earlies.puzzle, bare, spot)
  }

  expect next_hint(earlies, keeping) == next_hint(earlies, bare)
  expect scene.compose(earlies.puzzle, keeping, Focus {})
    == scene.compose(earlies.puzzle, bare, Focus {})
  for label in earlies.puzzle.labels {
    expect outlook.check(earlies.puzzle.crop, keeping, label)
      == outlook.check(earlies.puzzle.crop, bare, label)
  }
}
