import test_tabs { BrowserTab, css, open_blank_tab, open_tab, wait }
import ./pixels { blue_tag, dark_hole, paint_at, repeated_hole, seedlings }
import ./player { fates, fill, hole, marks_on, open_slowly, play, says, status }
import ./rules/grid { spots }
import ./rules/level { BedId, Level }
import ./rules/samples { spot }
import ./rules/setter

with test_tabs

test "each hole and each lane is read out" {
  tab = open_tab("/")
  expect says(tab, "A1") == "A1, unknown. Its bin caught a total size of 7. The label is open."
  expect says(tab, "C1") == "C1, unknown."
  expect says(tab, "C3") == "C3, unknown. Its bin caught 1 potato. The label is open."
  expect tab.name_of(css("canvas"))
    == "Row 1 carries 1 and 2. Row 2 carries 2 and 3. Row 3 carries 1 and 2."
      + " Column A carries 1 and 3. Column B carries 1 and 3. Column C carries 2 and 3."
}

test "the keypad numbers the selected hole, notes its limits, and rubs them out" {
  tab = open_tab("/")
  tab.click(hole("C1"))
  expect tab.is_visible("Hole C1") and tab.is_disabled("Erase")
  tab.click("At least 2")
  expect says(tab, "C1") == "C1, at least 2."
  tab.click("At most 2")
  expect says(tab, "C1") == "C1, size 2."
  expect tab.texts(css(".keys [aria-pressed=true]")) == ["2", "≥2", "≤2"]
  tab.click("Size 2")
  expect says(tab, "C1") == "C1, unknown."
  tab.click("At most 2")
  expect tab.texts(css(".keys [aria-pressed=true]")) == ["≤2"]
  tab.click("Erase")
  expect says(tab, "C1") == "C1, unknown."
}

test "pressing a limit again rubs it out, even though it has numbered the hole" {
  tab = open_tab("/?bed=earlies-3")
  tab.click("At least 4")
  expect says(tab, "A1").starts_with("A1, size 4.")
  expect tab.texts(css(".keys [aria-pressed=true]")) == ["4", "≥4"]
  tab.click("At least 4")
  expect says(tab, "A1").starts_with("A1, unknown.")
  for key in ["At least 2", "At most 2", "At most 2"] { tab.click(key) }
  expect says(tab, "A1").starts_with("A1, at least 2.")
  expect tab.texts(css(".keys [aria-pressed=true]")) == ["≥2"]
}

test "a limit that's pressed on a number takes its place, and never leaves the opposite limit" {
  tab = open_tab("/?bed=earlies-3")
  for key in ["Size 3", "At least 3"] { tab.click(key) }
  expect says(tab, "A1").starts_with("A1, at least 3.")
}

test "moving one of two limits that meet keeps the other, even after a reload" {
  tab = open_tab("/?bed=earlies-3")
  for key in ["At least 2", "At most 2"] { tab.click(key) }
  tab.reload()
  tab.click("At most 3")
  expect says(tab, "A1").starts_with("A1, from 2 to 3.")
}

test "the keypad lists the potatoes that ride toward the selected hole" {
  tab = open_tab("/")
  tab.click(hole("C1"))
  expect fates(tab) == ["Row 1: 1 gone. 2 may arrive.", "Column C: 2 arrives. 3 arrives."]
  expect tab.texts(css(".facts")) == ["Its bin has no label."]
  tab.click(hole("A2"))
  expect fates(tab) == ["Row 2: 2 arrives. 3 arrives.", "Column A: 1 gone. 3 may arrive."]
}

test "the keyboard moves within the bed, and marks it" {
  tab = open_tab("/")
  for key in ["up", "right", "right", "right", "l", "2"] { tab.press(key) }
  expect says(tab, "C1") == "C1, at least 2." and tab.is_focused(hole("C1"))
  for key in ["down", "left", "left", "m", "2"] { tab.press(key) }
  expect says(tab, "A2") == "A2, at most 2."
  for key in ["3", "4", "0"] { tab.press(key) }
  expect says(tab, "A2") == "A2, size 3."
  tab.press("backspace")
  expect says(tab, "A2") == "A2, unknown."
}

test "holding a number down marks the hole once" {
  tab = open_tab("/")
  tab.click(hole("C1"))
  tab.key_down("2")
  tab.key_repeat("2")
  tab.key_up("2")
  expect says(tab, "C1") == "C1, size 2."
}

test "undo and redo go a mark at a time, and starting over can be undone" {
  tab = open_tab("/")
  expect tab.is_disabled("Undo") and tab.is_disabled("Start over")
  fill(tab, "..1 2.. ...")
  tab.press("ctrl+z")
  expect (says(tab, "C1"), says(tab, "A2")) == ("C1, size 1.", "A2, unknown.")
  tab.click("Redo")
  tab.click("Start over")
  expect (says(tab, "C1"), says(tab, "A2")) == ("C1, unknown.", "A2, unknown.")
  tab.click("Undo")
  expect (says(tab, "C1"), says(tab, "A2")) == ("C1, size 1.", "A2, size 2.")
}

test "a hole is painted at its size, and in red while it repeats" {
  tab = open_tab("/")
  beside = seedlings.hole(spot("C1")).plus(25.0, 0.0)
  fill(tab, "..1 ... ...")
  expect paint_at(tab, beside) != dark_hole
  fill(tab, "..3 ... ...")
  expect paint_at(tab, beside) == dark_hole
  fill(tab, "3.. ... ...")
  expect paint_at(tab, beside) == repeated_hole
  expect says(tab, "C1") == "C1, size 3, repeated."
}

test "the sound stays off once it's switched off" {
  tab = open_tab("/")
  expect tab.attribute("Sound", "aria-pressed") == "true"
  tab.click("Sound")
  tab.reload()
  expect tab.attribute("Sound", "aria-pressed") == "false"
}

test "the whole bed is painted when the canvas happens to have its default width" {
  tab = open_blank_tab()
  tab.resize(316, 700)
  tab.visit("/")
  expect tab.bounding_box(css("canvas")).width == 300.0
  expect paint_at(tab, seedlings.tag(:under(spot("A3"))).plus(-6.0, -10.5)) == blue_tag
}

test "the picture stays sharp when its window moves between screens, and keeps its size" {
  tab = open_tab("/")
  width = tab.bounding_box(css("canvas")).width
  for ratio in [2.0, 1.5, 1.0] {
    tab.resize(1280, 800, pixel_ratio: ratio)
    wait(100ms)
    expect tab.attribute(css("canvas"), "width") == (width * ratio).to_fixed(0)
  }
}

test "the holes ahead of the selected one are lit, in its row and its column" {
  tab = open_tab("/")
  tab.click(hole("C2"))
  lit = spots(3).filter(it => paint_at(tab, seedlings.tile(it).middle().plus(-41.0, -31.0)).0 > 160)
  expect lit.map(it => it.name()) == ["C1", "A2", "B2", "C2"]
}

// Which points of a hole's middle have pencil on them.
fn pencil_marks(tab: BrowserTab, name: Str) -> List<Bool> {
  middle = seedlings.hole(spot(name))
  List.filled_by(
    30,
    i => paint_at(tab, middle.plus(F64(i % 10 * 2 - 18), F64(i / 10 * 4 - 4))).1 < 90,
  )
}

test "a lower limit and an upper limit are written differently on the belt" {
  tab = open_tab("/")
  tab.click(hole("C1"))
  expect not pencil_marks(tab, "C1").has(true)
  tab.click("At least 2")
  lower = pencil_marks(tab, "C1")
  tab.click("Erase")
  tab.click("At most 2")
  upper = pencil_marks(tab, "C1")
  expect lower.has(true) and upper.has(true) and lower != upper
}

test "a number hides the limits that it keeps, through a reload and an undo" {
  tab = open_tab("/?bed=earlies-3")
  play(tab, "At least 2, At most 3, Size 2, Size 3")
  tab.reload()
  expect says(tab, "A1") == "A1, size 3. Its bin caught a total size of 9. The label is met."
  expect tab.texts(css(".keys [aria-pressed=true]")) == ["3"]
  for (step, marks) in [("Size 3", "from 2 to 3"), ("Undo", "size 3"), ("Size 3", "from 2 to 3")] {
    play(tab, step)
    expect marks_on(tab, "A1") == marks
  }
}

test "a number keeps the limits that it allows, until they're erased or contradicted" {
  set_time_limit(2m)
  (steps, marks) = each(
    ("At most 3, Size 4, Size 4", "at least 2"),
    ("At most 2, Size 3, Size 3", "at least 2"),
    ("At most 3, Size 4, Size 3, Size 3", "at least 2"),
    ("At most 3, Size 4, Undo", "from 2 to 3"),
    ("At most 2, Size 2", "unknown"),
    ("At most 3, Size 3, Erase, Size 3, Size 3", "unknown"),
    ("At most 3, Size 3, Start over, Size 3, Size 3", "unknown"),
    ("At most 3, Size 3, At least 2", "from 2 to 3"),
    ("At most 3, Size 2, At least 3", "size 3"),
    ("At most 3, Size 2, At least 3, At least 3", "at most 3"),
  )
  tab = open_tab("/?bed=earlies-3")
  play(tab, "At least 2, {steps}")
  expect marks_on(tab, "A1") == marks
}

test "trying a number and rubbing it out brings the notes back" {
  tab = open_tab("/?bed=earlies-3")
  play(tab, "At least 2, At most 3, Size 3, Size 3")
  expect marks_on(tab, "A1") == "from 2 to 3"
}

// The tests of the setter don't run in a browser, so this checks that it sets the same beds there.
test "each level's last bed has the answer that the setter gave outside the browser" {
  set_time_limit(2m)
  id = BedId { level: each(Level.all), number: 100 }
  answer = setter.set(id).answer
  tab = open_tab("/?bed={id.key()}")
  for spot in spots(answer.side) {
    tab.click(hole(spot.name()))
    tab.click("Size {answer.hole(spot)}")
  }

  tab.click("Run the belt")
  tab.click("Skip to the end")
  expect status(tab).starts_with("Graded!: All {2 * id.level.side * id.level.load} potatoes")
  tab.click("Next bed")
  expect tab.address() == "/?bed={id.level.name}-1"
}

test "clicking about at random breaks nothing" {
  set_time_limit(2m)
  tab = open_slowly(each("/", "/?bed=wonky-3"), frame_rate: 2)
  tab.run_random_steps(60)
}
