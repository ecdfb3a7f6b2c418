import test_tabs { BrowserTab, css, open_blank_tab, open_tab, wait }
import ./pixels { blue_tag, cited_frame, green_tag, paint_at, red_tag, rosette_face, seedlings }
import ./player {
  fill, filled, first_answer, hole, marks_on, open_slowly, open_with_save, play, says, status,
}
import ./rules/grid { Side, spots }
import ./rules/samples { spot }

with test_tabs

// The color at the top edge of a bin's tag, clear of its text. With Check labels off, only a run
// changes it.
fn tag_color(tab: BrowserTab, name: Str) -> (Int, Int, Int) {
  paint_at(tab, seedlings.tag(:under(spot(name))).plus(-6.0, -11.0))
}

fn has_rosette(tab: BrowserTab) -> Bool {
  paint_at(tab, seedlings.wheel().plus(-22.0, 4.0)) == rosette_face
}

test "the belt won't run until every hole is numbered without a repeat" {
  tab = filled("321 132 21.")
  expect status(tab).starts_with("1 hole to number: Sizes go from 1 to 3")
    and tab.is_disabled("Run the belt")
  tab.press("r")
  fill(tab, "... ... ..1")
  tab.press("r")
  expect status(tab) == "A size repeats: Look at C1, B3 and C3." and tab.is_disabled("Run the belt")
  fill(tab, "... ... ..3")
  expect status(tab).starts_with("Every hole is numbered") and tab.is_enabled("Run the belt")
}

test "the right answer is graded once the crop has gone through" {
  tab = filled(first_answer)
  tab.click("Check labels")
  expect tag_color(tab, "A1") == blue_tag
  tab.click("Run the belt")
  wait(2s)
  expect status(tab).starts_with("Here they come")
  wait(8s)
  expect status(tab) == "Graded!: All 12 potatoes are in, and every label is right."
  expect tag_color(tab, "A1") == green_tag
  expect has_rosette(tab)
  tab.click(hole("B2"))
  expect tab.texts(css(".facts"))
    == ["Σ8 Its bin caught a total size of 8. This run put in a 2, a 3 and a 3."]
}

test "a wrong answer shows which bins differ, and wins no rosette" {
  tab = filled("321 213 132")
  tab.click("Check labels")
  tab.click("Run the belt")
  tab.click("Skip to the end")
  wait(3s)
  expect status(tab)
    == "Not quite: 4 labels don't match. The bin under B2 caught nothing. Its label says 8."
  expect (tag_color(tab, "A1"), tag_color(tab, "B2")) == (green_tag, red_tag)
  expect not has_rosette(tab)
}

test "changing a hole stops the run, and so does undo" {
  tab = filled(first_answer)
  tab.click("Check labels")
  tab.click("Run the belt")
  wait(1s)
  tab.click(each("Erase", "Undo"))
  wait(12s)
  expect status(tab).starts_with("1 hole to number")
  expect tag_color(tab, "A1") == blue_tag
}

test "a run can be watched again, even while the confetti falls" {
  tab = filled(first_answer)
  tab.press("r")
  tab.press("r")
  expect status(tab).starts_with("Graded!")
  tab.click("Watch again")
  wait(3s)
  expect status(tab).starts_with("Here they come")
}

test "a graded bed says so after a reload, and leads on to the next" {
  set_time_limit(2m)
  tab = open_slowly("/?bed=wonky-12", frame_rate: 1)
  fill(tab, "42563 16342 25614 31456 54231")
  expect status(tab).starts_with("Every hole is numbered")
  play(tab, "Run the belt, Skip to the end")
  tab.reload()
  expect status(tab).starts_with("Already graded") and tab.is_enabled("Watch again")
  tab.click("Next bed")
  expect tab.address() == "/?bed=wonky-13"
  tab.back()
  play(tab, "A1, Size 4")
  expect status(tab).starts_with("1 hole to number")
}

// The heading, and then each button that can be pressed.
fn offer(tab: BrowserTab) -> Text {
  tab.texts(css(".standing h2, .actions > :not(:disabled)")).join(", ")
}

test "however its answer comes back on show, a graded bed offers what it did after its run" {
  set_time_limit(2m)
  tab = filled(first_answer)
  play(tab, "r, r")
  expect offer(tab) == "Graded!, Watch again, Next bed"
  for steps in [
    "Earlies, Seedlings",
    "Erase, Undo",
    "Erase, Hint, Mark it",
    "At least 3",
    "Start over, Undo",
  ] {
    play(tab, steps)
    expect offer(tab) == "Already graded, Watch again, Next bed"
  }

  tab.click("Watch again")
  expect offer(tab) == "Here they come, Skip to the end"
  tab.click("Skip to the end")
  expect offer(tab) == "Graded!, Watch again, Next bed"
}

test "once all of a level's beds are graded, there's no Next bed" {
  others = List.filled_by(99, i => "\"seedlings-{i + 2}\"")
  tab = open_with_save(`{"graded":[` + others.join(",") + "]}")
  tab.set_frame_rate(5)
  fill(tab, first_answer)
  play(tab, "r, r")
  expect offer(tab) == "Graded!, Watch again"
  tab.reload()
  expect offer(tab) == "Already graded, Watch again"
  play(tab, "Bed 1")
  expect tab.is_visible("100 of 100 graded")
}

test "a bed that's graded in one tab says so in another" {
  other = open_tab("/")
  play(filled(first_answer), "r, r")
  wait(100ms)
  expect offer(other) == "Already graded, Watch again, Next bed"
}

test "a graded bed with other numbers on it asks to be run" {
  tab = filled(first_answer)
  play(tab, "r, r")
  fill(tab, "... 213 132")
  expect offer(tab) == "Every hole is numbered, Run the belt"
}

test "someone who asks for less motion gets the result at once" {
  tab = open_blank_tab()
  tab.set_reduced_motion(true)
  tab.visit("/")
  fill(tab, first_answer)
  tab.click("Run the belt")
  expect status(tab).starts_with("Graded!")
}

test "a hint explains a step, and only marks it when asked" {
  tab = filled("3.. ... ...")
  tab.click("Hint")
  expect status(tab)
    .starts_with("The bin under A3 caught a total size of 3. If A2 were 2, the total would be 1.")
  expect tab.is_visible("Hole A2") and says(tab, "A2") == "A2, unknown."
  cited_edge = seedlings.tile(spot("A3")).middle().plus(-45.0, 0.0)
  expect paint_at(tab, cited_edge) == cited_frame

  // The mark goes to the hint's hole, though the player has looked at another since.
  tab.click(hole("C1"))
  tab.click("Mark it")
  expect (says(tab, "A2"), says(tab, "C1")) == ("A2, size 1.", "C1, unknown.")
  expect paint_at(tab, cited_edge) != cited_frame
  tab.click("Undo")
  expect says(tab, "A2") == "A2, unknown."
}

test "a hint points out a wrong mark, and goes when the sheet changes" {
  tab = filled("... 2.. ...")
  tab.click("Hint")
  expect status(tab) == "Have another look at A2. It isn't size 2."
  tab.click("Rub it out")
  expect says(tab, "A2") == "A2, unknown."
  tab.click("Hint")
  fill(tab, "3.. ... ...")
  expect status(tab).starts_with("8 holes to number") and tab.is_visible("Hint")
}

// Each hole that isn't unknown, as in "A1 is at least 2".
fn marked_holes(tab: BrowserTab, side: Side) -> List<Text> {
  spots(side)
    .map(it => "{it.name()} is {marks_on(tab, it.name())}")
    .filter(it => not it.ends_with("unknown"))
}

test "Mark it notes a hint's limits as limits, and changes no other hole" {
  set_time_limit(2m)
  (bed, side, marked) =
    each(("seedlings-6", 3, "A1 is at least 2"), ("earlies-82", 4, "B1 is from 2 to 3"))
  tab = open_tab("/?bed={bed}")
  play(tab, "Hint, Mark it")
  expect marked_holes(tab, side) == [marked]
}

test "from blank to finished, following a hint does what its last sentence says and no more" {
  set_time_limit(2m)
  (bed, side) = each(("seedlings-6", 3), ("earlies-82", 4))
  tab = open_tab("/?bed={bed}")
  var said = List<Text>()
  while tab.is_visible("Hint") {
    tab.click("Hint")
    hint = status(tab)
    conclusion = hint.cut_text(" So ").1?.strip_suffix(".") else panic("no conclusion in {hint}")
    said.retain(earlier => earlier[..2] != conclusion[..2])
    said.push(conclusion)
    tab.click("Mark it")
    expect marked_holes(tab, side).sorted() == said.sorted()
  }

  expect status(tab).starts_with("Every hole is numbered")
}

test "Rub it out takes off all the limits that the hint quoted, and no other hole's" {
  set_time_limit(2m)
  tab = open_tab("/?bed=earlies-3")
  wrong = each("At least 4", "At least 2, At most 2", "Size 1")
  play(tab, "{wrong}, B1, At most 3, Hint, Rub it out")
  expect marked_holes(tab, 4) == ["B1 is at most 3"]
}

// On earlies-3, A1 is a 3.
test "a hint rubs out just a wrong number, and marks the right one over the notes" {
  tab = open_tab("/?bed=earlies-3")
  play(tab, "At least 2, At most 3, Size 2, Hint")
  expect status(tab) == "Have another look at A1. It isn't size 2."
  for (steps, marks) in [
    ("Rub it out", "from 2 to 3"), ("Hint, Mark it", "size 3"), ("Size 3", "from 2 to 3"),
  ] {
    play(tab, steps)
    expect marks_on(tab, "A1") == marks
  }
}

test "a wrong limit beneath a wrong number takes a second hint" {
  tab = open_tab("/?bed=earlies-3")
  play(tab, "At most 2, Size 2, Hint, Rub it out")
  expect marks_on(tab, "A1") == "at most 2"
  play(tab, "Hint, Rub it out")
  expect marks_on(tab, "A1") == "unknown"
}

test "following every hint grades the bed" {
  tab = filled("... ... ...")
  for _ in 0..20 { tab.press("h") }
  tab.click("Run the belt")
  tab.click("Skip to the end")
  expect status(tab).starts_with("Graded!") and not tab.is_visible("Hint")
}

test "a double click starts the run, and doesn't skip it" {
  tab = filled(first_answer)
  tab.double_click("Run the belt")
  expect status(tab).starts_with("Here they come")
}

test "a double click shows a hint, and doesn't act on it" {
  tab = filled("... 2.. ...")
  tab.double_click("Hint")
  expect status(tab) == "Have another look at A2. It isn't size 2."
}

// A press changes these buttons, so a second one would do something that wasn't asked for.
test "whatever the first button says, a double click does just what one click does" {
  set_time_limit(2m)
  (rows, keys) =
    each(("3.. ... ...", ""), ("3.. ... ...", "h"), (first_answer, ""), (first_answer, "r"))
  button = css(".actions > :first-child")
  outcomes = ["once", "twice"].map(clicks => {
    tab = open_tab("/", browser: clicks)
    tab.set_frame_rate(1)
    fill(tab, rows)
    for key in keys.words() { tab.press(key) }
    if clicks == "once" { tab.click(button) } else { tab.double_click(button) }
    status(tab)
  })

  expect outcomes[1] == outcomes[0]
}

test "neither a wrong run nor one that's left halfway grades a bed" {
  tab = filled(each("321 213 132", first_answer))
  tab.click("Run the belt")
  if says(tab, "A2") == "A2, size 2." { tab.click("Skip to the end") }
  tab.click("Earlies")
  wait(15s)
  expect status(tab).starts_with("16 holes to number")
  tab.click("Seedlings")
  tab.click("Bed 1")
  expect tab.is_visible("0 of 100 graded")
}
