import test_tabs { BrowserTab, css, open_blank_tab, open_tab, wait }
import ./player { fill, first_answer, hole, paint_at, seedlings, status }
import ./rules/samples { spot }

with test_tabs

fn filled(rows: Str) -> BrowserTab {
  tab = open_tab("/")
  tab.set_frame_rate(5)
  fill(tab, rows)
  tab
}

// The color at the top edge of a bin's tag, clear of its text.
fn tag_color(tab: BrowserTab, name: Str) -> (Int, Int, Int) {
  paint_at(tab, seedlings.tag(:under(spot(name))).plus(-6.0, -11.0))
}

fn has_rosette(tab: BrowserTab) -> Bool {
  paint_at(tab, seedlings.wheel().plus(-22.0, 4.0)) == (0xff, 0xf6, 0xdf)
}

test "the belt won't run until every hole is numbered without a repeat" {
  tab = filled("321 132 21.")
  expect status(tab).starts_with("1 hole to number: Sizes go from 1 to 3")
    and tab.is_disabled("Run the belt")
  tab.press("r")
  fill(tab, "... ... ..1")
  tab.press("r")
  expect status(tab) == "A size repeats: Look at C1, B3 and C3." and tab.is_disabled("Run the belt")
  fill(tab, "... ... ..3")
  expect status(tab).starts_with("Every hole is numbered") and tab.is_enabled("Run the belt")
}

test "the right answer is graded once the crop has gone through" {
  tab = filled(first_answer)
  expect tag_color(tab, "A1") == (0x24, 0x50, 0x8c)
  tab.click("Run the belt")
  wait(2s)
  expect status(tab).starts_with("Here they come")
  wait(8s)
  expect status(tab) == "Graded!: All 12 potatoes are in, and every label is right."
  expect tag_color(tab, "A1") == (0x23, 0x75, 0x3c)
  expect has_rosette(tab)
  tab.click(hole("B2"))
  expect tab.texts(css(".facts"))
    == ["Σ8 Its bin caught a total size of 8. This run put in a 2, a 3 and a 3."]
}

test "a wrong answer shows which bins differ, and wins no rosette" {
  tab = filled("321 213 132")
  tab.click("Run the belt")
  tab.click("Skip to the end")
  wait(3s)
  expect status(tab)
    == "Not quite: 4 labels don't match. The bin under B2 caught nothing. Its label says 8."
  expect (tag_color(tab, "A1"), tag_color(tab, "B2")) == ((0x23, 0x75, 0x3c), (0xc8, 0x1e, 0x1e))
  expect not has_rosette(tab)
}

test "changing a hole stops the run, and so does undo" {
  tab = filled(first_answer)
  tab.click("Run the belt")
  wait(1s)
  tab.click(each("Erase", "Undo"))
  wait(12s)
  expect status(tab).starts_with("1 hole to number")
  expect tag_color(tab, "A1") == (0x24, 0x50, 0x8c)
}

test "a run can be watched again, even while the confetti falls" {
  tab = filled(first_answer)
  tab.press("r")
  tab.press("r")
  expect status(tab).starts_with("Graded!")
  tab.click("Watch again")
  wait(3s)
  expect status(tab).starts_with("Here they come")
}

test "someone who asks for less motion gets the result at once" {
  tab = open_blank_tab()
  tab.set_reduced_motion(true)
  tab.visit("/")
  fill(tab, first_answer)
  tab.click("Run the belt")
  expect status(tab).starts_with("Graded!")
}
