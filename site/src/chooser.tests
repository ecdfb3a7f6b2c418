import test_tabs { css, open_tab }
import ./player { fill, first_answer, hole, says, status }

with test_tabs

test "each level keeps its own marks, and undo doesn't reach back into another bed" {
  tab = open_tab("/")
  fill(tab, "... ... .2.")
  tab.click("Maincrop")
  expect tab.address() == "/?bed=maincrop-1" and status(tab).starts_with("25 holes to number")
  expect tab.is_disabled("Undo") and tab.count(css(".hole")) == 25
  tab.click(hole("E5"))
  tab.back()
  expect says(tab, "B3") == "B3, size 2." and tab.is_visible("Hole A1")
}

test "the list of beds shows which are graded and which are begun" {
  tab = open_tab("/")
  fill(tab, first_answer)
  tab.click("Run the belt")
  tab.click("Skip to the end")
  tab.click("Next bed")
  expect status(tab).starts_with("9 holes to number")
  tab.click("Size 1")
  tab.click("Bed 2")
  expect tab.is_visible("1 of 100 graded")
  expect tab.is_visible("Number 1, graded") and tab.is_visible("Number 2, begun")
  tab.click("Number 40")
  expect tab.is_visible("Bed 40") and not tab.is_visible("1 of 100 graded")
}
