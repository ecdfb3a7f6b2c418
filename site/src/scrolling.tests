// Scrolling with a mouse. phone.tests has what a tap scrolls to.
import test_tabs { css, open_tab, wait }
import ./player { filled, first_answer }

with test_tabs

test "on a short screen, running the belt brings the bed into view" {
  tab = filled(first_answer)
  tab.resize(360, 500)
  tab.click("Run the belt")
  wait(1s)
  expect tab.bounding_box(css(".board")).y > -1.0
}

test "with a mouse, a hint doesn't scroll the page, and the bed scrolls away with it" {
  tab = open_tab("/?bed=prize-7")
  (width, height) = each((1280, 600), (800, 500), (400, 800))
  tab.resize(width, height)
  bed = tab.bounding_box(css(".board"))
  tab.press("h")
  expect tab.is_visible("Mark it") and tab.bounding_box(css(".board")) == bed
  tab.scroll_by(css("html"), 0.0, 200.0)
  expect tab.bounding_box(css(".board")).y == bed.y - 200.0
}
