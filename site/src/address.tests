import test_tabs { BrowserTab, css, open_blank_tab, open_tab, wait }
import ./player { marks_of, marks_on, play, sample_link, status, unread_warning }

with test_tabs

const top_row = "A1 B1 C1 D1"
const sent_row: List<Text> = ["size 3", "size 2", "at most 3", "unknown"]
const question = "Replace your marks on this bed?"

// A tab that has just opened a link, in a browser where D1 of the same bed was already marked.
fn opened_over_own_marks(link: Str) -> BrowserTab {
  tab = open_tab("/?bed=earlies-3")
  play(tab, "D1, Size 1")
  tab.visit(link)
  tab
}

const own_row: List<Text> = ["unknown", "unknown", "unknown", "size 1"]

test "a link's marks are saved, and neither a reload nor Back puts them over later work" {
  tab = open_tab(sample_link)
  expect marks_of(tab, top_row) == sent_row and tab.address() == "/?bed=earlies-3"
  expect not tab.is_visible(question) and not tab.is_visible(unread_warning)
  play(tab, "B1, Erase, Prize")
  tab.back()
  tab.reload()
  expect marks_of(tab, top_row) == ["size 3", "unknown", "at most 3", "unknown"]
  expect not tab.is_visible(question)
}

test "a link asks before it replaces the player's marks, and that can be undone" {
  tab = opened_over_own_marks(sample_link)
  expect tab.is_visible(question) and tab.is_focused("Keep mine")
  tab.click("Use the link's")
  expect marks_of(tab, top_row) == sent_row and tab.address() == "/?bed=earlies-3"
  tab.click("Undo")
  expect marks_of(tab, top_row) == own_row
}

test "the player's marks stay unless they say otherwise" {
  set_time_limit(2m)
  tab = opened_over_own_marks(sample_link)
  tab.reload()
  tab.press("2")
  expect tab.is_visible(question)
  match each("Keep mine", "escape", "leave") {
    "leave" => tab.visit("/?bed=earlies-3")
    answer => play(tab, answer)
  }

  expect marks_of(tab, top_row) == own_row and tab.address() == "/?bed=earlies-3"
  tab.reload()
  expect marks_of(tab, top_row) == own_row and not tab.is_visible(question)
}

test "a link doesn't ask when the bed has those very marks" {
  tab = open_tab(sample_link)
  tab.visit(sample_link)
  expect not tab.is_visible(question) and marks_of(tab, top_row) == sent_row
}

test "a link replaces what another tab marks while it asks, and both then show it" {
  asking = opened_over_own_marks(sample_link)
  other = open_tab("/?bed=earlies-3")
  play(other, "A2, Size 4")
  wait(100ms)
  asking.click("Use the link's")
  wait(100ms)
  for tab in [asking, other] {
    expect marks_of(tab, top_row) == sent_row and marks_on(tab, "A2") == "unknown"
  }

  asking.click("Undo")
  expect marks_of(asking, top_row) == own_row and marks_on(asking, "A2") == "size 4"
}

test "marks that can't be read leave the player's own, and the page says so" {
  set_time_limit(2m)
  tab = opened_over_own_marks(
    each(
      "/?bed=earlies-3&marks=",
      "/?bed=earlies-3&marks",
      sample_link.replace("323", "523"),
      sample_link + "%ff".repeat(1000),
    )
  )
  expect tab.is_visible(unread_warning) and not tab.is_visible(question)
  expect marks_of(tab, top_row) == own_row and tab.address() == "/?bed=earlies-3"
}

test "the marks of a link to no bed don't go on the bed that opens instead" {
  tab = open_tab("/?bed=earlies-3")
  tab.visit(sample_link.replace("earlies-3", "earlies-300"))
  expect tab.is_visible("That link doesn't lead to a bed.") and tab.address() == "/?bed=earlies-3"
  expect status(tab).starts_with("16 holes to number")
}

test "a link with the answer on it grades nothing" {
  tab = open_tab("/?bed=seedlings-1&marks=300200100100300200200100300")
  expect status(tab).starts_with("Every hole is numbered")
  play(tab, "Bed 1")
  expect tab.is_visible("0 of 100 graded") and tab.is_visible("Number 1, begun")
}

test "a link that's opened behind another tab still says that its marks couldn't be read" {
  tab = open_blank_tab()
  tab.hide()
  tab.visit("/?bed=earlies-3&marks=32")
  wait(1m)
  tab.show()
  expect tab.is_visible(unread_warning)
}

test "the warning about a link's marks follows the player to other beds until it's dismissed" {
  tab = open_tab("/?bed=earlies-3&marks=32")
  play(tab, "Prize")
  wait(1m)
  expect tab.address() == "/?bed=prize-1" and tab.is_visible(unread_warning)
  tab.click(css(".toast button"))
  wait(1s)
  expect not tab.is_visible(unread_warning)
}

test "a link that's cut before the end of the word marks opens its bed without a warning" {
  tab = opened_over_own_marks("/?bed=earlies-3&mark")
  expect marks_of(tab, top_row) == own_row and tab.address() == "/?bed=earlies-3&mark"
  expect not tab.is_visible(unread_warning) and not tab.is_visible(question)
}

test "a link to no bed says so, and opens one that exists" {
  tab = open_tab("/?bed=prize-101")
  expect tab.is_visible("That link doesn't lead to a bed.")
  expect tab.address() == "/?bed=seedlings-1"
}
