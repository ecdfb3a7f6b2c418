// On a touch screen, the bed and what's said about it are on screen together.
import test_tabs { BrowserTab, css, open_blank_tab, wait }
import ./player { endings, fill, hole, status }

with test_tabs

data Screen { width: Int, height: Int }

const phones = [
  Screen { width: 360, height: 740 },
  Screen { width: 390, height: 844 },
  Screen { width: 740, height: 360 },
  Screen { width: 844, height: 340 },
]

const hint_words = ".hint, .actions > :first-child"
const try_words = ".report [role=status]"
const verdict_words = ".standing [role=status] > *, .actions > *"

fn open_on(screen: Screen, bed: Str) -> BrowserTab {
  tab = open_blank_tab()
  tab.add_touch_screen()
  tab.resize(screen.width, screen.height)
  tab.set_frame_rate(2)
  tab.visit("/?bed={bed}")
  tab
}

// Whether the whole bed and these words are within the screen, with nothing over either of them.
fn shows_bed_with(tab: BrowserTab, screen: Screen, words: Str) -> Bool {
  (bed, said) = (tab.bounding_box(css(".board")), tab.bounding_boxes(css(words)))
  is_within = (said + [bed]).all(box => {
    box.x > -1.0
      and box.x + box.width < F64(screen.width + 1)
      and box.y > -1.0
      and box.y + box.height < F64(screen.height + 1)
  })

  others = tab.bounding_boxes(css(".board, .standing:not(:has({words})), .keypad button, .tools"))
  is_within and said.all(box => not others.any(other => other.overlaps(box)))
}

test "a hint is on screen with its button and its hole" {
  set_time_limit(2m)
  screen = each(phones)
  tab = open_on(screen, "prize-7")
  tab.tap("Hint")
  expect status(tab).ends_with("So B1 is size 2.") and tab.is_visible("Mark it")
  expect shows_bed_with(tab, screen, hint_words)
}

test "a tried lane is on screen with its words" {
  set_time_limit(2m)
  screen = each(phones)
  tab = open_on(screen, "prize-7")
  for (name, button, start) in [
    ("A1", "Try row", "Row 1:"),
    ("A1", "Try column", "Column A:"),
    ("F6", "Try row", "Row 6:"),
    ("F6", "Try column", "Column F:"),
  ] {
    tab.tap(hole(name))
    tab.tap(button)
    expect endings(tab).starts_with(start) and shows_bed_with(tab, screen, try_words)
    expect start != "Row 1:" or endings(tab).ends_with("the 7 rolls into the crate.")
  }
}

test "the whole bed is on screen during a run, and then with the verdict and its buttons" {
  set_time_limit(3m)
  screen = each(phones)
  (bed, rows, verdict) = each(
    ("seedlings-1", "123 231 312", "Not quite, Hint, Watch again"),
    ("prize-7", "623541 315264 451623 546312 234156 162435", "Graded!, Watch again, Next bed"),
  )
  tab = open_on(screen, bed)
  fill(tab, rows)
  tab.tap("Run the belt")
  expect status(tab).starts_with("Here they come") and shows_bed_with(tab, screen, ".standing h2")
  wait(30s)
  expect tab.texts(css(".standing h2, .actions > *")).join(", ") == verdict
  expect shows_bed_with(tab, screen, verdict_words)
}
