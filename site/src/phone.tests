// On a touch screen, the bed and what's said about it are on screen together.
import test_tabs { BoundingBox, BrowserTab, css, open_blank_tab, wait }
import ./player { endings, fill, hole, status }
import ./rules/level { Level }

with test_tabs

data Screen { width: Int, height: Int }

const phones = [
  Screen { width: 360, height: 740 },
  Screen { width: 390, height: 844 },
  Screen { width: 740, height: 360 },
  Screen { width: 844, height: 340 },
]

// Phones with their browser's bars on show, one that's wide enough for a desktop's layout, and a
// tablet.
const other_screens = [
  Screen { width: 320, height: 568 },
  Screen { width: 390, height: 664 },
  Screen { width: 667, height: 320 },
  Screen { width: 932, height: 380 },
  Screen { width: 768, height: 1024 },
]

const hint_words = ".hint, .actions > :first-child"
const try_words = ".report [role=status]"
const verdict_words = ".standing [role=status] > *, .actions > *"

fn open_on(screen: Screen, bed: Str) -> BrowserTab {
  tab = open_blank_tab()
  tab.add_touch_screen()
  tab.resize(screen.width, screen.height)
  tab.set_frame_rate(2)
  tab.visit("/?bed={bed}")
  tab
}

fn Screen.holds(self, box: BoundingBox) -> Bool {
  box.x > -1.0
    and box.x + box.width < F64(@width + 1)
    and box.y > -1.0
    and box.y + box.height < F64(@height + 1)
}

// Whether the whole bed and these words are within the screen, with nothing over either of them.
fn shows_bed_with(tab: BrowserTab, screen: Screen, words: Str) -> Bool {
  (bed, said) = (tab.bounding_box(css(".board")), tab.bounding_boxes(css(words)))
  is_within = (said + [bed]).all(box => screen.holds(box))
  others =
    tab.bounding_boxes(css(".board, .standing:not(:has({words})), .keypad button, .tools, .toast"))
  is_within and said.all(box => not others.any(other => other.overlaps(box)))
}

test "a hint is on screen with its button and its hole" {
  set_time_limit(2m)
  screen = each(phones)
  tab = open_on(screen, "prize-7")
  tab.tap("Hint")
  expect status(tab).ends_with("So B1 is size 2.") and tab.is_visible("Mark it")
  expect shows_bed_with(tab, screen, hint_words)
}

test "a tried lane is on screen with its words" {
  set_time_limit(2m)
  screen = each(phones)
  tab = open_on(screen, "prize-7")
  for (name, button, start) in [
    ("A1", "Try row", "Row 1:"),
    ("A1", "Try column", "Column A:"),
    ("F6", "Try row", "Row 6:"),
    ("F6", "Try column", "Column F:"),
  ] {
    tab.tap(hole(name))
    tab.tap(button)
    expect endings(tab).starts_with(start) and shows_bed_with(tab, screen, try_words)
    expect start != "Row 1:" or endings(tab).ends_with("the 7 rolls into the crate.")
  }
}

test "the whole bed is on screen during a run, and then with the verdict and its buttons" {
  set_time_limit(3m)
  screen = each(phones)
  (bed, rows, verdict) = each(
    ("seedlings-1", "123 231 312", "Not quite, Hint, Watch again"),
    ("prize-7", "623541 315264 451623 546312 234156 162435", "Graded!, Watch again, Next bed"),
  )
  tab = open_on(screen, bed)
  fill(tab, rows)
  tab.tap("Run the belt")
  expect status(tab).starts_with("Here they come") and shows_bed_with(tab, screen, verdict_words)
  wait(30s)
  expect tab.texts(css(".standing h2, .actions > *")).join(", ") == verdict
  expect shows_bed_with(tab, screen, verdict_words)
}

// The next hint here is the longest that following the hints gives on any bed.
const wordiest =
  "wonky-70&marks=400600500100300023400600000500600000000000000100500000000000023000000000000"

// Taps a button just as it comes on screen at the bottom, or else as it's about to leave the top.
fn tap_at_edge(tab: BrowserTab, screen: Screen, name: Str, is_top: Bool) {
  (bed, button) = (tab.bounding_box(css(".board")), tab.bounding_box(name))
  is_below_bed = screen.width < screen.height
  wanted = if not is_top {
    F64(screen.height) - button.height
  } else if is_below_bed {
    bed.height
  } else {
    0.0
  }

  tab.scroll_by(css("html"), 0.0, button.y - wanted)
  tab.tap(name)
}

test "on any touch screen, however it's scrolled, each button shows its words with the bed" {
  set_time_limit(4m)
  screen = each(phones.list() + other_screens.list())
  tab = open_on(screen, "prize-7")
  for is_top in [false, true] {
    tab.visit("/?bed={wordiest}")
    if tab.is_visible("Use the link's") { tab.tap("Use the link's") }
    for (button, words) in [
      ("Hint", hint_words),
      ("Try row", try_words),
      ("Try column", try_words),
    ] {
      tap_at_edge(tab, screen, button, is_top)
      expect shows_bed_with(tab, screen, words)
    }

    tab.visit("/?bed=seedlings-1&marks=100200300200300100300100200")
    for (button, words) in [
      ("Run the belt", verdict_words),
      ("Skip to the end", verdict_words),
      ("Watch again", verdict_words),
      ("Hint", hint_words),
    ] {
      tap_at_edge(tab, screen, button, is_top)
      expect shows_bed_with(tab, screen, words)
      if button == "Watch again" { wait(15s) }
      expect shows_bed_with(tab, screen, words) and not tab.overflows_horizontally(css("html"))
    }
  }
}

test "with no room for both, a tap on Hint shows its words, and one on Try row shows the bed" {
  squat = Screen { width: 500, height: 640 }
  tab = open_on(squat, "prize-7")
  tab.tap("Hint")
  expect tab.is_visible("Mark it")
  expect tab.bounding_boxes(css(hint_words)).count(box => squat.holds(box)) == 2
  tab.tap("Try row")
  expect squat.holds(tab.bounding_box(css(".board")))
}

test "at 360 by 740, the bed and all of its marking keys fit together only after a short scroll" {
  set_time_limit(2m)
  screen = phones[0]
  tab = open_on(screen, each("seedlings-1", "prize-7"))
  marking = css(".board, .keys button")
  expect not tab.bounding_boxes(marking).all(box => screen.holds(box))
  tab.scroll_by(css("html"), 0.0, 50.0)
  expect tab.bounding_boxes(marking).all(box => screen.holds(box))
}

test "a notice that's on show covers neither a hint nor a try's words" {
  set_time_limit(2m)
  screen = each(phones)
  tab = open_on(screen, "prize-7&marks=1")
  for (key, words) in [("t", try_words), ("h", hint_words)] {
    tab.press(key)
    expect tab.is_visible(css(".toast")) and shows_bed_with(tab, screen, words)
  }
}

test "a phone's keys keep their size, and upright they fit one screen with a full-size bed" {
  set_time_limit(3m)
  screen = each(phones)
  tab = open_on(screen, "prize-7")
  for level in Level.all {
    tab.visit("/?bed={level.name}-1")
    (bed, keys) = (tab.bounding_box(css(".board")), tab.bounding_boxes(css(".keys button")))
    card = F64(min(screen.width - 16, 560))
    expect keys.all(
      key => key.height >= 44.0 and key.width >= (card - 89.0) / F64(level.widest) - 5.0
    )
    if screen.width > screen.height { continue }
    expect bed.width == if level == :seedlings and screen.width == 360 { 304.0 } else { card }
    expect keys.all(key => key.y + key.height - bed.y <= F64(screen.height))
  }
}
