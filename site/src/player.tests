// What a player does and sees, for the page tests to share.
import test_tabs { BrowserTab, css }
import ./picture/layout { Layout, Point }
import ./rules/grid { spots }

pub fn hole(name: Str) -> Text { css(".hole[aria-label^='{name},']") }

// The button over a lane's crate, as in `crate("row 5")`.
pub fn crate(lane: Str) -> Text { css(".crate[aria-label^='Crate of {lane}.']") }

// What a screen reader says of a hole.
pub fn says(tab: BrowserTab, name: Str) -> Text { tab.name_of(hole(name)) }

// Just the marks of that, such as "from 2 to 3".
pub fn marks_on(tab: BrowserTab, name: Str) -> Text {
  Text(says(tab, name).cut('.').0.split_text(", ").list()[1])
}

// The marks of several holes, such as "A1 B1".
pub fn marks_of(tab: BrowserTab, names: Str) -> List<Text> {
  names.words().list().map(name => marks_on(tab, name))
}

// Takes steps such as "B1, At most 3, l, 2". One with a capital is clicked, and any other is a key.
pub fn play(tab: BrowserTab, steps: Str) {
  for step in steps.split_text(", ") {
    match step.bytes {
      ['A'..='F', '1'..='6'] => tab.click(hole(step))
      ['A'..='Z', ..] => tab.click(step)
      else => tab.press(step)
    }
  }
}

// Types rows of sizes, such as "12 2.", where a dot leaves a hole alone.
pub fn fill(tab: BrowserTab, text: Str) {
  rows = text.words().list()
  for spot in spots(rows.size) {
    digit = rows[spot.row][spot.column..spot.column + 1]
    if digit == "." { continue }
    tab.click(hole(spot.name()))
    tab.press(digit)
  }
}

// The first bed's picture. Its answer is 321 132 213.
pub const seedlings = Layout { side: 3, widest: 3, load: 2 }

// The canvas's color at a point that's given in the picture's units.
pub fn paint_at(
  tab: BrowserTab,
  at: Point,
  layout: Layout = seedlings,
  canvas: Str = ".board canvas",
) -> (Int, Int, Int) {
  scale = tab.bounding_box(css(canvas)).width / layout.extent()
  color = tab.color_at(css(canvas), at.x * scale, at.y * scale)
  (color.r, color.g, color.b)
}

pub const first_answer = "321 132 213"

pub fn status(tab: BrowserTab) -> Text { tab.texts(css(".standing [role=status] > *")).join(": ") }

// What the keypad says of each lane's potatoes.
pub fn fates(tab: BrowserTab) -> List<Text> {
  tab.texts(css(".loads > p")).map(lane => lane.replace(" :", ":").replace(" .", "."))
}

pub fn facts(tab: BrowserTab) -> Text { tab.texts(css(".facts")).join("") }

// The bins whose labels are read out as "met", "broken" or "open", as in "A1 D1".
pub fn labels(tab: BrowserTab, standing: Str) -> Text {
  selector = ".board button[aria-label$='The label is {standing}.']"
  names = List.filled_by(tab.count(css(selector)), i => {
    tab.name_of(css(".board button:nth-child({i + 1} of {selector})"))
  })

  names.map(name => Text(name.cut(',').0.cut('.').0)).join(" ")
}

// Where the tried lane's potatoes ended, in words. It's empty if no try is on show.
pub fn endings(tab: BrowserTab) -> Text { tab.texts(css(".report [role=status]")).join("") }
