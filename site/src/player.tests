// What a player does and sees, for the page tests to share.
import test_tabs { BrowserTab, css, open_blank_tab, open_tab }
import ./rules/grid { spots }

pub const first_answer = "321 132 213"

// A1 is a 3 over limits of 2 and 3, B1 has limits that meet at 2, and C1 is at most 3.
pub const sample_link = "/?bed=earlies-3&marks=323022003" + "000".repeat(13)

pub const unread_warning = "That link's marks couldn't be read."

const save_key = "harvester-belt"

// A wait has to play every frame, so a test with an animation in it asks for few.
pub fn open_slowly(address: Str, frame_rate: Int = 5) -> BrowserTab {
  tab = open_tab(address)
  tab.set_frame_rate(frame_rate)
  tab
}

// The first bed, with these rows typed in.
pub fn filled(rows: Str) -> BrowserTab {
  tab = open_slowly("/")
  fill(tab, rows)
  tab
}

pub fn open_with_save(save: Str) -> BrowserTab {
  tab = open_blank_tab()
  tab.store(:local, save_key, save)
  tab.visit("/")
  tab
}

pub fn save_in(tab: BrowserTab) -> Text? { tab.stored(:local, save_key) }

// Saves as another tab would, before this one has had word of it.
pub fn save_unheard(tab: BrowserTab, save: Str?) {
  tab.store(:local, save_key, save, is_heard: false)
}

pub fn hole(name: Str) -> Text { css(".hole[aria-label^='{name},']") }

// The button over a lane's crate, as in `crate("row 5")`.
pub fn crate(lane: Str) -> Text { css(".crate[aria-label^='Crate of {lane}.']") }

// What a screen reader says of a hole.
pub fn says(tab: BrowserTab, name: Str) -> Text { tab.name_of(hole(name)) }

// Just the marks of that, such as "from 2 to 3" or "size 2, repeated".
pub fn marks_on(tab: BrowserTab, name: Str) -> Text {
  Text(says(tab, name).cut('.').0["{name}, ".size..])
}

// The marks of several holes, such as "A1 B1".
pub fn marks_of(tab: BrowserTab, names: Str) -> List<Text> {
  names.words().list().map(name => marks_on(tab, name))
}

// Takes steps such as "B1, At most 3, l, 2". One with a capital is clicked, and any other is a key.
pub fn play(tab: BrowserTab, steps: Str) {
  for step in steps.split_text(", ") {
    match step.bytes {
      ['A'..='F', '1'..='6'] => tab.click(hole(step))
      ['A'..='Z', ..] => tab.click(step)
      else => tab.press(step)
    }
  }
}

// Types rows of sizes, such as "12 2.", where a dot leaves a hole alone.
pub fn fill(tab: BrowserTab, text: Str) {
  rows = text.words().list()
  for spot in spots(rows.size) {
    digit = rows[spot.row][spot.column..spot.column + 1]
    if digit == "." { continue }
    tab.click(hole(spot.name()))
    tab.press(digit)
  }
}

pub fn status(tab: BrowserTab) -> Text { tab.texts(css(".standing [role=status] > *")).join(": ") }

// What the keypad says of each lane's potatoes.
pub fn fates(tab: BrowserTab) -> List<Text> {
  tab.texts(css(".loads > p")).map(lane => lane.replace(" :", ":").replace(" .", "."))
}

pub fn facts(tab: BrowserTab) -> Text { tab.texts(css(".facts")).join("") }

// The bins whose labels are read out as "met", "broken" or "open", as in "A1 D1".
pub fn labels(tab: BrowserTab, standing: Str) -> Text {
  selector = ".board button[aria-label$='The label is {standing}.']"
  names = List.filled_by(tab.count(css(selector)), i => {
    tab.name_of(css(".board button:nth-child({i + 1} of {selector})"))
  })

  names.map(name => Text(name.cut(',').0.cut('.').0)).join(" ")
}

// Where the tried lane's potatoes ended, in words. It's empty if no try is on show.
pub fn endings(tab: BrowserTab) -> Text { tab.texts(css(".report [role=status]")).join("") }
