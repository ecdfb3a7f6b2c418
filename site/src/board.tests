import test_tabs { BrowserTab, css, open_tab }
import ./picture/layout { Point }
import ./pixels { paint_at }
import ./player { crate, facts, fates, hole, marks_on, play, save_in, says }
import ./rules/grid { spots }
import ./rules/level { BedId }
import ./rules/setter

with test_tabs

test "a hint that's asked for by key takes the focus to its hole" {
  tab = open_tab("/")
  tab.click(hole("C3"))
  tab.press("h")
  expect tab.is_visible("Hole A1") and tab.is_focused(hole("A1"))
}

fn take_step(tab: BrowserTab, step: Str) {
  match step {
    "back" => tab.back()
    "focus" => tab.focus(hole("C1"))
    "hint button" => tab.click("Hint")
    else => tab.press(step)
  }
}

test "whatever moves the pick or the focus, a hole that has the focus is the picked one" {
  set_time_limit(2m)
  tab = open_tab("/")
  tab.click("Earlies")
  tab.click(hole("B2"))
  for step in each("back|down", "h|right|h|left", "focus|h", "hint button|down|h").split('|') {
    take_step(tab, step)
    expect tab.count(css(".hole:focus:not([aria-current])")) == 0
    expect tab.count(css(".hole:focus")) == Int(step != "hint button")
  }
}

fn heading(tab: BrowserTab) -> Text { tab.texts(css(".keypad h2")).join("") }

// On wonky-12, just row 5's crate and column C's have labels.
test "the arrows lead on to a labelled crate, and only back from it" {
  set_time_limit(2m)
  tab = open_tab("/?bed=wonky-12")
  expect tab.count(css(".crate")) == 2
  for (steps, picked) in [
    ("E4, right", "Hole E4"),
    ("E5, down", "Hole E5"),
    ("right", "Row 5 crate"),
    ("up, down, right", "Row 5 crate"),
    ("left", "Hole E5"),
    ("C5, down", "Column C crate"),
    ("left, right, down", "Column C crate"),
    ("up", "Hole C5"),
  ] {
    play(tab, steps)
    expect heading(tab) == picked and tab.is_focused(css(".board [aria-current]"))
  }
}

test "the keypad follows the potatoes to a crate" {
  set_time_limit(2m)
  tab = open_tab("/?bed=wonky-12")
  play(tab, "A5, 5, E5, right")
  expect fates(tab) == ["Row 5: 1 gone. 3 gone. 5 gone. 6 may arrive."]
  expect facts(tab) == "×1 It caught 1 potato. Open: it holds from 0 to 1."
  play(tab, "left, m, 5, left, m, 5, left, m, 5, left, m, 5")
  tab.click(crate("row 5"))
  expect fates(tab) == ["Row 5: 1 gone. 3 gone. 5 gone. 6 lands."]
  expect tab.name_of(crate("row 5")) == "Crate of row 5. It caught 1 potato. The label is met."
  play(tab, "B5, 6, E5, right")
  expect facts(tab) == "×1 It caught 1 potato. Broken: it holds just 0."
  expect tab.has_text(css(".board [role=status]"), "the crate of row 5")
  play(tab, "Check labels")
  expect tab.name_of(crate("row 5")) == "Crate of row 5. It caught 1 potato."
}

test "a crate can't be marked, and L and M don't wait there" {
  tab = open_tab("/?bed=wonky-12")
  play(tab, "E5, 2, m")
  saved = save_in(tab)
  tab.click(crate("row 5"))
  expect tab.count(css(".keys button:enabled, .keys [aria-pressed=true]")) == 0
  expect tab.is_disabled("Erase")
  for key in ["3", "backspace", "l", "m"] {
    tab.press(key)
    expect tab.count(css(".keys.waiting")) == 0 and save_in(tab) == saved
  }

  play(tab, "ctrl+z")
  expect marks_on(tab, "E5") == "unknown" and tab.is_disabled("Undo")
}

test "a hint or another bed takes the pick and the focus off a crate" {
  tab = open_tab("/?bed=wonky-12")
  play(tab, "E5, right, h")
  expect heading(tab).starts_with("Hole") and tab.is_focused(css(".hole[aria-current]"))
  play(tab, "E5, right, Seedlings")
  expect heading(tab) == "Hole A1" and tab.count(css(".crate")) == 0
}

test "a picked crate is lit, with all of its lane and no other" {
  layout = Layout.of(setter.set(BedId { level: :wonky, number: 12 }).puzzle)
  tab = open_tab("/?bed=wonky-12")
  tab.click(crate("column C"))
  bins = spots(5).map(it => Bin.under(it)) + [Bin.beyond(:row(4)), Bin.beyond(:column(2))]
  lit = bins.filter(
    it => paint_at(
      tab,
      Point { x: layout.area(it).x + 12.0, y: layout.area(it).y + 19.0 },
      layout: layout,
    ).0 > 165
  )
  expect lit.map(bin_key) == ["C1", "C2", "C3", "C4", "C5", "column-2"]
}

test "each hole and each lane is read out" {
  tab = open_tab("/")
  expect says(tab, "A1") == "A1, unknown. Its bin caught a total size of 7. The label is open."
  expect says(tab, "C1") == "C1, unknown."
  expect says(tab, "C3") == "C3, unknown. Its bin caught 1 potato. The label is open."
  expect tab.name_of(css("canvas"))
    == "Row 1 carries 1 and 2. Row 2 carries 2 and 3. Row 3 carries 1 and 2."
      + " Column A carries 1 and 3. Column B carries 1 and 3. Column C carries 2 and 3."
}
