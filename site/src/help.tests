import test_tabs { BrowserTab, css, open_tab, role, wait }
import ./picture/layout { Layout }
import ./pixels { blue_tag, green_tag, paint_at }
import ./player { facts, fill, open_slowly, play, says }
import ./rules/level { Level }
import ./rules/outlook { Fate }
import ./rules/samples { spot }

with test_tabs

test "the guide's example runs by itself" {
  tab = open_slowly("/")
  tab.click("How to play")
  small = Layout { side: 2, widest: 3, load: 2 }
  tag_edge = small.tag(:under(spot("B1"))).plus(-6.0, -10.5)
  expect paint_at(tab, tag_edge, layout: small, canvas: ".guide canvas") == blue_tag
  wait(8s)
  expect paint_at(tab, tag_edge, layout: small, canvas: ".guide canvas") == green_tag
}

test "keys don't mark the bed while the guide covers it" {
  tab = open_tab("/")
  tab.click("How to play")
  expect tab.is_visible(role(:dialog))
  tab.press("2")
  tab.press("escape")
  expect not tab.is_visible(role(:dialog)) and says(tab, "A1").starts_with("A1, unknown")
}

test "the largest bed and its keypad fit a small phone" {
  tab = open_tab("/?bed=prize-1")
  tab.resize(360, 740)
  expect not tab.overflows_horizontally(css("html"))
  last_key = tab.bounding_box("At most 5")
  expect last_key.y + last_key.height <= 740.0
    and tab.bounding_boxes(css(".hole")).all(box => box.width >= 36.0)
}

test "the levels fit a phone that's 320 pixels wide" {
  tab = open_tab("/?bed=prize-1")
  tab.resize(320, 640)
  expect not tab.overflows_horizontally(css("html"))
}

// The layout changes at 880 pixels.
test "at any width, nothing runs out of the window, the levels or a dialog" {
  set_time_limit(2m)
  tab = open_slowly("/?bed=prize-100", frame_rate: 1)
  opener = each("Sound", "Bed 100", "How to play")
  tab.click(opener)
  for width in [280, 320, 360, 412, 600, 880, 881, 1280] {
    tab.resize(width, 640)
    expect not tab.overflows_horizontally(css("html"))
    expect not tab.overflows_horizontally(css(if opener == "Sound" { ".levels" } else { "dialog" }))
  }
}

test "the guide explains each word that the keypad uses, and lists the keys for a try" {
  tab = open_slowly("/", frame_rate: 1)
  tab.click("How to play")
  expect tab.texts(css(".following b")) == Fate.all.map(it => Text(it.title)) + ["met", "broken"]
  expect tab.has_text(css(".guide .shortcuts"), "Try row")
    and tab.has_text(css(".guide .shortcuts"), "Try column")
}

test "the guide explains Copy link" {
  tab = open_slowly("/", frame_rate: 1)
  tab.click("How to play")
  expect tab.has_text(css(".guide .sending"), "Copy link copies a link to this bed")
}

test "every level's bed and marking keys fit a small phone, even below the introduction" {
  set_time_limit(2m)
  tab = open_tab("/?bed={each(Level.all).name}-1")
  tab.resize(360, 740)
  expect tab.bounding_box(css(".board")).y >= 0.0
  expect tab.bounding_boxes(css(".keys button")).all(key => key.y + key.height <= 740.0)
}

// How far each of the keypad's buttons, and the card below it, is from the top of the bed.
fn key_places(tab: BrowserTab) -> List<Text> {
  top = tab.bounding_box(css(".board")).y
  tab.bounding_boxes(css(".keypad button, .standing")).map(key => (key.y - top).to_fixed(1))
}

// The most that's ever said is of a wrong run that puts eight potatoes in one labelled bin.
test "no key moves as the words change, at any width" {
  set_time_limit(3m)
  tab = open_slowly("/?bed=wonky-14", frame_rate: 1)
  widths = [280, 320, 353, 360, 412, 881, 1280]
  var blank = List<List<Text>>()
  for width in widths {
    tab.resize(width, 740)
    blank.push(key_places(tab))
  }

  fill(tab, "61234 12345 23456 34561 45612")
  for steps in ["A1, c", "r, r", "Start over, E5", "down, c", "Check labels"] {
    play(tab, steps)
    expect steps != "r, r" or facts(tab).split_text(" a ").list().size == 10
    for i, width in widths {
      tab.resize(width, 740)
      expect key_places(tab) == blank[i] and not tab.overflows_horizontally(css("html"))
    }
  }
}
