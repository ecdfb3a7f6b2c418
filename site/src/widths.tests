// The layout in windows of every width, with a mouse. phone.tests has the touch screens.
import test_tabs { BrowserTab, css, open_tab }
import ./player { facts, fill, open_slowly, play }
import ./rules/level { Level }

with test_tabs

test "with a mouse, the largest bed and its marking keys fit a window of 360 by 740" {
  tab = open_tab("/?bed=prize-1")
  tab.resize(360, 740)
  expect not tab.overflows_horizontally(css("html"))
  last_key = tab.bounding_box("At most 5")
  expect last_key.y + last_key.height <= 740.0
    and tab.bounding_boxes(css(".hole")).all(box => box.width >= 36.0)
}

test "with a mouse, each level's bed and marking keys fit 360 by 740, even below the introduction" {
  set_time_limit(2m)
  tab = open_tab("/?bed={each(Level.all).name}-1")
  tab.resize(360, 740)
  expect tab.bounding_box(css(".board")).y >= 0.0
  expect tab.bounding_boxes(css(".keys button")).all(key => key.y + key.height <= 740.0)
}

// The layout changes at 880 pixels.
test "at any width, nothing runs out of the window, the levels or a dialog" {
  set_time_limit(2m)
  tab = open_slowly("/?bed=prize-100", frame_rate: 1)
  opener = each("Sound", "Bed 100", "How to play")
  tab.click(opener)
  for width in [280, 320, 360, 412, 600, 880, 881, 1280] {
    tab.resize(width, 640)
    expect not tab.overflows_horizontally(css("html"))
    expect not tab.overflows_horizontally(css(if opener == "Sound" { ".levels" } else { "dialog" }))
  }
}

// How far each of the keypad's buttons, and the card below it, is from the top of the bed.
fn key_places(tab: BrowserTab) -> List<Text> {
  top = tab.bounding_box(css(".board")).y
  tab.bounding_boxes(css(".keypad button, .standing")).map(key => (key.y - top).to_fixed(1))
}

// The most that's ever said is of a wrong run that puts eight potatoes in one labelled bin.
test "no key moves as the words change, at any width" {
  set_time_limit(3m)
  tab = open_slowly("/?bed=wonky-14", frame_rate: 1)
  widths = [280, 320, 353, 360, 412, 881, 1280]
  var blank = List<List<Text>>()
  for width in widths {
    tab.resize(width, 740)
    blank.push(key_places(tab))
  }

  fill(tab, "61234 12345 23456 34561 45612")
  for steps in ["A1, c", "r, r", "Start over, E5", "down, c", "Check labels"] {
    play(tab, steps)
    expect steps != "r, r" or facts(tab).split_text(" a ").list().size == 10
    for i, width in widths {
      tab.resize(width, 740)
      expect key_places(tab) == blank[i] and not tab.overflows_horizontally(css("html"))
    }
  }
}

test "a wait moves no key, even in a narrow window" {
  set_time_limit(2m)
  tab = open_tab("/?bed=prize-1")
  tab.resize(each(280, 1280), 800)
  keys = tab.bounding_boxes(css(".keypad button"))
  tab.press("l")
  expect tab.bounding_boxes(css(".keypad button")) == keys
  expect not tab.overflows_horizontally(css("html"))
}
