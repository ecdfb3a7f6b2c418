import test_tabs { css, open_tab, role, wait }
import ./picture/layout { Layout }
import ./player { paint_at, says }
import ./rules/samples { spot }

with test_tabs

test "the guide's example runs by itself" {
  tab = open_tab("/")
  tab.set_frame_rate(5)
  tab.click("How to play")
  small = Layout { side: 2, widest: 3, load: 2 }
  tag_edge = small.tag(:under(spot("B1"))).plus(-6.0, -10.5)
  expect paint_at(tab, tag_edge, layout: small, canvas: ".guide canvas") == (0x24, 0x50, 0x8c)
  wait(8s)
  expect paint_at(tab, tag_edge, layout: small, canvas: ".guide canvas") == (0x23, 0x75, 0x3c)
}

test "keys don't mark the bed while the guide covers it" {
  tab = open_tab("/")
  tab.click("How to play")
  expect tab.is_visible(role(:dialog))
  tab.press("2")
  tab.press("escape")
  expect not tab.is_visible(role(:dialog)) and says(tab, "A1").starts_with("A1, unknown")
}

test "the largest bed and its keypad fit a small phone" {
  tab = open_tab("/?bed=prize-1")
  tab.resize(360, 740)
  expect not tab.overflows_horizontally(css("html"))
  last_key = tab.bounding_box("At most 5")
  expect last_key.y + last_key.height <= 740.0
    and tab.bounding_boxes(css(".hole")).all(box => box.width >= 36.0)
}

test "the levels fit a phone that's 320 pixels wide" {
  tab = open_tab("/?bed=prize-1")
  tab.resize(320, 640)
  expect not tab.overflows_horizontally(css("html"))
}

// The layout changes at 880 pixels.
test "at any width, nothing runs out of the window, the levels or a dialog" {
  set_time_limit(2m)
  tab = open_tab("/?bed=prize-100")
  tab.set_frame_rate(1)
  opener = each("Sound", "Bed 100", "How to play")
  tab.click(opener)
  for width in [280, 320, 360, 412, 600, 880, 881, 1280] {
    tab.resize(width, 640)
    expect not tab.overflows_horizontally(css("html"))
    expect not tab.overflows_horizontally(css(if opener == "Sound" { ".levels" } else { "dialog" }))
  }
}
