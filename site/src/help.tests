import test_tabs { css, open_tab, role, wait }
import ./picture/layout { Layout }
import ./pixels { blue_tag, green_tag, paint_at }
import ./player { open_slowly, says }
import ./rules/outlook { Fate }
import ./rules/samples { spot }

with test_tabs

test "the guide's example runs by itself" {
  tab = open_slowly("/")
  tab.click("How to play")
  small = Layout { side: 2, widest: 3, load: 2 }
  tag_edge = small.tag(:under(spot("B1"))).plus(-6.0, -10.5)
  expect paint_at(tab, tag_edge, layout: small, canvas: ".guide canvas") == blue_tag
  wait(8s)
  expect paint_at(tab, tag_edge, layout: small, canvas: ".guide canvas") == green_tag
}

test "keys don't mark the bed while the guide covers it" {
  tab = open_tab("/")
  tab.click("How to play")
  expect tab.is_visible(role(:dialog))
  tab.press("2")
  tab.press("escape")
  expect not tab.is_visible(role(:dialog)) and says(tab, "A1").starts_with("A1, unknown")
}

test "the guide explains each word that the keypad uses, and lists the keys for a try" {
  tab = open_slowly("/", frame_rate: 1)
  tab.click("How to play")
  expect tab.texts(css(".following b")) == Fate.all.map(it => Text(it.title)) + ["met", "broken"]
  expect tab.has_text(css(".guide .shortcuts"), "Try row")
    and tab.has_text(css(".guide .shortcuts"), "Try column")
}

test "the guide explains Copy link" {
  tab = open_slowly("/", frame_rate: 1)
  tab.click("How to play")
  expect tab.has_text(css(".guide .sending"), "Copy link copies a link to this bed")
}
