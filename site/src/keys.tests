import test_tabs { BrowserTab, css, open_tab, wait }
import ./player { fill, first_answer, hole, marks_on, play }
import ./rules/samples { spot }
import ./rules/sheet { Sheet }
import ./words

with test_tabs

test "a pause after L still notes a limit, and only for the next digit" {
  tab = open_tab("/?bed=earlies-3")
  play(tab, "At most 3, l")
  wait(1m)
  tab.press("2")
  expect marks_on(tab, "A1") == "from 2 to 3"
  tab.press("2")
  expect marks_on(tab, "A1") == "size 2"
}

test "the last letter counts, and Escape, an arrow or a click takes it back" {
  set_time_limit(2m)
  (steps, a1, b1) = each(
    ("l, m, m, 9, 2", "at most 2", "unknown"),
    ("l, escape, 2", "size 2", "unknown"),
    ("l, B1, 2", "unknown", "size 2"),
    ("l, right, 2", "unknown", "size 2"),
  )
  tab = open_tab("/?bed=earlies-3")
  play(tab, steps)
  expect (marks_on(tab, "A1"), marks_on(tab, "B1")) == (a1, b1)
}

// The bed's sizes go up to 4, so 0 and 5 aren't among them.
type Digit = Int where 0 <= it <= 5
type Stroke = l | m | escape | digit(Digit)
type Seconds = Int where 0 <= it <= 3600
type Typing = List<(Stroke, Seconds)> where it.size <= 24

test "however slowly keys are typed, a size notes the limit of the letter before it" (
  typing: Typing,
) {
  set_time_limit(2m)
  tab = open_tab("/?bed=earlies-3")
  var model = Sheet.blank(4, 4), letter = ""
  for (stroke, pause) in typing {
    key = match stroke {
      :l => "l"
      :m => "m"
      :escape => "escape"
      :digit(digit) => "{digit}"
    }

    tab.press(key)
    wait(1s * pause)
    match stroke {
      :l | :m | :escape => letter = key
      :digit(size) if 1 <= size <= 4 => {
        model.toggle(spot("A1"), match letter {
          "l" => :at_least(size)
          "m" => :at_most(size)
          else => :exactly(size)
        })

        letter = ""
      }
      :digit(_) => {}
    }

    expect marks_on(tab, "A1") == words.limits(model.at(spot("A1")), 4)
  }
}

fn interrupt(tab: BrowserTab, what: Str) {
  match what {
    "reload" => tab.reload()
    "another window" => {
      tab.hide()
      tab.show()
      tab.fire_event(hole("A1"), "focus")
    }
    "the focus on B1" => tab.focus(hole("B1"))
    "a mark in another tab" => play(open_tab("/?bed=earlies-3"), "D4, 1")
    "a mark on another bed" => play(open_tab("/?bed=earlies-4"), "1")
    else => play(tab, what)
  }

  wait(100ms)
}

// Presses M on A1, where there's a step to undo and one to redo. Then, after the interruption, it
// presses 2, and gives the marks of whichever hole is selected.
fn marks_after(interruption: Str) -> Text {
  tab = open_tab("/?bed=earlies-3")
  play(tab, "D1, 1, 2, Undo, A1, m")
  interrupt(tab, interruption)
  tab.press("2")
  marks_on(tab, tab.texts(css(".keypad h2"))[0].cut(' ').1 else "")
}

test "a letter goes on waiting through whatever leaves the hole and the marks alone" {
  set_time_limit(2m)
  interruption = each("m", "5", "x", "r", "tab", "Sound", "another window", "a mark on another bed")
  expect marks_after(interruption) == "at most 2"
}

test "a letter stops waiting once the player turns to something else" {
  set_time_limit(2m)
  interruption = each(
    "escape",
    "up",
    "down",
    "A1",
    "the focus on B1",
    "Size 3",
    "At least 2, Erase",
    "Undo",
    "ctrl+shift+z",
    "Start over",
    "a mark in another tab",
    "h",
    "Hint",
    "How to play, escape",
    "Bed 3, Close",
    "Maincrop",
    "reload",
  )
  expect marks_after(interruption) == "size 2"
}

test "a letter stops waiting when a run starts or is skipped" {
  tab = open_tab("/")
  tab.set_frame_rate(1)
  fill(tab, first_answer)
  play(tab, each("m, r", "m, Run the belt", "r, m, Skip to the end"))
  tab.press("2")
  expect marks_on(tab, "C3") == "size 2"
}
