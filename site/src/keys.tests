import random
import test_tabs { BrowserTab, css, open_tab, wait }
import unicode
import ./player { endings, fill, first_answer, hole, marks_on, open_slowly, play, save_in, says }
import ./rules/samples { spot }
import ./rules/sheet { Sheet }
import ./words

with test_tabs

// What the keypad tells a screen reader of the wait, and the rows of keys that it lights.
fn prompt(tab: BrowserTab) -> List<Text> {
  tab.texts(css(".keypad header [role=status], .keys.waiting > :first-child"))
    .filter(it => it != "")
}

fn prompt_for(letter: Str) -> List<Text> {
  match letter {
    "l" => ["At least… type a size", "At least"]
    "m" => ["At most… type a size", "At most"]
    else => []
  }
}

test "a pause after L still notes a limit, and only for the next digit" {
  tab = open_tab("/?bed=earlies-3")
  play(tab, "At most 3, l")
  wait(1m)
  expect prompt(tab) == prompt_for("l")
  tab.press("2")
  expect marks_on(tab, "A1") == "from 2 to 3" and prompt(tab).is_empty()
  tab.press("2")
  expect marks_on(tab, "A1") == "size 2"
}

test "the last letter counts, and Escape, an arrow or a click takes it back" {
  set_time_limit(2m)
  (steps, a1, b1) = each(
    ("l, m, m, 9, 2", "at most 2", "unknown"),
    ("l, escape, 2", "size 2", "unknown"),
    ("l, B1, 2", "unknown", "size 2"),
    ("l, right, 2", "unknown", "size 2"),
  )
  tab = open_tab("/?bed=earlies-3")
  play(tab, steps)
  expect (marks_on(tab, "A1"), marks_on(tab, "B1")) == (a1, b1)
}

// Opening a page is slow, so this draws one long session. The bed has no size 0 or 5.
test "however slowly keys are typed, a size notes the limit of the letter before it" {
  set_time_limit(2m)
  tab = open_tab("/?bed=earlies-3")
  keys: List<Text> = ["l", "l", "m", "m", "escape", "0", "1", "2", "3", "4", "5"]
  pauses = [0s, 1s, 2s, 1m, 1h]
  var rng = random.new(1), model = Sheet.blank(4, 4), letter = ""
  for _ in 0..300 {
    key = keys[rng.below(keys.size)]
    tab.press(key)
    wait(pauses[rng.below(pauses.size)])
    match key.to_int() {
      none => letter = key
      some(size) if 1 <= size <= 4 => {
        model.toggle(spot("A1"), match letter {
          "l" => :at_least(size)
          "m" => :at_most(size)
          else => :exactly(size)
        })

        letter = ""
      }
      some(_) => {}
    }

    expect marks_on(tab, "A1") == words.limits(model.at(spot("A1")), 4)
    expect prompt(tab) == prompt_for(letter)
  }
}

fn interrupt(tab: BrowserTab, what: Str) {
  match what {
    "reload" => tab.reload()
    "another window" => {
      tab.hide()
      tab.show()
      tab.fire_event(hole("A1"), "focus")
    }
    "the focus on B1" => tab.focus(hole("B1"))
    "a mark in another tab" => play(open_tab("/?bed=earlies-3"), "D4, 1")
    "a mark on another bed" => play(open_tab("/?bed=earlies-4"), "1")
    else => play(tab, what)
  }

  wait(100ms)
}

// Presses M on A1, where there's a step to undo and one to redo. Then, after the interruption, it
// presses 2, and gives the marks of whichever hole is picked.
fn marks_after(interruption: Str) -> Text {
  tab = open_tab("/?bed=earlies-3")
  play(tab, "D1, 1, 2, Undo, A1, m")
  interrupt(tab, interruption)
  tab.press("2")
  marks_on(tab, tab.texts(css(".keypad h2"))[0].cut(' ').1 else "")
}

test "a letter goes on waiting through whatever leaves the hole and the marks alone" {
  set_time_limit(2m)
  interruption = each(
    "m",
    "5",
    "x",
    "r",
    "tab",
    "Sound",
    "Check labels",
    "another window",
    "a mark on another bed",
  )
  expect marks_after(interruption) == "at most 2"
}

test "a letter stops waiting once the player turns to something else" {
  set_time_limit(2m)
  interruption = each(
    "escape",
    "up",
    "down",
    "A1",
    "the focus on B1",
    "Size 3",
    "At least 2, Erase",
    "Undo",
    "ctrl+shift+z",
    "Start over",
    "a mark in another tab",
    "t",
    "Try column",
    "h",
    "Hint",
    "How to play, escape",
    "Bed 3, Close",
    "Maincrop",
    "reload",
  )

  // Redo puts a 2 back on D1, in the same row.
  is_repeated = interruption == "ctrl+shift+z"
  expect marks_after(interruption) == if is_repeated { "size 2, repeated" } else { "size 2" }
}

test "a letter stops waiting when a run starts or is skipped" {
  set_time_limit(2m)
  tab = open_slowly("/", frame_rate: 1)
  fill(tab, first_answer)
  play(tab, each("m, r", "m, Run the belt", "r, m, Skip to the end"))
  tab.press("2")
  expect marks_on(tab, "C3") == "size 2, repeated"
}

test "a wait is neither saved nor a step to undo" {
  tab = open_tab("/?bed=earlies-3")
  saved = save_in(tab)
  tab.press("l")
  expect tab.is_disabled("Undo") and save_in(tab) == saved
  play(tab, "2, Undo")
  expect marks_on(tab, "A1") == "unknown" and tab.is_disabled("Undo") and prompt(tab).is_empty()
}

test "L, M and H work with Shift held, and Ctrl+C is left to the browser" {
  tab = open_tab("/?bed=earlies-3")
  play(tab, "shift+l, 2")
  expect marks_on(tab, "A1") == "at least 2"
  play(tab, "shift+m, 3")
  expect marks_on(tab, "A1") == "from 2 to 3"
  play(tab, "shift+h, ctrl+c")
  expect tab.is_visible("Mark it") and endings(tab) == ""
}

// What each layout types on the keys where a US keyboard has its letters, and which of those stand
// for L, M, H, T, C and R.
table Keyboard | typed: Str                   | letters: Str {
  us           | "qwertyuiopasdfghjklzxcvbnm" | "lmhtcr"
  french       | "azertyuiopqsdfghjklwxcvbn," | "lmhtcr"
  bepo         | "bépoè^vdljauie,ctsràyx.k'q" | "lmhtcr"
  dvorak       | "',.pyfgcrlaoeuidhtn;qjkxbm" | "lmhtcr"
  turkish      | "fgğıodrnhpuieaütkmljövcçzs" | "lmhtcr"
  russian      | "йцукенгшщзфывапролдячсмить" | "дьреск"
  greek        | ";ςερτυθιοπασδφγηξκλζχψωβνμ" | "λμητψρ"
  georgian     | "ქწერტყუიოპასდფგჰჯკლზხცვბნმ" | "ლმჰტცრ"
  thai         | "ๆไำพะัีรนยฟหกดเ้่าสผปแอิืท"       | "สท้ะแพ"
}

const letter_actions: List<Action> = [
  :limit(:at_least), :limit(:at_most), :hint, :try_lane(:row), :try_lane(:column), :run,
]

fn heard(event: KeyEvent) -> Action? {
  var fresh = shortcuts.Listener()
  fresh.press(with_plain_letter(event), tool_commands + other_commands)
}

test "on any layout, in either case, a letter does its own job and no other key does one" {
  keyboard = each(Keyboard.all)
  (shift, is_capital) = (each(false, true), each(false, true))
  places = Keyboard.us.typed.upper_ascii()
  for i, typed in keyboard.typed.chars.list() {
    key = if is_capital { unicode.upper("{typed}") } else { "{typed}" }
    event = KeyEvent { key, code: "Key{places[i..i + 1]}", shift }
    expect heard(event) == keyboard.letters.chars.list().find(typed).map(at => letter_actions[at])

    // With any of these held, the key is the browser's, or else Undo or Redo.
    expect heard(KeyEvent { ..event, alt: true }) is none
    for held in [KeyEvent { ..event, ctrl: true }, KeyEvent { ..event, meta: true }] {
      expect heard(held) is none or heard(held) == if shift { Action.redo } else { Action.undo }
    }
  }
}

test "a key that types no letter goes by what it types, wherever it is" {
  key = each("", "Dead", "Process", "Unidentified", "/", "µ", "٣", "ArrowUp", "Backspace")
  expect heard(KeyEvent { key, code: "KeyM", shift: true }) is none
}

test "the keyboard moves within the bed, and marks it" {
  tab = open_tab("/")
  for key in ["up", "right", "right", "right", "l", "2"] { tab.press(key) }
  expect says(tab, "C1") == "C1, at least 2." and tab.is_focused(hole("C1"))
  for key in ["down", "left", "left", "m", "2"] { tab.press(key) }
  expect says(tab, "A2") == "A2, at most 2."
  for key in ["3", "4", "0"] { tab.press(key) }
  expect says(tab, "A2") == "A2, size 3."
  tab.press("backspace")
  expect says(tab, "A2") == "A2, unknown."
}

test "holding a number down marks the hole once" {
  tab = open_tab("/")
  tab.click(hole("C1"))
  tab.key_down("2")
  tab.key_repeat("2")
  tab.key_up("2")
  expect says(tab, "C1") == "C1, size 2."
}
