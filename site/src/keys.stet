// The keyboard's shortcuts.
import unicode
import widgets/shortcuts { Command }
import ./board
import ./game { Bound, Way }
import ./playback
import ./rules/bed { Gauge }
import ./rules/sheet { Limits }
import ./work

pub type Action =
  | digit(Gauge)
  | limit(Bound)
  | cancel
  | erase
  | move(down: Int, right: Int)
  | undo
  | redo
  | run
  | hint
  | try_lane(Way)

// These are the ones that the guide lists.
pub const tool_commands: List<Command<Action>> = [
  Command { id: :erase, label: "Erase", keys: "backspace" },
  Command { id: :hint, label: "Get a hint, or follow it", keys: "h" },
  Command { id: :try_lane(:row), label: "Try row", keys: "t" },
  Command { id: :try_lane(:column), label: "Try column", keys: "c" },
  Command { id: :run, label: "Run the belt", keys: "r" },
  Command { id: :undo, label: "Undo", keys: "mod+z" },
  Command { id: :redo, label: "Redo", keys: "mod+shift+z" },
]

const other_commands: List<Command<Action>> = [
  Command { id: :limit(:at_least), label: "At least", keys: "l" },
  Command { id: :limit(:at_most), label: "At most", keys: "m" },
  Command { id: :erase, label: "Erase", keys: "delete" },
  Command { id: :move(-1, 0), label: "Go up", keys: "up" },
  Command { id: :move(1, 0), label: "Go down", keys: "down" },
  Command { id: :move(0, -1), label: "Go left", keys: "left" },
  Command { id: :move(0, 1), label: "Go right", keys: "right" },
]

var listener = shortcuts.Listener()

live commands = marking_commands() + tool_commands + other_commands

fn marking_commands() -> List<Command<Action>> {
  digits = Limits.open(work.sheet.widest)
    .sizes()
    .map(size => Command { id: Action.digit(size), label: "Size {size}", keys: "{size}" })

  // Escape is left to the browser unless there's a wait or a try to end.
  if game.waiting is none and playback.tried is none { return digits }
  digits + [Command { id: Action.cancel, label: "End the wait or the try", keys: "escape" }]
}

// A letter counts the same with or without Shift, and one from another alphabet counts as the
// letter in its place on a US keyboard.
fn with_plain_letter(event: KeyEvent) -> KeyEvent {
  if event.ctrl or event.meta or event.alt { return event }
  is_foreign = event.key.chars.list().any(is_of_another_alphabet)
  key = if is_foreign { event.code.strip_prefix("Key") else "" } else { event.key }
  if key.bytes is ['A'..='Z' | 'a'..='z'] {
    KeyEvent { ..event, key: key.lower_ascii(), shift: false }
  } else {
    event
  }
}

// Thai and Hindi write some of their letters as marks on another.
fn is_of_another_alphabet(typed: Char) -> Bool {
  (unicode.is_letter(typed) or unicode.mark_category(typed) is not none)
    and unicode.script(typed) is not :latin | :common | :inherited
}

pub fn press(event: KeyEvent) {
  chosen = @listener.press(with_plain_letter(event), @commands) else return
  match chosen {
    // A key that's held down would make its mark and rub it out by turns.
    :digit(size) => if not event.repeat { game.type_digit(size) }
    :limit(bound) => if not event.repeat { game.wait_for_digit(bound) }
    :cancel => game.cancel()
    :erase => if not event.repeat { game.mark(:erase) }
    :move(down, right) => {
      game.move_pick(down, right)
      board.focus_picked()
    }
    :undo => work.undo()
    :redo => work.redo()
    :hint => if not event.repeat { game.hint_or_follow() }
    :try_lane(way) => if not event.repeat { game.try_lane(way) }
    :run => if not event.repeat { game.run_or_skip() }
  }
}
