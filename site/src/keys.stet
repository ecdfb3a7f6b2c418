// The keyboard's shortcuts.
import widgets/shortcuts { Command }
import ./board
import ./game
import ./rules/sheet { Limits, Mark }

pub type Action = mark(Mark) | move(down: Int, right: Int) | undo | redo | run | hint

// These are the ones that the guide lists.
pub const tool_commands: List<Command<Action>> = [
  Command { id: :mark(:erase), label: "Erase", keys: "backspace" },
  Command { id: :hint, label: "Get a hint, or follow it", keys: "h" },
  Command { id: :run, label: "Run the belt", keys: "r" },
  Command { id: :undo, label: "Undo", keys: "mod+z" },
  Command { id: :redo, label: "Redo", keys: "mod+shift+z" },
]

const other_commands: List<Command<Action>> = [
  Command { id: :mark(:erase), label: "Erase", keys: "delete" },
  Command { id: :move(-1, 0), label: "Go up", keys: "up" },
  Command { id: :move(1, 0), label: "Go down", keys: "down" },
  Command { id: :move(0, -1), label: "Go left", keys: "left" },
  Command { id: :move(0, 1), label: "Go right", keys: "right" },
]

var listener = shortcuts.Listener()

live commands = marking_commands() + tool_commands + other_commands

fn marking_commands() -> List<Command<Action>> {
  Limits.open(game.sheet.widest).sizes().flat_map(size => [
    Command { id: Action.mark(:exactly(size)), label: "Size {size}", keys: "{size}" },
    Command { id: Action.mark(:at_least(size)), label: "At least {size}", keys: "l {size}" },
    Command { id: Action.mark(:at_most(size)), label: "At most {size}", keys: "m {size}" },
  ])
}

pub fn press(event: KeyEvent) {
  chosen = @listener.press(event, @commands) else return
  match chosen {
    // A key that's held down would make its mark and rub it out by turns.
    :mark(mark) => if not event.repeat { game.mark(mark) }
    :move(down, right) => {
      game.move_selection(down, right)
      board.focus_selected_hole()
    }
    :undo => game.undo()
    :redo => game.redo()
    :hint => if not event.repeat { game.hint_or_follow() }
    :run => if not event.repeat { game.run_or_skip() }
  }
}
