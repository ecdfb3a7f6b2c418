// The state of play, and each thing that the player can do to it.
import extra/undo { History }
import ./rules/grid { Spot }
import ./rules/level { BedId }
import ./rules/setter
import ./rules/sheet { Mark, Sheet }

pub var setting = setter.set(BedId { level: :seedlings, number: 1 })
pub var sheet = @setting.puzzle.blank_sheet()
pub var selected = Spot { row: 0, column: 0 }
pub var history = History<Sheet>.new()

pub live is_blank = @sheet == @setting.puzzle.blank_sheet()

pub fn select(spot: Spot) { @selected = spot }

pub fn move_selection(down: Int, right: Int) {
  last = @sheet.side - 1
  select(Spot {
    row: (@selected.row + down).clamp(0, last),
    column: (@selected.column + right).clamp(0, last),
  })
}

pub fn mark(it: Mark) {
  var marked = @sheet
  marked.toggle(@selected, it)
  change_sheet(marked)
}

pub fn start_over() { change_sheet(@setting.puzzle.blank_sheet()) }

pub fn undo() { @history.undo(edit @sheet) }

pub fn redo() { @history.redo(edit @sheet) }

fn change_sheet(take changed: Sheet) {
  if changed == @sheet { return }
  @history.record(@sheet)
  @sheet = changed
}
