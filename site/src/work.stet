// The player's work: the open bed's marks, their steps of Undo, and the save that every tab shares.
// rules/version.stet says what each move does to them.
import storage
import ./address
import ./game
import ./progress { Progress }
import ./rules/level { BedId }
import ./rules/setter { Setting }
import ./rules/sheet { Sheet }
import ./rules/version { Move, shown_after }

live saved = storage.slot("harvester-belt", Progress(), on.outside_change: catch_up())
pub live progress = @saved.value

pub var bed_id = address.bed() else @progress.last_bed()
var shown = @progress.version(@bed_id)
pub var history = @shown.history()
pub live sheet = @shown.sheet

// The marks on show are the ones that are saved.
tested claim @sheet == @progress.version(@bed_id).sheet

// Marks that are saved as replaced are always on offer.
tested claim if @progress.version(@bed_id).replaced is some(marks) {
  @shown.replaced == marks and @history.can_undo()
}

pub fn open(wanted: BedId) {
  @saved.change(it => it.visit(wanted))
  if wanted == @bed_id { return }
  @bed_id = wanted
  load()
}

pub fn mark(marks: Sheet) {
  if marks == @sheet { return }
  @history.record(@shown)
  save(:mark(marks))
}

pub fn replace(marks: Sheet) {
  if marks == @sheet { return }
  @history.record(@shown)
  save(:replace(marks))
}

pub fn undo() {
  var earlier = copy @shown
  if @history.undo(edit earlier) { save(:undo(earlier)) }
}

pub fn redo() {
  var later = copy @shown
  if @history.redo(edit later) { save(:redo(later)) }
}

// Saving may be the first that this tab hears of another's marks.
fn save(move: Move) {
  (id, before) = (@bed_id, @shown)
  was_behind = @saved.change(it => {
    is_behind = before.is_behind(it.version(id))
    it.keep(id, before, move)
    is_behind
  })

  if was_behind { return load() }
  @shown = shown_after(before, move)
  game.clear_all_but_marks()
}

fn catch_up() {
  if @shown.is_behind(@progress.version(@bed_id)) { load() }
}

// This tab's steps of Undo go, since they're of another bed, or would rub out another tab's work.
fn load() {
  @shown = @progress.version(@bed_id)
  @history = @shown.history()
  game.clear_all_but_marks()
}

pub fn save_grade(graded: Setting, marks: Sheet) { @saved.change(it => it.grade(graded, marks)) }
