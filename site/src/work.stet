// The player's work: the open bed's marks, their steps of Undo, and the save that every tab shares.
import storage
import extra/undo { History }
import ./address
import ./game
import ./progress { Progress, Version }
import ./rules/level { BedId }
import ./rules/setter { Setting }
import ./rules/sheet { Sheet }

type Move = change | undo | redo

live saved = storage.slot("harvester-belt", Progress(), on.outside_change: take_outside_marks())
pub live progress = @saved.value

pub var bed_id = address.bed() else @progress.last_bed()
pub var sheet = @progress.sheet(@bed_id)

// The marks that `sheet` took the place of. Of Undo's steps, only that one outlasts a visit.
var replaced = @progress.replaced_marks(@bed_id)
pub var history = history_back_to(@replaced)
live version = Version { sheet: @sheet, replaced: @replaced }

// The marks on show are the ones that are saved.
tested claim @sheet == @progress.sheet(@bed_id)

// Marks that are saved as replaced are always on offer.
tested claim if @progress.replaced_marks(@bed_id) is some(marks) {
  @replaced == marks and @history.can_undo()
}

pub fn open(wanted: BedId) {
  @saved.change(it => it.visit(wanted))
  if wanted == @bed_id { return }
  @bed_id = wanted
  load_sheet()
}

// Another tab may have this bed open too. Undo would then rub out its work, so the history goes.
fn take_outside_marks() {
  if @progress.has_moved_on(@bed_id, @version) { load_sheet() }
}

fn load_sheet() {
  @sheet = @progress.sheet(@bed_id)
  @replaced = @progress.replaced_marks(@bed_id)
  @history = history_back_to(@replaced)
  game.clear_all_but_marks()
}

fn history_back_to(earlier: Sheet?) -> History<Version> {
  var steps = History<Version>.new()
  if earlier is some(marks) { steps.record(Version { sheet: marks }) }
  steps
}

pub fn undo() {
  var earlier = copy @version
  if @history.undo(edit earlier) { save_marks(earlier, :undo) }
}

pub fn redo() {
  var later = copy @version
  if @history.redo(edit later) { save_marks(later, :redo) }
}

pub fn change_sheet(changed: Sheet, is_replacement: Bool = false) {
  if changed == @sheet { return }
  @history.record(@version)
  save_marks(
    Version { sheet: changed, replaced: if is_replacement { @sheet } else { none } },
    :change,
  )
}

// The save may be the first that this tab hears of another's marks, so the sheet is read back.
fn save_marks(wanted: Version, move: Move) {
  (open_id, shown) = (@bed_id, @version)
  is_replacement = move != :undo and wanted.replaced is not none
  was_behind = @saved.change(it => {
    is_behind = it.has_moved_on(open_id, shown)
    if move == :change or it.can_retrace(open_id, shown, wanted) {
      it.keep(open_id, shown.sheet, wanted.sheet, is_replacement: is_replacement)
    }

    is_behind
  })

  if was_behind { return load_sheet() }
  @sheet = @progress.sheet(@bed_id)
  @replaced = wanted.replaced
  game.clear_all_but_marks()
}

pub fn save_grade(graded: Setting, marks: Sheet) { @saved.change(it => it.grade(graded, marks)) }
