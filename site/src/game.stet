// The state of play, and each thing that the player can do to it.
import storage
import extra/undo { History }
import ./address
import ./chimes
import ./picture/run { Run }
import ./picture/tryout { Tryout }
import ./playback
import ./progress { Progress, Version }
import ./rules/bed { Bin, Gauge }
import ./rules/grid { Lane, Spot }
import ./rules/hint { Hint, follow, next_hint }
import ./rules/level { BedId }
import ./rules/outlook { Check }
import ./rules/setter { Setting }
import ./rules/sheet { Limits, Mark, Sheet }
import ./scrolling

// A bed is `graded` while its right run is on show, and `already_graded` with just its answer.
pub type Stage = numbering | repeating | ready | running | misgraded | graded | already_graded
pub type Bound = at_least | at_most
pub type Way = row | column
type Move = change | undo | redo

const first_hole = Bin.under(Spot { row: 0, column: 0 })

live saved = storage.slot("harvester-belt", Progress(), on.outside_change: take_outside_marks())
pub live progress = @saved.value

live checking = storage.slot("harvester-belt-checking", true, shows_notice: false)
pub live is_checking = @checking.value

pub var id = address.bed() else @progress.last_bed()
pub live setting = setter.set(@id)
pub var sheet = @progress.sheet(@id)
pub var selected = first_hole
pub var hint: Hint? = none

// The marks that `sheet` took the place of. Of Undo's steps, only that one outlasts a visit.
var replaced = @progress.replaced_marks(@id)
pub var history = history_back_to(@replaced)
live version = Version { sheet: @sheet, replaced: @replaced }

// The limit that L or M has begun on the selected hole, until its digit comes.
pub var waiting: Bound? = none

pub live stage = current_stage()
pub live is_blank = @sheet == @setting.puzzle.blank_sheet()

// All that's shown or said of how the labels stand comes from here, so the switch hides it all.
pub live checks = current_checks()

// The marks on show are the ones that are saved.
tested claim @sheet == @progress.sheet(@id)

// Marks that are saved as replaced are always on offer.
tested claim if @progress.replaced_marks(@id) is some(marks) {
  @replaced == marks and @history.can_undo()
}

// What's on show is always about the bed and the marks that the player has now.
tested claim if playback.run is some(run) {
  @sheet.finished_bed() == run.bed and run.crop == @setting.puzzle.crop
}

tested claim if playback.tried is some(tried) {
  playback.run is none and tried == Tryout.of(@setting.puzzle.crop, @sheet, tried.lane)
}

// The player is asked to run the belt only if there's something to learn from it.
tested claim if @stage == :ready and @progress.is_graded(@id) {
  @sheet.finished_bed() != @setting.answer
}

// A crate is only picked if it has a label, and no limit waits there.
tested claim @setting.puzzle.can_pick(@selected) and (@selected is :under(_) or @waiting is none)

tested claim @hint is none or @hint == next_hint(@setting, @sheet)

fn current_stage() -> Stage {
  if playback.run is some(run) {
    if playback.run_seconds < run.duration() { return :running }
    return if @setting.puzzle.accepts(run.bed) { :graded } else { :misgraded }
  }

  if not @sheet.clashes().is_empty() { return :repeating }
  bed = @sheet.finished_bed() else return :numbering
  if @progress.is_graded(@id) and @setting.puzzle.accepts(bed) { :already_graded } else { :ready }
}

fn current_checks() -> List<Check> {
  if not @is_checking { return [] }
  @setting.puzzle.labels.map(label => outlook.check(@setting.puzzle.crop, @sheet, label))
}

pub fn check_on(bin: Bin) -> Check? { @checks.first_where(check => check.label.bin == bin) }

// The switch, picking and trying a lane never save a mark or a grade.
pub fn set_checking(is_on: Bool) {
  claim never uses Progress.keep
  claim never uses Progress.grade

  @checking.set(is_on)
}

pub fn open(wanted: BedId) {
  @saved.change(it => it.visit(wanted))
  if wanted == @id { return }
  @id = wanted
  @selected = first_hole
  load_sheet()
}

// Another tab may have this bed open too. Undo would then rub out its work, so the history goes.
fn take_outside_marks() {
  if @progress.has_moved_on(@id, @version) { load_sheet() }
}

fn load_sheet() {
  @sheet = @progress.sheet(@id)
  @replaced = @progress.replaced_marks(@id)
  @history = history_back_to(@replaced)
  clear_all_but_marks()
}

fn history_back_to(earlier: Sheet?) -> History<Version> {
  var steps = History<Version>.new()
  if earlier is some(marks) { steps.record(Version { sheet: marks }) }
  steps
}

task record_grade {
  run while @stage == :graded

  save_grade(@setting, @sheet)
  chimes.fanfare()
}

fn save_grade(graded: Setting, marks: Sheet) { @saved.change(it => it.grade(graded, marks)) }

pub fn select(bin: Bin) {
  claim never uses Progress.keep
  claim never uses Progress.grade

  @selected = bin
  stop_waiting()
}

pub fn move_selection(down: Int, right: Int) {
  select(@setting.puzzle.beside(@selected, down, right))
}

pub fn mark(it: Mark) {
  :under(spot) = @selected else return
  var marked = copy @sheet
  marked.toggle(spot, it)
  change_sheet(marked)
}

pub fn wait_for_digit(bound: Bound) {
  if @selected is :under(_) { @waiting = bound }
}

pub fn stop_waiting() { @waiting = none }

// The wait ends even if the mark changes nothing, as L 1 may not.
pub fn type_digit(size: Gauge) {
  mark(match @waiting.take() {
    none => :exactly(size)
    some(:at_least) => :at_least(size)
    some(:at_most) => :at_most(size)
  })
}

pub fn start_over() {
  change_sheet(@setting.puzzle.blank_sheet(), is_replacement: true)
}

pub fn undo() {
  var earlier = copy @version
  if @history.undo(edit earlier) { save_marks(earlier, :undo) }
}

pub fn redo() {
  var later = copy @version
  if @history.redo(edit later) { save_marks(later, :redo) }
}

pub fn change_sheet(changed: Sheet, is_replacement: Bool = false) {
  if changed == @sheet { return }
  @history.record(@version)
  save_marks(
    Version { sheet: changed, replaced: if is_replacement { @sheet } else { none } },
    :change,
  )
}

// The save may be the first that this tab hears of another's marks, so the sheet is read back.
fn save_marks(wanted: Version, move: Move) {
  (open_id, shown) = (@id, @version)
  is_replacement = move != :undo and wanted.replaced is not none
  was_behind = @saved.change(it => {
    is_behind = it.has_moved_on(open_id, shown)
    if move == :change or it.can_retrace(open_id, shown, wanted) {
      it.keep(open_id, shown.sheet, wanted.sheet, is_replacement: is_replacement)
    }

    is_behind
  })

  if was_behind { return load_sheet() }
  @sheet = @progress.sheet(@id)
  @replaced = wanted.replaced
  clear_all_but_marks()
}

fn clear_all_but_marks() {
  playback.end_run()
  @hint = none
  cancel()
}

pub fn cancel() {
  stop_waiting()
  playback.end_try()
}

pub live has_hint = @stage is :numbering | :repeating | :misgraded

// The first call shows a hint, and the second acts on it.
pub fn hint_or_follow() {
  if @hint is some(shown) {
    select(:under(shown.spot()))
    return change_sheet(follow(shown, @sheet))
  }

  if not @has_hint { return }
  found = next_hint(@setting, @sheet) else return
  select(:under(found.spot()))
  playback.end_try()
  @hint = found
  scrolling.show_words()
}

pub fn run_or_skip() {
  if @stage == :running {
    stop_waiting()
    playback.skip_run()
    scrolling.show_words()
  } else if @stage != :repeating and @sheet.finished_bed() is some(bed) {
    cancel()
    @hint = none
    chimes.wake()
    playback.play_run(Run(@setting.puzzle, bed))
    scrolling.show_bed(:standing)
  }
}

// The selected hole's row or column, or a crate's own lane. None can be tried during a run.
pub fn lane_to_try(way: Way) -> Lane? {
  if playback.run is not none { return none }
  lanes = @selected.approaches(@sheet.side).map(((lane, _)) => lane)
  lanes.first_where(lane => (lane is :row(_)) == (way == :row))
}

pub fn try_lane(way: Way) {
  claim never uses Progress.keep
  claim never uses Progress.grade

  lane = lane_to_try(way) else return
  stop_waiting()
  playback.play_try(Tryout.of(@setting.puzzle.crop, @sheet, lane))
  scrolling.show_bed(:endings)
}
