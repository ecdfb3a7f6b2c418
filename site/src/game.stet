// The state of play, and each thing that the player can do to it.
import extra/undo { History }
import ./picture/prize
import ./picture/run { Run }
import ./rules/grid { Spot }
import ./rules/hint { Hint, next_hint }
import ./rules/level { BedId }
import ./rules/setter
import ./rules/sheet { Limits, Mark, Sheet }

// A hidden tab gets no frames, so a longer gap than this, in milliseconds, counts as this one.
const longest_frame = 250.0

pub type Stage = numbering | repeating | ready | running | misgraded | graded

pub var setting = setter.set(BedId { level: :seedlings, number: 1 })
pub var sheet = @setting.puzzle.blank_sheet()
pub var selected = Spot { row: 0, column: 0 }
pub var history = History<Sheet>.new()
pub var hint: Hint? = none

// A run stays on show after it ends, until the sheet changes.
pub var run: Run? = none
pub var run_seconds = 0.0

pub live stage = current_stage()
pub live is_blank = @sheet == @setting.puzzle.blank_sheet()

fn current_stage() -> Stage {
  if @run is some(run) {
    if @run_seconds < run.duration() { return :running }
    return if @setting.puzzle.accepts(run.bed) { :graded } else { :misgraded }
  }

  if not @sheet.clashes().is_empty() { return :repeating }
  if @sheet.unnumbered().is_empty() { :ready } else { :numbering }
}

pub fn select(spot: Spot) { @selected = spot }

pub fn move_selection(down: Int, right: Int) {
  last = @sheet.side - 1
  select(Spot {
    row: (@selected.row + down).clamp(0, last),
    column: (@selected.column + right).clamp(0, last),
  })
}

pub fn mark(it: Mark) {
  var marked = @sheet
  marked.toggle(@selected, it)
  change_sheet(marked)
}

pub fn start_over() { change_sheet(@setting.puzzle.blank_sheet()) }

pub fn undo() {
  if @history.undo(edit @sheet) { after_change() }
}

pub fn redo() {
  if @history.redo(edit @sheet) { after_change() }
}

fn change_sheet(take changed: Sheet) {
  if changed == @sheet { return }
  @history.record(@sheet)
  @sheet = changed
  after_change()
}

fn after_change() {
  play.stop()
  @run = none
  @hint = none
}

pub live has_hint = @stage is :numbering | :repeating | :misgraded

// The first call shows a hint, and the second acts on it.
pub fn hint_or_follow() {
  if @hint is some(shown) { return follow(shown) }
  if not @has_hint { return }
  found = next_hint(@setting, @sheet) else return
  select(found.spot())
  @hint = found
}

fn follow(shown: Hint) {
  var marked = @sheet
  marked.set(
    shown.spot(),
    if shown is :step(step) { step.limits } else { Limits.open(@sheet.widest) },
  )
  select(shown.spot())
  change_sheet(marked)
}

pub fn run_or_skip() {
  if @run is some(run) and @stage == :running {
    @run_seconds = run.duration()
  } else if @stage != :repeating and @sheet.finished_bed() is some(bed) {
    play(Run(@setting.puzzle, bed))
  }
}

action play(take started: Run) {
  restart if running

  end = started.duration() + prize.duration
  @hint = none
  @run = started
  @run_seconds = if Window.matches_media("(prefers-reduced-motion: reduce)") { end } else { 0.0 }
  var last_frame = await Window.next_frame()
  while @run_seconds < end {
    now = await Window.next_frame()
    @run_seconds += min(now - last_frame, longest_frame) / 1000.0
    last_frame = now
  }
}
