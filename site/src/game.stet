// The state of play, and each thing that the player can do to it.
import storage
import ./chimes
import ./picture/run { Run }
import ./picture/tryout { Tryout }
import ./playback
import ./progress { Progress }
import ./rules/bed { Bin, Gauge }
import ./rules/grid { Lane, Spot }
import ./rules/hint { Hint, follow, next_hint }
import ./rules/level { BedId }
import ./rules/outlook { Check }
import ./rules/setter
import ./rules/sheet { Mark }
import ./scrolling
import ./work

// A bed is `graded` while its right run is on show, and `already_graded` with just its answer.
pub type Stage = numbering | repeating | ready | running | misgraded | graded | already_graded
pub type Bound = at_least | at_most
pub type Way = row | column

const first_hole = Bin.under(Spot { row: 0, column: 0 })

live checking = storage.slot("harvester-belt-checking", true, shows_notice: false)
pub live is_checking = @checking.value

pub live setting = setter.set(work.bed_id)
pub var picked = first_hole
pub var hint: Hint? = none

// The limit that L or M has begun on the picked hole, until its digit comes.
pub var waiting: Bound? = none

pub live stage = current_stage()
pub live is_blank = work.sheet == @setting.puzzle.blank_sheet()

// All that's shown or said of how the labels stand comes from here, so the switch hides it all.
pub live checks = current_checks()

// What's on show is always about the bed and the marks that the player has now.
tested claim if playback.run is some(run) {
  work.sheet.finished_bed() == run.bed and run.crop == @setting.puzzle.crop
}

tested claim if playback.tried is some(tried) {
  playback.run is none and tried == Tryout.of(@setting.puzzle.crop, work.sheet, tried.lane)
}

// The player is asked to run the belt only if there's something to learn from it.
tested claim if @stage == :ready and work.progress.is_graded(work.bed_id) {
  work.sheet.finished_bed() != @setting.answer
}

// A crate is only picked if it has a label, and no limit waits there.
tested claim @setting.puzzle.can_pick(@picked) and (@picked is :under(_) or @waiting is none)

tested claim @hint is none or @hint == next_hint(@setting, work.sheet)

fn current_stage() -> Stage {
  if playback.run is some(run) {
    if playback.run_seconds < run.duration() { return :running }
    return if @setting.puzzle.accepts(run.bed) { :graded } else { :misgraded }
  }

  if not work.sheet.clashes().is_empty() { return :repeating }
  bed = work.sheet.finished_bed() else return :numbering
  if work.progress.is_graded(work.bed_id) and @setting.puzzle.accepts(bed) {
    :already_graded
  } else {
    :ready
  }
}

fn current_checks() -> List<Check> {
  if not @is_checking { return [] }
  @setting.puzzle.labels.map(label => outlook.check(@setting.puzzle.crop, work.sheet, label))
}

pub fn check_on(bin: Bin) -> Check? { @checks.first_where(check => check.label.bin == bin) }

// The switch, picking and trying a lane never save a mark or a grade.
pub fn set_checking(is_on: Bool) {
  claim never uses Progress.keep
  claim never uses Progress.grade

  @checking.set(is_on)
}

pub fn open(wanted: BedId) {
  if wanted != work.bed_id { @picked = first_hole }
  work.open(wanted)
}

task record_grade {
  run while @stage == :graded

  work.save_grade(@setting, work.sheet)
  chimes.fanfare()
}

pub fn pick(bin: Bin) {
  claim never uses Progress.keep
  claim never uses Progress.grade

  @picked = bin
  stop_waiting()
}

pub fn move_pick(down: Int, right: Int) { pick(@setting.puzzle.beside(@picked, down, right)) }

pub fn mark(it: Mark) {
  :under(spot) = @picked else return
  var marked = copy work.sheet
  marked.toggle(spot, it)
  work.mark(marked)
}

pub fn wait_for_digit(bound: Bound) {
  if @picked is :under(_) { @waiting = bound }
}

pub fn stop_waiting() { @waiting = none }

// The wait ends even if the mark changes nothing, as L 1 may not.
pub fn type_digit(size: Gauge) {
  mark(match @waiting.take() {
    none => :exactly(size)
    some(:at_least) => :at_least(size)
    some(:at_most) => :at_most(size)
  })
}

pub fn start_over() { work.replace(@setting.puzzle.blank_sheet()) }

// work.stet calls this whenever it shows other marks, whichever tab made them.
pub fn clear_all_but_marks() {
  playback.end_run()
  @hint = none
  cancel()
}

pub fn cancel() {
  stop_waiting()
  playback.end_try()
}

pub live has_hint = @stage is :numbering | :repeating | :misgraded

// The first call shows a hint, and the second acts on it.
pub fn hint_or_follow() {
  if @hint is some(shown) {
    pick(:under(shown.spot()))
    return work.mark(follow(shown, work.sheet))
  }

  if not @has_hint { return }
  found = next_hint(@setting, work.sheet) else return
  pick(:under(found.spot()))
  playback.end_try()
  @hint = found
  scrolling.show_words()
}

pub fn run_or_skip() {
  if @stage == :running {
    stop_waiting()
    playback.skip_run()
    scrolling.show_words()
  } else if @stage != :repeating and work.sheet.finished_bed() is some(bed) {
    cancel()
    @hint = none
    chimes.wake()
    playback.play_run(Run(@setting.puzzle, bed))
    scrolling.show_bed(:standing)
  }
}

// The picked hole's row or column, or a crate's own lane. None can be tried during a run.
pub fn lane_to_try(way: Way) -> Lane? {
  if playback.run is not none { return none }
  lanes = @picked.approaches(work.sheet.side).map(((lane, _)) => lane)
  lanes.first_where(lane => (lane is :row(_)) == (way == :row))
}

pub fn try_lane(way: Way) {
  claim never uses Progress.keep
  claim never uses Progress.grade

  lane = lane_to_try(way) else return
  stop_waiting()
  playback.play_try(Tryout.of(@setting.puzzle.crop, work.sheet, lane))
  scrolling.show_bed(:endings)
}
