// The two animations on the bed: a run of the belt, and a try of one lane. Each stays on show after
// it has played out, until game.stet ends it.
import ./chimes
import ./frames
import ./picture/rosette
import ./picture/run { Run }
import ./picture/tryout { Tryout }

pub var run: Run? = none
pub var run_seconds = 0.0

pub var tried: Tryout? = none
pub var tried_seconds = 0.0

pub action play_run(take started: Run) {
  restart if running

  end = started.duration() + rosette.duration
  @run = started
  @run_seconds = if frames.is_motion_reduced() { end } else { 0.0 }
  var clock = await frames.start()
  while @run_seconds < end {
    elapsed = await clock.tick()
    for size in started.landing_between(@run_seconds, @run_seconds + elapsed) { chimes.plop(size) }
    @run_seconds += elapsed
  }
}

// This goes to where the last potato has landed, so a rosette still has its turn.
pub fn skip_run() {
  if @run is some(run) { @run_seconds = run.duration() }
}

pub fn end_run() {
  play_run.stop()
  @run = none
}

pub action play_try(take started: Tryout) {
  restart if running

  @tried = started
  @tried_seconds = if frames.is_motion_reduced() { tryout.duration } else { 0.0 }
  var clock = await frames.start()
  while @tried_seconds < tryout.duration {
    elapsed = await clock.tick()
    @tried_seconds += elapsed
  }
}

pub fn end_try() {
  play_try.stop()
  @tried = none
}
