// Where things stand, and the button for what comes next.
import icons { Icon }
import ./game
import ./playback
import ./scrolling { Part }
import ./words
import ./work

pub view Status() {
  <section
    id={Part.standing.name}
    class="card standing stage-{game.stage.name}"
    aria-label="Progress"
  >
    <div role="status">
      if game.hint is some(hint) {
        <p class="hint">{words.hint(game.setting.puzzle, work.sheet, hint)}</p>
      } else {
        <Message/>
      }
    </div>
    <div class="actions">
      if game.has_hint { <HintButton/> }
      <RunButton/>
      if game.stage is :graded | :already_graded
          and work.progress.next_ungraded(work.bed_id) is some(next) {
        <a class="button primary" href="?bed={next.key()}">
          "Next bed" <Icon name={icons.arrow_right}/>
        </a>
      }
    </div>
  </section>
}

// These two change their words and stay the same buttons, so that they keep the focus. They ignore
// the second click of a double click, which would follow the hint or skip the run unseen.
view HintButton() {
  <button on.click={if event.click_count < 2 { game.hint_or_follow() }}>
    match game.hint {
      none => {
        <Icon name={icons.lightbulb}/>
        "Hint"
      }
      some(:mistake(_)) => {
        <Icon name={icons.eraser}/>
        "Rub it out"
      }
      some(:step(_)) => {
        <Icon name={icons.pencil}/>
        "Mark it"
      }
    }
  </button>
}

view RunButton() {
  <button
    class.primary={game.stage is :ready | :running}
    disabled={game.stage is :numbering | :repeating}
    on.click={if event.click_count < 2 { game.run_or_skip() }}
  >
    <Icon name={if game.stage == :running { icons.fast_forward } else { icons.play }}/>
    match game.stage {
      :running => "Skip to the end"
      :misgraded | :graded | :already_graded => "Watch again"
      :numbering | :repeating | :ready => "Run the belt"
    }
  </button>
}

view Message() {
  live puzzle = game.setting.puzzle

  match game.stage {
    :numbering => {
      <h2>"{work.sheet.unnumbered().size.with_noun("hole", "holes")} to number"</h2>
      <p>
        "Sizes go from 1 to {@puzzle.widest}, and none repeats in a row or column."
        if @puzzle.widest > @puzzle.side { " Each lane leaves one size out." }
      </p>
    }
    :repeating => {
      <h2>"A size repeats"</h2>
      <p>"Look at {words.series(work.sheet.clashes().map(spot => spot.name()), "and")}."</p>
    }
    :ready => {
      <h2>"Every hole is numbered"</h2>
      <p>"Run the belt to see if the bins fill as their labels say."</p>
    }
    :running => {
      <h2>"Here they come"</h2>
      <p>"The rows go first, and then the columns."</p>
    }
    :misgraded => {
      <h2>"Not quite"</h2>
      if playback.run is some(run) { <p>{words.mismatches(@puzzle, run.bed)}</p> }
    }
    :graded => {
      <h2>"Graded!"</h2>
      if playback.run is some(run) {
        <p>"All {run.rides.size} potatoes are in, and every label is right."</p>
      }
    }
    :already_graded => {
      <h2>"Already graded"</h2>
      <p>"These holes fill every bin as its label says."</p>
    }
  }
}
