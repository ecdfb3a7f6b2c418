// Where things stand, and the button for what comes next.
import icons { Icon }
import ./game
import ./words

pub view Status() {
  <section class="card standing stage-{game.stage.name}" aria-label="Progress">
    <div role="status"><Message/></div>

    // This is one button throughout, so that it keeps the focus as the stage changes.
    <button
      class="primary"
      disabled={game.stage is :numbering | :repeating}
      on.click={game.run_or_skip()}
    >
      match game.stage {
        :running => {
          <Icon name={icons.fast_forward}/>
          "Skip to the end"
        }
        :misgraded | :graded => {
          <Icon name={icons.play}/>
          "Watch again"
        }
        else => {
          <Icon name={icons.play}/>
          "Run the belt"
        }
      }
    </button>
  </section>
}

view Message() {
  live puzzle = game.setting.puzzle

  match game.stage {
    :numbering => {
      <h2>"{game.sheet.unnumbered().size.with_noun("hole", "holes")} to number"</h2>
      <p>"Sizes go from 1 to {@puzzle.widest}, and none repeats in a row or column."</p>
    }
    :repeating => {
      <h2>"A size repeats"</h2>
      <p>"Look at {words.series(game.sheet.clashes().map(spot => spot.name()), "and")}."</p>
    }
    :ready => {
      <h2>"Every hole is numbered"</h2>
      <p>"Run the belt to see if the bins fill as their labels say."</p>
    }
    :running => {
      <h2>"Here they come"</h2>
      <p>"The rows go first, and then the columns."</p>
    }
    :misgraded => {
      <h2>"Not quite"</h2>
      if game.run is some(run) { <p>{words.mismatches(@puzzle, run.bed)}</p> }
    }
    :graded => {
      <h2>"Graded!"</h2>
      if game.run is some(run) {
        <p>"All {run.rides.size} potatoes are in, and every label is right."</p>
      }
    }
  }
}
