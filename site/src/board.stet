// The picture of the bed, under a button for each hole so that keys and screen readers work on it.
import page
import ./belt { Belt }
import ./game
import ./picture/layout { Layout }
import ./picture/scene { Focus, Scene }
import ./rules/bed { Bin }
import ./rules/grid { Spot, spots }
import ./words

pub view Board() {
  live layout = Layout.of(game.setting.puzzle)
  live picture = current_scene()

  // Keys mark the selected hole, so the focus is never left on another.
  task follow_selection {
    restart on game.selected

    if page.exists(".hole:focus") { focus_selected_hole() }
  }

  <div id="board" class="board">
    <Belt scene={@picture} description={words.crop(game.setting.puzzle)}/>
    <div role="group" aria-label="Holes">
      for spot in spots(@layout.side) key spot.name() { <HoleButton layout={@layout} spot={spot}/> }
    </div>

    // A mark can break a label that's far away, which a screen reader wouldn't otherwise mention.
    <p class="sr-only" role="status">{words.standings(game.checks)}</p>
  </div>
}

fn current_scene() -> Scene {
  // The selection would only distract from the potatoes while they ride.
  selected = if game.stage == :running { none } else { some(game.selected) }
  focus = Focus { selected, cited: cited_bin() }
  still = scene.compose(game.setting.puzzle, game.sheet, focus, checks: game.checks)
  if game.run is some(run) {
    still.during(game.setting.puzzle, run, game.run_seconds)
  } else {
    still
  }
}

fn cited_bin() -> Bin? {
  if game.hint is some(:step(step)) and step.reason is :label(label) { label.bin } else { none }
}

view HoleButton(layout: Layout, spot: Spot) {
  live tile = layout.tile(spot)
  live percent = 100.0 / layout.extent()

  // The focus also comes back to the selected hole with its window, which mustn't end a wait.
  <button
    id="hole-{spot.row}-{spot.column}"
    class="plain hole"
    aria-label={words.hole(
      game.setting.puzzle,
      game.sheet,
      spot,
      check: game.check_on(:under(spot)),
    )}
    aria-describedby={if spot == game.selected { "outlook" }}
    aria-current={if spot == game.selected { "true" }}
    tabindex={if spot == game.selected { 0 } else { -1 }}
    style.left="{@tile.x * @percent}%"
    style.top="{@tile.y * @percent}%"
    style.width="{@tile.width * @percent}%"
    style.height="{@tile.height * @percent}%"
    on.click={game.select(spot)}
    on.focus={if spot != game.selected { game.select(spot) }}
  ></button>
}

pub fn focus_selected_hole() {
  Window.focus("hole-{game.selected.row}-{game.selected.column}")
}
