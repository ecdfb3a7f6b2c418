// The picture of the bed, under a button for each hole and each labelled crate, so that keys and
// screen readers work on it.
import page
import ./belt { Belt }
import ./game
import ./picture/layout { Layout }
import ./picture/scene { Focus, Scene }
import ./playback
import ./rules/bed { Bin }
import ./rules/grid { spots }
import ./scrolling { Part }
import ./words
import ./work

pub view Board() {
  live layout = Layout.of(game.setting.puzzle)
  live picture = current_scene()

  // Keys mark the picked hole, so the focus is never left on another.
  task follow_pick {
    restart on game.picked

    if page.exists(".hole:focus, .crate:focus") { focus_picked() }
  }

  <div id={Part.board.name} class="board">
    <Belt scene={@picture} description={words.crop(game.setting.puzzle)}/>
    <div role="group" aria-label="Holes">
      for spot in spots(@layout.side) key spot.name() {
        name = words.hole(game.setting.puzzle, work.sheet, spot, check: game.check_on(:under(spot)))
        <BinButton layout={@layout} bin={:under(spot)} name={name}/>
      }
      for label in game.setting.puzzle.labels key bin_key(label.bin) {
        if label.bin is :beyond(lane) {
          name = words.crate(lane, label, game.check_on(label.bin))
          <BinButton layout={@layout} bin={label.bin} name={name}/>
        }
      }
    </div>

    // A mark can break a label that's far away, which a screen reader wouldn't otherwise mention.
    <p class="sr-only" role="status">{words.standings(game.checks)}</p>
  </div>
}

fn current_scene() -> Scene {
  // Lighting the picked hole would only distract from the potatoes while they ride.
  picked = if game.stage == :running { none } else { some(game.picked) }
  focus = Focus { picked, cited: cited_bin() }
  still = scene.compose(game.setting.puzzle, work.sheet, focus, checks: game.checks)
  if playback.run is some(run) {
    still.during(game.setting.puzzle, run, playback.run_seconds)
  } else if playback.tried is some(tried) {
    still.trying(game.setting.puzzle, tried, playback.tried_seconds)
  } else {
    still
  }
}

fn cited_bin() -> Bin? {
  if game.hint is some(:step(step)) and step.reason is :label(label) { label.bin } else { none }
}

view BinButton(layout: Layout, bin: Bin, name: Str) {
  live area = layout.area(bin)
  live percent = 100.0 / layout.extent()
  live is_picked = bin == game.picked

  // The focus also comes back to the picked hole with its window, which mustn't end a wait.
  <button
    id="bin-{bin_key(bin)}"
    class="plain"
    class.hole={bin is :under(_)}
    class.crate={bin is :beyond(_)}
    aria-label={name}
    aria-describedby={if @is_picked { "outlook" }}
    aria-current={if @is_picked { "true" }}
    tabindex={if @is_picked { 0 } else { -1 }}
    style.left="{@area.x * @percent}%"
    style.top="{@area.y * @percent}%"
    style.width="{@area.width * @percent}%"
    style.height="{@area.height * @percent}%"
    on.click={game.pick(bin)}
    on.focus={if not @is_picked { game.pick(bin) }}
  ></button>
}

fn bin_key(bin: Bin) -> Text {
  match bin {
    :under(spot) => spot.name()
    :beyond(:row(row)) => "row-{row}"
    :beyond(:column(column)) => "column-{column}"
  }
}

pub fn focus_picked() { Window.focus("bin-{bin_key(game.picked)}") }
