// What's known about the picked hole or crate, and the buttons that mark it.
import icons { Icon }
import ./game { Way }
import ./picture/scene
import ./playback
import ./rules/grid { Lane }
import ./rules/outlook
import ./rules/puzzle { Label }
import ./rules/sheet { Limits, Mark }
import ./scrolling { Part }
import ./words
import ./work

pub view Keypad() {
  live sizes = Limits.open(work.sheet.widest).sizes()

  <section
    class="card keypad"
    aria-label={if game.picked is :under(_) { "The selected hole" } else { "The selected crate" }}
  >
    <header>
      <h2>
        match game.picked {
          :under(spot) => "Hole {spot.name()}"
          :beyond(lane) => "{words.capitalized(lane.name())} crate"
        }
      </h2>
      <Waiting/>
      <button
        class="ghost small"
        disabled={not (game.picked is :under(spot) and not work.sheet.shows(spot, :erase))}
        on.click={game.mark(:erase)}
      >
        <Icon name={icons.eraser}/>
        "Erase"
      </button>
    </header>
    <div id="outlook">
      <div class="loads">
        for i, (lane, step) in game.picked.approaches(work.sheet.side) key i {
          <Load lane={lane} step={step}/>
        }
      </div>
      <Facts/>
    </div>
    <div class="keys sizes">
      <span>"Size"</span>
      for size in @sizes {
        <Key mark={:exactly(size)} name="Size {size}" face="{size}"/>
      }
    </div>

    // Every hole is at least 1 and at most the widest, so those two get a gap and not a key.
    <div class="keys" class.waiting={game.waiting == :at_least}>
      <span>"At least"</span>
      <span></span>
      for size in @sizes[1..] {
        <Key mark={:at_least(size)} name="At least {size}" face="≥{size}"/>
      }
    </div>
    <div class="keys" class.waiting={game.waiting == :at_most}>
      <span>"At most"</span>
      for size in @sizes[..@sizes.size - 1] {
        <Key mark={:at_most(size)} name="At most {size}" face="≤{size}"/>
      }
      <span></span>
    </div>
    <Tries/>
  </section>
}

view Tries() {
  <div class="tries">
    <TryButton way={:row} shortcut="T"/>
    <TryButton way={:column} shortcut="C"/>
    <div class="report">
      // On a sideways touch screen, style.css lifts these words out to sit beside the bed.
      <p id={Part.endings.name} role="status">
        if playback.tried is some(tried) { {words.endings(tried)} }
      </p>
      if playback.run is not none {
        <p class="muted">"A lane can be tried again once a mark changes."</p>
      } else if playback.tried is none {
        <p class="muted">"Try a lane to see how far the marks take its potatoes."</p>
      }
    </div>
  </div>
}

view TryButton(way: Way, shortcut: Str) {
  <button
    aria-keyshortcuts={shortcut}
    disabled={game.lane_to_try(way) is none}
    on.click={game.try_lane(way)}
  >
    <Icon name={if way == :row { icons.arrow_right } else { icons.arrow_down }}/>
    "Try {way.name}"
  </button>
}

// This is drawn even when it's empty, since a screen reader only tells of changes to what was
// there.
view Waiting() {
  <p class="prompt" role="status">
    match game.waiting {
      none => {}
      some(:at_least) => "At least… type a size"
      some(:at_most) => "At most… type a size"
    }
  </p>
}

view Key(mark: Mark, name: Str, face: Str) {
  <button
    aria-label={name}
    aria-pressed={game.picked is :under(spot) and work.sheet.shows(spot, mark)}
    disabled={game.picked is :beyond(_)}
    on.click={game.mark(mark)}
  >
    {face}
  </button>
}

// A lane's potatoes, and how each stands with the hole that comes after `step` others.
view Load(lane: Lane, step: Int) {
  <p>
    <span>"{words.capitalized(lane.name())}" <span class="sr-only">": "</span></span>
    for i, size in game.setting.puzzle.crop.load(lane) key i {
      fate = outlook.fate(work.sheet, lane, step, size)
      <span class="fate {fate.name}">
        <b class="spud">"{size} "</b>
        {fate.title}
        <span class="sr-only">". "</span>
      </span>
    }
  </p>
}

view Facts() {
  live puzzle = game.setting.puzzle

  <p class="facts">
    if @puzzle.label_on(game.picked) is some(label) {
      <Tag label={label}/>
      if label.bin is :under(_) { " Its bin" } else { " It" }
      " caught {words.amount(label.measure, label.amount)}."
      if game.check_on(label.bin) is some(check) {
        " " <span class="holding {check.standing.name}">{words.holding(check)}</span>
      }
    } else {
      "Its bin has no label."
    }
    if game.stage is :graded | :misgraded and playback.run is some(run) {
      " This run put in {words.contents(@puzzle.crop.caught(run.bed, game.picked))}."
    }
  </p>
}

view Tag(label: Label) {
  <span class="tag {label.measure.name}" aria-hidden="true">{scene.label_text(label)}</span>
}
