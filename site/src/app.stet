import icons { Icon }
import site
import widgets/dialog
import widgets/toasts
import widgets/tooltips
import ./address
import ./board { Board }
import ./chimes { SoundButton, Speaker, WebSpeaker }
import ./chooser { BedChooser, Levels }
import ./game
import ./help { HelpButton, Rules }
import ./keypad { Keypad }
import ./keys
import ./picture/brush { CanvasLettering, Lettering }
import ./progress
import ./rules/level { first_bed }
import ./sharing { Copier, CopyButton, Uncopied, WebCopier }
import ./status { Status }
import ./work

with Copier = WebCopier {}
with Lettering = CanvasLettering {}
with Speaker = WebSpeaker {}

const config = site.Config { base: "./" }

// A grade is only ever asked for the bed that's open, and with the player's own marks on it.
claim before work.save_grade(setting, sheet) { setting.id == work.bed_id and sheet == work.sheet }
claim never uses progress.Progress.grade except [work.save_grade]

// A link's marks never take the place of other marks without a yes.
claim before address.put_on_bed(linked) {
  game.is_blank or linked == work.sheet or dialog.confirm returned true
}

view Page() {
  <div class="page" on.keydown={keys.press(event)}>
    <header class="masthead">
      <h1>"Holes in the Harvester Belt"</h1>
      <Levels/>
      <BedChooser/>
      <SoundButton/>
      <HelpButton/>
    </header>

    // On a phone the rules are below the fold, so the very first bed has a word above it.
    if work.bed_id == first_bed {
      <p class="narrow-only intro">
        "Each potato drops through the first hole that fits. Number the holes from what landed in each bin."
      </p>
    }
    <main>
      <Board/>
      <div class="panel">
        <Keypad/>
        <Status/>
        <Tools/>
        <Rules/>
      </div>
    </main>
    <dialog.ConfirmDialog/>
    <toasts.ToastList/>
    <tooltips.Tooltips/>
  </div>
}

view Tools() {
  <div class="tools">
    <button class="ghost" disabled={not work.history.can_undo()} on.click={work.undo()}>
      <Icon name={icons.undo_2}/>
      "Undo"
    </button>
    <button class="ghost" disabled={not work.history.can_redo()} on.click={work.redo()}>
      <Icon name={icons.redo_2}/>
      "Redo"
    </button>
    <button class="ghost" disabled={game.is_blank} on.click={game.start_over()}>
      <Icon name={icons.rotate_ccw}/>
      "Start over"
    </button>
    <CopyButton/>
    <label>
      <input
        type="checkbox"
        role="switch"
        checked={game.is_checking}
        on.change={game.set_checking(checked)}
      />
      "Check labels"
    </label>
    <Uncopied/>
  </div>
}
