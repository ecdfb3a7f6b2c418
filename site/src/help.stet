// The rules in brief, and a longer guide with a small bed that runs by itself.
import icons { Icon }
import widgets/dialog
import widgets/shortcuts { KeyCaps }
import ./belt { Belt }
import ./example
import ./frames
import ./game
import ./keys

pub view Rules() {
  <section class="card rules" aria-label="The rules">
    <p>
      "Potatoes ride along each row and down each column. Each drops through the "
      <strong>"first hole at least its own size"</strong>
      ", or rolls off the end."
    </p>
    <Legend/>
  </section>
}

view Legend() {
  <p><span class="tag count">"×2"</span> " This bin caught 2 potatoes."</p>
  <p><span class="tag total">"Σ7"</span> " The sizes in this bin add up to 7."</p>
}

pub view HelpButton() {
  var is_open = false

  <button
    class="ghost icon"
    aria-label="How to play"
    data-tip="How to play"
    on.click={
      game.stop_waiting()
      @is_open = true
    }
  >
    <Icon name={icons.circle_help}/>
  </button>
  if @is_open { <Guide on.close={@is_open = false}/> }
}

view Guide(on.close) {
  <dialog.Dialog class="guide" aria-label="How to play" on.close={on.close()}>
    <header>
      <h2>"How to play"</h2>
      <button class="ghost icon" aria-label="Close" on.click={on.close()}>
        <Icon name={icons.x}/>
      </button>
    </header>
    <div class="lesson">
      <Example/>
      <div class="stack">
        <p>
          "Work out the size of every hole. No size repeats in a row or column, and there's always "
          "one answer, which takes no guessing."
        </p>
        <p>
          "Each potato drops through the first hole that's at least its own size. A hole's bin "
          "catches from both its row and its column. A potato that fits nowhere rolls into the crate."
        </p>
        <Legend/>
        <p>
          "Here B2 is hidden behind two larger holes, so it catches nothing. In a puzzle, the rest of "
          "its row and column would give it away."
        </p>
        <p>"On Wonky beds there's one more size than there are holes in a lane."</p>
      </div>
    </div>
    <Following/>
    <div class="wide-only stack">
      <p>
        "Arrow keys move, and a digit numbers a hole. To note a limit, press " <KeyCaps keys="l"/>
        " for at least or " <KeyCaps keys="m"/> " for at most, and then the digit. "
        "The keypad waits for it, unless you press "
        <KeyCaps keys="escape"/>
        " or turn to something else."
      </p>
      <shortcuts.Sheet commands={keys.tool_commands}/>
    </div>
    <Sending/>
  </dialog.Dialog>
}

view Following() {
  <div class="following stack">
    <h3>"Following the potatoes"</h3>
    <p>
      "The page keeps track of what your marks settle. A hole may be any size that its own number "
      "or limits allow, whatever the other holes and labels say. For the hole that you pick, the "
      "keypad calls each potato the first of these that applies:"
    </p>
    <ul>
      <li><b>"gone"</b> ": an earlier hole is surely big enough for it."</li>
      <li><b>"too big"</b> ": this hole is surely too small."</li>
      <li><b>"may arrive"</b> ": an earlier hole might be big enough."</li>
      <li><b>"lands"</b> ": this hole is surely big enough."</li>
      <li><b>"arrives"</b> ": it gets here, and may or may not fit."</li>
    </ul>
    <p>
      "A label is " <b>"met"</b> " (✓) if its bin surely holds that amount, " <b>"broken"</b>
      " (✗) if it surely doesn't, and otherwise open. The keypad gives the least and the most that "
      "the bin could hold. Turn off Check labels to do without that help."
    </p>
    <p>
      "A crate with a label can be picked too, by a click or by arrowing on from its lane's last "
      "hole. Any potato fits it, and it can't be marked."
    </p>
    <p>
      "Try row and Try column send a lane's potatoes along it. One that surely drops through a hole "
      "is left there in a dark ring. One that could go either way stops there, with a question "
      "mark. They stay until you change a mark, press Escape, or ask for a hint, a run or another try."
    </p>
  </div>
}

view Sending() {
  <div class="sending stack">
    <h3>"Sending a bed"</h3>
    <p>
      "Copy link copies a link to this bed with your numbers and limits as they are now, and nothing "
      "else. Open it on another device to carry on there, or send it to a friend. Anyone who has "
      "other marks on that bed is asked before they're replaced. If the browser won't copy the link, "
      "it's shown for you to copy by hand."
    </p>
  </div>
}

view Example() {
  var seconds = 0.0

  task play {
    if frames.is_motion_reduced() {
      @seconds = example.loop_seconds()
      return
    }

    var clock = await frames.start()
    loop {
      elapsed = await clock.tick()
      @seconds = (@seconds + elapsed) % example.loop_seconds()
    }
  }

  <Belt scene={example.scene_at(@seconds)} description={example.description()}/>
}
