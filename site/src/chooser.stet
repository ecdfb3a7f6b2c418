// Choosing a level, and a bed within it. Each is a link, so any bed can be shared by its address.
import icons { Icon }
import widgets/dialog
import ./game
import ./rules/level { BedId, Level, beds_per_level }
import ./work

pub view Levels() {
  <nav class="levels" aria-label="Levels">
    for level in Level.all {
      <a
        href="?bed={work.progress.last_bed_at(level).key()}"
        aria-label={level.title}
        aria-current={if level == work.bed_id.level { "page" }}
      >
        {level.title}
        <small>"{level.side}×{level.side}"</small>
      </a>
    }
  </nav>
}

pub view BedChooser() {
  var is_open = false

  <button
    class="ghost"
    aria-haspopup="dialog"
    on.click={
      game.stop_waiting()
      @is_open = true
    }
  >
    <Icon
      name={if work.progress.is_graded(work.bed_id) { icons.award } else { icons.layout_grid }}
    />
    "Bed {work.bed_id.number}"
  </button>
  if @is_open {
    <Beds level={work.bed_id.level} on.close={@is_open = false}/>
  }
}

view Beds(level: Level, on.close) {
  <dialog.Dialog aria-label="Choose a bed" on.close={on.close()}>
    <h2>{level.title}</h2>
    <p>"{work.progress.graded_count(level)} of {beds_per_level} graded"</p>
    <div class="beds">
      for id in level.beds() key id.number { <BedLink id={id} on.choose={on.close()}/> }
    </div>
    <footer><button on.click={on.close()}>"Close"</button></footer>
  </dialog.Dialog>
}

view BedLink(id: BedId, on.choose) {
  live is_graded = work.progress.is_graded(id)
  live is_begun = work.progress.is_begun(id)
  live note = if @is_graded { ", graded" } else if @is_begun { ", begun" } else { "" }

  <a
    href="?bed={id.key()}"
    class.graded={@is_graded}
    class.begun={@is_begun}
    aria-label="Number {id.number}{@note}"
    aria-current={if id == work.bed_id { "page" }}
    autofocus={id == work.bed_id}
    on.click={on.choose()}
  >
    "{id.number}"
  </a>
}
