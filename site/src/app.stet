import site
import ./belt { Belt }
import ./picture/scene
import ./rules/level { BedId }
import ./rules/setter

const config = site.Config { base: "./" }

var setting = setter.set(BedId { level: :wonky, number: 1 })

view Page() {
  <main>
    <h1>"Holes in the Harvester Belt"</h1>
    <div class="board">
      <Belt
        scene={scene.still(@setting.puzzle, @setting.puzzle.blank_sheet())}
        description="The grader"
      />
    </div>
  </main>
}
