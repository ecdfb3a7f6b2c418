import ../rules/bed { Bed }
import ../rules/level { Level }
import ../rules/samples { bed_of, sample_bed, sample_puzzle, sheet_of, spot }
import ../rules/setter

test "each hole is captioned with its number or its limits" {
  var sheet = sheet_of("2.. ... ...", 4)
  sheet.toggle(spot("B1"), :at_least(2))
  sheet.toggle(spot("C1"), :at_most(3))
  sheet.set(spot("A2"), Limits { low: 2, high: 3 })
  expect compose(sample_puzzle(), sheet, Focus {}).holes.map(hole => copy hole.caption)
    == ["2", "≥2", "≤3", "2–3", "?", "?", "?", "?", "?"]
}

test "each label hangs at its own bin" {
  scene = compose(sample_puzzle(), sheet_of("... ... ...", 4), Focus {})
  expect scene.tags.map(tag => (tag.text, tag.at.x, tag.at.y))
    == [("×3", 242.0, 275.0), ("Σ8", 242.0, 375.0), ("Σ10", 342.0, 375.0), ("Σ4", 536.0, 269.0)]
}

test "each lane's potatoes wait beside that lane" {
  potatoes = compose(sample_puzzle(), sheet_of("... ... ...", 4), Focus {}).potatoes
  expect potatoes.filter(it => it.at.x < 170.0 and 292.0 < it.at.y < 392.0).map(it => it.size)
    == [2, 4]
  expect potatoes.filter(it => it.at.y < 170.0 and 192.0 < it.at.x < 292.0).map(it => it.size)
    == [1, 3, 3]
  expect potatoes.size == 15
}

// The row and the column that a point is level with. A hopper is at -1, and a crate at `side`.
fn place_of(layout: Layout, at: Point) -> (Int, Int) {
  (row, column) = ((at.y - layout.belt_start()) / 100.0, (at.x - layout.belt_start()) / 100.0)
  (row.floor().to_int_clamped(-1, layout.side), column.floor().to_int_clamped(-1, layout.side))
}

test "every bed's scene has each of its clues, in the right hopper or at the right bin" {
  set_time_limit(5m)
  for id in each(Level.all).beds() {
    puzzle = setter.set(id).puzzle
    scene = compose(puzzle, puzzle.blank_sheet(), Focus {})
    expect scene.potatoes.map(it => (place_of(scene.layout, it.at), it.size))
      == lanes(puzzle.side).flat_map(lane => {
        hopper: (Int, Int) = if lane is :row(_) { (lane.index(), -1) } else { (-1, lane.index()) }
        puzzle.crop.load(lane).map(size => (hopper, size))
      })

    expect scene.tags.map(it => (place_of(scene.layout, it.at), copy it.text))
      == puzzle.labels.map(label => {
        place: (Int, Int) = match label.bin {
          :under(hole) => (hole.row, hole.column)
          :beyond(:row(row)) => (row, puzzle.side)
          :beyond(:column(column)) => (puzzle.side, column)
        }

        (place, "{if label.measure == :count { "×" } else { "Σ" }}{label.amount}")
      })
  }
}

fn running(bed: Bed, seconds: F64) -> Scene {
  puzzle = sample_puzzle()
  compose(puzzle, puzzle.blank_sheet(), Focus {}).during(puzzle, Run(puzzle, bed), seconds)
}

fn readings(scene: Scene) -> List<Text> { scene.tags.map(tag => "{tag.text} {tag.verdict.name}") }

test "tags count up during a run, and are only ticked when it's over" {
  expect readings(running(sample_bed(), 0.0))
    == ["×0/3 undecided", "Σ0/8 undecided", "Σ0/10 undecided", "Σ0/4 undecided"]
  expect readings(running(sample_bed(), 3.0))
    == ["×2/3 undecided", "Σ2/8 undecided", "Σ4/10 undecided", "Σ4/4 undecided"]
  expect readings(running(sample_bed(), 60.0))
    == ["×3 ✓ right", "Σ8 ✓ right", "Σ10 ✓ right", "Σ4 ✓ right"]
}

test "a wrong bed leaves tags showing what they caught against what they should have" {
  expect readings(running(bed_of("413 341 132"), 60.0))
    == ["×7/3 wrong", "Σ2/8 wrong", "Σ10 ✓ right", "Σ0/4 wrong"]
}

test "each potato comes to rest inside its own hole or crate" {
  scene = running(sample_bed(), 60.0)
  sizes_in = scene.holes.map(hole => {
    middle = scene.layout.hole(hole.spot)
    reach = scene.layout.radius(sample_bed().hole(hole.spot))
    scene.potatoes
      .filter(it => (it.at.x - middle.x).hypot(it.at.y - middle.y) < reach)
      .map(it => it.size)
  })

  expect sizes_in == [[1, 2, 1], [], [3, 3], [2, 3, 3], [4, 2, 4], [], [4], [], []]
  expect scene.ghosts == compose(sample_puzzle(), Sheet.blank(3, 4), Focus {}).potatoes
  crated = scene.potatoes.filter(it => not it.is_in_hole)
  expect crated.map(it => (it.size, it.at.x, it.at.y))
    == [(4, 536.0, 232.0), (5, 536.0, 432.0), (4, 442.0, 526.0)]
}

test "no potato jumps from one frame to the next" {
  var before = running(sample_bed(), 0.0).potatoes
  for frame in 1..480 {
    after = running(sample_bed(), F64(frame) / 60.0).potatoes
    for i, it in after {
      expect (it.at.x - before[i].at.x).hypot(it.at.y - before[i].at.y) < 8.0
    }

    before = after
  }
}

fn tried(puzzle: Puzzle, sheet: Sheet, lane: Lane, seconds: F64) -> Scene {
  compose(puzzle, sheet, Focus {}).trying(puzzle, Tryout.of(puzzle.crop, sheet, lane), seconds)
}

test "a try moves one lane's potatoes to where they end, and leaves its clues on show" {
  var sheet = sheet_of("1.. ... ...", 4)
  sheet.set(spot("B1"), Limits { low: 2, high: 3 })
  sheet.set(spot("C1"), Limits { low: 1, high: 3 })
  still = compose(sample_puzzle(), sheet, Focus {})
  scene = tried(sample_puzzle(), sheet, :row(0), 3.0)
  expect scene.potatoes[11..].map(it => (it.size, place_of(scene.layout, it.at)))
    == [(1, (0, 0)), (2, (0, 1)), (3, (0, 1)), (4, (0, 3))]
  expect (scene.ghosts, scene.potatoes[..11]) == (still.potatoes[..4], still.potatoes[4..])
  expect (scene.holes, scene.tags) == (still.holes, still.tags)
}

// With every hole a 1, most potatoes go the whole way. With none marked, most share the first hole.
test "on every bed, tried potatoes are still within three seconds, and none covers a figure" {
  set_time_limit(5m)
  for id in each(Level.all).beds() {
    puzzle = setter.set(id).puzzle
    var ones = puzzle.blank_sheet()
    for hole in spots(puzzle.side) { ones.set(hole, Limits.exactly(1)) }
    for sheet in [ones, puzzle.blank_sheet()] {
      for lane in lanes(puzzle.side) {
        scene = tried(puzzle, sheet, lane, 2.5)
        expect scene == tried(puzzle, sheet, lane, 60.0)
        ended = scene.potatoes.filter(it => it.ending is not none)
        expect ended.map(it => it.size) == puzzle.crop.load(lane)
        expect ended.all(it => is_clear(scene, it, ended))
      }
    }
  }
}

// A potato's figure is up to 12 across, a hole's marks 48 by 18, and a tag is 25 high.
fn is_clear(scene: Scene, potato: Potato, fellows: [Potato]) -> Bool {
  fellows.all(it => it == potato or gap(potato.at, it.at, 12.0, 14.0) >= potato.radius)
    and scene.holes.all(it => gap(potato.at, scene.layout.hole(it.spot), 48.0, 18.0) >= 12.0)
    and scene.tags.all(it => gap(potato.at, it.at, it.room, 25.0) >= 12.0)
}

// How far a point is from a box.
fn gap(from: Point, middle: Point, width: F64, height: F64) -> F64 {
  across = max((from.x - middle.x).abs() - width / 2.0, 0.0)
  across.hypot(max((from.y - middle.y).abs() - height / 2.0, 0.0))
}

test "no tried potato jumps from one frame to the next" {
  sheet = sheet_of("12. 1.. 2..", 4)
  lane = each(Lane.row(0), Lane.column(0))
  var before = tried(sample_puzzle(), sheet, lane, 0.0).potatoes
  for frame in 1..180 {
    after = tried(sample_puzzle(), sheet, lane, F64(frame) / 60.0).potatoes
    for i, it in after {
      expect (it.at.x - before[i].at.x).hypot(it.at.y - before[i].at.y) < 12.0
    }

    before = after
  }
}
