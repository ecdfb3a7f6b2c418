// The worked example in the guide.
import ./picture/run { Run }
import ./picture/scene { Focus, Scene }
import ./rules/crop { Crop }
import ./rules/grid { Spot, spots }
import ./rules/puzzle { Label, Puzzle }
import ./rules/sheet { Limits, Sheet }
import ./words

// The example plays slower than a real run, with a pause at each end.
const pace = 0.55
const opening_pause = 1.0
const closing_pause = 2.5

const small_puzzle = Puzzle {
  side: 2,
  widest: 3,
  crop: Crop { rows: [[1, 2], [2, 4], [], [], [], []], columns: [[1, 3], [2, 3], [], [], [], []] },
  labels: [
    Label { bin: :under(Spot { row: 0, column: 0 }), measure: :count, amount: 2 },
    Label { bin: :under(Spot { row: 0, column: 1 }), measure: :total, amount: 7 },
    Label { bin: :under(Spot { row: 1, column: 0 }), measure: :total, amount: 5 },
  ],
}

const solved_sheet = numbered([1, 3, 3, 2])

const solved_run =
  Run(small_puzzle, solved_sheet.finished_bed() else panic("the example has an unnumbered hole"))

fn numbered(sizes: [Int]) -> Sheet {
  var filled = small_puzzle.blank_sheet()
  for i, spot in spots(small_puzzle.side) { filled.set(spot, Limits.exactly(sizes[i])) }
  filled
}

pub fn loop_seconds() -> F64 { opening_pause + solved_run.duration() / pace + closing_pause }

pub fn scene_at(seconds: F64) -> Scene {
  still = scene.compose(small_puzzle, solved_sheet, Focus {})
  if seconds < opening_pause { return still }
  Scene {
    ..still.during(small_puzzle, solved_run, (seconds - opening_pause) * pace),
    won_for: none,
  }
}

pub fn description() -> Text {
  holes =
    spots(small_puzzle.side).map(spot => words.hole(small_puzzle, solved_sheet, spot)).join(" ")
  "An example. {words.crop(small_puzzle)} {holes}"
}

test "the example keeps the rules, and its last hole is hidden as the guide says" {
  expect small_puzzle.accepts(solved_run.bed)
  expect small_puzzle.crop.caught(solved_run.bed, :under(Spot { row: 1, column: 1 })).is_empty()
  expect scene_at(loop_seconds()).tags.map(tag => copy tag.text) == ["×2 ✓", "Σ7 ✓", "Σ5 ✓"]
}
