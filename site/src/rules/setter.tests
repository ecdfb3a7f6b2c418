import ./grid { Spot }
import ./level { BedNumber, beds_per_level }
import ./samples { bed_of, crop_of }

// The setter's proof doesn't say that its search ends, so this runs every search that a player can.
test "every bed on offer gets set, as its level describes" {
  set_time_limit(5m)
  level = each(Level.all)
  for number in 1..=beds_per_level {
    puzzle = set(BedId { level, number }).puzzle
    expect (puzzle.side, puzzle.widest) == (level.side, level.widest)
    expect lanes(level.side).all(lane => puzzle.crop.load(lane).size == level.load)
    expect level.labels <= puzzle.labels.size <= level.labels + 4
    expect puzzle.labels.all(label => puzzle.label_on(label.bin) == label)
  }
}

// Saved marks and shared links name a puzzle by its id alone.
test "an id keeps its puzzle" {
  first = set(BedId { level: :seedlings, number: 1 })
  expect first.answer == bed_of("321 132 213")
  expect first.puzzle.crop == crop_of("12 23 12", "13 13 23")
}

fn fingerprint(id: BedId) -> Int {
  setting = set(id)
  holes = spots(id.level.side).sum(it => (it.row * 7 + it.column + 1) * setting.answer.hole(it))
  labels = setting.puzzle.labels.sum(it => it.amount)
  potatoes = lanes(id.level.side).sum(lane => Measure.total.of_all(setting.puzzle.crop.load(lane)))
  id.number * (holes + labels + potatoes)
}

// These sums were recorded, not worked out. They change if the setter or the solver's strength
// does.
test "no bed has changed" {
  set_time_limit(5m)
  expect Level.all.map(level => level.beds().sum(fingerprint))
    == [1025641, 3102106, 7132793, 8244871, 14581097]
}

// This tries every bed that has no repeats, and shares none of the solver's reasoning.
fn count_answers(puzzle: Puzzle, sheet: Sheet, left: [Spot]) -> Int {
  spot = left.first() else return Int(sheet.finished_bed() is some(bed) and puzzle.accepts(bed))
  var count = 0
  for size in 1..=puzzle.widest {
    if sheet.may_be(spot, size) {
      count += count_answers(puzzle, sheet.supposing(spot, size), left[1..])
    }
  }

  count
}

test "trying every bed finds just one answer" {
  puzzle = set(BedId { level: each(Level.seedlings, Level.earlies), number: each(1..=10) }).puzzle
  expect count_answers(puzzle, puzzle.blank_sheet(), spots(puzzle.side)) == 1
}

test "most wonky beds have a label on a crate" {
  puzzles = List.filled_by(20, i => set(BedId { level: :wonky, number: i + 1 }).puzzle)
  expect puzzles.count(puzzle => puzzle.labels.any(label => label.bin is :beyond(_))) > 10
}
