import codec
import sha256
import ./grid { Spot }
import ./level { BedNumber, beds_per_level }
import ./samples { bed_of, crop_of, sample_bed, sample_puzzle }

// The setter's proof doesn't say that its search ends, so this runs every search that a player can.
test "every bed on offer gets set, as its level describes" {
  set_time_limit(5m)
  level = each(Level.all)
  for number in 1..=beds_per_level {
    puzzle = set(BedId { level, number }).puzzle
    expect (puzzle.side, puzzle.widest) == (level.side, level.widest)
    expect lanes(level.side).all(lane => puzzle.crop.load(lane).size == level.load)
    expect level.labels <= puzzle.labels.size <= level.labels + 4
    expect puzzle.labels.all(label => puzzle.label_on(label.bin) == label)
  }
}

// Saved marks and shared links name a puzzle by its id alone.
test "an id keeps its puzzle" {
  first = set(BedId { level: :seedlings, number: 1 })
  expect first.answer == bed_of("321 132 213")
  expect first.puzzle.crop == crop_of("12 23 12", "13 13 23")
}

// All of a bed, written out in full, so that two beds that differ never read the same.
fn written_out(puzzle: Puzzle, answer: Bed) -> Text {
  holes = spots(puzzle.side).map(it => "{answer.hole(it)}").join("")
  loads = lanes(puzzle.side).map(lane => puzzle.crop.load(lane).map(size => "{size}").join(""))
  labels = puzzle.labels.map(label => {
    place = match label.bin {
      :under(it) => it.name()
      :beyond(lane) => lane.name()
    }

    "{place} {label.measure.name} {label.amount}"
  })

  "up to {puzzle.widest}; holes {holes}; loads {loads.join(" ")}; {labels.sorted().join(", ")}"
}

test "a bed is written out with each lane's load, and each label's bin and measure" {
  expect written_out(sample_puzzle(), sample_bed())
    == "up to 4; holes 213341432; loads 1234 24 45 133 24 34; "
      + "A1 count 3, A2 total 8, B2 total 10, row 1 total 4"
}

fn digest(level: Level) -> Text {
  beds = level.beds().map(id => {
    setting = set(id)
    written_out(setting.puzzle, setting.answer)
  })

  codec.hex(sha256.sha256(beds.join("\n")))[..16]
}

// These were recorded, not worked out. They change if the setter or the solver's strength does.
test "no bed has changed" {
  set_time_limit(5m)
  expect Level.all.map(digest) == [
    "73380106cc4cb3c1", "83aa3d04acc01b02", "7740b248acb77f23", "240e5c77bd6fffb1",
    "5b0dab31394272e9",
  ]
}

// This tries every bed that has no repeats, and shares none of the solver's reasoning.
fn count_answers(puzzle: Puzzle, sheet: Sheet, left: [Spot]) -> Int {
  spot = left.first() else return Int(sheet.finished_bed() is some(bed) and puzzle.accepts(bed))
  var count = 0
  for size in 1..=puzzle.widest {
    if sheet.may_be(spot, size) {
      count += count_answers(puzzle, sheet.supposing(spot, size), left[1..])
    }
  }

  count
}

test "trying every bed finds just one answer" {
  puzzle = set(BedId { level: each(Level.seedlings, Level.earlies), number: each(1..=10) }).puzzle
  expect count_answers(puzzle, puzzle.blank_sheet(), spots(puzzle.side)) == 1
}

test "most wonky beds have a label on a crate" {
  puzzles = List.filled_by(20, i => set(BedId { level: :wonky, number: i + 1 }).puzzle)
  expect puzzles.count(puzzle => puzzle.labels.any(label => label.bin is :beyond(_))) > 10
}
