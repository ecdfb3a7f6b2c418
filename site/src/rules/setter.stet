// Making puzzles. The search is random, and only what the proved solver can finish gets out.
import random { Rng }
import ./bed { Bed, Bin, Gauge }
import ./crop { Crop }
import ./deduce
import ./grid { Lane, lanes, spots }
import ./level { BedId, Level }
import ./puzzle { Label, Measure, Puzzle }
import ./sheet { Limits, Sheet }

// After this many changes of load, a fresh bed is the better bet.
const max_reloads = 60

// How often a lane gets a potato that's too big for any hole.
const whopper_chance = 0.15

pub type Setting { pub readonly id: BedId, pub readonly puzzle: Puzzle, pub readonly answer: Bed }
  claim @puzzle.has_only_answer(@answer)

pub fn set(id: BedId) -> Setting {
  claim result.id == id

  var rng = random.stream(id.number, Int(id.level))
  loop {
    bed = draw_bed(edit rng, id.level) else continue
    if not can_be_deduced(id.level, bed) { continue }
    labelled = choose_potatoes(edit rng, id.level, bed) else continue
    puzzle = with_fewer_labels(edit rng, labelled, id.level.labels)
    if deduce.only_answer(puzzle) is some(answer) { return Setting { id, puzzle, answer } }
  }
}

// Fills the holes in order with sizes that don't repeat. It's none if that meets a dead end.
fn draw_bed(edit rng: Rng, level: Level) -> Bed? {
  var sheet = Sheet.blank(level.side, level.widest)
  for spot in spots(level.side) {
    free = every_size(level).filter(size => sheet.may_be(spot, size))
    sheet.set(spot, Limits.exactly(try rng.choice(free)))
  }

  sheet.finished_bed()
}

fn every_size(level: Level) -> List<Gauge> { Limits.open(level.widest).sizes() }

// Many beds hide too much for any crop to show. One of every size in every lane finds those early.
fn can_be_deduced(level: Level, bed: Bed) -> Bool {
  var crop = Crop {}
  for lane in lanes(level.side) { crop.set_load(lane, every_size(level)) }
  is_solvable(label_bins(level, bed, crop, telling_bins(level).map(bin => (bin, Measure.total))))
}

// If every lane has the widest hole, what rolls off its end says nothing about it.
fn telling_bins(level: Level) -> List<Bin> {
  under_holes = spots(level.side).map(spot => Bin.under(spot))
  if level.widest == level.side { return under_holes }
  under_holes + lanes(level.side).map(lane => Bin.beyond(lane))
}

fn label_bins(level: Level, bed: Bed, crop: Crop, bins: [(Bin, Measure)]) -> Puzzle {
  labels = bins.map(((bin, measure)) => Label {
    bin,
    measure,
    amount: measure.of_all(crop.caught(bed, bin)),
  })

  Puzzle { side: level.side, widest: level.widest, crop, labels }
}

// Loads each lane at random. Then, while some hole can't be deduced, it reloads that hole's row or
// column, and keeps the new load unless it leaves more in doubt.
fn choose_potatoes(edit rng: Rng, level: Level, bed: Bed) -> Puzzle? {
  var bins = List<(Bin, Measure)>(), crop = Crop {}
  for bin in telling_bins(level) {
    bins.push((bin, if rng.chance(0.5) { :count } else { :total }))
  }

  for lane in lanes(level.side) { crop.set_load(lane, draw_load(edit rng, level)) }

  var known = deduce.solve(label_bins(level, bed, crop, bins))
  for _ in 0..max_reloads {
    stuck = rng.choice(known.unnumbered()) else return label_bins(level, bed, crop, bins)
    lane: Lane = if rng.chance(0.5) { :row(stuck.row) } else { :column(stuck.column) }
    var reloaded = crop
    reloaded.set_load(lane, draw_load(edit rng, level))
    learned = deduce.solve(label_bins(level, bed, reloaded, bins))
    if doubt(learned) <= doubt(known) {
      crop = reloaded
      known = learned
    }
  }

  none
}

fn draw_load(edit rng: Rng, level: Level) -> List<Gauge> {
  var load = rng.sample(every_size(level), level.load)
  if rng.chance(whopper_chance) { load[0] = level.widest + 1 }
  load.sorted()
}

fn doubt(sheet: Sheet) -> Int {
  spots(sheet.side).sum(spot => sheet.at(spot).high - sheet.at(spot).low)
}

fn with_fewer_labels(edit rng: Rng, labelled: Puzzle, wanted: Int) -> Puzzle {
  var candidates = labelled.labels
  rng.shuffle(edit candidates)
  candidates.sort_by(label => not is_dull(labelled, label))

  var puzzle = labelled
  for spare in candidates {
    if puzzle.labels.size <= wanted { break }
    fewer = Puzzle { ..puzzle, labels: puzzle.labels.filter(label => label != spare) }
    if is_solvable(fewer) { puzzle = fewer }
  }

  puzzle
}

// These labels are the first to go. A crate is only of interest if it might catch the widest size.
fn is_dull(puzzle: Puzzle, label: Label) -> Bool {
  match label.bin {
    :under(_) => label.amount == 0
    :beyond(lane) => not puzzle.crop.load(lane).has(puzzle.widest)
  }
}

fn is_solvable(puzzle: Puzzle) -> Bool { deduce.solve(puzzle).unnumbered().is_empty() }
