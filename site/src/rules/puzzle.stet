// What the player is shown, and what counts as an answer.
import ./bed { Bed, Bin, Gauge }
import ./crop { Crop }
import ./grid { Side, Spot, spots }
import ./sheet { Sheet }

// A bin's label gives either how many potatoes it caught, or their sizes added up.
pub type Measure = count | total

pub fn Measure.of_one(self, potato: Gauge) -> Int {
  match self {
    :count => 1
    :total => potato
  }
}

pub fn Measure.of_all(self, potatoes: [Gauge]) -> Int {
  claim result == if self == :count { potatoes.size } else { potatoes.sum(it => Int(it)) }

  potatoes.sum(potato => @of_one(potato))
}

pub data Label { bin: Bin, measure: Measure, amount: Int }

// Holes come in sizes from 1 to `widest`. If that's more than `side`, each lane leaves one out.
pub data Puzzle { side: Side, widest: Gauge, crop: Crop, labels: List<Label> }
  where labels.all(label => label.bin.is_within(side))

pub fn Puzzle.blank_sheet(self) -> Sheet { Sheet.blank(@side, @widest) }

pub fn Puzzle.label_on(self, bin: Bin) -> Label? { @labels.first_where(label => label.bin == bin) }

// Every hole can be picked, and so can a crate that has a label.
pub fn Puzzle.can_pick(self, bin: Bin) -> Bool {
  bin.is_within(@side) and (bin is :under(_) or @label_on(bin) is not none)
}

// Where an arrow leads. A crate comes after its lane's last hole, and leads only back to it.
pub fn Puzzle.beside(self, bin: Bin, down: Int, right: Int) -> Bin {
  require @can_pick(bin), -1 <= down <= 1, -1 <= right <= 1
  claim @can_pick(result)

  last = @side - 1
  next: Bin = match bin {
    :under(spot) if spot.column + right > last => :beyond(:row(spot.row))
    :under(spot) if spot.row + down > last => :beyond(:column(spot.column))
    :under(spot) =>
      :under(Spot { row: max(spot.row + down, 0), column: max(spot.column + right, 0) })
    :beyond(:row(row)) if right < 0 => :under(Spot { row, column: last })
    :beyond(:column(column)) if down < 0 => :under(Spot { row: last, column })
    :beyond(_) => bin
  }

  if @can_pick(next) { next } else { bin }
}

// Whether running the crop over this bed fills a bin as its label says.
pub fn Puzzle.agrees(self, bed: Bed, label: Label) -> Bool {
  label.measure.of_all(@crop.caught(bed, label.bin)) == label.amount
}

// All the rules of the puzzle.
pub spec fn Puzzle.is_answer(self, bed: Bed) -> Bool {
  bed.side == @side
    and (every spot: Spot {
      if spot.is_within(@side) { bed.hole(spot) <= @widest }
    })
    and bed.is_free_of_repeats()
    and (every label in @labels { @agrees(bed, label) })
}

pub fn Puzzle.accepts(self, bed: Bed) -> Bool {
  claim result == @is_answer(bed)

  bed.side == @side
    and spots(@side).all(spot => bed.hole(spot) <= @widest)
    and not bed.has_repeats()
    and @labels.all(label => @agrees(bed, label))
}

pub spec fn Puzzle.has_only_answer(self, answer: Bed) -> Bool {
  @is_answer(answer) and every bed: Bed {
    if @is_answer(bed) { bed.matches(answer) }
  }
}
