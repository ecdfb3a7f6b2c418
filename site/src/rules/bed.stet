// A bed of holes, and where a potato falls on it.
import ./grid { Grid, Lane, Side, Spot, spots }

pub const max_gauge = 7

// The size of a hole or a potato.
pub type Gauge = Int where 1 <= it <= max_gauge

// Each hole has one bin, which its row and its column share. Each lane has another at its far end.
pub type Bin = under(Spot) | beyond(Lane)

pub data Bed { side: Side, holes: Grid<Gauge> }

pub fn Bed.hole(self, spot: Spot) -> Gauge { @holes.at(spot) }

// Whether two beds have the same holes. The spots past `side` aren't part of a bed.
pub spec fn Bed.matches(self, other: Bed) -> Bool {
  @side == other.side and every spot: Spot {
    if spot.is_within(@side) { @hole(spot) == other.hole(spot) }
  }
}

// How many holes a potato passes over before it drops. It's `side` if the potato rolls off the end.
pub fn Bed.holes_passed(self, lane: Lane, potato: Gauge) -> Int {
  claim 0 <= result <= @side
  claim every step in 0..result { @hole(lane.spot(step)) < potato }
  claim result == @side or potato <= @hole(lane.spot(result))

  for step in 0..@side {
    if potato <= @hole(lane.spot(step)) { return step }
  }

  @side
}

pub fn Bed.bin_for(self, lane: Lane, potato: Gauge) -> Bin {
  claim result == :beyond(lane) or any step in 0..@side {
    result == :under(lane.spot(step))
      and every earlier in 0..step { @hole(lane.spot(earlier)) < potato }
  }

  // A potato never squeezes through a hole that's too small, or rolls off past one that it fits.
  claim if result is :under(spot) { potato <= @hole(spot) }
  claim (result == :beyond(lane)) == every step in 0..@side { @hole(lane.spot(step)) < potato }

  passed = @holes_passed(lane, potato)
  if passed < @side { :under(lane.spot(passed)) } else { :beyond(lane) }
}

// The rule that no size of hole repeats in a row or column.
pub spec fn Bed.is_free_of_repeats(self) -> Bool {
  every a: Spot {
    every b: Spot {
      if a.is_within(@side) and b.is_within(@side) and a.sees(b) { @hole(a) != @hole(b) }
    }
  }
}

// The same rule as a potato meets it, which doesn't rest on `sees`: no lane has a size twice.
pub proof fn repeats_are_along_lanes(bed: Bed) {
  claim bed.is_free_of_repeats() == every lane: Lane {
    every later in 0..bed.side {
      every earlier in 0..later {
        lane.index() >= bed.side or bed.hole(lane.spot(earlier)) != bed.hole(lane.spot(later))
      }
    }
  }

  prove every spot: Spot {
    Lane.row(spot.row).spot(spot.column) == spot and Lane.column(spot.column).spot(spot.row) == spot
  }
}

pub fn Bed.has_repeats(self) -> Bool {
  claim result == not @is_free_of_repeats()

  all = spots(@side)
  all.any(a => all.any(b => a.sees(b) and @hole(a) == @hole(b)))
}

pub fn Bin.is_within(self, side: Side) -> Bool {
  match self {
    :under(spot) => spot.is_within(side)
    :beyond(lane) => lane.index() < side
  }
}

// The lanes that lead to a bin, each with how many holes come before it.
pub fn Bin.approaches(self, side: Side) -> List<(Lane, Int)> {
  match self {
    :under(spot) => [(:row(spot.row), spot.column), (:column(spot.column), spot.row)]
    :beyond(lane) => [(lane, side)]
  }
}

// Whether a hole is this bin's own, or one that potatoes pass on their way here.
pub fn Bin.depends_on(self, hole: Spot) -> Bool {
  match self {
    :under(spot) =>
      (hole == spot or hole.sees(spot)) and hole.row <= spot.row and hole.column <= spot.column
    :beyond(:row(row)) => hole.row == row
    :beyond(:column(column)) => hole.column == column
  }
}
