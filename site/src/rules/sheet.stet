// What's known so far about each hole. The player and the solver keep the same kind of notes.
import ./bed { Bed, Gauge }
import ./grid { Grid, Side, Spot, spots }

// A hole is at least `low` and at most `high`. When the two meet, the hole is numbered.
pub data Limits { low: Gauge, high: Gauge } where low <= high

pub fn Limits.exactly(size: Gauge) -> Limits { Limits { low: size, high: size } }

pub fn Limits.open(widest: Gauge) -> Limits { Limits { low: 1, high: widest } }

pub fn Limits.number(self) -> Gauge? {
  if @low == @high { @low } else { none }
}

pub fn Limits.has(self, size: Int) -> Bool { @low <= size <= @high }

pub fn Limits.sizes(self) -> List<Gauge> { List.filled_by(@high - @low + 1, i => Gauge(@low + i)) }

pub type Sheet { pub readonly side: Side, pub readonly widest: Gauge, limits: Grid<Limits> }
  claim every spot: Spot { @limits.at(spot).high <= @widest }

pub fn Sheet.blank(side: Side, widest: Gauge) -> Sheet {
  Sheet { side, widest, limits: Grid.filled(Limits.open(widest)) }
}

pub fn Sheet.at(self, spot: Spot) -> Limits { @limits.at(spot) }

pub fn Sheet.set(edit self, spot: Spot, limits: Limits) {
  require limits.high <= @widest

  @limits.set(spot, limits)
}

// A copy of the sheet on which one hole is given a number, to see what would follow.
pub fn Sheet.supposing(self, spot: Spot, size: Gauge) -> Sheet {
  var trial = self
  trial.set(spot, Limits.exactly(size))
  trial
}

// Whether every note on the sheet is true of this bed.
pub spec fn Sheet.allows(self, bed: Bed) -> Bool {
  bed.side == @side and every spot: Spot {
    if spot.is_within(@side) { @at(spot).has(bed.hole(spot)) }
  }
}

// Whether a bed is still in the running, as far as the notes and the rule against repeats can tell.
pub spec fn Sheet.fits(self, bed: Bed) -> Bool { @allows(bed) and bed.is_free_of_repeats() }

pub fn Sheet.unnumbered(self) -> List<Spot> {
  spots(@side).filter(spot => @at(spot).number() is none)
}

// The bed that the sheet describes, once every hole has its number.
pub fn Sheet.finished_bed(self) -> Bed? {
  claim (result is none) == any spot: Spot { spot.is_within(@side) and @at(spot).number() is none }
  claim if result is some(bed) {
    @allows(bed) and every other: Bed {
      if @allows(other) { other.matches(bed) }
    }
  }

  var holes = Grid<Gauge>.filled(1)
  all = spots(@side)
  for done, spot in all {
    invariant every earlier in all[..done] { @at(earlier).number() == holes.at(earlier) }

    holes.set(spot, try @at(spot).number())
  }

  Bed { side: @side, holes }
}

// Whether another hole in this one's row or column is already numbered `size`.
pub fn Sheet.is_taken(self, spot: Spot, size: Gauge) -> Bool {
  claim if spot.is_within(@side) {
    result == any other: Spot {
      other.is_within(@side) and spot.sees(other) and @at(other).number() == size
    }
  }

  for step in 0..@side {
    in_row = Spot { row: spot.row, column: step }
    in_column = Spot { row: step, column: spot.column }
    if in_row != spot and @at(in_row).number() == size { return true }
    if in_column != spot and @at(in_column).number() == size { return true }
  }

  false
}

pub fn Sheet.may_be(self, spot: Spot, size: Gauge) -> Bool {
  claim every bed: Bed {
    if spot.is_within(@side) and @fits(bed) and bed.hole(spot) == size { result }
  }

  @at(spot).has(size) and not @is_taken(spot, size)
}

pub fn Sheet.is_repeated(self, spot: Spot) -> Bool {
  @at(spot).number() is some(size) and @is_taken(spot, size)
}

// The numbered holes that break the rule against repeats.
pub fn Sheet.clashes(self) -> List<Spot> { spots(@side).filter(spot => @is_repeated(spot)) }

pub type Mark = exactly(Gauge) | at_least(Gauge) | at_most(Gauge) | erase

// Whether this mark is what a hole shows now. A numbered hole shows its number and no limits.
pub fn Sheet.shows(self, spot: Spot, mark: Mark) -> Bool {
  limits = @at(spot)
  match mark {
    :exactly(size) => limits.number() == size
    :at_least(size) => limits.number() is none and size > 1 and limits.low == size
    :at_most(size) => limits.number() is none and size < @widest and limits.high == size
    :erase => limits == Limits.open(@widest)
  }
}

// Makes a mark, or rubs it out if it's there already. A new mark replaces any that contradicts it.
pub fn Sheet.toggle(edit self, spot: Spot, mark: Mark) {
  require not (mark is :exactly(size) | :at_least(size) | :at_most(size) and size > @widest)
  claim every other: Spot { other == spot or @at(other) == old @at(other) }

  open = Limits.open(@widest)
  kept = if @at(spot).number() is none { @at(spot) } else { open }
  is_shown = @shows(spot, mark)
  limits = match mark {
    :exactly(size) => if is_shown { open } else { Limits.exactly(size) }
    :at_least(_) if is_shown => Limits { low: 1, high: kept.high }
    :at_least(low) => Limits { low, high: if low <= kept.high { kept.high } else { @widest } }
    :at_most(_) if is_shown => Limits { low: kept.low, high: @widest }
    :at_most(high) => Limits { low: if kept.low <= high { kept.low } else { 1 }, high }
    :erase => open
  }

  @set(spot, limits)
}
