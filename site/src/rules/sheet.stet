// What's known so far about each hole. The player and the solver keep the same kind of notes.
import ./bed { Bed, Gauge }
import ./grid { Grid, Side, Spot, max_side, spots }

// A hole is at least `low` and at most `high`. When the two meet, the hole is numbered.
pub data Limits { low: Gauge, high: Gauge } where low <= high

pub fn Limits.exactly(size: Gauge) -> Limits { Limits { low: size, high: size } }

pub fn Limits.open(widest: Gauge) -> Limits { Limits { low: 1, high: widest } }

pub fn Limits.number(self) -> Gauge? {
  if @low == @high { @low } else { none }
}

pub fn Limits.has(self, size: Int) -> Bool { @low <= size <= @high }

pub fn Limits.sizes(self) -> List<Gauge> { List.filled_by(@high - @low + 1, i => Gauge(@low + i)) }

// Whether these limits rule out all that the others do, and more.
pub spec fn Limits.is_tighter_than(self, other: Limits) -> Bool {
  other.low <= @low and @high <= other.high and @high - @low < other.high - other.low
}

// `limits` has what each hole shows, which is all that hints, repeats, runs and grades go by.
// `beneath` has the limits that are noted on numbered holes. If they meet, they're what numbers the
// hole. Otherwise it was numbered outright, and they're kept for when that number comes off.
pub type Sheet {
  pub readonly side: Side,
  pub readonly widest: Gauge,
  limits: Grid<Limits>,
  beneath: Map<Spot, Limits> = Map(),
}
  claim every row in 0..max_side {
    every column in 0..max_side { @limits.rows[row][column].high <= @widest }
  }
  claim every spot, noted in @beneath {
    @limits.at(spot).number() is some(size) and noted.has(size) and noted.high <= @widest
  }

pub fn Sheet.blank(side: Side, widest: Gauge) -> Sheet {
  Sheet { side, widest, limits: Grid.filled(Limits.open(widest)) }
}

pub fn Sheet.at(self, spot: Spot) -> Limits { @limits.at(spot) }

// Whether a hole was given its number as a number, and not by limits.
pub fn Sheet.is_outright(self, spot: Spot) -> Bool {
  @at(spot).number() is not none and @beneath.get(spot) != @at(spot)
}

// A hole's limits, whether they're on show or kept beneath a number.
pub fn Sheet.noted(self, spot: Spot) -> Limits {
  claim if not @is_outright(spot) { result == @at(spot) }

  if not @is_outright(spot) { return @at(spot) }
  @beneath.get(spot) else Limits.open(@widest)
}

pub fn Sheet.spots_numbered_by_limits(self) -> List<Spot> {
  spots(@side).filter(spot => @beneath.get(spot) == @at(spot))
}

// The holes that keep a limit beneath their number.
pub fn Sheet.keeping_spots(self) -> List<Spot> {
  spots(@side).filter(spot => @is_outright(spot) and @beneath.has(spot))
}

// Replaces all of a hole's marks. If the limits meet, the hole is numbered outright.
pub fn Sheet.set(edit self, spot: Spot, limits: Limits) {
  require limits.high <= @widest

  @limits.set(spot, limits)
  _ = @beneath.swap_remove(spot)
}

// The same, except that limits that meet are still two notes, which can each be changed.
pub fn Sheet.note(edit self, spot: Spot, limits: Limits) {
  require limits.high <= @widest

  @set(spot, limits)
  if limits.number() is not none { @beneath[spot] = limits }
}

// Numbers a hole outright, and keeps beneath the number each limit that it doesn't contradict.
pub fn Sheet.give_number(edit self, spot: Spot, size: Gauge) {
  require size <= @widest

  noted = @noted(spot)
  kept = Limits {
    low: if noted.low <= size { noted.low } else { 1 },
    high: if size <= noted.high { noted.high } else { @widest },
  }

  @set(spot, Limits.exactly(size))
  if kept != Limits.open(@widest) { @beneath[spot] = kept }
}

// Gives a hole the number or the limits that have been worked out for it.
pub fn Sheet.conclude(edit self, spot: Spot, limits: Limits) {
  require limits.high <= @widest

  if limits.number() is some(size) { @give_number(spot, size) } else { @set(spot, limits) }
}

// Takes off what a hole shows, which uncovers any limits that were kept beneath it.
pub fn Sheet.rub_out(edit self, spot: Spot) {
  @set(spot, if @is_outright(spot) { @noted(spot) } else { Limits.open(@widest) })
}

// All that a sheet holds about one hole: what it shows, whether that's outright, and its limits.
pub spec fn Sheet.marks_on(self, spot: Spot) -> (Limits, Bool, Limits) {
  (@at(spot), @is_outright(spot), @noted(spot))
}

pub fn Sheet.differs_at(self, other: Sheet, spot: Spot) -> Bool {
  claim result == (@marks_on(spot) != other.marks_on(spot))

  @at(spot) != other.at(spot)
    or @is_outright(spot) != other.is_outright(spot)
    or @noted(spot) != other.noted(spot)
}

// Takes on the marks of each hole that differs between two sheets, and leaves the rest alone.
pub fn Sheet.take_changes(edit self, before: Sheet, after: Sheet) {
  require after.widest == @widest
  claim every spot: Spot {
    is_changed = spot.is_within(@side) and after.marks_on(spot) != before.marks_on(spot)
    @marks_on(spot) == if is_changed { after.marks_on(spot) } else { old @marks_on(spot) }
  }

  all = spots(@side)
  for done, spot in all {
    invariant every other: Spot {
      is_changed = all[..done].has(other) and after.marks_on(other) != before.marks_on(other)
      @marks_on(other) == if is_changed { after.marks_on(other) } else { old @marks_on(other) }
    }

    if not after.differs_at(before, spot) { continue }
    @set(spot, after.at(spot))
    if after.beneath.has(spot) { @beneath[spot] = after.noted(spot) }
  }
}

// A copy of the sheet on which one hole is given a number, to see what would follow.
pub fn Sheet.supposing(self, spot: Spot, size: Gauge) -> Sheet {
  var trial = self
  trial.set(spot, Limits.exactly(size))
  trial
}

// Whether every note on the sheet is true of this bed.
pub spec fn Sheet.allows(self, bed: Bed) -> Bool {
  bed.side == @side and every spot: Spot {
    if spot.is_within(@side) { @at(spot).has(bed.hole(spot)) }
  }
}

// Whether a bed is still in the running, as far as the notes and the rule against repeats can tell.
pub spec fn Sheet.fits(self, bed: Bed) -> Bool { @allows(bed) and bed.is_free_of_repeats() }

pub fn Sheet.unnumbered(self) -> List<Spot> {
  spots(@side).filter(spot => @at(spot).number() is none)
}

// The bed that the sheet describes, once every hole has its number.
pub fn Sheet.finished_bed(self) -> Bed? {
  claim (result is none) == any spot: Spot { spot.is_within(@side) and @at(spot).number() is none }
  claim if result is some(bed) {
    @allows(bed) and every other: Bed {
      if @allows(other) { other.matches(bed) }
    }
  }

  var holes = Grid<Gauge>.filled(1)
  all = spots(@side)
  for done, spot in all {
    invariant every earlier in all[..done] { @at(earlier).number() == holes.at(earlier) }

    holes.set(spot, try @at(spot).number())
  }

  Bed { side: @side, holes }
}

// Whether another hole in this one's row or column is already numbered `size`.
pub fn Sheet.is_taken(self, spot: Spot, size: Gauge) -> Bool {
  claim if spot.is_within(@side) {
    result == any other: Spot {
      other.is_within(@side) and spot.sees(other) and @at(other).number() == size
    }
  }

  for step in 0..@side {
    in_row = Spot { row: spot.row, column: step }
    in_column = Spot { row: step, column: spot.column }
    if in_row != spot and @at(in_row).number() == size { return true }
    if in_column != spot and @at(in_column).number() == size { return true }
  }

  false
}

pub fn Sheet.may_be(self, spot: Spot, size: Gauge) -> Bool {
  claim every bed: Bed {
    if spot.is_within(@side) and @fits(bed) and bed.hole(spot) == size { result }
  }

  @at(spot).has(size) and not @is_taken(spot, size)
}

pub fn Sheet.is_repeated(self, spot: Spot) -> Bool {
  @at(spot).number() is some(size) and @is_taken(spot, size)
}

// The numbered holes that break the rule against repeats.
pub fn Sheet.clashes(self) -> List<Spot> {
  claim every spot: Spot {
    result.has(spot)
      == (spot.is_within(@side) and @at(spot).number() is not none and any other: Spot {
        other.is_within(@side) and spot.sees(other) and @at(other) == @at(spot)
      })
  }

  spots(@side).filter(spot => @is_repeated(spot))
}

pub type Mark = exactly(Gauge) | at_least(Gauge) | at_most(Gauge) | erase

// Every hole is at least 1 and at most the widest, so those two limits note nothing.
spec fn is_a_note(mark: Mark, widest: Gauge) -> Bool {
  mark != :erase and mark != :at_least(1) and mark != :at_most(widest)
}

// Whether a hole has this mark now. Limits that meet show their number too, but a number that was
// given outright shows no limits.
pub fn Sheet.shows(self, spot: Spot, mark: Mark) -> Bool {
  claim if is_a_note(mark, @widest) {
    result == match mark {
      :exactly(size) => @at(spot).low == size == @at(spot).high
      :at_least(_) | :at_most(_) if @is_outright(spot) => false
      :at_least(size) => @at(spot).has(size) and not @at(spot).has(size - 1)
      :at_most(size) => @at(spot).has(size) and not @at(spot).has(size + 1)
      :erase => false
    }
  }

  match mark {
    :exactly(size) => @at(spot).number() == size
    :at_least(_) | :at_most(_) if @is_outright(spot) => false
    :at_least(size) => size > 1 and @at(spot).low == size
    :at_most(size) => size < @widest and @at(spot).high == size
    :erase => @at(spot) == Limits.open(@widest)
  }
}

// Whether a hole has this limit, either on show or kept beneath its number.
spec fn Sheet.holds(self, spot: Spot, limit: Mark) -> Bool {
  @shows(spot, limit)
    or (is_a_note(limit, @widest)
      and (limit == :at_least(@noted(spot).low) or limit == :at_most(@noted(spot).high)))
}

// Makes a mark, or rubs it out if it's there already. A new mark replaces a number that was given
// outright, and any limit that contradicts it.
pub fn Sheet.toggle(edit self, spot: Spot, mark: Mark) {
  require not (mark is :exactly(size) | :at_least(size) | :at_most(size) and size > @widest)
  spec was = old @at(spot)
  spec was_outright = old @is_outright(spot)
  spec had = old @noted(spot)
  spec is_rubbed_out = old @shows(spot, mark)
  claim @side == old @side and @widest == old @widest
  claim every other: Spot { other == spot or @marks_on(other) == old @marks_on(other) }

  claim (@at(spot).low, @at(spot).high) == match mark {
    :exactly(size) if not is_rubbed_out => (size, size)
    :exactly(_) if was_outright => (had.low, had.high)
    :exactly(_) | :erase => (1, @widest)
    :at_least(_) if is_rubbed_out => (1, was.high)
    :at_most(_) if is_rubbed_out => (was.low, @widest)
    :at_least(size) => (size, if had.high < size { @widest } else { had.high })
    :at_most(size) => (if size < had.low { 1 } else { had.low }, size)
  }

  // A new number keeps just the limits that it doesn't contradict, and nothing else hides any.
  claim if mark is :exactly(size) and not is_rubbed_out {
    @is_outright(spot) and every bound: Gauge {
      @holds(spot, :at_least(bound)) == (old @holds(spot, :at_least(bound)) and bound <= size)
        and @holds(spot, :at_most(bound)) == (old @holds(spot, :at_most(bound)) and size <= bound)
    }
  } else {
    @noted(spot) == @at(spot)
  }

  // No mark is ever stuck on a hole: each press of its key makes it or rubs it out, by turns.
  claim if @widest > 1 and is_a_note(mark, @widest) { @shows(spot, mark) == not is_rubbed_out }

  // Rubbing a mark out never rules out a size that the player had left open.
  claim if is_rubbed_out { @at(spot).low <= was.low and was.high <= @at(spot).high }

  // A hole never gains a limit that the player didn't press.
  claim every size: Gauge {
    every limit in [Mark.at_least(size), Mark.at_most(size)] {
      if limit != mark and @holds(spot, limit) { old @holds(spot, limit) }
    }
  }

  // Pressing one limit never loses the opposite one, unless the two contradict each other.
  claim every low: Gauge {
    every high in low..=@widest {
      (if mark == :at_most(high) and old @holds(spot, :at_least(low)) {
        @shows(spot, :at_least(low))
      })
        and if mark == :at_least(low) and old @holds(spot, :at_most(high)) {
          @shows(spot, :at_most(high))
        }
    }
  }

  kept = @noted(spot)
  is_shown = @shows(spot, mark)
  limits = match mark {
    :exactly(_) if is_shown => return @rub_out(spot)
    :exactly(size) => return @give_number(spot, size)
    :at_least(_) if is_shown => Limits { low: 1, high: kept.high }
    :at_least(low) => Limits { low, high: if low <= kept.high { kept.high } else { @widest } }
    :at_most(_) if is_shown => Limits { low: kept.low, high: @widest }
    :at_most(high) => Limits { low: if kept.low <= high { kept.low } else { 1 }, high }
    :erase => return @set(spot, Limits.open(@widest))
  }

  @note(spot, limits)
}

// Trying a number that a hole's limits allow, and rubbing it out again, costs the player nothing.
pub proof fn trial_leaves_no_trace(sheet: Sheet, spot: Spot, size: Gauge) {
  require sheet.at(spot).number() is none, sheet.at(spot).has(size)
  claim every other: Spot {
    pressed(pressed(sheet, spot, size), spot, size).marks_on(other) == sheet.marks_on(other)
  }
}

fn pressed(sheet: Sheet, spot: Spot, size: Gauge) -> Sheet {
  require size <= sheet.widest

  var marked = sheet
  marked.toggle(spot, :exactly(size))
  marked
}
