// Reasoning about one bin. All that matters about the holes ahead of it is the widest in each lane,
// its screen, since the potatoes that get as far as the bin are just those bigger than that.
import ./bed { Bed, Bin, Gauge, max_gauge }
import ./crop { Crop }
import ./grid { Index, Lane, Spot }
import ./puzzle { Label, Measure, Puzzle }
import ./sheet { Sheet }

// The widest of a lane's first holes, which is 0 if there are none.
pub spec fn screen(bed: Bed, lane: Lane, holes: Int) -> Int {
  require 0 <= holes <= bed.side
  claim 0 <= result <= max_gauge
  claim every step in 0..holes { bed.hole(lane.spot(step)) <= result }
  claim if holes == 0 {
    result == 0
  } else {
    any step in 0..holes { bed.hole(lane.spot(step)) == result }
  }

  if holes == 0 {
    0
  } else {
    max(screen(bed, lane, holes - 1), bed.hole(lane.spot(holes - 1)))
  }
}

// The sizes that the widest of a lane's first holes might be, going by the sheet.
fn possible_screens(sheet: Sheet, lane: Lane, holes: Int) -> List<Int> {
  require 0 <= holes <= sheet.side
  claim every bed: Bed {
    if lane.index() < sheet.side and sheet.fits(bed) { result.has(screen(bed, lane, holes)) }
  }

  if holes == 0 { return [0] }
  var found = List<Int>()
  for size in 1..=sheet.widest {
    if may_be_screen(sheet, lane, holes, size) { found.push(size) }
  }

  found
}

// One of the holes has to be able to take this size, and none can be known to be wider.
fn may_be_screen(sheet: Sheet, lane: Lane, holes: Int, size: Gauge) -> Bool {
  var is_reached = false
  for step in 0..holes {
    if sheet.at(lane.spot(step)).low > size { return false }
    is_reached = is_reached or sheet.may_be(lane.spot(step), size)
  }

  is_reached
}

// The count or total of the potatoes that are bigger than a screen, and fit a hole behind it.
pub fn share(load: [Gauge], measure: Measure, screen_size: Int, hole: Int) -> Int {
  load.sum(potato => if screen_size < potato <= hole { measure.of_one(potato) } else { 0 })
}

// The screen's arithmetic gives the same as running the potatoes one by one.
pub proof fn share_is_delivered(load: [Gauge], measure: Measure, bed: Bed, lane: Lane, step: Int) {
  require 0 <= step <= bed.side

  spec bin = if step < bed.side { Bin.under(lane.spot(step)) } else { Bin.beyond(lane) }
  spec hole = if step < bed.side { bed.hole(lane.spot(step)) } else { max_gauge }
  claim measure.of_all(load.filter(potato => bed.bin_for(lane, potato) == bin))
    == share(load, measure, screen(bed, lane, step), hole)
}

// Whether the sheet leaves room for a label to be true.
pub fn may_read(puzzle: Puzzle, sheet: Sheet, label: Label) -> Bool {
  require label.bin.is_within(sheet.side)
  claim every bed: Bed {
    if sheet.fits(bed) and puzzle.agrees(bed, label) { result }
  }

  match label.bin {
    :under(spot) => hole_may_read(puzzle.crop, sheet, spot, label.measure, label.amount)
    :beyond(lane) => end_may_read(puzzle.crop, sheet, lane, label.measure, label.amount)
  }
}

fn end_may_read(crop: Crop, sheet: Sheet, lane: Lane, measure: Measure, amount: Int) -> Bool {
  require lane.index() < sheet.side
  claim every bed: Bed {
    if sheet.fits(bed) and measure.of_all(crop.caught(bed, :beyond(lane))) == amount { result }
  } by {
    share_is_delivered(crop.load(lane), measure, bed, lane, bed.side)
  }

  screens = possible_screens(sheet, lane, sheet.side)
  screens.any(ahead => share(crop.load(lane), measure, ahead, max_gauge) == amount)
}

fn hole_may_read(crop: Crop, sheet: Sheet, spot: Spot, measure: Measure, amount: Int) -> Bool {
  require spot.is_within(sheet.side)
  claim every bed: Bed {
    if sheet.fits(bed) and measure.of_all(crop.caught(bed, :under(spot))) == amount { result }
  }

  for size in 1..=sheet.widest {
    invariant every bed: Bed {
      if sheet.fits(bed) and measure.of_all(crop.caught(bed, :under(spot))) == amount {
        bed.hole(spot) >= size
      }
    }

    if not sheet.may_be(spot, size) { continue }
    from_row = possible_shares(crop, sheet, measure, :row(spot.row), spot.column, size)
    from_column = possible_shares(crop, sheet, measure, :column(spot.column), spot.row, size)
    if from_row.any(part => from_column.has(amount - part)) { return true }
  }

  false
}

// What one lane might put through one of its holes, if that hole is of this size.
fn possible_shares(
  crop: Crop,
  sheet: Sheet,
  measure: Measure,
  lane: Lane,
  step: Index,
  size: Gauge,
) -> List<Int> {
  require lane.index() < sheet.side, step < sheet.side
  claim every bed: Bed {
    if sheet.fits(bed) and bed.hole(lane.spot(step)) == size {
      result.has(measure.of_all(crop.delivered(bed, lane, :under(lane.spot(step)))))
    }
  } by {
    share_is_delivered(crop.load(lane), measure, bed, lane, step)
  }

  // The screen can't be the hole's own size, as that would be a repeat.
  screens = possible_screens(sheet, lane, step).filter(ahead => ahead != size)
  screens.map(ahead => share(crop.load(lane), measure, ahead, size))
}
