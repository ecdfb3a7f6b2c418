// What the marks on show settle about the potatoes. Each hole may be any size that its own limits
// allow. Unlike the solver, this takes no notice of the rule against repeats.
import ./bed { Bin, Gauge, max_gauge }
import ./crop { Crop }
import ./grid { Lane, Spot }
import ./puzzle { Label, Measure }
import ./reach { share }
import ./sheet { Sheet }

// How a potato stands with one of the holes in its lane.
pub table Fate | title: Str {
  gone         | "gone"
  too_big      | "too big"
  may_arrive   | "may arrive"
  lands        | "lands"
  arrives      | "arrives"
}

// The hole is the one after `step` others. After them all comes the crate, which any potato fits.
pub fn fate(sheet: Sheet, lane: Lane, step: Int, potato: Gauge) -> Fate {
  require lane.index() < sheet.side, 0 <= step <= sheet.side

  var may_be_gone = false
  for earlier in 0..step {
    if potato <= sheet.at(lane.spot(earlier)).low { return :gone }
    may_be_gone = may_be_gone or potato <= sheet.at(lane.spot(earlier)).high
  }

  is_crate = step == sheet.side
  if not is_crate and sheet.at(lane.spot(step)).high < potato { return :too_big }
  if may_be_gone { return :may_arrive }
  if is_crate or potato <= sheet.at(lane.spot(step)).low { :lands } else { :arrives }
}

// Where a potato gets to when its lane is tried. It stops on a hole that could go either way.
pub type Ending = drops(Spot) | stops(Spot) | rolls_off

pub fn ending(sheet: Sheet, lane: Lane, potato: Gauge) -> Ending {
  require lane.index() < sheet.side

  for step in 0..sheet.side {
    spot = lane.spot(step)
    if potato <= sheet.at(spot).low { return :drops(spot) }
    if potato <= sheet.at(spot).high { return :stops(spot) }
  }

  :rolls_off
}

pub fn Ending.bin(self, lane: Lane) -> Bin {
  match self {
    :drops(spot) | :stops(spot) => :under(spot)
    :rolls_off => :beyond(lane)
  }
}

pub type Standing = met | broken | open

// `least` and `most` are what the label's bin could hold, though not all that's between may happen.
pub data Check { label: Label, standing: Standing, least: Int, most: Int }

pub fn check(crop: Crop, sheet: Sheet, label: Label) -> Check {
  require label.bin.is_within(sheet.side)

  amounts = match label.bin {
    :under(spot) => hole_amounts(crop, sheet, spot, label.measure)
    :beyond(lane) => lane_amounts(crop, sheet, lane, sheet.side, max_gauge, label.measure)
  }

  (some(least), some(most)) = (amounts.min(), amounts.max()) else panic("the marks allow no bed")
  standing = if not amounts.has(label.amount) {
    Standing.broken
  } else if least == most {
    :met
  } else {
    :open
  }

  Check { label, standing, least, most }
}

// A hole's row and column share only the hole itself, so any amount from one goes with any from the
// other.
fn hole_amounts(crop: Crop, sheet: Sheet, spot: Spot, measure: Measure) -> List<Int> {
  require spot.is_within(sheet.side)

  var amounts = List<Int>()
  for size in sheet.at(spot).low..=sheet.at(spot).high {
    from_row = lane_amounts(crop, sheet, :row(spot.row), spot.column, size, measure)
    from_column = lane_amounts(crop, sheet, :column(spot.column), spot.row, size, measure)
    for one in from_row {
      for other in from_column { amounts.push(one + other) }
    }
  }

  amounts
}

// What a lane could put through a hole of this size that comes after `step` others. All that
// matters of those is the widest, which can be any size from their greatest lower limit to their
// greatest upper one.
fn lane_amounts(
  crop: Crop,
  sheet: Sheet,
  lane: Lane,
  step: Int,
  size: Gauge,
  measure: Measure,
) -> List<Int> {
  require lane.index() < sheet.side, 0 <= step <= sheet.side

  var low = 0, high = 0
  for earlier in 0..step {
    low = max(low, sheet.at(lane.spot(earlier)).low)
    high = max(high, sheet.at(lane.spot(earlier)).high)
  }

  var amounts = List<Int>()
  for widest in low..=high { amounts.push(share(crop.load(lane), measure, widest, size)) }
  amounts
}
