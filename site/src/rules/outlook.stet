// What the marks on show settle about the potatoes. Each hole may be any size that its own limits
// allow. Unlike the solver, this takes no notice of the rule against repeats.
import ./bed { Bed, Bin, Gauge, max_gauge }
import ./crop { Crop }
import ./grid { Grid, Lane, Spot, spots }
import ./puzzle { Label, Measure, Puzzle }
import ./reach { screen, share, share_is_delivered }
import ./sheet { Sheet }

// Whether some way of sizing the holes takes a potato over just this many of them.
spec fn could_pass(sheet: Sheet, lane: Lane, potato: Gauge, holes: Int) -> Bool {
  any bed: Bed {
    sheet.allows(bed) and bed.holes_passed(lane, potato) == holes
  }
}

// The count or total of what a bin catches. It's taken a lane at a time, which joins no lists.
spec fn held(crop: Crop, bed: Bed, bin: Bin, measure: Measure) -> Int {
  match bin {
    :under(spot) => measure.of_all(crop.delivered(bed, :row(spot.row), bin))
      + measure.of_all(crop.delivered(bed, :column(spot.column), bin))
    :beyond(lane) => measure.of_all(crop.delivered(bed, lane, bin))
  }
}

pub proof fn held_is_what_is_caught(crop: Crop, bed: Bed, bin: Bin, measure: Measure) {
  claim held(crop, bed, bin, measure) == measure.of_all(crop.caught(bed, bin))
}

// Whether some way of sizing the holes fills a bin with this amount.
spec fn could_hold(crop: Crop, sheet: Sheet, bin: Bin, measure: Measure, amount: Int) -> Bool {
  any bed: Bed {
    sheet.allows(bed) and held(crop, bed, bin, measure) == amount
  }
}

// How a potato stands with one of the holes in its lane.
pub table Fate | title: Str {
  gone         | "gone"
  too_big      | "too big"
  may_arrive   | "may arrive"
  lands        | "lands"
  arrives      | "arrives"
}

// The hole is the one after `step` others. After them all comes the crate, which any potato fits.
pub fn fate(sheet: Sheet, lane: Lane, step: Int, potato: Gauge) -> Fate {
  require lane.index() < sheet.side, 0 <= step <= sheet.side
  spec could_fall_before = any holes in 0..step { could_pass(sheet, lane, potato, holes) }
  spec could_land = could_pass(sheet, lane, potato, step)
  spec could_go_on = any holes in step + 1..=sheet.side { could_pass(sheet, lane, potato, holes) }
  claim (result == :gone) == (not could_land and not could_go_on)
  claim (result == :too_big) == (not could_land and could_go_on)
  claim (result == :may_arrive) == (could_land and could_fall_before)
  claim (result == :lands) == (not could_fall_before and not could_go_on)
  claim (result == :arrives) == (could_land and not could_fall_before and could_go_on)

  proof passing_goes_by_limits(sheet, lane, potato)
  var may_be_gone = false
  for earlier in 0..step {
    if potato <= sheet.at(lane.spot(earlier)).low { return :gone }
    may_be_gone = may_be_gone or potato <= sheet.at(lane.spot(earlier)).high
  }

  is_crate = step == sheet.side
  if not is_crate and sheet.at(lane.spot(step)).high < potato { return :too_big }
  if may_be_gone { return :may_arrive }
  if is_crate or potato <= sheet.at(lane.spot(step)).low { :lands } else { :arrives }
}

// Where a potato gets to when its lane is tried. It stops on a hole that could go either way.
pub type Ending = drops(Spot) | stops(Spot) | rolls_off

pub fn ending(sheet: Sheet, lane: Lane, potato: Gauge) -> Ending {
  require lane.index() < sheet.side
  claim (result == :rolls_off) == every bed: Bed {
    if sheet.allows(bed) { bed.bin_for(lane, potato) == :beyond(lane) }
  }

  // It ends at the first hole that could take it, and drops there just if nothing else could
  // happen.
  claim if result is :drops(spot) | :stops(spot) {
    any step in 0..sheet.side {
      spot == lane.spot(step)
        and could_pass(sheet, lane, potato, step)
        and (every holes in 0..step { not could_pass(sheet, lane, potato, holes) })
        and (result is :stops(_))
          == any holes in step + 1..=sheet.side { could_pass(sheet, lane, potato, holes) }
    }
  }

  proof passing_goes_by_limits(sheet, lane, potato)
  for step in 0..sheet.side {
    spot = lane.spot(step)
    if potato <= sheet.at(spot).low { return :drops(spot) }
    if potato <= sheet.at(spot).high { return :stops(spot) }
  }

  :rolls_off
}

pub fn Ending.bin(self, lane: Lane) -> Bin {
  match self {
    :drops(spot) | :stops(spot) => :under(spot)
    :rolls_off => :beyond(lane)
  }
}

pub type Standing = met | broken | open

// `least` and `most` are what the label's bin could hold, though not all that's between may happen.
pub data Check { label: Label, standing: Standing, least: Int, most: Int }

pub fn check(crop: Crop, sheet: Sheet, label: Label) -> Check {
  require label.bin.is_within(sheet.side)
  claim result.label == label
  claim (result.standing == :met) == every bed: Bed {
    if sheet.allows(bed) { held(crop, bed, label.bin, label.measure) == label.amount }
  }

  claim (result.standing == :broken)
    == not could_hold(crop, sheet, label.bin, label.measure, label.amount)
  claim could_hold(crop, sheet, label.bin, label.measure, result.least)
    and could_hold(crop, sheet, label.bin, label.measure, result.most)
  claim every bed: Bed {
    if sheet.allows(bed) {
      result.least <= held(crop, bed, label.bin, label.measure) <= result.most
    }
  }

  amounts = bin_amounts(crop, sheet, label.bin, label.measure)
  (some(least), some(most)) = (amounts.min(), amounts.max()) else panic("the marks allow no bed")
  standing = if not amounts.has(label.amount) {
    Standing.broken
  } else if least == most {
    :met
  } else {
    :open
  }

  Check { label, standing, least, most }
}

// The player is never told of a slip that they haven't made.
pub proof fn true_marks_break_no_label(puzzle: Puzzle, answer: Bed, sheet: Sheet, label: Label) {
  require puzzle.is_answer(answer), sheet.allows(answer), puzzle.labels.has(label)
  claim if check(puzzle.crop, sheet, label) returns checked { checked.standing != :broken }
}

// Each amount that a bin could hold, and no others.
fn bin_amounts(crop: Crop, sheet: Sheet, bin: Bin, measure: Measure) -> List<Int> {
  require bin.is_within(sheet.side)
  claim every bed: Bed {
    if sheet.allows(bed) { result.has(held(crop, bed, bin, measure)) }
  }

  claim every amount in result { could_hold(crop, sheet, bin, measure, amount) }

  match bin {
    :under(spot) => hole_amounts(crop, sheet, spot, measure)
    :beyond(lane) => crate_amounts(crop, sheet, lane, measure)
  }
}

fn crate_amounts(crop: Crop, sheet: Sheet, lane: Lane, measure: Measure) -> List<Int> {
  require lane.index() < sheet.side
  claim every bed: Bed {
    if sheet.allows(bed) { result.has(held(crop, bed, :beyond(lane), measure)) }
  } by {
    share_is_delivered(crop.load(lane), measure, bed, lane, bed.side)
  }

  claim every amount in result { could_hold(crop, sheet, :beyond(lane), measure, amount) }

  var amounts = List<Int>()
  for widest in screens(sheet, lane, sheet.side) {
    spec bed = sized(sheet, lane.spot(0), widest, widest, widest)
    proof share_is_delivered(crop.load(lane), measure, bed, lane, bed.side)
    amounts.push(share(crop.load(lane), measure, widest, max_gauge))
  }

  amounts
}

// A hole's row and column share only the hole itself, so any screen in one goes with any in the
// other.
fn hole_amounts(crop: Crop, sheet: Sheet, spot: Spot, measure: Measure) -> List<Int> {
  require spot.is_within(sheet.side)
  claim every bed: Bed {
    if sheet.allows(bed) { result.has(held(crop, bed, :under(spot), measure)) }
  } by {
    both_shares_are_caught(crop, bed, spot, measure)
  }

  claim every amount in result { could_hold(crop, sheet, :under(spot), measure, amount) }

  row_screens = screens(sheet, :row(spot.row), spot.column)
  column_screens = screens(sheet, :column(spot.column), spot.row)
  var amounts = List<Int>()
  for size in sheet.at(spot).low..=sheet.at(spot).high {
    invariant every smaller in sheet.at(spot).low..size {
      every across in row_screens {
        every down in column_screens {
          amounts.has(both_shares(crop, spot, measure, smaller, across, down))
        }
      }
    }

    prove every across in row_screens {
      every down in column_screens {
        could_hold(
          crop,
          sheet,
          :under(spot),
          measure,
          both_shares(crop, spot, measure, size, across, down),
        )
      }
    } by {
      screens_go_together(crop, sheet, spot, measure, size, across, down)
    }

    from_row = row_screens.map(across => share(crop.load(:row(spot.row)), measure, across, size))
    from_column =
      column_screens.map(down => share(crop.load(:column(spot.column)), measure, down, size))
    amounts.extend(sums(from_row, from_column))
  }

  amounts
}

fn sums(firsts: [Int], seconds: [Int]) -> List<Int> {
  claim every first in firsts {
    every second in seconds { result.has(first + second) }
  }

  claim every sum in result {
    any first in firsts {
      any second in seconds { sum == first + second }
    }
  }

  firsts.flat_map(first => seconds.map(second => first + second))
}

proof fn screens_go_together(
  crop: Crop,
  sheet: Sheet,
  spot: Spot,
  measure: Measure,
  size: Int,
  across: Int,
  down: Int,
) {
  require spot.is_within(sheet.side), sheet.at(spot).has(size)
  require screens(sheet, :row(spot.row), spot.column).has(across)
  require screens(sheet, :column(spot.column), spot.row).has(down)
  claim could_hold(
    crop,
    sheet,
    :under(spot),
    measure,
    both_shares(crop, spot, measure, size, across, down),
  )

  spec bed = sized(sheet, spot, size, across, down)
  both_shares_are_caught(crop, bed, spot, measure)
}

spec fn both_shares(
  crop: Crop,
  spot: Spot,
  measure: Measure,
  size: Int,
  across: Int,
  down: Int,
) -> Int {
  share(crop.load(:row(spot.row)), measure, across, size)
    + share(crop.load(:column(spot.column)), measure, down, size)
}

proof fn both_shares_are_caught(crop: Crop, bed: Bed, spot: Spot, measure: Measure) {
  require spot.is_within(bed.side)
  claim held(crop, bed, :under(spot), measure) == both_shares(
    crop,
    spot,
    measure,
    bed.hole(spot),
    screen(bed, :row(spot.row), spot.column),
    screen(bed, :column(spot.column), spot.row),
  )

  share_is_delivered(crop.load(:row(spot.row)), measure, bed, :row(spot.row), spot.column)
  share_is_delivered(crop.load(:column(spot.column)), measure, bed, :column(spot.column), spot.row)
}

// The widest of a lane's first holes, its screen, can be any size from their greatest lower limit
// to their greatest upper one.
fn screens(sheet: Sheet, lane: Lane, holes: Int) -> List<Int> {
  require lane.index() < sheet.side, 0 <= holes <= sheet.side
  claim every bed: Bed {
    if sheet.allows(bed) { result.has(screen(bed, lane, holes)) }
  }

  claim every size in result {
    (every step in 0..holes { sheet.at(lane.spot(step)).low <= size })
      and if holes == 0 {
        size == 0
      } else {
        any step in 0..holes { size <= sheet.at(lane.spot(step)).high }
      }
  }

  var low = 0, high = 0
  for step in 0..holes {
    low = max(low, sheet.at(lane.spot(step)).low)
    high = max(high, sheet.at(lane.spot(step)).high)
  }

  List.filled_by(high - low + 1, i => low + i)
}

// The proofs show that something could happen by this bed. One hole is as near to `size` as its
// limits allow, the rest of its row to `across`, and all others to `down`.
fn sized(sheet: Sheet, spot: Spot, size: Int, across: Int, down: Int) -> Bed {
  claim sheet.allows(result)
  claim every it: Spot {
    wanted = if it == spot { size } else if it.row == spot.row { across } else { down }
    if it.is_within(sheet.side) {
      result.hole(it) == wanted.clamp(sheet.at(it).low, sheet.at(it).high)
    }
  }

  var holes = Grid<Gauge>.filled(1)
  all = spots(sheet.side)
  for done, it in all {
    invariant every earlier in all[..done] {
      aim = if earlier == spot { size } else if earlier.row == spot.row { across } else { down }
      holes.at(earlier) == aim.clamp(sheet.at(earlier).low, sheet.at(earlier).high)
    }

    wanted = if it == spot { size } else if it.row == spot.row { across } else { down }
    holes.set(it, wanted.clamp(sheet.at(it).low, sheet.at(it).high))
  }

  Bed { side: sheet.side, holes }
}

proof fn passing_goes_by_limits(sheet: Sheet, lane: Lane, potato: Gauge) {
  require lane.index() < sheet.side
  claim every holes in 0..=sheet.side {
    could_pass(sheet, lane, potato, holes)
      == ((every step in 0..holes { sheet.at(lane.spot(step)).low < potato })
        and (holes == sheet.side or potato <= sheet.at(lane.spot(holes)).high))
  } by {
    spec bed = if holes < sheet.side {
      sized(sheet, lane.spot(holes), max_gauge, 1, 1)
    } else {
      sized(sheet, lane.spot(0), 1, 1, 1)
    }

    prove sheet.allows(bed) and could_pass(sheet, lane, potato, bed.holes_passed(lane, potato))
  }
}
