// What the marks on show settle about the potatoes. Each hole may be any size that its own limits
// allow. Unlike the solver, this takes no notice of the rule against repeats.
import ./bed { Gauge }
import ./grid { Lane }
import ./sheet { Sheet }

// How a potato stands with one of the holes in its lane.
pub table Fate | title: Str {
  gone         | "gone"
  too_big      | "too big"
  may_arrive   | "may arrive"
  lands        | "lands"
  arrives      | "arrives"
}

// The hole is the one after `step` others. After them all comes the crate, which any potato fits.
pub fn fate(sheet: Sheet, lane: Lane, step: Int, potato: Gauge) -> Fate {
  require lane.index() < sheet.side, 0 <= step <= sheet.side

  var may_be_gone = false
  for earlier in 0..step {
    if potato <= sheet.at(lane.spot(earlier)).low { return :gone }
    may_be_gone = may_be_gone or potato <= sheet.at(lane.spot(earlier)).high
  }

  is_crate = step == sheet.side
  if not is_crate and sheet.at(lane.spot(step)).high < potato { return :too_big }
  if may_be_gone { return :may_arrive }
  if is_crate or potato <= sheet.at(lane.spot(step)).low { :lands } else { :arrives }
}
