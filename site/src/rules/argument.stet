// The facts that a hint gives for its step. words.stet only puts them into sentences.
import ./bed { Bed, Bin, Gauge }
import ./crop { Crop }
import ./deduce
import ./grid { Lane, Spot }
import ./hint { Step, next_hint }
import ./puzzle { Label, Measure, Puzzle }
import ./reach
import ./setter { Setting }
import ./sheet { Limits, Sheet }

// `repeats` are sizes that the hole's row or column already has. If the hole were one of the
// `supposed` sizes, the label's bin would catch one of the `amounts`.
pub type Argument =
  | repeats(repeats: List<Gauge>)
  | only_place(lane: Lane, size: Gauge)
  | label(given: Label, supposed: List<Gauge>, amounts: List<Int>, repeats: List<Gauge>)

// Every fact that a hint gives is true, and together they're enough for its step.
pub proof fn hints_argue_soundly(setting: Setting, sheet: Sheet) {
  require sheet.side == setting.puzzle.side
  claim if next_hint(setting, sheet) returns some(:step(step)) {
    if argue(setting.puzzle, sheet, step) returns argument {
      is_sound(setting.puzzle, sheet, step, argument)
    }
  }
}

spec fn is_sound(puzzle: Puzzle, sheet: Sheet, step: Step, argument: Argument) -> Bool {
  opaque
  match argument {
    :repeats(repeats) =>
      are_taken(sheet, step.spot, repeats) and drops_just(sheet, step, repeats, [])
    :only_place(lane, size) =>
      step.limits == Limits.exactly(size) and is_only_place(puzzle, sheet, step.spot, lane, size)
    :label(given, supposed, amounts, repeats) => puzzle.labels.has(given)
      and not amounts.has(given.amount)
      and would_catch(puzzle, sheet, step.spot, given, supposed, amounts)
      and are_taken(sheet, step.spot, repeats)
      and drops_just(sheet, step, repeats, supposed)
  }
}

// The sizes that are argued against are exactly those that the step takes away.
spec fn drops_just(sheet: Sheet, step: Step, repeats: [Gauge], supposed: [Gauge]) -> Bool {
  every size: Gauge {
    (repeats.has(size) or supposed.has(size))
      == (sheet.at(step.spot).has(size) and not step.limits.has(size))
  }
}

spec fn are_taken(sheet: Sheet, spot: Spot, sizes: [Gauge]) -> Bool {
  every size in sizes {
    any other: Spot {
      other.is_within(sheet.side) and spot.sees(other) and sheet.at(other).number() == size
    }
  }
}

// The lane needs a hole of this size, and the marks leave no other place for it.
spec fn is_only_place(puzzle: Puzzle, sheet: Sheet, spot: Spot, lane: Lane, size: Gauge) -> Bool {
  every bed: Bed {
    (if puzzle.is_answer(bed) {
      any step in 0..bed.side { bed.hole(lane.spot(step)) == size }
    })
      and if sheet.fits(bed) {
        every step in 0..bed.side { lane.spot(step) == spot or bed.hole(lane.spot(step)) != size }
      }
  }
}

// This goes for every way to number the other holes that keeps to the marks and has no repeats.
spec fn would_catch(
  puzzle: Puzzle,
  sheet: Sheet,
  spot: Spot,
  given: Label,
  supposed: [Gauge],
  amounts: [Int],
) -> Bool {
  every bed: Bed {
    if sheet.fits(bed) and supposed.has(bed.hole(spot)) {
      amounts.has(given.measure.of_all(puzzle.crop.caught(bed, given.bin)))
    }
  }
}

pub fn argue(puzzle: Puzzle, sheet: Sheet, step: Step) -> Argument {
  claim every answer: Bed {
    if step.is_deduced(puzzle, sheet) and puzzle.is_answer(answer) and sheet.allows(answer) {
      is_sound(puzzle, sheet, step, result)
    }
  }

  dropped = step.dropped(sheet)
  repeats = dropped.filter(size => sheet.is_taken(step.spot, size))
  others = dropped.filter(size => not sheet.is_taken(step.spot, size))
  if others.is_empty() { return :repeats(repeats) }
  match step.reason {
    :repeats => :repeats(repeats)
    :only_place(lane, size) => {
      prove every answer: Bed {
        if step.is_deduced(puzzle, sheet) and puzzle.is_answer(answer) and sheet.allows(answer) {
          is_sound(puzzle, sheet, step, :only_place(lane, size))
        }
      } by {
        only_place_is_sound(puzzle, sheet, step, lane, size, others[0], answer)
      }

      :only_place(lane, size)
    }
    :label(given) =>
      :label(given, others, possible_amounts(puzzle, sheet, step.spot, given, others), repeats)
  }
}

// If "the only place" rules out any size that isn't a repeat, it rules out all but the one needed.
proof fn only_place_is_sound(
  puzzle: Puzzle,
  sheet: Sheet,
  step: Step,
  lane: Lane,
  size: Gauge,
  other: Gauge,
  answer: Bed,
) {
  require step.is_deduced(puzzle, sheet), step.reason == :only_place(lane, size)
  require puzzle.is_answer(answer), sheet.allows(answer)
  require sheet.may_be(step.spot, other), not step.limits.has(other)
  claim step.limits == Limits.exactly(size)
  claim is_only_place(puzzle, sheet, step.spot, lane, size)

  prove every bed: Bed {
    if puzzle.is_answer(bed) {
      any at in 0..bed.side { bed.hole(lane.spot(at)) == size }
    }
  } by {
    deduce.lane_has_every_size(puzzle, bed, lane, size)
  }

  // The answer has this size in the lane and has nowhere else to put it, so it's never trimmed off.
  prove answer.hole(step.spot) == size
}

// What a label's bin might catch if a hole had one of the supposed sizes.
fn possible_amounts(
  puzzle: Puzzle,
  sheet: Sheet,
  spot: Spot,
  given: Label,
  supposed: [Gauge],
) -> List<Int> {
  require given.bin.is_within(sheet.side), supposed.all(size => size <= sheet.widest)
  claim would_catch(puzzle, sheet, spot, given, supposed, result)
  claim if result.has(given.amount) {
    any size in supposed { reach.may_read(puzzle, sheet.supposing(spot, size), given) }
  }

  most = given.measure.of_all(puzzle.crop.riding_to(given.bin))
  prove every bed: Bed {
    0 <= given.measure.of_all(puzzle.crop.caught(bed, given.bin)) <= most
  } by {
    catches_at_most_what_rides(puzzle.crop, bed, given.bin, given.measure)
  }

  var amounts = List<Int>()
  for amount in 0..most + 1 {
    invariant every bed: Bed {
      caught = given.measure.of_all(puzzle.crop.caught(bed, given.bin))
      if sheet.fits(bed) and supposed.has(bed.hole(spot)) and caught < amount {
        amounts.has(caught)
      }
    }

    prove every bed: Bed {
      if sheet.fits(bed) and supposed.has(bed.hole(spot)) {
        sheet.supposing(spot, bed.hole(spot)).fits(bed)
      }
    }

    reading = Label { ..given, amount }
    if supposed.any(size => reach.may_read(puzzle, sheet.supposing(spot, size), reading)) {
      amounts.push(amount)
    }
  }

  amounts
}

proof fn catches_at_most_what_rides(crop: Crop, bed: Bed, bin: Bin, measure: Measure) {
  claim 0 <= measure.of_all(crop.caught(bed, bin)) <= measure.of_all(crop.riding_to(bin))

  match bin {
    // A hole's bin has two lanes' deliveries, and a crate has one.
    :under(spot) => {
      delivers_at_most_its_load(crop.load(:row(spot.row)), bed, :row(spot.row), bin)
      delivers_at_most_its_load(crop.load(:column(spot.column)), bed, :column(spot.column), bin)
    }
    :beyond(lane) => delivers_at_most_its_load(crop.load(lane), bed, lane, bin)
  }
}

proof fn delivers_at_most_its_load(load: [Gauge], bed: Bed, lane: Lane, bin: Bin) {
  claim 0
    <= load.filter(potato => bed.bin_for(lane, potato) == bin).sum(it => Int(it))
    <= load.sum(it => Int(it))

  if load.size > 0 {
    delivers_at_most_its_load(load[..load.size - 1], bed, lane, bin)
  }
}
