// Solving a puzzle as a person would, by tightening one hole's limits at a time. Nothing here
// guesses, and no step can lose an answer.
import ./bed { Bed, Gauge }
import ./grid { Lane, Spot }
import ./puzzle { Label, Puzzle }
import ./reach
import ./sheet { Limits, Sheet }

// Why a hole can't be some size. Each reason also passes over the sizes that would repeat.
pub type Reason = repeats | only_place(lane: Lane, size: Gauge) | label(Label)

pub spec fn is_given(puzzle: Puzzle, reason: Reason) -> Bool {
  match reason {
    :repeats => true
    :only_place(lane, size) =>
      puzzle.widest == puzzle.side and lane.index() < puzzle.side and size <= puzzle.widest
    :label(label) => puzzle.labels.has(label)
  }
}

// The reasons that have a bearing on a hole, with the simplest first.
pub fn reasons_for(puzzle: Puzzle, spot: Spot) -> List<Reason> {
  require spot.is_within(puzzle.side)
  claim every reason in result { is_given(puzzle, reason) }

  var reasons: List<Reason> = [:repeats]

  // A lane only has to hold every size if there's none to spare.
  if puzzle.widest == puzzle.side {
    for size in 1..=puzzle.widest {
      reasons.push(:only_place(:row(spot.row), size))
      reasons.push(:only_place(:column(spot.column), size))
    }
  }

  for label in puzzle.labels {
    if label.bin.depends_on(spot) { reasons.push(:label(label)) }
  }

  reasons
}

// With as many holes as sizes and no repeats, a lane has a hole of every size.
pub proof fn lane_has_every_size(puzzle: Puzzle, bed: Bed, lane: Lane, size: Gauge) {
  require puzzle.is_answer(bed), is_given(puzzle, :only_place(lane, size))
  claim any step in 0..bed.side { bed.hole(lane.spot(step)) == size }

  spec steps = range_list(0, bed.side)
  pigeonhole_in_range(steps, step => Int(bed.hole(lane.spot(step))), 1, bed.side + 1)
}

fn is_only_place(sheet: Sheet, lane: Lane, spot: Spot, size: Gauge) -> Bool {
  for step in 0..sheet.side {
    if lane.spot(step) != spot and sheet.may_be(lane.spot(step), size) { return false }
  }

  true
}

fn rules_out(puzzle: Puzzle, sheet: Sheet, spot: Spot, size: Gauge, reason: Reason) -> Bool {
  proved require sheet.side == puzzle.side, spot.is_within(puzzle.side), is_given(puzzle, reason)
  claim every bed: Bed {
    if result and puzzle.is_answer(bed) and sheet.allows(bed) { bed.hole(spot) != size }
  } by {
    if reason is :only_place(lane, needed) { lane_has_every_size(puzzle, bed, lane, needed) }
  }

  if not sheet.may_be(spot, size) { return true }
  match reason {
    :repeats => false
    :only_place(lane, needed) => size != needed and is_only_place(sheet, lane, spot, needed)
    :label(label) => not reach.may_read(puzzle, sheet.supposing(spot, size), label)
  }
}

// Whether the reason rules out each size that these limits trim off, and leaves no more to trim.
pub spec fn is_trimmed(
  puzzle: Puzzle,
  sheet: Sheet,
  spot: Spot,
  reason: Reason,
  limits: Limits,
) -> Bool {
  require sheet.side == puzzle.side, spot.is_within(puzzle.side), is_given(puzzle, reason)

  sheet.at(spot).low <= limits.low
    and limits.high <= sheet.at(spot).high
    and (every size: Gauge {
      if sheet.at(spot).has(size) and not limits.has(size) {
        rules_out(puzzle, sheet, spot, size, reason)
      }
    })
    and (limits.low == limits.high
      or not (rules_out(puzzle, sheet, spot, limits.low, reason)
        or rules_out(puzzle, sheet, spot, limits.high, reason)))
}

// A hole's limits, once every size that the reason rules out is trimmed from each end.
pub fn tightened(puzzle: Puzzle, sheet: Sheet, spot: Spot, reason: Reason) -> Limits {
  proved require sheet.side == puzzle.side, spot.is_within(puzzle.side), is_given(puzzle, reason)
  claim sheet.at(spot).low <= result.low and result.high <= sheet.at(spot).high
  claim is_trimmed(puzzle, sheet, spot, reason, result)
  claim every bed: Bed {
    if puzzle.is_answer(bed) and sheet.allows(bed) { result.has(bed.hole(spot)) }
  }

  var low = sheet.at(spot).low, high = sheet.at(spot).high
  while low < high and rules_out(puzzle, sheet, spot, low, reason) { low += 1 }
  while low < high and rules_out(puzzle, sheet, spot, high, reason) { high -= 1 }
  Limits { low, high }
}

spec fn keeps_answers(puzzle: Puzzle, sheet: Sheet) -> Bool {
  sheet.side == puzzle.side and every bed: Bed {
    if puzzle.is_answer(bed) { sheet.allows(bed) }
  }
}

// All that can be deduced from a blank sheet.
pub fn solve(puzzle: Puzzle) -> Sheet {
  claim keeps_answers(puzzle, result)

  var sheet = puzzle.blank_sheet()
  loop {
    before = copy sheet
    for spot in sheet.unnumbered() { tighten_fully(puzzle, edit sheet, spot) }

    if sheet == before { return sheet }
  }
}

fn tighten_fully(puzzle: Puzzle, edit sheet: Sheet, spot: Spot) {
  proved require keeps_answers(puzzle, sheet), spot.is_within(puzzle.side)
  claim keeps_answers(puzzle, sheet)

  for reason in reasons_for(puzzle, spot) {
    sheet.set(spot, tightened(puzzle, sheet, spot, reason))
  }
}

// The answer, if deduction alone reaches it. There's then no other.
pub fn only_answer(puzzle: Puzzle) -> Bed? {
  claim if result is some(answer) { puzzle.has_only_answer(answer) }

  answer = try solve(puzzle).finished_bed()
  if puzzle.accepts(answer) { answer } else { none }
}
