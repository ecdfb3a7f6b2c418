// Choosing the next thing to tell a player who's stuck.
import ./bed { Bed, Gauge }
import ./deduce { Reason }
import ./grid { Spot, spots }
import ./puzzle { Puzzle }
import ./setter { Setting }
import ./sheet { Limits, Sheet }

// A hole's new limits, and why.
pub data Step { spot: Spot, limits: Limits, reason: Reason }

// Whether a step is the one that the solver takes for its hole and its reason.
pub spec fn Step.is_deduced(self, puzzle: Puzzle, sheet: Sheet) -> Bool {
  sheet.side == puzzle.side
    and @spot.is_within(puzzle.side)
    and deduce.is_given(puzzle, @reason)
    and deduce.is_trimmed(puzzle, sheet, @spot, @reason, @limits)
}

pub type Hint = mistake(Spot) | step(Step)

pub fn Hint.spot(self) -> Spot {
  match self {
    :mistake(spot) => spot
    :step(step) => step.spot
  }
}

// A wrong mark comes first, since anything that's deduced from it could be wrong too.
pub fn next_hint(setting: Setting, sheet: Sheet) -> Hint? {
  require sheet.side == setting.puzzle.side
  claim (result is some(:mistake(_))) == not sheet.allows(setting.answer)
  claim if result is some(:mistake(spot)) { not sheet.at(spot).has(setting.answer.hole(spot)) }
  claim if result is some(hint) { hint.spot().is_within(sheet.side) }
  claim if result is some(:step(step)) {
    step.limits.has(setting.answer.hole(step.spot))
      and step.limits.is_tighter_than(sheet.at(step.spot))
      and step.is_deduced(setting.puzzle, sheet)
  }

  wrong = spots(sheet.side).first_where(spot => not sheet.at(spot).has(setting.answer.hole(spot)))
  if wrong is some(spot) { return :mistake(spot) }
  :step(try open_steps(setting.puzzle, sheet).min_by(step => effort(sheet, step)))
}

fn open_steps(puzzle: Puzzle, sheet: Sheet) -> List<Step> {
  proved require sheet.side == puzzle.side
  claim every step in result {
    step.is_deduced(puzzle, sheet)
      and step.limits.is_tighter_than(sheet.at(step.spot))
      and every bed: Bed {
        if puzzle.is_answer(bed) and sheet.allows(bed) { step.limits.has(bed.hole(step.spot)) }
      }
  }

  var steps = List<Step>()
  for spot in sheet.unnumbered() {
    for reason in deduce.reasons_for(puzzle, spot) {
      limits = deduce.tightened(puzzle, sheet, spot, reason)
      if limits != sheet.at(spot) { steps.push(Step { spot, limits, reason }) }
    }
  }

  steps
}

// The sizes that a step takes away from its hole.
pub fn Step.dropped(self, sheet: Sheet) -> List<Gauge> {
  claim every size: Gauge {
    result.has(size) == (sheet.at(@spot).has(size) and not @limits.has(size))
  }

  sheet.at(@spot).sizes().filter(size => not @limits.has(size))
}

// How hard a step is to see, for what it gives. A label is harder to use for each hole ahead of it
// that's still unnumbered. A limit that only trims off repeats is hardly worth writing down.
fn effort(sheet: Sheet, step: Step) -> Int {
  is_numbered = step.limits.number() is not none
  if not is_numbered and step.dropped(sheet).all(size => sheet.is_taken(step.spot, size)) {
    return 100
  }

  thought = match step.reason {
    :repeats => 0
    :only_place(_, _) => 3
    :label(label) => 2 * sheet.unnumbered().count(spot => label.bin.depends_on(spot))
  }

  thought + if is_numbered { 0 } else { 3 }
}

// The marks once Mark it or Rub it out has acted on a hint.
pub fn follow(shown: Hint, marks: Sheet) -> Sheet {
  require not (shown is :step(step) and step.limits.high > marks.widest)
  claim every other: Spot {
    other == shown.spot() or result.marks_on(other) == marks.marks_on(other)
  }

  // Mark it gives the hole just what the hint concluded, and a number keeps the hole's limits.
  claim if shown is :step(step) { result.at(step.spot) == step.limits }
  claim if shown is :step(step)
      and step.limits.is_tighter_than(marks.at(step.spot))
      and step.limits.number() is not none {
    result.is_outright(step.spot) and result.noted(step.spot) == marks.at(step.spot)
  }

  // Rub it out takes off just a number that was given outright, or else the hole's limits.
  claim if shown is :mistake(spot) {
    result.noted(spot) == result.at(spot)
      and result.at(spot)
        == if marks.is_outright(spot) { marks.noted(spot) } else { Limits.open(marks.widest) }
  }

  var marked = marks
  match shown {
    :step(step) => marked.conclude(step.spot, step.limits)
    :mistake(spot) => marked.rub_out(spot)
  }

  marked
}
