// The sentences that the page says about holes, bins and hints.
import ./picture/tryout { Tryout }
import ./rules/argument { Argument, argue }
import ./rules/bed { Bed, Bin, Gauge }
import ./rules/grid { Lane, Spot, lanes }
import ./rules/hint { Hint }
import ./rules/outlook { Check, Standing }
import ./rules/puzzle { Label, Measure, Puzzle }
import ./rules/sheet { Limits, Sheet }

// A hint that would have to list more amounts than this just says that the label's isn't one.
const most_amounts_listed = 4

// Joins items as in "1, 2 or 3".
pub fn series(items: [Text], conjunction: Str) -> Text {
  last = items.last() else return ""
  if items.size == 1 { return last }
  "{items[..items.size - 1].join(", ")} {conjunction} {last}"
}

pub fn sizes(gauges: [Gauge], conjunction: Str) -> Text {
  series(gauges.map(size => "{size}"), conjunction)
}

pub fn capitalized(text: Str) -> Text { text[..1].upper_ascii() + text[1..] }

pub fn limits(it: Limits, widest: Gauge) -> Text {
  if it.number() is some(size) { return "size {size}" }
  match (it.low > 1, it.high < widest) {
    (true, true) => "from {it.low} to {it.high}"
    (true, false) => "at least {it.low}"
    (false, true) => "at most {it.high}"
    (false, false) => "unknown"
  }
}

pub fn bin(it: Bin) -> Text {
  match it {
    :under(spot) => "the bin under {spot.name()}"
    :beyond(lane) => "the crate at the end of {lane.name()}"
  }
}

pub fn amount(measure: Measure, number: Int) -> Text {
  if number == 0 { return "nothing" }
  match measure {
    :count => number.with_noun("potato", "potatoes")
    :total => "a total size of {number}"
  }
}

pub fn label(it: Label) -> Text {
  "{capitalized(bin(it.bin))} caught {amount(it.measure, it.amount)}."
}

// What a screen reader says of a hole.
pub fn hole(puzzle: Puzzle, sheet: Sheet, spot: Spot, check: Check? = none) -> Text {
  repeated = if sheet.is_repeated(spot) { ", repeated" } else { "" }
  marks = "{spot.name()}, {limits(sheet.at(spot), sheet.widest)}{repeated}."
  given = puzzle.label_on(:under(spot)) else return marks
  "{marks} Its bin caught {amount(given.measure, given.amount)}.{standing(check)}"
}

// What a screen reader says of a crate that has a label.
pub fn crate(lane: Lane, given: Label, check: Check?) -> Text {
  "Crate of {lane.name()}. It caught {amount(given.measure, given.amount)}.{standing(check)}"
}

fn standing(check: Check?) -> Text {
  if check is some(it) { " The label is {it.standing.name}." } else { "" }
}

// How a label stands, and the least and the most that its bin could hold.
pub fn holding(it: Check) -> Text {
  range = if it.least == it.most { "just {it.least}" } else { "from {it.least} to {it.most}" }
  is_skipped = it.standing == :broken and it.least < it.label.amount < it.most
  gap = if is_skipped { ", but never {it.label.amount}" } else { "" }
  "{capitalized(it.standing.name)}: it holds {range}{gap}."
}

// The labels that aren't open, as in "2 labels are broken: A1 and D1. 1 label is met: B3."
pub fn standings(checks: [Check]) -> Text {
  var sentences = List<Text>()
  for wanted in [Standing.broken, :met] {
    names = checks.filter(it => it.standing == wanted).map(it => match it.label.bin {
      :under(spot) => spot.name()
      :beyond(lane) => "the crate of {lane.name()}"
    })

    if names.is_empty() { continue }
    sentences.push(
      "{names.size.with_noun("label is", "labels are")} {wanted.name}: {series(names, "and")}."
    )
  }

  sentences.join(" ")
}

// What a screen reader says of the rest of the picture.
pub fn crop(puzzle: Puzzle) -> Text {
  loads = lanes(puzzle.side)
    .map(lane => "{capitalized(lane.name())} carries {sizes(puzzle.crop.load(lane), "and")}.")
  crates = puzzle.labels.filter(it => it.bin is :beyond(_)).map(label)
  (loads + crates).join(" ")
}

// How many labels a run got wrong, and the first of them.
pub fn mismatches(puzzle: Puzzle, bed: Bed) -> Text {
  wrong = puzzle.labels.filter(it => not puzzle.agrees(bed, it))
  first = wrong.first() else return ""
  caught = Label { ..first, amount: first.measure.of_all(puzzle.crop.caught(bed, first.bin)) }
  count = wrong.size.with_noun("label doesn't", "labels don't")
  "{count} match. {label(caught)} Its label says {first.amount}."
}

pub fn contents(potatoes: [Gauge]) -> Text {
  if potatoes.is_empty() { return "nothing" }
  series(potatoes.sorted().map(size => "a {size}"), "and")
}

pub fn endings(tried: Tryout) -> Text {
  told = tried.trips.map(trip => match trip.ending {
    :drops(spot) => "the {trip.size} drops through {spot.name()}"
    :stops(spot) => "the {trip.size} stops on {spot.name()}"
    :rolls_off => "the {trip.size} rolls into the crate"
  })

  "{capitalized(tried.lane.name())}: {series(told, "and")}."
}

pub fn hint(puzzle: Puzzle, sheet: Sheet, it: Hint) -> Text {
  match it {
    :mistake(spot) =>
      "Have another look at {spot.name()}. It isn't {limits(sheet.at(spot), sheet.widest)}."
    :step(step) => "{reasoning(step.spot, argue(puzzle, sheet, step))} So {step.spot.name()} is {limits(step.limits, sheet.widest)}."
  }
}

fn reasoning(spot: Spot, it: Argument) -> Text {
  match it {
    :repeats(repeats) => no_repeats(spot, repeats)
    :only_place(lane, size) =>
      "{capitalized(lane.name())} needs a {size}, and no other hole there can be one."
    :label(given, supposed, amounts, repeats) => {
      from_label = "{label(given)} If {spot.name()} were {sizes(supposed, "or")}, {outcome(given.measure, amounts)}."
      if repeats.is_empty() { from_label } else { "{from_label} {no_repeats(spot, repeats)}" }
    }
  }
}

fn no_repeats(spot: Spot, repeats: [Gauge]) -> Text {
  "{spot.name()} can't be {sizes(repeats, "or")} without repeating a size in its row or column."
}

fn outcome(measure: Measure, amounts: [Int]) -> Text {
  if amounts.is_empty() or amounts.size > most_amounts_listed { return "it couldn't have" }
  listed = series(amounts.map(number => "{number}"), "or")
  match measure {
    :count => "it would catch {listed}"
    :total => "the total would be {listed}"
  }
}
