// Reads a hint as a doubtful player would, from its words alone, and tries each statement by hand.
// It shares nothing with words.stet or with the solver's reasoning.
import ./rules/bed { Bin }
import ./rules/grid { Lane, Spot, spots }
import ./rules/puzzle { Label, Measure, Puzzle }
import ./rules/samples { spot }
import ./rules/sheet { Limits, Sheet }

// Checks every sentence of a hint about one hole, and gives the sizes that the hint leaves it.
pub fn sizes_left(puzzle: Puzzle, sheet: Sheet, hole: Spot, hint: Str) -> List<Int> {
  var left = from_to(sheet.at(hole).low, sheet.at(hole).high), cited: Label? = none
  sentences = (hint.strip_suffix(".") else panic("no full stop: {hint}")).split_text(". ").list()
  for sentence in sentences[..sentences.size - 1] {
    if sentence.starts_with("The ") {
      cited = read_label(puzzle, sentence)
    } else if sentence.strip_prefix("If {hole.name()} were ") is some(rest) {
      label = cited else panic("no label comes before: {sentence}")
      strike_out(edit left, read_supposition(puzzle, sheet, hole, label, rest))
    } else if sentence.strip_prefix("{hole.name()} can't be ") is some(rest) {
      expect rest.ends_with(" without repeating a size in its row or column")
      expect numbers(rest).all(size => is_used_nearby(sheet, hole, size))
      strike_out(edit left, numbers(rest))
    } else {
      needed = read_only_place(puzzle, sheet, hole, sentence)
      left.retain(size => size == needed)
    }
  }

  conclusion = sentences[sentences.size - 1].strip_prefix("So {hole.name()} is ")
  expect read_limits(conclusion else panic("no conclusion: {hint}"), puzzle.widest) == left
  left
}

fn strike_out(edit left: List<Int>, sizes: [Int]) {
  expect not sizes.is_empty() and sizes.all(size => left.has(size))
  left.retain(size => not sizes.has(size))
}

// The puzzle has to have the label that the sentence quotes.
fn read_label(puzzle: Puzzle, sentence: Str) -> Label {
  (place, some(caught)) = sentence.cut_text(" caught ") else panic("not a label: {sentence}")
  bin: Bin = if place.strip_prefix("The crate at the end of ") is some(lane) {
    :beyond(read_lane(lane))
  } else {
    :under(spot(place.strip_prefix("The bin under ") else panic("not a bin: {place}")))
  }

  label = puzzle.label_on(bin) else panic("there's no such label: {sentence}")
  expect numbers(caught) == if caught == "nothing" { List<Int>() } else { [label.amount] }
  expect match label.measure {
    _ if label.amount == 0 => caught == "nothing"
    :count => caught.contains(" potato")
    :total => caught.starts_with("a total size of ")
  }

  label
}

// Reads the end of "If A1 were 1 or 2, the total would be 2 or 4", and gives the sizes it rules
// out.
fn read_supposition(
  puzzle: Puzzle,
  sheet: Sheet,
  hole: Spot,
  label: Label,
  text: Str,
) -> List<Int> {
  lead = if label.measure == :count { ", it would catch " } else { ", the total would be " }
  (sizes, listed) = text.cut_text(lead)
  expect listed is not none or text.ends_with(", it couldn't have")
  for size in numbers(sizes) {
    var supposed = sheet
    supposed.set(hole, Limits.exactly(size))
    possible = bin_amounts(puzzle, supposed, label)
    expect not possible.has(label.amount)
    if listed is some(amounts) {
      expect possible.all(amount => numbers(amounts).has(amount))
      expect not numbers(amounts).has(label.amount)
    }
  }

  numbers(sizes)
}

fn read_only_place(puzzle: Puzzle, sheet: Sheet, hole: Spot, sentence: Str) -> Int {
  (name, some(rest)) = sentence.cut_text(" needs a ") else panic("not understood: {sentence}")
  needed = numbers(rest)[0]
  expect rest == "{needed}, and no other hole there can be one" and puzzle.widest == puzzle.side
  places = from_to(0, puzzle.side - 1).map(step => read_lane(name).spot(step))
  expect places.filter(it => free_sizes(sheet, it).has(needed)) == [hole]
  needed
}

pub fn read_limits(text: Str, widest: Int) -> List<Int> {
  match (text.words().list(), numbers(text)) {
    (["size", _], [size]) => [size]
    (["from", _, "to", _], [low, high]) => from_to(low, high)
    (["at", "least", _], [low]) => from_to(low, widest)
    (["at", "most", _], [high]) => from_to(1, high)
    else => panic("not limits: {text}")
  }
}

fn read_lane(name: Str) -> Lane {
  match name.words().list() {
    ["row" | "Row", digit] => :row(Int(digit[0]) - '1')
    ["column" | "Column", letter] => :column(Int(letter[0]) - 'A')
    else => panic("not a lane: {name}")
  }
}

fn numbers(text: Str) -> List<Int> {
  text.replace(",", "").words().list().filter_map(word => word.to_int())
}

pub fn from_to(low: Int, high: Int) -> List<Int> { List.filled_by(high - low + 1, i => low + i) }

fn is_used_nearby(sheet: Sheet, hole: Spot, size: Int) -> Bool {
  spots(sheet.side).any(
    it => it != hole
      and (it.row == hole.row or it.column == hole.column)
      and sheet.at(it).low == size == sheet.at(it).high
  )
}

fn free_sizes(sheet: Sheet, hole: Spot) -> List<Int> {
  from_to(sheet.at(hole).low, sheet.at(hole).high)
    .filter(size => not is_used_nearby(sheet, hole, size))
}

// Each amount that a label's bin could catch, for every way to number the holes that lead to it.
fn bin_amounts(puzzle: Puzzle, sheet: Sheet, label: Label) -> List<Int> {
  match label.bin {
    :beyond(lane) => {
      choices = from_to(0, sheet.side - 1).map(step => free_sizes(sheet, lane.spot(step)))
      lane_amounts(puzzle.crop.load(lane), label.measure, choices, own: 99)
    }
    :under(hole) => free_sizes(sheet, hole).flat_map(own => {
      (row, column) = (Lane.row(hole.row), Lane.column(hole.column))
      left = from_to(0, hole.column - 1).map(step => free_sizes(sheet, row.spot(step)))
      above = from_to(0, hole.row - 1).map(step => free_sizes(sheet, column.spot(step)))
      from_column = lane_amounts(puzzle.crop.load(column), label.measure, above, own: own)
      lane_amounts(puzzle.crop.load(row), label.measure, left, own: own)
        .flat_map(part => from_column.map(other => part + other))
    })
  }
}

// Rolls a load over each numbering of the holes ahead, and then over one of size `own`.
fn lane_amounts(load: [Int], measure: Measure, ahead: [List<Int>], own: Int) -> List<Int> {
  if ahead.is_empty() {
    caught = load.filter(potato => potato <= own)
    return [if measure == :count { caught.size } else { caught.sum() }]
  }

  var amounts = List<Int>()
  for size in ahead[0] {
    if size == own { continue }
    later = ahead[1..].map(sizes => sizes.filter(other => other != size))
    for amount in lane_amounts(load.filter(potato => potato > size), measure, later, own: own) {
      if not amounts.has(amount) { amounts.push(amount) }
    }
  }

  amounts
}
