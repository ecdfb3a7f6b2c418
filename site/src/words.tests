import ./reader
import ./rules/deduce { Reason }
import ./rules/hint { Step, next_hint }
import ./rules/level { BedId, Level }
import ./rules/samples { count_label, crop_of, sheet_of, spot, total_label }
import ./rules/setter

// On the first bed, row 1 carries a 1 and a 2, and column A carries a 1 and a 3.
fn explained(marks: Str, name: Str, low: Gauge, high: Gauge, reason: Reason) -> Text {
  puzzle = setter.set(BedId { level: :seedlings, number: 1 }).puzzle
  step = Step { spot: spot(name), limits: Limits { low, high }, reason }
  hint(puzzle, sheet_of(marks, 3), :step(step))
}

test "a hint from a label says what the bin would hold otherwise" {
  expect explained("... ... ...", "A1", 3, 3, :label(total_label("A1", 7)))
    == "The bin under A1 caught a total size of 7. If A1 were 1 or 2, the total would be 2 or 4. So A1 is size 3."
  expect explained("... ... ...", "A1", 2, 3, :label(count_label("A1", 3)))
    == "The bin under A1 caught 3 potatoes. If A1 were 1, it would catch 2. So A1 is at least 2."
}

test "a hint keeps the sizes that would repeat apart from those that the label rules out" {
  expect explained("3.. ... ...", "A2", 1, 1, :label(total_label("A3", 3)))
    == "The bin under A3 caught a total size of 3. If A2 were 2, the total would be 1."
      + " A2 can't be 3 without repeating a size in its row or column. So A2 is size 1."
}

test "a hint can come from the rule against repeats alone" {
  expect explained("... 2.. .2.", "C1", 2, 2, :only_place(:row(0), 2))
    == "Row 1 needs a 2, and no other hole there can be one. So C1 is size 2."
  expect explained("32. ... ...", "C1", 1, 1, :repeats)
    == "C1 can't be 2 or 3 without repeating a size in its row or column. So C1 is size 1."
}

// A blank bed three holes square, with sizes from 1 to 4 and one label.
fn explained_alone(
  rows: Str,
  columns: Str,
  given: Label,
  name: Str,
  low: Gauge,
  high: Gauge,
) -> Text {
  puzzle = Puzzle { side: 3, widest: 4, crop: crop_of(rows, columns), labels: [given] }
  step = Step { spot: spot(name), limits: Limits { low, high }, reason: :label(given) }
  hint(puzzle, puzzle.blank_sheet(), :step(step))
}

test "a hint can reason from a crate" {
  down_b = Label { bin: :beyond(:column(1)), measure: :count, amount: 2 }
  expect explained_alone("", "1 245", down_b, "B3", 1, 3)
    == "The crate at the end of column B caught 2 potatoes. If B3 were 4, it would catch 1. So B3 is at most 3."
  along_2 = Label { bin: :beyond(:row(1)), measure: :total, amount: 9 }
  expect explained_alone("1 245", "", along_2, "A2", 1, 3)
    == "The crate at the end of row 2 caught a total size of 9. If A2 were 4, the total would be 5. So A2 is at most 3."
}

// B2 gets a 2 only behind a 1, and a 3 behind a 1 or a 2, from each of its lanes.
test "a hint lists up to four amounts, and past that says that the bin couldn't have" {
  expect explained_alone("1 234", "1 234", count_label("B2", 6), "B2", 4, 4)
    == "The bin under B2 caught 6 potatoes. If B2 were 1, 2 or 3, it couldn't have. So B2 is size 4."
  expect explained_alone("1 234", "1 24", count_label("B2", 5), "B2", 4, 4)
    == "The bin under B2 caught 5 potatoes. If B2 were 1, 2 or 3, it would catch 0, 1, 2 or 3. So B2 is size 4."
}

// The phrases that tell one kind of hint from another.
const kinds_of_hint = [
  "The bin under", "The crate at", "it would catch", "the total would be", "it couldn't have",
  "without repeating", "Row ", "Column ", "is size", "is from", "is at least", "is at most",
]

test "every sentence of every hint is true, all the way through every bed" {
  set_time_limit(5m)
  var unseen = kinds_of_hint.map(kind => Text(kind))
  for id in Level.all.flat_map(level => level.beds()) {
    setting = setter.set(id)
    var sheet = setting.puzzle.blank_sheet()
    while next_hint(setting, sheet) is some(:step(step)) {
      said = hint(setting.puzzle, sheet, :step(step))
      expect reader.sizes_left(setting.puzzle, sheet, step.spot, said)
        == reader.from_to(step.limits.low, step.limits.high)
      unseen.retain(kind => not said.contains(kind))
      sheet.set(step.spot, step.limits)
    }
  }

  expect unseen == []
}

test "a mistake's hint names the hole, and quotes the player's own mark" (
  at: Spot,
  marked: Limits,
) {
  var sheet = Sheet.blank(6, 7)
  sheet.set(at, marked)
  if marked == Limits.open(7) { return }
  puzzle = Puzzle { side: 6, widest: 7, crop: crop_of("", ""), labels: [] }
  (opening, some(mark)) =
    hint(puzzle, sheet, :mistake(at)).cut_text(". It isn't ") else panic("no mark is quoted")
  expect opening == "Have another look at {at.name()}"
  expect reader.read_limits(mark.replace(".", ""), 7) == reader.from_to(marked.low, marked.high)
}

expect limits(Limits { low: 2, high: 4 }, 5) == "from 2 to 4"
expect limits(Limits { low: 1, high: 4 }, 5) == "at most 4"
expect limits(Limits { low: 1, high: 5 }, 5) == "unknown"

expect label(Label { bin: :beyond(:column(1)), measure: :count, amount: 0 })
  == "The crate at the end of column B caught nothing."

expect sizes([1, 2, 4], "and") == "1, 2 and 4"
