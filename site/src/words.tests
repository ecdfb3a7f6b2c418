import ./rules/deduce { Reason }
import ./rules/hint { Step }
import ./rules/level { BedId }
import ./rules/samples { count_label, sheet_of, spot, total_label }
import ./rules/setter

// On the first bed, row 1 carries a 1 and a 2, and column A carries a 1 and a 3.
fn explained(marks: Str, name: Str, low: Gauge, high: Gauge, reason: Reason) -> Text {
  puzzle = setter.set(BedId { level: :seedlings, number: 1 }).puzzle
  step = Step { spot: spot(name), limits: Limits { low, high }, reason }
  hint(puzzle, sheet_of(marks, 3), :step(step))
}

test "a hint from a label says what the bin would hold otherwise" {
  expect explained("... ... ...", "A1", 3, 3, :label(total_label("A1", 7)))
    == "The bin under A1 caught a total size of 7. If A1 were 1 or 2, the total would be 2 or 4. So A1 is size 3."
  expect explained("... ... ...", "A1", 2, 3, :label(count_label("A1", 3)))
    == "The bin under A1 caught 3 potatoes. If A1 were 1, it would catch 2. So A1 is at least 2."
}

test "a hint keeps the sizes that would repeat apart from those that the label rules out" {
  expect explained("3.. ... ...", "A2", 1, 1, :label(total_label("A3", 3)))
    == "The bin under A3 caught a total size of 3. If A2 were 2, the total would be 1."
      + " A2 can't be 3 without repeating a size in its row or column. So A2 is size 1."
}

test "a hint can come from the rule against repeats alone" {
  expect explained("... 2.. .2.", "C1", 2, 2, :only_place(:row(0), 2))
    == "Row 1 needs a 2, and no other hole there can be one. So C1 is size 2."
  expect explained("32. ... ...", "C1", 1, 1, :repeats)
    == "C1 can't be 2 or 3 without repeating a size in its row or column. So C1 is size 1."
}

expect limits(Limits { low: 2, high: 4 }, 5) == "from 2 to 4"
expect limits(Limits { low: 1, high: 4 }, 5) == "at most 4"
expect limits(Limits { low: 1, high: 5 }, 5) == "unknown"

expect label(Label { bin: :beyond(:column(1)), measure: :count, amount: 0 })
  == "The crate at the end of column B caught nothing."

expect sizes([1, 2, 4], "and") == "1, 2 and 4"
