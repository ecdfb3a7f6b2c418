import ./samples {
  bed_of, count_label, crop_of, sample_bed, sample_puzzle, sheet_of, spot, total_label,
}

// A bed three holes square, with sizes from 1 to 3.
fn puzzle_of(rows: Str, columns: Str, label: Label) -> Puzzle {
  Puzzle { side: 3, widest: 3, crop: crop_of(rows, columns), labels: [label] }
}

fn deduced(puzzle: Puzzle, marks: Str, name: Str, reason: Reason) -> (Int, Int) {
  limits = tightened(puzzle, sheet_of(marks, puzzle.widest), spot(name), reason)
  (limits.low, limits.high)
}

test "a bin's label limits its own hole" {
  label = total_label("A1", 2)
  expect deduced(puzzle_of("23", "3", label), "... ... ...", "A1", :label(label)) == (2, 2)
  empty = count_label("A1", 0)
  expect deduced(puzzle_of("3", "3", empty), "... ... ...", "A1", :label(empty)) == (1, 2)
}

test "a bin's label limits the holes ahead of it" {
  label = count_label("B1", 1)
  expect deduced(puzzle_of("3", "", label), "... ... ...", "A1", :label(label)) == (1, 2)
}

test "what rolls off the end limits a whole lane" {
  label = Label { bin: :beyond(:column(1)), measure: :count, amount: 1 }
  puzzle = Puzzle { side: 3, widest: 4, crop: crop_of("", "1 4"), labels: [label] }
  expect deduced(puzzle, "... ... ...", "B3", :label(label)) == (1, 3)
}

test "a hidden hole is found from the sizes that are left, or as the only place for one" {
  puzzle = puzzle_of("", "", count_label("C3", 0))
  expect deduced(puzzle, "3.. ..1 ...", "C1", :repeats) == (2, 2)
  expect deduced(puzzle, "... 2.. .2.", "C1", :only_place(:row(0), 2)) == (2, 2)
}

test "a size needn't be in a lane when there's one to spare" {
  expect not reasons_for(sample_puzzle(), spot("A1")).any(reason => reason is :only_place(_, _))
}

test "a puzzle with several answers has no only answer" {
  expect sample_puzzle().accepts(sample_bed()) and sample_puzzle().accepts(bed_of("213 342 421"))
  expect only_answer(sample_puzzle()) is none
}

test "three labels can be enough" {
  labels = [total_label("A1", 2), total_label("B1", 2), total_label("A2", 5)]
  puzzle = Puzzle { side: 3, widest: 3, crop: crop_of("123", "123"), labels }
  expect only_answer(puzzle) == bed_of("123 312 231")
}

test "labels that contradict each other have no answer" {
  labels = [total_label("A1", 2), total_label("B1", 2), total_label("A2", 5), count_label("C3", 1)]
  expect only_answer(Puzzle { side: 3, widest: 3, crop: crop_of("123", "123"), labels }) is none
}
