import ./samples { bed_of, sample_bed, sample_puzzle }

test "a bed is accepted when it fills every labelled bin as its label says" {
  expect sample_puzzle().accepts(sample_bed())
}

test "a bed is refused for one wrong bin, a repeat, or a hole that's too wide" {
  expect not sample_puzzle().accepts(bed_of("214 341 432"))
  expect not sample_puzzle().accepts(bed_of("213 341 431"))
  expect not sample_puzzle().accepts(bed_of("213 341 435"))
}
