import ./samples { bed_of, sample_bed, spot }

test "a potato drops through the first hole that's at least its size" {
  bed = sample_bed()
  expect bed.bin_for(:row(0), 1) == :under(spot("A1"))
  expect bed.bin_for(:row(0), 2) == :under(spot("A1"))
  expect bed.bin_for(:row(0), 3) == :under(spot("C1"))
  expect bed.bin_for(:column(0), 3) == :under(spot("A2"))
}

test "a potato that fits no hole rolls off the end of its own lane" {
  expect sample_bed().bin_for(:row(0), 4) == :beyond(:row(0))
  expect sample_bed().bin_for(:column(2), 4) == :beyond(:column(2))
}

test "a size may repeat on a diagonal, but not in a row or a column" {
  expect not bed_of("12 21").has_repeats()
  expect bed_of("11 23").has_repeats()
  expect bed_of("12 32").has_repeats()
}
