import ./grid { lanes, spots }
import ./samples { sample_bed, sample_crop, spot }

test "a hole's bin catches from both its row and its column" {
  (bed, crop) = (sample_bed(), sample_crop())
  expect crop.caught(bed, :under(spot("A1"))) == [1, 2, 1]
  expect crop.caught(bed, :under(spot("A2"))) == [2, 3, 3]
  expect crop.caught(bed, :under(spot("B2"))) == [4, 2, 4]
  expect crop.caught(bed, :beyond(:row(2))) == [5]
}

test "a hole that's hidden behind larger ones catches nothing" {
  expect sample_crop().caught(sample_bed(), :under(spot("C3"))).is_empty()
}

test "the bins together hold the whole crop, and nothing else" (bed: Bed, crop: Crop) {
  in_holes = spots(bed.side).flat_map(it => crop.caught(bed, :under(it)))
  off_ends = lanes(bed.side).flat_map(lane => crop.caught(bed, :beyond(lane)))
  loaded = lanes(bed.side).flat_map(lane => copy crop.load(lane))
  expect (in_holes + off_ends).sorted() == loaded.sorted()
}
