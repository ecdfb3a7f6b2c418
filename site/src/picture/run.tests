import ../rules/grid { spots }
import ../rules/samples { sample_bed, sample_puzzle, spot }

test "the bins are empty at the start, and the rows' potatoes land before the columns set off" {
  run = Run(sample_puzzle(), sample_bed())
  first_column =
    run.rides.filter(ride => ride.lane is :column(_)).map(ride => ride.departs).min() else 0.0
  expect run.landed(:under(spot("A1")), 0.0).is_empty()
  expect run.landed(:under(spot("A1")), first_column) == [1, 2]
  expect run.rides.all(ride => ride.has_landed(first_column) == (ride.lane is :row(_)))
}

test "a run ends with each bin holding what the rules put there" (bed: Bed, crop: Crop) {
  run = Run(Puzzle { side: bed.side, widest: 7, crop, labels: [] }, bed)
  expect run.rides.size == lanes(bed.side).sum(lane => crop.load(lane).size)
  for bin in spots(bed.side).map(it => Bin.under(it)) + lanes(bed.side).map(it => Bin.beyond(it)) {
    expect run.landed(bin, run.duration()) == crop.caught(bed, bin)
  }
}

test "each potato lands in just one frame" {
  run = Run(sample_puzzle(), sample_bed())
  var heard = List<Gauge>()
  for frame in 0..100 {
    heard.extend(run.landing_between(F64(frame) / 10.0, F64(frame + 1) / 10.0))
  }

  expect heard.sorted() == [1, 1, 2, 2, 2, 3, 3, 3, 3, 4, 4, 4, 4, 4, 5]
}
