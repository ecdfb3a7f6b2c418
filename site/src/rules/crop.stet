// The potatoes that ride each lane, and what each bin catches of them.
import ./bed { Bed, Bin, Gauge }
import ./grid { Lane, max_side }

pub data Crop {
  rows: [List<Gauge>; max_side] = [[], [], [], [], [], []],
  columns: [List<Gauge>; max_side] = [[], [], [], [], [], []],
}

pub fn Crop.load(self, lane: Lane) -> read List<Gauge> {
  match lane {
    :row(row) => @rows[row]
    :column(column) => @columns[column]
  }
}

pub fn Crop.set_load(edit self, lane: Lane, take potatoes: List<Gauge>) {
  match lane {
    :row(row) => @rows[row] = potatoes
    :column(column) => @columns[column] = potatoes
  }
}

// The potatoes that set out toward a bin, whether or not they get there.
pub fn Crop.riding_to(self, bin: Bin) -> List<Gauge> {
  match bin {
    :under(spot) => @load(:row(spot.row)) + @load(:column(spot.column))
    :beyond(lane) => @load(lane)
  }
}

// The potatoes of one lane that land in a bin.
pub fn Crop.delivered(self, bed: Bed, lane: Lane, bin: Bin) -> List<Gauge> {
  @load(lane).filter(potato => bed.bin_for(lane, potato) == bin)
}

// All that's in a bin once every lane has been run.
pub fn Crop.caught(self, bed: Bed, bin: Bin) -> List<Gauge> {
  match bin {
    :under(spot) =>
      @delivered(bed, :row(spot.row), bin) + @delivered(bed, :column(spot.column), bin)
    :beyond(lane) => @delivered(bed, lane, bin)
  }
}

// A potato is in exactly one bin: the one where it falls has it, and no other has.
pub proof fn each_potato_has_one_bin(crop: Crop, bed: Bed, lane: Lane, potato: Gauge, bin: Bin) {
  require crop.load(lane).has(potato)
  claim if lane.index() < bed.side { bed.bin_for(lane, potato).is_within(bed.side) }
  claim crop.caught(bed, bed.bin_for(lane, potato)).has(potato)
  claim crop.delivered(bed, lane, bin).count_of(potato)
    == if bin == bed.bin_for(lane, potato) { crop.load(lane).count_of(potato) } else { 0 }
}

// A bin holds just the potatoes that fall into it, from all the lanes, and each of them once.
pub proof fn bins_hold_what_falls(crop: Crop, bed: Bed, bin: Bin, potato: Gauge) {
  require bin.is_within(bed.side)
  claim crop.caught(bed, bin).count_of(potato) == fallen(crop, bed, bin, potato, bed.side)

  only_feeders_count(crop, bed, bin, potato, bed.side)
}

// How many potatoes of one size fall into a bin from the first few rows and columns.
spec fn fallen(crop: Crop, bed: Bed, bin: Bin, potato: Gauge, lanes: Int) -> Int {
  require 0 <= lanes <= bed.side

  if lanes == 0 { return 0 }
  fallen(crop, bed, bin, potato, lanes - 1)
    + fallen_from(crop, bed, bin, potato, :row(lanes - 1))
    + fallen_from(crop, bed, bin, potato, :column(lanes - 1))
}

spec fn fallen_from(crop: Crop, bed: Bed, bin: Bin, potato: Gauge, lane: Lane) -> Int {
  if bed.bin_for(lane, potato) == bin { crop.load(lane).count_of(potato) } else { 0 }
}

// Nothing reaches a bin except from the lanes that cross it or end at it.
proof fn only_feeders_count(crop: Crop, bed: Bed, bin: Bin, potato: Gauge, lanes: Int) {
  require 0 <= lanes <= bed.side
  claim fallen(crop, bed, bin, potato, lanes) == match bin {
    :under(spot) => (if spot.row < lanes {
      fallen_from(crop, bed, bin, potato, :row(spot.row))
    } else {
      0
    })
      + (if spot.column < lanes {
        fallen_from(crop, bed, bin, potato, :column(spot.column))
      } else {
        0
      })
    :beyond(lane) => if lane.index() < lanes {
      fallen_from(crop, bed, bin, potato, lane)
    } else {
      0
    }
  }

  if lanes > 0 { only_feeders_count(crop, bed, bin, potato, lanes - 1) }
}
