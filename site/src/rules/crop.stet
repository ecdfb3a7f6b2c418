// The potatoes that ride each lane, and what each bin catches of them.
import ./bed { Bed, Bin, Gauge }
import ./grid { Lane, max_side }

pub data Crop {
  rows: [List<Gauge>; max_side] = [[], [], [], [], [], []],
  columns: [List<Gauge>; max_side] = [[], [], [], [], [], []],
}

pub fn Crop.load(self, lane: Lane) -> read List<Gauge> {
  match lane {
    :row(row) => @rows[row]
    :column(column) => @columns[column]
  }
}

pub fn Crop.set_load(edit self, lane: Lane, take potatoes: List<Gauge>) {
  match lane {
    :row(row) => @rows[row] = potatoes
    :column(column) => @columns[column] = potatoes
  }
}

// The potatoes that set out toward a bin, whether or not they get there.
pub fn Crop.riding_to(self, bin: Bin) -> List<Gauge> {
  match bin {
    :under(spot) => @load(:row(spot.row)) + @load(:column(spot.column))
    :beyond(lane) => @load(lane)
  }
}

// The potatoes of one lane that land in a bin.
pub fn Crop.delivered(self, bed: Bed, lane: Lane, bin: Bin) -> List<Gauge> {
  @load(lane).filter(potato => bed.bin_for(lane, potato) == bin)
}

// All that's in a bin once every lane has been run.
pub fn Crop.caught(self, bed: Bed, bin: Bin) -> List<Gauge> {
  match bin {
    :under(spot) =>
      @delivered(bed, :row(spot.row), bin) + @delivered(bed, :column(spot.column), bin)
    :beyond(lane) => @delivered(bed, lane, bin)
  }
}

// A potato is in exactly one bin: the one where it falls has it, and no other has.
pub proof fn each_potato_has_one_bin(crop: Crop, bed: Bed, lane: Lane, potato: Gauge, bin: Bin) {
  require crop.load(lane).has(potato)
  claim crop.caught(bed, bed.bin_for(lane, potato)).has(potato)
  claim crop.delivered(bed, lane, bin).count_of(potato)
    == if bin == bed.bin_for(lane, potato) { crop.load(lane).count_of(potato) } else { 0 }
}
