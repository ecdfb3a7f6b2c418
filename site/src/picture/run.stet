// The timetable for running the crop over a numbered bed: first the rows, and then the columns.
import ../rules/bed { Bed, Bin, Gauge }
import ../rules/crop { Crop }
import ../rules/grid { Lane, lanes }
import ../rules/puzzle { Puzzle }
import ./layout { Layout }

// The speed is in the picture's units a second, and the rest are in seconds.
const belt_speed = 240.0
const between_potatoes = 0.42
const between_lanes = 0.22
pub const falling_time = 0.3

// One potato's trip. `position` is its place in its hopper, and it's over its bin when it
// `arrives`.
pub data Ride { lane: Lane, position: Int, size: Gauge, bin: Bin, departs: F64, arrives: F64 }

pub fn Ride.has_landed(self, seconds: F64) -> Bool { seconds >= @arrives + falling_time }

pub type Run { pub readonly bed: Bed, pub readonly crop: Crop, pub readonly rides: List<Ride> }
  // What the player watches is what the rules say happens.
  claim every ride in @rides { ride.bin == @bed.bin_for(ride.lane, ride.size) }
  // Each of the crop's potatoes rides exactly once, and nothing else does.
  claim every ride in @rides { ride.lane.index() < @bed.side and ride.is_from(@crop) }
  claim every lane: Lane {
    every position in 0..@crop.load(lane).size {
      if lane.index() < @bed.side { times_sent(@rides, lane, position) == 1 }
    }
  }

spec fn Ride.is_from(self, crop: Crop) -> Bool { crop.load(@lane).get(@position) == @size }

spec fn times_sent(rides: [Ride], lane: Lane, position: Int) -> Int {
  rides.count(ride => ride.lane == lane and ride.position == position)
}

pub fn Run.new(puzzle: Puzzle, bed: Bed) -> Run {
  require bed.side == puzzle.side
  claim result.bed == bed and result.crop == puzzle.crop

  var rides = List<Ride>(), start = 0.0
  all = lanes(puzzle.side)
  for done, lane in all {
    invariant every other: Lane {
      every position in 0..puzzle.crop.load(other).size {
        times_sent(rides, other, position) == all[..done].count_of(other)
      }
    }

    // The columns wait for the rows to clear, so that no two potatoes collide.
    start = if lane == :column(0) { last_landing(rides) } else { start + between_lanes }
    rides.extend(lane_rides(puzzle, bed, lane, start))
  }

  Run { bed, crop: puzzle.crop, rides }
}

fn lane_rides(puzzle: Puzzle, bed: Bed, lane: Lane, start: F64) -> List<Ride> {
  claim every ride in result {
    ride.lane == lane and ride.is_from(puzzle.crop) and ride.bin == bed.bin_for(lane, ride.size)
  }

  claim every position in 0..puzzle.crop.load(lane).size { times_sent(result, lane, position) == 1 }

  layout = Layout.of(puzzle)
  load = puzzle.crop.load(lane)
  var rides = List<Ride>()
  for position, size in load {
    invariant every other: Int { times_sent(rides, lane, other) == Int(0 <= other < position) }

    bin = bed.bin_for(lane, size)
    departs = start + between_potatoes * F64(load.size - 1 - position)
    distance = layout.queue_place(lane, position).distance_along(lane, layout.mouth(bin))
    rides.push(Ride {
      lane,
      position,
      size,
      bin,
      departs,
      arrives: departs + distance / belt_speed,
    })
  }

  rides
}

fn last_landing(rides: [Ride]) -> F64 {
  var last = 0.0
  for ride in rides { last = max(last, ride.arrives + falling_time) }
  last
}

pub fn Run.duration(self) -> F64 { last_landing(@rides) }

// The potatoes that are in a bin by this time.
pub fn Run.landed(self, bin: Bin, seconds: F64) -> List<Gauge> {
  @rides.filter(ride => ride.bin == bin and ride.has_landed(seconds)).map(ride => ride.size)
}

// The potatoes that land after one time, and by another.
pub fn Run.landing_between(self, from: F64, to: F64) -> List<Gauge> {
  @rides.filter(ride => ride.has_landed(to) and not ride.has_landed(from)).map(ride => ride.size)
}
