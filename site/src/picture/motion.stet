// Where each potato is at each moment of a run, or of a try.
import math { pi }
import ../rules/bed { Gauge }
import ../rules/grid { Lane }
import ../rules/outlook { Ending }
import ./layout { Layout, Point, hopper_scale }
import ./run { Ride, Run, falling_time }
import ./tryout { Tryout }

// A potato hops this far at a time, and takes this far to leave its hopper's zigzag.
const hop_length = 50.0
const merging_length = 60.0

// Tried potatoes all end up this size, so that four fit round a hole.
const berthed_radius = 14.0

// `looks` picks one of the many shapes that a potato can have. A tried one has its `ending` once
// it's there.
pub data Potato {
  at: Point,
  size: Gauge,
  radius: F64,
  tilt: F64,
  looks: Int,
  is_in_hole: Bool = false,
  ending: Ending? = none,
}

pub fn waiting(layout: Layout, lane: Lane, position: Int, size: Gauge) -> Potato {
  looks = lane.index() * 5 + position + if lane is :row(_) { 0 } else { 31 }
  Potato {
    at: layout.queue_place(lane, position),
    size,
    radius: layout.radius(size) * hopper_scale,
    tilt: 0.2 * (F64(looks) * 2.4).sin(),
    looks,
  }
}

pub fn during(layout: Layout, run: Run, ride: Ride, seconds: F64) -> Potato {
  queued = waiting(layout, ride.lane, ride.position, ride.size)
  if seconds < ride.departs { return shaken(queued, seconds) }
  if seconds < ride.arrives { return riding(layout, ride, queued, seconds) }

  resting = heaped(layout, run, ride, queued)
  if ride.has_landed(seconds) { return resting }
  fall = ((seconds - ride.arrives) / falling_time).pow(2.0)
  Potato {
    ..queued,
    at: layout.mouth(ride.bin).toward(resting.at, fall),
    radius: mix(riding_radius(layout, ride), resting.radius, fall),
    tilt: queued.tilt + 0.8 * (fall * pi).sin(),
  }
}

pub fn trying(layout: Layout, tried: Tryout, position: Int, seconds: F64) -> Potato {
  ride = tried.ride(layout, position)
  queued = waiting(layout, ride.lane, position, ride.size)
  if seconds < ride.departs { return shaken(queued, seconds) }
  if seconds < ride.arrives { return riding(layout, ride, queued, seconds) }

  ending = tried.trips[position].ending
  place = tried.trips[..position].count(other => other.ending.bin(ride.lane) == ride.bin)
  settled = min((seconds - ride.arrives) / falling_time, 1.0)

  // One that drops dwindles into its hole, and comes back into view beside it.
  dip = if ending is :drops(_) { 0.7 * (settled * pi).sin() } else { 0.0 }
  Potato {
    ..queued,
    at: layout.mouth(ride.bin).toward(layout.berth(ride.bin, place), settled * settled),
    radius: mix(riding_radius(layout, ride), berthed_radius, settled) * (1.0 - dip),
    tilt: queued.tilt * (1.0 - settled),
    ending,
  }
}

fn shaken(potato: Potato, seconds: F64) -> Potato {
  phase = seconds * 26.0 + F64(potato.looks)
  Potato { ..potato, at: potato.at.plus(1.2 * phase.sin(), 1.2 * (phase * 1.3).cos()) }
}

// A potato is a shade smaller than a hole of its own size, so that it's seen to fit.
fn riding_radius(layout: Layout, ride: Ride) -> F64 { layout.radius(ride.size) * 0.94 }

fn riding(layout: Layout, ride: Ride, queued: Potato, seconds: F64) -> Potato {
  mouth = layout.mouth(ride.bin)
  distance = queued.at.distance_along(ride.lane, mouth)
  share = (seconds - ride.departs) / (ride.arrives - ride.departs)
  merged = min(share * distance / merging_length, 1.0)
  (forward, sideways) = (queued.at.toward(mouth, share), queued.at.toward(mouth, merged))
  ground = if ride.lane is :row(_) {
    Point { x: forward.x, y: sideways.y }
  } else {
    Point { x: sideways.x, y: forward.y }
  }

  // The hops are counted back from the bin, so a potato comes down on each hole that it tries.
  hops = (1.0 - share) * distance / hop_length
  height = (hops * pi).sin().abs() * merged
  Potato {
    ..queued,
    at: ground.plus(0.0, -9.0 * height),
    radius: mix(queued.radius, riding_radius(layout, ride), merged) * (1.0 + 0.1 * height),
    tilt: queued.tilt + 0.35 * merged * (hops * pi).sin(),
  }
}

// A bin's potatoes lie in a ring. Those under a hole are far below the belt, and so look small.
fn heaped(layout: Layout, run: Run, ride: Ride, potato: Potato) -> Potato {
  fellows = run.rides.filter(other => other.bin == ride.bin)
  place = fellows.find(ride) else panic("the ride isn't part of this run")
  turns = F64(place) / F64(fellows.size)
  (radius, spread) = match ride.bin {
    :under(spot) => (potato.radius * 0.46, layout.radius(run.bed.hole(spot)) - potato.radius * 0.5)
    :beyond(_) => (potato.radius * 0.85, if fellows.size > 1 { 15.0 } else { 0.0 })
  }

  Potato {
    ..potato,
    at: layout.mouth(ride.bin).around(spread, turns + 0.125),
    radius,
    is_in_hole: ride.bin is :under(_),
  }
}

fn mix(from: F64, to: F64, share: F64) -> F64 { from + (to - from) * share }
