// Where each part of the harvester is, in the picture's own units. It's as wide as it's tall.
import math { tau }
import ../rules/bed { Bin, Gauge }
import ../rules/grid { Lane, Side, Spot, lanes }
import ../rules/puzzle { Puzzle }

pub const cell = 100.0
pub const rail = 22.0
pub const crate_depth = 70.0
pub const margin = 6.0

// Potatoes wait in a zigzag, and are drawn a little small until they're on the belt.
pub const hopper_scale = 0.76
const queue_step = 30.0
const queue_swing = 19.0

// A hole is above the middle of its cell, which leaves room for its bin's label.
const hole_rise = 10.0

pub data Point { x: F64, y: F64 }

pub fn Point.plus(self, x: F64, y: F64) -> Point { Point { x: @x + x, y: @y + y } }

pub fn Point.toward(self, other: Point, share: F64) -> Point {
  @plus((other.x - @x) * share, (other.y - @y) * share)
}

// The point at this distance, a fraction of a turn clockwise from the right.
pub fn Point.around(self, distance: F64, turns: F64) -> Point {
  @plus(distance * (turns * tau).cos(), distance * (turns * tau).sin())
}

pub fn Point.distance_along(self, lane: Lane, other: Point) -> F64 {
  if lane is :row(_) { other.x - @x } else { other.y - @y }
}

pub data Area { x: F64, y: F64, width: F64, height: F64 }

pub fn Area.middle(self) -> Point { Point { x: @x + @width / 2.0, y: @y + @height / 2.0 } }

pub fn Area.inset(self, by: F64) -> Area {
  Area { x: @x + by, y: @y + by, width: @width - 2.0 * by, height: @height - 2.0 * by }
}

// `load` is the most potatoes that any hopper has to hold.
pub data Layout { side: Side, widest: Gauge, load: Int }

pub fn Layout.of(puzzle: Puzzle) -> Layout {
  load = lanes(puzzle.side).map(lane => puzzle.crop.load(lane).size).max() else 0
  Layout { side: puzzle.side, widest: puzzle.widest, load }
}

// A lane has its hopper, a rail, the belt, another rail, and its crate. These measure along it.
pub fn Layout.hopper_end(self) -> F64 { margin + 44.0 + queue_step * F64(@load) }
pub fn Layout.belt_start(self) -> F64 { @hopper_end() + rail }
pub fn Layout.belt_end(self) -> F64 { @belt_start() + cell * F64(@side) }
pub fn Layout.crate_start(self) -> F64 { @belt_end() + rail / 2.0 }
pub fn Layout.extent(self) -> F64 { @crate_start() + crate_depth + margin }

// The point that's this far along a lane, and this far to one side of its middle.
pub fn Layout.on_lane(self, lane: Lane, along: F64, aside: F64 = 0.0) -> Point {
  across = @belt_start() + cell * (F64(lane.index()) + 0.5) + aside
  match lane {
    :row(_) => Point { x: along, y: across }
    :column(_) => Point { x: across, y: along }
  }
}

pub fn Layout.stretch(self, lane: Lane, from: F64, to: F64) -> Area {
  near = @on_lane(lane, from, aside: -cell / 2.0)
  far = @on_lane(lane, to, aside: cell / 2.0)
  Area { x: near.x, y: near.y, width: far.x - near.x, height: far.y - near.y }
}

pub fn Layout.hopper(self, lane: Lane) -> Area { @stretch(lane, margin, @hopper_end() + 10.0) }

pub fn Layout.crate(self, lane: Lane) -> Area {
  @stretch(lane, @crate_start() - 8.0, @crate_start() + crate_depth)
}

pub fn Layout.tile(self, spot: Spot) -> Area {
  from = @belt_start() + cell * F64(spot.column)
  @stretch(:row(spot.row), from, from + cell)
}

pub fn Layout.area(self, bin: Bin) -> Area {
  match bin {
    :under(spot) => @tile(spot)
    :beyond(lane) => @crate(lane)
  }
}

pub fn Layout.hole(self, spot: Spot) -> Point { @tile(spot).middle().plus(0.0, -hole_rise) }

// Where a bin's potatoes end up.
pub fn Layout.mouth(self, bin: Bin) -> Point {
  match bin {
    :under(spot) => @hole(spot)
    :beyond(lane) => @on_lane(lane, @crate_start() + crate_depth / 2.0 - 2.0).plus(0.0, -hole_rise)
  }
}

pub fn Layout.tag(self, bin: Bin) -> Point {
  drop = match bin {
    :under(_) => 43.0
    :beyond(:row(_)) => 37.0
    :beyond(:column(_)) => 29.0
  }

  @mouth(bin).plus(0.0, drop)
}

// How wide a tag can be and stay within its own cell, or inside its crate.
pub fn tag_room(bin: Bin) -> F64 {
  match bin {
    :under(_) => cell - 4.0
    :beyond(:row(_)) => crate_depth - 8.0
    :beyond(:column(_)) => cell - 14.0
  }
}

// Where a tried potato is set down, by how many are there before it. There are four places, which
// are clear of each other, a hole's marks and the tag.
pub fn Layout.berth(self, bin: Bin, place: Int) -> Point {
  (x, y) = (F64(place % 2) * 2.0 - 1.0, F64(place / 2))
  match bin {
    :under(_) => @mouth(bin).plus(33.5 * x, -24.0 + 41.0 * y)
    :beyond(:row(_)) => @mouth(bin).plus(1.0 + 16.0 * x, -19.0 + 29.0 * y)
    :beyond(:column(_)) => @mouth(bin).plus(-34.5 + 23.0 * F64(place), -2.0 + 4.0 * x)
  }
}

// A flywheel fills the corner between the hoppers.
pub fn Layout.wheel_radius(self) -> F64 { (@hopper_end() - margin) * 0.37 }

pub fn Layout.wheel(self) -> Point {
  inset = margin + @wheel_radius() + 10.0
  Point { x: inset, y: inset }
}

// Where a potato waits. The last of a load is nearest the belt.
pub fn Layout.queue_place(self, lane: Lane, position: Int) -> Point {
  aside = if position % 2 == 0 { -queue_swing } else { queue_swing }
  @on_lane(lane, margin + 37.0 + queue_step * F64(position), aside: aside)
}

// Holes and potatoes are to the same scale, so that a player can see what fits.
pub fn Layout.radius(self, size: Gauge) -> F64 {
  18.0 + 16.0 * F64(size - 1) / F64(max(@widest - 1, 3))
}
