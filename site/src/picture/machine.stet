// Painting the harvester itself, which is the same whatever the player has marked.
import browser
import ../rules/grid { Lane, column_letter, lanes, spots }
import ./brush { Pen }
import ./layout { Area, Layout, Point, rail }
import ./palette { barn_red, cream }

const dark_red = "#84261a"
const belt_green = "#86a893"
const steel = "#4a4f53"
const turns_a_second = 0.4

pub fn paint(pen: Pen, layout: Layout, running_for: F64) {
  for lane in lanes(layout.side) {
    paint_box(pen, layout.hopper(lane), "#5a3d28")
    paint_box(pen, layout.crate(lane), "#7a5636")
  }

  paint_motor(pen, layout, running_for * turns_a_second)
  paint_chassis(pen, layout)
  for spot in spots(layout.side) { paint_tile(pen, layout.tile(spot)) }
  for lane in lanes(layout.side) { paint_lane_name(pen, layout, lane) }
}

// A wooden box, seen from above.
fn paint_box(pen: Pen, area: Area, floor: Str) {
  brush.slab(pen, area.inset(2.0), 11.0, "#b98a52")
  brush.frame(pen, area.inset(2.0), 11.0, "#7d5630", 1.5)
  inside = area.inset(7.0)
  brush.slab(pen, inside, 7.0, floor)
  for plank in 1..4 {
    left = Point { x: inside.x + 2.0, y: inside.y + inside.height * F64(plank) / 4.0 }
    brush.line(pen, left, left.plus(inside.width - 4.0, 0.0), "rgb(0 0 0 / 0.12)", 1.5)
  }
}

fn paint_chassis(pen: Pen, layout: Layout) {
  (from, to) = (layout.hopper_end(), layout.crate_start())
  body = Area { x: from, y: from, width: to - from, height: to - from }
  brush.slab(pen, Area { ..body, y: body.y + 3.0 }, 12.0, dark_red)
  brush.slab(pen, body, 12.0, barn_red)
  (start, length) = (layout.belt_start(), layout.belt_end() - layout.belt_start())
  brush.slab(
    pen,
    Area { x: start, y: start, width: length, height: length }.inset(-1.5),
    7.0,
    "#3f564a",
  )
  for joint in 0..=layout.side {
    along = start + length * F64(joint) / F64(layout.side)
    brush.disc(pen, Point { x: along, y: from + rail / 2.0 }, 2.6, dark_red)
    brush.disc(pen, Point { x: from + rail / 2.0, y: along }, 2.6, dark_red)
  }
}

fn paint_tile(pen: Pen, tile: Area) {
  brush.slab(pen, tile.inset(1.2), 6.0, belt_green)
  for slat in 1..8 {
    left = Point { x: tile.x + 6.0, y: tile.y + tile.height * F64(slat) / 8.0 }
    brush.line(pen, left, left.plus(tile.width - 12.0, 0.0), "rgb(255 255 255 / 0.07)", 4.0)
  }
}

// The lane's number or letter is on the rail, between two arrows that show which way it runs.
fn paint_lane_name(pen: Pen, layout: Layout, lane: Lane) {
  along = layout.hopper_end() + rail / 2.0 - 0.5
  name = if lane is :column(column) { column_letter(column) } else { "{lane.index() + 1}" }
  brush.write(pen, name, layout.on_lane(lane, along), 17.0, cream)
  for aside in [-24.0, 24.0] {
    tip = layout.on_lane(lane, along + 3.0, aside: aside)
    for wing in [-5.0, 5.0] {
      brush.line(pen, layout.on_lane(lane, along - 3.0, aside: aside + wing), tip, "#f0a08c", 2.2)
    }
  }
}

// The flywheel drives the belt through a small pulley under the chassis.
fn paint_motor(pen: Pen, layout: Layout, turns: F64) {
  (hub, radius, corner) = (layout.wheel(), layout.wheel_radius(), layout.hopper_end())
  pulley = Point { x: corner + 6.0, y: corner + 6.0 }
  for side in [-1.0, 1.0] {
    brush.line(
      pen,
      hub.plus(side * radius * 0.4, -side * radius * 0.4),
      pulley.plus(side * 5.0, -side * 5.0),
      steel,
      4.0,
    )
  }

  paint_wheel(pen, hub, radius, turns)
}

fn paint_wheel(pen: Pen, hub: Point, radius: F64, turns: F64) {
  for tread in 0..14 {
    brush.disc(pen, hub.around(radius, turns + F64(tread) / 14.0), radius * 0.11, steel)
  }

  brush.disc(pen, hub, radius - 1.0, steel)
  brush.disc(pen, hub, radius * 0.7, "#eab530")
  for number in 0..6 {
    brush.disc(pen, hub.around(radius * 0.45, turns + F64(number) / 6.0), radius * 0.11, "#a87714")
  }

  brush.disc(pen, hub, radius * 0.2, barn_red)
}
