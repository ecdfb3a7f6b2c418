// Painting a potato, which has a face and wears its size on its belly.
import browser
import math { tau }
import ./brush { Pen }
import ./layout { Point }
import ./motion { Potato }
import ./palette { ink, pit }

const skins: List<Text> = ["#e9c27c", "#e2b36c", "#efcf93", "#e6b583"]
const peel = "#7b4f24"
const outline_points = 28

pub fn paint(pen: Pen, potato: Potato, watched: Point?) {
  if potato.ending is some(:drops(_)) { brush.disc(pen, potato.at, potato.radius * 1.32, pit) }
  pen.save()
  pen.translate(potato.at.x, potato.at.y)
  pen.rotate(potato.tilt)
  if potato.is_in_hole { pen.global_alpha = 0.8 }
  paint_body(pen, potato)
  if not potato.is_in_hole and potato.ending is none {
    paint_eyes(pen, potato.radius, gaze(potato, watched))
  }

  pen.restore()
  if not potato.is_in_hole { paint_figure(pen, potato) }
}

pub fn paint_ghost(pen: Pen, potato: Potato) {
  trace_skin(pen, potato, potato.at)
  pen.fill_style = "rgb(30 15 5 / 0.3)"
  pen.fill()
  brush.write(pen, "{potato.size}", potato.at, 20.0, "#d9b98a")
}

fn paint_figure(pen: Pen, potato: Potato) {
  // A tried potato ends up small, so it turns its face away and gives its figure all the room.
  if potato.ending is some(ending) {
    text = if ending is :stops(_) { "{potato.size}?" } else { "{potato.size}" }
    return brush.write(pen, text, potato.at, potato.radius * 1.5, ink)
  }

  belly = potato.at.around(potato.radius * 0.24, 0.25 + potato.tilt / tau)
  figure = min(11.0 + potato.radius * 0.58, potato.radius * 1.3)
  brush.write(pen, "{potato.size}", belly, figure, ink, tilt: potato.tilt)
}

fn paint_body(pen: Pen, potato: Potato) {
  radius = potato.radius
  trace_skin(pen, potato, Point { x: 1.5, y: 3.0 })
  pen.fill_style = "rgb(30 15 5 / 0.3)"
  pen.fill()

  shine = pen.create_radial_gradient(-radius * 0.35, -radius * 0.4, 0, 0, 0, radius * 1.2)
  shine.add_color_stop(0, "#fbe8bd")
  shine.add_color_stop(0.6, skins[potato.looks % skins.size])
  shine.add_color_stop(1, "#bd8844")
  trace_skin(pen, potato, Point { x: 0.0, y: 0.0 })
  pen.fill_style = shine
  pen.fill()
  brush.outline(pen, peel, 1.6)

  for side in [-1.0, 1.0] {
    height = 0.35 * (F64(potato.looks) * 1.7 + side).sin() + 0.1
    freckle = Point { x: side * radius * 0.7, y: height * radius }
    brush.disc(pen, freckle, radius * 0.055, "rgb(123 79 36 / 0.55)")
  }
}

// An oval with a few lumps, which differ from one potato to the next.
fn trace_skin(pen: Pen, potato: Potato, center: Point) {
  twist = F64(potato.looks) * 1.3
  pen.begin_path()
  for point in 0..outline_points {
    angle = tau * F64(point) / F64(outline_points)
    lumps = 0.045 * (3.0 * angle + twist).sin() + 0.03 * (2.0 * angle + 2.0 * twist).sin()
    reach = potato.radius * (1.0 + lumps)
    pen.line_to(center.x + 1.04 * reach * angle.cos(), center.y + 0.9 * reach * angle.sin())
  }

  pen.close_path()
}

// The angle that a potato looks in. With nothing to watch, it looks down at the belt.
fn gaze(potato: Potato, watched: Point?) -> F64 {
  target = watched else return tau / 4.0
  (target.y - potato.at.y).atan2(target.x - potato.at.x) - potato.tilt
}

fn paint_eyes(pen: Pen, radius: F64, angle: F64) {
  for side in [-1.0, 1.0] {
    eye = Point { x: side * radius * 0.3, y: -radius * 0.56 }
    brush.disc(pen, eye, radius * 0.19, "#fffaf0")
    brush.disc(
      pen,
      eye.plus(radius * 0.08 * angle.cos(), radius * 0.08 * angle.sin()),
      radius * 0.1,
      ink,
    )
  }
}
