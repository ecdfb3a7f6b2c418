// Painting a scene on a canvas.
import browser
import ../rules/grid { Lane, Spot }
import ./brush { Pen }
import ./layout { Area, Layout, margin }
import ./machine
import ./potato
import ./scene { Hole, Scene, Tag }

const darkness = "#1e1511"
const chalk = "#fff3d6"
const pencil = "#20362b"
const alarm = "#ff5a3c"

// The canvas gets a pixel for each of the screen's, so that it's sharp at any size.
pub fn paint(canvas: HTMLCanvasElement, scene: Scene) {
  pen = canvas.get_context("2d") else return
  pixels = (F64(canvas.client_width) * window.device_pixel_ratio).round().to_int_clamped(1, 4096)
  if canvas.width != pixels {
    canvas.width = pixels
    canvas.height = pixels
  }

  scale = F64(pixels) / scene.layout.extent()
  pen.set_transform(scale, 0, 0, scale, 0, 0)
  pen.clear_rect(0, 0, scene.layout.extent(), scene.layout.extent())
  machine.paint(pen, scene.layout)
  if scene.focus.selected is some(spot) { paint_selection(pen, scene.layout, spot) }
  for hole in scene.holes { paint_hole(pen, scene.layout, hole) }
  for tag in scene.tags { paint_tag(pen, tag) }
  watched = scene.focus.selected.map(spot => scene.layout.hole(spot))
  for each_potato in scene.potatoes { potato.paint(pen, each_potato, watched) }
}

// The two lanes are lit as far as the selected hole, since only those parts decide what it catches.
fn paint_selection(pen: Pen, layout: Layout, spot: Spot) {
  for (lane, ahead) in [(Lane.row(spot.row), spot.column), (Lane.column(spot.column), spot.row)] {
    brush.slab(
      pen,
      layout.stretch(lane, margin, layout.hopper_end() + 7.0).inset(7.0),
      7.0,
      "rgb(255 205 90 / 0.42)",
    )
    for step in 0..ahead {
      brush.slab(pen, layout.tile(lane.spot(step)).inset(1.2), 6.0, "rgb(255 236 160 / 0.36)")
    }
  }

  brush.slab(pen, layout.tile(spot).inset(1.2), 6.0, "rgb(255 226 120 / 0.7)")
  brush.frame(pen, layout.tile(spot).inset(1.5), 7.0, "#ffc933", 4.5)
}

fn paint_hole(pen: Pen, layout: Layout, hole: Hole) {
  at = layout.hole(hole.spot)
  size = hole.limits.number() else return paint_notes(pen, layout, hole)
  radius = layout.radius(size)
  brush.disc(pen, at.plus(0.0, 1.5), radius + 2.5, "#c5dbcb")
  brush.disc(pen, at, radius + 2.0, if hole.is_repeated { alarm } else { "#4d685a" })
  brush.disc(pen, at, radius, if hole.is_repeated { "#7c1608" } else { darkness })
  brush.write(pen, hole.caption, at, 14.0 + radius * 0.55, chalk)
}

// An unnumbered hole is chalked on the belt, as a band from its lower limit to its upper one.
fn paint_notes(pen: Pen, layout: Layout, hole: Hole) {
  at = layout.hole(hole.spot)
  (inner, outer) = (layout.radius(hole.limits.low), layout.radius(hole.limits.high))
  has_notes = hole.limits.low > 1 or hole.limits.high < layout.widest
  brush.disc(
    pen,
    at,
    outer,
    if has_notes { "rgb(255 255 255 / 0.45)" } else { "rgb(255 255 255 / 0.14)" },
  )
  if has_notes { brush.disc(pen, at, inner, "#eef5e9") }
  pen.set_line_dash([3.0, 6.0])
  brush.ring(pen, at, outer, "#4d685a", 2.0)
  pen.set_line_dash(List<F64>())
  brush.write(pen, hole.caption, at, 25.0, if has_notes { pencil } else { "#4d685a" })
}

fn paint_tag(pen: Pen, tag: Tag) {
  (paper, ink) = if tag.measure == :count { ("#fff6df", "#3a2412") } else { ("#24508c", "#ffffff") }
  brush.set_font(pen, 21.0)
  width = pen.measure_text(tag.text).width + 16.0
  card = Area { x: tag.at.x - width / 2.0, y: tag.at.y - 12.5, width, height: 25.0 }
  brush.slab(pen, Area { ..card, y: card.y + 2.0 }, 7.0, "rgb(0 0 0 / 0.3)")
  brush.slab(pen, card, 7.0, paper)
  brush.write(pen, tag.text, tag.at, 21.0, ink)
}
