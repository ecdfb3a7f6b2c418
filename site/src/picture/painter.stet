// Painting a scene on a canvas.
import browser
import ../rules/bed { Bin }
import ../rules/puzzle { Measure }
import ../rules/sheet { Limits }
import ./brush { Pen }
import ./layout { Area, Layout, margin }
import ./machine
import ./palette { cream, gold, ink, ivory, pit, ribbon_blue }
import ./potato
import ./rosette
import ./scene { Hole, Scene, Tag, Verdict }

const pencil = "#20362b"
const rim = "#4d685a"
const alarm = "#ff5a3c"
const tag_font = 22.0
const tag_padding = 14.0

// The canvas gets a pixel for each of the screen's, so that it's sharp at any size.
pub fn paint(canvas: HTMLCanvasElement, scene: Scene) {
  pen = canvas.get_context("2d") else return
  pixels = (F64(canvas.client_width) * window.device_pixel_ratio).round().to_int_clamped(1, 4096)
  if canvas.width != pixels or canvas.height != pixels {
    canvas.width = pixels
    canvas.height = pixels
  }

  scale = F64(pixels) / scene.layout.extent()
  pen.set_transform(scale, 0, 0, scale, 0, 0)
  pen.clear_rect(0, 0, scene.layout.extent(), scene.layout.extent())
  paint_scene(pen, scene)
}

fn paint_scene(pen: Pen, scene: Scene) {
  layout = scene.layout
  watched = scene.focus.picked.map(bin => layout.mouth(bin))
  machine.paint(pen, layout, scene.running_for)
  if scene.focus.picked is some(bin) { paint_pick(pen, layout, bin) }
  if scene.focus.cited is some(bin) { paint_citation(pen, layout, bin) }
  for ghost in scene.ghosts { potato.paint_ghost(pen, ghost) }
  for hole in scene.holes { paint_hole(pen, layout, hole) }
  for it in scene.potatoes {
    if it.is_in_hole { potato.paint(pen, it, watched) }
  }

  for hole in scene.holes { paint_caption(pen, layout, hole) }
  for tag in scene.tags { paint_tag(pen, tag) }
  for it in scene.potatoes {
    if not it.is_in_hole { potato.paint(pen, it, watched) }
  }

  if scene.won_for is some(seconds) { rosette.paint(pen, layout, seconds) }
}

// The lanes are lit as far as the picked bin, since only those parts decide what it catches.
fn paint_pick(pen: Pen, layout: Layout, bin: Bin) {
  for (lane, ahead) in bin.approaches(layout.side) {
    brush.slab(
      pen,
      layout.stretch(lane, margin, layout.hopper_end() + 7.0).inset(7.0),
      7.0,
      "rgb(255 205 90 / 0.42)",
    )
    for step in 0..ahead {
      brush.slab(pen, layout.tile(lane.spot(step)).inset(1.2), 6.0, "rgb(255 236 160 / 0.36)")
    }
  }

  brush.slab(pen, layout.area(bin).inset(1.2), 6.0, "rgb(255 226 120 / 0.7)")
  brush.frame(pen, layout.area(bin).inset(1.5), 7.0, gold, 4.5)
}

fn paint_citation(pen: Pen, layout: Layout, bin: Bin) {
  area = layout.area(bin)
  brush.slab(pen, area.inset(5.0), 5.0, "rgb(200 150 255 / 0.35)")
  brush.frame(pen, area.inset(5.0), 5.0, "#7a35c9", 4.0)
}

fn paint_hole(pen: Pen, layout: Layout, hole: Hole) {
  at = layout.hole(hole.spot)
  size = hole.limits.number() else return paint_notes(pen, layout, hole)
  radius = layout.radius(size)
  brush.disc(pen, at.plus(0.0, 1.5), radius + 2.5, "#c5dbcb")
  brush.disc(pen, at, radius + 2.0, if hole.is_repeated { alarm } else { rim })
  brush.disc(pen, at, radius, if hole.is_repeated { "#7c1608" } else { pit })
}

// An unnumbered hole is chalked on the belt, as a band from its lower limit to its upper one.
fn paint_notes(pen: Pen, layout: Layout, hole: Hole) {
  at = layout.hole(hole.spot)
  (inner, outer) = (layout.radius(hole.limits.low), layout.radius(hole.limits.high))
  is_noted = has_notes(layout, hole)
  brush.disc(pen, at, outer, "rgb(255 255 255 / {if is_noted { 0.45 } else { 0.14 }})")
  if is_noted { brush.disc(pen, at, inner, "#eef5e9") }
  pen.set_line_dash([3.0, 6.0])
  brush.ring(pen, at, outer, rim, 2.0)
  pen.set_line_dash(List<F64>())
}

fn has_notes(layout: Layout, hole: Hole) -> Bool { hole.limits != Limits.open(layout.widest) }

fn paint_caption(pen: Pen, layout: Layout, hole: Hole) {
  at = layout.hole(hole.spot)
  if hole.limits.number() is some(size) {
    brush.write(
      pen,
      hole.caption,
      at,
      14.0 + layout.radius(size) * 0.55,
      cream,
      halo: "rgb(30 21 17 / 0.85)",
    )
  } else if has_notes(layout, hole) {
    brush.write(pen, hole.caption, at, 25.0, pencil, halo: "#eef5e9")
  } else {
    brush.write(pen, hole.caption, at, 25.0, rim)
  }
}

table tag_colors(verdict: Verdict, measure: Measure) -> (Str, Str) {
  :right     | _      => ("#23753c", "#ffffff")
  :wrong     | _      => ("#c81e1e", "#ffffff")
  :undecided | :count => (ivory, ink)
  :undecided | :total => (ribbon_blue, "#ffffff")
}

// A long tally is squeezed to stay within its room.
fn paint_tag(pen: Pen, tag: Tag) {
  (paper, text_color) = tag_colors(tag.verdict, tag.measure)
  room = tag.room - tag_padding
  brush.set_font(pen, tag_font)
  text_width = pen.measure_text(tag.text).width
  width = min(text_width, room) + tag_padding
  card = Area { x: tag.at.x - width / 2.0, y: tag.at.y - 12.5, width, height: 25.0 }
  brush.slab(pen, Area { ..card, y: card.y + 2.0 }, 7.0, "rgb(0 0 0 / 0.3)")
  brush.slab(pen, card, 7.0, paper)
  brush.write(pen, tag.text, tag.at, tag_font * min(room / text_width, 1.0), text_color)
}
