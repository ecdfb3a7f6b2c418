// Painting the rosette and confetti for a bed that's been graded.
import browser
import math { tau }
import ./brush { Pen }
import ./layout { Area, Layout, Point }
import ./palette { barn_red, cream, gold, ivory, ribbon_blue }

// In seconds. After this, nothing here moves.
pub const duration = 2.4

const confetti_colors: List<Text> = [gold, barn_red, cream, ribbon_blue, "#4caf62"]
const confetti_count = 90

pub fn paint(pen: Pen, layout: Layout, seconds: F64) {
  paint_rosette(pen, layout, seconds)
  if seconds < duration { paint_confetti(pen, layout, seconds / duration) }
}

// It's pinned over the flywheel, and swells a little too far before it settles.
fn paint_rosette(pen: Pen, layout: Layout, seconds: F64) {
  left = 1.0 - min(seconds / 0.5, 1.0)
  scale = (1.0 - 2.7 * left.pow(3.0) + 1.7 * left.pow(2.0)) * layout.wheel_radius() / 40.0
  middle = Point { x: 0.0, y: 0.0 }
  pen.save()
  pen.translate(layout.wheel().x, layout.wheel().y)
  pen.scale(scale, scale)
  pen.rotate(-0.15)
  for side in [-1.0, 1.0] { paint_ribbon(pen, side) }
  for pleat in 0..18 {
    color = if pleat % 2 == 0 { ribbon_blue } else { "#3669b0" }
    brush.disc(pen, middle.around(37.0, F64(pleat) / 18.0), 9.5, color)
  }

  brush.disc(pen, middle, 35.0, gold)
  brush.disc(pen, middle, 30.0, ivory)
  brush.write(pen, "GRADE", middle.plus(0.0, -12.0), 10.5, ribbon_blue)
  brush.write(pen, "A", middle.plus(0.0, 8.0), 28.0, barn_red)
  pen.restore()
}

fn paint_ribbon(pen: Pen, side: F64) {
  pen.begin_path()
  for (x, y) in [(0.0, 20.0), (22.0, 14.0), (37.0, 60.0), (24.0, 54.0), (16.0, 67.0)] {
    pen.line_to(side * x, y)
  }

  pen.fill_style = "#1b3e70"
  pen.fill()
}

// Each scrap is thrown up from the middle of the bed, and fades as it falls.
fn paint_confetti(pen: Pen, layout: Layout, share: F64) {
  extent = layout.extent()
  start = Point { x: extent * 0.54, y: extent * 0.5 }
  spread = 1.0 - (1.0 - share).pow(4.0)
  for scrap in 0..confetti_count {
    reach = extent * 0.45 * (F64(scrap + 1) / F64(confetti_count)).sqrt()
    at = start.around(reach * spread, F64(scrap) * 0.382).plus(0.0, extent * 0.25 * share * share)
    pen.save()
    pen.global_alpha = min(4.0 * (1.0 - share), 1.0)
    pen.translate(at.x, at.y)
    pen.rotate(F64(scrap) + share * tau * F64(scrap % 5 - 2))
    color = confetti_colors[scrap % confetti_colors.size]
    brush.slab(pen, Area { x: -7.0, y: -3.5, width: 14.0, height: 7.0 }, 1.5, color)
    pen.restore()
  }
}
