// The few shapes that everything is painted with.
import browser
import math { tau }
import ./layout { Area, Point }

pub type Pen = CanvasRenderingContext2D

const typeface = `ui-rounded, "Trebuchet MS", system-ui, sans-serif`

pub fn slab(pen: Pen, area: Area, corner: F64, color: Str) {
  pen.fill_style = color
  pen.begin_path()
  pen.round_rect(area.x, area.y, area.width, area.height, corner)
  pen.fill()
}

pub fn frame(pen: Pen, area: Area, corner: F64, color: Str, width: F64) {
  pen.begin_path()
  pen.round_rect(area.x, area.y, area.width, area.height, corner)
  outline(pen, color, width)
}

pub fn disc(pen: Pen, at: Point, radius: F64, color: Str) {
  pen.fill_style = color
  circle(pen, at, radius)
  pen.fill()
}

pub fn ring(pen: Pen, at: Point, radius: F64, color: Str, width: F64) {
  circle(pen, at, radius)
  outline(pen, color, width)
}

pub fn circle(pen: Pen, at: Point, radius: F64) {
  pen.begin_path()
  pen.arc(at.x, at.y, radius, 0, tau)
}

pub fn line(pen: Pen, from: Point, to: Point, color: Str, width: F64) {
  pen.begin_path()
  pen.move_to(from.x, from.y)
  pen.line_to(to.x, to.y)
  outline(pen, color, width)
}

// Strokes the current path.
pub fn outline(pen: Pen, color: Str, width: F64) {
  pen.stroke_style = color
  pen.line_width = width
  pen.line_cap = :round
  pen.line_join = :round
  pen.stroke()
}

pub fn set_font(pen: Pen, size: F64) {
  pen.font = "700 {size}px {typeface}"
  pen.text_align = :center

  // Browsers disagree about the middle baseline, so `write` centers figures by their height.
  pen.text_baseline = :alphabetic
}

// Writes text that's centered on a point. A halo keeps it readable over a busy background.
pub fn write(
  pen: Pen,
  text: Str,
  at: Point,
  size: F64,
  color: Str,
  halo: Str? = none,
  tilt: F64 = 0.0,
) {
  set_font(pen, size)
  pen.fill_style = color
  if halo is some(edge) {
    pen.stroke_style = edge
    pen.line_width = size / 5.0
    pen.line_join = :round
  }

  Lettering.put(pen, text, at, size, tilt, halo is not none)
}

// A canvas can't be asked what's written on it. So all text goes through this port, where a test
// can read it.
pub port Lettering {
  put(pen: Pen, text: Str, at: Point, size: F64, tilt: F64, has_halo: Bool)
}

pub data CanvasLettering {}

pub CanvasLettering is Lettering {
  fn put(self, pen: Pen, text: Str, at: Point, size: F64, tilt: F64, has_halo: Bool) {
    baseline = size * 0.36
    pen.save()
    pen.translate(at.x, at.y)
    pen.rotate(tilt)
    if has_halo { pen.stroke_text(text, 0.0, baseline) }
    pen.fill_text(text, 0.0, baseline)
    pen.restore()
  }
}
