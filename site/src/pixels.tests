// Reading the canvas's colors, for the page tests to share.
import test_tabs { BrowserTab, css }
import ./picture/layout { Layout, Point }

// These are written out again, and not taken from the painter, so that a slip there fails a test.
pub const dark_hole = (0x1e, 0x15, 0x11)
pub const repeated_hole = (0x7c, 0x16, 0x08)
pub const blue_tag = (0x24, 0x50, 0x8c)
pub const green_tag = (0x23, 0x75, 0x3c)
pub const red_tag = (0xc8, 0x1e, 0x1e)
pub const cited_frame = (0x7a, 0x35, 0xc9)
pub const rosette_face = (0xff, 0xf6, 0xdf)

// The first bed's picture.
pub const seedlings = Layout { side: 3, widest: 3, load: 2 }

// The canvas's color at a point that's given in the picture's units.
pub fn paint_at(
  tab: BrowserTab,
  at: Point,
  layout: Layout = seedlings,
  canvas: Str = ".board canvas",
) -> (Int, Int, Int) {
  scale = tab.bounding_box(css(canvas)).width / layout.extent()
  color = tab.color_at(css(canvas), at.x * scale, at.y * scale)
  (color.r, color.g, color.b)
}
