// Reads back the figures that are painted on the canvas, which are the player's clues.
import json
import test_tabs { BrowserTab, css, open_blank_tab, open_tab, wait }
import ./picture/brush { Lettering, Pen }
import ./picture/layout { Area, Layout, Point }
import ./pixels { blue_tag, dark_hole, green_tag, paint_at, red_tag, repeated_hole, seedlings }
import ./player { fill, first_answer, hole, open_with_save, play, says }
import ./progress { Progress }
import ./rules/bed { Bin }
import ./rules/grid { Lane, lanes, spots }
import ./rules/level { BedId, Level, first_bed }
import ./rules/puzzle { Puzzle }
import ./rules/samples { sheet_of, spot }
import ./rules/setter
import ./rules/sheet { Sheet }

with test_tabs

// It paints nothing. The tests read the calls that were made to it.
type DryLettering {}

DryLettering is Lettering {
  fn put(self, _pen: Pen, _text: Str, _at: Point, _size: F64, _tilt: F64, _has_halo: Bool) {}
}

data Figure { text: Text, at: Point }

// Every frame begins by writing in the same place, so the latest one starts at the last such call.
fn latest_frame() -> List<Figure> {
  all = Lettering.put.calls.map(call => Figure { text: call.args.text, at: call.args.at })
  start = all.find_last_where(figure => figure.at == all[0].at) else panic("nothing was written")
  all[start..]
}

// What's written in each part of the picture, in the order that it was painted.
data Reading { names: Text, hoppers: List<Text>, tiles: List<Text>, crates: List<Text> }

fn reading(layout: Layout) -> Reading {
  frame = latest_frame()
  along = lanes(layout.side)
  (hopper_end, belt_start) = (layout.hopper_end(), layout.belt_start())
  Reading {
    names: along.map(lane => text_in(frame, layout.stretch(lane, hopper_end, belt_start))).join(""),
    hoppers: along.map(lane => text_in(frame, layout.stretch(lane, 0.0, hopper_end))),
    tiles: spots(layout.side).map(it => text_in(frame, layout.tile(it))),
    crates: along.map(lane => text_in(frame, layout.crate(lane))),
  }
}

fn text_in(frame: [Figure], area: Area) -> Text {
  frame
    .filter(
      it => area.x < it.at.x < area.x + area.width and area.y < it.at.y < area.y + area.height
    )
    .map(it => copy it.text)
    .join(" ")
}

// Each figure is slow to reach the test, so this saves the marks and spares a frame for each key.
fn first_bed_with(sheet: Sheet) -> BrowserTab {
  var progress = Progress()
  progress.keep(first_bed, progress.version(first_bed), :mark(sheet))
  tab = open_with_save(json.encode(progress))
  tab.set_frame_rate(4)
  tab
}

const first_loads: List<Text> = ["1 2", "2 3", "1 2", "1 3", "1 3", "2 3"]

test "the first bed's potatoes, tags and marks are painted with their own figures"
    with Lettering = DryLettering {} {
  set_time_limit(2m)
  var sheet = sheet_of("... ... .1.", 3)
  sheet.toggle(spot("C1"), :at_most(2))
  sheet.toggle(spot("B2"), :at_least(2))
  first_bed_with(sheet).click("Size 3")
  expect reading(seedlings) == Reading {
    names: "123ABC",
    hoppers: first_loads,
    tiles: ["3 Σ7 ✓", "? Σ1", "≤2", "?", "≥2 Σ8", "? Σ2", "? Σ3", "1", "? ×1"],
    crates: ["", "", "", "", "", ""],
  }
}

fn tag_on(puzzle: Puzzle, bin: Bin) -> Text {
  label = puzzle.label_on(bin) else return ""
  "{if label.measure == :count { "×" } else { "Σ" }}{label.amount}"
}

test "each level's canvas has all of its bed's clues, each in its place, and no others"
    with Lettering = DryLettering {} {
  set_time_limit(2m)
  id = BedId { level: each(Level.all), number: 100 }
  puzzle = setter.set(id).puzzle
  tab = open_tab("/?bed={id.key()}")
  expect tab.is_visible("Bed {id.number}")
  side = puzzle.side
  expect reading(Layout.of(puzzle)) == Reading {
    names: "123456"[..side] + "ABCDEF"[..side],
    hoppers: lanes(side).map(lane => puzzle.crop.load(lane).map(size => "{size}").join(" ")),
    tiles: spots(side).map(it => Text("? {tag_on(puzzle, :under(it))}".trim())),
    crates: lanes(side).map(lane => tag_on(puzzle, :beyond(lane))),
  }

  expect latest_frame().size
    == 2 * side + 2 * side * id.level.load + side * side + puzzle.labels.size
  expect id.level != :wonky or puzzle.labels.any(label => label.bin is :beyond(_))
}

test "after a run, the hoppers still show their loads, and each tag what its bin caught"
    with Lettering = DryLettering {} {
  set_time_limit(2m)
  tab = first_bed_with(sheet_of("321 213 132", 3))
  tab.click("Run the belt")
  tab.click("Skip to the end")
  expect reading(seedlings) == Reading {
    names: "123ABC",
    hoppers: first_loads,
    tiles: ["3 Σ7 ✓", "2 Σ1 ✓", "1", "2", "1 Σ0/8", "3 Σ8/2", "1 Σ1/3", "3", "2 ×0/1"],
    crates: ["", "", "", "", "", ""],
  }
}

// By then the 2s of rows 1 and 3 are in their bins, and the rows' four other potatoes are on the
// belt.
test "a potato keeps its figure as it rides" with Lettering = DryLettering {} {
  set_time_limit(2m)
  tab = first_bed_with(sheet_of(first_answer, 3))
  tab.click("Run the belt")
  wait(1500ms)
  expect reading(seedlings).tiles
    == ["3 Σ2/7 1", "2 Σ0/1", "1", "1 2", "3 Σ0/8 3", "2 Σ0/2", "2 Σ2/3 1", "1", "3 ×0/1"]
}

// The darkest and the lightest of a few points in a slant through a figure, by their green.
fn shades_across(tab: BrowserTab, layout: Layout, at: Point) -> (Int, Int) {
  greens = List.filled_by(13, i => paint_at(tab, at.plus(F64(i - 6), F64(i - 6)), layout: layout).1)
  (greens.min() else 0, greens.max() else 0)
}

test "on the fullest bed, every clue's figure really shows against its potato or tag" {
  set_time_limit(2m)
  puzzle = setter.set(BedId { level: :prize, number: 1 }).puzzle
  tab = open_tab("/?bed=prize-1")
  tab.resize(1600, 1100)
  layout = Layout.of(puzzle)
  var places = puzzle.labels.map(label => layout.tag(label.bin).plus(6.0, 0.0))
  for lane in lanes(puzzle.side) {
    for position in 0..puzzle.crop.load(lane).size {
      places.push(layout.queue_place(lane, position).plus(0.0, 4.0))
    }
  }

  for place in places {
    (darkest, lightest) = shades_across(tab, layout, place)
    expect darkest < 100 and lightest > 160
  }
}

test "a tag gets a tick or a cross as well as its color, unless labels aren't being checked"
    with Lettering = DryLettering {} {
  set_time_limit(2m)
  tab = first_bed_with(sheet_of("33. ... ...", 3))
  edges = ["A1", "B1", "A3"].map(name => seedlings.tag(:under(spot(name))).plus(-6.0, -11.0))
  wait(100ms)
  expect reading(seedlings).tiles[..2] == ["3 Σ7 ✓", "3 Σ1 ✗"]
  expect edges.map(edge => paint_at(tab, edge)) == [green_tag, red_tag, blue_tag]
  tab.click("Check labels")
  expect reading(seedlings).tiles[..2] == ["3 Σ7", "3 Σ1"]
  expect edges.map(edge => paint_at(tab, edge)) == [blue_tag, blue_tag, blue_tag]
}

test "a tried potato is painted where it ended, with a question mark if it stopped"
    with Lettering = DryLettering {} {
  set_time_limit(2m)
  var sheet = sheet_of("... 1.. ...", 3)
  sheet.toggle(spot("B2"), :at_least(2))
  tab = first_bed_with(sheet)
  play(tab, "A2, t")
  wait(3s)
  expect reading(seedlings).tiles[3..6] == ["1", "≥2 Σ8 2 3?", "? Σ2"]
  expect reading(seedlings).hoppers == first_loads
  pits = [0, 1].map(place => seedlings.berth(:under(spot("B2")), place).plus(0.0, -16.0))
  expect pits.map(at => paint_at(tab, at) == dark_hole) == [true, false]
  tab.press("escape")
  expect reading(seedlings).tiles[3..6] == ["1", "≥2 Σ8", "? Σ2"]
}

// Whether a point has a wrong tag's color.
fn is_red(tab: BrowserTab, layout: Layout, at: Point) -> Bool {
  paint_at(tab, at, layout: layout) == red_tag
}

// The wood of a crate's wall is from 2 to 7 units inside its area, and the chassis covers one wall.
test "a crate's tag stays inside the crate, even when it's a wrong run's tally" {
  set_time_limit(2m)
  layout = Layout.of(setter.set(BedId { level: :wonky, number: 12 }).puzzle)
  tab = open_tab("/?bed=wonky-12")
  tab.resize(1600, 1100)
  tab.set_frame_rate(1)
  fill(tab, "12345 23456 34512 45123 56234")
  play(tab, "r, r")
  for lane in [Lane.row(4), :column(2)] {
    (tag, crate) = (layout.tag(:beyond(lane)), layout.crate(lane).inset(3.0))
    expect is_red(tab, layout, tag.plus(-20.0, -10.5))
    for outside in [
      Point { x: if lane is :row(_) { layout.crate_start() } else { crate.x }, y: tag.y },
      Point { x: crate.x + crate.width, y: tag.y },
      Point { x: tag.x, y: crate.y + crate.height },
    ] {
      expect not is_red(tab, layout, outside)
    }
  }
}

test "a hole is painted at its size, and in red while it repeats" {
  tab = open_tab("/")
  beside = seedlings.hole(spot("C1")).plus(25.0, 0.0)
  fill(tab, "..1 ... ...")
  expect paint_at(tab, beside) != dark_hole
  fill(tab, "..3 ... ...")
  expect paint_at(tab, beside) == dark_hole
  fill(tab, "3.. ... ...")
  expect paint_at(tab, beside) == repeated_hole
  expect says(tab, "C1") == "C1, size 3, repeated."
}

test "the holes ahead of the picked one are lit, in its row and its column" {
  tab = open_tab("/")
  tab.click(hole("C2"))
  lit = spots(3).filter(it => paint_at(tab, seedlings.tile(it).middle().plus(-41.0, -31.0)).0 > 160)
  expect lit.map(it => it.name()) == ["C1", "A2", "B2", "C2"]
}

// Which points of a hole's middle have pencil on them.
fn pencil_marks(tab: BrowserTab, name: Str) -> List<Bool> {
  middle = seedlings.hole(spot(name))
  List.filled_by(
    30,
    i => paint_at(tab, middle.plus(F64(i % 10 * 2 - 18), F64(i / 10 * 4 - 4))).1 < 90,
  )
}

test "a lower limit and an upper limit are written differently on the belt" {
  tab = open_tab("/")
  tab.click(hole("C1"))
  expect not pencil_marks(tab, "C1").has(true)
  tab.click("At least 2")
  lower = pencil_marks(tab, "C1")
  tab.click("Erase")
  tab.click("At most 2")
  upper = pencil_marks(tab, "C1")
  expect lower.has(true) and upper.has(true) and lower != upper
}

test "the whole bed is painted when the canvas happens to have its default width" {
  tab = open_blank_tab()
  tab.resize(316, 700)
  tab.visit("/")
  expect tab.bounding_box(css("canvas")).width == 300.0
  expect paint_at(tab, seedlings.tag(:under(spot("A3"))).plus(-6.0, -10.5)) == blue_tag
}

test "the picture stays sharp when its window moves between screens, and keeps its size" {
  tab = open_tab("/")
  width = tab.bounding_box(css("canvas")).width
  for ratio in [2.0, 1.5, 1.0] {
    tab.resize(1280, 800, pixel_ratio: ratio)
    wait(100ms)
    expect tab.attribute(css("canvas"), "width") == (width * ratio).to_fixed(0)
  }
}
