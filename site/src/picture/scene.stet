// All that one frame shows, as plain values. The painter adds nothing but decoration.
import ../rules/bed { Gauge }
import ../rules/grid { Spot, lanes, spots }
import ../rules/puzzle { Label, Measure, Puzzle }
import ../rules/sheet { Limits, Sheet }
import ./layout { Layout, Point, hopper_scale }

pub data Hole { spot: Spot, limits: Limits, caption: Text, is_repeated: Bool }

pub data Tag { at: Point, measure: Measure, text: Text }

// `looks` picks one of the many shapes that a potato can have.
pub data Potato { at: Point, size: Gauge, radius: F64, tilt: F64, looks: Int }

// What the player's attention is drawn to.
pub data Focus { selected: Spot? = none }

pub data Scene {
  layout: Layout,
  focus: Focus,
  holes: List<Hole>,
  tags: List<Tag>,
  potatoes: List<Potato>,
}

pub fn compose(puzzle: Puzzle, sheet: Sheet, focus: Focus) -> Scene {
  layout = Layout.of(puzzle)
  Scene {
    layout,
    focus,
    holes: holes(sheet),
    tags: puzzle.labels.map(label => Tag {
      at: layout.tag(label.bin),
      measure: label.measure,
      text: label_text(label),
    }),
    potatoes: waiting_potatoes(puzzle, layout),
  }
}

fn holes(sheet: Sheet) -> List<Hole> {
  spots(sheet.side).map(spot => Hole {
    spot,
    limits: sheet.at(spot),
    caption: caption(sheet.at(spot), sheet.widest),
    is_repeated: sheet.is_repeated(spot),
  })
}

fn caption(limits: Limits, widest: Gauge) -> Text {
  if limits.number() is some(size) { return "{size}" }
  match (limits.low > 1, limits.high < widest) {
    (true, true) => "{limits.low}–{limits.high}"
    (true, false) => "≥{limits.low}"
    (false, true) => "≤{limits.high}"
    (false, false) => "?"
  }
}

pub table symbol(measure: Measure) -> Str {
  :count => "×"
  :total => "Σ"
}

pub fn label_text(label: Label) -> Text { "{symbol(label.measure)}{label.amount}" }

fn waiting_potatoes(puzzle: Puzzle, layout: Layout) -> List<Potato> {
  var potatoes = List<Potato>()
  for number, lane in lanes(puzzle.side) {
    for position, size in puzzle.crop.load(lane) {
      looks = number * 5 + position
      potatoes.push(Potato {
        at: layout.queue_place(lane, position),
        size,
        radius: layout.radius(size) * hopper_scale,
        tilt: 0.2 * (F64(looks) * 2.4).sin(),
        looks,
      })
    }
  }

  potatoes
}
