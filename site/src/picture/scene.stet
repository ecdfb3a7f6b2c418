// All that one frame shows, as plain values. The painter adds nothing but decoration.
import ../rules/bed { Bin, Gauge }
import ../rules/grid { Lane, Spot, lanes, spots }
import ../rules/outlook { Check, Standing }
import ../rules/puzzle { Label, Measure, Puzzle }
import ../rules/sheet { Limits, Sheet }
import ./layout { Layout, Point, tag_room }
import ./motion { Potato }
import ./run { Run }
import ./tryout { Tryout }

pub data Hole { spot: Spot, limits: Limits, caption: Text, is_repeated: Bool }

pub type Verdict = undecided | right | wrong

pub data Tag { at: Point, room: F64, measure: Measure, text: Text, verdict: Verdict = :undecided }

// What the player's attention is drawn to. `cited` is the bin that a hint reasons from.
pub data Focus { picked: Bin? = none, cited: Bin? = none }

// `running_for` is how long the machine has been going, and `won_for` is how long ago a run ended
// with every label right. Both are in seconds.
pub data Scene {
  layout: Layout,
  focus: Focus,
  holes: List<Hole>,
  tags: List<Tag>,
  potatoes: List<Potato>,
  ghosts: List<Potato> = [],  // These mark where potatoes waited, so that the clues stay on show.
  running_for: F64 = 0.0,
  won_for: F64? = none,
}

// A label that has no check looks open.
pub fn compose(puzzle: Puzzle, sheet: Sheet, focus: Focus, checks: [Check] = []) -> Scene {
  layout = Layout.of(puzzle)
  tags = puzzle.labels.map(label => {
    standing = checks.first_where(check => check.label == label)?.standing else Standing.open
    resting_tag(layout, label, standing)
  })

  Scene {
    layout,
    focus,
    holes: holes(sheet),
    tags,
    potatoes: waiting_potatoes(puzzle, layout, lanes(puzzle.side)),
  }
}

// The same scene, some way into a run.
pub fn Scene.during(self, puzzle: Puzzle, run: Run, seconds: F64) -> Scene {
  Scene {
    ..self,
    tags: puzzle.labels.map(label => running_tag(@layout, label, run, seconds)),
    potatoes: run.rides.map(ride => motion.during(@layout, run, ride, seconds)),
    ghosts: waiting_potatoes(puzzle, @layout, lanes(puzzle.side)),
    running_for: min(seconds, run.duration()),
    won_for: if seconds >= run.duration() and puzzle.accepts(run.bed) {
      seconds - run.duration()
    } else {
      none
    },
  }
}

// The same scene, some way into a try. The other lanes' potatoes stay in their hoppers.
pub fn Scene.trying(self, puzzle: Puzzle, tried: Tryout, seconds: F64) -> Scene {
  others = lanes(puzzle.side).filter(lane => lane != tried.lane)
  moving =
    List.filled_by(tried.trips.size, position => motion.trying(@layout, tried, position, seconds))
  Scene {
    ..self,
    potatoes: waiting_potatoes(puzzle, @layout, others) + moving,
    ghosts: waiting_potatoes(puzzle, @layout, [tried.lane]),
    running_for: min(seconds, tryout.duration),
  }
}

fn holes(sheet: Sheet) -> List<Hole> {
  spots(sheet.side).map(spot => Hole {
    spot,
    limits: sheet.at(spot),
    caption: caption(sheet.at(spot), sheet.widest),
    is_repeated: sheet.is_repeated(spot),
  })
}

fn caption(limits: Limits, widest: Gauge) -> Text {
  if limits.number() is some(size) { return "{size}" }
  match (limits.low > 1, limits.high < widest) {
    (true, true) => "{limits.low}–{limits.high}"
    (true, false) => "≥{limits.low}"
    (false, true) => "≤{limits.high}"
    (false, false) => "?"
  }
}

pub table symbol(measure: Measure) -> Str {
  :count => "×"
  :total => "Σ"
}

pub fn label_text(label: Label) -> Text { "{symbol(label.measure)}{label.amount}" }

fn resting_tag(layout: Layout, label: Label, standing: Standing) -> Tag {
  tag = Tag {
    at: layout.tag(label.bin),
    room: tag_room(label.bin),
    measure: label.measure,
    text: label_text(label),
  }

  match standing {
    :open => tag
    :met => Tag { ..tag, text: "{tag.text} ✓", verdict: :right }
    :broken => Tag { ..tag, text: "{tag.text} ✗", verdict: :wrong }
  }
}

// A tag counts up as its bin fills. It can't be called right until the last potato is down.
fn running_tag(layout: Layout, label: Label, run: Run, seconds: F64) -> Tag {
  so_far = label.measure.of_all(run.landed(label.bin, seconds))
  is_over = seconds >= run.duration()
  if is_over and so_far == label.amount { return resting_tag(layout, label, :met) }

  Tag {
    ..resting_tag(layout, label, :open),
    text: "{symbol(label.measure)}{so_far}/{label.amount}",
    verdict: if is_over or so_far > label.amount { :wrong } else { :undecided },
  }
}

fn waiting_potatoes(puzzle: Puzzle, layout: Layout, along: [Lane]) -> List<Potato> {
  var potatoes = List<Potato>()
  for lane in along {
    for position, size in puzzle.crop.load(lane) {
      potatoes.push(motion.waiting(layout, lane, position, size))
    }
  }

  potatoes
}
