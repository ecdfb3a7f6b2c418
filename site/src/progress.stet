// What's kept between visits. Each bed goes by its key, such as "earlies-3".
import json { Json }
import ./rules/bed { Bed, Gauge }
import ./rules/grid { Spot, spots }
import ./rules/level { BedId, Level, beds_per_level, first_bed }
import ./rules/notation
import ./rules/setter { Setting }
import ./rules/sheet { Limits, Sheet }
import ./rules/version { Move, Version, saved_after }

// `marks` has two digits for each hole, its lower and upper limits. `met` names the holes that are
// numbered by their limits, and not outright. `kept` has the two digits of the limits beneath a
// number, by the hole's name. `replaced` has the marks that Start over or a link took the place of,
// in a link's digits, until the bed next changes. `recent` has the last bed that was opened at each
// level, with the latest at the end.
pub type Progress {
  marks: Map<Text, Text> = Map(),
  met: Map<Text, List<Text>> = Map(),
  kept: Map<Text, Map<Text, Text>> = Map(),
  replaced: Map<Text, Text> = Map(),
  graded: Set<Text> = Set(),
  recent: List<Text> = [],
}
  claim every method except [grade] { @graded == old @graded }
  claim every method except [keep] {
    @marks == old @marks and @met == old @met and @kept == old @kept and @replaced == old @replaced
  }

pub Progress is Json

pub fn Progress.new() -> Progress {
  claim every id: BedId { not result.is_graded(id) }

  Progress {}
}

// Saves a move that's made in a tab which shows `shown`.
pub fn Progress.keep(edit self, id: BedId, shown: Version, move: Move) {
  // Replaced marks come back exactly as the move left them.
  claim match saved_after(old @version(id), shown, move) {
    none => identical(self, old self)
    some(next) => if next.replaced is some(had) {
      @version(id).replaced is some(remembered) and every spot: Spot {
        if spot.is_within(id.level.side) { remembered.marks_on(spot) == had.marks_on(spot) }
      }
    } else {
      @version(id).replaced is none
    }
  }

  // Marking one bed never loses another's marks.
  claim every other: BedId {
    other == id
      or (@marks.get(other.key()) == old @marks.get(other.key())
        and @met.get(other.key()) == old @met.get(other.key())
        and @kept.get(other.key()) == old @kept.get(other.key())
        and @replaced.get(other.key()) == old @replaced.get(other.key()))
  }

  next = saved_after(@version(id), shown, move) else return
  sheet = next.sheet
  if next.replaced is some(marks) {
    @replaced[id.key()] = notation.write_marks(marks)
  } else {
    _ = @replaced.swap_remove(id.key())
  }

  if sheet == blank_sheet(id) {
    _ = @marks.swap_remove(id.key())
  } else {
    @marks[id.key()] = spots(sheet.side).map(spot => digits_of(sheet.at(spot))).join("")
  }

  met = sheet.met_spots().map(spot => spot.name())
  if met.is_empty() { _ = @met.swap_remove(id.key()) } else { @met[id.key()] = met }

  kept = Map.of(sheet.keeping_spots(), spot => (spot.name(), digits_of(sheet.noted(spot))))
  if kept.is_empty() { _ = @kept.swap_remove(id.key()) } else { @kept[id.key()] = kept }
}

fn digits_of(limits: Limits) -> Text { "{limits.low}{limits.high}" }

// Marks that make no sense for the bed, as if someone had edited them, give a blank sheet.
fn Progress.sheet(self, id: BedId) -> Sheet {
  claim result.side == id.level.side and result.widest == id.level.widest

  digits = @marks.get(id.key()) else return blank_sheet(id)
  read_sheet(id, digits, @met.get(id.key()) else [], @kept.get(id.key()) else Map())
    else blank_sheet(id)
}

pub fn Progress.version(self, id: BedId) -> Version {
  Version { sheet: @sheet(id), replaced: @replaced_marks(id) }
}

fn Progress.replaced_marks(self, id: BedId) -> Sheet? {
  notation.read_marks(try @replaced.get(id.key()), id.level.side, id.level.widest)
}

fn blank_sheet(id: BedId) -> Sheet { Sheet.blank(id.level.side, id.level.widest) }

fn read_sheet(id: BedId, digits: [u8], met: [Text], kept: Map<Text, Text>) -> Sheet? {
  var sheet = blank_sheet(id)
  if digits.size != 2 * sheet.side * sheet.side { return none }
  for i, spot in spots(sheet.side) {
    limits = try read_limits(digits[2 * i..2 * i + 2], sheet.widest)
    if kept.get(spot.name()) is some(pair) { sheet.note(spot, try read_limits(pair, sheet.widest)) }
    if met.has(spot.name()) { sheet.note(spot, limits) } else { sheet.conclude(spot, limits) }
  }

  sheet
}

fn read_limits(digits: [u8], widest: Gauge) -> Limits? {
  [first, second] = digits else return none
  (low, high) = (try first.to_digit(10), try second.to_digit(10))
  if 1 <= low <= high <= widest { Limits { low, high } } else { none }
}

pub fn Progress.is_begun(self, id: BedId) -> Bool { @marks.has(id.key()) }

pub fn Progress.is_graded(self, id: BedId) -> Bool { @graded.has(id.key()) }

// This is the only way that a bed becomes graded, so it looks at the player's holes for itself.
pub fn Progress.grade(edit self, setting: Setting, sheet: Sheet) {
  claim @is_graded(setting.id) == (old @is_graded(setting.id) or spells_out(sheet, setting.answer))
  claim every other: BedId {
    other == setting.id or @is_graded(other) == old @is_graded(other)
  }

  claim identical(self, Progress { ..old self, graded: @graded })

  is_answer = sheet.side == setting.answer.side
    and spots(sheet.side).all(spot => sheet.at(spot).number() == setting.answer.hole(spot))
  if is_answer { @graded.add(setting.id.key()) }
}

// Whether each hole is numbered, and with the size that it has in this bed.
spec fn spells_out(sheet: Sheet, bed: Bed) -> Bool {
  sheet.side == bed.side and every spot: Spot {
    if spot.is_within(bed.side) { sheet.at(spot).low == bed.hole(spot) == sheet.at(spot).high }
  }
}

pub fn Progress.graded_count(self, level: Level) -> Int { level.beds().count(id => @is_graded(id)) }

// The first bed after this one that hasn't been graded, going round to the start if need be.
pub fn Progress.next_ungraded(self, id: BedId) -> BedId? {
  left = id.level.beds().filter(other => other != id and not @is_graded(other))
  left.min_by(other => (other.number - id.number).floor_mod(beds_per_level))
}

pub fn Progress.visit(edit self, id: BedId) {
  @recent.retain(key => BedId.parse(key)?.level != id.level)
  @recent.push(id.key())
}

pub fn Progress.last_bed(self) -> BedId {
  @recent.filter_map(key => BedId.parse(key)).last() else first_bed
}

pub fn Progress.last_bed_at(self, level: Level) -> BedId {
  visited = @recent.filter_map(key => BedId.parse(key))
  visited.last_where(id => id.level == level) else BedId { level, number: 1 }
}
