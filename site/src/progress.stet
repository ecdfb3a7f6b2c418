// What's kept between visits. Each bed goes by its key, such as "earlies-3".
import json { Json }
import ./entry { Entry }
import ./rules/bed { Bed }
import ./rules/grid { Spot, spots }
import ./rules/level { BedId, Level, beds_per_level, first_bed }
import ./rules/setter { Setting }
import ./rules/sheet { Sheet }
import ./rules/version { Move, Version, saved_after }

// The four maps each hold one part of a bed's Entry. `recent` has the last bed that was opened at
// each level, with the latest at the end.
pub type Progress {
  marks: Map<Text, Text> = Map(),
  by_limits: Map<Text, List<Text>> = Map(),
  kept: Map<Text, Map<Text, Text>> = Map(),
  replaced: Map<Text, Text> = Map(),
  graded: Set<Text> = Set(),
  recent: List<Text> = [],
}
  claim every method except [grade] { @graded == old @graded }
  claim every method except [keep] {
    @marks == old @marks
      and @by_limits == old @by_limits
      and @kept == old @kept
      and @replaced == old @replaced
  }

// Elsewhere "met" is said of a label, but this is the name that saves have.
pub Progress is Json { by_limits as "met" }

pub fn Progress.new() -> Progress {
  claim every id: BedId { not result.is_graded(id) }

  Progress {}
}

// Saves a move that's made in a tab which shows `shown`.
pub fn Progress.keep(edit self, id: BedId, shown: Version, move: Move) {
  claim match saved_after(old @version(id), shown, move) {
    none => identical(self, old self)
    some(next) => identical(@entry(id), Entry.of(next))
  }

  // Marking one bed never loses another's marks.
  claim every other: BedId {
    other == id
      or (@marks.get(other.key()) == old @marks.get(other.key())
        and @by_limits.get(other.key()) == old @by_limits.get(other.key())
        and @kept.get(other.key()) == old @kept.get(other.key())
        and @replaced.get(other.key()) == old @replaced.get(other.key()))
  }

  next = saved_after(@version(id), shown, move) else return
  parts = Entry.of(next)
  put(edit @marks, id, parts.marks)
  put(edit @by_limits, id, parts.by_limits)
  put(edit @kept, id, parts.kept)
  put(edit @replaced, id, parts.replaced)
}

fn put<T: Copy + Owned>(edit by_bed: Map<Text, T>, id: BedId, part: T?) {
  claim identical(by_bed.get(id.key()), part)
  claim every other: BedId {
    other == id or identical(by_bed.get(other.key()), old by_bed.get(other.key()))
  }

  if part is some(it) { by_bed[id.key()] = it } else { _ = by_bed.swap_remove(id.key()) }
}

pub fn Progress.version(self, id: BedId) -> Version { @entry(id).version(id.level) }

fn Progress.entry(self, id: BedId) -> Entry {
  key = id.key()
  Entry {
    marks: @marks.get(key),
    by_limits: @by_limits.get(key),
    kept: @kept.get(key),
    replaced: @replaced.get(key),
  }
}

pub fn Progress.is_begun(self, id: BedId) -> Bool { @marks.has(id.key()) }

pub fn Progress.is_graded(self, id: BedId) -> Bool { @graded.has(id.key()) }

// This is the only way that a bed becomes graded, so it looks at the player's holes for itself.
pub fn Progress.grade(edit self, setting: Setting, sheet: Sheet) {
  claim @is_graded(setting.id) == (old @is_graded(setting.id) or spells_out(sheet, setting.answer))
  claim every other: BedId {
    other == setting.id or @is_graded(other) == old @is_graded(other)
  }

  claim identical(self, Progress { ..old self, graded: @graded })

  is_answer = sheet.side == setting.answer.side
    and spots(sheet.side).all(spot => sheet.at(spot).number() == setting.answer.hole(spot))
  if is_answer { @graded.add(setting.id.key()) }
}

// Whether each hole is numbered, and with the size that it has in this bed.
spec fn spells_out(sheet: Sheet, bed: Bed) -> Bool {
  sheet.side == bed.side and every spot: Spot {
    if spot.is_within(bed.side) { sheet.at(spot).low == bed.hole(spot) == sheet.at(spot).high }
  }
}

pub fn Progress.graded_count(self, level: Level) -> Int { level.beds().count(id => @is_graded(id)) }

// The first bed after this one that hasn't been graded, going round to the start if need be.
pub fn Progress.next_ungraded(self, id: BedId) -> BedId? {
  left = id.level.beds().filter(other => other != id and not @is_graded(other))
  left.min_by(other => (other.number - id.number).floor_mod(beds_per_level))
}

pub fn Progress.visit(edit self, id: BedId) {
  @recent.retain(key => BedId.parse(key)?.level != id.level)
  @recent.push(id.key())
}

pub fn Progress.last_bed(self) -> BedId {
  @recent.filter_map(key => BedId.parse(key)).last() else first_bed
}

pub fn Progress.last_bed_at(self, level: Level) -> BedId {
  visited = @recent.filter_map(key => BedId.parse(key))
  visited.last_where(id => id.level == level) else BedId { level, number: 1 }
}
