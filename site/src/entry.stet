// How one bed's marks are written in the save. Players have saves like this, so it has to stay.
//
// There are two forms, for the sake of older saves. The first release wrote just each hole's
// limits. Two later ones each added a part beside those, so that what had been saved still opened,
// and so the marks on the bed are in three parts. No older save had replaced marks, so they were
// free to use rules/notation.stet, which holds all of that in one text and is proved to read back.
import ./rules/bed { Gauge }
import ./rules/grid { Spot, spots }
import ./rules/level { Level }
import ./rules/notation
import ./rules/sheet { Limits, Sheet }
import ./rules/version { Version }

// A part that has nothing to say is none, and is left out of the save.
pub data Entry {
  marks: Text?,            // Two digits for each hole: the lower and upper limits that it shows.
  by_limits: List<Text>?,  // The names of the holes that are numbered by limits that meet.
  kept: Map<Text, Text>?,  // The two digits of the limits beneath a number, by the hole's name.
  replaced: Text?,
}

pub fn Entry.of(version: Version) -> Entry {
  // Replaced marks read back exactly, and none are read if there were none.
  claim every level: Level {
    if version.replaced is none { result.replaced_marks(level) is none }
  }

  claim every level: Level {
    if version.replaced is some(had) and had.side == level.side and had.widest == level.widest {
      result.replaced_marks(level) is some(remembered) and every spot: Spot {
        if spot.is_within(level.side) { remembered.marks_on(spot) == had.marks_on(spot) }
      }
    }
  }

  Entry {
    marks: write_shown(version.sheet),
    by_limits: write_by_limits(version.sheet),
    kept: write_kept(version.sheet),
    replaced: version.replaced.map(sheet => notation.write_marks(sheet)),
  }
}

fn write_shown(sheet: Sheet) -> Text? {
  if sheet == Sheet.blank(sheet.side, sheet.widest) { return none }
  spots(sheet.side).map(spot => write_pair(sheet.at(spot))).join("")
}

fn write_by_limits(sheet: Sheet) -> List<Text>? {
  names = sheet.spots_numbered_by_limits().map(spot => spot.name())
  if names.is_empty() { none } else { names }
}

fn write_kept(sheet: Sheet) -> Map<Text, Text>? {
  kept = Map.of(sheet.keeping_spots(), spot => (spot.name(), write_pair(sheet.noted(spot))))
  if kept.is_empty() { none } else { kept }
}

fn write_pair(limits: Limits) -> Text { "{limits.low}{limits.high}" }

// Marks that make no sense for the bed, as if someone had edited them, give a blank sheet. Replaced
// marks that make none aren't offered.
pub fn Entry.version(self, level: Level) -> Version {
  claim result.sheet.side == level.side and result.sheet.widest == level.widest
  claim identical(result.replaced, @replaced_marks(level))

  Version {
    sheet: @read_sheet(level) else Sheet.blank(level.side, level.widest),
    replaced: @replaced_marks(level),
  }
}

fn Entry.replaced_marks(self, level: Level) -> Sheet? {
  notation.read_marks(try @replaced, level.side, level.widest)
}

fn Entry.read_sheet(self, level: Level) -> Sheet? {
  digits = (try @marks).bytes
  if digits.size != 2 * level.side * level.side { return none }
  (by_limits, kept) = (@by_limits else [], @kept else Map())
  var sheet = Sheet.blank(level.side, level.widest)
  for i, spot in spots(sheet.side) {
    limits = try read_pair(digits[2 * i..2 * i + 2], sheet.widest)
    if kept.get(spot.name()) is some(pair) { sheet.note(spot, try read_pair(pair, sheet.widest)) }
    if by_limits.has(spot.name()) { sheet.note(spot, limits) } else { sheet.conclude(spot, limits) }
  }

  sheet
}

fn read_pair(digits: [u8], widest: Gauge) -> Limits? {
  [first, second] = digits else return none
  (low, high) = (try first.to_digit(10), try second.to_digit(10))
  if 1 <= low <= high <= widest { Limits { low, high } } else { none }
}
