// The kinds of bed on offer, and which one of them a player has in hand.
import ./bed { Gauge }
import ./grid { Side }

// `load` is how many potatoes ride each lane. The setter takes labels off until `labels` are left,
// or until it can't spare another.
pub table Level | title: Str  | side: Side | widest: Gauge | load: Int | labels: Int {
  seedlings     | "Seedlings" | 3          | 3             | 2         | 6
  earlies       | "Earlies"   | 4          | 4             | 3         | 8
  maincrop      | "Maincrop"  | 5          | 5             | 3         | 10
  wonky         | "Wonky"     | 5          | 6             | 4         | 12
  prize         | "Prize"     | 6          | 6             | 4         | 13
}

pub const beds_per_level = 100

pub type BedNumber = Int where 1 <= it <= beds_per_level

// The same id always gives the same puzzle.
pub data BedId { level: Level, number: BedNumber }

pub const first_bed = BedId { level: :seedlings, number: 1 }

pub fn Level.beds(self) -> List<BedId> {
  List.filled_by(beds_per_level, i => BedId { level: self, number: i + 1 })
}

pub fn BedId.key(self) -> Text { "{@level.name}-{@number}" }

pub fn BedId.parse(key: Str) -> BedId? {
  (name, some(digits)) = key.cut('-') else return none
  BedId { level: try Level.from_name(name), number: try BedNumber.of(try digits.to_int()) }
}

// So no two beds share a key, and what's saved for one is never taken for another's.
pub proof fn key_reads_back(id: BedId) { claim BedId.parse(id.key()) == id }

test "a key reads back as its id" (id: BedId) { expect BedId.parse(id.key()) == id }

test "a key that names no bed is refused" {
  expect BedId.parse(each("", "prize", "prize-", "prize-0", "prize-101", "chips-1")) is none
}
