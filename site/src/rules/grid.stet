// Places on a square bed, and the lanes that run through them.

pub const max_side = 6

pub type Side = Int where 1 <= it <= max_side
pub type Index = Int where 0 <= it < max_side

pub data Spot { row: Index, column: Index }

// Potatoes ride along a row from the left, and down a column from the top.
pub type Lane = row(Index) | column(Index)

pub fn Spot.is_within(self, side: Side) -> Bool { @row < side and @column < side }

// Whether these are two different spots in the same row or column.
pub fn Spot.sees(self, other: Spot) -> Bool { (@row == other.row) != (@column == other.column) }

// Spots are named as on a map, so "B3" is in the second column and the third row.
pub fn Spot.name(self) -> Text { "{column_letter(@column)}{@row + 1}" }

pub fn column_letter(column: Index) -> Text { "{Char(u8('A' + column))}" }

pub fn Lane.name(self) -> Text {
  match self {
    :row(row) => "row {row + 1}"
    :column(column) => "column {column_letter(column)}"
  }
}

pub fn Lane.index(self) -> Index {
  match self {
    :row(index) | :column(index) => index
  }
}

// The spot that a potato reaches after passing `step` others.
pub fn Lane.spot(self, step: Index) -> Spot {
  match self {
    :row(row) => Spot { row, column: step }
    :column(column) => Spot { row: step, column }
  }
}

// Every spot of a bed, in reading order.
pub fn spots(side: Side) -> List<Spot> {
  claim every spot: Spot { result.has(spot) == spot.is_within(side) }
  claim result.size == side * side
  claim every i in 0..result.size { result[i].row * side + result[i].column == i }

  var found = List<Spot>()
  for row in 0..side {
    for column in 0..side { found.push(Spot { row, column }) }
  }

  found
}

// The rows of a bed, and then its columns.
pub fn lanes(side: Side) -> List<Lane> {
  claim every lane: Lane {
    result.count_of(lane) == if lane.index() < side { 1 } else { 0 }
  }

  var found = List<Lane>()
  for row in 0..side { found.push(:row(row)) }
  for column in 0..side { found.push(:column(column)) }
  found
}

// A value for each spot. It always has room for the largest bed, so no spot is out of range.
pub data Grid<T> { rows: [[T; max_side]; max_side] }

pub fn Grid.filled<T: Copy>(value: T) -> Grid<T> { Grid { rows: [[value; max_side]; max_side] } }

pub fn Grid.at(self, spot: Spot) -> read T { @rows[spot.row][spot.column] }

pub fn Grid.set(edit self, spot: Spot, take value: T) { @rows[spot.row][spot.column] = value }

expect Spot { row: 2, column: 1 }.name() == "B3"
expect lanes(2).map(lane => lane.name()) == ["row 1", "row 2", "column A", "column B"]
expect spots(2).map(spot => spot.name()) == ["A1", "B1", "A2", "B2"]
