// Small beds and crops that several files' tests share.
import ./bed { Bed, Gauge }
import ./crop { Crop }
import ./grid { Grid, Spot, max_side, spots }
import ./puzzle { Label, Puzzle }
import ./sheet { Limits, Sheet }

// The spot that has this name, such as "B3".
pub fn spot(name: Str) -> Spot {
  spots(max_side).first_where(it => it.name() == name) else panic("there's no spot {name}")
}

pub fn gauges(digits: Str) -> List<Gauge> { digits.bytes.map(digit => Gauge(Int(digit) - '0')) }

// Reads rows of digits, such as "12 21".
pub fn bed_of(text: Str) -> Bed {
  rows = text.words().list()
  var holes = Grid<Gauge>.filled(1)
  for it in spots(rows.size) { holes.set(it, gauges(rows[it.row])[it.column]) }
  Bed { side: rows.size, holes }
}

pub fn crop_of(rows: Str, columns: Str) -> Crop {
  var crop = Crop {}
  for row, load in rows.words().list() { crop.set_load(:row(row), gauges(load)) }
  for column, load in columns.words().list() { crop.set_load(:column(column), gauges(load)) }
  crop
}

pub fn sample_bed() -> Bed { bed_of("213 341 432") }

pub fn sample_crop() -> Crop { crop_of("1234 24 45", "133 24 34") }

pub fn count_label(name: Str, amount: Int) -> Label {
  Label { bin: :under(spot(name)), measure: :count, amount }
}

pub fn total_label(name: Str, amount: Int) -> Label {
  Label { bin: :under(spot(name)), measure: :total, amount }
}

pub fn sample_puzzle() -> Puzzle {
  rolled_off = Label { bin: :beyond(:row(0)), measure: :total, amount: 4 }
  labels = [count_label("A1", 3), total_label("A2", 8), total_label("B2", 10), rolled_off]
  Puzzle { side: 3, widest: 4, crop: sample_crop(), labels }
}

// Reads rows such as "1. 21", where a dot is a hole with no marks.
pub fn sheet_of(text: Str, widest: Gauge) -> Sheet {
  rows = text.words().list()
  var sheet = Sheet.blank(rows.size, widest)
  for it in spots(rows.size) {
    if rows[it.row][it.column].to_digit(10) is some(size) { sheet.set(it, Limits.exactly(size)) }
  }

  sheet
}
