// Small beds and crops that several files' tests share.
import ./bed { Bed, Gauge }
import ./crop { Crop }
import ./grid { Grid, Spot, max_side, spots }

// The spot that has this name, such as "B3".
pub fn spot(name: Str) -> Spot {
  spots(max_side).first_where(it => it.name() == name) else panic("there's no spot {name}")
}

pub fn gauges(digits: Str) -> List<Gauge> { digits.bytes.map(digit => Gauge(Int(digit) - '0')) }

// Reads rows of digits, such as "12 21".
pub fn bed_of(text: Str) -> Bed {
  rows = text.words().list()
  var holes = Grid<Gauge>.filled(1)
  for it in spots(rows.size) { holes.set(it, gauges(rows[it.row])[it.column]) }
  Bed { side: rows.size, holes }
}

pub fn crop_of(rows: Str, columns: Str) -> Crop {
  var crop = Crop {}
  for row, load in rows.words().list() { crop.set_load(:row(row), gauges(load)) }
  for column, load in columns.words().list() { crop.set_load(:column(column), gauges(load)) }
  crop
}

pub fn sample_bed() -> Bed { bed_of("213 341 432") }

pub fn sample_crop() -> Crop { crop_of("1234 24 45", "133 24 34") }
