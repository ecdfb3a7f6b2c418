// A bed's marks, as they're written in a link. Each hole has three digits, in reading order: the
// number that it was given outright, its lower limit and its upper limit, with 0 for any that it
// hasn't got. So a blank hole is 000, one that's from 2 to 3 is 023, and a 3 over those is 323.
import ./bed { Gauge }
import ./grid { Side, spots }
import ./level { BedId }
import ./sheet { Limits, Sheet }

// What follows the page's own address in a link to this bed with these marks.
pub fn query_for(id: BedId, sheet: Sheet) -> Text {
  plain = "?bed={id.key()}"
  if sheet == Sheet.blank(sheet.side, sheet.widest) { return plain }
  "{plain}&marks={write_marks(sheet)}"
}

fn write_marks(sheet: Sheet) -> Text {
  var digits = ""
  for spot in spots(sheet.side) {
    noted = sheet.noted(spot)
    digits.push('0' + u8(if sheet.is_outright(spot) { sheet.at(spot).low } else { 0 }))
    digits.push('0' + u8(if noted.low > 1 { noted.low } else { 0 }))
    digits.push('0' + u8(if noted.high < sheet.widest { noted.high } else { 0 }))
  }

  digits
}

// Gives none unless every hole has marks that a player could have made on a bed of this kind.
pub fn read_marks(digits: [u8], side: Side, widest: Gauge) -> Sheet? {
  all = spots(side)
  if digits.size != 3 * all.size { return none }
  var sheet = Sheet.blank(side, widest)
  for i, spot in all {
    noted = try read_limits(digits[3 * i + 1], digits[3 * i + 2], widest)
    sheet.note(spot, noted)
    size = try digits[3 * i].to_digit(10)
    if size == 0 { continue }

    // A number keeps no limit that it contradicts, nor two that meet.
    if not noted.has(size) or noted.number() is not none { return none }
    sheet.give_number(spot, size)
  }

  sheet
}

fn read_limits(lower: u8, upper: u8, widest: Gauge) -> Limits? {
  (at_least, at_most) = (try lower.to_digit(10), try upper.to_digit(10))

  // Every hole is at least 1 and at most the widest, so neither is ever written.
  if at_least == 1 or at_most >= widest { return none }
  low = if at_least == 0 { 1 } else { at_least }
  high = if at_most == 0 { widest } else { at_most }
  if low <= high { Limits { low, high } } else { none }
}
