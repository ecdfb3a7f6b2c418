// A bed's marks as one run of digits. Links carry marks in this way, and saves hold replaced marks
// in it, so a change here would spoil both.
//
// Each hole has three digits, in reading order: the number that it was given outright, its lower
// limit and its upper limit, with 0 for any that it hasn't got. So a blank hole is 000, one that's
// from 2 to 3 is 023, and a 3 over those is 323.
import ./bed { Gauge }
import ./grid { Side, Spot, spots }
import ./sheet { Limits, Sheet }

pub fn write_marks(sheet: Sheet) -> Text {
  claim spells(result, sheet)
  claim every digit in result.bytes { digit.is_digit() }

  var digits = ""
  all = spots(sheet.side)
  for done, spot in all {
    invariant digits.size == 3 * done and every digit in digits.bytes { digit.is_digit() }

    noted = sheet.noted(spot)
    digits.push('0' + u8(if sheet.is_outright(spot) { sheet.at(spot).low } else { 0 }))
    digits.push('0' + u8(if noted.low > 1 { noted.low } else { 0 }))
    digits.push('0' + u8(if noted.high < sheet.widest { noted.high } else { 0 }))
  }

  digits
}

// Gives none unless every hole has marks that a player could have made on a bed of this kind.
pub fn read_marks(digits: [u8], side: Side, widest: Gauge) -> Sheet? {
  require widest > 1
  claim if result is some(opened) {
    opened.side == side and opened.widest == widest and spells(digits, opened)
  }

  claim every sent: Sheet {
    if sent.side == side and sent.widest == widest and spells(digits, sent) { result is not none }
  }

  all = spots(side)
  if digits.size != 3 * all.size { return none }
  var sheet = Sheet.blank(side, widest)
  for i, spot in all {
    invariant every j in 0..i { spells_hole(digits, 3 * j, sheet, all[j]) }

    noted = try read_noted(digits[3 * i + 1], digits[3 * i + 2], widest)
    sheet.note(spot, noted)
    size = try digits[3 * i].to_digit(10)
    if size == 0 { continue }

    // A number keeps no limit that it contradicts, nor two that meet.
    if not noted.has(size) or noted.number() is not none { return none }
    sheet.give_number(spot, size)
  }

  sheet
}

fn read_noted(lower: u8, upper: u8, widest: Gauge) -> Limits? {
  (at_least, at_most) = (try lower.to_digit(10), try upper.to_digit(10))

  // Every hole is at least 1 and at most the widest, so neither is ever written.
  if at_least == 1 or at_most >= widest { return none }
  low = if at_least == 0 { 1 } else { at_least }
  high = if at_most == 0 { widest } else { at_most }
  if low <= high { Limits { low, high } } else { none }
}

// Whether these digits are the marks of this sheet, and nothing else.
spec fn spells(digits: [u8], sheet: Sheet) -> Bool {
  all = spots(sheet.side)
  digits.size == 3 * all.size
    and every i in 0..all.size { spells_hole(digits, 3 * i, sheet, all[i]) }
}

spec fn spells_hole(digits: [u8], at: Int, sheet: Sheet, spot: Spot) -> Bool {
  (shown, is_outright, noted) = sheet.marks_on(spot)
  0 <= at <= digits.size - 3
    and digits[at] - '0' == (if is_outright { shown.low } else { 0 })
    and digits[at + 1] - '0' == (if noted.low == 1 { 0 } else { noted.low })
    and digits[at + 2] - '0' == (if noted.high == sheet.widest { 0 } else { noted.high })
}

// The digits give back exactly the marks that they were made from.
pub proof fn marks_read_back(sent: Sheet) {
  require sent.widest > 1
  claim read_marks(write_marks(sent), sent.side, sent.widest) is some(opened) and every spot: Spot {
    if spot.is_within(sent.side) { opened.marks_on(spot) == sent.marks_on(spot) }
  }
}

// Digits that are cut short give none of them, and nor do those for a bed of another size.
pub proof fn nothing_else_reads(sent: Sheet, size: Size, side: Side, widest: Gauge) {
  require widest > 1, size < write_marks(sent).size
  claim read_marks(write_marks(sent).bytes[..size], sent.side, widest) is none
  claim side == sent.side or read_marks(write_marks(sent), side, widest) is none
}
