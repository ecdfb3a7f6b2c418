import ./samples { bed_of, sheet_of, spot }

// The limits of one hole, with sizes from 1 to 5, after these marks.
fn after(marks: [Mark]) -> (Int, Int) {
  var sheet = Sheet.blank(5, 5)
  for mark in marks { sheet.toggle(spot("B3"), mark) }
  (sheet.at(spot("B3")).low, sheet.at(spot("B3")).high)
}

test "an upper and a lower limit are kept together, and number the hole when they meet" {
  expect after([:at_least(2), :at_most(4)]) == (2, 4)
  expect after([:at_most(3), :at_least(3)]) == (3, 3)
}

test "making a mark twice rubs out just that mark" {
  expect after([:exactly(3), :exactly(3)]) == (1, 5)
  expect after([:at_least(2), :at_most(4), :at_least(2)]) == (1, 4)
  expect after([:at_least(2), :at_most(4), :at_most(4)]) == (2, 5)
}

test "a limit that has numbered its hole can be rubbed out, and leaves the other limit" {
  expect after([:at_least(5), :at_least(5)]) == (1, 5)
  expect after([:at_most(1), :at_most(1)]) == (1, 5)
  expect after([:at_least(2), :at_most(2), :at_most(2)]) == (2, 5)
  expect after([:at_least(2), :at_most(2), :at_least(2)]) == (1, 2)
}

test "a limit replaces a number that was given outright, and pressing a number rubs out its limits" {
  expect after([:exactly(3), :at_most(3)]) == (1, 3)
  expect after([:exactly(3), :at_least(3)]) == (3, 5)
  expect after([:at_least(3), :at_most(3), :exactly(3)]) == (1, 5)
}

test "a new mark replaces one that contradicts it" {
  expect after([:at_most(2), :at_least(4)]) == (4, 5)
  expect after([:at_least(4), :at_most(2)]) == (1, 2)
  expect after([:exactly(3), :at_least(2)]) == (2, 5)
  expect after([:at_least(4), :exactly(1)]) == (1, 1)
  expect after([:at_least(2), :at_most(4), :erase]) == (1, 5)
}

test "both holes of a repeat clash, and no others do" {
  expect sheet_of("1.1 .1. 2.3", 3).clashes() == [spot("A1"), spot("C1")]
  expect sheet_of(".2. 3.. .2.", 3).clashes() == [spot("B1"), spot("B3")]
}

test "a sheet is a bed only when every hole is numbered" {
  expect sheet_of("12 2.", 2).finished_bed() is none
  expect sheet_of("12 21", 2).finished_bed() == bed_of("12 21")
}
