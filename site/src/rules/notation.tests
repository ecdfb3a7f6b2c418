import ./grid { Spot }
import ./level { Level }
import ./samples { spot }
import ./sheet { Mark }

// A round trip would still pass if the digits changed their meaning, and break people's links
// and saves. This wouldn't.
test "each hole is written as its number, its lower limit and its upper limit" {
  var sheet = Sheet.blank(3, 4)
  for mark in [Mark.at_least(2), :at_most(3), :exactly(3)] { sheet.toggle(spot("A1"), mark) }
  for mark in [Mark.at_least(2), :at_most(2)] { sheet.toggle(spot("B1"), mark) }
  sheet.toggle(spot("C1"), :at_most(3))
  sheet.toggle(spot("A2"), :exactly(4))
  sheet.toggle(spot("C3"), :at_least(4))
  expect write_marks(sheet) == "323022003400000000000000040"
  expect read_marks("323022003400000000000000040", 3, 4) == sheet
}

// Every sheet that presses on just its last hole can lead to.
fn markings(level: Level) -> List<Sheet> {
  last = spots(level.side).last() else panic("a bed has holes")
  var found: List<Sheet> = [Sheet.blank(level.side, level.widest)], done = 0
  while done < found.size {
    for size in Limits.open(level.widest).sizes() {
      for mark in [Mark.exactly(size), :at_least(size), :at_most(size)] {
        var pressed = copy found[done]
        pressed.toggle(last, mark)
        if not found.has(pressed) { found.push(pressed) }
      }
    }

    done += 1
  }

  found
}

test "a hole's digits are read just when some presses give those marks, and then as those" {
  level = each(Level.all)
  sheets = Map.of(markings(level), sheet => (write_marks(sheet), sheet))
  expect sheets.size == markings(level).size
  for hole in 0..1000 {
    digits = "000".repeat(level.side * level.side - 1) + hole.zero_pad(3)
    expect read_marks(digits, level.side, level.widest) == sheets.get(digits)
  }
}

test "any marks read back as they were, and none are read from a part of them" (
  level: Level,
  presses: List<(Spot, Mark)>,
) {
  var sheet = Sheet.blank(level.side, level.widest)
  for (anywhere, mark) in presses {
    if mark is :exactly(size) | :at_least(size) | :at_most(size) and size > level.widest {
      continue
    }

    sheet.toggle(
      Spot { row: anywhere.row % level.side, column: anywhere.column % level.side },
      mark,
    )
  }

  digits = write_marks(sheet)
  expect read_marks(digits, level.side, level.widest) == sheet
  for size in 0..digits.size {
    expect read_marks(digits[..size], level.side, level.widest) is none
  }
}

test "marks that are too long, or aren't digits, aren't read" {
  ending = each("0000", "000000", "x00", "0-1", "00 ", "é0")
  expect read_marks("000".repeat(8) + ending, 3, 3) is none
}
