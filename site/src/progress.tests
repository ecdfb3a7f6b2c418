import ./rules/bed { Gauge }
import ./rules/samples { sheet_of }
import ./rules/setter
import ./rules/sheet { Limits, Mark }

fn earlies(number: Int) -> BedId { BedId { level: :earlies, number } }

fn blank_sheet(id: BedId) -> Sheet { Sheet.blank(id.level.side, id.level.widest) }

fn solve_and_grade(edit progress: Progress, id: BedId) {
  setting = setter.set(id)
  var sheet = blank_sheet(id)
  for spot in spots(sheet.side) { sheet.set(spot, Limits.exactly(setting.answer.hole(spot))) }
  progress.grade(setting, sheet)
}

// The first bed's answer is 321 132 213.
test "a bed is graded for its answer, and not for a wrong, unfinished or smaller sheet" {
  var progress = Progress()
  progress.grade(setter.set(first_bed), sheet_of(each("321 213 132", "321 132 21.", "32 13"), 3))
  expect not progress.is_graded(first_bed)
  progress.grade(setter.set(first_bed), sheet_of("321 132 213", 3))
  expect progress.is_graded(first_bed) and progress.graded_count(:seedlings) == 1
}

test "a sheet reads back as it was kept" (id: BedId, notes: List<(Spot, Limits, Bool, Gauge?)>) {
  var sheet = blank_sheet(id), progress = Progress()
  for (spot, limits, is_noted, number) in notes {
    if not spot.is_within(sheet.side) or limits.high > sheet.widest { continue }
    if is_noted { sheet.note(spot, limits) } else { sheet.set(spot, limits) }
    if number is some(size) and size <= sheet.widest { sheet.give_number(spot, size) }
  }

  progress.keep(id, progress.version(id), :mark(sheet))
  expect json.decode<Progress>(json.encode(progress)).version(id).sheet == sheet
  expect progress.is_begun(id) == (sheet != blank_sheet(id))
}

// Presses a key as the page does, and then reloads.
fn press(edit progress: Progress, id: BedId, spot: Spot, mark: Mark) {
  before = progress.version(id)
  var after = copy before.sheet
  after.toggle(spot, mark)
  progress.keep(id, before, :mark(after))
  progress = json.decode<Progress>(json.encode(progress))
}

test "trying any number that a hole allows changes nothing, with a reload after every press" (
  id: BedId,
  presses: List<(Spot, Mark)>,
) {
  var progress = Progress()
  for (anywhere, mark) in presses {
    if mark is :exactly(size) | :at_least(size) | :at_most(size) and size > id.level.widest {
      continue
    }

    at = Spot { row: anywhere.row % id.level.side, column: anywhere.column % id.level.side }
    press(edit progress, id, at, mark)
    before = progress.version(id).sheet
    if before.at(at).number() is not none { continue }
    for size in before.at(at).sizes() {
      for _ in 0..2 { press(edit progress, id, at, :exactly(size)) }
      expect progress.version(id).sheet == before
    }
  }
}

test "marks that make no sense give a blank sheet" {
  id = BedId { level: :seedlings, number: 1 }
  var progress = Progress()
  progress.marks[id.key()] = "22" + "13".repeat(7) + each("", "31", "14", "03", "1x", "é", "1313")
  expect progress.version(id).sheet == blank_sheet(id)
}

test "a kept limit that makes no sense is never shown" {
  id = earlies(3)
  (a1, kept, shown) =
    each(("33", "x3", "14"), ("33", "25", "14"), ("33", "12", "14"), ("24", "13", "24"))
  var progress = Progress()
  progress.marks[id.key()] = a1 + "14".repeat(15)
  progress.kept[id.key()] = Map.of(["A1"], name => (Text(name), Text(kept)))
  noted = progress.version(id).sheet.noted(Spot { row: 0, column: 0 })
  expect "{noted.low}{noted.high}" == shown
}

test "the next bed skips those that are graded, and goes round" {
  var progress = Progress()
  for number in [1, 5, 6, 100] { solve_and_grade(edit progress, earlies(number)) }
  expect progress.next_ungraded(earlies(4)) == earlies(7)
  expect progress.next_ungraded(earlies(99)) == earlies(2)
  expect (progress.graded_count(:earlies), progress.graded_count(:prize)) == (4, 0)

  for id in Level.earlies.beds() { solve_and_grade(edit progress, id) }
  expect progress.next_ungraded(earlies(4)) is none
}

test "each level remembers its own last bed" {
  var progress = Progress()
  for id in [earlies(3), BedId { level: :wonky, number: 9 }, earlies(7)] { progress.visit(id) }
  expect progress.last_bed() == earlies(7) and progress.recent.size == 2
  expect Level.all.map(level => progress.last_bed_at(level).number) == [1, 7, 1, 9, 1]
}
