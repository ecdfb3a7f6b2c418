import ./rules/grid { Spot }

fn earlies(number: Int) -> BedId { BedId { level: :earlies, number } }

test "a sheet reads back as it was kept" (id: BedId, notes: List<(Spot, Limits)>) {
  var sheet = blank_sheet(id), progress = Progress()
  for (spot, limits) in notes {
    if spot.is_within(sheet.side) and limits.high <= sheet.widest { sheet.set(spot, limits) }
  }

  progress.keep(id, sheet)
  expect json.decode<Progress>(json.encode(progress)).sheet(id) == sheet
  expect progress.is_begun(id) == (sheet != blank_sheet(id))
}

test "marks that make no sense give a blank sheet" {
  id = BedId { level: :seedlings, number: 1 }
  var progress = Progress()
  progress.marks[id.key()] = "22" + "13".repeat(7) + each("", "31", "14", "03", "1x", "é", "1313")
  expect progress.sheet(id) == blank_sheet(id)
}

test "the next bed skips those that are graded, and goes round" {
  var progress = Progress()
  for number in [1, 5, 6, 100] { progress.grade(earlies(number)) }
  expect progress.next_ungraded(earlies(4)) == earlies(7)
  expect progress.next_ungraded(earlies(99)) == earlies(2)
  expect (progress.graded_count(:earlies), progress.graded_count(:prize)) == (4, 0)

  for id in Level.earlies.beds() { progress.grade(id) }
  expect progress.next_ungraded(earlies(4)) is none
}

test "each level remembers its own last bed" {
  var progress = Progress()
  for id in [earlies(3), BedId { level: :wonky, number: 9 }, earlies(7)] { progress.visit(id) }
  expect progress.last_bed() == earlies(7) and progress.recent.size == 2
  expect Level.all.map(level => progress.last_bed_at(level).number) == [1, 7, 1, 9, 1]
}
