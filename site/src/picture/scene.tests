import ../rules/samples { sample_puzzle, sheet_of, spot }

test "each hole is captioned with its number or its limits" {
  var sheet = sheet_of("2.. ... ...", 4)
  sheet.toggle(spot("B1"), :at_least(2))
  sheet.toggle(spot("C1"), :at_most(3))
  sheet.set(spot("A2"), Limits { low: 2, high: 3 })
  expect compose(sample_puzzle(), sheet, Focus {}).holes.map(hole => copy hole.caption)
    == ["2", "≥2", "≤3", "2–3", "?", "?", "?", "?", "?"]
}

test "each label hangs at its own bin" {
  scene = compose(sample_puzzle(), sheet_of("... ... ...", 4), Focus {})
  expect scene.tags.map(tag => (tag.text, tag.at.x, tag.at.y))
    == [("×3", 242.0, 275.0), ("Σ8", 242.0, 375.0), ("Σ10", 342.0, 375.0), ("Σ4", 536.0, 275.0)]
}

test "each lane's potatoes wait beside that lane" {
  potatoes = compose(sample_puzzle(), sheet_of("... ... ...", 4), Focus {}).potatoes
  expect potatoes.filter(it => it.at.x < 170.0 and 292.0 < it.at.y < 392.0).map(it => it.size)
    == [2, 4]
  expect potatoes.filter(it => it.at.y < 170.0 and 192.0 < it.at.x < 292.0).map(it => it.size)
    == [1, 3, 3]
  expect potatoes.size == 15
}
