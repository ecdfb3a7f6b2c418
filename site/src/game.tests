import ./picture/scene { Focus }
import ./rules/grid { spots }
import ./rules/sheet { Limits }
import ./words

type EarliesGauge = Int where 1 <= it <= 4

test "limits beneath a number change no hint, picture, description or check" (
  holes: List<(EarliesGauge, EarliesGauge, Bool)>,
) {
  earlies = setter.set(BedId { level: :earlies, number: 3 })
  var keeping = earlies.puzzle.blank_sheet(), bare = earlies.puzzle.blank_sheet()
  for i, spot in spots(4) {
    (one, other, is_right) = holes.get(i) else break
    size = if is_right { earlies.answer.hole(spot) } else { one }
    keeping.note(spot, Limits { low: min(one, other), high: max(one, other) })
    keeping.give_number(spot, size)
    bare.give_number(spot, size)
    expect words.hole(earlies.puzzle, keeping, spot) == words.hole(earlies.puzzle, bare, spot)
  }

  expect next_hint(earlies, keeping) == next_hint(earlies, bare)
  expect scene.compose(earlies.puzzle, keeping, Focus {})
    == scene.compose(earlies.puzzle, bare, Focus {})
  for label in earlies.puzzle.labels {
    expect outlook.check(earlies.puzzle.crop, keeping, label)
      == outlook.check(earlies.puzzle.crop, bare, label)
  }
}
