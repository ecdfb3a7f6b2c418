import ./level { BedId, Level }
import ./samples { sheet_of, spot }
import ./setter

// The answer is 321 132 213.
fn first_bed() -> Setting { setter.set(BedId { level: :seedlings, number: 1 }) }

test "a wrong number or a wrong limit is pointed out before anything else" {
  expect next_hint(first_bed(), sheet_of("3.. ... ..1", 3)) == :mistake(spot("C3"))

  var sheet = Sheet.blank(3, 3)
  sheet.toggle(spot("B2"), :at_most(2))
  expect next_hint(first_bed(), sheet) == :mistake(spot("B2"))
}

test "the last hole of a lane is offered before any label" {
  step = Step { spot: spot("C1"), limits: Limits.exactly(1), reason: :repeats }
  expect next_hint(first_bed(), sheet_of("32. ... ...", 3)) == :step(step)
}

fn follow_hints(setting: Setting, edit sheet: Sheet) {
  while next_hint(setting, sheet) is some(:step(step)) { sheet.set(step.spot, step.limits) }
}

test "hints alone finish every bed" {
  set_time_limit(5m)
  level = each(Level.all)
  for id in level.beds() {
    setting = setter.set(id)
    var sheet = setting.puzzle.blank_sheet()
    follow_hints(setting, edit sheet)
    expect sheet.finished_bed() == setting.answer
  }
}

test "hints carry on from any holes that the player has got right" (known: List<Spot>) {
  setting = setter.set(BedId { level: :earlies, number: 1 })
  var sheet = setting.puzzle.blank_sheet()
  for it in known {
    if it.is_within(sheet.side) { sheet.set(it, Limits.exactly(setting.answer.hole(it))) }
  }

  follow_hints(setting, edit sheet)
  expect sheet.finished_bed() == setting.answer
}

// How far a limit is from its hole's true size.
type Slack = Int where 0 <= it <= 3

test "hints finish a bed from any true limits" (id: BedId, notes: List<(Spot, Slack, Slack)>) {
  set_time_limit(5m)
  setting = setter.set(id)
  var sheet = setting.puzzle.blank_sheet()
  for (it, below, above) in notes {
    if not it.is_within(sheet.side) { continue }
    size = setting.answer.hole(it)
    sheet.set(it, Limits { low: max(size - below, 1), high: min(size + above, sheet.widest) })
  }

  follow_hints(setting, edit sheet)
  expect sheet.finished_bed() == setting.answer
  expect next_hint(setting, sheet) is none
}
