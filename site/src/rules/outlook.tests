// The model here tries every way of sizing the holes that matter, and rolls the potatoes over each.
import random
import ./bed { Bed }
import ./grid { Grid, lanes, spots }
import ./level { Level }
import ./setter
import ./sheet { Limits }

type SmallGauge = Int where 1 <= it <= 4
type Notes = [(SmallGauge, SmallGauge); 9]

// A bed three holes square, with any limits at all, so its numbers often repeat.
fn noted(notes: Notes) -> Sheet {
  var sheet = Sheet.blank(3, 4)
  for i, hole in spots(3) {
    (one, other) = notes[i]
    sheet.note(hole, Limits { low: min(one, other), high: max(one, other) })
  }

  sheet
}

// Every bed that keeps these holes within their limits. Its other holes are all 1.
fn sizings(sheet: Sheet, holes: [Spot]) -> List<Bed> {
  var beds: List<Bed> = [Bed { side: sheet.side, holes: Grid<Gauge>.filled(1) }]
  for hole in holes {
    beds = beds.flat_map(bed => sheet.at(hole).sizes().map(size => {
      var sized = bed
      sized.holes.set(hole, size)
      sized
    }))
  }

  beds
}

// How many holes a potato passes, for each way of sizing its lane.
fn trips(sheet: Sheet, lane: Lane, potato: Gauge) -> List<Int> {
  holes = List.filled_by(sheet.side, step => lane.spot(step))
  sizings(sheet, holes).map(bed => bed.holes_passed(lane, potato))
}

test "a potato's fate is what every sizing of its lane agrees on" (notes: Notes, potato: Gauge) {
  sheet = noted(notes)
  for lane in lanes(3) {
    passed = trips(sheet, lane, potato)
    for step in 0..=3 {
      expect fate(sheet, lane, step, potato) == match passed {
        _ if passed.all(it => it < step) => Fate.gone
        _ if not passed.has(step) => :too_big
        _ if passed.any(it => it < step) => :may_arrive
        _ if passed.all(it => it == step) => :lands
        else => :arrives
      }
    }
  }
}

test "a tried potato ends at the first place that some sizing of its lane puts it" (
  notes: Notes,
  potato: Gauge,
) {
  sheet = noted(notes)
  for lane in lanes(3) {
    passed = trips(sheet, lane, potato).sorted()
    expect ending(sheet, lane, potato) == match passed[0] {
      3 => Ending.rolls_off
      first if passed.all(it => it == first) => :drops(lane.spot(first))
      first => :stops(lane.spot(first))
    }
  }
}

type Load = List<Gauge> where it.size <= 5

test "a label's check is what every sizing of the holes before its bin agrees on" (
  notes: Notes,
  loads: [Load; 6],
  measure: Measure,
) {
  set_time_limit(2m)
  sheet = noted(notes)
  var crop = Crop {}
  for i, lane in lanes(3) { crop.set_load(lane, loads[i]) }
  for bin in spots(3).map(it => Bin.under(it)) + lanes(3).map(it => Bin.beyond(it)) {
    beds = sizings(sheet, spots(3).filter(hole => bin.depends_on(hole)))
    held = beds.map(bed => measure.of_all(crop.caught(bed, bin))).sorted()
    (least, most) = (held[0], held[held.size - 1])
    for amount in least - 1..=most + 1 {
      label = Label { bin, measure, amount }
      standing = match held.count(it => it == amount) {
        0 => Standing.broken
        times if times == held.size => :met
        else => :open
      }

      expect check(crop, sheet, label) == Check { label, standing, least, most }
    }
  }
}

test "on every bed, true marks break no label, and the answer meets them all" {
  set_time_limit(5m)
  var rng = random.new(1)
  for id in each(Level.all).beds() {
    setting = setter.set(id)
    (crop, labels) = (setting.puzzle.crop, setting.puzzle.labels)
    var sheet = setting.puzzle.blank_sheet()
    for hole in spots(sheet.side) {
      size = setting.answer.hole(hole)
      sheet.note(hole, Limits {
        low: size - rng.below(size),
        high: size + rng.below(sheet.widest - size + 1),
      })
    }

    for hole in spots(sheet.side) {
      expect labels.all(label => check(crop, sheet, label).standing != :broken)
      sheet.give_number(hole, setting.answer.hole(hole))
    }

    expect labels.all(label => check(crop, sheet, label).standing == :met)
  }
}
