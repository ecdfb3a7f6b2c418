// The model here tries every way of sizing the holes that matter, and rolls the potatoes over each.
import ./bed { Bed }
import ./grid { Grid, Spot, lanes, spots }
import ./sheet { Limits }

type SmallGauge = Int where 1 <= it <= 4
type Notes = [(SmallGauge, SmallGauge); 9]

// A bed three holes square, with any limits at all, so its numbers often repeat.
fn noted(notes: Notes) -> Sheet {
  var sheet = Sheet.blank(3, 4)
  for i, spot in spots(3) {
    (one, other) = notes[i]
    sheet.note(spot, Limits { low: min(one, other), high: max(one, other) })
  }

  sheet
}

// Every bed that keeps these holes within their limits. Its other holes are all 1.
fn sizings(sheet: Sheet, holes: [Spot]) -> List<Bed> {
  var beds: List<Bed> = [Bed { side: sheet.side, holes: Grid<Gauge>.filled(1) }]
  for hole in holes {
    beds = beds.flat_map(bed => sheet.at(hole).sizes().map(size => {
      var sized = bed
      sized.holes.set(hole, size)
      sized
    }))
  }

  beds
}

// How many holes a potato passes, for each way of sizing its lane.
fn trips(sheet: Sheet, lane: Lane, potato: Gauge) -> List<Int> {
  holes = List.filled_by(sheet.side, step => lane.spot(step))
  sizings(sheet, holes).map(bed => bed.holes_passed(lane, potato))
}

test "a potato's fate is what every sizing of its lane agrees on" (notes: Notes, potato: Gauge) {
  sheet = noted(notes)
  for lane in lanes(3) {
    passed = trips(sheet, lane, potato)
    for step in 0..=3 {
      expect fate(sheet, lane, step, potato) == match passed {
        _ if passed.all(it => it < step) => Fate.gone
        _ if not passed.has(step) => :too_big
        _ if passed.any(it => it < step) => :may_arrive
        _ if passed.all(it => it == step) => :lands
        else => :arrives
      }
    }
  }
}
