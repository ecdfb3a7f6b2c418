// Trying one lane: its potatoes ride as far as the marks can take them.
import ../rules/bed { Gauge }
import ../rules/crop { Crop }
import ../rules/grid { Lane }
import ../rules/outlook { Ending }
import ../rules/sheet { Sheet }
import ./layout { Layout }
import ./run { Ride, falling_time }

// In seconds. However long a lane or its load, they all set off within the first of these, and can
// cross the whole picture in the second.
const setting_off_time = 0.8
const crossing_time = 1.4
pub const duration = setting_off_time + crossing_time + falling_time

pub data Trip { size: Gauge, ending: Ending }

// The trips are in the order of the lane's load.
pub data Tryout { lane: Lane, trips: List<Trip> }

pub fn Tryout.of(crop: Crop, sheet: Sheet, lane: Lane) -> Tryout {
  require lane.index() < sheet.side
  claim result.lane == lane and result.trips.map(trip => trip.size) == crop.load(lane)
  claim every trip in result.trips { trip.ending == outlook.ending(sheet, lane, trip.size) }

  trips = crop.load(lane).map(size => Trip { size, ending: outlook.ending(sheet, lane, size) })
  Tryout { lane, trips }
}

pub fn Tryout.ride(self, layout: Layout, position: Int) -> Ride {
  trip = @trips[position]
  bin = trip.ending.bin(@lane)
  departs = setting_off_time * F64(@trips.size - 1 - position) / F64(@trips.size)
  distance = layout.queue_place(@lane, position).distance_along(@lane, layout.mouth(bin))
  arrives = departs + crossing_time * distance / layout.extent()
  Ride { lane: @lane, position, size: trip.size, bin, departs, arrives }
}
