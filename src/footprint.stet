// The most memory that repairs and bookings can take, in bytes. memory.stet has the limits on it.
import ./building { Building, Repair }
import ./names { Name }

// These were measured with the longest names, and rounded up.
const per_building = 512
const per_tap = 300
const per_job = 512  // a repair or a booking
const per_valve = 200

pub fn of_repair(repair: Repair) -> Size { per_job + per_valve * repair.valves.size }

// How much more the building's repairs would take, once the one of that name held these valves.
pub fn of_closing(building: Building, name: Name, valves: Set<Name>) -> Size {
  repair = building.repairs.get(name) else return per_job + per_valve * valves.size
  per_valve * valves.count(valve => not repair.valves.has(valve))
}

// Once a building has any, each of its taps counts as fully warned, so no later repair can take it
// past this.
pub fn of_bookings(building: Building) -> Size {
  bytes(building, building.bookings.map((_, booking) => booking.valves.size))
}

// What that would be after this booking, which replaces any of the same name.
pub fn with_booking(building: Building, name: Name, valves: [Name]) -> Size {
  var valve_counts: List<Int> = [Set.of(valves).size]
  for other, booking in building.bookings {
    if other != name { valve_counts.push(booking.valves.size) }
  }

  bytes(building, valve_counts)
}

// `valve_counts` has an item for each booking.
fn bytes(building: Building, valve_counts: [Int]) -> Size {
  if valve_counts.is_empty() { return 0 }
  per_building
    + per_tap * building.network.taps.size
    + valve_counts.sum(valves => per_job + per_valve * valves)
}
