// Which valves should be shut when, if all goes as expected. This never looks at the clock, so
// what it says of a booking stays as it is when the plumber is late.
import ./building { Building }
import ./names { Name }
import ./network { Point }
import ./supply { has_route, same_valves_same_routes, wet_points }

// A repair's valves are shut until its time, or for ever if it has none. A booking's are shut from
// its `from` up to its `until`.
pub spec fn held_at(building: Building, time: Moment) -> [Name] {
  opaque

  claim every valve: Name {
    result.has(valve)
      == ((any _, repair in building.repairs {
        repair.valves.has(valve) and not (repair.until is some(end) and end <= time)
      })
        or any _, booking in building.bookings {
          booking.valves.has(valve) and booking.from <= time < booking.until
        })
  }

  building.repairs.values()
      .filter(repair => not (repair.until is some(end) and end <= time))
      .flat_map(repair => repair.valves.keys())
    + building.bookings.values()
      .filter(booking => booking.from <= time < booking.until)
      .flat_map(booking => booking.valves.keys())
}

pub spec fn has_route_at(building: Building, point: Point, time: Moment) -> Bool {
  opaque

  has_route(building.network, held_at(building, time), point)
}

pub fn wet_points_at(building: Building, time: Moment) -> Set<Point> {
  claim every point: Point { result.has(point) == has_route_at(building, point, time) }

  shut = shut_at(building, time)
  proof same_valves_same_routes(building.network, shut.keys(), held_at(building, time))
  wet_points(building.network, shut)
}

fn shut_at(building: Building, time: Moment) -> Set<Name> {
  claim every valve: Name { result.has(valve) == held_at(building, time).has(valve) }

  var shut = Set<Name>()
  for _, repair in building.repairs {
    if repair.until is some(end) and end <= time { continue }
    shut.add_all(repair.valves)
  }

  for _, booking in building.bookings {
    if booking.from <= time < booking.until { shut.add_all(booking.valves) }
  }

  shut
}

// The times at which a valve may be turned, in order. Only then can a supply come or go.
pub fn turns(building: Building) -> List<Moment> {
  var times = building.repairs.filter_map((_, repair) => repair.until)
  for _, booking in building.bookings { times.extend([booking.from, booking.until]) }
  times.sort()
  times.dedup()
  times
}
