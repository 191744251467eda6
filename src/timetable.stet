// Which valves should be shut when, if all goes as expected. This never looks at the clock, so
// what it says of a booking stays as it is when the plumber is late.
import ./building { Building }
import ./names { Name }
import ./network { Point }
import ./supply { has_route, same_valves_same_routes, wet_points }

// Which work is counted.
pub type Scope = all_work | bookings_alone

// A repair's valves are shut until its time, or for ever if it has none. A booking's are shut from
// its `from` up to its `until`.
pub spec fn held_at(building: Building, scope: Scope, time: Moment) -> [Name] {
  opaque

  claim every valve: Name {
    is_held = scope is :all_work and any _, repair in building.repairs {
      repair.valves.has(valve) and not (repair.until is some(end) and end <= time)
    }

    is_booked = any _, booking in building.bookings {
      booking.valves.has(valve) and booking.from <= time < booking.until
    }

    result.has(valve) == (is_held or is_booked)
  }

  held = building.repairs.values()
    .filter(repair => scope is :all_work and not (repair.until is some(end) and end <= time))
    .flat_map(repair => repair.valves.keys())
  booked = building.bookings.values()
    .filter(booking => booking.from <= time < booking.until)
    .flat_map(booking => booking.valves.keys())
  held + booked
}

pub spec fn has_route_at(building: Building, scope: Scope, point: Point, time: Moment) -> Bool {
  opaque

  has_route(building.network, held_at(building, scope, time), point)
}

// Only a repair really shuts a valve, so this is how things stand before the first turn.
pub spec fn has_route_now(building: Building, scope: Scope, point: Point) -> Bool {
  match scope {
    :all_work => has_route(building.network, building.held_valves(), point)
    :bookings_alone => has_route(building.network, [], point)
  }
}

pub fn wet_points_now(building: Building, scope: Scope) -> Set<Point> {
  claim every point: Point { result.has(point) == has_route_now(building, scope, point) }

  if scope is :bookings_alone { return wet_points(building.network, Set()) }
  shut = building.shut_valves()
  proof same_valves_same_routes(building.network, shut.keys(), building.held_valves())
  wet_points(building.network, shut)
}

pub fn wet_points_at(building: Building, scope: Scope, time: Moment) -> Set<Point> {
  claim every point: Point {
    result.has(point) == has_route_at(building, scope, point, time)
  }

  shut = shut_at(building, scope, time)
  proof same_valves_same_routes(building.network, shut.keys(), held_at(building, scope, time))
  wet_points(building.network, shut)
}

fn shut_at(building: Building, scope: Scope, time: Moment) -> Set<Name> {
  claim every valve: Name {
    result.has(valve) == held_at(building, scope, time).has(valve)
  }

  var shut = Set<Name>()
  for _, repair in building.repairs {
    has_ended = repair.until is some(end) and end <= time
    if scope is :all_work and not has_ended { shut.add_all(repair.valves) }
  }

  for _, booking in building.bookings {
    if booking.from <= time < booking.until { shut.add_all(booking.valves) }
  }

  shut
}

// The times at which a valve may be turned, in order. Only then can a supply come or go.
pub fn turns(building: Building, scope: Scope) -> List<Moment> {
  var times = building.bookings.map((_, booking) => booking.from)
    + building.bookings.map((_, booking) => booking.until)
  if scope is :all_work {
    times += building.repairs.filter_map((_, repair) => repair.until)
  }

  times.sort()
  times.dedup()
  times
}
