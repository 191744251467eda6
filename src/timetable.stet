// Which valves should be shut when, if all goes as expected. This never looks at the clock, so
// what it says of a booking stays as it is when the plumber is late.
import ./building { Building }
import ./names { Name }
import ./network { Point }
import ./supply { has_route, more_valves_never_help, same_valves_same_routes, wet_points }

// Which work is counted.
pub type Scope = all_work | bookings_alone

// A repair's valves are shut until its time, or for ever if it has none.
spec fn held_at(building: Building, time: Moment) -> [Name] {
  opaque

  claim every valve: Name {
    result.has(valve) == any _, repair in building.repairs {
      repair.valves.has(valve) and not (repair.until is some(end) and end <= time)
    }
  }

  building.repairs.values()
    .filter(repair => not (repair.until is some(end) and end <= time))
    .flat_map(repair => repair.valves.keys())
}

// A booking's are shut from its `from` up to its `until`.
spec fn booked_at(building: Building, time: Moment) -> [Name] {
  opaque

  claim every valve: Name {
    result.has(valve) == any _, booking in building.bookings {
      booking.valves.has(valve) and booking.from <= time < booking.until
    }
  }

  building.bookings.values()
    .filter(booking => booking.from <= time < booking.until)
    .flat_map(booking => booking.valves.keys())
}

pub spec fn valves_at(building: Building, scope: Scope, time: Moment) -> [Name] {
  opaque

  claim every valve: Name {
    result.has(valve)
      == (booked_at(building, time).has(valve)
        or (scope is :all_work and held_at(building, time).has(valve)))
  }

  if scope is :all_work {
    held_at(building, time) + booked_at(building, time)
  } else {
    booked_at(building, time)
  }
}

pub spec fn has_route_at(building: Building, scope: Scope, point: Point, time: Moment) -> Bool {
  opaque

  has_route(building.network, valves_at(building, scope, time), point)
}

// Only a repair really shuts a valve, so this is how things stand before the first boundary.
pub spec fn has_route_now(building: Building, scope: Scope, point: Point) -> Bool {
  match scope {
    :all_work => has_route(building.network, building.held_valves(), point)
    :bookings_alone => has_route(building.network, [], point)
  }
}

pub fn wet_points_now(building: Building, scope: Scope) -> Set<Point> {
  claim every point: Point { result.has(point) == has_route_now(building, scope, point) }

  if scope is :bookings_alone { return wet_points(building.network, Set()) }
  shut = building.shut_valves()
  proof same_valves_same_routes(building.network, shut.keys(), building.held_valves())
  wet_points(building.network, shut)
}

pub fn wet_points_at(building: Building, scope: Scope, time: Moment) -> Set<Point> {
  claim every point: Point {
    result.has(point) == has_route_at(building, scope, point, time)
  }

  shut = shut_at(building, scope, time)
  proof same_valves_same_routes(building.network, shut.keys(), valves_at(building, scope, time))
  wet_points(building.network, shut)
}

fn shut_at(building: Building, scope: Scope, time: Moment) -> Set<Name> {
  claim every valve: Name {
    result.has(valve) == valves_at(building, scope, time).has(valve)
  }

  var shut = Set<Name>()
  for _, repair in building.repairs {
    invariant every valve: Name {
      shut.has(valve)
        == (scope is :all_work and any name, done in building.repairs {
          not _rest.has(name)
            and done.valves.has(valve)
            and not (done.until is some(end) and end <= time)
        })
    }

    has_ended = repair.until is some(end) and end <= time
    if scope is :all_work and not has_ended { shut.add_all(repair.valves) }
  }

  for _, booking in building.bookings {
    invariant every valve: Name {
      shut.has(valve)
        == ((scope is :all_work and held_at(building, time).has(valve))
          or any name, done in building.bookings {
            not _rest.has(name) and done.valves.has(valve) and done.from <= time < done.until
          })
    }

    if booking.from <= time < booking.until { shut.add_all(booking.valves) }
  }

  shut
}

// A boundary is a time at which a valve may be shut or opened. Only then can a supply come or go.
// This returns them in order.
pub fn boundaries(building: Building, scope: Scope) -> List<Moment> {
  claim every later in 0..result.size {
    every earlier in 0..later { result[earlier] < result[later] }
  }

  claim has_all_boundaries(building, scope, result)

  var times = building.bookings.map((_, booking) => booking.from)
    + building.bookings.map((_, booking) => booking.until)
  if scope is :all_work {
    times += building.repairs.filter_map((_, repair) => repair.until)
  }

  times.sort()
  times.dedup()
  times
}

// ## Why it's enough to trace at each boundary

pub spec fn has_all_boundaries(building: Building, scope: Scope, times: [Moment]) -> Bool {
  (every _, booking in building.bookings { times.has(booking.from) and times.has(booking.until) })
    and every _, repair in building.repairs {
      if scope is :all_work and repair.until is some(end) { times.has(end) }
    }
}

pub proof fn same_before_first_boundary(
  building: Building,
  scope: Scope,
  times: [Moment],
  point: Point,
  time: Moment,
) {
  require has_all_boundaries(building, scope, times), every boundary in times { time < boundary }
  claim has_route_at(building, scope, point, time) == has_route_now(building, scope, point)

  if scope is :all_work {
    same_valves_same_routes(
      building.network,
      valves_at(building, scope, time),
      building.held_valves(),
    )
  } else {
    same_valves_same_routes(building.network, valves_at(building, scope, time), [])
  }
}

pub proof fn same_between_boundaries(
  building: Building,
  scope: Scope,
  times: [Moment],
  point: Point,
  start: Moment,
  time: Moment,
) {
  require has_all_boundaries(building, scope, times), start <= time
  require every boundary in times { boundary <= start or time < boundary }
  claim has_route_at(building, scope, point, time) == has_route_at(building, scope, point, start)

  same_valves_same_routes(
    building.network,
    valves_at(building, scope, time),
    valves_at(building, scope, start),
  )
}

// After the last boundary, only valves that have been shut all along are still shut.
pub proof fn best_after_last_boundary(
  building: Building,
  scope: Scope,
  times: [Moment],
  point: Point,
  last: Moment,
) {
  require has_all_boundaries(building, scope, times), every boundary in times { boundary <= last }
  require not has_route_at(building, scope, point, last)
  claim not has_route_now(building, scope, point)
  claim every time: Moment { not has_route_at(building, scope, point, time) } by {
    more_valves_never_help(
      building.network,
      valves_at(building, scope, last),
      valves_at(building, scope, time),
      point,
    )
  }

  if scope is :all_work {
    more_valves_never_help(
      building.network,
      valves_at(building, scope, last),
      building.held_valves(),
      point,
    )
  } else {
    more_valves_never_help(building.network, valves_at(building, scope, last), [], point)
  }
}
