// Which of a building's taps have water, and when the others should get it back.
import ./building { Building, Repair }
import ./names { Name }
import ./network { Point, Tap }
import ./notices { Supplies, Supply }
import ./supply { has_route, same_valves_same_routes, wet_points }

pub fn supplies(building: Building) -> Supplies {
  claim every tap: Tap { result.has(tap) == building.network.taps.has(tap) }
  claim every tap, point in building.network.taps {
    result.get(tap) is some(told) and is_right(building, point, told)
  }

  shut = building.shut_valves()
  wet = wet_points(building.network, shut)
  proof same_valves_same_routes(building.network, shut.keys(), building.held_valves())
  times = return_times(building)
  var found = Supplies()
  for tap, point in building.network.taps {
    invariant every done, place in building.network.taps {
      _rest.has(done) or (found.get(done) is some(told) and is_right(building, place, told))
    }

    supply: Supply = if wet.has(point) { :on } else { :off(times.get(point)) }
    found[tap] = supply
  }

  found
}

// A point is on exactly when it has a route from a main, past the valves of all repairs together.
pub spec fn is_right(building: Building, point: Point, told: Supply) -> Bool {
  opaque

  has_water = has_route(building.network, building.held_valves(), point)
  match told {
    :on => has_water
    :off(until) => not has_water and is_first_return(building, point, until)
  }
}

// The point will have a route at that time. No repair's end gives it one sooner, or at all if
// there's no time.
spec fn is_first_return(building: Building, point: Point, until: Moment?) -> Bool {
  (if until is some(time) {
    has_route(building.network, held_after(building, time), point)
  }) and every _, repair in building.repairs { is_no_sooner(building, point, repair, until) }
}

spec fn is_no_sooner(building: Building, point: Point, repair: Repair, until: Moment?) -> Bool {
  if repair.until is some(end) and has_route(building.network, held_after(building, end), point) {
    until is some(time) and time <= end
  }
}

// If one repair's valves are enough to cut a point off, then whatever the other repairs do, it has
// no route now, nor at any time before that repair ends.
pub proof fn one_repair_keeps_it_off(
  building: Building,
  name: Name,
  repair: Repair,
  point: Point,
  time: Moment,
) {
  require identical(building.repairs.get(name), some(repair))
  require not has_route(building.network, repair.valves.keys(), point)

  claim not has_route(building.network, building.held_valves(), point)
  claim if not (repair.until is some(end) and end <= time) {
    not has_route(building.network, held_after(building, time), point)
  }
}

// A supply can only return when a repair ends, so those are the times to try.
fn return_times(building: Building) -> Map<Point, Moment> {
  claim every point: Point { is_first_return(building, point, result.get(point)) }

  var times = Map<Point, Moment>()
  for _, repair in building.repairs {
    invariant every point, time in times {
      has_route(building.network, held_after(building, time), point)
    }

    invariant every point: Point {
      every name, done in building.repairs {
        _rest.has(name) or is_no_sooner(building, point, done, times.get(point))
      }
    }

    end = repair.until else continue
    shut = shut_after(building, end)
    proof same_valves_same_routes(building.network, shut.keys(), held_after(building, end))
    bring_forward(edit times, wet_points(building.network, shut), end)
  }

  times
}

// The valves that will still be shut after this time, if every repair ends when it's expected to.
spec fn held_after(building: Building, time: Moment) -> [Name] {
  opaque

  claim every valve: Name {
    result.has(valve) == any _, repair in building.repairs {
      repair.valves.has(valve) and not (repair.until is some(end) and end <= time)
    }
  }

  building.repairs.values()
    .filter(repair => not (repair.until is some(end) and end <= time))
    .flat_map(repair => repair.valves.keys())
}

fn shut_after(building: Building, time: Moment) -> Set<Name> {
  claim every valve: Name { result.has(valve) == held_after(building, time).has(valve) }

  var shut = Set<Name>()
  for _, repair in building.repairs {
    invariant every valve: Name {
      shut.has(valve) == any name, done in building.repairs {
        not _rest.has(name)
          and done.valves.has(valve)
          and not (done.until is some(end) and end <= time)
      }
    }

    if repair.until is some(end) and end <= time { continue }
    shut.add_all(repair.valves)
  }

  shut
}

fn bring_forward(edit times: Map<Point, Moment>, points: Set<Point>, time: Moment) {
  claim every point: Point {
    times.get(point)
      == if points.has(point) {
        some(min((old times).get(point) else time, time))
      } else {
        (old times).get(point)
      }
  }

  for point in points { times[point] = min(times.get(point) else time, time) }
}
