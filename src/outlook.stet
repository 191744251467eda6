// Which of a building's taps have water, and when the others should get it back.
import ./building { Building, Repair }
import ./names { Name }
import ./network { Point, Tap }
import ./notices { Supplies, Supply }
import ./supply { has_route, same_valves_same_routes, wet_points }
import ./timetable { has_route_at }

pub fn supplies(building: Building) -> Supplies {
  claim every tap: Tap { result.has(tap) == building.network.taps.has(tap) }
  claim every tap, point in building.network.taps {
    result.get(tap) is some(told) and is_right(building, point, told)
  }

  forecasts = forecast_taps(building)
  var found = Supplies()
  for tap, point in building.network.taps { found[tap] = forecasts[point] }
  found
}

// Goes through the timetable, with one trace for each time at which a valve may be turned.
fn forecast_taps(building: Building) -> Map<Point, Supply> {
  shut = building.shut_valves()
  wet_now = wet_points(building.network, shut)
  proof same_valves_same_routes(building.network, shut.keys(), building.held_valves())
  var forecasts = Map<Point, Supply>()
  for _, point in building.network.taps {
    forecasts[point] = if wet_now.has(point) { :on } else { :off(none) }
  }

  for time in timetable.turns(building) {
    wet = timetable.wet_points_at(building, time)
    for point, edit supply in forecasts {
      if supply is :off(none) and wet.has(point) { supply = :off(time) }
    }
  }

  forecasts
}

// A point is on exactly when it has a route from a main, past the valves of all repairs together.
// Bookings play no part in that.
pub spec fn is_right(building: Building, point: Point, told: Supply) -> Bool {
  opaque

  has_water = has_route(building.network, building.held_valves(), point)
  match told {
    :on => has_water
    :off(until) => not has_water and is_first_return(building, point, until)
  }
}

// The point will have a route at that time. It has none sooner, or at all if there's no time.
spec fn is_first_return(building: Building, point: Point, until: Moment?) -> Bool {
  (if until is some(end) { has_route_at(building, point, end) }) and every time: Moment {
    if has_route_at(building, point, time) { until is some(end) and end <= time }
  }
}

// If one repair's valves are enough to cut a point off, then whatever other work does, it has no
// route now, nor at any time before that repair ends.
pub proof fn one_repair_keeps_it_off(
  building: Building,
  name: Name,
  repair: Repair,
  point: Point,
  time: Moment,
) {
  require identical(building.repairs.get(name), some(repair))
  require not has_route(building.network, repair.valves.keys(), point)

  claim not has_route(building.network, building.held_valves(), point)
  claim if not (repair.until is some(end) and end <= time) {
    not has_route_at(building, point, time)
  }
}
