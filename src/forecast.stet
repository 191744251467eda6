// Follows each tap through the timetable, to find the spells in which it will have no route.
import ./building { Building }
import ./network { Point }
import ./notices { Spell, Supply }
import ./timetable { Scope, has_route_at, has_route_now }

const max_spells = 3

// If the supply is off, the time in it is the end of the present spell. `spells` are the earliest
// of the others.
pub data Forecast { supply: Supply, spells: List<Spell> = [] }

// Returns a forecast for each point that has a tap. It takes one trace for each time at which a
// valve may be turned.
pub fn of_taps(building: Building, scope: Scope) -> Map<Point, Forecast> {
  claim every _, point in building.network.taps {
    result.get(point) is some(forecast)
      and is_right(building, scope, point, forecast.supply, forecast.spells)
  }

  wet_now = timetable.wet_points_now(building, scope)
  var forecasts = Map<Point, Forecast>()
  for _, point in building.network.taps {
    invariant every tap, done in building.network.taps { _rest.has(tap) or forecasts.has(done) }
    invariant every done, forecast in forecasts {
      forecast.spells.is_empty()
        and forecast.supply == if wet_now.has(done) { Supply.on } else { Supply.off(none) }
    }

    forecasts[point] = Forecast { supply: if wet_now.has(point) { :on } else { :off(none) } }
  }

  boundaries = timetable.boundaries(building, scope)
  prove every point, forecast in forecasts {
    forecast.is_right_before(building, scope, point, boundaries.get(0))
  } by {
    begins_right(building, scope, boundaries, point, forecast)
  }

  for at, time in boundaries {
    invariant every _, point in building.network.taps { forecasts.has(point) }
    invariant every point, forecast in forecasts {
      forecast.is_right_before(building, scope, point, boundaries.get(at))
    }

    wet = timetable.wet_points_at(building, scope, time)
    for point, edit forecast in forecasts {
      invariant every _, place in building.network.taps { forecasts.has(place) }
      invariant every place, other in forecasts {
        other.is_right_before(
          building,
          scope,
          place,
          if _rest.has(place) { some(time) } else { boundaries.get(at + 1) },
        )
      }

      proof boundaries_make_stretches(building, scope, boundaries, point, at)
      forecast.add_stretch(time, boundaries.get(at + 1), wet.has(point))
    }
  }

  prove every point, forecast in forecasts {
    is_right(building, scope, point, forecast.supply, forecast.spells)
  } by {
    ends_right(building, scope, point, forecast)
  }

  forecasts
}

// Adds the time from one boundary to the next. If there's no next boundary, a point can only be dry
// if it has been all along.
fn Forecast.add_stretch(edit self, start: Moment, next_boundary: Moment?, is_wet: Bool) {
  claim every building: Building {
    every scope: Scope {
      every point: Point {
        if (old self).is_right_before(building, scope, point, start)
            and is_stretch(building, scope, point, start, next_boundary, is_wet) {
          @is_right_before(building, scope, point, next_boundary)
        }
      }
    }
  }

  if @supply is :off(none) {
    if is_wet { @supply = :off(start) }
  } else if not is_wet and next_boundary is some(end) {
    if edit @spells.last() is some(last) and last.end == start {
      last.end = end
    } else if @spells.size < max_spells {
      @spells.push(Spell { start, end })
    }
  }
}

// ## What the claims mean

pub spec fn is_right(
  building: Building,
  scope: Scope,
  point: Point,
  supply: Supply,
  spells: [Spell],
) -> Bool {
  opaque

  has_route_now(building, scope, point) == (supply is :on) and match supply {
    :on => are_earliest(building, scope, point, none, spells)
    :off(none) => spells.is_empty()
      and every time: Moment { not has_route_at(building, scope, point, time) }
    :off(some(back)) => has_route_at(building, scope, point, back)
      and (every time: Moment {
        time >= back or not has_route_at(building, scope, point, time)
      })
      and are_earliest(building, scope, point, back, spells)
  }
}

// These are the point's earliest three spells from `since` on, or all of them if it has fewer.
// They're in order, with gaps between them, and cover just the times at which it has no route.
spec fn are_earliest(
  building: Building,
  scope: Scope,
  point: Point,
  since: Moment?,
  spells: [Spell],
) -> Bool {
  spells.size <= 3
    and (every spell in spells { (since else spell.start) <= spell.start < spell.end })
    and (every i in 1..spells.size { spells[i - 1].end < spells[i].start })
    and every time: Moment {
      if time >= (since else time) and (spells.size < 3 or time <= spells[2].end) {
        has_route_at(building, scope, point, time)
          == not any spell in spells { spell.start <= time < spell.end }
      }
    }
}

// ## Why the forecast is right

spec fn is_before(time: Moment, horizon: Moment?) -> Bool {
  not (horizon is some(end) and end <= time)
}

// As `is_right`, but only of the times before the horizon, if there is one.
spec fn Forecast.is_right_before(
  self,
  building: Building,
  scope: Scope,
  point: Point,
  horizon: Moment?,
) -> Bool {
  opaque

  has_route_now(building, scope, point) == (@supply is :on)
    and @spells.size <= 3
    and (if @supply is :off(none) { @spells.is_empty() })
    and (if @supply is :off(some(back)) {
      is_before(back, horizon)
        and has_route_at(building, scope, point, back)
        and every spell in @spells { back <= spell.start }
    })
    and (every spell in @spells { spell.start < spell.end <= (horizon else spell.end) })
    and (every i in 1..@spells.size { @spells[i - 1].end < @spells[i].start })
    and every time: Moment {
      if is_before(time, horizon) and (@spells.size < 3 or time <= @spells[2].end) {
        has_route_at(building, scope, point, time) == not @is_dry_at(time)
      }
    }
}

spec fn Forecast.is_dry_at(self, time: Moment) -> Bool {
  (@supply is :off(until) and is_before(time, until))
    or any spell in @spells { spell.start <= time < spell.end }
}

// The point is wet or dry for all of this time. If it's dry for ever, it always has been.
spec fn is_stretch(
  building: Building,
  scope: Scope,
  point: Point,
  start: Moment,
  end: Moment?,
  is_wet: Bool,
) -> Bool {
  opaque

  is_before(start, end)
    and has_route_at(building, scope, point, start) == is_wet
    and (every time: Moment {
      if start <= time and is_before(time, end) {
        has_route_at(building, scope, point, time) == is_wet
      }
    })
    and if end is none and not is_wet {
      not has_route_now(building, scope, point)
        and every time: Moment { not has_route_at(building, scope, point, time) }
    }
}

spec fn are_boundaries(building: Building, scope: Scope, boundaries: [Moment]) -> Bool {
  timetable.has_all_boundaries(building, scope, boundaries) and every later in 0..boundaries.size {
    every earlier in 0..later { boundaries[earlier] < boundaries[later] }
  }
}

proof fn begins_right(
  building: Building,
  scope: Scope,
  boundaries: [Moment],
  point: Point,
  forecast: Forecast,
) {
  require are_boundaries(building, scope, boundaries), forecast.spells.is_empty()
  require forecast.supply
    == if has_route_now(building, scope, point) { Supply.on } else { Supply.off(none) }
  claim forecast.is_right_before(building, scope, point, boundaries.get(0))

  prove every time: Moment {
    if is_before(time, boundaries.get(0)) {
      has_route_at(building, scope, point, time) == has_route_now(building, scope, point)
    }
  } by {
    timetable.same_before_first_boundary(building, scope, boundaries, point, time)
  }
}

proof fn boundaries_make_stretches(
  building: Building,
  scope: Scope,
  boundaries: [Moment],
  point: Point,
  at: Int,
) {
  require are_boundaries(building, scope, boundaries), 0 <= at < boundaries.size
  claim is_stretch(
    building,
    scope,
    point,
    boundaries[at],
    boundaries.get(at + 1),
    has_route_at(building, scope, point, boundaries[at]),
  )

  prove every time: Moment {
    if boundaries[at] <= time and is_before(time, boundaries.get(at + 1)) {
      has_route_at(building, scope, point, time)
        == has_route_at(building, scope, point, boundaries[at])
    }
  } by {
    timetable.same_between_boundaries(building, scope, boundaries, point, boundaries[at], time)
  }

  if at + 1 == boundaries.size and not has_route_at(building, scope, point, boundaries[at]) {
    timetable.best_after_last_boundary(building, scope, boundaries, point, boundaries[at])
  }
}

proof fn ends_right(building: Building, scope: Scope, point: Point, forecast: Forecast) {
  require forecast.is_right_before(building, scope, point, none)
  claim is_right(building, scope, point, forecast.supply, forecast.spells)
}
