// Follows each tap through the timetable, to find the spells in which it will have no route.
import ./building { Building }
import ./network { Point }
import ./notices { Spell, Supply }
import ./timetable { Scope, has_route_at, has_route_now }

const max_spells = 3

// If the supply is off, the time in it is the end of the present spell. `spells` are the earliest
// of the others.
pub data Forecast { supply: Supply, spells: List<Spell> = [] }

// Returns a forecast for each point that has a tap. It takes one trace for each time at which a
// valve may be turned.
pub fn of_taps(building: Building, scope: Scope) -> Map<Point, Forecast> {
  claim every _, point in building.network.taps {
    result.get(point) is some(forecast)
      and is_right(building, scope, point, forecast.supply, forecast.spells)
  }

  wet_now = timetable.wet_points_now(building, scope)
  var forecasts = Map<Point, Forecast>()
  for _, point in building.network.taps {
    forecasts[point] = Forecast { supply: if wet_now.has(point) { :on } else { :off(none) } }
  }

  turns = timetable.turns(building, scope)
  for at, time in turns {
    wet = timetable.wet_points_at(building, scope, time)
    for point, edit forecast in forecasts {
      forecast.add_stretch(time, turns.get(at + 1), wet.has(point))
    }
  }

  forecasts
}

// Adds the time from one turn to the next. If there's no next turn, a point can only be dry if it
// has been all along.
fn Forecast.add_stretch(edit self, start: Moment, next_turn: Moment?, is_wet: Bool) {
  if @supply is :off(none) {
    if is_wet { @supply = :off(start) }
  } else if not is_wet and next_turn is some(end) {
    if edit @spells.last() is some(last) and last.end == start {
      last.end = end
    } else if @spells.size < max_spells {
      @spells.push(Spell { start, end })
    }
  }
}

// ## What the claims mean

pub spec fn is_right(
  building: Building,
  scope: Scope,
  point: Point,
  supply: Supply,
  spells: [Spell],
) -> Bool {
  has_route_now(building, scope, point) == (supply is :on) and match supply {
    :on => are_earliest(building, scope, point, none, spells)
    :off(none) => spells.is_empty()
      and every time: Moment { not has_route_at(building, scope, point, time) }
    :off(some(back)) => has_route_at(building, scope, point, back)
      and (every time: Moment {
        time >= back or not has_route_at(building, scope, point, time)
      })
      and are_earliest(building, scope, point, back, spells)
  }
}

// These are the point's earliest three spells from `since` on, or all of them if it has fewer.
// They're in order, with gaps between them, and cover just the times at which it has no route.
spec fn are_earliest(
  building: Building,
  scope: Scope,
  point: Point,
  since: Moment?,
  spells: [Spell],
) -> Bool {
  spells.size <= 3
    and (every spell in spells { (since else spell.start) <= spell.start < spell.end })
    and (every i in 1..spells.size { spells[i - 1].end < spells[i].start })
    and every time: Moment {
      if time >= (since else time) and (spells.size < 3 or time <= spells[2].end) {
        has_route_at(building, scope, point, time)
          == not any spell in spells { spell.start <= time < spell.end }
      }
    }
}
