// Which of a building's taps have water, when the others should get it back, and what each is
// warned of.
import ./building { Building, Repair }
import ./forecast
import ./names { Name }
import ./network { Point, Tap }
import ./notices { Outlook, Spell, Supply }
import ./supply { has_route }
import ./timetable { has_route_at }

pub fn of(building: Building) -> Outlook {
  claim is_complete(building, result)

  forecasts = forecast.of_taps(building, :all_work)
  is_needed = not building.bookings.is_empty() and forecasts.any((_, it) => it.supply is :off(none))
  fallbacks = if is_needed { forecast.of_taps(building, :bookings_alone) } else { Map() }
  var found = Outlook {}
  for tap, point in building.network.taps {
    invariant every done, _ in found.supplies {
      building.network.taps.has(done) and not _rest.has(done)
    }

    invariant every done, _ in found.warnings {
      building.network.taps.has(done) and not _rest.has(done)
    }

    invariant every done, place in building.network.taps {
      _rest.has(done)
        or (found.supplies.get(done) is some(told)
          and is_right(building, place, told, found.status(done).warnings))
    }

    own = forecasts[point]
    spells = if is_needed and own.supply is :off(none) {
      fallbacks[point].spells
    } else {
      own.spells
    }

    proof if building.bookings.is_empty() { no_bookings_no_spells(building, point) }
    prove is_right(building, point, own.supply, spells)
    found.supplies[tap] = own.supply
    if not spells.is_empty() { found.warnings[tap] = spells }
  }

  found
}

// The outlook is right for each of the building's taps, and has no others.
pub spec fn is_complete(building: Building, outlook: Outlook) -> Bool {
  (every tap, _ in outlook.supplies { building.network.taps.has(tap) })
    and (every tap, _ in outlook.warnings { building.network.taps.has(tap) })
    and every tap, point in building.network.taps {
      outlook.supplies.get(tap) is some(told)
        and is_right(building, point, told, outlook.status(tap).warnings)
    }
}

// A point is on exactly when it has a route from a main, past the valves of all repairs together.
// If its present spell has no end, it's warned of those that the bookings alone would give it.
pub spec fn is_right(building: Building, point: Point, told: Supply, warnings: [Spell]) -> Bool {
  opaque

  has_route(building.network, building.held_valves(), point) == (told is :on)
    and if told is :off(none) {
      forecast.is_right(building, :all_work, point, told, [])
        and (forecast.is_right(building, :bookings_alone, point, :on, warnings)
          or (warnings.is_empty() and not has_route(building.network, [], point)))
    } else {
      forecast.is_right(building, :all_work, point, told, warnings)
    }
}

// The point would have no route at any time in these spells.
pub spec fn is_dry_throughout(building: Building, point: Point, spells: [Spell]) -> Bool {
  opaque

  every spell in spells {
    every time: Moment {
      if spell.start <= time < spell.end { not has_route_at(building, :all_work, point, time) }
    }
  }
}

// So a tap is off only if it really has no route, and is never warned of a time when it would have
// one.
pub proof fn right_is_honest(building: Building, point: Point, told: Supply, warnings: [Spell]) {
  require is_right(building, point, told, warnings)
  claim has_route(building.network, building.held_valves(), point) == (told is :on)
  claim is_dry_throughout(building, point, warnings)
}

proof fn no_bookings_no_spells(building: Building, point: Point) {
  require building.bookings.is_empty()
  claim if has_route(building.network, [], point) {
    forecast.is_right(building, :bookings_alone, point, :on, [])
  }
}

// If one repair's valves are enough to cut a point off, then whatever other work does, it has no
// route now, nor at any time before that repair ends.
pub proof fn one_repair_keeps_it_off(
  building: Building,
  name: Name,
  repair: Repair,
  point: Point,
  time: Moment,
) {
  require identical(building.repairs.get(name), some(repair))
  require not has_route(building.network, repair.valves.keys(), point)

  claim not has_route(building.network, building.held_valves(), point)
  claim if not (repair.until is some(end) and end <= time) {
    not has_route_at(building, :all_work, point, time)
  }
}
