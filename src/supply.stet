// Traces where water gets to.
import graph
import ./names { Name }
import ./network { Layout, Link, Network, Point, Tap }

// ## What it means to have a supply

spec fn carries(link: Link, shut: [Name], from: Point, to: Point) -> Bool {
  forward = link.from == from and link.to == to
  backward = link.from == to and link.to == from
  match link.kind {
    :pipe => forward or backward
    :valve(name) => (forward or backward) and not shut.has(name)
    :heater => forward
  }
}

spec fn flows(links: [Link], shut: [Name], from: Point, to: Point) -> Bool {
  any link in links { carries(link, shut, from, to) }
}

spec data Route { points: List<Point> }

// Whether water can run along these points, from a main to the last of them.
spec fn is_route(network: Network, shut: [Name], points: [Point], end: Point) -> Bool {
  points.size > 0
    and network.mains.has(points[0])
    and points[points.size - 1] == end
    and every i in 1..points.size { flows(network.links, shut, points[i - 1], points[i]) }
}

pub spec fn has_route(network: Network, shut: [Name], point: Point) -> Bool {
  opaque

  any route: Route { is_route(network, shut, route.points, point) }
}

// In any network that can be loaded, a hot tap is dry unless one of its own heaters has cold
// supply.
pub proof fn hot_tap_needs_a_heater(network: Network, shut: [Name], tap: Tap, point: Point) {
  require network.keeps_sides_apart(), network.taps.get(tap) == some(point), tap.side is :hot
  require every link in network.links {
    if is_heater_for(network, shut, link, point) { not has_route(network, shut, link.from) }
  }

  claim not has_route(network, shut, point)

  prove every layout: Layout {
    every route: Route {
      not (network.fits(layout) and is_route(network, shut, route.points, point))
    }
  } by {
    if network.fits(layout) and is_route(network, shut, route.points, point) {
      hot_route_has_a_heater(network, shut, layout, route.points, point)
    }
  }
}

// Water can run from this heater's outlet to the point.
spec fn is_heater_for(network: Network, shut: [Name], link: Link, point: Point) -> Bool {
  link.kind is :heater and has_route(Network { ..network, mains: [link.to] }, shut, point)
}

// Shutting more valves never brings water to a point.
pub proof fn more_valves_never_help(network: Network, few: [Name], more: [Name], point: Point) {
  require every valve in few { more.has(valve) }
  claim if has_route(network, more, point) { has_route(network, few, point) }
}

// Nor does their order matter.
pub proof fn same_valves_same_routes(network: Network, one: [Name], other: [Name]) {
  require every valve: Name { one.has(valve) == other.has(valve) }
  claim every point: Point {
    has_route(network, one, point) == has_route(network, other, point)
  }
}

// ## Tracing

// Returns the points that have water while these valves are shut.
pub fn wet_points(network: Network, shut: Set<Name>) -> Set<Point> {
  claim every point: Point { result.has(point) == has_route(network, shut.keys(), point) }

  onward = onward_points(network.links, shut)
  wet = graph.reachable(network.mains, point => onward.get(point) else [])

  // No route leaves the points that were found, and each of those has a route.
  prove is_sealed(network, shut.keys(), wet)
  spec found = wet.keys()
  prove every at in 0..found.size { has_route(network, shut.keys(), found[at]) } by {
    traced_point_has_route(network, shut.keys(), found, at)
  }

  wet
}

// For each point, where water can go next.
fn onward_points(links: [Link], shut: Set<Name>) -> Map<Point, List<Point>> {
  claim every from: Point {
    every to: Point {
      leads(result, from, to) == flows(links, shut.keys(), from, to)
    }
  }

  var onward = Map<Point, List<Point>>()
  for done, link in links {
    invariant every from: Point {
      every to: Point {
        leads(onward, from, to) == flows(links[..done], shut.keys(), from, to)
      }
    }

    if link.kind is :valve(name) and shut.has(name) { continue }
    onward.get_or_insert(link.from, []).push(link.to)
    if link.kind is not :heater { onward.get_or_insert(link.to, []).push(link.from) }
  }

  onward
}

spec fn leads(onward: Map<Point, List<Point>>, from: Point, to: Point) -> Bool {
  onward.get(from) is some(points) and points.has(to)
}

// ## Why the trace is right

// Each point is a main, or gets its water from an earlier one.
spec fn is_traced(network: Network, shut: [Name], found: [Point]) -> Bool {
  every at in 0..found.size {
    network.mains.has(found[at])
      or any earlier in 0..at { flows(network.links, shut, found[earlier], found[at]) }
  }
}

// The area has every main, and no water can flow out of it.
spec fn is_sealed(network: Network, shut: [Name], area: Set<Point>) -> Bool {
  (every main in network.mains { area.has(main) }) and every from: Point {
    every to: Point {
      if area.has(from) and flows(network.links, shut, from, to) { area.has(to) }
    }
  }
}

proof fn route_exists(network: Network, shut: [Name], route: Route, end: Point) {
  require is_route(network, shut, route.points, end)
  claim has_route(network, shut, end)
}

proof fn route_goes_on(network: Network, shut: [Name], from: Point, to: Point) {
  require has_route(network, shut, from), flows(network.links, shut, from, to)
  claim has_route(network, shut, to)

  prove every route: Route {
    if is_route(network, shut, route.points, from) { has_route(network, shut, to) }
  } by {
    route_exists(network, shut, Route { points: route.points + [to] }, to)
  }
}

proof fn traced_point_has_route(network: Network, shut: [Name], found: [Point], at: Int) {
  require is_traced(network, shut, found), 0 <= at < found.size
  decreases at
  claim has_route(network, shut, found[at])

  if network.mains.has(found[at]) {
    route_exists(network, shut, Route { points: [found[at]] }, found[at])
  } else {
    prove every earlier in 0..at {
      if flows(network.links, shut, found[earlier], found[at]) {
        has_route(network, shut, found[at])
      }
    } by {
      traced_point_has_route(network, shut, found, earlier)
      route_goes_on(network, shut, found[earlier], found[at])
    }
  }
}

proof fn hot_route_has_a_heater(
  network: Network,
  shut: [Name],
  layout: Layout,
  points: [Point],
  end: Point,
) {
  require network.fits(layout),
    is_route(network, shut, points, end),
    layout.side_of(end) is some(:hot)
  decreases points.size
  claim any link in network.links {
    is_heater_for(network, shut, link, end) and has_route(network, shut, link.from)
  }

  spec start = points[..points.size - 1]
  spec last = points[points.size - 2]
  route_exists(network, shut, Route { points: start }, last)
  if network.links.first_where(link => carries(link, shut, last, end)) is some(link) {
    if link.kind is :heater {
      route_exists(Network { ..network, mains: [link.to] }, shut, Route { points: [end] }, end)
    } else {
      hot_route_has_a_heater(network, shut, layout, start, last)
      prove every heater in network.links {
        if is_heater_for(network, shut, heater, last) { is_heater_for(network, shut, heater, end) }
      } by {
        route_goes_on(Network { ..network, mains: [heater.to] }, shut, last, end)
      }
    }
  }
}
