// One building's plumbing, as staff loaded it.
import ./names { Name }

pub type Side = cold | hot

// A place where pipes meet or end. A building's points are numbered as its plan declares them.
pub type Point = distinct Int

// Water runs either way through a pipe or an open valve, but only from `from` to `to` through a
// heater.
pub type LinkKind = pipe | valve(Name) | heater
pub data Link { kind: LinkKind, from: Point, to: Point }

// An apartment's cold water, or its hot water.
pub data Tap { apartment: Name, side: Side }

pub data Network {
  mains: List<Point> = [],  // where water enters from the street
  links: List<Link> = [],
  taps: Map<Tap, Point> = Map(),
}

pub spec fn Network.has_valve(self, name: Name) -> Bool {
  any link in @links { link.kind is :valve(valve) and valve == name }
}

pub fn Network.valves(self) -> Set<Name> {
  claim every name: Name { result.has(name) == @has_valve(name) }

  Set.of(@links.filter_map(link => if link.kind is :valve(name) { name } else { none }))
}
