// One building's plumbing, as staff loaded it.
import ./names { Name }

pub type Side = cold | hot

// A place where pipes meet or end. A building's points are numbered as its plan declares them.
pub type Point = distinct Int

// Water runs either way through a pipe or an open valve, but only from `from` to `to` through a
// heater.
pub type LinkKind = pipe | valve(Name) | heater
pub data Link { kind: LinkKind, from: Point, to: Point }

// An apartment's cold water, or its hot water.
pub data Tap { apartment: Name, side: Side }

pub data Network {
  mains: List<Point> = [],  // where water enters from the street
  links: List<Link> = [],
  taps: Map<Tap, Point> = Map(),
}

pub fn Network.point_count(self) -> Int {
  Set.of(@mains + @links.map(link => link.from) + @links.map(link => link.to)).size
}

pub fn Network.apartments_with(self, side: Side) -> List<Name> {
  @taps.filter_map((tap, _) => if tap.side == side { tap.apartment } else { none })
}

pub spec fn Network.has_valve(self, name: Name) -> Bool {
  any link in @links { link.kind is :valve(valve) and valve == name }
}

pub fn Network.valves(self) -> Set<Name> {
  claim every name: Name { result.has(name) == @has_valve(name) }

  Set.of(@links.filter_map(link => if link.kind is :valve(name) { name } else { none }))
}

// ## Cold and hot

// The side that each point is on, by its number.
pub spec data Layout { sides: List<Side> }

pub spec fn Layout.side_of(self, point: Point) -> Side? { @sides.get(Int(point)) }

// A heater leads from cold to hot, and a pipe or a valve stays on one side.
pub spec fn Link.fits(self, layout: Layout) -> Bool {
  from = layout.side_of(@from) else return false
  to = layout.side_of(@to) else return false
  if @kind is :heater { from is :cold and to is :hot } else { from == to }
}

// Every main is cold, and every tap is on its own side.
pub spec fn Network.fits(self, layout: Layout) -> Bool {
  (every main in @mains { layout.side_of(main) is some(:cold) })
    and (every link in @links { link.fits(layout) })
    and every tap, point in @taps { layout.side_of(point) == some(tap.side) }
}

// Its points can be split into cold and hot, so that only heaters join the two.
pub spec fn Network.keeps_sides_apart(self) -> Bool {
  opaque

  any layout: Layout { @fits(layout) }
}
