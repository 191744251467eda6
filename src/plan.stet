// Reads the plan that staff send for a building, a line at a time, and checks that it makes sense.
// A slip in a plan would mislead tenants months later, so anything doubtful is refused.
import ./names { Name }
import ./network { Layout, Link, LinkKind, Network, Point, Side, Tap }
import ./refusal { Refusal }
import ./supply

const max_points = 20_000
const max_links = 20_000
const max_apartments = 5_000

data Declared { point: Point, side: Side }

pub type Plan {
  network: Network = Network {},
  points: Map<Name, Declared> = Map(),
  fittings: Set<Name> = Set(),  // the names of the valves and heaters
  apartment_count: Size = 0,
  layout: ProofOnly<Layout> = proof_only(Layout { sides: [] }),
}
  claim @layout.sides.size == @points.size
  claim every _, declared in @points { @layout.side_of(declared.point) == some(declared.side) }
  claim @network.fits(@layout)

// A plan that has been read to its end and accepted. Only such a plan can be loaded.
pub type CheckedPlan { pub readonly network: Network }
  claim @network.keeps_sides_apart()

pub fn Plan.new() -> Plan { Plan {} }

// If this fails, discard the plan, since part of the line may have been added.
pub fn Plan.add_line(edit self, line: Str) fails Refusal {
  words = words_before_comment(line)
  match words {
    [] => {}
    ["COLD", _, ..] => @declare(:cold, words[1..])
    ["HOT", _, ..] => @declare(:hot, words[1..])
    ["MAIN", point] => @network.mains.push_unique(@point_on(:cold, point))
    ["PIPE", one, other] => @join(:pipe, one, other)
    ["VALVE", name, one, other] => @join(:valve(@add_fitting(name)), one, other)
    ["HEATER", name, inlet, outlet] => {
      _ = @add_fitting(name)
      @add_link(Link { kind: :heater, from: @point_on(:cold, inlet), to: @point_on(:hot, outlet) })
    }
    ["APARTMENT", name, cold] => _ = @add_apartment(name, cold)
    ["APARTMENT", name, cold, hot] => {
      apartment = @add_apartment(name, cold)
      @network.taps[Tap { apartment, side: :hot }] = @point_on(:hot, hot)
    }
    else => fail Refusal.syntax
  }
}

pub fn Plan.finish(take self) -> CheckedPlan fails Refusal {
  if @apartment_count == 0 { fail Refusal.no_apartments }

  // A point that's dry with every valve open means that a pipe or a main has been left out.
  wet = supply.wet_points(@network, Set())
  for name, declared in @points {
    if not wet.has(declared.point) { fail Refusal.unconnected(name) }
  }

  CheckedPlan { network: take @network }
}

// A comment can't begin inside a word, or riser#1 and riser#2 would be one point.
fn words_before_comment(line: Str) -> List<Str> {
  var words = line.words().list()
  if words.find_where(word => word.starts_with("#")) is some(comment) { words.truncate(comment) }
  words
}

fn Plan.declare(edit self, side: Side, words: [Str]) {
  for word in words {
    name = names.parse(word)
    if @points.has(name) { fail Refusal.duplicate(name) }
    if @points.size >= max_points { fail Refusal.too_many(:points) }
    @points[name] = Declared { point: Point(@points.size), side }
    @layout = proof_only(Layout { sides: @layout.sides + [side] })
  }
}

fn Plan.declared(self, name: Name) -> Declared {
  @points.get(name) else fail Refusal.no_point(name)
}

fn Plan.point_on(self, side: Side, word: Str) -> Point {
  name = names.parse(word)
  declared = @declared(name)
  if declared.side != side { fail Refusal.wrong_side(name) }
  declared.point
}

// Only a heater may lead from cold to hot, so a pipe's or a valve's ends are on one side.
fn Plan.join(edit self, kind: LinkKind, one: Str, other: Str) {
  proved require kind is not :heater

  name = names.parse(one)
  from = @declared(name)
  if one == other { fail Refusal.duplicate(name) }
  @add_link(Link { kind, from: from.point, to: @point_on(from.side, other) })
}

fn Plan.add_link(edit self, link: Link) {
  proved require link.fits(@layout)

  if @network.links.size >= max_links { fail Refusal.too_many(:links) }
  @network.links.push(link)
}

fn Plan.add_fitting(edit self, word: Str) -> Name {
  name = names.parse(word)
  if not @fittings.add(name) { fail Refusal.duplicate(name) }
  name
}

fn Plan.add_apartment(edit self, word: Str, cold: Str) -> Name {
  apartment = names.parse(word)
  tap = Tap { apartment, side: :cold }
  if @network.taps.has(tap) { fail Refusal.duplicate(apartment) }
  if @apartment_count >= max_apartments { fail Refusal.too_many(:apartments) }
  @network.taps[tap] = @point_on(:cold, cold)
  @apartment_count += 1
  apartment
}
