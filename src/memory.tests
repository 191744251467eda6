// These try each rule by itself. A scene has no memory limit, so scripts in test/ try the rest.
import ./model { Model, Person, likely_steps, moment, opening_steps }
import ./plan { CheckedPlan }
import ./protocol
import ./samples { office, plan_of }
import ./state { answer, empty_state }

// ## Plans

// The parts of a plan that vary. Any of these makes a plan that can be loaded.
type NameSize = Int where 1 <= it <= 64
type Links = List<NameSize?> where it.size <= 3              // One with no name is a pipe.
type Homes = List<(NameSize, Bool)> where 1 <= it.size <= 3  // Each may have hot water.

data Sketch { links: Links, homes: Homes, has_second_main: Bool, has_spur: Bool }

fn Sketch.plan(self) -> CheckedPlan {
  var text = "COLD a b\nHOT c\nMAIN a\nPIPE a b\nHEATER h b c\n"
  if @has_second_main { text.add("MAIN b\n") }
  text.add(if @has_spur { "COLD d\nPIPE a d\n" } else { "PIPE a b\n" })
  for n, link in @links {
    text.add(link.map(size => "VALVE {"{n}".repeat(size)} a b\n") else "PIPE a b\n")
  }

  for n, (size, has_hot) in @homes {
    text.add("APARTMENT {"{n}".repeat(size)} b {if has_hot { "c" } else { "" }}\n")
  }

  plan_of(text)
}

// How many it has of each thing, counting just the names that have at least this many bytes.
fn Sketch.counts(self, bytes: Int) -> List<Int> {
  [
    if @has_second_main { 2 } else { 1 },
    if @has_spur { 4 } else { 3 },
    @links.size,
    @links.count(link => link is some(size) and size >= bytes),
    @homes.count(((size, _)) => size >= bytes),
    @homes.count(((size, has_hot)) => has_hot and size >= bytes),
  ]
}

test "a plan grows just when it has more of something, or longer names" (
  last: Sketch,
  other: Sketch,
) {
  var state = empty_state()
  _ = state.apply(office, "elm", :load(last.plan()), moment(0))
  for next in [
    last,
    other,
    Sketch { ..last, links: other.links },
    Sketch { ..last, homes: other.homes },
  ] {
    var has_more = false
    for bytes in 1..=64 {
      for thing, count in next.counts(bytes) {
        if count > last.counts(bytes)[thing] { has_more = true }
      }
    }

    expect plan_would_grow(state, "elm", next.plan().network) == has_more
    expect plan_would_grow(state, "oak", next.plan().network)
  }
}

// ## Bookings

test "bookings in all buildings have one share, and only a booking that needs more is refused" {
  plan = plan_of("COLD a b\nMAIN a\nVALVE v a b\nVALVE w a b\nAPARTMENT 1 b")
  small = Change.arrange("job", :book(["v", "v"], moment(1), moment(2)))
  large = Change.arrange("job", :book(["v", "w"], moment(1), moment(2)))
  var state = empty_state()
  for name in ["elm", "fir", "oak"] { _ = state.apply(office, name, :load(plan), moment(0)) }
  _ = state.apply(office, "elm", small, moment(0))

  // The booking warns nobody, but counts as if it did.
  size = footprint.of_bookings(state.building("elm"))
  expect size == 512 + 300 + 512 + 200

  // One building can have half of the share, and all of them together the whole.
  expect would_overbook(state, "elm", large, 2 * (size + 200) - 1)
  expect not would_overbook(state, "elm", large, 2 * (size + 200))
  _ = state.apply(office, "fir", small, moment(0))
  expect would_overbook(state, "oak", small, 3 * size - 1)
  expect not would_overbook(state, "oak", small, 3 * size)

  endings: List<Change> = [
    :arrange("job", :start),
    :arrange("job", :cancel),
    :act("job", :close(["w"], none)),
  ]
  for change in endings + [small, :load(plan)] {
    expect not would_overbook(state, "elm", change, 0)
  }

  expect not would_overbook(state, "ash", small, 0)

  // However the booking ends, its memory is free again.
  match endings.get(each(0..=3)) {
    some(change) => _ = state.apply(office, "elm", change, moment(0))
    none => state.forget_past_ends("elm", moment(2))
  }

  expect not would_overbook(state, "oak", small, 2 * size)
}

// ## Repairs

// What README.md says that the repairs of these people count for.
fn counted_bytes(state: State, people: [Person]) -> Int {
  state.building("elm").repairs
    .values()
    .filter(it => people.any(who => who.name == it.plumber))
    .sum(it => 512 + 200 * it.valves.size)
}

test "a change is refused for repairs' share just when it adds to both totals past their limits" (
  seed: u64,
) {
  share = 2_400
  var state = empty_state()
  for step in opening_steps() + likely_steps(seed, 110) {
    :ask(who, :elm, ask) = step else continue
    request = Model().request(:elm, ask)
    before = copy state
    _ = answer(edit state, who, request, moment(0)) catch _ { continue }
    :change(_, building, change) = protocol.parse(request) else continue

    worker = Worker { name: names.parse(who.name), role: :plumber }
    (all, own) = (counted_bytes(state, Person.all), counted_bytes(state, [who]))
    expect would_crowd_repairs(before, worker, building, change, share, 3)
      == (all > counted_bytes(before, Person.all) and all > share and own > share / 3)
  }
}
