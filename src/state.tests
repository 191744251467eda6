// Compares the saved state and two devices with the slow model, without a network or a disk.
import ./model {
  Device, Model, Person, Step, as_modeled, booked_steps, likely_steps, moment, opening_steps,
}
import ./names
import ./protocol
import ./samples { plan_of }
import ./subscriptions { Address, Subscriptions }

type Steps = List<Step> where it.size <= 25

fn lines_of(reply: Str) -> List<Text> { reply.lines().map(line => copy line) }

// Makes the change, expecting its preview to agree, and returns the reply.
fn State.answer(edit self, who: Person, request: Str, now: Moment) -> List<Text> fails Refusal {
  worker = Worker {
    name: names.parse(who.name),
    role: if who is :office { :staff } else { :plumber },
  }

  (command, plan) = request.cut('\n')
  (building, change) = match protocol.parse(command) {
    :change(_, building, change) => (building, change)
    :load(_, building) => {
      worker.check_may_load()
      (names.parse(building), Change.load(plan_of((plan else "").trim_suffix("END"))))
    }
    else => panic("the model only asks for changes")
  }

  preview = @preview(worker, building, change, now) catch reason {
    expect @apply(worker, building, change, now) fails again and again == reason
    fail reason
  }

  expect @apply(worker, building, change, now) == preview
  lines_of(protocol.reply(protocol.outcome_lines(preview)))
}

fn catch_up(edit device: Subscriptions, state: State) -> List<Text> {
  has_news = device.has_news(state)
  var lines = List<Text>()
  for number in 0..device.size() {
    news = device.take_news(state, number)
    lines += news.map(notice => protocol.notice_line(device.address(number).building, notice))
  }

  expect has_news == not lines.is_empty()
  lines.sorted()
}

// The prompt device hears of each step, and the slow one only catches up at an interlude.
fn check_against_model(steps: [Step]) {
  var state = State {}, expected = Model(), devices = Device.all.map(_ => Subscriptions())
  for step in opening_steps() + steps + [:interlude] {
    match step {
      :ask(who, site, ask) => {
        reply = state.answer(who, expected.request(site, ask), moment(expected.hour)) catch reason {
          ["ERR {reason.words()}"]
        }

        expect as_modeled(reply) == expected.answer(who, site, ask)
      }
      :subscribe(device, site, n) => {
        address = Address { building: names.parse(site.name), apartment: "{n}" }
        reply = protocol.reply(
          devices[Int(device)].add(state, address)
            .map(it => protocol.notice_line(address.building, it))
        ) catch reason {
          "ERR {reason.words()}"
        }

        expect as_modeled(lines_of(reply)) == expected.subscribe(device, site, n)
      }
      :wait_an_hour => {
        expected.wait_an_hour()
        now = moment(expected.hour)
        for building in state.overdue(now) { state.forget_past_ends(building, now) }
      }
      :interlude => {
        expect catch_up(edit devices[Int(Device.slow)], state) == expected.take_news(:slow)
      }
    }

    expect catch_up(edit devices[Int(Device.prompt)], state) == expected.take_news(:prompt)
  }
}

test "what devices are told agrees with the model" (steps: Steps) { check_against_model(steps) }

test "the model agrees through a long day's work" (seed: u64) {
  check_against_model(likely_steps(seed, 110))
}

test "the model agrees through a diary that's full of bookings" (seed: u64) {
  check_against_model(booked_steps(seed))
}

// Random steps seldom shut enough of the ring at once, so this tries every set of valves.
test "the model agrees however the valves are shared out between two repairs" {
  for pattern in 0..3.pow(6) {
    var steps = List<Step>()
    for valve in 0..6 {
      job = pattern / 3.pow(valve) % 3
      if job < 2 {
        steps.push(:ask(Person.all[job + 1], :elm, :close(job, [valve], job + 1)))
      }
    }

    check_against_model(
      steps + [:wait_an_hour, :ask(:bo, :elm, :finish(1)), :ask(:ann, :elm, :finish(0))]
    )
  }
}

test "there's room for 10,000 buildings, which can still be loaded again" {
  worker = Worker { name: "office", role: :staff }
  change = Change.load(plan_of("COLD a\nMAIN a\nAPARTMENT 1 a"))
  var state = State {}
  for n in 0..10_000 { _ = state.apply(worker, "{n}", change, moment(0)) }
  expect state.apply(worker, "one-more", change, moment(0)) fails :too_many(:buildings)
  expect state.apply(worker, "0", change, moment(0)).audience == []
}

test "a plumber can't load a building, or preview that" {
  ann = Worker { name: "ann", role: :plumber }
  change = Change.load(plan_of("COLD a\nMAIN a\nAPARTMENT 1 a"))
  var state = State {}
  _ = state.apply(Worker { name: "office", role: :staff }, "elm", change, moment(0))
  for building in ["elm", "oak"] {
    expect state.preview(ann, building, change, moment(0)) fails :denied
    expect state.apply(ann, building, change, moment(0)) fails :denied
  }
}

test "bookings in all buildings share their room, and only a booking that needs more is refused" {
  office = Worker { name: "office", role: :staff }
  plan = plan_of("COLD a b\nMAIN a\nVALVE v a b\nVALVE w a b\nAPARTMENT 1 b")
  small = Change.arrange("job", :book(["v", "v"], moment(1), moment(2)))
  large = Change.arrange("job", :book(["v", "w"], moment(1), moment(2)))
  var state = State {}
  for name in ["elm", "fir", "oak"] { _ = state.apply(office, name, :load(plan), moment(0)) }
  _ = state.apply(office, "elm", small, moment(0))

  // The booking warns nobody, but counts as if it did.
  size = footprint.of_bookings(state.building("elm"))
  expect size == 512 + 300 + 512 + 200

  // One building can have half of the room, and all of them together the whole.
  expect state.would_overbook("elm", large, 2 * (size + 200) - 1)
  expect not state.would_overbook("elm", large, 2 * (size + 200))
  _ = state.apply(office, "fir", small, moment(0))
  expect state.would_overbook("oak", small, 3 * size - 1)
  expect not state.would_overbook("oak", small, 3 * size)

  endings: List<Change> = [
    :arrange("job", :start),
    :arrange("job", :cancel),
    :act("job", :close(["w"], none)),
  ]
  for change in endings + [small, :load(plan)] { expect not state.would_overbook("elm", change, 0) }
  expect not state.would_overbook("ash", small, 0)

  // However the booking ends, its room is free again.
  match endings.get(each(0..=3)) {
    some(change) => _ = state.apply(office, "elm", change, moment(0))
    none => state.forget_past_ends("elm", moment(2))
  }

  expect not state.would_overbook("oak", small, 2 * size)
}

// What README.md says that the repairs of these people count for.
fn State.repair_bytes(self, people: [Person]) -> Int {
  @buildings.get("elm")?.repairs
      .values()
      .filter(it => people.any(who => who.name == it.plumber))
      .sum(it => 512 + 200 * it.valves.size)
    else 0
}

test "a change is refused for repairs' room just when it adds to both totals past their limits" (
  seed: u64,
) {
  room = 2_400
  var state = State {}
  for step in opening_steps() + likely_steps(seed, 110) {
    :ask(who, :elm, ask) = step else continue
    request = Model().request(:elm, ask)
    before = copy state
    _ = state.answer(who, request, moment(0)) catch _ { continue }
    :change(_, building, change) = protocol.parse(request) else continue

    worker = Worker { name: names.parse(who.name), role: :plumber }
    (all, own) = (state.repair_bytes(Person.all), state.repair_bytes([who]))
    expect before.would_crowd_repairs(worker, building, change, room, 3)
      == (all > before.repair_bytes(Person.all) and all > room and own > room / 3)
  }
}

// The parts of a plan that vary. Any of these makes a plan that can be loaded.
type NameSize = Int where 1 <= it <= 64
type Links = List<NameSize?> where it.size <= 3              // One with no name is a pipe.
type Homes = List<(NameSize, Bool)> where 1 <= it.size <= 3  // Each may have hot water.

data Sketch { links: Links, homes: Homes, has_second_main: Bool, has_spur: Bool }

fn Sketch.plan(self) -> CheckedPlan {
  var text = "COLD a b\nHOT c\nMAIN a\nPIPE a b\nHEATER h b c\n"
  if @has_second_main { text.add("MAIN b\n") }
  text.add(if @has_spur { "COLD d\nPIPE a d\n" } else { "PIPE a b\n" })
  for n, link in @links {
    text.add(link.map(size => "VALVE {"{n}".repeat(size)} a b\n") else "PIPE a b\n")
  }

  for n, (size, has_hot) in @homes {
    text.add("APARTMENT {"{n}".repeat(size)} b {if has_hot { "c" } else { "" }}\n")
  }

  plan_of(text)
}

// How many it has of each thing, counting just the names that have at least this many bytes.
fn Sketch.counts(self, bytes: Int) -> List<Int> {
  [
    if @has_second_main { 2 } else { 1 },
    if @has_spur { 4 } else { 3 },
    @links.size,
    @links.count(link => link is some(size) and size >= bytes),
    @homes.count(((size, _)) => size >= bytes),
    @homes.count(((size, has_hot)) => has_hot and size >= bytes),
  ]
}

test "a plan grows just when it has more of something, or longer names" (
  last: Sketch,
  other: Sketch,
) {
  var state = State {}
  _ = state.apply(Worker { name: "office", role: :staff }, "elm", :load(last.plan()), moment(0))
  for next in [
    last,
    other,
    Sketch { ..last, links: other.links },
    Sketch { ..last, homes: other.homes },
  ] {
    var has_more = false
    for bytes in 1..=64 {
      for thing, count in next.counts(bytes) {
        if count > last.counts(bytes)[thing] { has_more = true }
      }
    }

    expect state.would_grow("elm", next.plan()) == has_more
    expect state.would_grow("oak", next.plan())
  }
}
