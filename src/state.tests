// Tests the saved state without a network or a disk.
import ./model {
  Device, Model, Person, Step, as_modeled, booked_steps, likely_steps, moment, opening_steps,
}
import ./names
import ./protocol
import ./samples { ann, office, plan_of }
import ./subscriptions { Address, Subscriptions }

pub fn empty_state() -> State { State {} }

fn lines_of(reply: Str) -> List<Text> { reply.lines().map(line => copy line) }

// Makes the change, expecting its preview to agree, and returns the reply.
pub fn answer(edit state: State, who: Person, request: Str, now: Moment) -> List<Text>
    fails Refusal {
  worker = Worker {
    name: names.parse(who.name),
    role: if who is :office { :staff } else { :plumber },
  }

  (command, plan) = request.cut('\n')
  (building, change) = match protocol.parse(command) {
    :change(_, building, change) => (building, change)
    :load(_, building) => {
      worker.check_may_load()
      (names.parse(building), Change.load(plan_of((plan else "").trim_suffix("END"))))
    }
    else => panic("the model only asks for changes")
  }

  preview = state.preview(worker, building, change, now) catch reason {
    expect state.apply(worker, building, change, now) fails again and again == reason
    fail reason
  }

  expect state.apply(worker, building, change, now) == preview
  lines_of(protocol.reply(protocol.outcome_lines(preview)))
}

fn catch_up(edit device: Subscriptions, state: State) -> List<Text> {
  has_news = device.has_news(state)
  var lines = List<Text>()
  for number in 0..device.size() {
    news = device.take_news(state, number)
    lines += news.map(notice => protocol.notice_line(device.address(number).building, notice))
  }

  expect has_news == not lines.is_empty()
  lines.sorted()
}

// The prompt device hears of each step, and the slow one only catches up at an interlude.
fn check_against_model(steps: [Step]) {
  var state = State {}, expected = Model(), devices = Device.all.map(_ => Subscriptions())
  for step in opening_steps() + steps + [:interlude] {
    match step {
      :ask(who, site, ask) => {
        reply = answer(
          edit state,
          who,
          expected.request(site, ask),
          moment(expected.hour),
        ) catch reason {
          ["ERR {reason.words()}"]
        }

        expect as_modeled(reply) == expected.answer(who, site, ask)
      }
      :subscribe(device, site, n) => {
        address = Address { building: names.parse(site.name), apartment: "{n}" }
        reply = protocol.reply(
          devices[Int(device)].add(state, address)
            .map(it => protocol.notice_line(address.building, it))
        ) catch reason {
          "ERR {reason.words()}"
        }

        expect as_modeled(lines_of(reply)) == expected.subscribe(device, site, n)
      }
      :wait_an_hour => {
        expected.wait_an_hour()
        now = moment(expected.hour)
        for building in state.overdue(now) { state.forget_past_ends(building, now) }
      }
      :interlude => {
        expect catch_up(edit devices[Int(Device.slow)], state) == expected.take_news(:slow)
      }
    }

    expect catch_up(edit devices[Int(Device.prompt)], state) == expected.take_news(:prompt)
  }
}

// ## The state and two devices, against the slow model

type Steps = List<Step> where it.size <= 25

test "what devices are told agrees with the model" (steps: Steps) { check_against_model(steps) }

test "the model agrees through a long day's work" (seed: u64) {
  check_against_model(likely_steps(seed, 110))
}

test "the model agrees through a diary that's full of bookings" (seed: u64) {
  check_against_model(booked_steps(seed))
}

// Random steps seldom shut enough of the ring at once, so this tries every set of valves.
test "the model agrees however the valves are shared out between two repairs" {
  for pattern in 0..3.pow(6) {
    var steps = List<Step>()
    for valve in 0..6 {
      job = pattern / 3.pow(valve) % 3
      if job < 2 {
        steps.push(:ask(Person.all[job + 1], :elm, :close(job, [valve], job + 1)))
      }
    }

    check_against_model(
      steps + [:wait_an_hour, :ask(:bo, :elm, :finish(1)), :ask(:ann, :elm, :finish(0))]
    )
  }
}

// ## Loading buildings

test "there's room for 10,000 buildings, which can still be loaded again" {
  change = Change.load(plan_of("COLD a\nMAIN a\nAPARTMENT 1 a"))
  var state = State {}
  for n in 0..10_000 { _ = state.apply(office, "{n}", change, moment(0)) }
  expect state.apply(office, "one-more", change, moment(0)) fails :too_many(:buildings)
  expect state.apply(office, "0", change, moment(0)).audience == []
}

test "a plumber can't load a building, or preview that" {
  change = Change.load(plan_of("COLD a\nMAIN a\nAPARTMENT 1 a"))
  var state = State {}
  _ = state.apply(office, "elm", change, moment(0))
  for building in ["elm", "oak"] {
    expect state.preview(ann, building, change, moment(0)) fails :denied
    expect state.apply(ann, building, change, moment(0)) fails :denied
  }
}
