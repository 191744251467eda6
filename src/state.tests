// Compares the broker with a slow model, on small random buildings. The model is written from the
// spec, and calls none of the broker's code.
import ./samples { plan_of }
import ./subscriptions { Address, Subscriptions }

// Points 0 to 3 are cold, with the main at 0, and 4 and 5 are hot. Apartment n is on cold point n.
type Spot = Int where 0 <= it < 6
type Valve = Int where 0 <= it < 6
type Job = Int where 0 <= it < 3
type Hours = Int where 1 <= it <= 3
type Pipes = List<(Spot, Spot)> where it.size <= 3

type Step =
  | close(Job, Valve, Hours?)
  | open(Job, Valve)
  | reschedule(Job, Hours?)
  | finish(Job)
  | reload(Pipes)
  | wait_an_hour

type Steps = List<Step> where it.size <= 25

// Valve n joins this pair of points. The cold ones make a ring.
const valve_ends: [(Int, Int)] = [(0, 1), (1, 2), (2, 3), (3, 0), (1, 3), (4, 5)]

data Model {
  pipes: List<(Int, Int)> = [],  // One from cold to hot is a heater.
  held: List<(Int, Int)> = [],   // a job, and a valve that it holds
  ends: Map<Int, Int?> = Map(),  // the hour at which each job should end
  hour: Int = 0,
}

fn is_hot(spot: Int) -> Bool { spot >= 4 }

fn hot_spot(apartment: Int) -> Int { 4 + apartment % 2 }

fn moment(hour: Int) -> Moment { Moment.epoch() + 1h * hour }

fn Model.lay(edit self, extra: Pipes) {
  @pipes = [(2, 4)]
  for (a, b) in extra {
    if a != b { @pipes.push((min(a, b), max(a, b))) }
  }
}

fn Model.plan(self) -> Text {
  var plan = "COLD 0 1 2 3\nHOT 4 5\nMAIN 0\n"
  for n, (a, b) in valve_ends { plan.add("VALVE {n} {a} {b}\n") }
  for n, (a, b) in @pipes {
    plan.add(if is_hot(a) == is_hot(b) { "PIPE {a} {b}\n" } else { "HEATER h{n} {a} {b}\n" })
  }

  for n in 0..4 { plan.add("APARTMENT {n} {n} {hot_spot(n)}\n") }
  plan
}

fn Model.is_wet(self, spot: Int, hour: Int) -> Bool {
  var joins = copy @pipes, wet = [true, false, false, false, false, false]
  for valve, ends in valve_ends {
    is_shut = @held.any(((job, held)) => held == valve and (@ends[job] else 999) > hour)
    if not is_shut { joins.push(ends) }
  }

  for _ in 0..6 {
    for (a, b) in joins {
      if wet[a] { wet[b] = true }
      if wet[b] and is_hot(a) == is_hot(b) { wet[a] = true }
    }
  }

  wet[spot]
}

fn Model.supplies(self) -> Supplies {
  var found = Supplies()
  for n in 0..4 {
    for (side, spot) in [(Side.cold, n), (Side.hot, hot_spot(n))] {
      wait = [0, 1, 2, 3].find_where(hours => @is_wet(spot, @hour + hours))
      found[Tap { apartment: "{n}", side }] = match wait {
        some(0) => :on
        some(hours) => :off(moment(@hour + hours))
        none => :off(none)
      }
    }
  }

  found
}

// Returns false if the step should be refused.
fn Model.take_step(edit self, step: Step) -> Bool {
  match step {
    :close(job, valve, hours) => {
      @held.push_unique((job, valve))
      if hours is not none or not @ends.has(job) { @ends[job] = hours.map(n => @hour + n) }
    }
    :open(job, valve) => _ = @held.remove(@held.find((job, valve)) else return false)
    :reschedule(job, hours) => {
      if not @ends.has(job) { return false }
      @ends[job] = hours.map(n => @hour + n)
    }
    :finish(job) => {
      if @ends.swap_remove(job) is none { return false }
      @held.retain(((holder, _)) => holder != job)
    }
    :reload(pipes) => @lay(pipes)
    :wait_an_hour => {
      @hour += 1
      for _, edit end in @ends {
        if end == @hour { end = none }
      }
    }
  }

  true
}

fn change_for(step: Step, model: Model) -> Change? {
  match step {
    :close(job, valve, hours) =>
      :act("{job}", :close(["{valve}"], hours.map(n => moment(model.hour + n))))
    :open(job, valve) => :act("{job}", :open(["{valve}"]))
    :reschedule(job, hours) => :act("{job}", :reschedule(hours.map(n => moment(model.hour + n))))
    :finish(job) => :act("{job}", :finish)
    :reload(_) => :load(plan_of(model.plan()))
    :wait_an_hour => none
  }
}

// Updates what a tenant believes. Each notice has to be news to them.
fn hear(edit belief: Supplies, notice: Notice) {
  was = belief.get(notice.tap)
  belief[notice.tap] = match (was, notice.news) {
    (none, :on) | (some(:off(_)), :back) => :on
    (none | some(:on), :off(until)) => :off(until)
    (some(:off(earlier)), :still_off(until)) if earlier != until => :off(until)
    else => panic("a notice that makes no sense to its tenant")
  }
}

data Device { subscriptions: Subscriptions = Subscriptions(), belief: Supplies = Map() }

fn Device.catch_up(edit self, state: State) -> List<Notice> {
  has_news = @subscriptions.has_news(state)
  heard = @subscriptions.take_news(state).map(((_, notice)) => notice)
  expect has_news == not heard.is_empty()
  for notice in heard { hear(edit @belief, notice) }
  heard
}

fn check_against_model(steps: [Step]) {
  worker = Worker { name: "office", role: :staff }
  var state = State {}, model = Model {}, prompt = Device {}
  model.lay([])
  _ = state.apply(worker, "elm", :load(plan_of(model.plan())), moment(0))
  for n in 0..4 {
    for notice in prompt.subscriptions.add(state, Address { building: "elm", apartment: "{n}" }) {
      hear(edit prompt.belief, notice)
    }
  }

  var slow = copy prompt
  for step in steps {
    is_allowed = model.take_step(step)
    now = moment(model.hour)
    match change_for(step, model) {
      none => {
        for building in state.overdue(now) { state.forget_past_ends(building, now) }
        _ = prompt.catch_up(state)
      }
      some(change) if is_allowed => {
        preview = state.preview(worker, "elm", change, now)
        expect state.apply(worker, "elm", change, now) == preview
        expect prompt.catch_up(state) == preview.audience
      }
      some(change) => { expect state.apply(worker, "elm", change, now) fails _ }
    }

    expect prompt.belief == model.supplies()
  }

  _ = slow.catch_up(state)
  expect slow.belief == model.supplies()
}

test "what devices are told agrees with the model" (steps: Steps) { check_against_model(steps) }

// Random steps seldom shut enough of the ring at once, so this tries every set of valves.
test "the model agrees however the valves are shared out between two repairs" {
  for pattern in 0..3.pow(6) {
    var steps = List<Step>()
    for valve in 0..6 {
      job = pattern / 3.pow(valve) % 3
      if job < 2 { steps.push(:close(job, valve, job + 1)) }
    }

    check_against_model(steps + [:wait_an_hour, :finish(1), :finish(0)])
  }
}

test "there's room for 10,000 buildings, which can still be loaded again" {
  worker = Worker { name: "office", role: :staff }
  change = Change.load(plan_of("COLD a\nMAIN a\nAPARTMENT 1 a"))
  var state = State {}
  for n in 0..10_000 { _ = state.apply(worker, "{n}", change, moment(0)) }
  expect state.apply(worker, "one-more", change, moment(0)) fails :too_many(:buildings)
  expect state.apply(worker, "0", change, moment(0)).audience == []
}

test "a plumber can't load a building, or preview that" {
  ann = Worker { name: "ann", role: :plumber }
  change = Change.load(plan_of("COLD a\nMAIN a\nAPARTMENT 1 a"))
  var state = State {}
  _ = state.apply(Worker { name: "office", role: :staff }, "elm", change, moment(0))
  for building in ["elm", "oak"] {
    expect state.preview(ann, building, change, moment(0)) fails :denied
    expect state.apply(ann, building, change, moment(0)) fails :denied
  }
}
