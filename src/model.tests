// A slow model of the broker, for small buildings. It's written from the spec, the tickets and
// README.md, speaks the protocol's lines, and calls none of the broker's code.
import random

// Points 0 to 3 are cold, and 4 and 5 are hot.
pub type Spot = Int where 0 <= it < 6
pub type ColdSpot = Int where 0 <= it < 4
pub type HotSpot = Int where 4 <= it < 6
pub type Valve = Int where 0 <= it < 7
pub type Apartment = Int where 0 <= it < 5
pub type Job = Int where 0 <= it < 7
pub type Hours = Int where 0 <= it <= 3  // from now, so 0 is too late
pub type Lead = Int where 0 <= it <= 9   // the same, for the start of a booking
pub type Pipes = List<(Spot, Spot)> where it.size <= 3
pub type Edits = List<Edit> where it.size <= 3
pub type Valves = List<Valve> where 1 <= it.size <= 2

pub type Person = office | ann | bo  // The office is staff.
pub type Site = elm | oak
pub type Device = prompt | slow

// What a new plan has that the building's last one didn't.
pub type Edit =
  | place_valve(Valve, Spot, Spot)
  | remove_valve(Valve)
  | place_apartment(Apartment, ColdSpot, HotSpot?)
  | remove_apartment(Apartment)
  | toggle_main(ColdSpot)
  | lay(Pipes)

pub type Ask =
  | close(Job, Valves, Hours?)
  | open(Job, Valves)
  | reschedule(Job, Hours?)
  | finish(Job)
  | book(Job, Valves, Lead, length: Hours)
  | start(Job)
  | cancel(Job)
  | load(Edits)

pub type Step =
  | ask(Person, Site, Ask)
  | subscribe(Device, Site, Apartment)
  | wait_an_hour
  | interlude  // Each test chooses what happens here.

// Hour 0 is when a scene begins.
pub fn moment(hour: Int) -> Moment { Moment.from_seconds(1_803_891_600) + 1h * hour }

fn time_word(hour: Int?) -> Text { "{moment(hour else return "unknown")}".replace(".000", "") }

// The last job has the same name as valve 4.
fn job_name(job: Int) -> Text {
  if job == 6 { "4" } else { "j{job}" }
}

// ## One building

// By default the cold points make a ring, and valve 6 and apartment 4 are left out.
data House {
  mains: List<Int> = [0],
  valves: Map<Int, (Int, Int)> =
    Map.of_pairs([(0, (0, 1)), (1, (1, 2)), (2, (2, 3)), (3, (3, 0)), (4, (1, 3)), (5, (4, 5))]),
  pipes: List<(Int, Int)> = [(2, 4)],  // One from cold to hot is a heater.
  apartments: Map<Int, (Int, Int?)> =
    Map.of_pairs([(0, (0, some(4))), (1, (1, some(5))), (2, (2, some(4))), (3, (3, some(5)))]),
  held: List<(Int, Int)> = [],   // a job, and a valve that it holds
  ends: Map<Int, Int?> = Map(),  // the hour at which each job should end
  owners: Map<Int, Person> = Map(),
  booked: Map<Int, Booked> = Map(),
}

data Booked { owner: Person, valves: List<Int>, from: Int, until: Int }

data Refused { word: Text }

fn is_hot(spot: Int) -> Bool { spot >= 4 }

fn House.edited(self, edits: [Edit]) -> House {
  var house = copy self
  for change in edits {
    match change {
      :place_valve(valve, a, b) => house.valves[valve] = (a, b)
      :remove_valve(valve) => _ = house.valves.swap_remove(valve)
      :place_apartment(n, cold, hot) => house.apartments[n] = (cold, hot.map(spot => Int(spot)))
      :remove_apartment(n) => _ = house.apartments.swap_remove(n)
      :toggle_main(spot) => match house.mains.find(spot) {
        some(at) => _ = house.mains.remove(at)
        none => house.mains.push(spot)
      }
      :lay(extra) => {
        house.pipes = [(2, 4)]
        for (a, b) in extra {
          if a != b { house.pipes.push((min(a, b), max(a, b))) }
        }
      }
    }
  }

  house
}

fn House.plan(self) -> Text {
  var plan = "COLD 0 1 2 3\nHOT 4 5\n"
  for spot in @mains { plan.add("MAIN {spot}\n") }
  for n, (a, b) in @valves { plan.add("VALVE {n} {a} {b}\n") }
  for n, (a, b) in @pipes {
    plan.add(if is_hot(a) == is_hot(b) { "PIPE {a} {b}\n" } else { "HEATER h{n} {a} {b}\n" })
  }

  for n, (cold, hot) in @apartments {
    plan.add("APARTMENT {n} {cold} {hot.map(spot => "{spot}") else ""}\n")
  }

  plan
}

fn House.check_plan(self) {
  for _, (a, b) in @valves {
    if a == b { fail Refused { word: "duplicate" } }
    if is_hot(a) != is_hot(b) { fail Refused { word: "wrong-side" } }
  }

  if @apartments.is_empty() { fail Refused { word: "no-apartments" } }
  if @wet_without([]).has(false) { fail Refused { word: "unconnected" } }
  if @held.any(((_, valve)) => not @valves.has(valve)) { fail Refused { word: "valve-held" } }
  if @booked.any((_, it) => it.valves.any(valve => not @valves.has(valve))) {
    fail Refused { word: "valve-held" }
  }
}

fn House.wet_without(self, shut: [Int]) -> List<Bool> {
  var joins = copy @pipes, wet = List.filled_by(6, spot => @mains.has(spot))
  for valve, ends in @valves {
    if not shut.has(valve) { joins.push(ends) }
  }

  for _ in 0..6 {
    for (a, b) in joins {
      if wet[a] { wet[b] = true }
      if wet[b] and is_hot(a) == is_hot(b) { wet[a] = true }
    }
  }

  wet
}

// Which points would have water during that hour.
fn House.wet_during(self, hour: Int) -> List<Bool> {
  var shut = @held.filter(((job, _)) => (@ends[job] else 999) > hour).map(((_, valve)) => valve)
  for _, booking in @booked {
    if booking.from <= hour < booking.until { shut += booking.valves }
  }

  @wet_without(shut)
}

// The runs of dry hours, each with its first hour and its end. Item 0 of `hours` is `first_hour`.
fn spells(hours: [List<Bool>], first_hour: Int, spot: Int) -> List<(Int, Int?)> {
  var found = List<(Int, Int?)>()
  for at, wet in hours {
    if wet[spot] or (at > 0 and not hours[at - 1][spot]) { continue }
    length = hours[at..].find_where(later => later[spot])
    found.push((first_hour + at, length.map(n => first_hour + at + n)))
  }

  found
}

// Maps each tap, such as "2 hot", to "on", or to "off" and a time. "2 hot planned" has its
// warnings.
fn House.supplies(self, hour: Int) -> Map<Text, Text> {
  first = (@booked.values().map(it => it.from) + [hour]).min() else hour
  last =
    (@booked.values().map(it => it.until) + @ends.values().filter_map(it => it)).max() else hour
  without_repairs = House { ..self, held: [] }
  all_work = List.filled_by(last - first + 1, at => @wet_during(first + at))
  bookings_alone = List.filled_by(last - first + 1, at => without_repairs.wet_during(first + at))
  wet_now = @wet_without(@held.map(((_, valve)) => valve))

  var found = Map<Text, Text>()
  for n, (cold, hot) in @apartments {
    for (side, place) in [("cold", some(cold)), ("hot", hot)] {
      spot = place else continue
      var warnings = spells(all_work, first, spot)
      found["{n} {side}"] = "on"
      if not wet_now[spot] {
        (_, end) = warnings.remove(0)
        found["{n} {side}"] = "off {time_word(end)}"
        if end is none { warnings = spells(bookings_alone, first, spot) }
      }

      words = warnings.first_items(3).map(((start, end)) => "{time_word(start)}/{time_word(end)}")
      found["{n} {side} planned"] = if words.is_empty() { "none" } else { words.join(" ") }
    }
  }

  found
}

fn House.check_name(self, job: Int, listed: [Int]) {
  if @owners.has(job) or @booked.has(job) { return }
  if @valves.any((valve, _) => "{valve}" == job_name(job) and not listed.has(valve)) {
    fail Refused { word: "duplicate" }
  }
}

// Returns the valves that were let go.
fn House.act(edit self, who: Person, job: Int, ask: Ask, hour: Int) -> List<Int> {
  if ask is :close(_, listed, _) { @check_name(job, listed.map(n => Int(n))) }
  if ask is :close(_, _, _) and @booked.swap_remove(job) is some(booking) {
    (@owners[job], @ends[job]) = (booking.owner, booking.until)
  }

  if ask is :close(_, _, _) and not @owners.has(job) { (@owners[job], @ends[job]) = (who, none) }
  owner = @owners.get(job) else fail Refused { word: "no-repair" }
  if who != owner and (who != :office or ask is :close(_, _, _)) {
    fail Refused { word: "not-yours" }
  }

  was_held = copy @held
  match ask {
    :close(_, valves, hours) => {
      if valves.any(valve => not @valves.has(valve)) { fail Refused { word: "no-valve" } }
      for valve in valves { @held.push_unique((job, valve)) }
      if hours is some(n) { @ends[job] = hour + n }
    }
    :open(_, valves) => {
      if valves.any(valve => not @held.has((job, valve))) { fail Refused { word: "not-held" } }
      for valve in valves { @held.retain(hold => hold != (job, Int(valve))) }
    }
    :reschedule(_, hours) => @ends[job] = hours.map(n => hour + n)
    :finish(_) => {
      _ = (@ends.swap_remove(job), @owners.swap_remove(job))
      @held.retain(((holder, _)) => holder != job)
    }
    :load(_) | :book(_, _, _, _) | :start(_) | :cancel(_) => panic("that isn't part of a repair")
  }

  was_held.filter(hold => not @held.has(hold)).map(((_, valve)) => valve)
}

fn House.book(edit self, job: Int, booking: Booked, hour: Int) {
  if booking.until <= booking.from { fail Refused { word: "bad-time" } }
  if booking.from <= hour { fail Refused { word: "past-time" } }
  if @owners.has(job) { fail Refused { word: "duplicate" } }
  if (@booked.get(job)?.owner else booking.owner) != booking.owner {
    fail Refused { word: "not-yours" }
  }

  @check_name(job, booking.valves)
  if booking.valves.any(valve => not @valves.has(valve)) { fail Refused { word: "no-valve" } }
  @booked[job] = booking
}

fn House.start_or_cancel(edit self, who: Person, job: Int, is_start: Bool) {
  booking = @booked.swap_remove(job) else fail Refused { word: "no-booking" }
  if who != booking.owner and (who != :office or is_start) { fail Refused { word: "not-yours" } }
  if is_start {
    (@owners[job], @ends[job]) = (who, booking.until)
    for valve in booking.valves { @held.push_unique((job, valve)) }
  }
}

// What takes a tenant from one belief to the next, each line beginning with `prefix`.
fn news_lines(prefix: Str, before: Map<Text, Text>, after: Map<Text, Text>) -> List<Text> {
  var lines = before.keys()
    .filter(tap => not after.has(tap) and not tap.ends_with("planned"))
    .map(tap => "{prefix} {tap} removed")
  for tap, now in after {
    if tap.ends_with("planned") {
      if now != (before.get(tap) else "none") { lines.push("{prefix} {tap} {now}") }
      continue
    }

    was = before.get(tap) else "absent"
    if was == now { continue }
    news = if not was.starts_with("off") {
      copy now
    } else if now == "on" {
      "back"
    } else {
      "still-{now}"
    }

    lines.push("{prefix} {tap} {news}")
  }

  lines
}

// ## The broker

pub type Model {
  houses: Map<Site, House> = Map(),
  beliefs: Map<(Device, Site, Int), Map<Text, Text>> = Map(),
  pub readonly hour: Int = 0,
}

pub fn Model.new() -> Model { Model {} }

fn Model.house(self, site: Site) -> House { @houses.get(site) else House {} }

// The lines that ask for this.
pub fn Model.request(self, site: Site, ask: Ask) -> Text {
  match ask {
    :close(job, valves, hours) =>
      "CLOSE {site.name} {job_name(job)} {valves.map(n => "{n}").join(" ")} "
        + (hours.map(n => "until={time_word(@hour + n)}") else "")
    :open(job, valves) => "OPEN {site.name} {job_name(job)} {valves.map(n => "{n}").join(" ")}"
    :reschedule(job, hours) =>
      "EXPECT {site.name} {job_name(job)} {time_word(hours.map(n => @hour + n))}"
    :finish(job) => "FINISH {site.name} {job_name(job)}"
    :book(job, valves, lead, length) =>
      "BOOK {site.name} {job_name(job)} {valves.map(n => "{n}").join(" ")} "
        + "from={time_word(@hour + lead)} until={time_word(@hour + lead + length)}"
    :start(job) => "START {site.name} {job_name(job)}"
    :cancel(job) => "CANCEL {site.name} {job_name(job)}"
    :load(edits) => "LOAD {site.name}\n{@house(site).edited(edits).plan()}END"
  }
}

// Makes the change unless it should be refused, and returns the reply.
pub fn Model.answer(edit self, who: Person, site: Site, ask: Ask) -> List<Text> {
  (house, let_go) = @changed(who, site, ask) catch refused { return ["ERR {refused.word}"] }
  before = @houses.get(site)?.supplies(@hour) else Map()
  var lines = news_lines("TELL", before, house.supplies(@hour))
  for (job, valve) in house.held {
    if let_go.has(valve) {
      lines.push("KEEP-SHUT {valve} {job_name(job)} {house.owners[job].name}")
    }
  }

  @houses[site] = house
  ok(lines)
}

fn Model.changed(self, who: Person, site: Site, ask: Ask) -> (House, List<Int>) {
  match ask {
    :load(edits) => {
      if who != :office { fail Refused { word: "denied" } }
      house = @house(site).edited(edits)
      house.check_plan()
      (house, [])
    }
    :close(_, _, some(0)) | :reschedule(_, some(0)) => fail Refused { word: "past-time" }
    :close(job, _, _) | :open(job, _) | :reschedule(job, _) | :finish(job) => {
      var house = @houses.get(site) else fail Refused { word: "no-building" }
      let_go = house.act(who, job, ask, @hour)
      (house, let_go)
    }
    :book(job, valves, lead, length) => {
      var house = @houses.get(site) else fail Refused { word: "no-building" }
      from = @hour + lead
      house.book(
        job,
        Booked { owner: who, valves: valves.map(n => Int(n)), from, until: from + length },
        @hour,
      )
      (house, [])
    }
    :start(job) | :cancel(job) => {
      var house = @houses.get(site) else fail Refused { word: "no-building" }
      house.start_or_cancel(who, job, ask is :start(_))
      (house, [])
    }
  }
}

pub fn Model.wait_an_hour(edit self) {
  @hour += 1
  for _, edit house in @houses {
    for _, edit end in house.ends {
      if end == @hour { end = none }
    }

    house.booked.retain((_, booking) => booking.until != @hour)
  }
}

fn Model.supplies_at(self, site: Site, apartment: Int) -> Map<Text, Text> {
  var found = @houses.get(site)?.supplies(@hour) else Map()
  found.retain((tap, _) => tap.starts_with("{apartment} "))
  found
}

// Returns the reply.
pub fn Model.subscribe(edit self, device: Device, site: Site, apartment: Int) -> List<Text> {
  supplies = @supplies_at(site, apartment)
  if supplies.is_empty() { return ["ERR no-apartment"] }
  @beliefs[(device, site, apartment)] = supplies
  ok(news_lines("NOTICE {site.name}", Map(), supplies))
}

// Returns the subscriptions that there were.
pub fn Model.drop_subscriptions(edit self) -> List<(Device, Site, Int)> {
  replace(edit @beliefs, Map()).keys()
}

// Returns the lines that the device has yet to hear, sorted.
pub fn Model.take_news(edit self, device: Device) -> List<Text> {
  var lines = List<Text>()
  for key in @beliefs.keys() {
    (listener, site, apartment) = key
    if listener != device { continue }
    supplies = @supplies_at(site, apartment)
    lines += news_lines("NOTICE {site.name}", @beliefs[key], supplies)
    @beliefs[key] = supplies
  }

  lines.sorted()
}

fn ok(lines: [Text]) -> List<Text> { ["OK {lines.size}"] + lines.sorted() }

// A real reply as the model would give it. The model doesn't say in which order the lines come, or
// what an error names.
pub fn as_modeled(reply: [Text]) -> List<Text> {
  if reply.size == 1 and reply[0].words().list() is ["ERR", word, ..] { return ["ERR {word}"] }
  reply.first_items(1) + reply.last_items(max(reply.size - 1, 0)).sorted()
}

// ## Steps to try

// Every test begins with these, so Oak is only there once a later step has loaded it.
pub fn opening_steps() -> List<Step> {
  var steps: List<Step> = [:ask(:office, :elm, :load([]))]
  for n in 0..4 {
    steps += [:subscribe(:prompt, :elm, n), :subscribe(:slow, :elm, n)]
  }

  steps
}

// Most generated steps are refused. Most of these are accepted, so valves and edits pile up.
pub fn likely_steps(seed: u64, count: Int) -> List<Step> {
  var rng = random.new(seed)
  List.filled_by(count, _ => likely_step(edit rng))
}

fn likely_step(edit rng: random.Rng) -> Step {
  site: Site = if rng.below(3) == 0 { :oak } else { :elm }
  job = rng.below(if rng.below(3) == 0 { 7 } else { 3 })
  booking = if rng.below(3) == 0 { job } else { 3 + job % 3 }
  who = Person.all[if rng.below(5) == 0 { rng.below(3) } else { job % 3 }]
  valves = List.filled_by(1 + rng.below(2), _ => Valve(rng.below(7)))
  hours: Hours? = if rng.below(3) == 0 { none } else { 1 + rng.below(3) }
  match rng.below(29) {
    0..=5 => :ask(who, site, :close(job, valves, hours))
    6 | 7 => :ask(who, site, :open(job, [valves[0]]))
    8 => :ask(who, site, :reschedule(job, hours))
    9 | 10 => :ask(who, site, :finish(job))
    11..=14 =>
      :ask(:office, site, :load(List.filled_by(1 + rng.below(2), _ => likely_edit(edit rng))))
    15..=17 => :subscribe(Device.all[rng.below(2)], site, rng.below(5))
    18 | 19 => :wait_an_hour
    20..=24 => :ask(who, site, :book(booking, valves, 1 + rng.below(4), 1 + rng.below(3)))
    25 => :ask(who, site, :start(booking))
    26 => :ask(who, site, :close(booking, valves, hours))
    27 => :ask(who, site, :cancel(booking))
    else => :interlude
  }
}

fn likely_edit(edit rng: random.Rng) -> Edit {
  cold = rng.below(4)
  match rng.below(8) {
    0 | 1 => :place_valve(rng.below(7), cold, (cold + 1 + rng.below(3)) % 4)
    2 => :remove_valve(rng.below(7))
    3 => :place_apartment(rng.below(5), cold, none)
    4 => :place_apartment(rng.below(5), cold, 4 + rng.below(2))
    5 => :remove_apartment(rng.below(5))
    6 => :toggle_main(cold)
    else => :lay([(cold, rng.below(6))])
  }
}

// Six short bookings, which are likely to cut the ring and to leave gaps. Then the hours pass,
// while some are started, changed or left to run out.
pub fn booked_steps(seed: u64) -> List<Step> {
  var rng = random.new(seed), steps = List<Step>()
  for round in 0..14 {
    job = if round < 6 { round } else { rng.below(6) }
    valves: Valves = if rng.below(2) == 0 { [0, 3] } else { [rng.below(6), rng.below(6)] }
    hours: Hours? = if rng.below(2) == 0 { none } else { 1 + rng.below(3) }
    ask: Ask = match if round < 6 { 0 } else { rng.below(7) } {
      0 | 1 => :book(job, valves, 1 + rng.below(9), if rng.below(4) == 0 { 3 } else { 1 })
      2 | 3 => :start(job)
      4 => :finish(job)
      5 => :reschedule(job, hours)
      else => :close(job, valves, hours)
    }

    steps.push(:ask(:ann, :elm, ask))
    if round >= 6 and rng.below(2) == 0 { steps.push(:wait_an_hour) }
  }

  steps
}
