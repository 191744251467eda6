// A building's network, its bookings, and the repairs that are under way in it. A valve is shut for
// as long as any repair holds it, as if each plumber had hung a lock on it.
part bookings

import server/store
import ./names { Name }
import ./network { Network }
import ./refusal { Refusal }
import ./roster { Worker }

const max_repairs = 100
const max_valves_per_job = 200  // A job is a repair or a booking.

// `until` is when the plumber expects to finish, if they know.
pub data Repair { plumber: Name, valves: Set<Name> = Set(), until: Moment? = none }

// What a plumber does in one repair. The first `close` begins it, in place of any booking that has
// its name.
pub type Action =
  | close(valves: List<Name>, until: Moment?)  // With none, the repair keeps the time that it had.
  | open(valves: List<Name>)
  | reschedule(until: Moment?)
  | finish

pub fn Action.check_time(self, now: Moment) {
  if self is :close(_, some(end)) | :reschedule(some(end)) { check_not_past(end, now) }
}

fn check_not_past(time: Moment, now: Moment) {
  if time <= now { fail Refusal.past_time }
}

// A valve, and a repair that holds it shut.
pub data Hold { valve: Name, repair: Name, plumber: Name }

pub type Building {
  pub readonly network: Network,
  pub readonly repairs: Map<Name, Repair> = Map(),
  pub readonly bookings: Map<Name, Booking> = Map(),
}
  // So a booking can become a repair without taking another's place.
  claim every name, _ in @bookings { not @repairs.has(name) }

pub Building is store.Row

pub fn Building.new(network: Network) -> Building { Building { network } }

// Claims use this in place of `shut_valves`, since the store's rules can't call code that builds a
// Set.
pub spec fn Building.held_valves(self) -> [Name] {
  opaque

  claim every valve: Name {
    result.has(valve) == any _, repair in @repairs { repair.valves.has(valve) }
  }

  @repairs.values().flat_map(repair => repair.valves.keys())
}

pub fn Building.shut_valves(self) -> Set<Name> {
  claim every valve: Name { result.has(valve) == @held_valves().has(valve) }

  var shut = Set<Name>()
  for _, repair in @repairs {
    invariant every valve: Name {
      shut.has(valve)
        == any name, done in @repairs { not _rest.has(name) and done.valves.has(valve) }
    }

    shut.add_all(repair.valves)
  }

  shut
}

// A repair that has overrun goes on holding its valves, but nobody knows for how long. A booking
// that was never started is dropped.
pub fn Building.forget_past_ends(edit self, now: Moment) {
  // Time alone never opens a valve.
  claim @has_forgotten(old self, now)

  for _, edit repair in @repairs {
    if repair.until is some(end) and end <= now { repair.until = none }
  }

  @bookings.retain((_, booking) => booking.until > now)
}

// Repairs and bookings carry over to the new network, so it has to have all of their valves.
pub fn Building.replace_network(edit self, network: Network) {
  claim succeeds == (old self).can_move_to(network)
  claim if succeeds { identical(@network, network) }
  claim identical(@repairs, old @repairs) and identical(@bookings, old @bookings)

  valves = network.valves()
  for valve in @shut_valves() {
    if not valves.has(valve) { fail Refusal.valve_held(valve) }
  }

  for _, booking in @bookings {
    for valve in booking.valves {
      if not valves.has(valve) { fail Refusal.valve_held(valve) }
    }
  }

  @network = network
}

// Returns the holds that other repairs still have on the valves that this one let go.
pub fn Building.act(
  edit self,
  worker: Worker,
  name: Name,
  action: Action,
  now: Moment,
) -> List<Hold> {
  // Nothing that's done in one repair alters another, another name's booking or the network.
  claim every other: Name {
    other == name or identical(@repairs.get(other), (old @repairs).get(other))
  }

  claim every other: Name {
    other == name or identical(@bookings.get(other), (old @bookings).get(other))
  }

  claim identical(@network, old @network)

  // Only a `close` from its maker starts a booking, and one that's refused leaves it as it was.
  claim if (old @bookings).get(name) is some(booking)
      and (booking.plumber != worker.name or action is not :close(_, _)) {
    fails
  }

  claim if fails or not (old @bookings).has(name) { identical(@bookings, old @bookings) }

  // No plumber can end or alter another's repair.
  claim if (old @repairs).get(name) is some(repair)
      and repair.plumber != worker.name
      and worker.role is :plumber {
    fails and identical(@repairs, old @repairs)
  }

  claim if succeeds { @has_taken(old self, worker, name, action) }
  claim if succeeds { @swallows_no_valve(old self) }
  claim if (old self).has_to_accept(worker, name, action, now) { succeeds }

  var repair = @repair_for(worker, name, action, now)
  match action {
    :close(valves, until) => {
      @check_name_and_valves(name, valves)
      repair.valves.extend(valves)
      repair.until = until else repair.until
      if repair.valves.size > max_valves_per_job { fail Refusal.too_many(:valves) }
      @put_repair(name, repair)
      []
    }
    :open(valves) => {
      for valve in valves {
        if not repair.valves.has(valve) { fail Refusal.not_held(valve) }
      }

      repair.valves.retain(valve => not valves.has(valve))
      @repairs[name] = repair
      @holds_on(Set.of(valves))
    }
    :reschedule(until) => {
      repair.until = until
      @repairs[name] = repair
      []
    }
    :finish => {
      @repairs.retain((other, _) => other != name)
      @holds_on(repair.valves)
    }
  }
}

// Returns the repair that the worker is to act on, which may be a new one.
fn Building.repair_for(self, worker: Worker, name: Name, action: Action, now: Moment) -> Repair {
  repair = @repairs.get(name) else {
    :close(_, until) = action else fail Refusal.no_repair(name)
    return @new_repair(worker, name, until, now)
  }

  // Staff can wind up a repair whose plumber has left. But they can't close a valve in it, or two
  // jobs that happened to get one name would end together.
  is_standing_in = worker.role is :staff and action is not :close(_, _)
  if repair.plumber != worker.name and not is_standing_in { fail Refusal.not_yours(repair.plumber) }
  repair
}

// Every repair begins here, by a `close` or a `start`. If a booking has its name, this starts that,
// and takes its time unless `until` gives another. The caller says which valves have been shut.
fn Building.new_repair(self, worker: Worker, name: Name, until: Moment?, now: Moment) -> Repair {
  var repair = Repair { plumber: worker.name, until }
  if @bookings.get(name) is some(booking) {
    booking.check_made_by(worker)
    end = until else booking.until
    check_not_past(end, now)
    repair.until = end
  }

  if @repairs.size >= max_repairs { fail Refusal.too_many(:repairs) }
  repair
}

// The repair takes the place of any booking that has its name.
fn Building.put_repair(edit self, name: Name, take repair: Repair) {
  if @bookings.has(name) { @drop_booking(name) }
  @repairs[name] = repair
}

// A job's valves have to be in the plan, and a new job can't be named after one that it leaves out.
fn Building.check_name_and_valves(self, name: Name, valves: [Name]) {
  known = @network.valves()

  // If the sender forgot the name, this is her first valve.
  is_new = not @repairs.has(name) and not @bookings.has(name)
  if is_new and known.has(name) and not valves.has(name) { fail Refusal.duplicate(name) }

  for valve in valves {
    if not known.has(valve) { fail Refusal.no_valve(valve) }
  }
}

fn Building.holds_on(self, valves: Set<Name>) -> List<Hold> {
  var found = List<Hold>()
  for valve in valves {
    for name, repair in @repairs {
      if repair.valves.has(valve) {
        found.push(Hold { valve, repair: name, plumber: repair.plumber })
      }
    }
  }

  found
}

// ## What each change has to do

// This building is `before`, with the action taken in that one repair, which takes the place and
// the time of any booking of that name. Nothing else has changed.
pub spec fn Building.has_taken(
  self,
  before: Building,
  worker: Worker,
  name: Name,
  action: Action,
) -> Bool {
  identical(@network, before.network)
    and not @bookings.has(name)
    and (before.bookings.has(name) or identical(@bookings, before.bookings))
    and (every other: Name {
      other == name or identical(@bookings.get(other), before.bookings.get(other))
    })
    and (every other: Name {
      other == name or identical(@repairs.get(other), before.repairs.get(other))
    })
    and is_next(
      before.repairs.get(name)
        else Repair { plumber: worker.name, until: before.bookings.get(name)?.until },
      action,
      @repairs.get(name),
    )
}

// A repair keeps its plumber. It holds the valves that were closed for it until they're opened or
// it's finished, and its time is the last one that was given.
spec fn is_next(was: Repair, action: Action, next: Repair?) -> Bool {
  repair = next else return action is :finish
  repair.plumber == was.plumber and match action {
    :close(valves, until) => repair.until == (until else was.until) and every valve: Name {
      repair.valves.has(valve) == (was.valves.has(valve) or valves.has(valve))
    }
    :open(valves) => repair.until == was.until and every valve: Name {
      repair.valves.has(valve) == (was.valves.has(valve) and not valves.has(valve))
    }
    :reschedule(until) => repair.until == until and identical(repair.valves, was.valves)
    :finish => false
  }
}

// The actions that may never be refused. The limits are README.md's. A `close` that's only within
// them because it names a valve again is left out.
pub spec fn Building.has_to_accept(
  self,
  worker: Worker,
  name: Name,
  action: Action,
  now: Moment,
) -> Bool {
  if action is :close(valves, until) {
    return (every valve in valves { @network.has_valve(valve) }) and match @repairs.get(name) {
      none => @repairs.size < 100
        and valves.size <= 200
        and if @bookings.get(name) is some(booking) {
          booking.plumber == worker.name and now < (until else booking.until)
        } else {
          valves.has(name) or not @network.has_valve(name)
        }
      some(repair) => repair.plumber == worker.name and repair.valves.size + valves.size <= 200
    }
  }

  @repairs.get(name) is some(repair)
    and (repair.plumber == worker.name or worker.role is :staff)
    and if action is :open(valves) {
      every valve in valves { repair.valves.has(valve) }
    }
}

// Any repair or booking that's new since `before`, and has a valve's name, has that valve too.
pub spec fn Building.swallows_no_valve(self, before: Building) -> Bool {
  every name: Name {
    if @network.has_valve(name) and not before.repairs.has(name) and not before.bookings.has(name) {
      (if @repairs.get(name) is some(repair) { repair.valves.has(name) })
        and if @bookings.get(name) is some(booking) { booking.valves.has(name) }
    }
  }
}

// The network has every valve that a repair holds, or that's booked.
pub spec fn Building.can_move_to(self, network: Network) -> Bool {
  (every _, repair in @repairs {
    every valve in repair.valves { network.has_valve(valve) }
  })
    and every _, booking in @bookings {
      every valve in booking.valves { network.has_valve(valve) }
    }
}

// This building is `before`, without the times that have come and the bookings that have run out,
// and with nothing else changed.
pub spec fn Building.has_forgotten(self, before: Building, now: Moment) -> Bool {
  identical(@network, before.network)
    and (every name: Name {
      has_run_out = before.bookings.get(name) is some(booking) and booking.until <= now
      identical(@bookings.get(name), if has_run_out { none } else { before.bookings.get(name) })
    })
    and every name: Name {
      match before.repairs.get(name) {
        none => not @repairs.has(name)
        some(was) => {
          has_passed = was.until is some(end) and end <= now
          is_next(was, :reschedule(if has_passed { none } else { was.until }), @repairs.get(name))
        }
      }
    }
}
