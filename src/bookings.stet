// Shutoffs that workers have booked in a building. A booking shuts nothing.
part of building

const max_bookings = 50

// The valves should be shut from `from` up to `until`.
pub data Booking { plumber: Name, valves: Set<Name>, from: Moment, until: Moment }

// What a worker does with one booking.
pub type Arrangement =
  | book(valves: List<Name>, from: Moment, until: Moment)  // This replaces the booking whole.
  | start                                                  // The booking becomes a repair.
  | cancel

pub fn Building.arrange(edit self, worker: Worker, name: Name, action: Arrangement, now: Moment) {
  // No plumber can alter, start or cancel another's booking, and staff can only cancel it.
  claim if (old @bookings).get(name) is some(booking)
      and booking.plumber != worker.name
      and (worker.role is :plumber or action is not :cancel) {
    fails
  }

  claim if succeeds { @has_arranged(old self, worker, name, action) }
  claim if succeeds { @swallows_no_valve(old self) }
  claim if fails { identical(self, old self) }
  claim if (old self).has_to_arrange(worker, name, action, now) { succeeds }

  match action {
    :book(valves, from, until) => {
      if until <= from { fail Refusal.bad_time }
      check_not_past(from, now)
      if @repairs.has(name) { fail Refusal.duplicate(name) }
      match @bookings.get(name) {
        some(earlier) => earlier.check_made_by(worker)
        none => if @bookings.size >= max_bookings { fail Refusal.too_many(:bookings) }
      }

      @check_name_and_valves(name, valves)
      booking = Booking { plumber: worker.name, valves: Set.of(valves), from, until }
      if booking.valves.size > max_valves_per_job { fail Refusal.too_many(:valves) }
      @bookings[name] = booking
    }
    :start => {
      booking = @booking(name)
      @put_repair(name, Repair { ..@new_repair(worker, name, none, now), valves: booking.valves })
    }
    :cancel => {
      booking = @booking(name)
      if worker.role is not :staff { booking.check_made_by(worker) }
      @drop_booking(name)
    }
  }
}

// The bookings by `from`, and then by name.
pub fn Building.diary(self) -> List<(Name, Booking)> {
  @bookings
    .map((name, booking) => (name, booking))
    .sorted_by(((name, booking)) => (booking.from, name[..]))
}

fn Building.booking(self, name: Name) -> Booking {
  @bookings.get(name) else fail Refusal.no_booking(name)
}

fn Building.drop_booking(edit self, name: Name) { @bookings.retain((other, _) => other != name) }

fn Booking.check_made_by(self, worker: Worker) {
  if @plumber != worker.name { fail Refusal.not_yours(@plumber) }
}

// ## What each change has to do

// This building is `before`, with that one booking made, started or dropped, and nothing else
// changed.
pub spec fn Building.has_arranged(
  self,
  before: Building,
  worker: Worker,
  name: Name,
  action: Arrangement,
) -> Bool {
  identical(@network, before.network)
    and (every other: Name {
      other == name or identical(@bookings.get(other), before.bookings.get(other))
    })
    and match action {
      :book(valves, from, until) => identical(@repairs, before.repairs)
        and @bookings.get(name) is some(booking)
        and (booking.plumber, booking.from, booking.until) == (worker.name, from, until)
        and every valve: Name { booking.valves.has(valve) == valves.has(valve) }
      :start => before.bookings.get(name) is some(booking)
        and not @bookings.has(name)
        and not before.repairs.has(name)
        and @repairs.get(name) is some(repair)
        and repair.plumber == booking.plumber
        and repair.until == some(booking.until)
        and identical(repair.valves, booking.valves)
        and every other: Name {
          other == name or identical(@repairs.get(other), before.repairs.get(other))
        }
      :cancel => identical(@repairs, before.repairs) and not @bookings.has(name)
    }
}

// The arrangements that may never be refused. The limits are README.md's.
pub spec fn Building.has_to_arrange(
  self,
  worker: Worker,
  name: Name,
  action: Arrangement,
  now: Moment,
) -> Bool {
  is_theirs = @bookings.get(name) is some(booking) and booking.plumber == worker.name
  match action {
    :book(valves, from, until) => now < from < until
      and not @repairs.has(name)
      and (is_theirs or (not @bookings.has(name) and @bookings.size < 50))
      and (is_theirs or valves.has(name) or not @network.has_valve(name))
      and valves.size <= 200
      and every valve in valves { @network.has_valve(valve) }
    :start => is_theirs and now < @bookings[name].until and @repairs.size < 100
    :cancel => is_theirs or (@bookings.has(name) and worker.role is :staff)
  }
}
