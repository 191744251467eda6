// How the broker's memory is shared out, and every rule by which it refuses a change for lack of
// it. The aim is that a plumber can always publish. Plans should take under half of memory, and
// connections, bookings and repairs are held to parts that fit beside them.
import error
import runtime
import server/config
import ./building { Building }
import ./footprint
import ./names { Name }
import ./network { Network, Side }
import ./roster { Worker }
import ./state { Change, State, database }

// ## Connections

// Devices get a place for each this many bytes of memory, most of which is for saved data.
pub const bytes_per_place = 512 << 10

// The listener divides half of memory by this, which gives two connections for each place.
pub const bytes_per_connection = bytes_per_place / 4

// ## Why a change is refused

// Once memory is full the store refuses repairs too, so plans and bookings stop this far short of
// that. It's enough for a change to the largest building.
const reserve_bytes = 32 << 20

// The memory in use wavers by a few hundred KB, which mustn't let one plan in just after another
// was refused.
const slack_bytes = 1 << 20

// Refuses a larger plan, or any booking, once saved data has reached the reserve.
pub fn check_reserve(name: Name, change: Change) {
  is_short = not config.has_memory_for_growth(Memory.bytes_to_keep_free())
  Memory.record(is_short)
  if not is_short { return }
  if change is :load(plan) and plan_would_grow(database.state(), name, plan.network) {
    fail shortage("there's no memory for a new or larger plan")
  }

  // Its warnings can take more than half as much as the plan does.
  if change is :arrange(_, :book(_, _, _)) { fail shortage("there's no memory for a booking") }
}

// `limit` is the broker's memory in bytes, if that's known.
pub type Shares { limit: Int?, worker_count: Size }

// These are read beforehand, since a change to the store can't call a port.
pub fn shares() -> Shares {
  Shares { limit: runtime.read(:memory_limit), worker_count: Memory.count_workers() }
}

// Refuses a change that would take bookings or repairs past their share, however much is free.
pub fn Shares.check(self, state: State, worker: Worker, name: Name, change: Change) {
  limit = @limit else return
  if would_overbook(state, name, change, bookings_share(limit)) {
    fail shortage("bookings have taken their share of memory")
  }

  if would_crowd_repairs(state, worker, name, change, repairs_share(limit), @worker_count) {
    fail shortage("a worker's repairs have taken their share of memory")
  }
}

fn bookings_share(limit: Int) -> Int { limit / 32 }
fn repairs_share(limit: Int) -> Int { limit / 64 }

// 507 is HTTP's "Insufficient Storage", with which the store itself fails when it's full. Either
// way the client gets `ERR not-saved`, and the reason goes to the log.
fn shortage(take reason: error.Sentence) -> error.Error { error.new(507, reason) }

// ## What the checks keep between changes

pub shared port Memory = Budget { bytes_to_keep_free, record, count_workers }

pub data Budget { worker_count: Size, was_short: Bool = false }

fn Budget.bytes_to_keep_free(self) -> Int {
  reserve_bytes + (if @was_short { slack_bytes } else { 0 })
}

fn Budget.record(edit self, is_short: Bool) { @was_short = is_short }

fn Budget.count_workers(self) -> Size { @worker_count }

// ## Plans

// Whether the building is new, or this network is larger in any way than its last.
fn plan_would_grow(state: State, name: Name, network: Network) -> Bool {
  state.read_building(name, it => is_larger(network, it.network)) else true
}

// Whether it has more of anything, or longer names. Less of something else doesn't make up for
// that.
fn is_larger(next: Network, last: Network) -> Bool {
  next.mains.size > last.mains.size
    or next.links.size > last.links.size
    or next.point_count() > last.point_count()
    or are_longer(next.valves().keys(), last.valves().keys())
    or Side.all.any(side => are_longer(next.apartments_with(side), last.apartments_with(side)))
}

// Whether there are more names, or the nth longest is longer than the others' nth longest.
fn are_longer(these: [Name], others: [Name]) -> Bool {
  if these.size > others.size { return true }
  limits = others.map(name => name.size).sorted().reversed()
  for rank, size in these.map(name => name.size).sorted().reversed() {
    if size > limits[rank] { return true }
  }

  false
}

// ## Bookings

// Whether this is a booking that needs more memory, and would take all of them past `share` bytes.
// One building may only have half of that, since a change to it holds its warnings several times.
fn would_overbook(state: State, name: Name, change: Change, share: Int) -> Bool {
  :arrange(booking, :book(valves, _, _)) = change else return false
  (before, after) = state.read_building(
    name,
    it => (footprint.of_bookings(it), footprint.with_booking(it, booking, valves)),
  ) else return false
  others = state.bookings_bytes() - before
  after > before and (others + after > share or after > share / 2)
}

// ## Repairs

// Whether this change would take all repairs past `share` bytes, and the worker's own past an equal
// part of that. So nobody can use up another's part, and together they never pass twice the share.
fn would_crowd_repairs(
  state: State,
  worker: Worker,
  name: Name,
  change: Change,
  share: Int,
  worker_count: Int,
) -> Bool {
  growth = state.read_building(name, it => growth_of_repairs(it, change)) else return false
  all = state.repairs_bytes() + growth
  own = state.repairs_bytes_of(worker.name) + growth
  growth > 0 and all > share and own > share / worker_count
}

fn growth_of_repairs(building: Building, change: Change) -> Size {
  match change {
    :act(repair, :close(valves, _)) => footprint.of_closing(building, repair, Set.of(valves))
    :arrange(name, :start) => {
      booking = building.bookings.get(name) else return 0
      footprint.of_closing(building, name, booking.valves)
    }
    :act(_, :open(_) | :reschedule(_) | :finish) => 0
    :arrange(_, :book(_, _, _) | :cancel) | :load(_) => 0
  }
}
