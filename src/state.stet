// What the broker saves.
import server/saved_state
import server/store
import ./building { Action, Arrangement, Building, Hold }
import ./footprint
import ./names { Name }
import ./network { Tap }
import ./notices { Notice, Outlook, Status, Supplies, Warnings }
import ./outlook
import ./plan { CheckedPlan }
import ./refusal { Refusal }
import ./roster { Worker }
import ./supply { has_route, more_valves_never_help }

const max_buildings = 10_000

data BuildingIndexes {
  first_end: store.Index<Moment>,
  bookings_bytes: store.Index<Int>,
  repairs_bytes: store.Index<Int>,
  repairs_bytes_by_plumber: store.Index<Name>,
}

// The only key of `bookings_bytes` and of `repairs_bytes`, so that each keeps one total.
const all_buildings = 0

BuildingIndexes is store.Indexes<Name, Building> {
  fn add_keys(edit self, _name: Name, building: Building) {
    ends = building.repairs.filter_map((_, repair) => repair.until)
      + building.bookings.map((_, booking) => booking.until)
    if ends.min() is some(first) { @first_end.add(first) }
    if not building.bookings.is_empty() {
      @bookings_bytes.add_amount(all_buildings, footprint.of_bookings(building))
    }

    for _, repair in building.repairs {
      @repairs_bytes.add_amount(all_buildings, footprint.of_repair(repair))
      @repairs_bytes_by_plumber.add_amount(repair.plumber, footprint.of_repair(repair))
    }
  }
}

pub type State {
  buildings: store.Table<Name, Building, store.InMemory, BuildingIndexes> =
    store.Table(max_rows: max_buildings),

  // What each building's tenants are told, so that a subscriber doesn't have to trace it.
  supplies: store.Table<Name, Supplies> = store.Table(max_rows: max_buildings),

  // And what they're warned of. A building in which nobody is warned has no row.
  warnings: store.Table<Name, Warnings> = store.Table(max_rows: max_buildings),
}

pub State is store.Tables

pub const database = saved_state.Database<State>.new()

pub State is saved_state.Stored {
  // These are proved for every change, including any that's added later. They aren't tested as the
  // broker runs, since that would mean tracing each building twice.
  fn rules(before: State, after: State, edit tx: saved_state.Tx) {
    if not tx.skips_proof {
      proved require after.has_traced_edits(before)
      proved require if before.keeps_sides_apart() { after.keeps_sides_apart() }
    }
  }
}

// So every state that the broker saves is valid.
pub proof fn always_valid(before: State, after: State) {
  claim State {}.is_valid() and State {}.keeps_sides_apart()
  claim if before.is_valid() and after.has_traced_edits(before) { after.is_valid() }
}

pub type Change =
  | load(CheckedPlan)
  | act(repair: Name, action: Action)
  | arrange(booking: Name, action: Arrangement)

// Who is told about a change, and which of the valves that it let go have to stay shut.
pub data Outcome { audience: List<Notice>, holds: List<Hold> = [] }

pub fn State.building(self, name: Name) -> Building {
  @buildings.get(name) else fail Refusal.no_building(name)
}

// Unlike `building`, this makes no copy. It returns none if the building isn't there.
pub fn State.read_building<R: Owned>(self, name: Name, look: fn(Building) -> R) -> R? {
  @buildings.read(name, it => look(it))
}

pub fn State.bookings_bytes(self) -> Size {
  @buildings.sum_by(it => it.bookings_bytes, all_buildings)
}

pub fn State.repairs_bytes(self) -> Size {
  @buildings.sum_by(it => it.repairs_bytes, all_buildings)
}

pub fn State.repairs_bytes_of(self, plumber: Name) -> Size {
  @buildings.sum_by(it => it.repairs_bytes_by_plumber, plumber)
}

// How an apartment's cold and hot taps stand. Every request asks this of each of its connection's
// subscriptions, so it looks each row up only once.
pub fn State.statuses_at(self, name: Name, apartment: Name) -> (Status, Status) {
  claim result.0 == @status(name, Tap { apartment, side: :cold })
  claim result.1 == @status(name, Tap { apartment, side: :hot })

  (cold, hot) = (Tap { apartment, side: :cold }, Tap { apartment, side: :hot })
  supplies = @supplies.read(name, all => (all.get(cold), all.get(hot))) else (none, none)
  warnings = @warnings.read(name, all => (all.get(cold), all.get(hot))) else (none, none)
  (
    Status { supply: supplies.0, warnings: warnings.0 else [] },
    Status { supply: supplies.1, warnings: warnings.1 else [] },
  )
}

// Makes a change that a plumber or a member of staff has asked for.
pub fn State.apply(edit self, worker: Worker, name: Name, change: Change, now: Moment) -> Outcome {
  // A fair change is accepted. It's saved as it was asked for, and alters no other building.
  claim if (old self).has_to_accept(worker, name, change, now) { succeeds }
  claim if succeeds {
    @has_made(old self, worker, name, change) and @is_traced(name)
  }

  claim @differs_only_at(old self, name)
  claim if fails { identical(self, old self) }

  // The audience is just those whose supply or warnings have changed.
  claim if succeeds { @tells_changes(old self, name, result.audience) }
  claim if succeeds {
    every notice in result.audience { @is_honest(name, notice) }
  }

  // Whoever loses their route is told, and whoever keeps one can only get a warning.
  claim if succeeds and (old self).is_traced(name) {
    every tap: Tap {
      if (old self).has_water(name, tap) == true {
        if @has_water(name, tap) == true {
          not notices.mentions(result.audience, tap, :supply)
        } else if @has_water(name, tap) == false {
          notices.says_off(result.audience, tap)
        }
      }
    }
  }

  // Only staff add a building or alter its network, whatever kind of change is asked for.
  claim if worker.role is not :staff {
    identical(@buildings.row(name)?.network, (old @buildings).row(name)?.network)
  }

  claim if change is :load(_) and worker.role is not :staff { fails Refusal.denied }

  // Nor can a plumber end or alter another's repair.
  claim if worker.role is :plumber and (old @buildings).row(name) is some(before) {
    every job, repair in before.repairs {
      repair.plumber == worker.name
        or (@buildings.row(name) is some(after) and identical(after.repairs.get(job), some(repair)))
    }
  }

  // Nor alter, start or cancel another's booking.
  claim if worker.role is :plumber and (old @buildings).row(name) is some(before) {
    every job, booking in before.bookings {
      booking.plumber == worker.name
        or (@buildings.row(name) is some(after)
          and identical(after.bookings.get(job), some(booking)))
    }
  }

  // All that staff can do to another's booking is cancel it.
  claim if change is :arrange(job, action)
      and action is not :cancel
      and (old @buildings).row(name) is some(before)
      and before.bookings.get(job) is some(booking)
      and booking.plumber != worker.name {
    fails
  }

  claim if change is :act(job, _)
      and (old @buildings).row(name) is some(before)
      and before.bookings.get(job) is some(booking)
      and booking.plumber != worker.name {
    fails
  }

  // No change gives new work a valve's name and leaves that valve out of it.
  claim if (old @buildings).row(name) is some(before) and @buildings.row(name) is some(after) {
    after.swallows_no_valve(before)
  }

  match change {
    :load(plan) => {
      worker.check_may_load()
      if not @buildings.has(name) and @buildings.size() >= max_buildings {
        fail Refusal.too_many(:buildings)
      }

      var building = @buildings.get(name) else Building(plan.network)
      building.replace_network(plan.network)
      Outcome { audience: @save(name, building) }
    }
    :act(repair, action) => {
      action.check_time(now)  // A past time is refused even if the building isn't there.
      var building = @building(name)
      holds = building.act(worker, repair, action, now)
      Outcome { audience: @save(name, building), holds }
    }
    :arrange(booking, action) => {
      var building = @building(name)
      building.arrange(worker, booking, action, now)
      Outcome { audience: @save(name, building) }
    }
  }
}

// Makes the change on a copy, so that a preview can't differ from the real thing.
pub fn State.preview(self, worker: Worker, name: Name, change: Change, now: Moment) -> Outcome {
  var draft = copy self

  // allow(lost-edit): a preview is a dry run
  draft.apply(worker, name, change, now)
}

// A preview gives what the change itself would, or is refused for the same reason. Nothing calls
// this, since it's here to be proved.
pub fn preview_is_exact(
  edit state: State,
  worker: Worker,
  name: Name,
  change: Change,
  now: Moment,
) -> Bool fails nothing {
  claim result

  foreseen = state.preview(worker, name, change, now) catch expected {
    _ = state.apply(worker, name, change, now) catch reason { return reason == expected }
    return false
  }

  foreseen == (state.apply(worker, name, change, now) catch _ { return false })
}

// The buildings in which a repair or a booking should have ended by now.
pub fn State.overdue(self, now: Moment) -> List<Name> {
  @buildings.all_by(it => it.first_end).through(now).keys()
}

pub fn State.forget_past_ends(edit self, name: Name, now: Moment) {
  claim succeeds == (old @buildings).has(name)
  claim if succeeds { @is_traced(name) }
  claim @differs_only_at(old self, name)
  claim if (old @buildings).row(name) is some(before) {
    @buildings.row(name) is some(after) and after.has_forgotten(before, now)
  }

  var building = @building(name)
  building.forget_past_ends(now)
  _ = @save(name, building)
}

// Saves a building along with its outlook, and returns the notices that this causes.
fn State.save(edit self, name: Name, take building: Building) -> List<Notice> {
  claim identical(@buildings.row(name), some(building)) and @is_traced(name)
  claim @differs_only_at(old self, name)
  claim @tells_changes(old self, name, result)
  claim every notice in result { @is_honest(name, notice) }

  after = outlook.of(building)
  before = Outlook {
    supplies: @supplies.get(name) else Supplies(),
    warnings: @warnings.get(name) else Warnings(),
  }

  audience = notices.between(before, after)
  @buildings.put(name, building)
  @supplies.put(name, after.supplies)
  if after.warnings.is_empty() {
    @warnings.remove(name)
  } else {
    @warnings.put(name, after.warnings)
  }

  prove @is_traced(name)
  prove every notice in audience { @is_honest(name, notice) } by {
    news_is_honest(self, name, notice, before.status(notice.tap))
  }

  audience
}

// ## What the claims mean

// Every building has the right supplies and warnings saved, and there are no others.
pub spec fn State.is_valid(self) -> Bool {
  every name: Name {
    @is_traced(name)
      or (@buildings.row(name) is none
        and @supplies.row(name) is none
        and @warnings.row(name) is none)
  }
}

spec fn State.keeps_sides_apart(self) -> Bool {
  every name: Name {
    if @buildings.row(name) is some(building) { building.network.keeps_sides_apart() }
  }
}

// Wherever any of a building's rows has been written, they all agree.
spec fn State.has_traced_edits(self, before: State) -> Bool {
  every name: Name {
    is_untouched = identical(@buildings.row(name), before.buildings.row(name))
      and identical(@supplies.row(name), before.supplies.row(name))
      and identical(@warnings.row(name), before.warnings.row(name))
    is_untouched or @is_traced(name)
  }
}

// The changes that may never be refused. The limit is README.md's.
spec fn State.has_to_accept(self, worker: Worker, name: Name, change: Change, now: Moment) -> Bool {
  match change {
    :load(plan) => worker.role is :staff and match @buildings.row(name) {
      none => @buildings.size() < 10_000
      some(building) => building.can_move_to(plan.network)
    }
    :act(repair, action) => @buildings.row(name) is some(building)
      and building.has_to_accept(worker, repair, action, now)
      and if action is :close(_, some(end)) | :reschedule(some(end)) { end > now }
    :arrange(booking, action) => @buildings.row(name) is some(building)
      and building.has_to_arrange(worker, booking, action, now)
  }
}

// The saved building is what this change should make of the one that was saved `before`.
spec fn State.has_made(self, before: State, worker: Worker, name: Name, change: Change) -> Bool {
  building = @buildings.row(name) else return false
  match change {
    :load(plan) => identical(building.network, plan.network) and match before.buildings.row(name) {
      none => building.repairs.is_empty() and building.bookings.is_empty()
      some(was) =>
        identical(building.repairs, was.repairs) and identical(building.bookings, was.bookings)
    }
    :act(repair, action) =>
      before.buildings.row(name) is some(was) and building.has_taken(was, worker, repair, action)
    :arrange(booking, action) => before.buildings.row(name) is some(was)
      and building.has_arranged(was, worker, booking, action)
  }
}

spec fn State.differs_only_at(self, before: State, name: Name) -> Bool {
  @buildings.differs_only_at(before.buildings, name)
    and @supplies.differs_only_at(before.supplies, name)
    and @warnings.differs_only_at(before.warnings, name)
}

spec fn State.tells_changes(self, before: State, name: Name, audience: [Notice]) -> Bool {
  notices.tells_changes(audience, before.saved_outlook(name), @saved_outlook(name))
}

// The building's saved supplies and warnings are right for its saved network, repairs and bookings,
// and there are none for a tap that isn't in its plan.
spec fn State.is_traced(self, name: Name) -> Bool {
  building = @buildings.row(name) else return false
  @supplies.row(name) is not none and outlook.is_complete(building, @saved_outlook(name))
}

spec fn State.saved_outlook(self, name: Name) -> Outlook {
  Outlook {
    supplies: @supplies.row(name) else Supplies(),
    warnings: @warnings.row(name) else Warnings(),
  }
}

// What's saved of a tap's supply and warnings.
pub spec fn State.status(self, name: Name, tap: Tap) -> Status { @saved_outlook(name).status(tap) }

// Whether the tap has a route from a main, or none if it isn't in the building's plan.
pub spec fn State.has_water(self, name: Name, tap: Tap) -> Bool? {
  building = try @buildings.row(name)
  has_route(building.network, building.held_valves(), try building.network.taps.get(tap))
}

// A notice doesn't say that water is off where it has a route, or that it's on where it has none.
// Nor does it warn of a time at which there would be one.
pub spec fn State.is_honest(self, name: Name, notice: Notice) -> Bool {
  match notice.news {
    :on | :back => @has_water(name, notice.tap) == true
    :off(_) | :still_off(_) => @has_water(name, notice.tap) == false
    :removed => @has_water(name, notice.tap) is none
    :planned(spells) => @buildings.row(name) is some(building)
      and building.network.taps.get(notice.tap) is some(point)
      and outlook.is_dry_throughout(building, point, spells)
  }
}

// In a valid state, what's saved of a tap says whether it has a route.
pub proof fn supply_is_right(state: State, name: Name, tap: Tap) {
  require state.is_valid()
  claim state.has_water(name, tap) == state.status(name, tap).supply.map(supply => supply is :on)
}

// True news of what's saved is honest.
pub proof fn news_is_honest(state: State, name: Name, notice: Notice, before: Status) {
  require state.is_valid() or state.is_traced(name)
  require notices.is_true(notice.news, before, state.status(name, notice.tap))
  claim state.is_honest(name, notice)

  status = state.status(name, notice.tap)
  if state.buildings.row(name) is some(building)
      and building.network.taps.get(notice.tap) is some(point)
      and status.supply is some(told) {
    outlook.right_is_honest(building, point, told, status.warnings)
  }
}

// An honest notice never announces a return while some repair's valves still cut the tap off.
pub proof fn no_return_while_cut_off(state: State, name: Name, notice: Notice, building: Building) {
  require identical(state.buildings.row(name), some(building))
  require state.is_honest(name, notice), notice.news is :back

  claim building.network.taps.get(notice.tap) is some(point)
    and every _, repair in building.repairs {
      has_route(building.network, repair.valves.keys(), point)
    }

  if building.network.taps.get(notice.tap) is some(place) {
    prove every _, repair in building.repairs {
      has_route(building.network, repair.valves.keys(), place)
    } by {
      more_valves_never_help(building.network, repair.valves.keys(), building.held_valves(), place)
    }
  }
}
