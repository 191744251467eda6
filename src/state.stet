// What the broker saves.
import server/saved_state
import server/store
import ./building { Action, Building, Hold }
import ./names { Name }
import ./network { Network, Side, Tap }
import ./notices { Notice, Supplies }
import ./outlook
import ./refusal { Refusal }
import ./roster { Worker }
import ./supply { has_route }

const max_buildings = 10_000

data BuildingIndexes { first_end: store.Index<Moment> }

BuildingIndexes is store.Indexes<Name, Building> {
  fn add_keys(edit self, _name: Name, building: Building) {
    if building.repairs.filter_map((_, repair) => repair.until).min() is some(first) {
      @first_end.add(first)
    }
  }
}

pub type State {
  buildings: store.Table<Name, Building, store.InMemory, BuildingIndexes> =
    store.Table(max_rows: max_buildings),

  // What each building's tenants are told, so that a subscriber doesn't have to trace it.
  supplies: store.Table<Name, Supplies> = store.Table(max_rows: max_buildings),
}

pub State is store.Tables

pub const database = saved_state.Database<State>.new()

pub State is saved_state.Stored {
  fn rules(_before: State, _after: State, edit _tx: saved_state.Tx) {}
}

pub type Change = load(Network) | act(repair: Name, action: Action)

// Who is told about a change, and which of the valves that it let go have to stay shut.
pub data Outcome { audience: List<Notice>, holds: List<Hold> = [] }

pub fn State.building(self, name: Name) -> Building {
  @buildings.get(name) else fail Refusal.no_building(name)
}

// One apartment's supplies, of which there are none if it isn't in the building's plan.
pub fn State.supplies_at(self, building: Name, apartment: Name) -> Supplies {
  var found = Supplies()
  for side in Side.all {
    tap = Tap { apartment, side }
    if @supplies.read(building, all => all.get(tap)) is some(some(supply)) { found[tap] = supply }
  }

  found
}

// Makes a change that a plumber or a member of staff has asked for.
pub fn State.apply(edit self, worker: Worker, name: Name, change: Change, now: Moment) -> Outcome {
  claim if succeeds { @is_traced(name) }
  claim if succeeds {
    every notice in result.audience { @is_honest(name, notice) }
  }

  // Only staff add a building or alter its network, whatever kind of change is asked for.
  claim if worker.role is not :staff {
    identical(@buildings.row(name)?.network, (old @buildings).row(name)?.network)
  }

  claim if change is :load(_) and worker.role is not :staff { fails Refusal.denied }

  match change {
    :load(network) => {
      worker.check_may_load()
      if not @buildings.has(name) and @buildings.size() >= max_buildings {
        fail Refusal.too_many(:buildings)
      }

      var building = @buildings.get(name) else Building(network)
      building.replace_network(network)
      Outcome { audience: @save(name, building) }
    }
    :act(repair, action) => {
      if action.until() is some(end) and end <= now { fail Refusal.past_time }
      var building = @building(name)
      holds = building.act(worker, repair, action)
      Outcome { audience: @save(name, building), holds }
    }
  }
}

// Makes the change on a copy, so that a preview can't differ from the real thing.
pub fn State.preview(self, worker: Worker, name: Name, change: Change, now: Moment) -> Outcome {
  var draft = copy self

  // allow(lost-edit): a preview is a dry run
  draft.apply(worker, name, change, now)
}

// The buildings in which a repair should have ended by now.
pub fn State.overdue(self, now: Moment) -> List<Name> {
  @buildings.all_by(it => it.first_end).through(now).keys()
}

pub fn State.forget_past_ends(edit self, name: Name, now: Moment) {
  claim if succeeds { @is_traced(name) }

  var building = @building(name)
  building.forget_past_ends(now)
  _ = @save(name, building)
}

// Saves a building along with its supplies, and returns the notices that this causes. Nothing else
// may write to either table, or the two could disagree.
fn State.save(edit self, name: Name, building: Building) -> List<Notice> {
  claim @is_traced(name)
  claim every notice in result { @is_honest(name, notice) }

  after = outlook.supplies(building)
  audience = notices.between(@supplies.get(name) else Supplies(), after)
  @buildings.put(name, building)
  @supplies.put(name, after)
  audience
}

// The building's saved supplies are right for its saved network and repairs.
spec fn State.is_traced(self, name: Name) -> Bool {
  building = @buildings.row(name) else return false
  supplies = @supplies.row(name) else return false
  every tap, point in building.network.taps {
    supplies.get(tap) is some(told) and outlook.is_right(building, point, told)
  }
}

// A notice doesn't say that water is off where it has a route, or that it's on where it has none.
spec fn State.is_honest(self, name: Name, notice: Notice) -> Bool {
  building = @buildings.row(name) else return false
  point = building.network.taps.get(notice.tap) else return notice.news is :removed
  has_water = has_route(building.network, building.shut_valves(), point)
  match notice.news {
    :on | :back => has_water
    :off(_) | :still_off(_) => not has_water
    :removed => false
  }
}
