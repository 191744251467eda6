// What the broker saves.
import server/saved_state
import server/store
import ./building { Action, Building, Hold }
import ./names { Name }
import ./network { Network }
import ./refusal { Refusal }
import ./roster { Worker }

const max_buildings = 10_000

pub type State { buildings: store.Table<Name, Building> = store.Table(max_rows: max_buildings) }

pub State is store.Tables

pub const database = saved_state.Database<State>.new()

pub State is saved_state.Stored {
  fn rules(_before: State, _after: State, edit _tx: saved_state.Tx) {}
}

pub type Change = load(Network) | act(repair: Name, action: Action)

pub fn State.building(self, name: Name) -> Building {
  @buildings.get(name) else fail Refusal.no_building(name)
}

// Every change to a building goes through here.
pub fn State.apply(edit self, worker: Worker, name: Name, change: Change) -> List<Hold> {
  match change {
    :load(network) => {
      if not @buildings.has(name) and @buildings.size() >= max_buildings {
        fail Refusal.too_many(:buildings)
      }

      var building = @buildings.get(name) else Building(network)
      building.replace_network(network)
      @buildings.put(name, building)
      []
    }
    :act(repair, action) => {
      var building = @building(name)
      holds = building.act(worker, repair, action)
      @buildings.put(name, building)
      holds
    }
  }
}
