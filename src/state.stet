// What the broker saves.
import server/saved_state
import server/store
import ./names { Name }
import ./network { Network }
import ./refusal { Refusal }

const max_buildings = 10_000

pub type State { buildings: store.Table<Name, Network> = store.Table(max_rows: max_buildings) }

pub State is store.Tables

pub const database = saved_state.Database<State>.new()

pub State is saved_state.Stored {
  fn rules(_before: State, _after: State, edit _tx: saved_state.Tx) {}
}

pub fn State.load(edit self, name: Name, network: Network) {
  if not @buildings.has(name) and @buildings.size() >= max_buildings {
    fail Refusal.too_many(:buildings)
  }

  @buildings.put(name, network)
}
