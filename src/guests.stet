// Counts the clients that stay without signing in, as devices do. Anyone can be one, for as long as
// they like, so they can't have every connection, or no plumber could publish a change.
import ./memory

pub shared port Guests = Places { admit, release }

// However a connection ends, its place is given back.
pub unique type Place {} cleanup Guests.release()

pub type Places { free: Size }

// The other connections are for workers, and for callers who can't yet be told from one or are
// being turned away. Such a caller takes little memory, so there can be plenty of those.
pub fn Places.new(max_connections: Int, memory_limit: Int?) -> Places {
  most = max_connections - max_connections.ceil_div(4)
  Places { free: memory_limit.map(limit => min(most, limit / memory.bytes_per_place)) else most }
}

fn Places.admit(edit self) -> Place? {
  if @free == 0 { return none }
  @free -= 1
  Place {}
}

fn Places.release(edit self) { @free += 1 }
