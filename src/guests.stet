// Counts the clients that stay without signing in, as devices do. Anyone can be one, for as long as
// they like, so they can't have every connection, or no plumber could publish a change.

pub shared port Guests = Room { admit, release }

// However a connection ends, its place is given back.
pub unique type Place {} cleanup Guests.release()

pub type Room { free: Size }

// One connection in 16 is kept for workers.
pub fn Room.new(max_connections: Int) -> Room {
  Room { free: max_connections - max_connections.ceil_div(16) }
}

fn Room.admit(edit self) -> Place? {
  if @free == 0 { return none }
  @free -= 1
  Place {}
}

fn Room.release(edit self) { @free += 1 }
