// Counts each address's connections, so that one client can't take all of the server's. The
// listener's own `max_per_address` won't do, since it only applies once the server is nearly full.

const max_per_address = 100

pub shared port Door = Headcount { enter, leave }

// One connection's share of its address's limit. It's given back however the connection ends.
pub unique type Place { source: u64 } cleanup Door.leave(source)

pub type Headcount { held: Map<u64, Int> = Map() }

pub fn Headcount.new() -> Headcount { Headcount {} }

// Returns none if the address already holds all that it may.
pub fn Headcount.enter(edit self, source: u64) -> Place? {
  edit count = @held.get_or_insert(source, 0)
  if count >= max_per_address { return none }
  count += 1
  Place { source }
}

pub fn Headcount.leave(edit self, source: u64) {
  edit count = @held.get(source) else return
  if count > 1 { count -= 1 } else { @held.swap_remove(source) }
}
