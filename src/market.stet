// One game. Nothing here waits or uses a port.
import server/store
import ./names { KeyHash, Name }
import ./refusal { Refusal }

pub const max_seats = 6

pub type Seat { pub readonly name: Name, key: KeyHash }
pub Seat is store.Row

pub type Market { pub readonly seats: List<Seat> } where seats.size <= max_seats
pub Market is store.Row

pub fn Market.new(founder: Name, key: KeyHash) -> Market {
  Market { seats: [Seat { name: founder, key }] }
}

// Returns the position of the seat that this key opens.
pub fn Market.seat_of(self, key: KeyHash) -> Size {
  @seats.find_where(seat => seat.key == key) else fail Refusal.wrong_key
}

// ## Gathering

pub fn Market.has_room(self) -> Bool { @seats.size < max_seats }

pub fn Market.join(edit self, name: Name, key: KeyHash) {
  if not @has_room() { fail Refusal.market_full }
  if @seats.any(seat => seat.name == name) { fail Refusal.name_taken }
  @seats.push(Seat { name, key })
}
