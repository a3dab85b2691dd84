// One game. Nothing here waits or uses a port.
import server/store
import ./names { KeyHash, Name }

data Seat { name: Name, key: KeyHash }

pub type Market { seats: List<Seat> }
pub Market is store.Row

pub fn Market.new(founder: Name, key: KeyHash) -> Market {
  Market { seats: [Seat { name: founder, key }] }
}
