// Short ways to set up an auction or a game.
import random { Rng }
import ./auction { Auction, Lot, Pace, Runner }
import ./dice { Dice }
import ./fish { Fish }
import ./market { Length, Market }
import ./names { KeyHash }
import ./orders { Condition, Order }

pub fn order(text: Str) -> Order {
  orders.parse(text.words().list()) catch _ { panic("a bad order") }
}

pub fn lot(fish: Fish, pace: Pace = 1) -> Lot { Lot { fish, opening: 20, floor: 5, pace } }

pub fn runner(purse: Size, sheet: [Str]) -> Runner {
  Runner { purse, orders: sheet.map(text => order(text)) }
}

pub fn auction_of(lots: [Lot], runners: [Runner]) -> Auction {
  Auction { lots, runners, line: List.filled_by(runners.size, at => at) }
}

// Few kinds of fish, close prices and small purses make for ties, conditions and shortages.
pub fn random_auction(edit rng: Rng) -> Auction {
  lots = List.filled_by(rng.below(9), _ => Lot {
    fish: Fish.all[rng.below(3)],
    opening: 6 + rng.below(5),
    floor: 1 + rng.below(6),
    pace: 1 + rng.below(5),
  })

  runners = List.filled_by(rng.below(7), _ => Runner {
    purse: rng.below(25),
    orders: List.filled_by(rng.below(7), _ => random_order(edit rng)),
  })

  var line: List<Size> = List.filled_by(runners.size, at => at)
  rng.shuffle(edit line)
  Auction { lots, runners, line }
}

fn random_order(edit rng: Rng) -> Order {
  conditions = List.filled_by(rng.below(3), _ => Condition {
    sense: if rng.chance(0.4) { :needs } else { :forbids },
    count: 1 + rng.below(2),
    fish: Fish.all[rng.below(3)],
  })

  Order { fish: Fish.all[rng.below(3)], limit: 3 + 2 * rng.below(5), conditions }
}

pub const midnight = Moment.epoch()

pub fn key(seat: Int) -> KeyHash { names.hash_key("key-{seat}") }

// The same seed gives the same dice.
pub fn loaded_dice(seed: Int) -> Dice {
  Dice {
    board: random.stream(seed, 0),
    specialities: random.stream(seed, 1),
    house: random.stream(seed, 2),
  }
}

// A game of three mornings, in which `key(n)` opens seat n.
pub fn started(seats: Int, seed: Int) -> Market {
  var dice = loaded_dice(seed), game = Market("ann", key(0), midnight)
  for at in 1..seats { game.join("guest-{at}", key(at)) }
  game.start(key(0), Length { mornings: 3 }, midnight, edit dice)
  game
}
