// Short ways to set up an auction or a game.
import random { Rng }
import ./auction { Auction, Lot, Pace, Runner }
import ./dice { Dice }
import ./fish { Fish }
import ./market { Length, Market }
import ./names { KeyHash }
import ./orders { Condition, Order }

pub fn order(text: Str) -> Order {
  orders.parse(text.words().list()) catch _ { panic("a bad order") }
}

pub fn lot(fish: Fish, pace: Pace = 1) -> Lot { Lot { fish, opening: 20, floor: 5, pace } }

pub fn runner(purse: Size, sheet: [Str]) -> Runner {
  Runner { purse, orders: sheet.map(text => order(text)) }
}

pub fn auction_of(lots: [Lot], runners: [Runner]) -> Auction {
  Auction { lots, runners, line: List.filled_by(runners.size, at => at) }
}

// Few kinds of fish, close prices and small purses make for ties, conditions and shortages.
pub fn random_auction(edit rng: Rng) -> Auction {
  lots = List.filled_by(rng.below(9), _ => Lot {
    fish: Fish.all[rng.below(3)],
    opening: 6 + rng.below(5),
    floor: 1 + rng.below(6),
    pace: 1 + rng.below(5),
  })

  runners = List.filled_by(rng.below(7), _ => Runner {
    purse: rng.below(25),
    orders: List.filled_by(rng.below(7), _ => random_order(edit rng)),
  })

  var line: List<Size> = List.filled_by(runners.size, at => at)
  rng.shuffle(edit line)
  Auction { lots, runners, line }
}

fn random_order(edit rng: Rng) -> Order {
  conditions = List.filled_by(rng.below(3), _ => Condition {
    sense: if rng.chance(0.4) { :needs } else { :forbids },
    count: 1 + rng.below(2),
    fish: Fish.all[rng.below(3)],
  })

  Order { fish: Fish.all[rng.below(3)], limit: 3 + 2 * rng.below(5), conditions }
}

pub fn random_conditions(edit rng: Rng) -> List<Condition> {
  List.filled_by(rng.below(3), _ => Condition {
    sense: if rng.chance(0.3) { :needs } else { :forbids },
    count: 1,
    fish: Fish.all[rng.below(6)],
  })
}

pub fn random_sheet(edit rng: Rng) -> List<Order> {
  List.filled_by(rng.between(1, 8), _ => Order {
    fish: Fish.all[rng.below(6)],
    limit: rng.between(11, 14),
    conditions: random_conditions(edit rng),
  })
}

// ## Games

pub type Seats = Int where 2 <= it <= 6

pub const midnight = Moment.epoch()

pub fn key(seat: Int) -> KeyHash { names.hash_key("key-{seat}") }

// The same seed gives the same dice.
pub fn loaded_dice(seed: Int) -> Dice {
  Dice {
    board: random.stream(seed, 0),
    specialities: random.stream(seed, 1),
    house: random.stream(seed, 2),
  }
}

// A game of three mornings, in which `key(n)` opens seat n.
pub fn started(seats: Int, seed: Int) -> Market {
  var dice = loaded_dice(seed), game = Market("ann", key(0), midnight)
  for at in 1..seats { game.join("guest-{at}", key(at)) }
  game.start(key(0), Length { mornings: 3 }, midnight, edit dice)
  game
}

pub fn write_random_sheets(edit game: Market, edit rng: Rng) {
  for seat in 0..game.seats.size {
    for order in random_sheet(edit rng) { game.write(key(seat), order) }
  }
}

// The game once this morning's deadline has come.
pub fn after_dawn(take game: Market) -> Market {
  var dice = loaded_dice(1)
  game.keep_time(game.due, edit dice)
  game
}

// ## Games between ann, in seat 0, and bo

pub fn gathered() -> Market {
  var game = Market("ann", key(0), midnight)
  game.join("bo", key(1))
  game
}

const mixed_catch: List<Lot> = [
  Lot { fish: :cod, pace: 2, floor: 5, opening: 20 },
  Lot { fish: :hake, pace: 1, floor: 6, opening: 22 },
  Lot { fish: :hake, pace: 3, floor: 4, opening: 18 },
  Lot { fish: :sole, pace: 2, floor: 7, opening: 19 },
  Lot { fish: :squid, pace: 1, floor: 5, opening: 18 },
  Lot { fish: :crab, pace: 4, floor: 8, opening: 20 },
  Lot { fish: :mussels, pace: 2, floor: 4, opening: 24 },
  Lot { fish: :mussels, pace: 3, floor: 6, opening: 21 },
]

// Lands these lots, puts bo ahead in the line, and writes both sheets.
fn set_morning(edit game: Market, lots: [Lot], anns_sheet: [Str], bos_sheet: [Str]) {
  market.set_board(edit game, lots, [1, 0])
  for text in anns_sheet { game.write(key(0), order(text)) }
  for text in bos_sheet { game.write(key(1), order(text)) }
}

// Both have written for the first morning, and bo is ahead in the line.
pub fn first_morning(
  length: Length,
  anns_sheet: [Str],
  bos_sheet: [Str],
  lots: [Lot] = mixed_catch,
) -> Market {
  var dice = loaded_dice(1), game = gathered()
  game.start(key(0), length, midnight, edit dice)
  market.set_speciality(edit game, 0, :goujons)
  market.set_speciality(edit game, 1, :bisque)
  set_morning(edit game, lots, anns_sheet, bos_sheet)
  game
}

// One game, after one or two mornings. After two, the line is bo and then ann, and she has written
// three orders.
pub fn ann_and_bo(mornings_held: Int) -> Market {
  first_catch: List<Fish> = [:cod, :cod, :hake, :hake, :sole, :squid, :squid, :crab]
  var game = after_dawn(
    first_morning(
      Length {},
      ["cod at 12", "sole at 9", "squid at 7"],
      ["cod at 11", "hake at 14"],
      first_catch.map(fish => lot(fish)),
    )
  )
  if mornings_held == 1 { return game }

  second_catch = [
    lot(:cod, 2),
    lot(:hake, 3),
    lot(:hake, 3),
    lot(:squid),
    lot(:squid, 3),
    lot(:crab),
    lot(:mussels, 2),
    lot(:mussels, 2),
  ]
  set_morning(
    edit game,
    second_catch,
    ["cod at 15", "hake at 8", "squid at 6"],
    ["hake at 10", "squid at 13", "crab at 12", "mussels at 10"],
  )

  game = after_dawn(game)
  set_morning(edit game, mixed_catch, ["cod at 11", "sole at 10 if we have cod", "squid at 12"], [])
  game
}
