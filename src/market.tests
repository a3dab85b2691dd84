import ./helpers { key, loaded_dice, lot, midnight, order, started }
import ./views

// Lets another module's test choose a secret that a game would deal at random.
pub fn set_speciality(edit game: Market, seat: Size, speciality: Menu) {
  game.seats[seat].papers.speciality = speciality
}

// Lets another module's test choose the lots and the line for the coming dawn.
pub fn set_board(edit game: Market, lots: [Lot], line: [Size]) {
  game.lots = lots
  game.line = line
}

// Lets another module's test see the house's papers, which no key opens.
pub fn all_papers(game: Market) -> List<Papers> { game.seats.map(seat => seat.papers) }

// Lets another module's test spoil a game's books, which no method can do.
pub fn lose_a_coin(edit game: Market, seat: Size) { game.seats[seat].purse -= 1 }

test "a game needs two restaurants, starts once, and then takes nobody else" {
  var dice = loaded_dice(1), game = Market("ann", key(0), midnight)
  expect game.start(key(0), Length { mornings: 3 }, midnight, edit dice) fails :too_few_seats
  game.join("bo", key(1))
  game.start(key(0), Length { mornings: 3 }, midnight, edit dice)
  expect game.start(key(0), Length { mornings: 3 }, midnight, edit dice) fails :already_started
  expect game.join("cy", key(2)) fails :already_started
}

test "everyone starts with the same purse, a place in line and a speciality of their own" (
  seed: u32,
) {
  game = started(6, seed)
  expect game.seats.all(seat => seat.purse == 40)
  expect game.line.sorted() == [0, 1, 2, 3, 4, 5]
  dealt = List.filled_by(6, at => game.papers(key(at)).speciality)
  expect kitchen.specialities.all(menu => dealt.has(menu))
}

test "an owner writes and cancels only their own orders, up to eight" {
  var game = started(2, 1)
  for limit in 1..=8 { game.write(key(0), order("cod at {limit}")) }
  expect game.write(key(0), order("cod at 9")) fails :too_many_orders
  expect game.write(key(2), order("cod at 9")) fails :wrong_key
  expect game.cancel(key(1), 1) fails :no_such_order
  expect game.cancel(key(0), each(Int.min_value(), 0, 9)) fails :no_such_order
  game.cancel(key(0), 2)
  expect game.papers(key(0)).orders.map(written => written.limit) == [1, 3, 4, 5, 6, 7, 8]
  expect game.papers(key(1)).orders == []
}

test "a new limit leaves an order's number, fish and conditions, and every other order" {
  var game = started(2, 1)
  for seat in 0..2 {
    for text in ["cod at 9", "crab at 9 unless cod", "cod at 9"] {
      game.write(key(seat), order(text))
    }
  }

  sheet = game.papers(key(0)).orders
  game.change_limit(key(1), 2, 14)
  expect game.papers(key(1)).orders == [sheet[0], order("crab at 14 unless cod"), sheet[2]]
  expect game.papers(key(0)).orders == sheet
}

// ## Dawn

fn Market.seal_all(edit self) {
  var dice = loaded_dice(@past.size)
  for at in 0..@seats.size { @finish_writing(at, midnight, edit dice) }
}

test "sealed orders can't be changed, and dawn waits for the last seal" {
  var dice = loaded_dice(1), game = started(2, 1)
  game.write(key(0), order("cod at 9"))
  expect game.pass(key(0), none, midnight, edit dice) fails :has_orders
  game.seal(key(0), none, midnight, edit dice)
  expect game.write(key(0), order("cod at 9")) fails :sealed
  expect game.cancel(key(0), 1) fails :sealed
  expect game.seal(key(0), none, midnight, edit dice) fails :sealed
  expect game.past.size == 0

  expect game.seal(key(1), none, midnight, edit dice) fails :nothing_to_seal
  game.pass(key(1), none, midnight, edit dice)
  expect game.past.size == 1 and game.papers(key(0)).orders == []
  expect not game.seats.any(seat => seat.is_sealed)
}

// Returns a game after one morning, in which the second seat won a tie for the cod.
fn after_a_tie() -> Market {
  var game = started(2, 1)
  game.lots = [lot(:cod), lot(:hake), lot(:squid), lot(:crab)]
  game.line = [1, 0]
  game.seats[1].papers.speciality = :fish_pie
  for text in ["cod at 12", "squid at 7"] { game.write(key(0), order(text)) }
  for text in ["cod at 12", "hake at 9 if cod"] { game.write(key(1), order(text)) }
  game.seal_all()
  game
}

test "a morning charges the buyers, scores their menus and carries the line over" {
  var game = after_a_tie()
  expect game.past[0].dinners
    == [Dinner { menus: [:calamari], points: 3 }, Dinner { menus: [:fish_pie], points: 14 }]
  expect game.seats.map(seat => seat.purse) == [80 - 7, 80 - 21]
  expect game.papers(key(0)).accounts[0].map(entry => entry.fate) == [:lost_tie, :bought(2, 7, 13)]
  expect game.past[0].line == [1, 0]
  expect game.line == [0, 1] and game.places() == [2, 1] and game.books_balance()

  game.seats[0].purse += 1
  expect not game.books_balance()
}

test "the game ends after its last morning, and coins settle a level score" {
  var game = started(3, 1)
  game.lots = [lot(:crab)]
  game.write(key(1), order("crab at 5"))
  for _ in 0..3 { game.seal_all() }
  expect game.phase is :over and game.books_balance()
  expect game.places() == [1, 3, 1]
  expect game.write(key(0), order("cod at 9")) fails :game_over
}

test "the public sales name no order, and an owner's account names each of theirs" {
  game = after_a_tie()
  expect views.sales(game, none) == """
    The sales of morning 1:
      tick  lot  fish   price  buyer
         8    1  cod       12  guest-1 (won a tie)
        11    2  hake       9  guest-1
        13    3  squid      7  ann
         -    4  crab       -  (unsold at 5)
    That evening:
      ann served calamari, for 3 points
      guest-1 served fish pie, for 14 points

    """
  expect views.account(game, key(0), 1) == """
    Your runner's account of morning 1:
      1. buy cod at 12: lost a tie
      2. buy squid at 7: BOUGHT lot 3 for 7 at tick 13
    You served calamari, for 3 points.

    """
  expect views.scores(game).lines()[1..]
    == ["  guest-1         14     59  writing", "  ann              3     73  writing"]
  expect views.sales(game, each(Int.min_value(), 0, 2)) fails :no_such_morning
}

test "however late the deadline is noticed, it brings one dawn and a full morning after it" {
  var dice = loaded_dice(1), game = started(2, 1)
  game.keep_time(midnight + 10m - 1ms, edit dice)
  expect game.past.size == 0

  late = midnight + each(10m, 24h * 3_650)
  for _ in 0..2 { game.keep_time(late, edit dice) }
  expect game.past.size == 1 and game.due == late + 10m and not game.has_expired(late + 48h)
}

// ## The house

test "the house takes over from an owner who leaves, but keeps orders that were sealed" {
  var dice = loaded_dice(1), game = started(3, 1)
  game.write(key(1), order("cod at 3"))
  game.seal(key(1), none, midnight, edit dice)
  game.leave(key(1), midnight, edit dice)
  expect game.seats[1].papers.orders == [order("cod at 3")]
  expect game.papers(key(1)) fails :wrong_key

  game.pass(key(0), none, midnight, edit dice)
  game.leave(key(2), midnight, edit dice)
  expect game.past.size == 1 and game.seats.map(seat => seat.is_sealed) == [false, true, true]
}

test "the house is a rival worth beating, at a market of any size" {
  rivals = each(1, 3, 5)
  var points = 0
  for seed in 0..20 {
    var dice = loaded_dice(seed), game = Market("marcel", key(0), midnight)
    for _ in 0..rivals { game.add_rival(key(0)) }
    game.start(key(0), Length { mornings: 10 }, midnight, edit dice)
    for _ in 0..10 { game.pass(key(0), none, midnight, edit dice) }
    expect game.phase is :over and game.books_balance()
    for at in 1..=rivals { points += game.score(at) }
  }

  expect points / (20 * 10 * rivals) >= 10  // more than a plain two-fish menu every morning
}
