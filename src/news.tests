import ./helpers { key, loaded_dice, midnight, order, started }
import ./orders { Order }

// All that the second seat can be shown.
fn seen_by_guest(game: Market) -> List<Text> {
  [
    since(none, game, key(1), midnight),
    views.board(game, key(1), midnight),
    views.sheet(game, key(1)),
    views.rehearsal(game, key(1)),
    views.scores(game),
    views.markets([("quay", game)]),
  ]
}

fn with_orders(seed: Int, sheet: [Order]) -> Market {
  var dice = loaded_dice(seed), game = started(2, seed)
  game.write(key(1), order("cod at 12"))
  game.write(key(0), order("crab at 1"))
  for written in sheet.first_items(orders.max_orders - 1) { game.write(key(0), written) }
  game.seal(key(0), none, midnight, edit dice)
  game
}

test "before dawn, what a player sees doesn't depend on another's orders" (
  seed: u32,
  sheet: List<Order>,
) {
  expect seen_by_guest(with_orders(seed, sheet)) == seen_by_guest(with_orders(seed, []))
}

test "after dawn, orders that bought nothing stay secret" (seed: u32, sheet: List<Order>) {
  hopeless = sheet.map(written => Order { ..written, limit: 3 })  // below every floor
  var games = [with_orders(seed, hopeless), with_orders(seed, [])]
  for edit game in games {
    var dice = loaded_dice(seed)
    game.seal(key(1), none, midnight, edit dice)
  }

  expect seen_by_guest(games[0]) == seen_by_guest(games[1])
}
