import ./helpers { after_dawn, key, loaded_dice, midnight, started }

fn state_with(game: Market) -> State {
  var state = State {}
  state.markets.put("quay", game)
  state
}

fn rule_broken_by(before: Market, after: Market) -> Text? {
  var tx = saved_state.fake_tx("", midnight)
  saved_state.run_rules(state_with(before), state_with(after), edit tx)
  tx.broken_rule.map(rule => "{rule.text()}")
}

test "a dawn can be saved, but can't be taken back or replaced" {
  expect rule_broken_by(started(2, 1), after_dawn(started(2, 1))) is none
  expect rule_broken_by(after_dawn(started(2, 1)), started(2, 1))
    == "a morning's result never changes"
  expect rule_broken_by(after_dawn(started(2, 1)), after_dawn(started(2, 2)))
    == "a morning's result never changes"
}

test "a game can be saved only if its books balance" {
  var game = each(started(2, 1), after_dawn(started(2, 1)))
  expect rule_broken_by(started(2, 1), game) is none
  market.lose_a_coin(edit game, each(0, 1))
  expect rule_broken_by(started(2, 1), game) == "each purse is its allowances less its purchases"
}

test "a finished game is kept for 24 hours" {
  var dice = loaded_dice(1), state = state_with(started(2, 1))
  for morning in 1..=3 { state.keep_time("quay", midnight + 10m * morning, edit dice) }
  expiry = midnight + 30m + 24h
  state.keep_time("quay", expiry - 1ms, edit dice)
  expect state.market("quay").phase is :over and state.overdue(expiry) == ["quay"]

  for _ in 0..2 { state.keep_time("quay", expiry, edit dice) }
  expect state.market("quay") fails :no_such_market
}

test "the server holds 2,000 markets, and a deserted one makes room" {
  var dice = loaded_dice(1), state = State {}
  opened = Market("ann", key(0), midnight)
  for number in 0..2_000 { state.open("quay-{number}", opened) }
  expect state.open("pier", opened) fails :server_full

  state.edit_market("quay-7", game => game.leave(key(0), midnight, edit dice))
  expect state.open("pier", opened) succeeds
}
