import random
import ./helpers { midnight, started }

fn state_with(game: Market) -> State {
  var state = State {}
  state.markets.put("quay", game)
  state
}

fn rule_broken_by(before: Market, after: Market) -> Text? {
  var tx = saved_state.fake_tx("", midnight)
  saved_state.run_rules(state_with(before), state_with(after), edit tx)
  tx.broken_rule.map(rule => "{rule.text()}")
}

fn after_one_dawn(seed: Int) -> Market {
  var rng = random.new(seed), game = started(2, seed)
  game.keep_time(midnight + 10m, edit rng)
  game
}

test "a dawn can be saved, but can't be taken back or replaced" {
  expect rule_broken_by(started(2, 1), after_one_dawn(1)) is none
  expect rule_broken_by(after_one_dawn(1), started(2, 1)) == "a morning's result never changes"
  expect rule_broken_by(after_one_dawn(1), after_one_dawn(2)) == "a morning's result never changes"
}

test "a game can be saved only if its books balance" {
  var game = each(started(2, 1), after_one_dawn(1))
  expect rule_broken_by(started(2, 1), game) is none
  market.lose_a_coin(edit game, each(0, 1))
  expect rule_broken_by(started(2, 1), game) == "each purse is its allowances less its purchases"
}
