// The chance in a game.
import random { Rng }

// A generator's numbers can give its seed away, so none serves both what's shown and what's secret.
// The house has its own too, since the sales show something of its orders.
pub data Dice { board: Rng, specialities: Rng, house: Rng }

// Each change to a game gets new ones.
pub fn Dice.new() -> Dice {
  Dice { board: fresh(), specialities: fresh(), house: fresh() }
}

fn fresh() -> Rng { random.new(Random.below(Int.max_value())) }
