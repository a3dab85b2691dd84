import random
import ./helpers { key, started }

test "a game needs two restaurants, starts once, and then takes nobody else" {
  var rng = random.new(1), game = Market("ann", key(0))
  expect game.start(3, edit rng) fails :too_few_seats
  game.join("bo", key(1))
  game.start(3, edit rng)
  expect game.start(3, edit rng) fails :already_started
  expect game.join("cy", key(2)) fails :already_started
}

test "everyone starts with the same purse, a place in line and a speciality of their own" (
  seed: u32,
) {
  game = started(6, seed)
  expect game.seats.all(seat => seat.purse == 40)
  expect game.line.sorted() == [0, 1, 2, 3, 4, 5]
  dealt = List.filled_by(6, at => game.papers(key(at)).speciality)
  expect kitchen.specialities.all(menu => dealt.has(menu))
}
