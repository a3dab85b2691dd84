// The exact text of the board, an account and the scores.
import server/saved_state
import server/scenarios
import ./commands { Session }
import ./helpers { after_dawn, gathered, key, lot, order, started }
import ./scenes { reply_to, send, start_game, with_server }
import ./sessions { meanwhile, resume_seat, resumed, say }
import ./state { database }

const eight_lots: List<Lot> = [
  Lot { fish: :cod, pace: 4, floor: 4, opening: 20 },
  Lot { fish: :cod, pace: 4, floor: 8, opening: 19 },
  Lot { fish: :hake, pace: 4, floor: 6, opening: 18 },
  Lot { fish: :sole, pace: 1, floor: 5, opening: 23 },
  Lot { fish: :squid, pace: 4, floor: 7, opening: 20 },
  Lot { fish: :squid, pace: 2, floor: 7, opening: 25 },
  Lot { fish: :mussels, pace: 1, floor: 4, opening: 22 },
  Lot { fish: :mussels, pace: 3, floor: 7, opening: 26 },
]

// Returns ann's connection at the moment when she has started a game with bo, on those lots.
fn at_the_start() -> Session {
  var ann = resumed("quay", gathered())
  expect say(edit ann, "start").text == "ok, the game has started"
  meanwhile("quay", (game, _) => {
    market.set_board(edit game, eight_lots, [1, 0])
    market.set_speciality(edit game, 0, :sole_normande)
  })

  _ = ann.take_news()
  ann
}

test "`board` shows how each price will fall, the line, the purses and the time left"
    with sessions {
  with saved_state.Store = database.open_in("data") {
    var ann = at_the_start()
    expect say(edit ann, "board").text == """
      Morning 1 of 5. The boats have landed:
        lot  fish     ticks/coin  floor  opens  t10  t20  t30  t40  t50  t60
          1  cod               4      4     20   18   15   13   10    8    5
          2  cod               4      8     19   17   14   12    9    .    .
          3  hake              4      6     18   16   13   11    8    6    .
          4  sole              1      5     23   13    .    .    .    .    .
          5  squid             4      7     20   18   15   13   10    8    .
          6  squid             2      7     25   20   15   10    .    .    .
          7  mussels           1      4     22   12    .    .    .    .    .
          8  mussels           3      7     26   23   20   16   13   10    .
      The line for ties, with purses: bo (40), ann (40).
      You have 40 coins. Your speciality is sole normande (sole + mussels).
      Dawn comes when everyone has sealed, or in 10m 00s.
      ok
      """
  }
}

test "`basket` says what became of each order" with sessions {
  with saved_state.Store = database.open_in("data") {
    var ann = at_the_start(), bo = resume_seat("quay", 1)
    for order in ["sole at 20", "sole at 20", "cod at 19", "hake at 9", "crab at 9", "squid at 3"] {
      _ = say(edit ann, "buy {order}")
    }

    _ = say(edit ann, "seal")
    _ = say(edit bo, "pass")
    expect say(edit ann, "basket").text == """
      Your runner's account of morning 1:
        1. buy sole at 20: BOUGHT lot 4 for 20 at tick 3
        2. buy sole at 20: your order 1 took the lot
        3. buy cod at 19: BOUGHT lot 2 for 19 at tick 0
        4. buy hake at 9: couldn't pay, with 1 coin left
        5. buy crab at 9: no crab was landed
        6. buy squid at 3: every squid lot had a floor above 3
      You served goujons, for 9 points.
      ok
      """
  }
}

test "`scores` lists level restaurants in the order of their seats, and they all win"
    with scenarios {
  with_server(() => {
    _ = start_game("start 1")
    for name in ["bo", "ann"] { _ = send(name, "pass") }
    expect reply_to("ann", "scores") == """
        restaurant  points  coins
        ann              0     40  wins
        bo               0     40  wins
      ok
      """
  })
}

test "`scores` goes by points and then by coins, and only the first wins" {
  var game = started(4, 1)
  market.set_board(edit game, [lot(:crab), lot(:cod)], game.line)
  game.write(key(0), order("crab at 5"))
  game.write(key(2), order("cod at 9"))
  for _ in 0..3 { game = after_dawn(game) }
  expect scores(game) == """
      restaurant  points  coins
      guest-2          3    111  wins
      guest-1          0    120
      guest-3          0    120
      ann              0    115

    """
}
