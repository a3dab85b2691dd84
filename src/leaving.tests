// Giving up a seat, and what the house does with it.
import server/saved_state
import server/scenarios { kill, start }
import ./commands { Session }
import ./helpers { gathered, key, midnight }
import ./market { Length, Market }
import ./protocol { Command }
import ./refusal { Refusal }
import ./scenes { ask, listen, reply_to, send, sit, start_game, with_server }
import ./sessions { carry_out, meanwhile, open_market, reach_deadline, resumed, takes_a_seat }
import ./state { database }

test "one player can play against the house, and the market goes when they leave" with scenarios {
  with_server(() => {
    _ = sit("ann", "open quay ann")
    expect ask("ann", "start").starts_with("no: a game needs two")
    for _ in 0..5 { expect ask("ann", "rival") == "ok, the house takes a seat" }
    expect ask("ann", "rival") == "no: every seat at that market is taken"
    _ = send("ann", "start 1")
    expect send("ann", "pass").contains("* The game is over.")

    expect send("ann", "leave") == "ok, you have given up your seat"
    expect ask("bo", "join quay bo") == "no: there's no market with that name"
  })
}

test "leaving before the start frees the seat for every connection that held it" with scenarios {
  with_server(() => {
    ann = sit("ann", "open quay ann")
    _ = sit("bo", "join quay bo")
    _ = send("phone", ann)
    _ = send("ann", "leave")
    expect listen("phone") == "* You no longer have a seat at that market.\n"
    expect ask("phone", "rival") == "no: `open`, `join` or `resume` a market first"
    expect listen("bo") == "* Seated so far: bo. The host is bo, who can `start`.\n"
  })
}

test "an owner who leaves a running game is shown as the house, to its end" with scenarios {
  with_server(() => {
    _ = start_game("start 2")
    _ = send("ann", "leave")
    for _ in 0..2 {
      expect reply_to("bo", "scores").contains("ann (house)")
      _ = send("bo", "pass")
    }

    expect ask("bo", "board") == "no: the game is over; see `scores`"
    expect reply_to("bo", "scores").contains("ann (house)")
  })
}

test "a winner who leaves the finished game keeps the win, even after a restart" with scenarios {
  with_server(() => {
    (ann, bo) = start_game("start 1")
    for fish in ["cod", "hake", "sole"] { _ = send("ann", "buy {fish} at 9") }
    _ = send("ann", "seal")
    _ = send("bo", "pass")
    scores = reply_to("bo", "scores")
    expect scores.lines()[1].starts_with("  ann  ") and scores.lines()[1].ends_with("wins")
    expect ask("ann", "leave") == "ok, you have given up your seat"
    expect reply_to("bo", "scores") == scores

    kill()
    start([])
    expect not send("bo again", bo).contains("(house)")
    expect reply_to("bo again", "scores") == scores
    expect ask("ann again", ann) == "no: that key opens no seat at that market"
    expect ask("bo again", "leave") == "ok, you have given up your seat"
    expect ask("cy", "join quay cy") == "no: there's no market with that name"
  })
}

// ## A seat that has just gone

test "an owner who has just left can't read the scores" with sessions {
  with saved_state.Store = database.open_in("data") {
    var session = resumed("quay", gathered())
    meanwhile("quay", (game, dice) => game.leave(key(0), midnight, edit dice))
    expect session.run(:scores) fails Refusal.not_seated
  }
}

type Loss = left_before_start | left_during_game | market_removed | market_replaced

fn lose_seat(loss: Loss) {
  if loss is :left_during_game {
    meanwhile("quay", (game, dice) => game.start(key(0), Length {}, midnight, edit dice))
  }

  meanwhile("quay", (game, dice) => game.leave(key(0), midnight, edit dice))
  if loss is :left_during_game { reach_deadline("quay") }

  if loss is :market_removed | :market_replaced {
    meanwhile("quay", (game, dice) => game.leave(key(1), midnight, edit dice))
  }

  if loss is :market_replaced { open_market("quay", Market("cy", key(2), midnight)) }
}

test "a connection whose seat has gone is answered as if it had never had one" (
  loss: Loss,
  commands: List<Command>,
) with sessions {
  with saved_state.Store = database.open_in("data") {
    var former = resumed("quay", gathered()), stranger = Session(0)
    lose_seat(loss)
    for command in commands.filter(each => not takes_a_seat(each)) {
      expect carry_out(edit former, command) == carry_out(edit stranger, command)
    }
  }
}
