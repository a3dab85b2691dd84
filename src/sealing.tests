// Sealing, passing and the deadline.
import sim
import server/saved_state
import server/scenarios { wait }
import ./commands { Session }
import ./helpers { gathered, key, loaded_dice, midnight, order, started }
import ./market { Length, Market }
import ./names { Name }
import ./protocol { Command }
import ./scenes { ask, listen, send, sit, start_game, with_server }
import ./sessions { meanwhile, reach_deadline, reset_dice, resumed, say }
import ./state { database }

test "at the deadline a runner leaves with unsealed orders, and a late seal wastes nothing"
    with scenarios {
  with_server(() => {
    _ = start_game("start 3 1")
    _ = send("ann", "buy cod at 3")
    wait(50s)
    expect listen("ann") == ""
    wait(10s)
    expect listen("ann").contains("1. buy cod at 3: ")
    expect ask("ann", "seal").starts_with("no: you have written no orders")
  })
}

test "nobody's sheet is sealed on a morning that they haven't been told of" (
  commands: List<Command>,
  has_heard_of_start: Bool,
  has_written: Bool,
) with sessions {
  with saved_state.Store = database.open_in("data") {
    var session = resumed("quay", gathered())
    meanwhile("quay", (game, dice) => game.start(key(0), Length {}, midnight, edit dice))
    if has_heard_of_start {
      _ = session.take_news()
      reach_deadline("quay")
    }

    if has_written {
      meanwhile("quay", (game, _) => game.write(key(0), order("cod at 9")))
    }

    for command in commands {
      _ = session.run(command) catch _ { continue }
    }

    seat = database.state().market("quay").seats[0]
    expect seat.holder() is :house or not seat.is_sealed
  }
}

// ## Naming the morning

test "a seal or pass that names its morning can't waste another" with scenarios {
  with_server(() => {
    _ = sit("ann", "open quay ann")
    _ = send("ann", "rival")
    expect send("ann", "start three").contains("* Morning 1 of 3.")
    expect ask("ann", "pass 2") == "no: that isn't this morning"
    expect send("ann", "pass 1").contains("* The sales of morning 1:")
    expect ask("ann", "pass 1") == "no: that isn't this morning"
    expect ask("ann", "buy cod at 12") == "ok"
    expect ask("ann", "seal 1") == "no: that isn't this morning"
    expect send("ann", "seal two").contains("* The sales of morning 2:")
  })
}

type Number = Int where -1 <= it <= 4
type Event = write | deadline | hear_news | seal(Number) | pass(Number)

fn take_turn(edit session: Session, name: Name, event: Event, ending: Str) -> Text {
  reset_dice()
  match event {
    :write => say(edit session, "buy cod at 12").text
    :deadline => {
      reach_deadline(name)
      ""
    }
    :hear_news => session.take_news()
    :seal(_) => say(edit session, "seal{ending}").text
    :pass(_) => say(edit session, "pass{ending}").text
  }
}

// The twin at the pier sends a plain `seal` or `pass`, and nothing when the morning is wrong.
test "naming another morning changes nothing, and otherwise the number makes no difference" (
  events: List<Event>,
  has_started: Bool,
  is_rival_the_house: Bool,
) with sessions {
  sim.set_max_delay(0ms)  // The two games' deadlines are compared too.
  var game = if has_started { started(2, 1) } else { Market("ann", key(0), midnight) }
  var dice = loaded_dice(1)
  if has_started and is_rival_the_house { game.leave(key(1), midnight, edit dice) }
  with saved_state.Store = database.open_in("data") {
    var named = resumed("quay", game), twin = resumed("pier", game)
    for event in events {
      before = database.state().market("quay")
      number: Int? = if event is :seal(n) | :pass(n) { n } else { none }
      reply = take_turn(edit named, "quay", event, number.map(n => " {n}") else "")
      if before.phase is :writing and number is some(n) and n != before.past.size + 1 {
        expect reply == "no: that isn't this morning"
      } else {
        expect reply == take_turn(edit twin, "pier", event, "")
      }

      expect database.state().market("quay") == database.state().market("pier")
    }
  }
}
