// Helpers for tests that call a session directly, with no network. Such a test can begin from any
// game, and can move it on between a connection's last news and its next command.
import server/rules
import ./commands { Session }
import ./dice { Dice }
import ./helpers { key, loaded_dice, midnight, started }
import ./market { Market }
import ./names { Name }
import ./protocol { Command }
import ./refusal { Refusal }
import ./state { database }
import ./talk { Reply }

with sessions

// From here on, the random numbers are the same as after any other call of this.
pub fn reset_dice() { Random.seed = 1 }

// ## Setting up and moving on

pub fn open_market(name: Name, game: Market) {
  database.change(rules.no_caller(), (state, tx) => {
    tx.skip_proof()
    state.open(name, game)
  })
}

// Changes the market as another connection or the deadline would.
pub fn meanwhile(
  name: Name,
  make_edit: pure fn(edit Market, edit Dice) fails Refusal uses nothing,
) {
  database.change(rules.no_caller(), (state, tx) => {
    tx.skip_proof()
    var dice = loaded_dice(1)
    state.edit_market(name, game => make_edit(edit game, edit dice))
  })
}

pub fn reach_deadline(name: Name) {
  meanwhile(name, (game, dice) => game.keep_time(game.due, edit dice))
}

// Returns a new connection to this seat, which has heard its news.
pub fn resume_seat(name: Name, seat: Int) -> Session {
  var session = Session(0)
  _ = session.run(:resume(name, "key-{seat}"))
  _ = session.take_news()
  session
}

// Opens a market for this game, and returns its first owner's connection.
pub fn resumed(name: Name, game: Market) -> Session {
  open_market(name, game)
  resume_seat(name, 0)
}

pub type Situation = unseated | gathering | writing | sealed | over

// Returns the first owner's connection. If the game is running, she has written two orders.
pub fn owner_who_is(situation: Situation) -> Session {
  if situation is :unseated { return Session(0) }
  var session = resumed(
    "quay",
    if situation is :gathering { Market("ann", key(0), midnight) } else { started(2, 1) },
  )
  for line in ["buy cod at 9", "buy hake at 9"] { _ = say(edit session, line) }
  if situation is :sealed { _ = say(edit session, "seal") }
  if situation is :over {
    for _ in 0..3 { reach_deadline("quay") }
  }

  session
}

// ## Sending

// Sends a line that isn't the connection's first.
pub fn say(edit session: Session, line: Str) -> Reply { talk.respond(edit session, line, false) }

// Sends a command that has been generated, and so has no line.
pub fn carry_out(edit session: Session, command: Command) -> Text {
  session.run(command) catch e {
    Refusal(reason) = e else panic("the disk works")
    "no: {reason.message}"
  }
}

pub fn takes_a_seat(command: Command) -> Bool {
  command is :open(_, _, _) | :join(_, _, _) | :resume(_, _)
}
