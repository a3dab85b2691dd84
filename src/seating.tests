// Opening, listing, joining and resuming a market, and what only its host can do.
import server/rules
import server/saved_state
import server/scenarios { move_clock, wait, write_bytes }
import ./commands { Session }
import ./helpers { gathered, key, midnight }
import ./market { Market }
import ./protocol { Command }
import ./scenes { ask, listen, not_started, reply_to, send, sit, start_game, with_server }
import ./sessions { carry_out, open_market, resume_seat, resumed, say, takes_a_seat }
import ./state { database }

// ## Taking a seat

test "a key opens its own seat, and a wrong one closes the connection" with scenarios {
  with_server(() => {
    ann = sit("ann", "open quay ann")
    bo = sit("bo", "JOIN Quay Bo\r")
    expect send("bo", "markets") == "  market  restaurants\n  quay    ann, bo\nok"
    expect ask("phone", ann) == "ok, welcome back, ann"
    expect ask("phone", bo) == "ok, welcome back, bo"

    _ = sit("cy", "open pier cy")
    reply = write_bytes("cy", "{ann.replace("quay", "pier")}\n", 1s)
    expect reply.bytes() == "no: that key opens no seat at that market\n"
    expect reply.is_closed()
  })
}

test "one address can't open markets without end" with scenarios {
  with_server(() => {
    replies = List.filled_by(25, i => ask("ann", "open quay-{i} ann"))
    expect replies.count(reply => reply.starts_with("ok")) == 20
  })
}

fn open_31_markets() {
  for number in 1..=31 {
    open_market("m{number.zero_pad(2)}", Market("ann", key(0), midnight))
  }
}

test "an `open` that's refused counts toward the limit, which doesn't stop a `join`" with sessions {
  with saved_state.Store = database.open_in("data") {
    open_31_markets()
    var eve = Session(1)
    for _ in 0..20 {
      expect say(edit eve, "open m01 eve").text == "no: there's already a market with that name"
    }

    expect say(edit eve, "open fresh eve").text
      == "no: you've opened a lot of markets; try again later"
    expect say(edit eve, "join m01 eve").text.starts_with("ok, you have a seat")
  }
}

test "opening another market moves the connection there, and keeps the old seat" with scenarios {
  with_server(() => {
    ann = sit("ann", "open quay ann")
    _ = sit("ann", "open pier marcel")
    expect ask("ann", "rival") == "ok, the house takes a seat"
    expect reply_to("ann", "markets")
      == "  market  restaurants\n  pier    marcel, odile (house)\n  quay    ann\nok"
    expect ask("ann", ann) == "ok, welcome back, ann"
  })
}

test "a game can't be started from outside, and shows its lots once it has" with scenarios {
  with_server(() => {
    expect ask("cy", "start") == "no: `open`, `join` or `resume` a market first"
    expect not send("cy", "menus").contains("your speciality")
    _ = start_game("start 2")
    expect send("bo", "board").contains("Morning 1 of 2")
    expect send("bo", "menus").count("your speciality") == 1
    expect ask("cy", "join quay cy") == "no: that game has already started"
  })
}

test "nothing can be played before the start, and no speciality is shown" with scenarios {
  with_server(() => {
    _ = sit("ann", "open quay ann")
    expect not send("ann", "menus").contains("your speciality")
    for line in ["board", "buy cod at 9", "cancel 1", "orders", "rehearse", "seal", "pass"] {
      expect ask("ann", line) == not_started
    }
  })
}

test "a market that never starts is cleared away, and its keys don't open the next of that name"
    with scenarios {
  with_server(() => {
    ann = sit("ann", "open quay ann")
    move_clock(24h)
    wait(3s)
    expect listen("ann") == "* You no longer have a seat at that market.\n"
    _ = sit("bo", "open quay ann")
    expect ask("ann", ann) == "no: that key opens no seat at that market"
  })
}

// ## The list of markets

test "markets are listed from the first, or from a name on" with scenarios {
  with_server(() => {
    for name in ["a", "pier", "quay"] { _ = sit("ann", "open {name} ann") }
    expect reply_to("bo", "markets").lines().size == 5
    expect reply_to("bo", "markets p") == "  market  restaurants\n  pier    ann\n  quay    ann\nok"
    expect reply_to("bo", "markets r").starts_with("No market from r on is waiting")
  })
}

// The lines that follow the heading, when these markets are listed.
fn rows_for(first: Int, last: Int) -> Text {
  List.filled_by(last - first + 1, at => "  m{(first + at).zero_pad(2)}     ann\n").join("")
}

test "markets are listed 30 at a time, with what to send for more if there are any" with sessions {
  with saved_state.Store = database.open_in("data") {
    open_31_markets()
    var eve = Session(1)
    heading = "  market  restaurants\n"
    expect say(edit eve, "markets").text
      == "{heading}{rows_for(1, 30)}For more, send: markets m31\nok"
    expect say(edit eve, "markets m31").text == "{heading}{rows_for(31, 31)}ok"
    expect say(edit eve, "markets m02").text == "{heading}{rows_for(2, 31)}ok"
  }
}

test "no reply grows with the number of markets" (commands: List<Command>) with sessions {
  with saved_state.Store = database.open_in("data") {
    var session = resumed("quay", gathered())
    database.change(rules.no_caller(), (state, tx) => {
      tx.skip_proof()
      for number in 0..200 {
        var game = Market("a".repeat(16), key(0), midnight)
        for at, letter in ["b", "c", "d", "e"] { game.join(letter.repeat(16), key(at + 1)) }
        state.open("pier-{number.zero_pad(11)}", game)
      }
    })

    for command in commands { expect carry_out(edit session, command).size <= 4_096 }
  }
}

// ## The host

const not_host = "no: only the host can do that; if they've gone, `leave` and `open` another market"

test "only the host starts a game or adds a rival" with scenarios {
  with_server(() => {
    _ = sit("ann", "open quay ann")
    _ = sit("bo", "join quay bo")
    for line in ["start", "rival"] { expect ask("bo", line) == not_host }
    expect reply_to("bo", "markets").ends_with("quay    ann, bo\nok")
    expect ask("ann", "start") == "ok, the game has started"
    for line in ["start", "rival"] {
      expect ask("bo", line) == "no: that game has already started"
    }
  })
}

test "a guest whose host has gone away is told what to do, and she stays the host" with scenarios {
  with_server(() => {
    ann = sit("ann", "open quay ann")
    _ = sit("bo", "join quay bo")
    expect ask("ann", "quit") == "ok, goodbye"
    expect ask("bo", "board") == not_started
    for line in ["start", "rival"] { expect ask("bo", line) == not_host }
    _ = send("ann again", ann)
    expect ask("ann again", "start") == "ok, the game has started"
  })
}

test "when the host leaves, the earliest player takes over, and never the house" with scenarios {
  with_server(() => {
    _ = sit("ann", "open quay ann")
    expect ask("ann", "rival") == "ok, the house takes a seat"
    for name in ["bo", "cy"] { _ = sit(name, "join quay {name}") }
    _ = send("ann", "leave")
    for name in ["bo", "cy"] {
      expect listen(name).ends_with("marcel (house), bo, cy. The host is bo, who can `start`.\n")
    }

    expect ask("cy", "start") == not_host
    expect ask("bo", "start") == "ok, the game has started"
    expect reply_to("bo", "scores").count("  40  ") == 3
  })
}

type Player = Int where 0 <= it <= 3
type Deed = join | leave | rival | send(Command)

fn house_seats(game: Market) -> Int { game.seats.count(seat => seat.holder() is :house) }

test "however players come and go, just the earliest can start the game or add a rival" (
  deeds: List<(Player, Deed)>,
) with sessions {
  with saved_state.Store = database.open_in("data") {
    var sessions = List.filled_by(4, _ => Session(0)), arrivals: List<Player> = [0, 1]
    _ = sessions[0].run(:open("quay", "chef-0", none))
    _ = sessions[1].run(:join("quay", "chef-1", none))
    for (player, deed) in deeds {
      command: Command = match deed {
        :join => :join("quay", "chef-{player}", none)
        :leave => :leave
        :rival => :rival
        :send(other) => if takes_a_seat(other) { continue } else { other }
      }

      before = database.state().market("quay")
      is_done = not carry_out(edit sessions[player], command).starts_with("no:")
      after = database.state().market("quay") catch _ { return }
      is_host = arrivals[0] == player
      seats = before.seats.size
      expect house_seats(after) - house_seats(before)
        == if is_host and command is :rival and seats < 6 { 1 } else { 0 }
      expect (after.phase is :writing) == (is_host and command is :start(_) and seats >= 2)

      if after.phase is :writing { return }
      if is_done and deed is :join { arrivals.push(player) }
      if command is :leave { arrivals.retain(other => other != player) }
    }
  }
}

// The commands that a refusal names, apart from any that it says are the host's.
fn advice_in(refusal: Str) -> List<Text> {
  var names = List<Text>()
  for at, part in refusal.replace("the host can `", "`host's ").split('`').list() {
    if at % 2 == 1 and not part.starts_with("host's") { names.push(part) }
  }

  names
}

test "a guest is never told to do what only the host can, or just to wait for her" (
  commands: List<Command>,
) with sessions {
  with saved_state.Store = database.open_in("data") {
    open_market("quay", gathered())
    var guest = resume_seat("quay", 1)
    for command in commands.filter(each => not takes_a_seat(each) and each is not :leave) {
      text = carry_out(edit guest, command)
      if not text.starts_with("no:") { continue }
      advice = advice_in(text)
      expect not advice.has("start") and not advice.has("rival")
      if text.contains("only the host") { expect advice.has("leave") }
    }
  }
}
