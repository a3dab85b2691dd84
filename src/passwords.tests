// Markets with a password, and the limit on guesses.
import sim
import tasks
import server/saved_state
import server/scenarios { kill, start, write_bytes }
import ./commands { Session }
import ./names { Name }
import ./scenes { ask, reply_to, send, sit, with_server }
import ./sessions { say }
import ./state { database }
import ./talk { Reply }
import ./views

test "a market with a password is unlisted and seats only those who give it, even after a restart"
    with scenarios {
  with_server(() => {
    ann = sit("ann", "open quay ann password Brine")
    _ = sit("di", "open pier di")
    kill()
    start([])
    expect reply_to("eve", "markets") == "  market  restaurants\n  pier    di\nok"
    expect reply_to("eve", "markets quay").starts_with("No market from quay on is waiting")

    expect ask("bo", "join quay ann") == "no: that market needs a password"
    reply = write_bytes("bo", "join quay bo password salt\njoin quay bo password brine\n", 1s)
    expect reply.bytes() == "no: that isn't the password\n" and reply.is_closed()
    expect ask("bo again", "join quay bo password brine").starts_with("ok, you have a seat")
    expect ask("ann again", ann) == "ok, welcome back, ann"
    expect ask("cy", "join pier cy password salt").starts_with("ok, you have a seat")
  })
}

test "a password outlasts its host, but not its market" with scenarios {
  with_server(() => {
    expect ask("ann", "open quay ann password 4u").starts_with("no: a name has 1 to 16")
    _ = sit("ann", "open quay ann password brine")
    _ = sit("bo", "join quay bo password brine")
    _ = send("ann", "leave")
    expect ask("ann", "join quay ann") == "no: that market needs a password"

    _ = send("bo", "leave")
    _ = sit("cy", "open quay cy")
    expect ask("ann", "join quay ann").starts_with("ok, you have a seat")
  })
}

// ## Any sequence of attempts

type Stage = waiting | full | started
type Restaurant = fresh | taken | not_a_name
type Guess = nothing | right | longer | shorter | not_a_name | other(Name)

fn name_for(restaurant: Restaurant, number: Int) -> Text {
  match restaurant {
    :fresh => "guest-{number}"
    :taken => "ann"
    :not_a_name => "9"
  }
}

fn word_for(guess: Guess, password: Name) -> Text? {
  match guess {
    :nothing => none
    :right => password
    :longer => "{password}x"
    :shorter => if password.size > 1 { password.first_bytes(password.size - 1) } else { none }
    :not_a_name => "!"
    :other(word) => word
  }
}

test "a password is asked for first, and whoever gives it is answered as at an open market" (
  password: Name,
  stage: Stage,
  attempts: List<(Restaurant, Guess)>,
) with sessions {
  with saved_state.Store = database.open_in("data") {
    for opening in ["open quay ann password {password}", "open pier ann"] {
      var host = Session(0)
      expect say(edit host, opening).text.starts_with("ok")
      for _ in 0..if stage is :full { 5 } else { 1 } { _ = say(edit host, "rival") }
      if stage is :started { _ = say(edit host, "start") }
    }

    for at, (restaurant, guess) in attempts {
      var guest = Session(u64(at + 1))  // Each has its own address, so none runs out of guesses.
      name = name_for(restaurant, at)
      word = word_for(guess, password)
      ending = word.map(given => " password {given}") else ""
      reply = say(edit guest, "join quay {name}{ending}")
      if word is none {
        expect reply == Reply { text: "no: that market needs a password" }
      } else if word != password {
        expect reply == Reply { text: "no: that isn't the password", is_last: true }
      } else {
        at_pier = say(edit guest, "join pier {name} password !")
        expect reply.text.cut_text("resume").0 == at_pier.text.cut_text("resume").0
        expect not reply.is_last
      }

      seated = ["quay", "pier"].map(each => views.seat_names(database.state().market(each)))
      expect seated[0] == seated[1]
      expect not say(edit guest, "markets").text.contains("quay")
    }
  }
}

type Address = Int where 0 <= it <= 1
type Tries = Int where 1 <= it <= 25
type Pause = Int where 1 <= it <= 70
type Place = quay | dock | pier | nowhere
type Attempt = join(Address, Place, Restaurant, Guess, Tries) | wait(minutes: Pause)

// The quay and the dock have passwords. The model keeps each address's guesses in thirds, and one
// third comes back each minute.
test "each address has 20 wrong guesses, earns back 20 an hour, and without any learns nothing" (
  attempts: List<Attempt>,
) with sessions {
  sim.set_max_delay(0ms)
  with saved_state.Store = database.open_in("data") {
    var host = Session(9), thirds = [60, 60]
    for line in ["quay ann password zebra", "dock ann password zebra", "pier ann"] {
      expect say(edit host, "open {line}").text.starts_with("ok")
    }

    for attempt in [Attempt.join(0, :dock, :fresh, :longer, 19)] + attempts {
      if attempt is :wait(minutes) {
        _ = tasks.sleep(1m * minutes)
        for edit left in thirds { left = min(left + minutes, 60) }
      }

      :join(address, place, restaurant, guess, tries) = attempt else continue
      word = word_for(guess, "zebra")
      ending = word.map(given => " password {given}") else ""
      for at in 0..tries {
        var guest = Session(u64(address))
        before = database.state().market("quay")
        reply = say(edit guest, "join {place.name} {name_for(restaurant, at)}{ending}")
        is_guess = place is :quay | :dock and word is not none
        if is_guess and thirds[address] < 3 {
          expect reply
            == Reply { text: "no: too many wrong passwords; try again later", is_last: true }
          expect not guest.is_seated() and database.state().market("quay") == before
        } else if is_guess and word != "zebra" {
          expect reply == Reply { text: "no: that isn't the password", is_last: true }
          thirds[address] -= 3
        } else {
          expect not reply.is_last
        }
      }
    }
  }
}
