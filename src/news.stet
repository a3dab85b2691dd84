// What a seated player is told without asking. It's worked out from how far the game has moved
// since they last heard, so nothing has to be queued for a slow or absent client.
import ./market { Market, Phase }
import ./names { KeyHash, Name }
import ./views

pub data Progress { phase: Phase, mornings_held: Size, names: List<Name>, sealed: List<Bool> }

pub fn progress(game: Market) -> Progress {
  Progress {
    phase: game.phase,
    mornings_held: game.past.size,
    names: game.seats.map(seat => seat.name),
    sealed: game.seats.map(seat => seat.is_sealed),
  }
}

// Whether the game has started, or had a dawn, since then.
pub fn is_another_morning(heard: Progress?, game: Market) -> Bool {
  heard?.phase != game.phase or heard?.mornings_held != game.past.size
}

// Returns whole lines, each marked with "*". A player who has just sat down has `heard` nothing,
// and is told of the latest morning only.
pub fn since(heard: Progress?, game: Market, key: KeyHash, now: Moment) -> Text {
  current = progress(game)
  if heard == current { return "" }

  first_unheard = heard?.mornings_held else max(game.past.size - 1, 0)
  var text = views.mornings_from(game, key, first_unheard)

  match game.phase {
    :gathering => {
      host = game.seats[game.host() else panic("this player is seated")].name
      text.add("Seated so far: {views.seat_names(game)}. The host is {host}, who can `start`.\n")
    }
    :writing if is_another_morning(heard, game) => {
      if not game.past.is_empty() { text.add("{views.scores(game)}\n") }
      text.add(views.board(game, key, now))
      if game.seats.any(seat => seat.is_sealed and seat.holder() is not :house) {
        text.add(still_writing(current))
      }
    }
    :writing => text.add(still_writing(current))
    :over => text.add("The game is over.\n{views.scores(game)}")
  }

  marked(text)
}

fn marked(text: Str) -> Text {
  text.lines().map(line => if line.is_empty() { "*\n" } else { "* {line}\n" }).join("")
}

fn still_writing(current: Progress) -> Text {
  var writers = List<Text>()
  for at, name in current.names {
    if not current.sealed[at] { writers.push(name) }
  }

  "Still writing: {writers.join(", ")}.\n"
}
