// Carries out a player's commands. A change gets its reply only once it's on disk.
import error
import server/rate
import server/rules
import server/saved_state
import ./dice { Dice }
import ./kitchen { Menu }
import ./market { Market }
import ./names { KeyHash, Name }
import ./news { Progress }
import ./protocol { Command }
import ./refusal { Refusal }
import ./state { database, State }
import ./texts
import ./views

// Without this, one client could quickly use up the server's room for markets.
const openings = rate.Rate { name: "openings", n: 20, per: 1h }

// For each address, across all markets.
const wrong_passwords = rate.Rate { name: "wrong_passwords", n: 20, per: 1h, burst: 20 }

data Seating { market: Name, key: KeyHash, heard: Progress? = none }

// The key is checked again at every use, since a seat or a market can go away.
fn Seating.game(self, state: State) -> Market? {
  game = state.market(@market) catch _ { return none }
  _ = game.seat_of(@key) catch _ { return none }
  game
}

// What one connection remembers. `source` stands for the client's address.
pub type Session { source: u64, seating: Seating? = none }

pub fn Session.new(source: u64) -> Session { Session { source } }

pub fn Session.is_seated(self) -> Bool { @seating is not none }

// Returns the reply, whose last line starts with "ok".
pub fn Session.run(edit self, command: Command) -> Text {
  // Studying, rehearsing and asking what an order needed change nothing.
  claim if command is :prices | :study(_) | :rehearse(_) | :forecast | :needed(_) {
    self == old self and saved_state.Database.change never called
  }

  match command {
    :help => "{texts.help}\nok"
    :rules => "{texts.rules}\nok"
    :quit => "ok, goodbye"
    :markets(first) => {
      listed = database.state().listed_markets(first, views.markets_per_page + 1)
      "{views.markets(listed, first)}ok"
    }
    :open(name, restaurant, password) => @open(name, restaurant, password)
    :join(name, restaurant, password) => @join(name, restaurant, password)
    :resume(name, key) => @resume(name, names.hash_key(key))
    :rival => {
      @change((game, key, _, _) => game.add_rival(key))
      "ok, the house takes a seat"
    }
    :leave => {
      @change((game, key, now, dice) => game.leave(key, now, edit dice))
      @seating = none
      "ok, you have given up your seat"
    }
    :start(length) => {
      @change((game, key, now, dice) => game.start(key, length, now, edit dice))
      "ok, the game has started"
    }
    :board => "{@show((game, key) => views.board(game, key, Clock.now()))}ok"
    :menus => "{views.menus(@speciality())}ok"
    // These three read the sheet inside the change, since a dawn may clear it before that's on
    // disk.
    :buy(order) => @change((game, key, _, _) => {
      game.write(key, order)
      "{views.sheet(game, key)}ok"
    })
    :cancel(number) => @change((game, key, _, _) => {
      game.cancel(key, number)
      "{views.sheet(game, key)}ok"
    })
    :change(number, limit) => @change((game, key, _, _) => {
      game.change_limit(key, number, limit)
      "{views.sheet(game, key)}ok"
    })
    :orders => "{@show(views.sheet)}ok"
    :rehearse(none) => "{@show(views.rehearsal)}ok"
    :rehearse(some(morning)) =>
      "{@show((game, key) => views.rehearsal_against(game, key, morning))}ok"
    :forecast => "{@show(views.forecast)}ok"
    :seal(morning) => {
      @hand_in(morning, (game, key, now, dice) => game.seal(key, morning, now, edit dice))
      "ok, sealed"
    }
    :pass(morning) => {
      @hand_in(morning, (game, key, now, dice) => game.pass(key, morning, now, edit dice))
      "ok, your runner stays in bed"
    }
    :sales(morning) => "{@show((game, _) => views.sales(game, morning))}ok"
    :basket(morning) => "{@show((game, key) => views.account(game, key, morning))}ok"
    :needed(number) => "{@show((game, key) => views.needed(game, key, number))}ok"
    :prices => "{@show((game, _) => views.prices(game))}ok"
    :study(restaurant) => "{@show((game, key) => views.study_of(game, key, restaurant))}ok"
    :scores => "{@show((game, _) => views.scores(game))}ok"
  }
}

fn Session.seat(self) -> Seating { @seating else fail Refusal.not_seated }

fn Session.show(self, view: fn(Market, KeyHash) -> Text fails Refusal) -> Text {
  seat = @seat()
  view(seat.game(database.state()) else fail Refusal.not_seated, seat.key)
}

fn Session.change<T: Copy + Owned>(
  self,
  make_edit: pure fn(edit Market, KeyHash, Moment, edit Dice) -> T fails Refusal uses nothing,
) -> T {
  seat = @seat()
  database.change(rules.no_caller(), (state, tx) => {
    if seat.game(state) is none { fail Refusal.not_seated }
    var dice = Dice()
    state.edit_market(seat.market, game => make_edit(edit game, seat.key, tx.now, edit dice))
  })
}

// Sealing is final, so a line that just missed a dawn mustn't seal the morning after it.
fn Session.hand_in(
  self,
  morning: Int?,
  seal: pure fn(edit Market, KeyHash, Moment, edit Dice) fails Refusal uses nothing,
) {
  heard = @seat().heard
  @change((game, key, now, dice) => {
    game.check_morning(morning)
    if news.is_another_morning(heard, game) { fail Refusal.new_morning }
    seal(edit game, key, now, edit dice)
  })
}

// Anyone may read the menus, but only a player in a game has a speciality.
fn Session.speciality(self) -> Menu? {
  seat = try @seating
  game = try seat.game(database.state())
  if game.phase is :gathering { none } else { game.papers(seat.key).speciality }
}

// ## Taking a seat

// A seat's save failed, but may still have taken effect. Only its key can show whether it did.
pub data UnsureSeat { cause: error.Error, resume_line: Text }

fn Session.open(edit self, name: Name, restaurant: Name, password: Name?) -> Text {
  if not rate.spend(openings, "{@source}", 1) { fail Refusal.too_many_openings }
  hash = password.map(word => names.hash_password(word))
  @sit_down(name, (state, key, now) => state.open(name, Market(restaurant, key, now, hash)))
}

// The password is checked twice. `try_password` counts the guess, which has to be done outside the
// change, and `Market.join` guards the seat, inside it.
fn Session.join(edit self, name: Name, wanted: Str, password: Str?) -> Text {
  word = @try_password(name, password)
  restaurant = Name.of(wanted) else fail Refusal.bad_name
  @sit_down(name, (state, key, _) => state.edit_market(name, game => {
    game.join(restaurant, key, word) catch :needs_password | :wrong_password {
      // Only a race gets here: this market was opened between the two checks. No guess at its
      // password was counted, so the reply mustn't say that one was wrong.
      fail Refusal.no_such_market
    }
  }))
}

// Returns the word if it's right, or none if there's no password to guess at. Nothing here waits,
// so a right word never holds up a guess that another connection could use.
fn Session.try_password(self, name: Name, given: Str?) -> Text? {
  game = database.state().market(name) catch _ { return none }
  if not game.has_password() or given is none {
    game.check_password(none)  // A missing password is refused without using up a guess.
    return none
  }

  receipt = rate.try_charge(wrong_passwords, "{@source}", 1) else fail Refusal.too_many_guesses
  game.check_password(given) catch reason {
    rate.commit(take receipt)
    fail reason
  }

  rate.refund(wrong_passwords, take receipt)
  given
}

fn Session.sit_down(
  edit self,
  name: Name,
  add_seat: pure fn(edit State, KeyHash, Moment) fails Refusal uses nothing,
) -> Text {
  key = names.new_key()
  hash = names.hash_key(key)
  resume_line = "resume {name} {key}"
  database.change(
    rules.no_caller(),
    (state, tx) => add_seat(edit state, hash, tx.now),
  ) catch error.Error(cause) {
    if cause.had_no_effect() { fail cause }
    fail UnsureSeat { cause, resume_line }
  }

  @seating = Seating { market: name, key: hash }
  "ok, you have a seat. To come back to it later, send: {resume_line}"
}

fn Session.resume(edit self, name: Name, key: KeyHash) -> Text {
  current = database.state().market(name)
  seat = current.seat_of(key)
  @seating = Seating { market: name, key }
  "ok, welcome back, {current.seats[seat].name}"
}

// ## News

// Returns what has happened since the last call, as whole lines.
pub fn Session.take_news(edit self) -> Text {
  edit seat = @seating else return ""
  game = seat.game(database.state()) else {
    @seating = none
    return "* You no longer have a seat at that market.\n"
  }

  text = news.since(seat.heard, game, seat.key, Clock.now()) catch _ {
    panic("news shows only what has happened")
  }

  seat.heard = news.progress(game)
  text
}

pub fn Session.has_news(self, state: State) -> Bool {
  seat = @seating else return false
  game = seat.game(state) else return true
  seat.heard != news.progress(game)
}
