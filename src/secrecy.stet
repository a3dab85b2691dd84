// Proves that what an owner is shown doesn't depend on the other seats' orders, specialities or
// accounts, or on the market's password. Nothing calls this code.
import ./dice { Dice }
import ./fish { Price }
import ./market { differ_only_in_secrets, Length, Market }
import ./names { KeyHash, Name }
import ./news { Progress }
import ./orders { Order }
import ./refusal { Refusal }
import ./views

// Each view that commands.stet takes of a game. Add a case for a new one.
pub type View =
  | seat_names
  | menus
  | board(now: Moment)
  | sheet
  | rehearsal
  | rehearsal_against(morning: Int)
  | forecast
  | sales(morning: Int?)
  | account(morning: Int?)
  | needed(number: Int)
  | prices
  | study(restaurant: Text)
  | scores

type Answer = shown(Text) | refused(Refusal)

fn answer(show: fn() -> Text fails Refusal) -> Answer {
  :shown(show() catch reason { return :refused(reason) })
}

fn text_of(view: View, game: Market, key: KeyHash) -> Text {
  match view {
    :seat_names => views.seat_names(game)
    :menus => views.menus(game.papers(key).speciality)
    :board(now) => views.board(game, key, now)
    :sheet => views.sheet(game, key)
    :rehearsal => views.rehearsal(game, key)
    :rehearsal_against(morning) => views.rehearsal_against(game, key, morning)
    :forecast => views.forecast(game, key)
    :sales(morning) => views.sales(game, morning)
    :account(morning) => views.account(game, key, morning)
    :needed(number) => views.needed(game, key, number)
    :prices => views.prices(game)
    :study(restaurant) => views.study_of(game, key, restaurant)
    :scores => views.scores(game)
  }
}

pub fn no_view_tells_a_secret(a: Market, b: Market, key: KeyHash, view: View) -> Bool
    fails nothing {
  proved require differ_only_in_secrets(a, b, key)
  claim result

  if view is :rehearsal | :rehearsal_against(_) | :forecast {
    prove a.seats.map(seat => seat.name) == b.seats.map(seat => seat.name)
    prove a.seats.map(seat => seat.purse) == b.seats.map(seat => seat.purse)
  }

  answer(() => text_of(view, a, key)) == answer(() => text_of(view, b, key))
}

// `progress` decides when news is sent, and `since` what it says.
pub fn no_news_tells_a_secret(
  a: Market,
  b: Market,
  key: KeyHash,
  heard: Progress?,
  now: Moment,
) -> Bool fails nothing {
  proved require differ_only_in_secrets(a, b, key)
  claim result

  // The news is put together from these views, so they're compared first.
  first = heard?.mornings_held else max(a.past.size - 1, 0)
  has_same_mornings = answer(() => views.mornings_from(a, key, first))
    == answer(() => views.mornings_from(b, key, first))
  has_same_scores = views.scores(a) == views.scores(b)
  has_same_board = answer(() => views.board(a, key, now)) == answer(() => views.board(b, key, now))
  has_same_names = views.seat_names(a) == views.seat_names(b)
  prove a.host() == b.host()
  prove has_same_mornings and has_same_scores and has_same_board and has_same_names
  prove a.seats.any(seat => seat.is_sealed and seat.holder() is not :house)
    == b.seats.any(seat => seat.is_sealed and seat.holder() is not :house)

  news.progress(a) == news.progress(b)
    and answer(() => news.since(heard, a, key, now)) == answer(() => news.since(heard, b, key, now))
}

// ## Changes

// Each change that commands.stet makes to a game. Add a case for a new one.
pub type Move =
  | join(Name, password: Text?)
  | add_rival
  | start(Length)
  | write(Order)
  | cancel(number: Int)
  | change_limit(number: Int, limit: Price)
  | seal(morning: Int?)
  | pass(morning: Int?)
  | leave

fn refusal_of(move: Move, edit game: Market, key: KeyHash, now: Moment, loaded: Dice) -> Refusal? {
  var dice = loaded
  {
    match move {
      :join(name, password) => game.join(name, key, password)
      :add_rival => game.add_rival(key)
      :start(length) => game.start(key, length, now, edit dice)
      :write(order) => game.write(key, order)
      :cancel(number) => game.cancel(key, number)
      :change_limit(number, limit) => game.change_limit(key, number, limit)
      :seal(morning) => game.seal(key, morning, now, edit dice)
      :pass(morning) => game.pass(key, morning, now, edit dice)
      :leave => game.leave(key, now, edit dice)
    }
  } catch reason {
    return reason
  }

  none
}

pub fn no_refusal_tells_a_secret(
  edit a: Market,
  edit b: Market,
  key: KeyHash,
  move: Move,
  now: Moment,
  dice: Dice,
) -> Bool fails nothing {
  proved require differ_only_in_secrets(a, b, key)

  // A guess at the password shows whether it's right, and no more.
  proved require if move is :join(_, guess) { market.admits(a, guess) == market.admits(b, guess) }
  claim result

  prove market.is_hosted_by(a, key) == market.is_hosted_by(b, key)
  prove if move is :join(name, _) { market.has_seat_for(a, name) == market.has_seat_for(b, name) }
  prove market.open_sheet(a, key) == market.open_sheet(b, key)
  refusal_of(move, edit a, key, now, dice) == refusal_of(move, edit b, key, now, dice)
}

// So nobody else can tell that an order was written, changed or canceled.
pub proof fn a_sheet_is_a_secret(
  before: Market,
  after: Market,
  writer: KeyHash,
  sheet: [Order],
  viewer: KeyHash,
) {
  require market.is_rewritten(before, after, writer, sheet) and viewer != writer
  claim differ_only_in_secrets(before, after, viewer)
}
