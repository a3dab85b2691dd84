// These tests compare what one seat is shown of two games that differ in their secrets. They cover
// what secrecy.stet doesn't: the commands themselves, and what a dawn makes of the secrets.
import random { Rng }
import server/saved_state
import ./commands { Session }
import ./fates { Fate }
import ./helpers {
  after_dawn, key, loaded_dice, midnight, order, random_conditions, random_sheet, started,
}
import ./kitchen { Menu }
import ./protocol { Command }
import ./sessions { carry_out, open_market, reset_dice, say, takes_a_seat }
import ./state { database }

with sessions

// ## A script of every command

// Every command that reads or changes a game, both where it works and where it's refused.
const script = """
  markets; open MARKET eve; join MARKET eve; join MARKET eve password brine; rival; start
  board; menus; orders; rehearse; scores; sales; sales 1; sales 9; basket; basket 1; basket 9
  cancel 9; cancel 1; buy cod at 12; buy hake at 99 unless cod; rehearse; pass; pass 9
  change 9 at 9; change 1 at 13; prices; study ann; study guest-1; study cy
  rehearse against 1; rehearse against 9; forecast
  needed 1; needed 2; needed 3; needed 4; needed 5; needed 6; needed 7; needed 8; needed 9
  seal 9; seal; seal 1; seal; buy cod at 9; cancel 1; scores; leave; orders; resume MARKET key-0
  """

fn transcript(name: Name, game: Market) -> Text {
  open_market(name, game)
  var session = Session(0), text = ""
  for line in "resume MARKET key-0; {script}"
      .replace("MARKET", name)
      .replace("\n", ";")
      .split(';') {
    reset_dice()
    reply = say(edit session, line)
    text.add("{reply.text} {reply.is_last}\n{session.take_news()}")
  }

  expect text.starts_with("ok, welcome back, ann")
  text
}

fn expect_alike(round: Int, a: Market, b: Market) {
  expect transcript("a-{round}", a) == transcript("b-{round}", b)
}

fn with_sheets(seed: Int, sheets: [List<Order>]) -> Market {
  var game = started(sheets.size, seed)
  for seat, sheet in sheets {
    for order in sheet { game.write(key(seat), order) }
  }

  game
}

test "before dawn, no reply depends on the rivals' orders or specialities" {
  seats = each(2..=6)
  var rng = random.new(seats)
  with saved_state.Store = database.open_in("data") {
    for round in 0..10 {
      own = random_sheet(edit rng)
      var busy = with_sheets(round, [own] + List.filled_by(seats - 1, _ => random_sheet(edit rng)))
      for rival in 1..seats {
        market.set_speciality(edit busy, rival, kitchen.specialities[rng.below(6)])
      }

      expect_alike(round, busy, with_sheets(round, [own] + List.filled(seats - 1, List<Order>())))
    }
  }
}

test "with a morning to study, no reply depends on what the rivals have written today" {
  seats = each(2..=6)
  var rng = random.new(seats)
  with saved_state.Store = database.open_in("data") {
    for round in 0..4 {
      plain = after_dawn(with_sheets(round, List.filled_by(seats, _ => random_sheet(edit rng))))
      var busy = copy plain
      for rival in 1..seats {
        for order in random_sheet(edit rng) { busy.write(key(rival), order) }
      }

      expect_alike(round, busy, plain)
    }
  }
}

// The facts that are meant to be public. Comparing whole sales would overlook a new field that
// leaks.
fn public_facts(game: Market) -> List<Text> {
  game.past[0].sales.map(sale => "{sale.tick} {sale.lot} {sale.price} {sale.buyer} {sale.was_tie}")
}

type Variation = limit | conditions | number

fn vary(edit sheet: List<Order>, at: Size, variation: Variation, edit rng: Rng) {
  match variation {
    :limit => sheet[at].limit = rng.between(9, 16)
    :conditions => sheet[at].conditions = random_conditions(edit rng)
    :number => sheet.swap(at, rng.below(sheet.size))
  }
}

test "after dawn, a rival's orders show only in the public sales" {
  variation = each(Variation.all)
  var rng = random.new(1), varied = List<Fate>()
  with saved_state.Store = database.open_in("data") {
    for round in 0..200 {
      sheets = List.filled_by(rng.between(2, 6), _ => random_sheet(edit rng))
      rival = rng.between(1, sheets.size - 1)
      at = rng.below(sheets[rival].size)
      var others = copy sheets
      vary(edit others[rival], at, variation, edit rng)
      if others == sheets { continue }

      (a, b) = (after_dawn(with_sheets(round, sheets)), after_dawn(with_sheets(round, others)))
      if public_facts(a) != public_facts(b) { continue }
      expect_alike(round, a, b)
      varied.push(a.papers(key(rival)).accounts[0][at].fate)
    }
  }

  expect varied.count(fate => fate is :bought(_, _, _)) >= 3
  expect varied.count(fate => fate is :sold_higher | :lost_tie) >= 3
  expect varied.count(fate => fate is :held_back(_)) >= 3
}

test "after dawn, a rival's speciality shows only if they served it" {
  var rng = random.new(1), compared = 0
  with saved_state.Store = database.open_in("data") {
    for round in 0..50 {
      game = with_sheets(round, List.filled_by(rng.between(2, 6), _ => random_sheet(edit rng)))
      rival = rng.between(1, game.seats.size - 1)
      secrets = rng.sample(kitchen.specialities, 2)
      games = secrets.map(secret => {
        var dealt = copy game
        market.set_speciality(edit dealt, rival, secret)
        after_dawn(dealt)
      })

      if [0, 1].any(at => games[at].past[0].dinners[rival].menus.has(secrets[at])) { continue }
      expect_alike(round, games[0], games[1])
      compared += 1
    }
  }

  expect compared >= 25
}

// ## Generated commands

fn replies_to(name: Name, game: Market, commands: [Command]) -> List<Text> {
  open_market(name, game)
  reset_dice()
  var session = Session(0)
  _ = session.run(:resume(name, "key-0"))
  var heard: List<Text> = [session.take_news()]
  for command in commands.filter(each => not takes_a_seat(each)) {
    heard.push(carry_out(edit session, command) + session.take_news())
  }

  heard
}

// The script above and the lists in secrecy.stet are kept by hand, but this draws a new command
// too.
test "no command's reply depends on a rival's orders or speciality" (
  commands: List<Command>,
  sheet: List<Order>,
  speciality: Menu,
) {
  plain = started(2, 1)
  var busy = copy plain
  market.set_speciality(edit busy, 1, speciality)
  for written in sheet.first_items(orders.max_orders) { busy.write(key(1), written) }
  with saved_state.Store = database.open_in("data") {
    expect replies_to("quay", plain, commands) == replies_to("pier", busy, commands)
  }
}

test "no command's reply depends on the market's password" (
  commands: List<Command>,
  first: Name,
  second: Name,
) {
  games = [first, second].map(word => Market("ann", key(0), midnight, names.hash_password(word)))
  with saved_state.Store = database.open_in("data") {
    expect replies_to("quay", games[0], commands) == replies_to("pier", games[1], commands)
  }
}

// ## Generated sheets, against an owner who has sealed

// All that the second seat can be shown.
fn seen_by_guest(game: Market) -> List<Text> {
  [
    news.since(none, game, key(1), midnight),
    views.board(game, key(1), midnight),
    views.sheet(game, key(1)),
    views.rehearsal(game, key(1)),
    views.scores(game),
    views.markets([("quay", game)]),
  ]
}

fn with_orders(seed: Int, sheet: [Order]) -> Market {
  var dice = loaded_dice(seed), game = started(2, seed)
  game.write(key(1), order("cod at 12"))
  game.write(key(0), order("crab at 1"))
  for written in sheet.first_items(orders.max_orders - 1) { game.write(key(0), written) }
  game.seal(key(0), none, midnight, edit dice)
  game
}

test "before dawn, what a player sees doesn't depend on another's orders" (
  seed: u32,
  sheet: List<Order>,
) {
  expect seen_by_guest(with_orders(seed, sheet)) == seen_by_guest(with_orders(seed, []))
}

test "after dawn, orders that bought nothing stay secret" (seed: u32, sheet: List<Order>) {
  hopeless = sheet.map(written => Order { ..written, limit: 3 })  // below every floor
  var games = [with_orders(seed, hopeless), with_orders(seed, [])]
  for edit game in games {
    var dice = loaded_dice(seed)
    game.seal(key(1), none, midnight, edit dice)
  }

  expect seen_by_guest(games[0]) == seen_by_guest(games[1])
}
