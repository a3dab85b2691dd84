// These tests play the same lines from the first seat of two games that differ in a rival's
// secrets, and compare all that's sent back. They cover what secrecy.stet doesn't: the commands
// themselves, and what a dawn makes of the secrets.
import random { Rng }
import server/saved_state
import ./auction { Lot }
import ./fates { Fate }
import ./helpers { after_dawn, first_morning, key, random_conditions, random_sheet, started }
import ./kitchen
import ./market { Length, Market }
import ./names { Name }
import ./orders { Order }
import ./protocol { Command }
import ./sessions { open_market, owner_who_is, reach_deadline, reset_dice, resumed, say, Situation }

with sessions

// Every command that reads or changes a game, both where it works and where it's refused.
const script = """
  markets; open MARKET eve; join MARKET eve; join MARKET eve password brine; rival; start
  board; menus; orders; rehearse; scores; sales; sales 1; sales 9; basket; basket 1; basket 9
  cancel 9; cancel 1; buy cod at 12; buy hake at 99 unless cod; rehearse; pass; pass 9
  change 9 at 9; change 1 at 13; prices; study ann; study guest-1; study cy
  rehearse against 1; rehearse against 9; forecast
  needed 1; needed 2; needed 3; needed 4; needed 5; needed 6; needed 7; needed 8; needed 9
  seal 9; seal; seal 1; seal; buy cod at 9; cancel 1; scores; leave; orders; resume MARKET key-0
  """

fn transcript(name: Name, game: Market) -> Text {
  open_market(name, game)
  var session = Session(0), text = ""
  for line in "resume MARKET key-0; {script}"
      .replace("MARKET", name)
      .replace("\n", ";")
      .split(';') {
    reset_dice()
    reply = respond(edit session, line, false)
    text.add("{reply.text} {reply.is_last}\n{session.take_news()}")
  }

  expect text.starts_with("ok, welcome back, ann")
  text
}

fn expect_alike(round: Int, a: Market, b: Market) {
  expect transcript("a-{round}", a) == transcript("b-{round}", b)
}

fn with_sheets(seed: Int, sheets: [List<Order>]) -> Market {
  var game = started(sheets.size, seed)
  for seat, sheet in sheets {
    for order in sheet { game.write(key(seat), order) }
  }

  game
}

test "before dawn, no reply depends on the rivals' orders or specialities" {
  seats = each(2..=6)
  var rng = random.new(seats)
  with saved_state.Store = database.open_in("data") {
    for round in 0..10 {
      own = random_sheet(edit rng)
      var busy = with_sheets(round, [own] + List.filled_by(seats - 1, _ => random_sheet(edit rng)))
      for rival in 1..seats {
        market.set_speciality(edit busy, rival, kitchen.specialities[rng.below(6)])
      }

      expect_alike(round, busy, with_sheets(round, [own] + List.filled(seats - 1, List<Order>())))
    }
  }
}

test "with a morning to study, no reply depends on what the rivals have written today" {
  seats = each(2..=6)
  var rng = random.new(seats)
  with saved_state.Store = database.open_in("data") {
    for round in 0..4 {
      plain = after_dawn(with_sheets(round, List.filled_by(seats, _ => random_sheet(edit rng))))
      var busy = copy plain
      for rival in 1..seats {
        for order in random_sheet(edit rng) { busy.write(key(rival), order) }
      }

      expect_alike(round, busy, plain)
    }
  }
}

// The facts that are meant to be public. Comparing whole sales would overlook a new field that
// leaks.
fn public_facts(game: Market) -> List<Text> {
  game.past[0].sales.map(sale => "{sale.tick} {sale.lot} {sale.price} {sale.buyer} {sale.was_tie}")
}

type Variation = limit | conditions | number

fn vary(edit sheet: List<Order>, at: Size, variation: Variation, edit rng: Rng) {
  match variation {
    :limit => sheet[at].limit = rng.between(9, 16)
    :conditions => sheet[at].conditions = random_conditions(edit rng)
    :number => sheet.swap(at, rng.below(sheet.size))
  }
}

test "after dawn, a rival's orders show only in the public sales" {
  variation = each(Variation.all)
  var rng = random.new(1), varied = List<Fate>()
  with saved_state.Store = database.open_in("data") {
    for round in 0..200 {
      sheets = List.filled_by(rng.between(2, 6), _ => random_sheet(edit rng))
      rival = rng.between(1, sheets.size - 1)
      at = rng.below(sheets[rival].size)
      var others = copy sheets
      vary(edit others[rival], at, variation, edit rng)
      if others == sheets { continue }

      (a, b) = (after_dawn(with_sheets(round, sheets)), after_dawn(with_sheets(round, others)))
      if public_facts(a) != public_facts(b) { continue }
      expect_alike(round, a, b)
      varied.push(a.papers(key(rival)).traces[0][at].fate)
    }
  }

  expect varied.count(fate => fate is :bought(_, _, _)) >= 3
  expect varied.count(fate => fate is :sold_higher | :lost_tie) >= 3
  expect varied.count(fate => fate is :held_back(_)) >= 3
}

test "after dawn, a rival's speciality shows only if they served it" {
  var rng = random.new(1), compared = 0
  with saved_state.Store = database.open_in("data") {
    for round in 0..50 {
      game = with_sheets(round, List.filled_by(rng.between(2, 6), _ => random_sheet(edit rng)))
      rival = rng.between(1, game.seats.size - 1)
      secrets = rng.sample(kitchen.specialities, 2)
      games = secrets.map(secret => {
        var dealt = copy game
        market.set_speciality(edit dealt, rival, secret)
        after_dawn(dealt)
      })

      if [0, 1].any(at => games[at].past[0].dinners[rival].menus.has(secrets[at])) { continue }
      expect_alike(round, games[0], games[1])
      compared += 1
    }
  }

  expect compared >= 25
}

// ## What an order needed

fn six_orders_against(bos_extra: [Str]) -> Market {
  anns_sheet = [
    "cod at 12",
    "hake at 9",
    "crab at 5",
    "sole at 10 if we have cod",
    "squid at 15",
    "mussels at 3 unless we have squid",
  ]
  bos_sheet: List<Str> = ["cod at 12", "hake at 14", "hake at 10"]
  first_morning(Length { mornings: 2 }, anns_sheet, bos_sheet + bos_extra)
}

const second_need = "Order 2 needed a limit of 11, to buy lot 3 at tick 21.\nok"
const no_such_order = "no: you have no order with that number"

test "`needed` has no morning to go by until the first dawn" {
  situation = each(Situation.gathering, :writing, :sealed)
  with saved_state.Store = database.open_in("data") {
    var ann = owner_who_is(situation)
    for word in ["1", "0", "nine", "first"] {
      expect say(edit ann, "needed {word}").text == "no: that morning's auction hasn't been held"
    }
  }
}

test "`needed` names the lowest limit that buys without a tie, or says that there's none" {
  with saved_state.Store = database.open_in("data") {
    var ann = resumed("quay", six_orders_against([]))
    expect say(edit ann, "needed 1").text == "no: that morning's auction hasn't been held"
    reach_deadline("quay")
    for (line, reply) in [
      ("needed 1", "Order 1 needed a limit of 13, to buy lot 1 at tick 14.\nok"),
      ("needed two", "Order 2 needed a limit of 11, to buy lot 3 at tick 21.\nok"),
      ("needed 3", "Order 3 needed a limit of 8, to buy lot 6 at tick 48.\nok"),
      ("needed 4", "No limit would have been enough for order 4.\nok"),
      ("needed 6", "Order 6 needed a limit of 21, to buy lot 8 at tick 0.\nok"),
      ("needed", "no: the form is `needed NUMBER`"),
    ] {
      expect say(edit ann, line).text == reply
    }

    for word in ["7", "0", "-1", "first", "99999999999999999999"] {
      expect say(edit ann, "needed {word}").text == no_such_order
    }
  }
}

test "`needed` is about the last morning held, whatever is written since, and after a restart" {
  with saved_state.Store = database.open_in("data") {
    var ann = resumed("quay", after_dawn(six_orders_against([])))
    _ = say(edit ann, "buy crab at 1")
    expect say(edit ann, "seal").text == "ok, sealed"
    expect say(edit ann, "needed 2").text == second_need
  }

  with saved_state.Store = database.open_in("data") {
    var ann = Session(0), bo = Session(0)
    _ = say(edit ann, "resume quay key-0")
    expect say(edit ann, "needed 2").text == second_need

    _ = say(edit bo, "resume quay key-1")
    _ = bo.take_news()
    expect say(edit bo, "needed 1").text
      == "Order 1 needed a limit of 13, to buy lot 1 at tick 14.\nok"
    expect say(edit bo, "pass").text == "ok, your runner stays in bed"
    expect database.state().market("quay").phase is :over
    expect say(edit ann, "needed 2").text == no_such_order
  }
}

test "`needed` goes by that morning's purse, whether or not the game is over" {
  sheet = ["squid at 18", "hake at 18", "crab at 9", "mussels at 2"]
  game = first_morning(Length { mornings: each(1, 2) }, sheet, [])
  with saved_state.Store = database.open_in("data") {
    var ann = resumed("quay", after_dawn(game))
    expect say(edit ann, "needed 3").text == "No limit would have been enough for order 3.\nok"
    expect say(edit ann, "needed 4").text
      == "Order 4 needed a limit of 4, to buy lot 7 at tick 40.\nok"
  }
}

test "`needed` doesn't tell an order that bought what a rival would have paid" {
  game = six_orders_against([each("squid at 14", "squid at 10", "squid at 1")])
  with saved_state.Store = database.open_in("data") {
    var ann = resumed("quay", after_dawn(game))
    expect say(edit ann, "needed 5").text == """
      A limit of 15 would have been enough for order 5, to buy lot 5 at tick 3.
      Whether less would have done could depend on the others' orders, which stay secret.
      ok
      """
  }
}

test "`needed` names no limit where none is sure" {
  tied = first_morning(Length {}, ["hake at 22"], ["hake at 22"])
  with saved_state.Store = database.open_in("data") {
    var ann = resumed("quay", after_dawn(tied))
    expect say(edit ann, "needed 1").text
      == "What order 1 needed could depend on the others' orders, which stay secret.\nok"
  }
}

// Returns ann's connection after a dawn at which she was ahead of bo in the line.
fn ahead_of_bo(anns_sheet: [Str], bos_sheet: [Str]) -> Session {
  lots = [
    Lot { fish: :cod, pace: 4, floor: 6, opening: 25 },
    Lot { fish: :cod, pace: 4, floor: 4, opening: 19 },
    Lot { fish: :hake, pace: 2, floor: 4, opening: 19 },
    Lot { fish: :hake, pace: 3, floor: 5, opening: 19 },
    Lot { fish: :sole, pace: 1, floor: 6, opening: 20 },
    Lot { fish: :crab, pace: 4, floor: 6, opening: 20 },
    Lot { fish: :mussels, pace: 4, floor: 4, opening: 19 },
    Lot { fish: :mussels, pace: 2, floor: 5, opening: 18 },
  ]
  var game = first_morning(Length {}, anns_sheet, bos_sheet)
  market.set_board(edit game, lots, [0, 1])
  resumed("quay", after_dawn(game))
}

test "`needed` doesn't rule out a lot that a rival may have wanted only after buying another" {
  bos_sheet = ["sole at 26", each("crab at 26 if we have sole", "crab at 26")]
  with saved_state.Store = database.open_in("data") {
    var ann = ahead_of_bo(["crab at 12", "mussels at 3"], bos_sheet)
    expect say(edit ann, "needed 1").text
      == "What order 1 needed could depend on the others' orders, which stay secret.\nok"
    expect say(edit ann, "needed 2").text
      == "Order 2 needed a limit of 4, to buy lot 7 at tick 60.\nok"
  }
}

test "`needed` doesn't name a limit that a rival may have tied with until buying another lot" {
  bos_sheet = ["cod at 5", "crab at 6 unless we have cod"]
  with saved_state.Store = database.open_in("data") {
    var ann = ahead_of_bo(["crab at 5"], bos_sheet[..each(1, 2)])
    expect say(edit ann, "needed 1").text == """
      A limit of 7 would have been enough for order 1, to buy lot 6 at tick 52.
      Whether less would have done could depend on the others' orders, which stay secret.
      ok
      """
  }
}

// ## Missing and extra words

type Word = quay | two | password | cod | at

// The name comes from a generated command, so a new one is covered too.
test "a line that starts with a command's name is answered, or shown the form that `help` gives" (
  command: Command,
  words: List<Word>,
) {
  name = "{command}".cut('(').0
  with saved_state.Store = database.open_in("data") {
    var session = Session(0)
    for count in 0..=words.size {
      line = "{name} {words[..count].map(word => word.name).join(" ")}"
      reply = respond(edit session, line, true)
      expect not reply.text.contains("isn't a command")
      expect reply.is_last == (line == "quit " or reply.text.contains("that key opens no seat"))
    }

    too_long = respond(edit session, "{name} a b c d e", true)
    form = too_long.text.cut_text("the form is `").1?.trim_suffix("`") else ""
    expect too_long.text.starts_with("no: ") and not too_long.is_last
    expect form.cut(' ').0 == name and texts.help.contains(form)
  }
}
