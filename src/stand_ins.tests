import random
import server/saved_state
import ./commands { Session }
import ./helpers {
  after_dawn, ann_and_bo, key, loaded_dice, order, random_sheet, Seats, started,
  write_random_sheets,
}
import ./sessions { owner_who_is, resumed, say, Situation }
import ./state { database }
import ./views

test "a rehearsal gives away nothing about other owners' orders" {
  var game = started(2, 1)
  fish = game.lots[0].fish.name
  game.write(key(0), order("{fish} at 10"))
  alone = Stage(game, key(0)).rehearse_alone()
  expect alone[0].fate is :bought(_, 10, _)
  for _ in 0..3 { game.write(key(1), order("{fish} at 11")) }
  expect Stage(game, key(0)).rehearse_alone() == alone
}

test "a stand-in can take a lot that a plain rehearsal promises" {
  game = ann_and_bo(2)
  expect game.seats.map(seat => seat.purse) == [63, 50]
  expect views.rehearsal(game, key(0)).ends_with("for 17 points.\n")
  expect views.rehearsal_against(game, key(0), 1) == """
    If the others bid as they bought on morning 1:
      tick  lot  fish     price  buyer
         6    5  squid       12  ann
         8    2  hake        14  bo
        18    1  cod         11  bo (won a tie)
         -    3  hake         -  (unsold at 4)
         -    4  sole         -  (unsold at 7)
         -    6  crab         -  (unsold at 8)
         -    7  mussels      -  (unsold at 4)
         -    8  mussels      -  (unsold at 6)
    Your orders:
      1. buy cod at 11: lost a tie
      2. buy sole at 10 if we have cod: held back by "if we have cod"
      3. buy squid at 12: BOUGHT lot 5 for 12 at tick 6
    You would cook calamari, for 3 points.

    """
}

test "each morning has its own stand-ins, and one that hasn't been held has none" {
  game = ann_and_bo(2)
  expect views.rehearsal_against(game, key(0), 2) == """
    If the others bid as they bought on morning 2:
      tick  lot  fish     price  buyer
         5    5  squid       13  bo
        12    2  hake        10  bo
        18    1  cod         11  ann
        18    4  sole        10  ann
        28    7  mussels     10  bo
        32    6  crab        12  bo
         -    3  hake         -  (unsold at 4)
         -    8  mussels      -  (unsold at 6)
    Your orders:
      1. buy cod at 11: BOUGHT lot 1 for 11 at tick 18
      2. buy sole at 10 if we have cod: BOUGHT lot 4 for 10 at tick 18
      3. buy squid at 12: every squid lot was gone before it fell to 12
    You would cook goujons, for 14 points.

    """
  expect views.rehearsal_against(game, key(0), each(Int.min_value(), 0, 3)) fails :no_such_morning
}

// ## Against a real dawn

// Plays two mornings on drawn sheets. On the third, only the owner in this seat has written.
fn third_morning(seats: Seats, owner: Int, seed: Int) -> Market {
  var game = started(seats, seed), rng = random.new(seed), dice = loaded_dice(seed + 1)
  for _ in 0..2 {
    write_random_sheets(edit game, edit rng)
    game.keep_time(game.due, edit dice)
  }

  for order in random_sheet(edit rng) { game.write(key(owner), order) }
  game
}

// Each rival reads their purchases off the published table, and writes an order for each.
fn real_dawn(take game: Market, owner: Int, morning: Int) -> Market {
  published = views.sales(game, morning)
  for line in published.lines() {
    [_, _, fish, price, buyer, ..] = line.words().list() else continue
    seat = game.seats.find_where(each => each.name == buyer) else continue
    if seat != owner { game.write(key(seat), order("{fish} at {price}")) }
  }

  after_dawn(game)
}

test "a rehearsal gives the sales, account and dinner of a real dawn on the stand-ins' orders" (
  seats: Seats,
  seed: u32,
) {
  owner = seed % seats
  game = third_morning(seats, owner, seed)
  for at, morning in game.past {
    rehearsal = Stage(game, key(owner)).rehearse_against(morning)
    real = real_dawn(game, owner, at + 1)
    expect rehearsal.sales == real.past[2].sales
    expect rehearsal.account == real.papers(key(owner)).accounts[2]
    expect rehearsal.dinner == real.past[2].dinners[owner]
    expect rehearsal.spent == game.seats[owner].purse - real.seats[owner].purse
  }
}

test "the house sends a stand-in too, and not the orders that it has written for today" {
  var game = ann_and_bo(2), dice = loaded_dice(1)
  before = views.rehearsal_against(game, key(0), 2)
  game.leave(key(1), game.due, edit dice)
  expect views.rehearsal_against(game, key(0), 2) == before
}

// ## The commands

test "a rehearsal against rivals works when a plain one does, and is otherwise refused alike"
    with sessions {
  situation = each(Situation.all)
  with saved_state.Store = database.open_in("data") {
    var session = owner_who_is(situation)
    plain = say(edit session, "rehearse").text
    expect plain.starts_with("no:") == (situation is not :writing | :sealed)
    expect say(edit session, "forecast").text
      == if plain.starts_with("no:") { plain } else { "no: there are no sales to study yet" }
    for morning in ["1", "0", "nine", "yesterday"] {
      expect say(edit session, "rehearse against {morning}").text
        == if plain.starts_with("no:") {
          plain
        } else {
          "no: that morning's auction hasn't been held"
        }
    }
  }
}

test "a rehearsal's tie doesn't move the line, and sealing doesn't change the rehearsal"
    with sessions {
  with saved_state.Store = database.open_in("data") {
    var ann = resumed("quay", ann_and_bo(2))
    first = say(edit ann, "rehearse against 1").text
    expect first.contains("bo (won a tie)")
    expect say(edit ann, "board").text.contains("with purses: bo (50), ann (63).")
    expect say(edit ann, "rehearse against two").text.ends_with("goujons, for 14 points.\nok")
    expect say(edit ann, "seal").text == "ok, sealed"
    expect say(edit ann, "rehearse against one").text == first
  }
}

test "a forecast sums up every past morning, whatever a rival has sealed today" with sessions {
  with saved_state.Store = database.open_in("data") {
    var ann = resumed("quay", ann_and_bo(2)), bo = Session(0)
    summary = """
      against morning 1: 3 points, spending 12
      against morning 2: 14 points, spending 21
        1. buy cod at 11: bought in 1 of 2
        2. buy sole at 10 if we have cod: bought in 1 of 2
        3. buy squid at 12: bought in 1 of 2
      You would average 8.5 points.
      ok
      """
    expect say(edit ann, "forecast").text == summary

    for line in ["resume quay key-1", "buy cod at 20"] { _ = say(edit bo, line) }
    _ = bo.take_news()
    expect say(edit bo, "seal").text == "ok, sealed"
    expect say(edit ann, "forecast").text == summary
  }
}

test "a forecast follows a change of price" with sessions {
  with saved_state.Store = database.open_in("data") {
    var ann = resumed("quay", ann_and_bo(2))
    expect say(edit ann, "change one at twelve").text
      == "  1. buy cod at 12\n  2. buy sole at 10 if we have cod\n  3. buy squid at 12\nok"
    expect say(edit ann, "forecast").text == """
      against morning 1: 17 points, spending 34
      against morning 2: 14 points, spending 22
        1. buy cod at 12: bought in 2 of 2
        2. buy sole at 10 if we have cod: bought in 2 of 2
        3. buy squid at 12: bought in 1 of 2
      You would average 15.5 points.
      ok
      """
    expect say(edit ann, "change 4 at 9").text == "no: you have no order with that number"
    expect say(edit ann, "change 4 at 100").text == "no: a price is a whole number from 1 to 99"
  }
}
