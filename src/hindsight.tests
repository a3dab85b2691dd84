import random { Rng }
import server/saved_state
import server/scenarios { kill, start }
import ./auction { Lot }
import ./commands { Session }
import ./fish { Fish }
import ./helpers {
  after_dawn, auction_of, first_morning, key, lot, random_auction, runner, Seats, started,
  write_random_sheets,
}
import ./market { Length, Market }
import ./orders { Condition, Order }
import ./scenes { ask, reply_to, send, start_game, with_server }
import ./sessions { owner_who_is, reach_deadline, resumed, say, Situation }
import ./state { database }
import ./views

// What the owner in this seat is told, from the same facts that a game keeps.
fn hindsight_of(held: Auction, seat: Size, is_line_saved: Bool = true) -> Hindsight {
  outcome = held.run()
  sales = outcome.sales
  line: List<Size>? = if is_line_saved { held.line } else { none }
  morning = Morning { lots: held.lots, sales: market.publish(sales), dinners: [], line }
  purses = held.runners.map(each => each.purse)
  Hindsight(morning, seat, fates.account_of(held, sales, seat), purses, outcome.line)
}

fn first_need(held: Auction) -> Need { hindsight_of(held, 0).need_of(0) }

fn exactly(limit: Price, at: Size, tick: Size) -> Need {
  Need { enough: Purchase { limit, lot: at, tick }, is_open: false }
}

fn at_most(limit: Price, at: Size, tick: Size) -> Need {
  Need { ..exactly(limit, at, tick), is_open: true }
}

// ## A model, which holds the auction again on everyone's real orders

// `first_bid` is the first sale that the order made or lost.
data Replay { sale: Sale?, has_met_tie: Bool, first_bid: Sale? }

fn replay(take held: Auction, seat: Size, order: Size, limit: Price) -> Replay {
  held.runners[seat].orders[order].limit = limit
  sales = held.run().sales
  own = sales.first_where(sale => sale.runner == seat and sale.order == order)
  var lost = List<Sale>()
  for at, sale in sales {
    could_take = held.bid(sales[..at], sale.tick, seat, order, sale.lot) is not none
    if could_take and sale.runner != seat { lost.push(sale) }
  }

  has_met_tie = not lost.is_empty() or own?.was_tie == true
  Replay { sale: own, has_met_tie, first_bid: lost.first() else own }
}

// No lot in these tests opens above 20, so no higher limit can make a difference.
fn true_need(held: Auction, seat: Size, order: Size) -> Purchase? {
  for limit in 1..=20 {
    tried = replay(held, seat, order, limit)
    if tried.sale is some(sale) and not tried.has_met_tie {
      return Purchase { limit, lot: sale.lot, tick: sale.tick }
    }
  }

  none
}

// ## Examples

test "an order that lost or won a tie for the only lot needed one coin more" {
  same = runner(40, ["cod at 12", "sole at 12 if cod"])
  held = auction_of([lot(:cod), lot(:sole)], [same, same])
  expect hindsight_of(held, each(0, 1)).need_of(0) == exactly(13, 0, 7)
}

test "an order that bought at the floor needed just that" {
  held = auction_of([lot(:cod)], [runner(5, ["cod at 9"]), runner(40, [])])
  expect first_need(held) == exactly(5, 0, 15)
}

test "no limit gets past a tie at the opening price, or buys a fish that wasn't landed" {
  runners = [runner(40, [each("cod at 9", "crab at 9")]), runner(40, ["cod at 20"])]
  expect first_need(auction_of([lot(:cod)], runners)) == Need { enough: none, is_open: false }
}

test "an order that loses a tie has met one, even if it then buys another lot" {
  lots = [lot(:cod), auction.Lot { ..lot(:cod, pace: 2), floor: 12 }]
  held = auction_of(lots, [runner(40, ["cod at 12"]), runner(40, ["cod at 9"])])
  expect replay(held, 1, 0, 12).sale?.lot == 1
  expect hindsight_of(held, 1).need_of(0) == exactly(13, 0, 7)
}

// In each of these, the public sales are the same whatever the rival wrote, but the exact answer
// isn't.

test "an order that bought doesn't give away the next highest bid" {
  (underbid, exact) = each(("cod at 10", 11), ("cod at 14", 15), ("crab at 10", 5))
  held = auction_of([lot(:cod)], [runner(40, ["cod at 15"]), runner(40, [underbid])])
  expect true_need(held, 0, 0)?.limit == exact
  expect first_need(held) == at_most(15, 0, 5)
}

test "a tie that would have been won doesn't give away an order that never bought" {
  (secret, exact) = each(("cod at 5 unless hake", 6), ("crab at 5", 5))
  runners = [runner(40, ["cod at 1"]), runner(40, ["hake at 5", secret])]
  held = auction_of([lot(:cod), lot(:hake)], runners)
  expect true_need(held, 0, 0)?.limit == exact
  expect first_need(held) == at_most(6, 0, 14)
}

test "a rival's second purchase in a tick doesn't give away its condition" {
  (secret, exact) = each(("cod at 12 if hake", 12), ("cod at 12", 13))
  runners = [runner(40, ["cod at 1"]), runner(40, ["hake at 12", secret])]
  held = auction_of([lot(:cod), lot(:hake)], runners)
  expect true_need(held, 0, 0)?.limit == exact
  expect first_need(held) == at_most(13, 0, 7)
}

test "staying out of a lost tie doesn't give away what a rival would do with the next one" {
  (secret, exact) = each(("cod at 13 if cod", 13), ("cod at 13 if cod unless hake", 5))
  own = runner(40, ["cod at 12", "hake at 11"])
  rival = runner(40, ["cod at 12", "hake at 11", secret])
  held = Auction {
    lots: [lot(:cod), lot(:hake), lot(:cod, 3)],
    runners: [own, rival],
    line: [1, 0],
  }

  expect true_need(held, 0, 0)?.limit == exact
  expect first_need(held) == at_most(13, 0, 7)
}

// ## A rival who bought another lot in that tick, but whose orders can't have changed the answer

test "a rival who was ahead had had their turn" {
  rival = runner(40, ["hake at 5", each("cod at 5 unless hake", "cod at 5 if crab")])
  held = auction_of([lot(:cod), lot(:hake)], [rival, runner(40, ["cod at 1"])])
  expect hindsight_of(held, 1, is_line_saved: each(true, false)).need_of(0) == exactly(5, 0, 15)
}

test "it's the line at that tick that counts, whatever ties come before or after" {
  (tie, first, need) = each(
    ("sole at 9", 0, exactly(7, 0, 13)),
    ("sole at 9", 1, at_most(8, 0, 12)),
    ("sole at 6", 0, at_most(8, 0, 12)),
    ("sole at 6", 1, exactly(7, 0, 13)),
  )
  lots = [auction.Lot { ..lot(:cod), floor: 7 }, lot(:hake), lot(:sole)]
  runners = [runner(40, ["cod at 1", tie]), runner(40, ["hake at 7", tie])]
  expect first_need(Auction { lots, runners, line: [first, 1 - first] }) == need
}

test "a rival who couldn't pay for the lot couldn't have tied for it" {
  (purse, need) = each((9, exactly(10, 0, 15)), (10, at_most(11, 0, 14)))
  lots = [auction.Lot { ..lot(:cod), opening: 25, floor: 10 }, lot(:hake)]
  held = auction_of(lots, [runner(40, ["cod at 1"]), runner(purse, ["hake at 5"])])
  expect first_need(held) == need
}

test "a rival who had let the lot stand at that price wasn't bidding for it" {
  own = runner(40, ["cod at 1 if sole", "sole at 5"])
  cod = auction.Lot { ..lot(:cod, pace: 2), opening: 12 }
  held = auction_of([cod, lot(:sole), lot(:hake)], [own, runner(40, ["hake at 5"])])
  expect first_need(held) == exactly(5, 0, 15)
}

test "a rival who had let the same fish go at that price wasn't bidding for it" {
  own = runner(40, ["cod at 5", "cod at 1"])
  held = auction_of([lot(:cod), lot(:cod, 2), lot(:hake, 2)], [own, runner(40, ["hake at 5"])])
  expect hindsight_of(held, 0).need_of(1) == exactly(5, 1, 30)
}

test "a rival who went for the lot before buying anything else would have tied" {
  runners = [runner(40, ["cod at 1"]), runner(40, ["cod at 12"]), runner(40, ["hake at 12"])]
  held = Auction { lots: [lot(:cod), lot(:hake)], runners, line: [0, 2, 1] }
  expect first_need(held) == exactly(13, 0, 7)
}

// ## Against the model

fn check_need(held: Auction, seat: Size, order: Size, is_line_saved: Bool) {
  need = hindsight_of(held, seat, is_line_saved).need_of(order)
  if need.enough is some(named) {
    tried = replay(held, seat, order, named.limit)
    sale = tried.sale else panic("the limit buys nothing")
    expect (sale.lot, sale.tick) == (named.lot, named.tick) and not tried.has_met_tie
  }

  if not need.is_open { expect need.enough == true_need(held, seat, order) }

  // The answer is left open only for an order that bought or met a tie, or if a lower limit would
  // have bid in a tick in which a rival bought another lot.
  real = replay(held, seat, order, held.runners[seat].orders[order].limit)
  if need.is_open and real.first_bid is none {
    sales = held.run().sales
    limits = List.filled_by((need.enough?.limit else 21) - 1, at => at + 1)
    expect limits.filter_map(limit => replay(held, seat, order, limit).first_bid).any(bid => {
      sales.any(sale => sale.tick == bid.tick and sale.runner != seat and sale.lot != bid.lot)
    })
  }
}

fn check_every_order(held: Auction, is_line_saved: Bool) {
  for seat, each_runner in held.runners {
    for order in 0..each_runner.orders.size { check_need(held, seat, order, is_line_saved) }
  }
}

test "a limit that's named buys that lot at that tick without a tie, and a firm answer is exact" (
  seed: u32,
  is_line_saved: Bool,
) {
  var rng = random.new(seed)
  check_every_order(random_auction(edit rng), is_line_saved)
}

// Its lots fall almost in step, and a runner's later orders turn on its first, so a tick often has
// several sales.
fn crowded_auction(edit rng: Rng) -> Auction {
  lots = List.filled_by(rng.between(3, 6), _ => auction.Lot {
    fish: Fish.all[rng.below(6)],
    opening: if rng.chance(0.8) { 7 } else { 8 },
    floor: rng.between(4, 5),
    pace: if rng.chance(0.8) { 2 } else { 1 },
  })

  runners = List.filled_by(rng.between(2, 3), _ => {
    first = Order { fish: lots[rng.below(lots.size)].fish, limit: rng.between(3, 6) }
    later = List.filled_by(rng.between(1, 2), _ => Order {
      fish: lots[rng.below(lots.size)].fish,
      limit: first.limit + rng.between(-1, 1),
      conditions: [
        Condition {
          sense: if rng.chance(0.5) { :needs } else { :forbids },
          count: 1,
          fish: first.fish,
        },
      ],
    })

    Runner { purse: rng.between(8, 20), orders: [first] + later }
  })

  var held = auction_of(lots, runners)
  rng.shuffle(edit held.line)
  held
}

test "named limits and firm answers are right where many lots are sold in one tick" (
  seed: u32,
  is_line_saved: Bool,
) {
  var rng = random.new(seed)
  for _ in 0..10 { check_every_order(crowded_auction(edit rng), is_line_saved) }
}

// ## Against a real dawn

test "on any morning of a game, changing an order to the limit that's named buys as it says" (
  seats: Seats,
  seed: u32,
) {
  owner = key(seed % seats)
  var game = started(seats, seed), rng = random.new(seed)
  while game.phase is :writing {
    write_random_sheets(edit game, edit rng)
    number = rng.between(1, game.papers(owner).orders.size)
    var changed = copy game
    game = after_dawn(game)
    reply = views.needed(game, owner, number)
    limit = reply.cut_text("limit of ").1?.replace(",", "").words().first()?.to_int() else continue
    changed.change_limit(owner, number, limit)
    fate = after_dawn(changed).papers(owner).accounts[game.past.size - 1][number - 1].fate
    expect fate is :bought(at, _, tick) and reply.contains("to buy lot {at + 1} at tick {tick}.")
  }
}

// ## The `needed` command

fn six_orders_against(bos_extra: [Str]) -> Market {
  anns_sheet = [
    "cod at 12",
    "hake at 9",
    "crab at 5",
    "sole at 10 if we have cod",
    "squid at 15",
    "mussels at 3 unless we have squid",
  ]
  bos_sheet: List<Str> = ["cod at 12", "hake at 14", "hake at 10"]
  first_morning(Length { mornings: 2 }, anns_sheet, bos_sheet + bos_extra)
}

const second_need = "Order 2 needed a limit of 11, to buy lot 3 at tick 21.\nok"
const no_such_order = "no: you have no order with that number"

test "`needed` has no morning to go by until the first dawn" with sessions {
  situation = each(Situation.gathering, :writing, :sealed)
  with saved_state.Store = database.open_in("data") {
    var ann = owner_who_is(situation)
    for word in ["1", "0", "nine", "first"] {
      expect say(edit ann, "needed {word}").text == "no: that morning's auction hasn't been held"
    }
  }
}

test "`needed` names the lowest limit that buys without a tie, or says that there's none"
    with sessions {
  with saved_state.Store = database.open_in("data") {
    var ann = resumed("quay", six_orders_against([]))
    expect say(edit ann, "needed 1").text == "no: that morning's auction hasn't been held"
    reach_deadline("quay")
    for (line, reply) in [
      ("needed 1", "Order 1 needed a limit of 13, to buy lot 1 at tick 14.\nok"),
      ("needed two", "Order 2 needed a limit of 11, to buy lot 3 at tick 21.\nok"),
      ("needed 3", "Order 3 needed a limit of 8, to buy lot 6 at tick 48.\nok"),
      ("needed 4", "No limit would have been enough for order 4.\nok"),
      ("needed 6", "Order 6 needed a limit of 21, to buy lot 8 at tick 0.\nok"),
      ("needed", "no: the form is `needed NUMBER`"),
    ] {
      expect say(edit ann, line).text == reply
    }

    for word in ["7", "0", "-1", "first", "99999999999999999999"] {
      expect say(edit ann, "needed {word}").text == no_such_order
    }
  }
}

test "`needed` is about the last morning held, whatever is written since, and after a restart"
    with sessions {
  with saved_state.Store = database.open_in("data") {
    var ann = resumed("quay", after_dawn(six_orders_against([])))
    _ = say(edit ann, "buy crab at 1")
    expect say(edit ann, "seal").text == "ok, sealed"
    expect say(edit ann, "needed 2").text == second_need
  }

  with saved_state.Store = database.open_in("data") {
    var ann = Session(0), bo = Session(0)
    _ = say(edit ann, "resume quay key-0")
    expect say(edit ann, "needed 2").text == second_need

    _ = say(edit bo, "resume quay key-1")
    _ = bo.take_news()
    expect say(edit bo, "needed 1").text
      == "Order 1 needed a limit of 13, to buy lot 1 at tick 14.\nok"
    expect say(edit bo, "pass").text == "ok, your runner stays in bed"
    expect database.state().market("quay").phase is :over
    expect say(edit ann, "needed 2").text == no_such_order
  }
}

test "what an order needed is the same after a seal and a crash, until the next dawn"
    with scenarios {
  with_server(() => {
    (ann, bo) = start_game("start 2")
    _ = send("ann", "buy cod at 1\nbuy hake at 1\nseal")
    _ = send("bo", "pass")
    expect ask("ann", "needed 2") == "ok"
    answer = reply_to("ann", "needed 2")
    _ = send("ann", "buy crab at 1\nseal")

    kill()
    start([])
    _ = send("ann again", ann)
    expect reply_to("ann again", "needed two") == answer
    _ = send("bo again", bo)
    expect send("bo again", "pass").contains("* The game is over.")
    expect ask("ann again", "needed 2") == "no: you have no order with that number"
  })
}

test "`needed` goes by that morning's purse, whether or not the game is over" with sessions {
  sheet = ["squid at 18", "hake at 18", "crab at 9", "mussels at 2"]
  game = first_morning(Length { mornings: each(1, 2) }, sheet, [])
  with saved_state.Store = database.open_in("data") {
    var ann = resumed("quay", after_dawn(game))
    expect say(edit ann, "needed 3").text == "No limit would have been enough for order 3.\nok"
    expect say(edit ann, "needed 4").text
      == "Order 4 needed a limit of 4, to buy lot 7 at tick 40.\nok"
  }
}

test "`needed` doesn't tell an order that bought what a rival would have paid" with sessions {
  game = six_orders_against([each("squid at 14", "squid at 10", "squid at 1")])
  with saved_state.Store = database.open_in("data") {
    var ann = resumed("quay", after_dawn(game))
    expect say(edit ann, "needed 5").text == """
      A limit of 15 would have been enough for order 5, to buy lot 5 at tick 3.
      Whether less would have done could depend on the others' orders, which stay secret.
      ok
      """
  }
}

test "`needed` names no limit where none is sure" with sessions {
  tied = first_morning(Length {}, ["hake at 22"], ["hake at 22"])
  with saved_state.Store = database.open_in("data") {
    var ann = resumed("quay", after_dawn(tied))
    expect say(edit ann, "needed 1").text
      == "What order 1 needed could depend on the others' orders, which stay secret.\nok"
  }
}

// Returns ann's connection after a dawn at which she was ahead of bo in the line.
fn ahead_of_bo(anns_sheet: [Str], bos_sheet: [Str]) -> Session {
  lots = [
    Lot { fish: :cod, pace: 4, floor: 6, opening: 25 },
    Lot { fish: :cod, pace: 4, floor: 4, opening: 19 },
    Lot { fish: :hake, pace: 2, floor: 4, opening: 19 },
    Lot { fish: :hake, pace: 3, floor: 5, opening: 19 },
    Lot { fish: :sole, pace: 1, floor: 6, opening: 20 },
    Lot { fish: :crab, pace: 4, floor: 6, opening: 20 },
    Lot { fish: :mussels, pace: 4, floor: 4, opening: 19 },
    Lot { fish: :mussels, pace: 2, floor: 5, opening: 18 },
  ]
  var game = first_morning(Length {}, anns_sheet, bos_sheet)
  market.set_board(edit game, lots, [0, 1])
  resumed("quay", after_dawn(game))
}

test "`needed` doesn't rule out a lot that a rival may have wanted only after buying another"
    with sessions {
  bos_sheet = ["sole at 26", each("crab at 26 if we have sole", "crab at 26")]
  with saved_state.Store = database.open_in("data") {
    var ann = ahead_of_bo(["crab at 12", "mussels at 3"], bos_sheet)
    expect say(edit ann, "needed 1").text
      == "What order 1 needed could depend on the others' orders, which stay secret.\nok"
    expect say(edit ann, "needed 2").text
      == "Order 2 needed a limit of 4, to buy lot 7 at tick 60.\nok"
  }
}

test "`needed` doesn't name a limit that a rival may have tied with until buying another lot"
    with sessions {
  bos_sheet = ["cod at 5", "crab at 6 unless we have cod"]
  with saved_state.Store = database.open_in("data") {
    var ann = ahead_of_bo(["crab at 5"], bos_sheet[..each(1, 2)])
    expect say(edit ann, "needed 1").text == """
      A limit of 7 would have been enough for order 1, to buy lot 6 at tick 52.
      Whether less would have done could depend on the others' orders, which stay secret.
      ok
      """
  }
}
