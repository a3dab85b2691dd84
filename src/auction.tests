import random
import ./helpers { auction_of, lot, random_auction, runner }

// Each sale as (runner, lot, price).
fn sold(auction: Auction) -> List<(Int, Int, Int)> {
  auction.run().sales.map(sale => (Int(sale.runner), Int(sale.lot), Int(sale.price)))
}

test "the higher order is met first, and pays the price at that moment" {
  runners = [runner(40, ["cod at 11"]), runner(40, ["cod at 12"])]
  expect sold(auction_of([lot(:cod)], runners)) == [(1, 0, 12)]
  expect sold(auction_of([lot(:cod)], [runner(40, ["cod at 99"])])) == [(0, 0, 20)]
}

test "a lot can sell at its floor and no lower, however slowly it falls" {
  expect sold(auction_of([lot(:cod)], [runner(40, ["cod at 4"])])) == []
  slowest = Lot { fish: :cod, opening: 99, floor: 1, pace: 5 }
  expect sold(auction_of([slowest], [runner(1, ["cod at 1"])])) == [(0, 0, 1)]
}

test "a purchase cancels an order only if it comes first" {
  ann = runner(40, ["cod at 12 unless hake", "hake at 12"])
  expect sold(auction_of([lot(:cod, pace: 2), lot(:hake)], [ann])) == [(0, 1, 12)]
  expect sold(auction_of([lot(:cod), lot(:hake, pace: 2)], [ann])) == [(0, 0, 12), (0, 1, 12)]
}

test "an order that's enabled late buys at once, at the price by then" {
  ann = runner(40, ["cod at 18 if hake", "hake at 10"])
  expect sold(auction_of([lot(:cod, pace: 2), lot(:cod), lot(:hake)], [ann]))
    == [(0, 2, 10), (0, 1, 10)]
}

test "orders that wait for each other never buy" {
  ann = runner(40, ["cod at 18 if hake", "hake at 18 if cod"])
  expect sold(auction_of([lot(:cod), lot(:hake)], [ann])) == []
}

test "a runner who is short of money waits for a price that it can pay" {
  ann = runner(22, ["cod at 15", "hake at 15", "sole at 15"])
  expect sold(auction_of([lot(:sole), lot(:hake), lot(:cod)], [ann])) == [(0, 2, 15), (0, 1, 7)]
}

test "the winner of a tie goes to the back of the line" {
  same = runner(40, ["cod at 12", "hake at 10", "sole at 8"])
  auction = auction_of([lot(:cod), lot(:hake), lot(:sole)], [same, same, runner(40, [])])
  expect sold(auction) == [(0, 0, 12), (1, 1, 10), (0, 2, 8)]
  expect auction.run().line == [2, 1, 0]
}

test "a purchase that nobody contests costs no priority" {
  auction = auction_of([lot(:cod)], [runner(40, ["cod at 12", "cod at 12"]), runner(40, [])])
  expect auction.run().line == [0, 1]
}

// ## A model, with a real clock face for each lot and a real basket for each runner

fn is_wanted(order: Order, fish: Fish, price: Int, held: [Fish]) -> Bool {
  order.fish == fish and price <= order.limit and order.conditions.all(condition => {
    (held.count(each => each == condition.fish) >= condition.count) == (condition.sense is :needs)
  })
}

fn model(auction: Auction) -> Outcome {
  var prices = auction.lots.map(each => Int(each.opening)), is_open = auction.lots.map(_ => true)
  var purses = auction.runners.map(each => Int(each.purse))
  var baskets = auction.runners.map(_ => List<Fish>()), done = Set<(Int, Int)>()
  var line = auction.line, sales = List<Sale>(), tick = 0
  while is_open.has(true) {
    var hands = List<(Int, Int, Int, Int)>()  // (place in line, order, price, lot)
    for place, who in line {
      for number, order in auction.runners[who].orders {
        for at, price in prices {
          if not is_open[at] or done.has((who, number)) or price > purses[who] { continue }
          if is_wanted(order, auction.lots[at].fish, price, baskets[who]) {
            hands.push((place, number, price, at))
          }
        }
      }
    }

    if hands.sorted().first() is some((place, order, price, at)) {
      who = line[place]
      fish = auction.lots[at].fish
      was_tie = hands.any(hand => hand.3 == at and hand.0 != place)
      sales.push(Sale { tick, lot: at, fish, price, runner: who, order, was_tie })
      is_open[at] = false
      purses[who] -= price
      baskets[who].push(fish)
      done.add((who, order))
      if was_tie { line.push(line.remove(place)) }
      continue
    }

    tick += 1
    for at, each in auction.lots {
      if tick % each.pace == 0 { prices[at] -= 1 }
      if prices[at] < each.floor { is_open[at] = false }
    }
  }

  Outcome { sales, line }
}

test "crowded auctions agree with the model" {
  var rng = random.new(1), ties = 0
  for _ in 0..1_000 {
    auction = random_auction(edit rng)
    outcome = auction.run()
    expect outcome == model(auction)
    ties += outcome.sales.count(sale => sale.was_tie)
  }

  expect ties > 200
}
