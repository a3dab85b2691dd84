import random
import ./helpers { auction_of, lot, random_auction, runner }

fn fates_of(held: Auction, who: Size) -> List<Fate> {
  account_of(held, held.run().sales, who).map(entry => entry.fate)
}

test "each way for an order to end is told apart" {
  ann = runner(40, ["cod at 15", "hake at 12"])
  bo = runner(13, [
    "cod at 14",
    "hake at 12",
    "sole at 10",
    "sole at 10",
    "crab at 9",
    "crab at 4",
    "crab at 9 unless sole",
    "mussels at 9",
  ])
  held = auction_of([lot(:cod), lot(:hake), lot(:sole), lot(:crab)], [ann, bo])
  expect fates_of(held, 1) == [
    :sold_higher,
    :lost_tie,
    :bought(2, 10, 10),
    :bought_by_other_order(2),
    :short_of_money(3),
    :never_that_low,
    :held_back(Condition { sense: :forbids, count: 1, fish: :sole }),
    :none_landed,
  ]
}

test "an order that's enabled after its lot has gone was held back" {
  held =
    auction_of([lot(:cod), lot(:hake, pace: 5)], [runner(40, ["cod at 9 if hake", "hake at 9"])])
  expect fates_of(held, 0)[0] is :held_back(_)
}

test "every order has a fate, and every sale is in its buyer's account once" {
  var rng = random.new(2)
  for _ in 0..1_000 {
    held = random_auction(edit rng)
    sales = held.run().sales
    for who in 0..held.runners.size {
      own_fates = fates_of(held, who)
      own = sales.filter(sale => sale.runner == who)
      expect own_fates.count(fate => fate is :bought(_, _, _)) == own.size
      for sale in own {
        expect own_fates[sale.order] == :bought(sale.lot, sale.price, sale.tick)
      }

      if own_fates.has(:lost_tie) {
        expect sales.any(sale => sale.was_tie and sale.runner != who)
      }
    }
  }
}
