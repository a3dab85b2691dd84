// What each line of a runner's account has to mean, for `account_of` to be proved against.
part of fates

// Whether the account has each of the runner's orders in turn, and says what became of it.
pub spec fn is_true_account(held: Auction, sales: [Sale], runner: Int, account: [Entry]) -> Bool {
  sheet = held.runners.get(runner)?.orders else return false
  account.size == sheet.size and every at, entry in account {
    entry.order == sheet[at] and is_true_fate(held, sales, runner, at, entry.fate)
  }
}

pub spec fn is_true_fate(
  held: Auction,
  sales: [Sale],
  runner: Int,
  order: Int,
  fate: Fate,
) -> Bool {
  owner = held.runners.get(runner) else return false
  written = owner.orders.get(order) else return false
  has_bought = any sale in sales { sale.runner == runner and sale.order == order }
  if has_bought and fate is not :bought(_, _, _) { return false }

  match fate {
    :bought(lot, price, tick) => any sale in sales {
      sale.runner == runner
        and sale.order == order
        and sale.lot == lot
        and sale.price == price
        and sale.tick == tick
    }
    :none_landed => every lot in held.lots { lot.fish != written.fish }
    :never_that_low => every lot in held.lots {
      lot.fish != written.fish or lot.floor > written.limit
    }
    :sold_higher => every at, lot in held.lots {
      if lot.fish == written.fish and lot.floor <= written.limit {
        any sale in sales { sale.lot == at and sale.price > written.limit }
      }
    }
    :held_back(condition) => written.conditions.has(condition) and any exit: Exit {
      was_a_chance(held, sales, written, exit)
        and not auction.obeys(condition, sales[..exit.sales_before], runner)
    }
    :short_of_money(coins_left) => any exit: Exit {
      was_a_chance(held, sales, written, exit)
        and coins_left == owner.purse - auction.total_paid(sales[..exit.sales_before], runner)
        and coins_left < exit.price
    }
    :lost_tie => any at, sale in sales {
      auction.is_eligible(held, sales[..at], sale.tick, runner, order, sale.lot)
        and sale.runner != runner
        and sale.was_tie
    }
    :bought_by_other_order(other) => any at, sale in sales {
      auction.is_eligible(held, sales[..at], sale.tick, runner, order, sale.lot)
        and sale.runner == runner
        and sale.order == other
    }
  }
}

// Whether this is how a lot of the order's fish left the market, at a price within its limit.
spec fn was_a_chance(held: Auction, sales: [Sale], written: Order, exit: Exit) -> Bool {
  is_true_exit(held, sales, exit)
    and held.lots[exit.lot].fish == written.fish
    and exit.price <= written.limit
}

// Whether the lot was on offer at that moment and price, and then was sold. Or else it was never
// sold, and that was the end of its last tick, with no order eligible.
spec fn is_true_exit(held: Auction, sales: [Sale], exit: Exit) -> Bool {
  lot = held.lots.get(exit.lot) else return false
  exit.sales_before <= sales.size
    and exit.price == auction.asking_price(lot, exit.tick)
    and exit.price >= lot.floor
    and every sale in sales[..exit.sales_before] { sale.lot != exit.lot }
    and match exit.sale {
      some(sale) => exit.sales_before < sales.size
        and sales[exit.sales_before] == sale
        and sale.lot == exit.lot
        and sale.tick == exit.tick
        and sale.price == exit.price
      none => every sale in sales { sale.lot != exit.lot }
        and auction.asking_price(lot, exit.tick + 1) < lot.floor
        and exit.sales_before == sales.count(sale => sale.tick <= exit.tick)
        and auction.is_quiet(held, sales[..exit.sales_before], exit.tick)
    }
}
