// Says what became of each written order, so that an owner can write better ones tomorrow.
part fate_rules

import ./auction { Auction, Sale }
import ./fish { Price }
import ./orders { Condition, Order }

// The last four describe the order's last chance: the moment when the last lot that was within its
// limit left the market.
pub type Fate =
  | bought(lot: Size, price: Price, tick: Size)
  | none_landed
  | never_that_low
  | sold_higher
  | held_back(Condition)
  | short_of_money(coins_left: Int)
  | lost_tie
  | bought_by_other_order(order: Size)

// A runner's account has one of these for each order.
pub data Entry { order: Order, fate: Fate }

// How a lot left the market. `sales_before` counts the sales that had been made by then.
data Exit { lot: Size, tick: Int, sales_before: Size, price: Price, sale: Sale? }

pub fn account_of(held: Auction, sales: [Sale], runner: Size) -> List<Entry> {
  proved require runner < held.runners.size and auction.is_full_record(held, sales)
  claim never panics
  claim is_true_account(held, sales, runner, result)

  // An owner finds each of their purchases under the one order that made it.
  claim every sale in sales {
    if sale.runner == runner {
      result.get(sale.order) is some(entry)
        and entry.order.fish == sale.fish
        and entry.fate == :bought(sale.lot, sale.price, sale.tick)
    }
  }

  sheet = held.runners[runner].orders
  List.filled_by(sheet.size, at => Entry {
    order: sheet[at],
    fate: fate_of(held, sales, runner, at),
  })
}

fn fate_of(held: Auction, sales: [Sale], runner: Size, order: Size) -> Fate {
  proved require runner < held.runners.size and order < held.runners[runner].orders.size
  proved require auction.is_full_record(held, sales)
  claim never panics
  claim is_true_fate(held, sales, runner, order, result)

  if sales.first_where(sale => sale.runner == runner and sale.order == order) is some(sale) {
    return :bought(sale.lot, sale.price, sale.tick)
  }

  written = held.runners[runner].orders[order]
  if not held.lots.any(lot => lot.fish == written.fish) { return :none_landed }

  var exits = List<Exit>()
  for at, lot in held.lots {
    invariant every exit in exits {
      is_true_exit(held, sales, exit) and held.lots[exit.lot].fish == written.fish
    }

    invariant every seen in 0..at {
      if held.lots[seen].fish == written.fish and held.lots[seen].floor <= written.limit {
        any exit in exits { exit.lot == seen }
      }
    }

    if lot.fish == written.fish and lot.floor <= written.limit {
      exits.push(exit_of(held, sales, at))
    }
  }

  if exits.is_empty() { return :never_that_low }

  exits.retain(exit => exit.price <= written.limit)
  last = exits.max_by(exit => (exit.tick, exit.sales_before)) else return :sold_higher
  earlier = sales[..last.sales_before]
  if auction.unmet_condition(written, earlier, runner) is some(condition) {
    return :held_back(condition)
  }

  coins_left = held.runners[runner].purse - auction.spent(earlier, runner)
  if coins_left < last.price { return :short_of_money(coins_left) }

  prove is_true_exit(held, sales, last)
  prove auction.is_eligible(held, earlier, last.tick, runner, order, last.lot)
  sale = last.sale else panic("a lot isn't withdrawn while an order is eligible for it")
  if sale.runner == runner { :bought_by_other_order(sale.order) } else { :lost_tie }
}

fn exit_of(held: Auction, sales: [Sale], lot: Size) -> Exit {
  proved require lot < held.lots.size and auction.is_full_record(held, sales)
  claim result.lot == lot and is_true_exit(held, sales, result)

  if sales.find_where(sale => sale.lot == lot) is some(at) {
    return Exit {
      lot,
      tick: sales[at].tick,
      sales_before: at,
      price: sales[at].price,
      sale: sales[at],
    }
  }

  tick = held.lots[lot].last_tick()
  sales_before = sales.count(sale => sale.tick <= tick)
  proof auction.each_tick_ends_quiet(held, sales, tick)
  Exit { lot, tick, sales_before, price: held.lots[lot].floor, sale: none }
}
