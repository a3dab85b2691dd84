// Says what became of each written order, so that an owner can write better ones tomorrow.
import ./auction { Auction, Sale }
import ./fish { Price }
import ./orders { Condition, Order }

// The last four describe the order's last chance: the moment when the last lot that was within its
// limit left the market.
pub type Fate =
  | bought(lot: Size, price: Price, tick: Size)
  | none_landed
  | never_that_low
  | sold_higher
  | held_back(Condition)
  | short_of_money(coins_left: Int)
  | lost_tie
  | bought_by_other_order(order: Size)

pub data Entry { order: Order, fate: Fate }

// How a lot left the market. `sales_before` counts the sales that had been made by then.
data Exit { tick: Int, sales_before: Size, price: Price, sale: Sale? }

pub fn trace_orders(held: Auction, sales: [Sale], runner: Size) -> List<Entry> {
  sheet = held.runners[runner].orders
  List.filled_by(sheet.size, at => Entry {
    order: sheet[at],
    fate: fate_of(held, sales, runner, at),
  })
}

fn fate_of(held: Auction, sales: [Sale], runner: Size, order: Size) -> Fate {
  if sales.first_where(sale => sale.runner == runner and sale.order == order) is some(sale) {
    return :bought(sale.lot, sale.price, sale.tick)
  }

  written = held.runners[runner].orders[order]
  if not held.lots.any(lot => lot.fish == written.fish) { return :none_landed }

  var exits = List<Exit>()
  for at, lot in held.lots {
    if lot.fish == written.fish and lot.floor <= written.limit {
      exits.push(exit_of(held, sales, at))
    }
  }

  if exits.is_empty() { return :never_that_low }

  exits.retain(exit => exit.price <= written.limit)
  last = exits.max_by(exit => (exit.tick, exit.sales_before)) else return :sold_higher
  earlier = sales[..last.sales_before]
  if auction.unmet_condition(written, earlier, runner) is some(condition) {
    return :held_back(condition)
  }

  coins_left = held.runners[runner].purse - auction.spent(earlier, runner)
  if coins_left < last.price { return :short_of_money(coins_left) }

  sale = last.sale else panic("a lot isn't withdrawn while an order is eligible for it")
  if sale.runner == runner { :bought_by_other_order(sale.order) } else { :lost_tie }
}

fn exit_of(held: Auction, sales: [Sale], lot: Size) -> Exit {
  if sales.find_where(sale => sale.lot == lot) is some(at) {
    return Exit { tick: sales[at].tick, sales_before: at, price: sales[at].price, sale: sales[at] }
  }

  tick = held.lots[lot].last_tick()
  sales_before = sales.count(sale => sale.tick <= tick)
  Exit { tick, sales_before, price: held.lots[lot].floor, sale: none }
}
