// Works out what limit an order needed on a past morning. Holding the auction again would give away
// the rivals' losing orders, so this goes only by the public sales and the owner's own account.
import ./auction { Auction, Runner, Sale }
import ./fates { Entry }
import ./fish { Price }
import ./market { Morning }

const owner: Size = 0

// A morning as one owner knows it. Theirs is the only runner in `known`. In `sales` the rivals come
// after it, and their order numbers mean nothing.
pub type Hindsight { known: Auction, sales: List<Sale> }

// `coins_left` is what the runner came home with.
pub fn Hindsight.new(
  morning: Morning,
  seat: Size,
  account: [Entry],
  coins_left: Size,
) -> Hindsight {
  sales = morning.sales.map(sale => Sale {
    tick: sale.tick,
    lot: sale.lot,
    fish: morning.lots[sale.lot].fish,
    price: sale.price,
    runner: if sale.buyer == seat { owner } else { sale.buyer + 1 },
    order: if sale.buyer == seat { order_that_bought(account, sale.lot) } else { 0 },
    was_tie: sale.was_tie,
  })

  runner = Runner {
    purse: coins_left + auction.spent(sales, owner),
    orders: account.map(entry => entry.order),
  }

  Hindsight { known: Auction { lots: morning.lots, runners: [runner], line: [owner] }, sales }
}

fn order_that_bought(account: [Entry], lot: Size) -> Size {
  account.find_where(entry => entry.fate is :bought(bought, _, _) and bought == lot)
    else panic("every purchase is in its buyer's account")
}

pub data Purchase { limit: Price, lot: Size, tick: Size }

// `enough` has the lowest limit that's sure to have bought a lot without meeting a tie. `is_open`
// says that a lower one, or any if there's none, might have too, depending on the rivals' orders.
pub data Need { enough: Purchase?, is_open: Bool }

pub fn Hindsight.need_of(self, order: Size) -> Need {
  var is_open = false
  for limit in 1..=99 {
    match @try_limit(order, limit) {
      :buys(lot, tick) => return Need { enough: Purchase { limit, lot, tick }, is_open }
      :unknown => is_open = true
      :not_enough => {}
    }
  }

  Need { enough: none, is_open }
}

// A limit that meets a tie is `not_enough`, whoever would win it.
type Verdict = buys(lot: Size, tick: Size) | not_enough | unknown

// Follows the morning's sales for as long as they'd have been the same with this limit.
fn Hindsight.try_limit(self, order: Size, limit: Price) -> Verdict {
  var tried = @known, made: Size = 0, is_line_in_doubt = false
  tried.runners[owner].orders[order].limit = limit
  for tick in 0..auction.closing_tick {
    loop {
      earlier = @sales[..made]
      rest_of_tick = @sales[made..@sales.partition_point(sale => sale.tick <= tick)]
      if is_line_in_doubt and depends_on_line(rest_of_tick) {
        return once_sales_differ(tried, order, earlier, rest_of_tick)
      }

      // The line isn't needed here. A rival who bought before one of the owner's purchases was
      // ahead of the owner, and otherwise the order gets its lot before or after them in the same
      // tick.
      next = rest_of_tick.first()
      if tried.best_lot(earlier, tick, owner, order) is some((lot, _)) {
        if next is some(sale) and (sale.runner != owner or sale.order < order) {
          if sale.runner != owner and sale.lot == lot { return :not_enough }
        } else {
          is_tie = rest_of_tick.any(sale => sale.lot == lot and not is_unopposed(sale, owner))
          return if is_tie { :not_enough } else { :buys(lot, tick) }
        }
      }

      sale = next else break
      if sale.runner == owner and sale.order == order {
        return once_sales_differ(tried, order, earlier, rest_of_tick)
      }

      // If the order stays out of a tie that it lost, the winner may keep their place.
      if tried.is_contested(earlier, tick, sale.runner, sale.lot)
          != @known.is_contested(earlier, tick, sale.runner, sale.lot) {
        is_line_in_doubt = true
      }

      made += 1
    }
  }

  :not_enough
}

fn is_unopposed(sale: Sale, runner: Size) -> Bool { sale.runner == runner and not sale.was_tie }

fn depends_on_line(sales: [Sale]) -> Bool {
  sales.any(sale => not is_unopposed(sale, sales[0].runner))
}

// From the first of `rest_of_tick` on, the rivals' secret orders decide the sales. All that's known
// is whether any lot is still within the order's reach.
fn once_sales_differ(
  tried: Auction,
  order: Size,
  earlier: [Sale],
  rest_of_tick: [Sale],
) -> Verdict {
  next = rest_of_tick[0]

  // Whoever lost this tie could buy nothing else, so they'd have gone for its lot in any case.
  is_spoken_for = next.was_tie and rest_of_tick[1..].all(sale => is_unopposed(sale, next.runner))
  for at, lot in tried.lots {
    if lot.last_tick() < next.tick or (at == next.lot and is_spoken_for) { continue }
    if tried.bid(earlier, lot.last_tick(), owner, order, at) is not none { return :unknown }
  }

  :not_enough
}
