// Works out what limit an order needed on a past morning. Holding the auction again would give away
// the rivals' losing orders, so this goes only by what's public and the owner's own account.
import ./auction { Auction, Runner, Sale }
import ./fates { Entry }
import ./fish { Price }
import ./market { Morning }

const owner: Size = 0

// A morning as one owner knows it. Theirs is the only runner in `known`. In `sales` the rivals come
// after it, and their order numbers mean nothing.
pub type Hindsight { known: Auction, sales: List<Sale>, rivals: List<Rival> }

// Another runner as the auction opened. `is_ahead` is false if its place in the line isn't known.
data Rival { runner: Size, purse: Int, is_ahead: Bool }

// `coins_left` is what each seat's runner came home with, and `line_left` is the line by then.
pub fn Hindsight.new(
  morning: Morning,
  seat: Size,
  account: [Entry],
  coins_left: [Int],
  line_left: [Size],
) -> Hindsight {
  sales = morning.sales.map(sale => Sale {
    tick: sale.tick,
    lot: sale.lot,
    fish: morning.lots[sale.lot].fish,
    price: sale.price,
    runner: if sale.buyer == seat { owner } else { sale.buyer + 1 },
    order: if sale.buyer == seat { order_that_bought(account, sale.lot) } else { 0 },
    was_tie: sale.was_tie,
  })

  runner = Runner {
    purse: coins_left[seat] + auction.spent(sales, owner),
    orders: account.map(entry => entry.order),
  }

  ahead = seats_ahead(morning, seat, line_left)
  rivals = line_left.filter(other => other != seat).map(other => Rival {
    runner: other + 1,
    purse: coins_left[other] + auction.spent(sales, other + 1),
    is_ahead: ahead.has(other),
  })

  known = Auction { lots: morning.lots, runners: [runner], line: [owner] }
  Hindsight { known, sales, rivals }
}

// If the morning's line wasn't saved, whoever ended up ahead of a runner that never went to the
// back was ahead all along.
fn seats_ahead(morning: Morning, seat: Size, line_left: [Size]) -> List<Size> {
  has_gone_back = morning.sales.any(sale => sale.buyer == seat and sale.was_tie)
  line: List<Size> = morning.line else if has_gone_back { return [] } else { line_left }
  line[..line.find(seat) else panic("every seat is in the line")]
}

fn order_that_bought(account: [Entry], lot: Size) -> Size {
  account.find_where(entry => entry.fate is :bought(bought, _, _) and bought == lot)
    else panic("every purchase is in its buyer's account")
}

pub data Purchase { limit: Price, lot: Size, tick: Size }

// `enough` has the lowest limit that's sure to have bought a lot without meeting a tie. `is_open`
// says that a lower one, or any if there's none, might have too, depending on the rivals' orders.
pub data Need { enough: Purchase?, is_open: Bool }

pub fn Hindsight.need_of(self, order: Size) -> Need {
  var is_open = false
  for limit in 1..=99 {
    match @try_limit(order, limit) {
      :buys(lot, tick) => return Need { enough: Purchase { limit, lot, tick }, is_open }
      :unknown => is_open = true
      :not_enough => {}
    }
  }

  Need { enough: none, is_open }
}

// A limit that meets a tie is `not_enough`, whoever would win it.
type Verdict = buys(lot: Size, tick: Size) | not_enough | unknown

// Follows the morning's sales for as long as they'd have been the same with this limit.
fn Hindsight.try_limit(self, order: Size, limit: Price) -> Verdict {
  var tried = @known, made: Size = 0, is_line_in_doubt = false
  var ahead = @rivals.filter(rival => rival.is_ahead).map(rival => rival.runner)
  tried.runners[owner].orders[order].limit = limit
  for tick in 0..auction.closing_tick {
    loop {
      earlier = @sales[..made]
      rest_of_tick = @sales[made..@sales.partition_point(sale => sale.tick <= tick)]
      if is_line_in_doubt and depends_on_line(rest_of_tick) {
        return once_sales_differ(tried, order, earlier, rest_of_tick)
      }

      if tried.best_lot(earlier, tick, owner, order) is some((lot, price)) {
        if not has_to_wait(order, rest_of_tick, ahead) {
          return @judge_chance(Chance { lot, price, tick }, earlier, rest_of_tick)
        }

        if rest_of_tick[0].runner != owner and rest_of_tick[0].lot == lot { return :not_enough }
      }

      sale = rest_of_tick.first() else break
      if sale.runner == owner and sale.order == order {
        return once_sales_differ(tried, order, earlier, rest_of_tick)
      }

      // If the order stays out of a tie that it lost, the winner may keep their place.
      if tried.is_contested(earlier, tick, sale.runner, sale.lot)
          != @known.is_contested(earlier, tick, sale.runner, sale.lot) {
        is_line_in_doubt = true
      }

      if sale.was_tie and sale.runner == owner {
        ahead = @rivals.map(rival => rival.runner)
      } else if sale.was_tie {
        ahead.retain(runner => runner != sale.runner)
      }

      made += 1
    }
  }

  :not_enough
}

// Whether the next sale surely comes before the order's turn. Even where the line isn't known, a
// rival who bought just before one of the owner's purchases was ahead.
fn has_to_wait(order: Size, rest_of_tick: [Sale], ahead: [Size]) -> Bool {
  next = rest_of_tick.first() else return false
  if next.runner == owner { return next.order < order }
  ahead.has(next.runner) or rest_of_tick.any(sale => sale.runner == owner)
}

// A lot that the order can take, once its turn has come.
data Chance { lot: Size, price: Price, tick: Size }

// Would a rival have been bidding too? The sales show who wanted the lot when it went, or when the
// tick ended. But a rival's purchase before then may have enabled or canceled an order for it.
fn Hindsight.judge_chance(self, chance: Chance, earlier: [Sale], rest_of_tick: [Sale]) -> Verdict {
  sold_at = rest_of_tick.find_where(sale => sale.lot == chance.lot) else rest_of_tick.size
  between = rest_of_tick[..sold_at]
  unsure = @rivals.filter(rival => {
    between.any(sale => sale.runner == rival.runner)
      and rival.purse - auction.spent(earlier, rival.runner) >= chance.price
  })

  if rest_of_tick.get(sold_at) is some(sale) and not is_unopposed(sale, owner) {
    is_sure_buyer = sale.runner != owner and unsure.all(rival => rival.runner != sale.runner)
    is_sure_loser = sale.was_tie
      and unsure.all(rival => rival.runner == sale.runner)
      and not @known.is_contested(earlier + between, chance.tick, sale.runner, chance.lot)
    return if is_sure_buyer or is_sure_loser { :not_enough } else { :unknown }
  }

  // If the line isn't known, the order's turn may only have come after that rival won a tie.
  may_tie = unsure.any(rival => {
    between.any(sale => sale.runner == rival.runner and sale.was_tie)
      or not @has_let_pass(rival.runner, chance, earlier)
  })

  if may_tie { :unknown } else { :buys(chance.lot, chance.tick) }
}

// Whether a rival has passed up that fish, at that price or less, and bought nothing since.
fn Hindsight.has_let_pass(self, rival: Size, chance: Chance, earlier: [Sale]) -> Bool {
  last = earlier.find_last_where(sale => sale.runner == rival)
  (since, first_tick) = last.map(at => (earlier[at + 1..], earlier[at].tick)) else (earlier, 0)
  for at, lot in @known.lots {
    if lot.fish != @known.lots[chance.lot].fish { continue }
    if since.any(sale => sale.lot == at and sale.price <= chance.price and not sale.was_tie) {
      return true
    }

    // The last tick that ended with this lot on offer.
    sold_in = earlier.first_where(sale => sale.lot == at)?.tick else chance.tick
    tick = min(sold_in - 1, lot.last_tick())
    if tick >= first_tick and lot.price_at(tick) is some(price) and price <= chance.price {
      return true
    }
  }

  false
}

fn is_unopposed(sale: Sale, runner: Size) -> Bool { sale.runner == runner and not sale.was_tie }

fn depends_on_line(sales: [Sale]) -> Bool {
  sales.any(sale => not is_unopposed(sale, sales[0].runner))
}

// From the first of `rest_of_tick` on, the rivals' secret orders decide the sales. All that's known
// is whether any lot is still within the order's reach.
fn once_sales_differ(
  tried: Auction,
  order: Size,
  earlier: [Sale],
  rest_of_tick: [Sale],
) -> Verdict {
  next = rest_of_tick[0]

  // Whoever lost this tie could buy nothing else, so they'd have gone for its lot in any case.
  is_spoken_for = next.was_tie and rest_of_tick[1..].all(sale => is_unopposed(sale, next.runner))
  for at, lot in tried.lots {
    if lot.last_tick() < next.tick or (at == next.lot and is_spoken_for) { continue }
    if tried.bid(earlier, lot.last_tick(), owner, order, at) is not none { return :unknown }
  }

  :not_enough
}
