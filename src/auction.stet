// One morning's auction. All the prices fall together, and the runners follow their orders.
part auction_rules

import ./fish { Fish, Price }
import ./orders { Condition, Order }

const slowest_pace = 5
pub const closing_tick = 99 * slowest_pace  // No lot is still on offer by then.

pub type Pace = Int where 1 <= it <= slowest_pace

// A lot's price starts at `opening` and drops by one coin every `pace` ticks. Where it would drop
// below `floor`, the lot is withdrawn.
pub data Lot { fish: Fish, opening: Price, floor: Price, pace: Pace } where floor <= opening

pub data Runner { purse: Size, orders: List<Order> }

// `lot`, `runner` and `order` are positions in their lists. `was_tie` says that another runner
// could have taken the lot in the same tick.
pub data Sale {
  tick: Size,
  lot: Size,
  fish: Fish,
  price: Price,
  runner: Size,
  order: Size,
  was_tie: Bool,
}

// `line` is the runners' positions in order of priority, as the auction opens.
pub data Auction { lots: List<Lot>, runners: List<Runner>, line: List<Size> }
  where every runner in 0..runners.size { line.has(runner) }
    and every runner in line { runner < runners.size }

// The sales in the order they were made, and the line as they left it.
pub data Outcome { sales: List<Sale>, line: List<Size> }

// Returns none once the lot has been withdrawn.
pub fn Lot.price_at(self, tick: Size) -> Price? {
  price = @opening - tick / @pace
  if price >= @floor { price } else { none }
}

// The last tick in which the lot is on offer.
pub fn Lot.last_tick(self) -> Int { (@opening - @floor + 1) * @pace - 1 }

// ## What a runner has done so far

pub fn spent(sales: [Sale], runner: Size) -> Int {
  sales.filter(sale => sale.runner == runner).sum(sale => sale.price)
}

pub fn basket(sales: [Sale], runner: Size) -> List<Fish> {
  sales.filter(sale => sale.runner == runner).map(sale => sale.fish)
}

// Returns the first of the order's conditions that stops it after these sales.
pub fn unmet_condition(order: Order, sales: [Sale], runner: Size) -> Condition? {
  order.conditions.first_where(condition => {
    not condition.holds(sales.count(sale => sale.runner == runner and sale.fish == condition.fish))
  })
}

// ## The auction

// Returns the price at which an order can take a lot in this tick, after these sales.
pub fn Auction.bid(
  self,
  sales: [Sale],
  tick: Size,
  runner: Size,
  order: Size,
  lot: Size,
) -> Price? {
  claim (result is not none) == is_eligible(self, sales, tick, runner, order, lot)
  claim if result is some(price) { price == asking_price(@lots[lot], tick) }

  written = @runners[runner].orders[order]
  if @lots[lot].fish != written.fish { return none }
  price = try @lots[lot].price_at(tick)
  if price > written.limit { return none }
  if sales.any(sale => sale.lot == lot) { return none }
  if sales.any(sale => sale.runner == runner and sale.order == order) { return none }
  if spent(sales, runner) + price > @runners[runner].purse { return none }
  if unmet_condition(written, sales, runner) is not none { return none }
  price
}

// Returns the cheapest lot that an order can take, and its price. Of equals, it's the first.
pub fn Auction.best_lot(
  self,
  sales: [Sale],
  tick: Size,
  runner: Size,
  order: Size,
) -> (Size, Price)? {
  claim if result is some((lot, price)) {
    is_eligible(self, sales, tick, runner, order, lot)
      and price == asking_price(@lots[lot], tick)
      and is_cheapest(self, sales, tick, runner, order, lot)
  }

  claim if result is none {
    every lot: Int { not is_eligible(self, sales, tick, runner, order, lot) }
  }

  var best: (Size, Price)? = none
  for lot in 0..@lots.size {
    price = @bid(sales, tick, runner, order, lot) else continue
    if best is some((_, lowest)) and lowest <= price { continue }
    best = (lot, price)
  }

  best
}

pub fn Auction.is_contested(self, sales: [Sale], tick: Size, buyer: Size, lot: Size) -> Bool {
  claim result == has_rival(self, sales, tick, buyer, lot)

  for rival in 0..@runners.size {
    for order in 0..@runners[rival].orders.size {
      if rival != buyer and @bid(sales, tick, rival, order, lot) is not none { return true }
    }
  }

  false
}

// Returns the purchase that a runner would make now, by the first of its orders that can buy.
fn Auction.purchase(self, sales: [Sale], tick: Size, runner: Size) -> Sale? {
  claim if result is some(sale) { follows_an_order(self, sales, sale) }
  claim if result is some(sale) { is_first_choice(self, sales, sale) }
  claim if result is some(sale) {
    sale.tick == tick
      and sale.runner == runner
      and sale.was_tie == has_rival(self, sales, tick, runner, sale.lot)
  }

  claim if result is none { can_buy_nothing(self, sales, tick, runner) }

  for order in 0..@runners[runner].orders.size {
    (lot, price) = @best_lot(sales, tick, runner, order) else continue
    was_tie = @is_contested(sales, tick, runner, lot)
    return Sale { tick, lot, fish: @lots[lot].fish, price, runner, order, was_tie }
  }

  none
}

// The runner nearest the front of the line who can buy anything goes first.
fn Auction.next_sale(self, sales: [Sale], line: [Size], tick: Size) -> Sale? {
  claim if result is some(sale) { follows_an_order(self, sales, sale) }
  claim if result is some(sale) { is_first_choice(self, sales, sale) }
  claim if result is some(sale) { sale.tick == tick and respects_line(self, sales, line, sale) }
  claim if result is none {
    every runner in line { can_buy_nothing(self, sales, tick, runner) }
  }

  // Most ticks come after the last lot has been withdrawn, and then no order needs to be read.
  if @lots.all(lot => lot.price_at(tick) is none) { return none }

  for runner in line {
    if @purchase(sales, tick, runner) is some(sale) { return sale }
  }

  none
}

pub fn Auction.run(self) -> Outcome {
  claim never panics
  claim terminates
  claim is_full_record(self, result.sales)

  // Every sale was allowed by the order that it names, at the moment when it was made.
  claim every at, sale in result.sales { follows_an_order(self, result.sales[..at], sale) }

  // Each lot went to the first eligible order, and no eligible order was left at the end.
  claim every at, sale in result.sales { is_next_in_time(self, result.sales[..at], sale) }
  claim every tick: Int {
    if tick >= latest_tick(result.sales) { is_quiet(self, result.sales, tick) }
  }

  // Within a tick, the line decided.
  claim every at, sale in result.sales {
    respects_line(self, result.sales[..at], line_after(@line, result.sales[..at]), sale)
  }

  claim result.line == line_after(@line, result.sales)
  claim every runner in 0..@runners.size { result.line.has(runner) }
  claim every runner in result.line { runner < @runners.size }

  // The buyer went by its lowest-numbered order that could buy, and took the cheapest lot that fit.
  claim every at, sale in result.sales { is_first_choice(self, result.sales[..at], sale) }

  // No runner comes home in debt.
  claim every who, runner in @runners { total_paid(result.sales, who) <= runner.purse }

  // No lot is sold twice, and no order buys twice.
  claim every at, sale in result.sales {
    every other in result.sales[..at] {
      other.lot != sale.lot and (other.runner != sale.runner or other.order != sale.order)
    }
  }

  var sales = List<Sale>(), line = @line
  spec var is_unsold = @lots.map(_ => true)
  for tick in 0..closing_tick {
    invariant every at, sale in sales { is_first_choice(self, sales[..at], sale) }
    invariant every who, runner in @runners { total_paid(sales, who) <= runner.purse }
    invariant every runner in line { runner < @runners.size }
    invariant is_unsold.size == @lots.size
    invariant every lot in 0..@lots.size {
      is_unsold[lot] or any sale in sales { sale.lot == lot }
    }

    invariant line == line_after(@line, sales)
    invariant every runner in 0..@runners.size { line.has(runner) }
    invariant latest_tick(sales) <= tick
    invariant every past in latest_tick(sales)..tick { is_quiet(self, sales, past) }

    // A sale can enable or cancel other orders, so they're all read again after each one.
    loop {
      invariant line == line_after(@line, sales)
      invariant every runner in 0..@runners.size { line.has(runner) }
      invariant latest_tick(sales) <= tick
      invariant every past in latest_tick(sales)..tick { is_quiet(self, sales, past) }
      invariant every runner in line { runner < @runners.size }
      invariant every at, sale in sales { is_first_choice(self, sales[..at], sale) }
      invariant every who, runner in @runners { total_paid(sales, who) <= runner.purse }
      invariant is_unsold.size == @lots.size
      invariant every lot in 0..@lots.size {
        is_unsold[lot] or any sale in sales { sale.lot == lot }
      }

      decreases is_unsold.count_of(true)

      sale = @next_sale(sales, line, tick) else break
      if sale.was_tie {
        line = line.filter(runner => runner != sale.runner) + [sale.runner]
      }

      spec is_unsold = is_unsold.with_item_at(sale.lot, false)
      sales.push(sale)
    }
  }

  Outcome { sales, line }
}
