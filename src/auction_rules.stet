// The auction's rules in the brief's terms, for `Auction.run` to be proved against. They call none
// of the auction's code, so that one slip can't change both.
part of auction

pub spec fn asking_price(lot: Lot, tick: Int) -> Int { lot.opening - tick / lot.pace }

pub spec fn total_paid(sales: [Sale], runner: Int) -> Int {
  sales.filter(sale => sale.runner == runner).sum(sale => sale.price)
}

pub spec fn obeys(condition: Condition, earlier: [Sale], runner: Int) -> Bool {
  held = earlier.count(sale => sale.runner == runner and sale.fish == condition.fish)
  if condition.sense is :needs { held >= condition.count } else { held < condition.count }
}

// Whether an order may take a lot in this tick, after the `earlier` sales.
pub spec fn is_eligible(
  auction: Auction,
  earlier: [Sale],
  tick: Int,
  runner: Int,
  order: Int,
  lot: Int,
) -> Bool {
  if not (0 <= runner < auction.runners.size and 0 <= lot < auction.lots.size) { return false }
  if not (0 <= order < auction.runners[runner].orders.size) { return false }

  written = auction.runners[runner].orders[order]
  price = asking_price(auction.lots[lot], tick)
  auction.lots[lot].fish == written.fish
    and auction.lots[lot].floor <= price <= written.limit
    and total_paid(earlier, runner) + price <= auction.runners[runner].purse
    and every condition in written.conditions { obeys(condition, earlier, runner) }
    and every sale in earlier { sale.lot != lot }
    and every sale in earlier { sale.runner != runner or sale.order != order }
}

spec fn follows_an_order(auction: Auction, earlier: [Sale], sale: Sale) -> Bool {
  is_eligible(auction, earlier, sale.tick, sale.runner, sale.order, sale.lot)
    and sale.fish == auction.lots[sale.lot].fish
    and sale.price == asking_price(auction.lots[sale.lot], sale.tick)
}

// ## Who comes first

spec fn can_buy_nothing(auction: Auction, earlier: [Sale], tick: Int, runner: Int) -> Bool {
  every order: Int, lot: Int { not is_eligible(auction, earlier, tick, runner, order, lot) }
}

// Whether no order at all is eligible in this tick.
pub spec fn is_quiet(auction: Auction, earlier: [Sale], tick: Int) -> Bool {
  every runner in 0..auction.runners.size { can_buy_nothing(auction, earlier, tick, runner) }
}

spec fn latest_tick(sales: [Sale]) -> Int {
  if sales.size == 0 { 0 } else { sales[sales.size - 1].tick }
}

// Whether the clock ran forward to this sale without passing over any eligible order.
spec fn is_next_in_time(auction: Auction, earlier: [Sale], sale: Sale) -> Bool {
  latest_tick(earlier) <= sale.tick
    and every tick in latest_tick(earlier)..sale.tick { is_quiet(auction, earlier, tick) }
}

spec fn has_rival(auction: Auction, earlier: [Sale], tick: Int, buyer: Int, lot: Int) -> Bool {
  any rival: Int, order: Int {
    rival != buyer and is_eligible(auction, earlier, tick, rival, order, lot)
  }
}

// Whether nobody ahead of the buyer could have bought, and the sale says if it was a tie.
spec fn respects_line(auction: Auction, earlier: [Sale], line: [Size], sale: Sale) -> Bool {
  sale.was_tie == has_rival(auction, earlier, sale.tick, sale.runner, sale.lot)
    and any place in 0..line.size {
      line[place] == sale.runner
        and every ahead in 0..place { can_buy_nothing(auction, earlier, sale.tick, line[ahead]) }
    }
}

// Each winner of a tie goes to the back.
spec fn line_after(opening: [Size], sales: [Sale]) -> [Size] {
  sale = sales.last() else return opening
  before = line_after(opening, sales[..sales.size - 1])
  if sale.was_tie {
    before.filter(runner => runner != sale.runner) + [sale.runner]
  } else {
    before
  }
}

// ## What a runner takes first

// Whether no lot that the order could take is cheaper, or as cheap and earlier on the board.
spec fn is_cheapest(
  auction: Auction,
  earlier: [Sale],
  tick: Int,
  runner: Int,
  order: Int,
  lot: Int,
) -> Bool {
  taken = auction.lots.get(lot) else return false
  every at, other in auction.lots {
    if is_eligible(auction, earlier, tick, runner, order, at) {
      (asking_price(taken, tick), lot) <= (asking_price(other, tick), at)
    }
  }
}

spec fn is_first_choice(auction: Auction, earlier: [Sale], sale: Sale) -> Bool {
  is_cheapest(auction, earlier, sale.tick, sale.runner, sale.order, sale.lot)
    and every order in 0..sale.order {
      every lot: Int {
        not is_eligible(auction, earlier, sale.tick, sale.runner, order, lot)
      }
    }
}

// ## A whole morning

// Whether each sale followed an order and says if it was a tie, and no eligible order was passed
// over. This is what other modules' proofs need to know of `Auction.run`.
pub spec fn is_full_record(auction: Auction, sales: [Sale]) -> Bool {
  every at, sale in sales { follows_an_order(auction, sales[..at], sale) }
    and every at, sale in sales { is_next_in_time(auction, sales[..at], sale) }
    and every at, sale in sales {
      sale.was_tie == has_rival(auction, sales[..at], sale.tick, sale.runner, sale.lot)
    }
    and every tick: Int {
      if tick >= latest_tick(sales) { is_quiet(auction, sales, tick) }
    }
}

// Once the sales of a tick have been made, no order is eligible in it.
pub proof fn each_tick_ends_quiet(auction: Auction, sales: [Sale], tick: Size) {
  require is_full_record(auction, sales)
  claim is_quiet(auction, sales[..sales.count(sale => sale.tick <= tick)], tick)

  earlier_sales_come_first(sales, tick)
  made = sales.count(sale => sale.tick <= tick)
  prove latest_tick(sales[..made]) <= tick
}

proof fn earlier_sales_come_first(sales: [Sale], tick: Int) {
  require every at in 1..sales.size { sales[at - 1].tick <= sales[at].tick }
  claim every at, sale in sales {
    (sale.tick <= tick) == (at < sales.count(each => each.tick <= tick))
  }

  if sales.size > 0 { earlier_sales_come_first(sales[..sales.size - 1], tick) }
}
