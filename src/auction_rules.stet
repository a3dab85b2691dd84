// The auction's rules in the brief's terms, for `Auction.run` to be proved against. They call none
// of the auction's code, so that one slip can't change both.
part of auction

spec fn asking_price(lot: Lot, tick: Int) -> Int { lot.opening - tick / lot.pace }

spec fn total_paid(sales: [Sale], runner: Int) -> Int {
  sales.filter(sale => sale.runner == runner).sum(sale => sale.price)
}

spec fn obeys(condition: Condition, earlier: [Sale], runner: Int) -> Bool {
  held = earlier.count(sale => sale.runner == runner and sale.fish == condition.fish)
  if condition.sense is :needs { held >= condition.count } else { held < condition.count }
}

// Whether an order may take a lot in this tick, after the `earlier` sales.
spec fn is_eligible(
  auction: Auction,
  earlier: [Sale],
  tick: Int,
  runner: Int,
  order: Int,
  lot: Int,
) -> Bool {
  if not (0 <= runner < auction.runners.size and 0 <= lot < auction.lots.size) { return false }
  if not (0 <= order < auction.runners[runner].orders.size) { return false }

  written = auction.runners[runner].orders[order]
  price = asking_price(auction.lots[lot], tick)
  auction.lots[lot].fish == written.fish
    and auction.lots[lot].floor <= price <= written.limit
    and total_paid(earlier, runner) + price <= auction.runners[runner].purse
    and every condition in written.conditions { obeys(condition, earlier, runner) }
    and every sale in earlier { sale.lot != lot }
    and every sale in earlier { sale.runner != runner or sale.order != order }
}

spec fn follows_an_order(auction: Auction, earlier: [Sale], sale: Sale) -> Bool {
  is_eligible(auction, earlier, sale.tick, sale.runner, sale.order, sale.lot)
    and sale.fish == auction.lots[sale.lot].fish
    and sale.price == asking_price(auction.lots[sale.lot], sale.tick)
}
