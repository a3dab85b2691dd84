// What can be learned from the public sales and dinners of past mornings.
import ./fish { Fish, Price }
import ./market { Morning, PublicSale }

// Oldest first.
fn sales_of(past: [Morning], fish: Fish) -> List<PublicSale> {
  past.flat_map(morning => morning.sales.filter(sale => morning.lots[sale.lot].fish == fish))
}

pub data Spread { lowest: Price, middle: Price, highest: Price }

// `spread` is none if the fish has never sold.
pub data Trade { landed: Int, sold: Size, spread: Spread? }

pub fn trade_in(past: [Morning], fish: Fish) -> Trade {
  paid = sales_of(past, fish).map(sale => sale.price)
  Trade {
    landed: past.sum(morning => morning.lots.count(lot => lot.fish == fish)),
    sold: paid.size,
    spread: spread_of(paid),
  }
}

// Of two middle prices, it takes the lower.
fn spread_of(paid: [Price]) -> Spread? {
  if paid.is_empty() { return none }
  rising = paid.sorted()
  last = rising.size - 1
  Spread { lowest: rising[0], middle: rising[last / 2], highest: rising[last] }
}
