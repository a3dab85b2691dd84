// What can be learned from the public sales and dinners of past mornings.
import ./fish { Fish, Price }
import ./kitchen { Dinner, Menu }
import ./market { Morning, PublicSale }

// Oldest first.
fn sales_of(past: [Morning], fish: Fish) -> List<PublicSale> {
  past.flat_map(morning => morning.sales.filter(sale => morning.lots[sale.lot].fish == fish))
}

pub data Spread { lowest: Price, middle: Price, highest: Price }

// `spread` is none if the fish has never sold.
pub data Trade { landed: Int, sold: Size, spread: Spread? }

pub fn trade_in(past: [Morning], fish: Fish) -> Trade {
  paid = sales_of(past, fish).map(sale => sale.price)
  Trade {
    landed: past.sum(morning => morning.lots.count(lot => lot.fish == fish)),
    sold: paid.size,
    spread: spread_of(paid),
  }
}

// Of two middle prices, it takes the lower.
fn spread_of(paid: [Price]) -> Spread? {
  if paid.is_empty() { return none }
  rising = paid.sorted()
  last = rising.size - 1
  Spread { lowest: rising[0], middle: rising[last / 2], highest: rising[last] }
}

// Oldest first.
pub fn prices_paid(past: [Morning], buyer: Size, fish: Fish) -> List<Price> {
  sales_of(past, fish).filter(sale => sale.buyer == buyer).map(sale => sale.price)
}

// What a rival who served these dinners could have as a speciality, in the order of the menus.
pub fn possible_specialities(served: [Dinner], own_speciality: Menu) -> List<Menu> {
  claim every menu: Menu {
    result.has(menu)
      == (menu.needs.size == 2
        and menu != own_speciality
        and every dinner in served { kitchen.worth(dinner.menus, menu) == dinner.points })
  }

  kitchen.specialities.filter(menu => {
    menu != own_speciality
      and served.all(dinner => kitchen.points(dinner.menus, menu) == dinner.points)
  })
}
