// What each change to a game has to do, for `Market`'s methods to be proved against.
part of market

// ## What nothing may do

// Whether each sealed runner still waits for the same lots with the same orders and purse, or has
// come back from one dawn with an account of just those orders.
pub spec fn keeps_sealed_orders(before: Market, after: Market) -> Bool {
  if before.phase is not :writing { return true }
  after.seats.size == before.seats.size and every at, seat in before.seats {
    if not seat.is_sealed {
      true
    } else if after.past.size == before.past.size {
      after.phase is :writing
        and after.lots == before.lots
        and after.line == before.line
        and after.seats[at].is_sealed
        and after.seats[at].purse == seat.purse
        and after.seats[at].papers == seat.papers
    } else {
      after.past.size == before.past.size + 1
        and after.seats[at].papers.accounts.last() is some(account)
        and account.map(entry => entry.order) == seat.papers.orders
    }
  }
}

// Whether it's still over, with the same mornings, restaurants and purses, and the same of those
// restaurants are the house's.
pub spec fn has_same_result(before: Market, after: Market) -> Bool {
  after.phase is :over
    and after.past == before.past
    and after.line == before.line
    and after.seats.size == before.seats.size
    and every at, seat in after.seats {
      was = before.seats[at]
      seat.name == was.name
        and seat.purse == was.purse
        and (seat.holder() is :house) == (was.holder() is :house)
    }
}

// Whether each purse is its allowances, less the public prices of its purchases.
pub spec fn has_true_books(game: Market) -> Bool {
  allowances = game.past.size + if game.phase is :writing { 1 } else { 0 }
  every at, seat in game.seats {
    seat.purse + game.past.sum(morning => paid_in_public(morning.sales, at)) == 40 * allowances
  }
}

spec fn paid_in_public(sales: [PublicSale], buyer: Int) -> Int {
  sales.filter(sale => sale.buyer == buyer).sum(sale => sale.price)
}

proof fn dawn_keeps_the_books(before: Market, after: Market, now: Moment) {
  require before.phase is :writing and is_dawn(before, after, now)
  claim if has_true_books(before) { has_true_books(after) }

  prove every held: Auction {
    if has_results(before, after, held, held.run()) and has_true_books(before) {
      has_true_books(after)
    }
  } by {
    results_keep_the_books(before, after, now, held, held.run())
  }
}

proof fn results_keep_the_books(
  before: Market,
  after: Market,
  now: Moment,
  held: Auction,
  outcome: auction.Outcome,
) {
  require before.phase is :writing and is_next_morning(before, after, now)
  require has_results(before, after, held, outcome)
  claim if has_true_books(before) { has_true_books(after) }

  morning = after.past[before.past.size]

  // The books gain just this morning's sales, which are what the purses were charged.
  prove after.past == before.past + [morning]
}

// ## Gathering

// Whether this key opens a seat that has only the house's seats before it.
pub spec fn is_hosted_by(game: Market, key: KeyHash) -> Bool {
  any at, seat in game.seats {
    seat.key == key and every earlier in 0..at { game.seats[earlier].key is none }
  }
}

pub spec fn rival_count(game: Market) -> Int { game.seats.count(seat => seat.key is none) }

// Whether the market has no password, or this is it.
pub spec fn admits(game: Market, given: Str?) -> Bool {
  password = game.password else return true
  given is some(word) and password.matches(word)
}

pub spec fn has_seat_for(game: Market, name: Name) -> Bool {
  game.phase is :gathering
    and game.seats.size < 6
    and every seat in game.seats { seat.name != name }
}

// Whether every key that opens a seat already did.
pub spec fn seats_nobody_new(before: Market, after: Market) -> Bool {
  every seat in after.seats {
    seat.key is none or any earlier in before.seats { earlier.key == seat.key }
  }
}

// ## What an owner can do

pub spec fn seat_opened_by(game: Market, key: KeyHash) -> Int? {
  game.seats.find_where(seat => seat.key == key)
}

// The orders that this key's owner has written, while they may still be changed.
pub spec fn open_sheet(game: Market, key: KeyHash) -> [Order]? {
  seat = game.seats[try seat_opened_by(game, key)]
  if game.phase is :writing and not seat.is_sealed { seat.papers.orders } else { none }
}

// Whether a line names no morning, or the first whose dawn hasn't come.
pub spec fn is_for(game: Market, morning: Int?) -> Bool {
  morning is none or morning == game.past.size + 1
}

spec fn differs_only_at(before: Market, after: Market, at: Int, seat: Seat) -> Bool {
  0 <= at < before.seats.size
    and after.seats == before.seats.with_item_at(at, seat)
    and differs_only_in_seats(before, after)
}

spec fn differs_only_in_seats(before: Market, after: Market) -> Bool {
  after == Market { ..before, seats: after.seats }
}

// Whether this key's seat now has this sheet, and that's the only change.
pub spec fn is_rewritten(before: Market, after: Market, key: KeyHash, sheet: [Order]) -> Bool {
  at = seat_opened_by(before, key) else return false
  seat = before.seats[at]
  written = after.seats.get(at)?.papers.orders else return false
  written == sheet and differs_only_at(before, after, at, Seat {
    ..seat,
    papers: Papers { ..seat.papers, orders: written },
  })
}

spec fn is_sealed_at(before: Market, after: Market, at: Int) -> Bool {
  seat = before.seats.get(at) else return false
  differs_only_at(before, after, at, Seat { ..seat, is_sealed: true })
}

// Whether dawn came if everyone had sealed, and otherwise nothing happened.
spec fn waits_for_last_seal(before: Market, after: Market, now: Moment) -> Bool {
  if every seat in before.seats { seat.is_sealed } {
    is_dawn(before, after, now)
  } else {
    after == before
  }
}

// Whether this key's seat was sealed as it stood.
pub spec fn is_handed_in(before: Market, after: Market, key: KeyHash, now: Moment) -> Bool {
  at = seat_opened_by(before, key) else return false
  any sealed: Market {
    is_sealed_at(before, sealed, at) and waits_for_last_seal(sealed, after, now)
  }
}

// Whether this seat was given up. The house writes its sheet only if that was still open.
pub spec fn has_left(before: Market, after: Market, at: Int, now: Moment) -> Bool {
  seat = before.seats.get(at) else return false
  if before.phase is :gathering {
    return after.seats == before.seats.without(at) and differs_only_in_seats(before, after)
  }

  if before.phase is :over {
    return differs_only_at(before, after, at, Seat { ..seat, key: none, left_after_end: true })
  }

  if seat.is_sealed {
    return differs_only_at(before, after, at, Seat { ..seat, key: none })
  }

  any sealed: Market {
    is_taken_over(before, sealed, at) and waits_for_last_seal(sealed, after, now)
  }
}

spec fn is_taken_over(before: Market, after: Market, at: Int) -> Bool {
  seat = before.seats.get(at) else return false
  sheet = after.seats.get(at)?.papers.orders else return false
  papers = Papers { ..seat.papers, orders: sheet }
  differs_only_at(before, after, at, Seat { ..seat, key: none, is_sealed: true, papers })
}

// ## What an owner may know

// Whether two games differ only in their passwords, and in the orders, specialities and accounts of
// seats that this key doesn't open.
pub spec fn differ_only_in_secrets(a: Market, b: Market, key: KeyHash) -> Bool {
  (a.phase, a.due, a.length, a.lots, a.line, a.past)
      == (b.phase, b.due, b.length, b.lots, b.line, b.past)
    and a.seats.size == b.seats.size
    and every at, seat in a.seats {
      b.seats[at]
        == if seat.key == key { seat } else { Seat { ..seat, papers: b.seats[at].papers } }
    }
}

// ## Dawn

// Whether one auction was held, on each seat's own orders, and the game took on just its results.
pub spec fn is_dawn(before: Market, after: Market, now: Moment) -> Bool {
  is_next_morning(before, after, now) and any held: Auction {
    is_auction_of(before, held) and has_results(before, after, held, held.run())
  }
}

spec fn is_next_morning(before: Market, after: Market, now: Moment) -> Bool {
  after.length == before.length
    and after.past.size == before.past.size + 1
    and before.past.is_prefix_of(after.past)
    and if after.past.size < before.length.mornings {
      after.phase is :writing and after.due == now + 1m * before.length.minutes
    } else {
      after.phase is :over and after.due == now + 24h
    }
}

pub spec fn is_auction_of(game: Market, held: Auction) -> Bool {
  held.lots == game.lots
    and held.line == game.line
    and held.runners.size == game.seats.size
    and every at, seat in game.seats {
      held.runners[at].purse == seat.purse and held.runners[at].orders == seat.papers.orders
    }
}

spec fn has_results(
  before: Market,
  after: Market,
  held: Auction,
  outcome: auction.Outcome,
) -> Bool {
  morning = after.past.last() else return false
  next_allowance = if after.phase is :writing { 40 } else { 0 }
  auction.is_full_record(held, outcome.sales)
    and after.line == outcome.line
    and morning.lots == held.lots
    and morning.line == held.line
    and are_published(outcome.sales, morning.sales)
    and after.seats.size == before.seats.size
    and morning.dinners.size == before.seats.size
    and every at, seat in after.seats {
      is_settled(before.seats[at], seat, morning.dinners[at], held, outcome.sales, at)
        and seat.purse
          == before.seats[at].purse - auction.total_paid(outcome.sales, at) + next_allowance
        and (seat.key is none or (seat.papers.orders.is_empty() and not seat.is_sealed))
    }
}

spec fn are_published(sales: [Sale], published: [PublicSale]) -> Bool {
  published.size == sales.size and every at, sale in sales {
    published[at].tick == sale.tick
      and published[at].lot == sale.lot
      and published[at].price == sale.price
      and published[at].buyer == sale.runner
      and published[at].was_tie == sale.was_tie
  }
}

// Whether it's the same restaurant, with one more true account, and the best dinner from its
// basket.
spec fn is_settled(
  before: Seat,
  after: Seat,
  dinner: Dinner,
  held: Auction,
  sales: [Sale],
  runner: Int,
) -> Bool {
  account = after.papers.accounts.last() else return false
  basket = sales.filter(sale => sale.runner == runner).map(sale => sale.fish)
  speciality = before.papers.speciality
  after.name == before.name
    and after.key == before.key
    and after.papers.speciality == speciality
    and after.papers.accounts == before.papers.accounts + [account]
    and fates.is_true_account(held, sales, runner, account)
    and kitchen.is_best_dinner(basket, speciality, dinner.menus)
    and dinner.points == kitchen.worth(dinner.menus, speciality)
}

// Whether the seat has its allowance, and no other change but the house's new orders.
spec fn has_woken(before: Seat, after: Seat) -> Bool {
  is_same_restaurant(before, after)
    and after.key == before.key
    and after.purse == before.purse + 40
    and if before.key is none {
      after.is_sealed
    } else {
      after.is_sealed == before.is_sealed and after.papers.orders == before.papers.orders
    }
}

spec fn is_same_restaurant(before: Seat, after: Seat) -> Bool {
  after.name == before.name
    and after.papers.speciality == before.papers.speciality
    and after.papers.accounts == before.papers.accounts
}

// ## Stand-ins

// Whether `real` has this game's lots, line and purses and this owner's orders and speciality, and
// every other seat has written an order for each of its purchases on that morning.
pub spec fn has_stand_ins(game: Market, real: Market, owner: Int, morning: Morning) -> Bool {
  real.lots == game.lots
    and real.line == game.line
    and real.seats.size == game.seats.size
    and every at, seat in real.seats {
      seat.purse == game.seats[at].purse
        and if at == owner {
          seat.papers == game.seats[at].papers
        } else {
          repeats_purchases(seat.papers.orders, morning, at)
        }
    }
}

pub spec fn repeats_purchases(sheet: [Order], morning: Morning, buyer: Int) -> Bool {
  purchases = morning.sales.filter(sale => sale.buyer == buyer)
  sheet.size == purchases.size and every at, sale in purchases {
    morning.lots.get(sale.lot)?.fish == sheet[at].fish
      and sheet[at].limit == sale.price
      and sheet[at].conditions.is_empty()
  }
}

pub proof fn dawn_publishes_its_auction(before: Market, after: Market, now: Moment, held: Auction) {
  require is_dawn(before, after, now) and is_auction_of(before, held)
  claim after.past[before.past.size].sales == publish(held.run().sales)
}

// ## What a player can check after a dawn

spec fn tells_of(entry: Entry, sale: PublicSale) -> Bool {
  entry.fate == :bought(sale.lot, sale.price, sale.tick)
}

// Whether the seat's public purchases and its BOUGHT lines match one to one, and each line is under
// an order that the owner wrote, for that fish and at least that price.
spec fn can_trace(sheet: [Order], account: [Entry], morning: Morning, buyer: Int) -> Bool {
  account.map(entry => entry.order) == sheet
    and every entry in account {
      if entry.fate is :bought(_, _, _) {
        any sale in morning.sales {
          sale.buyer == buyer
            and tells_of(entry, sale)
            and sale.price <= entry.order.limit
            and morning.lots.get(sale.lot)?.fish == entry.order.fish
        }
      }
    }
    and every sale in morning.sales {
      if sale.buyer == buyer {
        any entry in account { tells_of(entry, sale) }
      }
    }
    and every at, entry in account {
      if entry.fate is :bought(_, _, _) {
        every other in account[..at] { other.fate != entry.fate }
      }
    }
}

pub proof fn every_purchase_can_be_traced(before: Market, after: Market, now: Moment, seat: Size) {
  require is_dawn(before, after, now) and seat < before.seats.size
  claim can_trace(
    before.seats[seat].papers.orders,
    after.seats[seat].papers.accounts[before.past.size],
    after.past[before.past.size],
    seat,
  )

  sheet = before.seats[seat].papers.orders
  account = after.seats[seat].papers.accounts[before.past.size]
  morning = after.past[before.past.size]
  prove every held: Auction {
    if is_auction_of(before, held) and has_results(before, after, held, held.run()) {
      can_trace(sheet, account, morning, seat)
    }
  } by {
    true_account_can_be_traced(held, held.run().sales, account, morning, seat)
  }
}

proof fn true_account_can_be_traced(
  held: Auction,
  sales: [Sale],
  account: [Entry],
  morning: Morning,
  seat: Size,
) {
  require auction.is_full_record(held, sales) and fates.is_true_account(held, sales, seat, account)
  require morning.lots == held.lots and are_published(sales, morning.sales)
  claim can_trace(held.runners[seat].orders, account, morning, seat)

  prove every at, sale in sales {
    if sale.runner == seat {
      tells_of(account[sale.order], morning.sales[at])
        and sale.price <= account[sale.order].order.limit
        and held.lots[sale.lot].fish == account[sale.order].order.fish
    }
  }
}

// ## Who wins

pub spec fn points_earned(game: Market, seat: Int) -> Int {
  game.past.sum(morning => morning.dinners.get(seat)?.points else 0)
}

pub spec fn beats(game: Market, seat: Int, other: Int) -> Bool {
  lead = points_earned(game, seat) - points_earned(game, other)
  coins = game.seats.get(seat)?.purse else 0
  lead > 0 or (lead == 0 and coins > (game.seats.get(other)?.purse else 0))
}
