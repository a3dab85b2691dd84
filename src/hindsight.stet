// Works out what limit an order needed on a past morning. Holding the auction again would give away
// the rivals' losing orders, so this goes only by what's public and the owner's own account.
//
// Each limit is tried in turn, by following the morning's sales for as long as they'd have been the
// same with that limit.
import ./auction { Auction, Runner, Sale }
import ./fates { Entry }
import ./fish { Price }
import ./market { Morning, PublicSale }

// ## What the owner knows

// A morning as the owner in `seat` knows it.
pub type Hindsight {
  seat: Size,
  known: Auction,  // The rivals' sheets are blank. It's only asked who could bid, and never run.
  sales: List<PublicSale>,
  turns: List<Turn>,      // one for each sale
  purchases: List<Sale>,  // the owner's, each with the order that made it
}

// Whose turn a sale was: one of the owner's orders, a rival who is known to have been ahead of the
// owner in the line at that moment, or any other rival.
type Turn = own_order(Size) | rival_ahead | other_rival

// `line` is the line as it stands now, which is how the last of the `past` mornings left it.
pub fn of_last_morning(past: [Morning], seat: Size, account: [Entry], line: [Size]) -> Hindsight {
  last = past.size - 1
  purses = List.filled_by(line.size, at => market.purse_after(past[..last], at))
  Hindsight(past[last], seat, account, purses, line)
}

// `purses` is what each runner set out with, and `line_left` is the line that the morning left.
fn Hindsight.new(
  morning: Morning,
  seat: Size,
  account: [Entry],
  purses: [Size],
  line_left: [Size],
) -> Hindsight {
  runners = List.filled_by(purses.size, at => Runner {
    purse: purses[at],
    orders: if at == seat { account.map(entry => entry.order) } else { [] },
  })

  purchases = morning.sales.filter(sale => sale.buyer == seat).map(sale => Sale {
    tick: sale.tick,
    lot: sale.lot,
    fish: morning.lots[sale.lot].fish,
    price: sale.price,
    runner: seat,
    order: order_that_bought(account, sale.lot),
    was_tie: sale.was_tie,
  })

  turns = match morning.line {
    some(line) => follow_line(ahead_in(line, seat), morning.sales, seat, account)
    none => turns_without_line(line_left, morning.sales, seat, account)
  }

  known = Auction { lots: morning.lots, runners, line: line_left }
  Hindsight { seat, known, sales: morning.sales, turns, purchases }
}

fn order_that_bought(account: [Entry], lot: Size) -> Size {
  account.find_where(entry => entry.fate is :bought(bought, _, _) and bought == lot)
    else panic("every purchase is in its buyer's account")
}

fn ahead_in(line: [Size], seat: Size) -> [Size] {
  line[..line.find(seat) else panic("every seat is in the line")]
}

// Returns each sale's turn, given the rivals who are known to have been `ahead` at first. The
// winner of a tie goes to the back.
fn follow_line(ahead: [Size], sales: [PublicSale], seat: Size, account: [Entry]) -> List<Turn> {
  var turns = List<Turn>(), still_ahead = copy ahead
  for sale in sales {
    if sale.buyer == seat {
      turns.push(:own_order(order_that_bought(account, sale.lot)))
      if sale.was_tie {
        // Now every rival is ahead, though only those who buy will be asked about.
        still_ahead = sales.map(each => each.buyer).filter(buyer => buyer != seat)
      }
    } else {
      turns.push(if still_ahead.has(sale.buyer) { :rival_ahead } else { :other_rival })
      if sale.was_tie { still_ahead.retain(rival => rival != sale.buyer) }
    }
  }

  turns
}

// An older server saved no line with a morning, but two things still show that a rival was ahead.
fn turns_without_line(
  line_left: [Size],
  sales: [PublicSale],
  seat: Size,
  account: [Entry],
) -> List<Turn> {
  // Whoever ended up ahead of an owner who never went to the back was ahead all along.
  has_gone_back = sales.any(sale => sale.buyer == seat and sale.was_tie)
  ahead: [Size] = if has_gone_back { [] } else { ahead_in(line_left, seat) }
  var turns = follow_line(ahead, sales, seat, account)

  // A rival who bought before the owner in the same tick was ahead then.
  for at, sale in sales {
    is_before_owner = sales[at..].any(later => later.tick == sale.tick and later.buyer == seat)
    if sale.buyer != seat and is_before_owner { turns[at] = :rival_ahead }
  }

  turns
}

// A point at which the runners read their orders: as a tick begins, and again after each sale.
data Point {
  tick: Size,
  earlier: [PublicSale],
  purchases: [Sale],  // the owner's so far
  rest_of_tick: [PublicSale],
  next_turn: Turn?,  // none if the tick has no more sales
}

// The point in this tick at which `made` sales had been made.
fn Hindsight.point(self, tick: Size, made: Size) -> Point {
  earlier = @sales[..made]
  rest_of_tick = @sales[made..@sales.partition_point(sale => sale.tick <= tick)]
  Point {
    tick,
    earlier,
    purchases: @purchases[..earlier.count(sale => sale.buyer == @seat)],
    rest_of_tick,
    next_turn: if rest_of_tick.is_empty() { none } else { @turns[made] },
  }
}

// Every point at which a lot could still be on offer, in order.
fn Hindsight.points(self) -> List<Point> {
  var points = List<Point>()
  for tick in 0..auction.closing_tick {
    if @known.lots.all(lot => lot.last_tick() < tick) { break }
    first = @sales.partition_point(sale => sale.tick < tick)
    last = @sales.partition_point(sale => sale.tick <= tick)
    for made in first..=last { points.push(@point(tick, made)) }
  }

  points
}

// ## Trying each limit

pub data Purchase { limit: Price, lot: Size, tick: Size }

// `enough` has the lowest limit that's sure to have bought a lot without meeting a tie. `is_open`
// says that a lower one, or any if there's none, might have too, depending on the rivals' orders.
pub data Need { enough: Purchase?, is_open: Bool }

pub fn Hindsight.need_of(self, order: Size) -> Need {
  points = @points()
  var trial = Trial { tried: @known, seat: @seat, order }, is_open = false
  for limit in 1..=99 {
    trial.tried.runners[@seat].orders[order].limit = limit
    match @follow_sales(trial, points) {
      :buys(lot, tick) => return Need { enough: Purchase { limit, lot, tick }, is_open }
      :unknown => is_open = true
      :not_enough => {}
    }
  }

  Need { enough: none, is_open }
}

// The auction as the owner knows it, but with a new limit for one of their orders.
data Trial { tried: Auction, seat: Size, order: Size }

// A lot that the order can take.
data Chance { lot: Size, price: Price }

// The price at which the order could take a lot in `tick`, if nothing were sold after this point.
fn Trial.bid(self, point: Point, tick: Size, lot: Size) -> Price? {
  price = try @tried.bid(point.purchases, tick, @seat, @order, lot)
  if point.earlier.any(sale => sale.lot == lot) { none } else { price }
}

// As in the auction, an order goes for the cheapest lot that it can take, or the first of equals.
fn Trial.chance_at(self, point: Point) -> Chance? {
  var best: Chance? = none
  for lot in 0..@tried.lots.size {
    price = @bid(point, point.tick, lot) else continue
    if best is some(cheapest) and cheapest.price <= price { continue }
    best = Chance { lot, price }
  }

  best
}

// A limit that meets a tie is `not_enough`, whoever would win it.
type Verdict = buys(lot: Size, tick: Size) | not_enough | unknown

fn Hindsight.follow_sales(self, trial: Trial, points: [Point]) -> Verdict {
  var is_line_in_doubt = false
  for point in points {
    if is_line_in_doubt and depends_on_line(point.rest_of_tick) {
      return once_sales_differ(trial, point)
    }

    if @verdict_at(trial, point) is some(verdict) { return verdict }

    // If the order stays out of a tie that it lost, the winner may keep their place.
    if owner_bids_for_next(trial.tried, point) != owner_bids_for_next(@known, point) {
      is_line_in_doubt = true
    }
  }

  :not_enough
}

// Returns none if the morning would have gone on from this point as it did.
fn Hindsight.verdict_at(self, trial: Trial, point: Point) -> Verdict? {
  if trial.chance_at(point) is some(chance) {
    // The order waits for an earlier one of the owner's, and for a rival who is ahead. If that
    // rival takes its lot, it has lost a tie.
    match point.next_turn {
      some(:own_order(other)) if other < trial.order => {}
      some(:rival_ahead) => if point.rest_of_tick[0].lot == chance.lot { return :not_enough }
      else => return @judge_chance(chance, point)
    }
  }

  // With this limit, the order wouldn't have made its purchase.
  if point.next_turn == :own_order(trial.order) { return once_sales_differ(trial, point) }
  none
}

// Whether the tick's next sale was a rival's, of a lot that one of the owner's orders could take.
fn owner_bids_for_next(known: Auction, point: Point) -> Bool {
  next = point.rest_of_tick.first() else return false
  known.is_contested(point.purchases, point.tick, next.buyer, next.lot)
}

fn is_unopposed(sale: PublicSale, buyer: Size) -> Bool { sale.buyer == buyer and not sale.was_tie }

fn depends_on_line(sales: [PublicSale]) -> Bool {
  sales.any(sale => not is_unopposed(sale, sales[0].buyer))
}

// From this point on, the rivals' secret orders decide the sales. All that's known is whether any
// lot is still within the order's reach.
fn once_sales_differ(trial: Trial, point: Point) -> Verdict {
  next = point.rest_of_tick[0]

  // Whoever lost this tie could buy nothing else, so they'd have gone for its lot in any case.
  is_spoken_for =
    next.was_tie and point.rest_of_tick[1..].all(sale => is_unopposed(sale, next.buyer))
  for at, lot in trial.tried.lots {
    if lot.last_tick() < point.tick or (at == next.lot and is_spoken_for) { continue }
    if trial.bid(point, lot.last_tick(), at) is not none { return :unknown }
  }

  :not_enough
}

// ## Whether there would have been a tie

// The order can take a lot, and nobody is known to go first. Would a rival have been bidding too?
// The sales show who wanted the lot when it went, or when the tick ended. But a rival's purchase
// before then may have enabled or canceled an order for it.
fn Hindsight.judge_chance(self, chance: Chance, point: Point) -> Verdict {
  rest = point.rest_of_tick
  between = rest[..rest.find_where(sale => sale.lot == chance.lot) else rest.size]
  unsure = between
    .map(sale => sale.buyer)
    .filter(buyer => buyer != @seat and @coins_at(point, buyer) >= chance.price)

  if rest.get(between.size) is some(sale) and not is_unopposed(sale, @seat) {
    is_sure_buyer = sale.buyer != @seat and not unsure.has(sale.buyer)
    is_sure_loser = sale.was_tie
      and unsure.all(rival => rival == sale.buyer)
      and not owner_bids_for_next(@known, @point(point.tick, point.earlier.size + between.size))
    return if is_sure_buyer or is_sure_loser { :not_enough } else { :unknown }
  }

  // Nobody is known to be behind the owner, so the order's turn may only have come once a rival had
  // won a tie and gone to the back.
  may_tie = unsure.any(rival => {
    between.any(sale => sale.buyer == rival and sale.was_tie)
      or not @has_let_pass(rival, chance, point)
  })

  if may_tie { :unknown } else { :buys(chance.lot, point.tick) }
}

fn Hindsight.coins_at(self, point: Point, rival: Size) -> Int {
  @known.runners[rival].purse - market.spent_by(point.earlier, rival)
}

// Whether a rival has passed up that fish, at that price or less, and bought nothing since.
fn Hindsight.has_let_pass(self, rival: Size, chance: Chance, point: Point) -> Bool {
  earlier = point.earlier
  last = earlier.find_last_where(sale => sale.buyer == rival)
  (since, first_tick) = last.map(at => (earlier[at + 1..], earlier[at].tick)) else (earlier, 0)
  for at, lot in @known.lots {
    if lot.fish != @known.lots[chance.lot].fish { continue }
    if since.any(sale => sale.lot == at and sale.price <= chance.price and not sale.was_tie) {
      return true
    }

    // The last tick that ended with this lot on offer.
    sold_in = earlier.first_where(sale => sale.lot == at)?.tick else point.tick
    tick = min(sold_in - 1, lot.last_tick())
    if tick >= first_tick and lot.price_at(tick) is some(price) and price <= chance.price {
      return true
    }
  }

  false
}
