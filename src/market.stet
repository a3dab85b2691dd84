// One game. Nothing here waits or uses a port.
part market_rules

import server/store
import ./auction { Auction, Lot, Runner, Sale }
import ./boats
import ./dice { Dice }
import ./fates { Entry }
import ./fish { Price }
import ./house
import ./kitchen { Dinner, Menu }
import ./names { KeyHash, Name, PasswordHash }
import ./orders { max_orders, Order }
import ./refusal { Refusal }

pub const max_seats = 6
pub const allowance = 40   // What each purse gains every morning.
const keep_unplayed = 24h  // How long a market is kept before its game starts, and after it ends.

pub type Mornings = Int where 1 <= it <= 10
pub type Minutes = Int where 1 <= it <= 60

// How many mornings a game has, and how long the owners may take over each one's orders.
pub data Length { mornings: Mornings = 5, minutes: Minutes = 10 }

// What only a restaurant's owner may see. The way to it from outside is `Market.papers`.
pub data Papers {
  speciality: Menu,
  orders: List<Order> = [],
  accounts: List<List<Entry>> = [],  // what became of the orders, on each past morning
}

// Saved games keep the name that the field first had.
pub Papers is store.Row { accounts as "traces" }

// What everyone learns of a morning. It doesn't say which order made a sale, or at what limit.
pub data PublicSale { tick: Size, lot: Size, price: Price, buyer: Size, was_tie: Bool }

pub data Morning {
  lots: List<Lot>,
  sales: List<PublicSale>,
  dinners: List<Dinner>,
  line: List<Size>? = none,  // as the auction opened, or none if an older server saved the morning
}

pub type Seat {
  pub readonly name: Name,
  pub readonly purse: Size = 0,
  pub readonly is_sealed: Bool = false,
  key: KeyHash?,                                      // what opens it, while a player holds it
  left_after_end: Bool = false,                       // which only `holder` reads
  papers: Papers = Papers { speciality: :fish_pie },  // The real one is dealt at the start.
}

pub Seat is store.Row

// The house holds the seats of its own rivals, and of owners who left a running game. An owner who
// left only once the game was over is a `former_player`, since the house never played for them.
pub type Holder = player | house | former_player

pub fn Seat.holder(self) -> Holder {
  if @key is not none { :player } else if @left_after_end { :former_player } else { :house }
}

pub type Phase = gathering | writing | over

pub type Market {
  pub readonly seats: List<Seat>,
  pub readonly phase: Phase = :gathering,
  pub readonly due: Moment,  // when this phase, or this morning, ends by itself
  pub readonly length: Length = Length {},
  pub readonly lots: List<Lot> = [],   // for the coming dawn
  pub readonly line: List<Size> = [],  // the seats, in order of priority
  pub readonly past: List<Morning> = [],
  password: PasswordHash? = none,
} where seats.size <= max_seats
  // A dawn relies on these, so that it can't panic and leave its market stuck.
  claim match @phase {
    :gathering => @past.size == 0
    :writing => @past.size < @length.mornings
    :over => @past.size == @length.mornings
  }
  claim if @phase is not :gathering {
    every at in 0..@seats.size { @line.has(at) } and every at in @line { at < @seats.size }
  }
  claim every seat in @seats {
    seat.papers.accounts.size == @past.size
      and seat.purse <= allowance * (@past.size + if @phase is :writing { 1 } else { 0 })
  }
  // Until the game is over, the house holds every seat that no player does.
  claim if @phase is not :over {
    every seat in @seats { not seat.left_after_end }
  }
  // Whatever anyone does, sealed orders reach the dawn unchanged.
  claim every pub method { keeps_sealed_orders(old self, self) }
  // Nor can anyone rewrite a past morning, or make or lose a coin.
  claim every pub method { (old @past).is_prefix_of(@past) }
  claim every pub method {
    if has_true_books(old self) { has_true_books(self) }
  }
  // Once the game is over, nothing changes its result, or who is said to have played.
  claim every pub method {
    if old @phase is :over { has_same_result(old self, self) }
  }
  // There's no other way to do what only the host may.
  claim every pub method except [start] {
    if old @phase is :gathering { @phase is :gathering }
  }
  claim every pub method except [add_rival] {
    if @phase is :gathering { rival_count(self) == rival_count(old self) }
  }
  // Nor is there a way around the password.
  claim every pub method { @password == old @password }
  claim every pub method except [join] { seats_nobody_new(old self, self) }

pub Market is store.Row

pub fn Market.new(
  founder: Name,
  key: KeyHash,
  now: Moment,
  take password: PasswordHash? = none,
) -> Market {
  claim result.password == old password

  Market { seats: [Seat { name: founder, key }], due: now + keep_unplayed, password }
}

// Returns the position of the seat that this key opens.
pub fn Market.seat_of(self, key: KeyHash) -> Size {
  @seats.find_where(seat => seat.key == key) else fail Refusal.wrong_key
}

pub fn Market.papers(self, key: KeyHash) -> Papers {
  // A key shows only the papers of a seat that it opens.
  claim succeeds == @seats.any(seat => seat.key == key)
  claim if succeeds {
    @seats.any(seat => seat.key == key and seat.papers == result)
  }

  @seats[@seat_of(key)].papers
}

// ## Gathering

fn Market.has_room(self) -> Bool { @phase is :gathering and @seats.size < max_seats }

pub fn Market.is_listed(self) -> Bool { @has_room() and @password is none }

pub fn Market.has_password(self) -> Bool { @password is not none }

// A market without a password ignores one that's given.
pub fn Market.check_password(self, given: Str?) {
  password = @password else return
  if not password.matches(given else fail Refusal.needs_password) { fail Refusal.wrong_password }
}

pub fn Market.join(edit self, name: Name, key: KeyHash, password: Str? = none) {
  claim if fails { self == old self }
  claim if not admits(old self, password) {
    if password is none { fails Refusal.needs_password } else { fails Refusal.wrong_password }
  } else {
    succeeds == has_seat_for(old self, name)
  }

  @check_password(password)
  @add_seat(name, key)
}

// The earliest seated player who is still here. Only a deserted market has none.
pub fn Market.host(self) -> Size? { @seats.find_where(seat => seat.holder() is :player) }

fn Market.check_host(self, key: KeyHash) {
  if @phase is not :gathering { fail Refusal.already_started }
  if not (@host() is some(at) and @seats[at].key == key) { fail Refusal.not_host }
}

pub fn Market.add_rival(edit self, key: KeyHash) {
  claim if succeeds { is_hosted_by(old self, key) } else { self == old self }

  @check_host(key)
  name = house.chefs.first_where(chef => @seats.all(seat => seat.name != chef))
    else fail Refusal.market_full
  @add_seat(name, none)
}

fn Market.add_seat(edit self, name: Name, key: KeyHash?) {
  if @phase is not :gathering { fail Refusal.already_started }
  if not @has_room() { fail Refusal.market_full }
  if @seats.any(seat => seat.name == name) { fail Refusal.name_taken }
  @seats.push(Seat { name, key })
}

pub fn Market.start(edit self, key: KeyHash, length: Length, now: Moment, edit dice: Dice) {
  claim if fails { self == old self }
  claim if old @phase is not :gathering {
    fails Refusal.already_started
  } else if not is_hosted_by(old self, key) {
    fails Refusal.not_host
  } else if old @seats.size < 2 {
    fails Refusal.too_few_seats
  } else {
    succeeds and @phase is :writing
  }

  @check_host(key)
  if @seats.size < 2 { fail Refusal.too_few_seats }

  @length = length
  for at, speciality in dice.specialities.sample(kitchen.specialities, @seats.size) {
    @seats[at].papers.speciality = speciality
  }

  @line = List.filled_by(@seats.size, at => at)
  dice.board.shuffle(edit @line)
  @begin_morning(now, edit dice)
}

// ## Before dawn

fn Market.begin_morning(edit self, now: Moment, edit dice: Dice) {
  proved require @past.size < @length.mornings
  proved require every seat in @seats { seat.purse <= allowance * @past.size }
  proved require every at in 0..@seats.size { @line.has(at) }
    and every at in @line { at < @seats.size }
  claim @phase is :writing and @due == now + 1m * @length.minutes
  claim @length == old @length and @line == old @line and @past == old @past
  claim @seats.size == old @seats.size
  claim every at, seat in old @seats { has_woken(seat, @seats[at]) }

  @phase = :writing
  @due = now + 1m * @length.minutes
  @lots = boats.land_catch(@seats.size, edit dice.board)
  for edit seat in @seats {
    seat.purse += allowance
    if seat.holder() is :house { seat.let_house_write(@lots, edit dice) }
  }
}

fn Seat.let_house_write(edit self, lots: [Lot], edit dice: Dice) {
  @papers.orders = house.write_orders(lots, @papers.speciality, @purse, edit dice.house)
  @is_sealed = true
}

pub fn Market.check_writing(self) {
  match @phase {
    :gathering => fail Refusal.not_started
    :writing => {}
    :over => fail Refusal.game_over
  }
}

// A line that names no morning is for the one that's being written.
pub fn Market.check_morning(self, named: Int?) {
  @check_writing()
  if named is some(number) and number != @past.size + 1 { fail Refusal.wrong_morning }
}

// Returns the position of this key's seat, if its orders may still be changed.
fn Market.unsealed_seat(self, key: KeyHash) -> Size {
  @check_writing()
  at = @seat_of(key)
  if @seats[at].is_sealed { fail Refusal.sealed }
  at
}

pub fn Market.write(edit self, key: KeyHash, take order: Order) {
  // The order goes at the end of the sheet if there's room, and nothing else changes.
  claim if open_sheet(old self, key) is some(sheet) and sheet.size < 8 {
    succeeds and is_rewritten(old self, self, key, sheet + [old order])
  } else {
    fails and self == old self
  }

  at = @unsealed_seat(key)
  if @seats[at].papers.orders.size >= max_orders { fail Refusal.too_many_orders }
  @seats[at].papers.orders.push(order)
}

// Orders are numbered from 1, and the later ones move up.
pub fn Market.cancel(edit self, key: KeyHash, number: Int) {
  // Just that order is struck out, and nothing else changes.
  claim if open_sheet(old self, key) is some(sheet) and 1 <= number <= sheet.size {
    succeeds and is_rewritten(old self, self, key, sheet.without(number - 1))
  } else {
    fails and self == old self
  }

  at = @unsealed_seat(key)
  if not (1 <= number <= @seats[at].papers.orders.size) { fail Refusal.no_such_order }
  _ = @seats[at].papers.orders.remove(number - 1)
}

pub fn Market.change_limit(edit self, key: KeyHash, number: Int, limit: Price) {
  // Just that order's limit is replaced, and nothing else changes.
  claim if open_sheet(old self, key) is some(sheet) and 1 <= number <= sheet.size {
    succeeds and is_rewritten(old self, self, key, sheet.with_item_at(number - 1, Order {
      ..sheet[number - 1],
      limit,
    }))
  } else {
    fails and self == old self
  }

  at = @unsealed_seat(key)
  if not (1 <= number <= @seats[at].papers.orders.size) { fail Refusal.no_such_order }
  @seats[at].papers.orders[number - 1].limit = limit
}

fn Seat.runner(self) -> Runner { Runner { purse: @purse, orders: @papers.orders } }

// An empty sheet needs a `pass`, or a seal that just missed the dawn would waste the next morning.
pub fn Market.seal(edit self, key: KeyHash, morning: Int?, now: Moment, edit dice: Dice) {
  claim never panics
  claim if open_sheet(old self, key) is some(sheet)
      and sheet.size > 0
      and is_for(old self, morning) {
    succeeds and is_handed_in(old self, self, key, now)
  } else {
    fails and self == old self
  }

  @check_morning(morning)
  at = @unsealed_seat(key)
  if @seats[at].papers.orders.is_empty() { fail Refusal.nothing_to_seal }
  @finish_writing(at, now, edit dice)
}

pub fn Market.pass(edit self, key: KeyHash, morning: Int?, now: Moment, edit dice: Dice) {
  claim never panics
  claim if open_sheet(old self, key) is some(sheet)
      and sheet.size == 0
      and is_for(old self, morning) {
    succeeds and is_handed_in(old self, self, key, now)
  } else {
    fails and self == old self
  }

  @check_morning(morning)
  at = @unsealed_seat(key)
  if not @seats[at].papers.orders.is_empty() { fail Refusal.has_orders }
  @finish_writing(at, now, edit dice)
}

// The last owner to finish brings the dawn.
fn Market.finish_writing(edit self, at: Size, now: Moment, edit dice: Dice) {
  proved require @phase is :writing
  claim any sealed: Market {
    is_sealed_at(old self, sealed, at) and waits_for_last_seal(sealed, self, now)
  }

  @seats[at].is_sealed = true
  if @seats.all(seat => seat.is_sealed) { @hold_auction(now, edit dice) }
}

// ## Leaving

// While a game runs, the house takes the restaurant over, so that the others needn't wait.
pub fn Market.leave(edit self, key: KeyHash, now: Moment, edit dice: Dice) {
  claim never panics
  claim if seat_opened_by(old self, key) is some(seat) {
    succeeds and has_left(old self, self, seat, now)
  } else {
    fails and self == old self
  }

  at = @seat_of(key)
  if @phase is :gathering {
    _ = @seats.remove(at)
    return
  }

  @seats[at].key = none
  if @phase is :over {
    @seats[at].left_after_end = true
    return
  }

  if not @seats[at].is_sealed {
    @seats[at].let_house_write(@lots, edit dice)
    @finish_writing(at, now, edit dice)
  }
}

pub fn Market.is_deserted(self) -> Bool { @host() is none }

// ## Dawn

// At the deadline, each runner leaves with whatever has been written, sealed or not.
pub fn Market.keep_time(edit self, now: Moment, edit dice: Dice) {
  claim never panics
  claim if old @phase is :writing and now >= old @due {
    is_dawn(old self, self, now)
  } else {
    self == old self
  }

  if @phase is :writing and now >= @due { @hold_auction(now, edit dice) }
}

pub fn Market.has_expired(self, now: Moment) -> Bool { @phase is not :writing and now >= @due }

fn Market.hold_auction(edit self, now: Moment, edit dice: Dice) {
  proved require @phase is :writing
  claim is_dawn(old self, self, now)
  claim if has_true_books(old self) { has_true_books(self) }
  claim never panics
  claim terminates

  spec before = self
  held = Auction { lots: @lots, runners: @seats.map(seat => seat.runner()), line: @line }
  outcome = held.run()

  var dinners = List<Dinner>()
  for at in 0..@seats.size {
    invariant dinners.size == at and @seats.size == before.seats.size
    invariant every waiting in at..@seats.size { @seats[waiting] == before.seats[waiting] }
    invariant every done in 0..at {
      is_settled(before.seats[done], @seats[done], dinners[done], held, outcome.sales, done)
        and @seats[done].purse == before.seats[done].purse - auction.total_paid(outcome.sales, done)
        and @seats[done].papers.orders.is_empty()
        and not @seats[done].is_sealed
    }

    dinners.push(@seats[at].settle(held, outcome.sales, at))
  }

  @past.push(Morning { lots: held.lots, sales: publish(outcome.sales), dinners, line: held.line })
  @line = outcome.line

  if @past.size < @length.mornings {
    @begin_morning(now, edit dice)
  } else {
    @phase = :over
    @due = now + keep_unplayed
  }

  proof dawn_keeps_the_books(before, self, now)
}

pub fn publish(sales: [Sale]) -> List<PublicSale> {
  sales.map(sale => PublicSale {
    tick: sale.tick,
    lot: sale.lot,
    price: sale.price,
    buyer: sale.runner,
    was_tie: sale.was_tie,
  })
}

// Pays for the runner's basket, cooks it, and leaves a clean sheet for the next morning.
fn Seat.settle(edit self, held: Auction, sales: [Sale], runner: Size) -> Dinner {
  proved require runner < held.runners.size and auction.is_full_record(held, sales)
  claim is_settled(old self, self, result, held, sales, runner)

  @purse -= auction.spent(sales, runner)
  @papers.accounts.push(fates.account_of(held, sales, runner))
  @papers.orders.clear()
  @is_sealed = false
  Dinner(auction.basket(sales, runner), @papers.speciality)
}

// ## Scores

pub fn Market.score(self, seat: Size) -> Int {
  claim result == points_earned(self, seat)

  @past.sum(morning => morning.dinners[seat].points)
}

// Returns each seat's place, which is 1 for the leaders. Points decide, and then the coins that are
// left. Restaurants that are level on both share a place.
pub fn Market.places(self) -> List<Int> {
  claim result.size == @seats.size
  claim every seat, place in result {
    (place == 1) == every other in 0..@seats.size { not beats(self, other, seat) }
  }

  rank(List.filled_by(@seats.size, at => (@score(at), @seats[at].purse)))
}

fn rank(standings: [(Int, Int)]) -> List<Int> {
  claim result.size == standings.size
  claim every seat, own in standings {
    (result[seat] == 1) == every other in standings { other <= own }
  }

  standings.map(own => 1 + standings.count(other => other > own))
}

// ## Purses

pub fn spent_by(sales: [PublicSale], seat: Size) -> Int {
  claim never panics
  claim result == paid_in_public(sales, seat) and 0 <= result <= 99 * sales.size

  sales.filter(sale => sale.buyer == seat).sum(sale => sale.price)
}

// What a restaurant's purse holds on the morning that follows these.
pub fn purse_after(past: [Morning], seat: Size) -> Size {
  allowance * (past.size + 1) - past.sum(morning => spent_by(morning.sales, seat))
}

// Whether each purse is what it was given, less the public prices of what it bought.
pub fn Market.books_balance(self) -> Bool {
  claim never panics
  claim terminates
  claim result == has_true_books(self)

  mornings_begun = @past.size + if @phase is :writing { 1 } else { 0 }
  for at, seat in @seats {
    paid = @past.sum(morning => spent_by(morning.sales, at))
    if seat.purse != mornings_begun * allowance - paid { return false }
  }

  true
}
