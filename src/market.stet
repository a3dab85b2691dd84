// One game. Nothing here waits or uses a port.
import random { Rng }
import server/store
import ./auction { Auction, Lot, Runner }
import ./boats
import ./fates { Entry }
import ./kitchen { Menu }
import ./names { KeyHash, Name }
import ./orders { Order }
import ./refusal { Refusal }

pub const max_seats = 6
pub const max_orders = 8
pub const allowance = 40  // What each purse gains every morning.

pub type Mornings = Int where 1 <= it <= 10

// What only a restaurant's owner may see. The way to it from outside is `Market.papers`.
pub data Papers { speciality: Menu, orders: List<Order> = [] }

pub type Seat {
  pub readonly name: Name,
  pub readonly purse: Size = 0,
  key: KeyHash,
  papers: Papers = Papers { speciality: :fish_pie },  // The real one is dealt at the start.
}

pub Seat is store.Row

pub type Phase = gathering | writing

pub type Market {
  pub readonly seats: List<Seat>,
  pub readonly phase: Phase = :gathering,
  pub readonly mornings: Mornings = 1,
  pub readonly lots: List<Lot> = [],   // for the coming dawn
  pub readonly line: List<Size> = [],  // the seats, in order of priority
} where seats.size <= max_seats

pub Market is store.Row

pub fn Market.new(founder: Name, key: KeyHash) -> Market {
  Market { seats: [Seat { name: founder, key }] }
}

// Returns the position of the seat that this key opens.
pub fn Market.seat_of(self, key: KeyHash) -> Size {
  @seats.find_where(seat => seat.key == key) else fail Refusal.wrong_key
}

pub fn Market.papers(self, key: KeyHash) -> Papers { @seats[@seat_of(key)].papers }

// ## Gathering

pub fn Market.has_room(self) -> Bool { @phase is :gathering and @seats.size < max_seats }

pub fn Market.join(edit self, name: Name, key: KeyHash) {
  if @phase is not :gathering { fail Refusal.already_started }
  if not @has_room() { fail Refusal.market_full }
  if @seats.any(seat => seat.name == name) { fail Refusal.name_taken }
  @seats.push(Seat { name, key })
}

pub fn Market.start(edit self, mornings: Mornings, edit rng: Rng) {
  if @phase is not :gathering { fail Refusal.already_started }
  if @seats.size < 2 { fail Refusal.too_few_seats }

  @mornings = mornings
  for at, speciality in rng.sample(kitchen.specialities, @seats.size) {
    @seats[at].papers.speciality = speciality
  }

  @line = List.filled_by(@seats.size, at => at)
  rng.shuffle(edit @line)
  @begin_morning(edit rng)
}

// ## Before dawn

fn Market.begin_morning(edit self, edit rng: Rng) {
  @phase = :writing
  @lots = boats.land_catch(@seats.size, edit rng)
  for edit seat in @seats { seat.purse += allowance }
}

pub fn Market.check_writing(self) {
  match @phase {
    :gathering => fail Refusal.not_started
    :writing => {}
  }
}

pub fn Market.write(edit self, key: KeyHash, take order: Order) {
  @check_writing()
  at = @seat_of(key)
  if @seats[at].papers.orders.size >= max_orders { fail Refusal.too_many_orders }
  @seats[at].papers.orders.push(order)
}

// Orders are numbered from 1, and the later ones move up.
pub fn Market.cancel(edit self, key: KeyHash, number: Int) {
  @check_writing()
  at = @seat_of(key)
  if not (1 <= number <= @seats[at].papers.orders.size) { fail Refusal.no_such_order }
  _ = @seats[at].papers.orders.remove(number - 1)
}

fn Seat.runner(self) -> Runner { Runner { purse: @purse, orders: @papers.orders } }

// Returns what this owner's orders would do if no other runner came.
pub fn Market.rehearse(self, key: KeyHash) -> List<Entry> {
  @check_writing()
  alone = Auction { lots: @lots, runners: [@seats[@seat_of(key)].runner()], line: [0] }
  fates.trace_orders(alone, alone.run().sales, 0)
}
