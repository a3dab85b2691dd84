// Tries an owner's orders alone, or against stand-ins, who bid as the rivals bought on a past
// morning. This is outside `market`, so that it has no way to the rivals' papers.
import ./auction { Auction, Lot, Runner }
import ./fates { Entry }
import ./kitchen { Dinner, Menu }
import ./market { Market, Morning, PublicSale }
import ./names { KeyHash }
import ./orders { Order }

// What one owner knows of the coming dawn.
pub data Stage {
  lots: List<Lot>,
  line: List<Size>,
  purses: List<Size>,
  seat: Size,
  sheet: List<Order>,
  speciality: Menu,
} where seat < purses.size

pub fn Stage.new(game: Market, key: KeyHash) -> Stage {
  claim never panics

  game.check_writing()
  papers = game.papers(key)
  Stage {
    lots: game.lots,
    line: game.line,
    purses: game.seats.map(seat => seat.purse),
    seat: game.seat_of(key),
    sheet: papers.orders,
    speciality: papers.speciality,
  }
}

// Returns what the owner's orders would do if no other runner came.
pub fn Stage.rehearse_alone(self) -> List<Entry> {
  claim never panics

  runner = Runner { purse: @purses[@seat], orders: @sheet }
  alone = Auction { lots: @lots, runners: [runner], line: [0] }
  fates.account_of(alone, alone.run().sales, 0)
}

// The sales that would be made, and how the owner would fare.
pub data Rehearsal { sales: List<PublicSale>, account: List<Entry>, dinner: Dinner, spent: Int }

pub fn Stage.rehearse_against(self, morning: Morning) -> Rehearsal {
  claim result.sales == market.publish(@auction_against(morning).run().sales)

  held = @auction_against(morning)
  sales = held.run().sales
  Rehearsal {
    sales: market.publish(sales),
    account: fates.account_of(held, sales, @seat),
    dinner: Dinner(auction.basket(sales, @seat), @speciality),
    spent: auction.spent(sales, @seat),
  }
}

fn Stage.auction_against(self, morning: Morning) -> Auction {
  runners = List.filled_by(@purses.size, at => Runner {
    purse: @purses[at],
    orders: if at == @seat { @sheet } else { stand_in_orders(morning, at) },
  })

  Auction { lots: @lots, runners, line: @line }
}

fn stand_in_orders(morning: Morning, buyer: Size) -> List<Order> {
  claim market.repeats_purchases(result, morning, buyer)

  morning.sales
    .filter(sale => sale.buyer == buyer)
    .map(sale => Order { fish: morning.lots[sale.lot].fish, limit: sale.price })
}

// A rehearsal gives just the sales that a real dawn would, if the rivals wrote their stand-ins'
// orders. Nothing calls this.
pub fn matches_a_real_dawn(
  game: Market,
  key: KeyHash,
  morning: Morning,
  real: Market,
  after: Market,
  now: Moment,
) -> Bool {
  proved require game.phase is :writing and market.is_dawn(real, after, now)
  proved require market.seat_opened_by(game, key) is some(owner)
    and market.has_stand_ins(game, real, owner, morning)
  claim succeeds and result

  stage = Stage(game, key)
  held = stage.auction_against(morning)
  prove market.is_auction_of(real, held)
  proof market.dawn_publishes_its_auction(real, after, now, held)
  stage.rehearse_against(morning).sales == after.past[real.past.size].sales
}
