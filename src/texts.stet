// The words that never change.

import ./kitchen
import ./market
import ./orders

pub const greeting =
  "* Welcome to the Fish Market. Send `rules` to learn the game, or `help` for the commands."

pub const help = """
  Before a game:
    markets [FROM]           list the markets that anyone can join, from a name on
    open MARKET NAME [password WORD]
                             open a market, with your restaurant in the first seat;
                             with a password, it isn't listed, and `join` needs the word
    join MARKET NAME [password WORD]
                             take a seat
    resume MARKET KEY        come back to your seat
  For the host, who is the earliest player still seated:
    rival                    add a restaurant that the house plays
    start [MORNINGS [MINS]]  begin: 5 mornings, with 10 minutes to write, unless you say
  Before each dawn:
    board                    see the lots and how their prices will fall
    buy FISH at PRICE ...    write an order, such as:
                               buy cod at twelve unless we already have hake
                               buy crab at 9 if sole and cod unless 2 crab
    orders, cancel NUMBER    list your orders, or strike one out
    change NUMBER at PRICE   give an order a new limit, and keep its number
    rehearse [against MORNING]
                             see what your orders would do if no other runner came,
                             or if the others bid as they bought on that morning
    forecast                 rehearse against every past morning, and see a summary
    seal [MORNING]           send your runner off; dawn comes when everyone has
    pass [MORNING]           write no orders this morning
                             name the morning, as in `pass 2`, and a late line is refused
  After it:
    sales [MORNING]          see who bought what, and what they served
    basket [MORNING]         see what became of each of your orders
    needed NUMBER            see what limit that order needed at the last dawn, to buy without
                             a tie, as far as the public sales can tell
    prices                   see what each fish has fetched, over all past mornings
    study NAME               see what a restaurant has paid, and what its speciality could be
  At any time:
    scores, menus, rules, help
    quit                     hang up, and keep your seat
    leave                    give up your seat for good
  """

pub const rules = """
  You own a restaurant, and you're asleep when the fish market opens. So each night you
  write up to {orders.max_orders} orders for a runner, who follows them to the letter.

  Every morning your purse gains {market.allowance} coins, and what you don't spend is kept.
  At dawn all the prices fall at once, each lot at its own pace, until the lot is sold or
  drops through its floor. An order buys one lot, at the first tick when:
    - the price is at or below what you wrote, and your purse can pay it, and
    - every `if` and `unless` holds of what your runner has bought so far that morning.
  So timing matters: `buy cod at 12 unless hake` is only stopped by hake that was bought
  first. `board` shows when each price gets where, and `rehearse` tries your orders out.

  The runners stand in a line. In each tick, the one nearest the front who can buy goes
  first, by its lowest-numbered order, and takes the cheapest lot that fits. If another
  runner could have taken that lot too, it was a tie, and the winner goes to the back.

  In the evening your kitchen serves the best `menus` that the basket can make, each at
  most once. Fish doesn't keep. Your secret speciality scores {kitchen.speciality_bonus} more.
  A speciality shows once it's served, and no two are the same, so working one out is
  fair play. Orders stay secret, but sales are public, so study them to see what your
  rivals want and will pay. `study` shows what one has paid, and `forecast` tries your
  orders against their past purchases, but your rivals may not do the same again.
  After the last morning the most points wins, and then the most coins.

  To try it alone, send these in turn: `open quay ann`, `rival`, `start`.
  """
