// The words that never change.

pub const greeting = "* Welcome to the Fish Market. Send `help` to see the commands."

pub const help = """
  Before a game:
    markets                  list the markets that have a free seat
    open MARKET NAME         open a market, with your restaurant in the first seat
    join MARKET NAME         take a seat
    resume MARKET KEY        come back to your seat
    rival                    add a restaurant that the house plays
    start [MORNINGS [MINS]]  begin: 5 mornings, with 10 minutes to write, unless you say
  Before each dawn:
    board                    see the lots and how their prices will fall
    buy FISH at PRICE ...    write an order, such as:
                               buy cod at twelve unless we already have hake
                               buy crab at 9 if sole and cod unless 2 crab
    orders, cancel NUMBER    list your orders, or strike one out
    rehearse                 see what they would do if no other runner came
    seal                     send your runner off; dawn comes when everyone has
    pass                     write no orders this morning
  After it:
    sales [MORNING]          see who bought what, and what they served
    basket [MORNING]         see what became of each of your orders
  At any time:
    scores, menus, help
    quit                     hang up, and keep your seat
    leave                    give up your seat for good
  """
