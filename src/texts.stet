// The words that never change.

pub const greeting = "* Welcome to the Fish Market. Send `help` to see the commands."

pub const help = """
  Before a game:
    markets                  list the markets that have a free seat
    open MARKET NAME         open a market, with your restaurant in the first seat
    join MARKET NAME         take a seat
    resume MARKET KEY        come back to your seat
    start [MORNINGS]         begin, for 5 mornings unless you say
  Before each dawn:
    board                    see the lots and how their prices will fall
  At any time:
    menus, help, quit
  """
