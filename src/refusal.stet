// The reasons for saying no to a player. A command that's refused changes nothing.

pub table Refusal     | message: Str {
  unknown_command     | "that isn't a command; try `help`"
  bad_name            | "a name has 1 to 16 letters, digits or hyphens, and starts with a letter"
  market_exists       | "there's already a market with that name"
  server_full         | "there's no room for another market"
  bad_order           | "write an order like `buy cod at 12 if squid unless hake`; the form is `buy FISH at PRICE ...`"
  unknown_fish        | "the fish are cod, hake, sole, squid, crab and mussels"
  bad_price           | "a price is a whole number from 1 to 99"
  bad_count           | "a condition counts from 1 to 9 lots"
  unclear_condition   | "join fish as in `if cod and hake` or `unless cod or hake`"
  too_many_conditions | "a runner can remember four conditions for each order"
  too_many_openings   | "you've opened a lot of markets; try again later"
  no_such_market      | "there's no market with that name"
  needs_password      | "that market needs a password"
  wrong_password      | "that isn't the password"
  too_many_guesses    | "too many wrong passwords; try again later"
  market_full         | "every seat at that market is taken"
  name_taken          | "a restaurant at that market already has that name"
  wrong_key           | "that key opens no seat at that market"
  not_seated          | "`open`, `join` or `resume` a market first"
  bad_length          | "a game has 1 to 10 mornings, with 1 to 60 minutes to write for each"
  not_host            | "only the host can do that; if they've gone, `leave` and `open` another market"
  too_few_seats       | "a game needs two restaurants; wait for someone, or add a `rival`"
  already_started     | "that game has already started"
  not_started         | "the game hasn't started; the host can `start` it when everyone is here"
  too_many_orders     | "a runner can carry eight orders; `cancel` one first"
  no_such_order       | "you have no order with that number"
  sealed              | "your orders are sealed, and the runner has left"
  new_morning         | "a new morning has just begun; look at its lots first"
  wrong_morning       | "that isn't this morning"
  game_over           | "the game is over; see `scores`"
  no_such_morning     | "that morning's auction hasn't been held"
  nothing_to_study    | "there are no sales to study yet"
  no_such_restaurant  | "nobody here has that name"
  nothing_to_seal     | "you have written no orders; to sit this morning out, send `pass`"
  has_orders          | "you have written orders; `seal` them, or `cancel` them first"
}
