// The reasons for saying no to a player. A command that's refused changes nothing.

pub table Refusal | message: Str {
  unknown_command | "that isn't a command; try `help`"
  bad_name        | "a name has 1 to 16 letters, digits or hyphens, and starts with a letter"
  market_exists   | "there's already a market with that name"
  server_full     | "there's no room for another market"
}
