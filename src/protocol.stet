// Turns a line from a player into a command.
import ./names { Name }
import ./refusal { Refusal }

pub type Command =
  | help
  | quit
  | markets
  | open(market: Name, restaurant: Name)
  | join(market: Name, restaurant: Name)
  | resume(market: Name, key: Text)

pub fn parse(line: [u8]) -> Command {
  text = line.utf8_lossy().lower_ascii()
  match text.words().list() {
    ["help"] => :help
    ["quit"] => :quit
    ["markets"] => :markets
    ["open", market, restaurant] => :open(parse_name(market), parse_name(restaurant))
    ["join", market, restaurant] => :join(parse_name(market), parse_name(restaurant))
    ["resume", market, key] => :resume(parse_name(market), key)
    else => fail Refusal.unknown_command
  }
}

fn parse_name(word: Str) -> Name { Name.of(word) else fail Refusal.bad_name }
