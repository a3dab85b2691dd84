// Turns a line from a player into a command.
import ./names { Name }
import ./refusal { Refusal }

pub type Command = | open(market: Name, restaurant: Name)

pub fn parse(line: [u8]) -> Command {
  text = line.utf8_lossy().lower_ascii()
  match text.words().list() {
    ["open", market, restaurant] => :open(parse_name(market), parse_name(restaurant))
    else => fail Refusal.unknown_command
  }
}

fn parse_name(word: Str) -> Name { Name.of(word) else fail Refusal.bad_name }
