// Turns a line from a player into a command.
import ./fish { Price }
import ./market { Length, Minutes, Mornings }
import ./names { Name }
import ./numbers
import ./orders { Order }
import ./refusal { Refusal }

pub type Command =
  | help
  | rules
  | quit
  | markets(first: Name?)
  | open(market: Name, restaurant: Name, password: Name?)
  // These stay as text, since a bad name is only refused once the password has passed, and a
  // password that isn't a name is just a wrong one.
  | join(market: Name, restaurant: Text, password: Text?)
  | resume(market: Name, key: Text)
  | rival
  | leave
  | start(Length)
  | board
  | menus
  | buy(Order)
  | cancel(number: Int)
  | change(number: Int, limit: Price)
  | orders
  | rehearse(against: Int?)
  | forecast
  | seal(morning: Int?)
  | pass(morning: Int?)
  | sales(morning: Int?)
  | basket(morning: Int?)
  | needed(number: Int)
  | prices
  | study(restaurant: Text)
  | scores

// A line starts with a command's name, but has words missing or extra.
pub data Misworded { form: Text }

const forms: List<Text> = [
  "help",
  "rules",
  "quit",
  "markets [FROM]",
  "open MARKET NAME [password WORD]",
  "join MARKET NAME [password WORD]",
  "resume MARKET KEY",
  "rival",
  "leave",
  "start [MORNINGS [MINS]]",
  "board",
  "menus",
  "cancel NUMBER",
  "change NUMBER at PRICE",
  "orders",
  "rehearse [against MORNING]",
  "forecast",
  "seal [MORNING]",
  "pass [MORNING]",
  "sales [MORNING]",
  "basket [MORNING]",
  "needed NUMBER",
  "prices",
  "study NAME",
  "scores",
]

// One full stop at the end of a line is ignored, even if there's nothing before it.
pub fn is_blank(line: [u8]) -> Bool { line.trim() is "" | "." }

pub fn parse(line: [u8]) -> Command {
  text = line.utf8_lossy().lower_ascii().replace(",", " ")
  words = text.trim_end().trim_suffix(".").words().list()
  match words {
    ["help"] => :help
    ["rules"] => :rules
    ["quit"] => :quit
    ["markets"] => :markets(none)
    ["markets", first] => :markets(parse_name(first))
    ["open", market, restaurant] => :open(parse_name(market), parse_name(restaurant), none)
    ["open", market, restaurant, "password", word] => {
      :open(parse_name(market), parse_name(restaurant), parse_name(word))
    }
    ["join", market, restaurant] => :join(parse_name(market), restaurant, none)
    ["join", market, restaurant, "password", word] => :join(parse_name(market), restaurant, word)
    ["resume", market, key] => :resume(parse_name(market), key)
    ["rival"] => :rival
    ["leave"] => :leave
    ["start"] => :start(Length {})
    ["start", mornings] => :start(Length { mornings: parse_mornings(mornings) })
    ["start", mornings, minutes] => {
      :start(Length { mornings: parse_mornings(mornings), minutes: parse_minutes(minutes) })
    }
    ["board"] => :board
    ["menus"] => :menus
    ["buy", ..] => :buy(orders.parse(words[1..]))
    ["cancel", number] => :cancel(parse_order_number(number))
    ["change", number, "at", price] => {
      limit = orders.parse_price(price)  // A bad price is refused before a bad number.
      :change(parse_order_number(number), limit)
    }
    ["orders"] => :orders
    ["rehearse"] => :rehearse(none)
    // A word that isn't a number names no morning, but the refusals of `rehearse` come before that.
    ["rehearse", "against", morning] => :rehearse(numbers.parse(morning) else 0)
    ["forecast"] => :forecast
    ["seal"] => :seal(none)
    ["seal", word] if numbers.parse(word) is some(morning) => :seal(morning)
    ["pass"] => :pass(none)
    ["pass", word] if numbers.parse(word) is some(morning) => :pass(morning)
    ["sales"] => :sales(none)
    ["sales", morning] => :sales(parse_morning(morning))
    ["basket"] => :basket(none)
    ["basket", morning] => :basket(parse_morning(morning))
    // A word that isn't a number names no order, but having no account yet is refused before that.
    ["needed", number] => :needed(numbers.parse(number) else 0)
    ["prices"] => :prices
    ["study", restaurant] => :study(restaurant)
    ["scores"] => :scores
    [name, ..] if forms.first_where(each => each.cut(' ').0 == name) is some(form) => {
      fail Misworded { form }
    }
    else => fail Refusal.unknown_command
  }
}

fn parse_name(word: Str) -> Name { Name.of(word) else fail Refusal.bad_name }

fn parse_mornings(word: Str) -> Mornings {
  Mornings.of(numbers.parse(word) else fail Refusal.bad_length) else fail Refusal.bad_length
}

fn parse_minutes(word: Str) -> Minutes {
  Minutes.of(numbers.parse(word) else fail Refusal.bad_length) else fail Refusal.bad_length
}

fn parse_order_number(word: Str) -> Int { numbers.parse(word) else fail Refusal.no_such_order }

fn parse_morning(word: Str) -> Int { numbers.parse(word) else fail Refusal.no_such_morning }
