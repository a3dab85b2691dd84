// An owner's written orders, and how to read them from plain English.
import ./fish { Fish, Price }
import ./numbers
import ./refusal { Refusal }

pub const max_orders = 8  // for one runner on one morning
const max_conditions = 4

pub type Count = Int where 1 <= it <= 9

// Both are about what the runner has bought so far this morning. `needs` is written "if", and
// holds with at least that many lots of the fish. `forbids` is "unless", and holds with fewer.
pub type Sense = needs | forbids
pub data Condition { sense: Sense, count: Count, fish: Fish }

// An order buys one lot at most, for `limit` or less, at a moment when all its conditions hold.
pub data Order { fish: Fish, limit: Price, conditions: List<Condition> = [] }
  where conditions.size <= max_conditions

pub fn Condition.holds(self, lots_held: Int) -> Bool {
  match @sense {
    :needs => lots_held >= @count
    :forbids => lots_held < @count
  }
}

// ## Writing

table Sense.word(self) -> Str {
  :needs   => "if"
  :forbids => "unless"
}

pub fn Condition.describe(self) -> Text {
  amount = if @count == 1 { "" } else { "{@count} " }
  "{@sense.word()} we have {amount}{@fish.name}"
}

pub fn Order.describe(self) -> Text {
  var text = "buy {@fish.name} at {@limit}"
  for condition in @conditions { text.add(" {condition.describe()}") }
  text
}

// ## Reading

// Reads the words that follow "buy", as in "cod at twelve unless we already have hake".
pub fn parse(words: [Str]) -> Order {
  [fish, "at", price, ..] = words else fail Refusal.bad_order
  Order {
    fish: parse_fish(fish),
    limit: parse_price(price),
    conditions: parse_conditions(words[3..]),
  }
}

pub fn parse_price(word: Str) -> Price {
  Price.of(numbers.parse(word) else fail Refusal.bad_price) else fail Refusal.bad_price
}

fn parse_conditions(words: [Str]) -> List<Condition> {
  meant = words.filter(word => word is not "we" | "already" | "have")
  if meant.is_empty() and not words.is_empty() { fail Refusal.bad_order }

  var conditions = List<Condition>(), rest = meant[..]
  while not rest.is_empty() {
    if conditions.size >= max_conditions { fail Refusal.too_many_conditions }
    sense = parse_sense(rest[0], conditions.last()?.sense)
    rest = rest[1..]

    var count: Count = 1
    if rest.first() is some(word) and numbers.parse(word) is some(number) {
      count = Count.of(number) else fail Refusal.bad_count
      rest = rest[1..]
    }

    // These are a slip in the wording, and not in the name of a fish.
    name = rest.first() else fail Refusal.bad_order
    if name is "no" | "not" | "don't" | "don’t" | "if" | "unless" { fail Refusal.bad_order }
    conditions.push(Condition { sense, count, fish: parse_fish(name) })
    rest = rest[1..]
  }

  conditions
}

// "if a and b" and "unless a or b" each mean two conditions that both have to hold. The other two
// pairings mean something that an order can't say, so they're refused and not guessed at.
fn parse_sense(word: Str, previous: Sense?) -> Sense {
  match (word, previous) {
    ("if", _) | ("and", some(:needs)) => :needs
    ("unless", _) | ("or", some(:forbids)) => :forbids
    ("and" | "or", some(_)) => fail Refusal.unclear_condition
    else => fail Refusal.bad_order
  }
}

fn parse_fish(word: Str) -> Fish { Fish.from_name(word) else fail Refusal.unknown_fish }
