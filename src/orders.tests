fn read(text: Str) -> Order { parse(text.words().list()) }

test "the brief's own example" {
  no_hake = Condition { sense: :forbids, count: 1, fish: :hake }
  expect read("cod at twelve unless we already have hake")
    == Order { fish: :cod, limit: 12, conditions: [no_hake] }
}

expect read("crab at 9 if sole and two cod unless hake or 3 crab").describe()
  == "buy crab at 9 if we have sole if we have 2 cod unless we have hake unless we have 3 crab"

test "an order that could be misread is refused" {
  expect read(
    each("", "cod", "cod 12", "cod at 9 hake", "cod at 9 if", "cod at 9 and hake")
  ) fails :bad_order
  expect read("cod at twenty one") fails :bad_order
  expect read("cod at 9 if we {each("don't", "don’t")} have hake") fails :bad_order
  expect read("eel at 9") fails :unknown_fish
  expect read(
    "cod at {each("0", "zero", "100", "-3", "1.5", "99999999999999999999")}"
  ) fails :bad_price
  expect read("cod at 9 if {each("0", "10")} hake") fails :bad_count
  expect read("cod at 9 {each("if hake or sole", "unless hake and sole")}") fails :unclear_condition
  expect read("cod at 9 if hake and sole and crab and squid and cod") fails :too_many_conditions
}

test "a misworded condition is shown how to write one, unless it's the fish that's unknown" {
  ending = each("if we have no hake", "if we don't have hake", "if hake and unless sole", "we have")
  expect read("cod at 9 {ending}") fails :bad_order
  expect read("cod at 9 if tuna") fails :unknown_fish
  expect read("cod at 9 unless we have hake already") == read("cod at 9 unless hake")
}

type Word = when | unless | no | never | dont | we | have | already | hake

table Word.spelling(self) -> Str {
  :when  => "if"
  :never => "not"
  :dont  => "don't"
  else   => @name
}

test "a misplaced `if` or a negative isn't taken for a fish, and no condition is silently dropped" (
  words: List<Word>,
) {
  for start in ["", "if ", "unless two ", "if hake and ", "unless hake or "] {
    for count in 1..=words.size {
      ending = start + words[..count].map(word => word.spelling()).join(" ")
      order = read("cod at 9 {ending}") catch reason {
        expect reason is not :unknown_fish
        continue
      }

      expect order.conditions.size == max(ending.count("hake"), 1)
    }
  }
}

test "an order reads back as it's shown" (order: Order) {
  expect read(order.describe().trim_prefix("buy ")) == order
}
