// What players are shown.
import unicode { Align }
import ./kitchen { Menu }
import ./market { Market }
import ./names { KeyHash, Name }

// Rows are indented, so a name can never pass for the "ok" that ends a reply.
fn columns(rows: [List<Text>], alignments: [Align]) -> Text {
  unicode.format_table(rows, alignments).lines().map(line => "  {line.trim_end()}\n").join("")
}

fn seat_names(shown: Market) -> Text { shown.seats.map(seat => "{seat.name}").join(", ") }

pub fn markets(listed: [(Name, Market)]) -> Text {
  if listed.is_empty() {
    return "No market is waiting for players. You can `open` one.\n"
  }

  var rows: List<List<Text>> = [["market", "restaurants"]]
  for (name, each) in listed { rows.push([name, seat_names(each)]) }
  columns(rows, [:left, :left])
}

fn ingredients(menu: Menu) -> Text { menu.needs.map(fish => fish.name).join(" + ") }

pub fn menus(speciality: Menu?) -> Text {
  var rows: List<List<Text>> = [["menu", "needs", "points", ""]]
  for menu in Menu.all {
    note = if menu == speciality { "+{kitchen.speciality_bonus}, your speciality" } else { "" }
    rows.push([menu.title, ingredients(menu), "{menu.points}", note])
  }

  columns(rows, [:left, :left, :right, :left])
}

// The prices at a few ticks show at a glance which lots fall first.
const sample_ticks: List<Size> = [0, 10, 20, 30, 40, 50, 60]

fn lot_table(game: Market) -> Text {
  var rows: List<List<Text>> = [["lot", "fish", "ticks/coin", "floor"]]
  rows[0].append(sample_ticks.map(tick => if tick == 0 { "opens" } else { "t{tick}" }))
  for at, lot in game.lots {
    prices = sample_ticks.map(tick => lot.price_at(tick).map(price => "{price}") else ".")
    var row: List<Text> = ["{at + 1}", lot.fish.name, "{lot.pace}", "{lot.floor}"]
    rows.push(row + prices)
  }

  columns(rows, List.filled_by(rows[0].size, at => if at == 1 { :left } else { :right }))
}

pub fn board(game: Market, key: KeyHash) -> Text {
  game.check_writing()
  speciality = game.papers(key).speciality
  line = game.line.map(at => "{game.seats[at].name} ({game.seats[at].purse})").join(", ")
  """
    Morning 1 of {game.mornings}. The boats have landed:
    {lot_table(game)}The line for ties, with purses: {line}.
    You have {game.seats[game.seat_of(key)].purse} coins. Your speciality is {speciality.title} ({ingredients(speciality)}).

    """
}
