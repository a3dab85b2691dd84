// What players are shown. A helper with a loop is given just the facts that it shows, and not the
// game, so that secrecy.stet can prove that the text doesn't depend on anyone else's secrets.
import unicode { Align }
import ./auction { Lot }
import ./fates { Entry }
import ./fish { Fish }
import ./hindsight { Need }
import ./kitchen { Dinner, Menu }
import ./market { Market, Morning, Phase, PublicSale, Seat }
import ./names { KeyHash, Name }
import ./orders { Order }
import ./refusal { Refusal }
import ./stand_ins { Stage }
import ./study

// Rows are indented, so a name can never pass for the "ok" that ends a reply.
fn columns(rows: [List<Text>], alignments: [Align]) -> Text {
  unicode.format_table(rows, alignments).lines().map(line => "  {line.trim_end()}\n").join("")
}

fn label(seat: Seat) -> Text {
  if seat.holder() is :house { "{seat.name} (house)" } else { seat.name }
}

pub fn seat_names(shown: Market) -> Text { shown.seats.map(seat => label(seat)).join(", ") }

pub const markets_per_page = 30

// If there's more than a page of them, it says how to ask for the next.
pub fn markets(listed: [(Name, Market)], first: Name? = none) -> Text {
  if listed.is_empty() {
    scope = first.map(name => " from {name} on") else ""
    return "No market{scope} is waiting for players. You can `open` one.\n"
  }

  var rows: List<List<Text>> = [["market", "restaurants"]]
  for (name, each) in listed.first_items(markets_per_page) { rows.push([name, seat_names(each)]) }
  var text = columns(rows, [:left, :left])
  if listed.get(markets_per_page) is some((next, _)) {
    text.add("For more, send: markets {next}\n")
  }

  text
}

fn ingredients(menu: Menu) -> Text { menu.needs.map(fish => fish.name).join(" + ") }

pub fn menus(speciality: Menu?) -> Text {
  var rows: List<List<Text>> = [["menu", "needs", "points", ""]]
  for menu in Menu.all {
    note = if menu == speciality { "+{kitchen.speciality_bonus}, your speciality" } else { "" }
    rows.push([menu.title, ingredients(menu), "{menu.points}", note])
  }

  columns(rows, [:left, :left, :right, :left])
}

// The prices at a few ticks show at a glance which lots fall first.
const sample_ticks: List<Size> = [0, 10, 20, 30, 40, 50, 60]

fn lot_table(game: Market) -> Text {
  var rows: List<List<Text>> = [["lot", "fish", "ticks/coin", "floor"]]
  rows[0].append(sample_ticks.map(tick => if tick == 0 { "opens" } else { "t{tick}" }))
  for at, lot in game.lots {
    prices = sample_ticks.map(tick => lot.price_at(tick).map(price => "{price}") else ".")
    var row: List<Text> = ["{at + 1}", lot.fish.name, "{lot.pace}", "{lot.floor}"]
    rows.push(row + prices)
  }

  columns(rows, List.filled_by(rows[0].size, at => if at == 1 { :left } else { :right }))
}

fn time_left(left: Duration) -> Text {
  seconds = left.ms().ceil_div(1_000)
  if seconds <= 0 { "at any moment" } else { "in {seconds / 60}m {(seconds % 60).zero_pad(2)}s" }
}

pub fn board(game: Market, key: KeyHash, now: Moment) -> Text {
  game.check_writing()
  speciality = game.papers(key).speciality
  line = game.line.map(at => "{game.seats[at].name} ({game.seats[at].purse})").join(", ")
  """
    Morning {game.past.size + 1} of {game.length.mornings}. The boats have landed:
    {lot_table(game)}The line for ties, with purses: {line}.
    You have {game.seats[game.seat_of(key)].purse} coins. Your speciality is {speciality.title} ({ingredients(speciality)}).
    Dawn comes when everyone has sealed, or {time_left(game.due - now)}.

    """
}

// ## An owner's own orders

pub fn sheet(game: Market, key: KeyHash) -> Text {
  game.check_writing()
  sheet_text(game.papers(key).orders)
}

fn sheet_text(written: [Order]) -> Text {
  if written.is_empty() { return "You have written no orders.\n" }
  var text = ""
  for at, order in written { text.add("  {at + 1}. {order.describe()}\n") }
  text
}

fn fate_text(entry: Entry) -> Text {
  fish = entry.order.fish.name
  match entry.fate {
    :bought(lot, price, tick) => "BOUGHT lot {lot + 1} for {price} at tick {tick}"
    :none_landed => "no {fish} was landed"
    :never_that_low => "every {fish} lot had a floor above {entry.order.limit}"
    :sold_higher => "every {fish} lot was gone before it fell to {entry.order.limit}"
    :held_back(condition) => "held back by \"{condition.describe()}\""
    :short_of_money(left) => "couldn't pay, with {left.with_noun("coin", "coins")} left"
    :lost_tie => "lost a tie"
    :bought_by_other_order(order) => "your order {order + 1} took the lot"
  }
}

fn fate_lines(account: [Entry]) -> Text {
  if account.is_empty() { return "  no orders\n" }
  var text = ""
  for at, entry in account {
    text.add("  {at + 1}. {entry.order.describe()}: {fate_text(entry)}\n")
  }

  text
}

fn dinner_text(dinner: Dinner) -> Text {
  titles = dinner.menus.map(menu => menu.title)
  "{if titles.is_empty() { "nothing" } else { titles.join(", ") }}, for {dinner.points} points"
}

// ## Past mornings

// Returns the position in `past` of the morning with this number, or else of the latest.
fn find_morning(game: Market, number: Int?) -> Size {
  wanted = number else game.past.size
  if not (1 <= wanted <= game.past.size) { fail Refusal.no_such_morning }
  wanted - 1
}

pub fn sales(game: Market, number: Int?) -> Text {
  at = find_morning(game, number)
  sales_text(at, game.past[at], game.seats.map(seat => seat.name))
}

fn sales_table(lots: [Lot], made: [PublicSale], restaurants: [Name]) -> Text {
  var rows: List<List<Text>> = [["tick", "lot", "fish", "price", "buyer"]]
  for sale in made {
    buyer = "{restaurants[sale.buyer]}{if sale.was_tie { " (won a tie)" } else { "" }}"
    rows.push(["{sale.tick}", "{sale.lot + 1}", lots[sale.lot].fish.name, "{sale.price}", buyer])
  }

  for position, lot in lots {
    if made.any(sale => sale.lot == position) { continue }
    rows.push(["-", "{position + 1}", lot.fish.name, "-", "(unsold at {lot.floor})"])
  }

  columns(rows, [:right, :right, :left, :right, :left])
}

fn sales_text(at: Size, morning: Morning, restaurants: [Name]) -> Text {
  var text =
    "The sales of morning {at + 1}:\n{sales_table(morning.lots, morning.sales, restaurants)}"
  text.add("That evening:\n")
  for seat, dinner in morning.dinners {
    text.add("  {restaurants[seat]} served {dinner_text(dinner)}\n")
  }

  text
}

pub fn account(game: Market, key: KeyHash, number: Int?) -> Text {
  at = find_morning(game, number)
  account_text(at, game.papers(key).accounts[at], game.past[at].dinners[game.seat_of(key)])
}

fn account_text(at: Size, account: [Entry], dinner: Dinner) -> Text {
  """
    Your runner's account of morning {at + 1}:
    {fate_lines(account)}You served {dinner_text(dinner)}.

    """
}

// The sales and this owner's account, for each morning from position `first` on.
pub fn mornings_from(game: Market, key: KeyHash, first: Size) -> Text {
  restaurants = game.seats.map(seat => seat.name)
  mornings_text(first, game.past, restaurants, game.seat_of(key), game.papers(key).accounts)
}

fn mornings_text(
  first: Size,
  past: [Morning],
  restaurants: [Name],
  seat: Size,
  accounts: [List<Entry>],
) -> Text {
  var text = ""
  for at in first..past.size {
    text.add("{sales_text(at, past[at], restaurants)}\n")
    text.add("{account_text(at, accounts[at], past[at].dinners[seat])}\n")
  }

  text
}

// ## What an order needed

pub fn needed(game: Market, key: KeyHash, number: Int) -> Text {
  at = find_morning(game, none)
  account = game.papers(key).accounts[at]
  if not (1 <= number <= account.size) { fail Refusal.no_such_order }

  known = hindsight.of_last_morning(game.past, game.seat_of(key), account, game.line)
  need_text(known.need_of(number - 1), number)
}

fn need_text(need: Need, number: Int) -> Text {
  secret = "could depend on the others' orders, which stay secret"
  enough = need.enough else {
    if need.is_open { return "What order {number} needed {secret}.\n" }
    return "No limit would have been enough for order {number}.\n"
  }

  purchase = "to buy lot {enough.lot + 1} at tick {enough.tick}"
  if not need.is_open {
    return "Order {number} needed a limit of {enough.limit}, {purchase}.\n"
  }

  """
    A limit of {enough.limit} would have been enough for order {number}, {purchase}.
    Whether less would have done {secret}.

    """
}

// ## Studying

fn check_has_past(game: Market) {
  if game.past.is_empty() { fail Refusal.nothing_to_study }
}

pub fn prices(game: Market) -> Text {
  check_has_past(game)
  prices_text(game.past)
}

fn prices_text(past: [Morning]) -> Text {
  var rows: List<List<Text>> = [["fish", "landed", "sold", "lowest", "middle", "highest"]]
  for fish in Fish.all {
    trade = study.trade_in(past, fish)
    counts: List<Text> = [fish.name, "{trade.landed}", "{trade.sold}"]
    paid: List<Text> = match trade.spread {
      some(spread) => ["{spread.lowest}", "{spread.middle}", "{spread.highest}"]
      none => ["-", "-", "-"]
    }

    rows.push(counts + paid)
  }

  columns(rows, [:left, :right, :right, :right, :right, :right])
}

pub fn study_of(game: Market, key: KeyHash, restaurant: Str) -> Text {
  check_has_past(game)
  seat = game.seats.find_where(each => each.name == restaurant) else fail Refusal.no_such_restaurant
  own = game.papers(key).speciality
  possible: List<Menu> = if seat == game.seat_of(key) {
    [own]
  } else {
    study.possible_specialities(game.past.map(morning => morning.dinners[seat]), own)
  }

  study_text(restaurant, game.past, seat, possible)
}

// No line starts with the name, which could pass for "ok".
fn study_text(restaurant: Str, past: [Morning], seat: Size, possible: [Menu]) -> Text {
  var rows = List<List<Text>>()
  for fish in Fish.all {
    paid = study.prices_paid(past, seat, fish).map(price => "{price}")
    rows.push([fish.name, if paid.is_empty() { "-" } else { paid.join(", ") }])
  }

  """
    What {restaurant} has paid, oldest first:
    {columns(rows, [:left, :left])}Its speciality could be: {possible.map(menu => menu.title).join(", ")}.

    """
}

// ## Rehearsing

pub fn rehearsal(game: Market, key: KeyHash) -> Text {
  stage = Stage(game, key)
  account = stage.rehearse_alone()
  basket = account.filter(entry => entry.fate is :bought(_, _, _)).map(entry => entry.order.fish)
  dinner = Dinner(basket, stage.speciality)
  """
    If no other runner came:
    {fate_lines(account)}You would cook {dinner_text(dinner)}.

    """
}

pub fn rehearsal_against(game: Market, key: KeyHash, number: Int) -> Text {
  stage = Stage(game, key)
  at = find_morning(game, number)
  rehearsal_text(stage, at, game.past[at], game.seats.map(seat => seat.name))
}

fn rehearsal_text(stage: Stage, at: Size, morning: Morning, restaurants: [Name]) -> Text {
  tried = stage.rehearse_against(morning)
  """
    If the others bid as they bought on morning {at + 1}:
    {sales_table(stage.lots, tried.sales, restaurants)}Your orders:
    {fate_lines(tried.account)}You would cook {dinner_text(tried.dinner)}.

    """
}

pub fn forecast(game: Market, key: KeyHash) -> Text {
  stage = Stage(game, key)
  check_has_past(game)
  forecast_text(stage, game.past)
}

fn forecast_text(stage: Stage, past: [Morning]) -> Text {
  rehearsals = past.map(morning => stage.rehearse_against(morning))
  var text = ""
  for at, tried in rehearsals {
    text.add("against morning {at + 1}: {tried.dinner.points} points, spending {tried.spent}\n")
  }

  for at, order in stage.sheet {
    bought = rehearsals.count(tried => tried.account[at].fate is :bought(_, _, _))
    text.add("  {at + 1}. {order.describe()}: bought in {bought} of {past.size}\n")
  }

  points = rehearsals.sum(tried => tried.dinner.points)
  "{text}You would average {average(points, past.size)} points.\n"
}

// It has one decimal, and a half is rounded up.
fn average(total: Int, count: Int) -> Text {
  tenths = (20 * total + count) / (2 * count)
  "{tenths / 10}.{tenths % 10}"
}

test average {
  0, 1  => "0.0"
  28, 2 => "14.0"
  10, 3 => "3.3"
  20, 3 => "6.7"
  9, 4  => "2.3"
  3, 8  => "0.4"
  89, 9 => "9.9"
}

// ## Scores

data Tally { label: Text, place: Int, points: Int, coins: Size, is_sealed: Bool }

pub fn scores(game: Market) -> Text {
  places = game.places()
  tallies = List.filled_by(game.seats.size, at => Tally {
    label: label(game.seats[at]),
    place: places[at],
    points: game.score(at),
    coins: game.seats[at].purse,
    is_sealed: game.seats[at].is_sealed,
  })

  scores_text(tallies, game.phase)
}

fn scores_text(take tallies: List<Tally>, phase: Phase) -> Text {
  var rows: List<List<Text>> = [["restaurant", "points", "coins", ""]]
  tallies.sort_by(tally => tally.place)
  for tally in tallies {
    note = match phase {
      :gathering => ""
      :writing => if tally.is_sealed { "sealed" } else { "writing" }
      :over => if tally.place == 1 { "wins" } else { "" }
    }

    rows.push([tally.label, "{tally.points}", "{tally.coins}", note])
  }

  columns(rows, [:left, :right, :right, :left])
}
