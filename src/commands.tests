// These tests call a session directly, so a game can move on between a connection's last news and
// its next command. Where commands are generated, they can be any that the protocol has.
import random
import system { FakeDisk, FakeEnv }
import ./auction { Lot }
import ./helpers { ann_and_bo, key, midnight, started }
import ./market { Length }
import ./orders { Order }
import ./sessions { carry_out, open_market, resumed, takes_a_seat }

// Gives the same numbers each time, apart from the one at position `altered`.
shared type RiggedRandom { altered: Int = -1, drawn: Int = 0 }

RiggedRandom is Random {
  fn below(edit self, n: Int) -> Int {
    number = if @drawn == @altered { 1_000 } else { @drawn }
    @drawn += 1
    number % max(n, 1)
  }

  // Each call has its own seed, so that no two seats get the same key.
  fn bytes(edit self, n: Int) -> List<u8> {
    var rng = random.new(@below(Int.max_value()))
    List.filled_by(n, _ => u8(rng.below(256)))
  }
}

with Env = FakeEnv {}, Random = RiggedRandom {}, Fs, Disk, FileInfo, FileControl = FakeDisk()

// ## Secrets

fn transcript(name: Name, game: Market, commands: [Command]) -> List<Text> {
  open_market(name, game)
  Random.drawn = 0
  var session = Session(0)
  _ = session.run(:resume(name, "key-0"))
  var heard: List<Text> = [session.take_news()]
  for command in commands.filter(each => not takes_a_seat(each)) {
    heard.push(carry_out(edit session, command) + session.take_news())
  }

  heard
}

// The lists in secrecy.stet and talk.tests are kept by hand, but this draws a new command too.
test "no command's reply depends on a rival's orders or speciality" (
  commands: List<Command>,
  sheet: List<Order>,
  speciality: Menu,
) {
  plain = started(2, 1)
  var busy = copy plain
  market.set_speciality(edit busy, 1, speciality)
  for written in sheet.first_items(orders.max_orders) { busy.write(key(1), written) }
  with saved_state.Store = database.open_in("data") {
    expect transcript("quay", plain, commands) == transcript("pier", busy, commands)
  }
}

test "no command's reply depends on the market's password" (
  commands: List<Command>,
  first: Name,
  second: Name,
) {
  games = [first, second].map(word => Market("ann", key(0), midnight, names.hash_password(word)))
  with saved_state.Store = database.open_in("data") {
    expect transcript("quay", games[0], commands) == transcript("pier", games[1], commands)
  }
}

// ## Studying

test "studying changes nothing, and draws no number that could decide a later lot" {
  game = ann_and_bo(2)
  command: Command = each(:prices, :study("bo"), :rehearse(1), :rehearse(2), :forecast, :needed(1))
  with saved_state.Store = database.open_in("data") {
    var session = resumed("quay", game)
    drawn = Random.drawn
    expect session.run(command).ends_with("\nok")
    expect database.state().market("quay") == game and Random.drawn == drawn
  }
}

// ## Dealing

// What everyone is shown of a new game, and each kind of secret in it.
data Deal { board: (List<Lot>, List<Size>), specialities: List<Menu>, house_orders: List<Order> }

fn deal(name: Name, altered: Int) -> Deal {
  var session = Session(0)
  _ = session.run(:open(name, "ann", none))
  for _ in 0..5 { _ = session.run(:rival) }
  (Random.altered, Random.drawn) = (altered, 0)
  _ = session.run(:start(Length {}))

  game = database.state().market(name)
  papers = market.all_papers(game)
  Deal {
    board: (game.lots, game.line),
    specialities: papers.map(each => each.speciality),
    house_orders: papers.flat_map(each => each.orders),
  }
}

// Otherwise a player could search for the number that gives the board, and then deal the secrets.
test "no random number decides both the board and a secret" {
  with saved_state.Store = database.open_in("data") {
    usual = deal("quay", -1)
    var others = List<Deal>()
    for at in 0..Random.drawn { others.push(deal("quay-{at}", at)) }

    expect others.all(
      other => other.board == usual.board or other.specialities == usual.specialities
    )
    same_board = others.filter(other => other.board == usual.board)
    expect same_board.any(other => other.specialities != usual.specialities)
    expect same_board.any(other => {
      other.specialities == usual.specialities and other.house_orders != usual.house_orders
    })
  }
}
