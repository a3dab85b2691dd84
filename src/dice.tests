// Where the random numbers go. These tests count them, and alter one at a time.
import system { FakeDisk, FakeEnv }
import server/saved_state
import ./auction { Lot }
import ./commands { Session }
import ./helpers { ann_and_bo }
import ./kitchen { Menu }
import ./market { Length }
import ./names { Name }
import ./orders { Order }
import ./protocol { Command }
import ./sessions { resumed }
import ./state { database }

// Gives the same numbers each time, apart from the one at position `altered`.
shared type RiggedRandom { altered: Int = -1, drawn: Int = 0 }

RiggedRandom is Random {
  fn below(edit self, n: Int) -> Int {
    number = if @drawn == @altered { 1_000 } else { @drawn }
    @drawn += 1
    number % max(n, 1)
  }

  // Each call has its own seed, so that no two seats get the same key.
  fn bytes(edit self, n: Int) -> List<u8> {
    var rng = random.new(@below(Int.max_value()))
    List.filled_by(n, _ => u8(rng.below(256)))
  }
}

with Env = FakeEnv {}, Random = RiggedRandom {}, Fs, Disk, FileInfo, FileControl = FakeDisk()

test "studying changes nothing, and draws no number that could decide a later lot" {
  game = ann_and_bo(2)
  command: Command = each(:prices, :study("bo"), :rehearse(1), :rehearse(2), :forecast, :needed(1))
  with saved_state.Store = database.open_in("data") {
    var session = resumed("quay", game)
    drawn = Random.drawn
    expect session.run(command).ends_with("\nok")
    expect database.state().market("quay") == game and Random.drawn == drawn
  }
}

// What everyone is shown of a new game, and each kind of secret in it.
data Deal { board: (List<Lot>, List<Size>), specialities: List<Menu>, house_orders: List<Order> }

fn deal(name: Name, altered: Int) -> Deal {
  var session = Session(0)
  _ = session.run(:open(name, "ann", none))
  for _ in 0..5 { _ = session.run(:rival) }
  (Random.altered, Random.drawn) = (altered, 0)
  _ = session.run(:start(Length {}))

  game = database.state().market(name)
  papers = market.all_papers(game)
  Deal {
    board: (game.lots, game.line),
    specialities: papers.map(each => each.speciality),
    house_orders: papers.flat_map(each => each.orders),
  }
}

// Otherwise a player could search for the number that gives the board, and then deal the secrets.
test "no random number decides both the board and a secret" {
  with saved_state.Store = database.open_in("data") {
    usual = deal("quay", -1)
    var others = List<Deal>()
    for at in 0..Random.drawn { others.push(deal("quay-{at}", at)) }

    expect others.all(
      other => other.board == usual.board or other.specialities == usual.specialities
    )
    same_board = others.filter(other => other.board == usual.board)
    expect same_board.any(other => other.specialities != usual.specialities)
    expect same_board.any(other => {
      other.specialities == usual.specialities and other.house_orders != usual.house_orders
    })
  }
}
