// The saved markets.
import server/saved_state
import server/store
import ./dice { Dice }
import ./market { Market }
import ./names { Name }
import ./refusal { Refusal }

const max_markets = 2_000

data MarketIndexes { listed: store.Index<Name>, due: store.Index<Moment> }

MarketIndexes is store.Indexes<Name, Market> {
  fn add_keys(edit self, name: Name, row: Market) {
    if row.is_listed() { @listed.add(name) }
    @due.add(row.due)
  }
}

pub type State {
  markets: store.Table<Name, Market, store.InMemory, MarketIndexes> =
    store.Table(max_rows: max_markets),
}

pub State is store.Tables

pub const database = saved_state.Database<State>.new()

pub State is saved_state.Stored {
  // This runs after every change, and nothing is saved if a rule is broken.
  fn rules(before: State, after: State, edit tx: saved_state.Tx) {
    books_balance = after.markets.all_changes(before.markets, (_, _, changed) => {
      changed?.books_balance() else true
    })

    tx.guard_rule("each purse is its allowances less its purchases", books_balance)

    // That guard would keep a market from its dawn for good, so no change may be able to trip it.
    if not tx.skips_proof {
      proved require if before.has_true_books() { after.has_true_books() }
    }

    past_is_fixed = after.markets.all_changes(before.markets, (_, earlier, later) => {
      (some(was), some(now)) = (earlier, later) else return true
      now.past.first_items(was.past.size) == was.past
    })

    kept_past_is_fixed = tx.keeps_rule("a morning's result never changes", past_is_fixed)
    proved require kept_past_is_fixed
  }
}

spec fn State.has_true_books(self) -> Bool {
  every name: Name {
    if @markets.row(name) is some(game) { market.has_true_books(game) }
  }
}

pub proof fn new_state_has_true_books() { claim State {}.has_true_books() }

pub fn State.open(edit self, name: Name, take game: Market) {
  if @markets.has(name) { fail Refusal.market_exists }
  if @markets.size() >= max_markets { fail Refusal.server_full }
  @markets.insert(name, game)
}

pub fn State.market(self, name: Name) -> Market {
  @markets.get(name) else fail Refusal.no_such_market
}

pub fn State.edit_market<T: Owned>(
  edit self,
  name: Name,
  make_edit: fn(edit Market) -> T fails Refusal,
) -> T {
  var game = @market(name)
  answer = make_edit(edit game)
  if game.is_deserted() { @markets.remove(name) } else { @markets.put(name, game) }
  answer
}

// Returns up to `most` of them in order of name, from `first` on.
pub fn State.listed_markets(self, first: Name?, most: Size) -> List<(Name, Market)> {
  start: Name = first else "a"  // No name comes before this one.
  @markets.all_by(it => it.listed).from(start).limit(most).to_list()
}

pub fn State.overdue(self, now: Moment) -> List<Name> {
  @markets.all_by(it => it.due).through(now).keys()
}

// The market may have moved on, or gone, since it was found to be overdue.
pub fn State.keep_time(edit self, name: Name, now: Moment, edit dice: Dice) {
  game = @markets.get(name) else return
  if game.has_expired(now) { return @markets.remove(name) }
  _ = @markets.update(name, found => found.keep_time(now, edit dice))
}
