// The saved markets.
import server/saved_state
import server/store
import ./market { Market }
import ./names { Name }
import ./refusal { Refusal }

const max_markets = 1_000

pub type State { markets: store.Table<Name, Market> = store.Table(max_rows: max_markets) }
pub State is store.Tables

pub const database = saved_state.Database<State>.new()

pub State is saved_state.Stored {
  fn rules(_before: State, _after: State, edit _tx: saved_state.Tx) {}
}

pub fn State.open(edit self, name: Name, take market: Market) {
  if @markets.has(name) { fail Refusal.market_exists }
  if @markets.size() >= max_markets { fail Refusal.server_full }
  @markets.insert(name, market)
}
