// What's saved about each school, under the name that goes with its token.
import server/saved_state
import server/store
import ./bundles { Wallet }

pub type State { wallets: store.Table<Text, Wallet> = store.Table() }

pub State is store.Tables

pub State is saved_state.Stored {
  fn rules(_before: State, _after: State, edit _tx: saved_state.Tx) {}
}

pub const database = saved_state.Database<State>.new()

pub fn State.wallet(self, school: Str) -> Wallet { @wallets.get(school) else Wallet() }

pub fn State.wallet_to_edit(edit self, school: Str) -> edit Wallet {
  if not @wallets.has(school) { @wallets.insert(school, Wallet()) }
  edit wallet = @wallets.get_to_edit(school) else panic("the school has a wallet by now")
  wallet
}
