// The stored data, and the rules that every change to it follows.
import server/saved_state { Tx }
import server/store

pub type AccountName = Text where 1 <= it.char_count() <= 200

// A family or a firm.
pub data Account { name: AccountName }

pub type State { pub accounts: store.Table<Text, Account> = store.Table() }
pub State is store.Tables

pub const database = saved_state.Database<State>.new()

pub State is saved_state.Stored {
  fn rules(before: State, after: State, edit tx: Tx) {
    // A new table won't compile until it's listed here.
    State { accounts } = after

    accounts_stay = accounts.all_changes(before.accounts, (_, _, account) => account is not none)
    tx.guard_rule("an account is never removed", accounts_stay)
  }
}
