// The stored data, and the rules that every change to it follows.
import error
import time { YearMonth }
import server/saved_state { Tx }
import server/store

pub type AccountName = Text where 1 <= it.char_count() <= 200

// A family or a firm.
pub data Account { name: AccountName }

pub type Spaces = Int where it >= 1

// One month of an account's permit, which all of its cars share.
pub data Permit { spaces: Spaces }

pub type State {
  pub accounts: store.Table<Text, Account> = store.Table(),
  pub permits: store.Table<(Text, YearMonth), Permit> = store.Table(),  // by account and month
}

pub State is store.Tables

pub const database = saved_state.Database<State>.new()

// Fails with 404 if there's no such account.
pub fn State.account(self, id: Str) -> Account { error.found(@accounts.get(id)) }

pub State is saved_state.Stored {
  fn rules(before: State, after: State, edit tx: Tx) {
    // A new table won't compile until it's listed here.
    State { accounts, permits } = after

    accounts_stay = accounts.all_changes(before.accounts, (_, _, account) => account is not none)
    tx.guard_rule("an account is never removed", accounts_stay)

    has_account = permits.all_changes(before.permits, ((account, _), _, _) => accounts.has(account))
    tx.guard_rule("a permit belongs to an account", has_account)
  }
}
