// The stored data, and the rules that every change to it follows.
import error
import time { YearMonth }
import server/saved_state { Tx }
import server/store
import ./access
import ./charges { Price, Prices }
import ./closing_order
import ./invoice { Closing, Invoice }
import ./listing { Listing }
import ./plate
import ./reading { Identity, Reading }

pub type AccountName = Text where 1 <= it.char_count() <= 200

// A family or a firm. `key_hash` is the hash, in hex, of the key with which they read the account.
pub data Account { name: AccountName, key_hash: Text? = none }

pub data AccountIndexes { key_hash: store.Index<Text> }

pub AccountIndexes is store.Indexes<Text, Account> {
  fn add_keys(edit self, _id: Text, account: Account) {
    if account.key_hash is some(hash) { @key_hash.add_unique(hash) }
  }
}

pub type Spaces = Int where it >= 1

// One month of an account's permit, which all of its cars share. `space_cents` replaces the
// garage's price.
pub data Permit { spaces: Spaces, space_cents: Price? = none }

pub data ListingIndexes { account: store.Index<Text>, shape: store.Index<Text> }

pub ListingIndexes is store.Indexes<Text, Listing> {
  fn add_keys(edit self, _id: Text, listed: Listing) {
    @account.add(listed.account)
    @shape.add(plate.shape(listed.plate))
  }
}

// `shape` has a shape's readings in the order that they're replayed, which mustn't depend on the
// order that they arrived in.
pub data ReadingIndexes {
  identity: store.Index<Identity>,
  shape: store.Index<(Text, Moment, Int, Text, Text)>,
}

pub ReadingIndexes is store.Indexes<Text, Reading> {
  fn add_keys(edit self, _id: Text, reading: Reading) {
    @identity.add_unique(reading.identity())
    if reading.shape() is some(shape) {
      @shape.add((shape, reading.at, reading.kind.rank, reading.text, reading.source))
    }
  }
}

pub data InvoiceIndexes { month: store.Index<YearMonth> }

pub InvoiceIndexes is store.Indexes<(Text, YearMonth), Invoice> {
  fn add_keys(edit self, id: (Text, YearMonth), _invoice: Invoice) { @month.add(id.1) }
}

pub type State {
  pub accounts: store.Table<Text, Account, store.InMemory, AccountIndexes> = store.Table(),
  pub permits: store.Table<(Text, YearMonth), Permit> = store.Table(),  // by account and month
  pub listings: store.Table<Text, Listing, store.InMemory, ListingIndexes> = store.Table(),
  pub readings: store.Table<Text, Reading, store.OnDisk, ReadingIndexes> = store.Table(),
  pub prices: store.Table<YearMonth, Prices> = store.Table(),
  pub closings: store.Table<YearMonth, Closing> = store.Table(),

  // These are by account and month too.
  pub invoices: store.Table<(Text, YearMonth), Invoice, store.OnDisk, InvoiceIndexes> =
    store.Table(),
}

pub State is store.Tables

pub const database = saved_state.Database<State>.new()

// Fails with 404 if there's no such account.
pub fn State.account(self, id: Str) -> Account { error.found(@accounts.get(id)) }

// An account with no permit for the month has no spaces.
pub fn State.spaces(self, account: Str, month: YearMonth) -> Int {
  claim if @permits.row((account, month)) is some(permit) {
    result == permit.spaces
  } else {
    result == 0
  }

  @permits.get((account, month))?.spaces else 0
}

// The month's prices as they apply to this account, if the month has any.
pub fn State.prices_for(self, account: Str, month: YearMonth) -> Prices? {
  claim match @prices.row(month) {
    none => result is none
    some(garage) => result is some(applied)
      and applied.hour_cents == garage.hour_cents
      and applied.day_cap_cents == garage.day_cap_cents
      and applied.space_cents
        == (@permits.row((account, month))?.space_cents else garage.space_cents)
  }

  prices = try @prices.get(month)
  Prices {
    ..prices,
    space_cents: @permits.get((account, month))?.space_cents else prices.space_cents,
  }
}

pub fn State.listings_of(self, account: Str) -> List<Listing> {
  claim every listed in result { listed.account == account }
  claim every id: Text {
    if @listings.row(id) is some(listed) and listed.account == account { result.has(listed) }
  }

  @listings.all_with_key(it => it.account, account).values()
}

// Every listing, past or present, whose plate has this shape.
pub fn State.lookalikes(self, shape: Str) -> List<Listing> {
  // Matching is given all of the listings that a reading could fit, and only those.
  claim every listed in result { plate.shape(listed.plate) == shape }
  claim every listed in result {
    any id: Text { @listings.row(id) == listed }
  }

  claim every id: Text {
    if @listings.row(id) is some(listed) and plate.shape(listed.plate) == shape {
      result.has(listed)
    }
  }

  @listings.all_with_key(it => it.shape, shape).values()
}

// Whether a listing other than `id` has the same plate for part of the same time.
pub fn State.has_clash(self, id: Str, listed: Listing) -> Bool {
  claim result == any other_id: Text {
    other_id != id and @listings.row(other_id) is some(other) and other.clashes_with(listed)
  }

  lookalikes = @listings.all_with_key(it => it.shape, plate.shape(listed.plate)).to_list()
  lookalikes.any(((other_id, other)) => other_id != id and other.clashes_with(listed))
}

pub State is saved_state.Stored {
  // Only customers have keys, and a customer's key only reads.
  fn check_caller(self, user: saved_state.AppUser, _now: Moment) {
    if user.key_hash is not none { fail error.forbidden() }
  }

  fn rules(before: State, after: State, edit tx: Tx) {
    // A new table won't compile until it's listed here.
    State { accounts, permits, listings, readings, prices, closings, invoices } = after

    accounts_stay = accounts.all_changes(before.accounts, (_, _, account) => account is not none)
    kept_accounts_stay = tx.keeps_rule("an account is never removed", accounts_stay)
    proved require kept_accounts_stay

    has_account = permits.all_changes(before.permits, ((account, _), _, _) => accounts.has(account))
    kept_has_account = tx.keeps_rule("a permit belongs to an account", has_account)
    proved require kept_has_account

    has_owner = listings.all_new_values(before.listings, row => row.account, id => accounts.has(id))
    kept_has_owner = tx.keeps_rule("a plate belongs to an account", has_owner)
    proved require kept_has_owner

    has_one_owner = listings.all_changes(before.listings, (id, _, row) => {
      not (row is some(listed) and after.has_clash(id, listed))
    })

    kept_has_one_owner = tx.keeps_rule("a plate is on one account at a time", has_one_owner)
    proved require kept_has_one_owner

    readings_stay = readings.all_changes(before.readings, (_, was, now) => {
      sent = was else return true
      now is some(kept) and kept == Reading { ..sent, correction: kept.correction }
    })

    kept_readings_stay = tx.keeps_rule("a reading is kept as it was sent", readings_stay)
    proved require kept_readings_stay

    prices_stay = prices.all_changes(before.prices, (_, _, now) => now is not none)
    kept_prices_stay = tx.keeps_rule("a month's prices are never removed", prices_stay)
    proved require kept_prices_stay

    in_order = closings.all_changes(before.closings, (month, was, _) => {
      was is none and closing_order.leaves_no_gap(before, month)
    })

    kept_in_order = tx.keeps_rule("months are closed in order, and stay as they were", in_order)
    proved require kept_in_order

    invoices_stay = invoices.all_changes(before.invoices, ((_, month), was, _) => {
      was is none and closings.has(month) and not before.closings.has(month)
    })

    kept_invoices_stay =
      tx.keeps_rule("an invoice is issued as its month closes, and never changes", invoices_stay)
    proved require kept_invoices_stay

    only_reports = accounts.all_changes(before.accounts, (_, _, _) => false)
      and permits.all_changes(before.permits, (_, _, _) => false)
      and listings.all_changes(before.listings, (_, _, _) => false)
      and prices.all_changes(before.prices, (_, _, _) => false)
      and closings.all_changes(before.closings, (_, _, _) => false)
      and invoices.all_changes(before.invoices, (_, _, _) => false)
      and readings.all_changes(before.readings, (_, was, now) => {
        was is none and now is some(new) and new.kind.is_from_gate and new.correction is none
      })

    // A proof doesn't know a caller's role, so main.stet proves who each route is for instead.
    has_role = tx.role >= access.operator_role or (tx.role >= access.gate_role and only_reports)
    tx.guard_rule("a gate only reports entries and exits, and the rest takes an operator", has_role)
  }
}
