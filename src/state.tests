// These tests break each rule in `State.rules` on purpose. The routes never do, so nothing else
// would notice if a rule were weakened.
import ./reading { CameraText }
import ./ledger
import ./samples { own }

const october = YearMonth { year: 2026, month: 10 }
const november = YearMonth { year: 2026, month: 11 }
const free = Prices { space_cents: 0, hour_cents: 0 }

// Returns whether the rules allow this edit, starting from two accounts, of which Acme lists AB123,
// one reading, and October's prices, closing and invoice for Acme.
fn is_allowed(make_edit: fn(edit State)) -> Bool { is_allowed_for(access.operator_role, make_edit) }

fn is_allowed_for(role: Int, make_edit: fn(edit State)) -> Bool {
  var before = State {}
  for id in ["acme", "bolt"] { before.accounts.put(id, Account { name: id }) }
  before.listings.put("1", own("acme", "AB123"))
  before.readings.put("1", entry_of("AB123"))
  before.prices.put(october, free)
  close(edit before, october)
  var after = copy before, tx = saved_state.fake_tx("someone", Moment.epoch(), role)
  make_edit(edit after)
  saved_state.run_rules(before, after, edit tx)
  tx.broken_rule is none
}

fn close(edit state: State, month: YearMonth) {
  state.closings.put(month, Closing { closed_at: Moment.epoch(), invoice_count: 1, due_cents: 0 })
  state.invoices.put(("acme", month), invoice_for("Acme"))
}

fn invoice_for(name: Str) -> Invoice {
  nothing = charges.work_out([], ledger.Period { from: Moment.epoch(), minutes: 0 }, [], 0, free)
  Invoice { name, closed_at: Moment.epoch(), charges: nothing, adjustments: [], due_cents: 0 }
}

fn entry_of(text: CameraText) -> Reading {
  Reading { text, kind: :entry, at: Moment.epoch(), source: "gate:north" }
}

test "permits and plates belong to accounts, which are never removed" {
  march = YearMonth { year: 2027, month: 3 }
  expect is_allowed(state => state.permits.put(("acme", march), Permit { spaces: 1 }))
  expect not is_allowed(state => state.permits.put(("nobody", march), Permit { spaces: 1 }))
  expect not is_allowed(state => state.listings.put("2", own("nobody", "X1")))
  expect not is_allowed(state => state.accounts.remove("acme"))
}

test "a plate is on one account at a time, though its lookalike may be on another" {
  expect not is_allowed(state => state.listings.put("2", own("bolt", "AB123")))
  expect is_allowed(state => state.listings.put("2", own("bolt", "A8123")))
}

test "a reading is kept as it was sent" {
  expect is_allowed(state => state.readings.put("2", entry_of("X1")))
  expect not is_allowed(state => state.readings.put("1", entry_of("X1")))
  expect not is_allowed(state => state.readings.remove("1"))
  sent = entry_of("AB123")
  altered = each(
    Reading { ..sent, kind: :exit },
    Reading { ..sent, at: sent.at + 1us },
    Reading { ..sent, source: "gate:south" },
  )

  expect not is_allowed(state => state.readings.put("1", altered))

  correction = reading.Correction { plate: "X1", by: "operator:olga", at: Moment.epoch() }
  expect is_allowed(state => state.readings.put("1", Reading { ..entry_of("AB123"), correction }))
}

test "prices are changed, but never removed" {
  expect is_allowed(state => state.prices.put(october, Prices { ..free, hour_cents: 1 }))
  expect not is_allowed(state => state.prices.remove(october))
}

test "months are closed in order, and stay as they were" {
  expect is_allowed(state => close(edit state, november))
  expect not is_allowed(state => close(edit state, YearMonth { year: 2026, month: each(9, 12) }))
  expect not is_allowed(state => state.closings.remove(october))
  expect not is_allowed(state => _ = state.closings.update(october, it => { it.due_cents = 1 }))
}

test "an invoice is issued as its month closes, and never changes" {
  expect not is_allowed(state => state.invoices.put(("acme", october), invoice_for("Other")))
  expect not is_allowed(state => state.invoices.remove(("acme", october)))
  month = each(october, november)
  expect not is_allowed(state => state.invoices.put(("bolt", month), invoice_for("Bolt")))
}

test "a gate only adds entries and exits, and a customer changes nothing" {
  role = each(0, access.gate_role)
  sent = Reading { ..entry_of("X1"), kind: each(reading.Kind.all) }
  expect is_allowed_for(role, state => state.readings.put("2", sent))
    == (role == access.gate_role and sent.kind is :entry | :exit)

  march = YearMonth { year: 2027, month: 3 }
  expect not is_allowed_for(role, state => state.permits.put(("acme", march), Permit { spaces: 9 }))
  expect not is_allowed_for(role, state => state.accounts.put("acme", Account { name: "Mine" }))
  expect not is_allowed_for(role, state => state.listings.remove("1"))
  expect not is_allowed_for(role, state => state.prices.put(march, free))
  expect not is_allowed_for(role, state => close(edit state, november))

  dismissal = reading.Correction { plate: none, by: "someone", at: Moment.epoch() }
  dismissed = Reading { ..entry_of("AB123"), correction: dismissal }
  expect not is_allowed_for(role, state => state.readings.put("1", dismissed))
  expect not is_allowed_for(role, state => state.readings.put("2", Reading {
    ..dismissed,
    text: "X1",
  }))
}
