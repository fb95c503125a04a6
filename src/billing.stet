// Closes a month in two steps, so that the gates needn't wait for it. The slow one drafts every
// invoice from the State at one moment, and the quick one saves them all in one change.
import error
import time { YearMonth }
import ./account_month { MonthSoFar }
import ./calendar { Calendar }
import ./charges { Charges }
import ./invoice { Amount, Closing, Invoice }
import ./state { State }

// How long after its end a month has to stay open.
const wait_to_close = 72h

// `follows` is the last month that was closed when it was drafted. `skip_earlier` is an operator's
// word that the months before the first closing may go unbilled. `invoices` are by account.
pub data Draft {
  follows: YearMonth?,
  skip_earlier: Bool,
  closed_at: Moment,
  invoices: List<(Text, Invoice)>,
}

// Fails with 409 unless the month can be closed now.
pub fn draft(
  state: State,
  garage: Calendar,
  month: YearMonth,
  skip_earlier: Bool,
  now: Moment,
) -> Draft {
  check_can_close(state, garage, month, skip_earlier, now)
  closing = MonthSoFar(garage, month, now)
  closed = state.closings.all().keys().map(earlier => MonthSoFar(garage, earlier, now))
  var invoices = List<(Text, Invoice)>()
  for (id, account) in state.accounts.all().to_list() {
    charged = charges_of(state, id, closing)
    totals = closed.map(earlier => {
      Amount { month: earlier.name, cents: charges_of(state, id, earlier).total_cents }
    })

    adjustments = invoice.adjustments(totals, billed(state, id))
    if invoice.draw_up(account.name, charged, adjustments, now) is some(drawn) {
      invoices.push((id, drawn))
    }
  }

  Draft { follows: state.last_closed(), skip_earlier, closed_at: now, invoices }
}

fn check_can_close(
  state: State,
  garage: Calendar,
  month: YearMonth,
  skip_earlier: Bool,
  now: Moment,
) {
  // The first test spares the calendar a month that's too far ahead for it.
  if month >= garage.month_at(now) or now - garage.month(month).until < wait_to_close {
    fail error.conflict("a month can be closed from 72 hours after its end", code: "too_early")
  }

  if not state.is_next_to_close(month) {
    fail error.conflict(
      "only the month after the last closed one can be closed",
      code: "out_of_order",
    )
  }

  if not skip_earlier { check_none_skipped(state, month) }
  if not state.prices.has(month) {
    fail error.conflict("that month has no prices", code: "no_prices")
  }
}

// A month that's earlier than the first one to be closed can never be billed.
fn check_none_skipped(state: State, month: YearMonth) {
  if state.last_closed() is not none { return }
  if state.prices.all().keys().min() is some(earliest) and earliest < month {
    fail error.conflict(
      "{spell(earliest)} has prices, so close it first, or skip it with skip_earlier=true",
      code: "out_of_order",
    )
  }
}

// A message can hold numbers but no text, so this pads them digit by digit, as in 2027-01.
fn spell(named: YearMonth) -> error.Sentence {
  YearMonth { year, month } = named
  "{year / 1000}{year / 100 % 10}{year / 10 % 10}{year % 10}-{month / 10}{month % 10}"
}

fn charges_of(state: State, account: Str, month: MonthSoFar) -> Charges {
  account_month.work_out(state, account, month).charges else panic("a month needs prices to close")
}

// Every amount on the account's invoices, under the month that it was for.
fn billed(state: State, account: Str) -> List<Amount> {
  var amounts = List<Amount>()
  for row in state.invoices.all().under(account) {
    issued = row.value()
    amounts.push(Amount { month: row.key().1, cents: issued.charges.total_cents })
    amounts.extend(issued.adjustments)
  }

  amounts
}

// Saves the draft's invoices, and with them that the month is closed.
pub fn issue(edit state: State, month: YearMonth, drafted: Draft) -> Closing {
  // Each of the draft's invoices is saved, and is counted in the closing.
  claim if succeeds {
    state.closings.row(month) == result
      and result.invoice_count == drafted.invoices.size
      and result.due_cents == drafted.invoices.sum(((_, drawn)) => drawn.due_cents)
      and every (account, drawn) in drafted.invoices {
        state.invoices.row((account, month)) == drawn
      }
  }

  // The first closing never skips a priced month unless an operator asks.
  spec is_first = every other: YearMonth { (old state).closings.row(other) is none }
  claim if succeeds and is_first and not drafted.skip_earlier {
    every earlier: YearMonth {
      if earlier < month { state.prices.row(earlier) is none }
    }
  }

  // Closings take turns, but one whose outcome was unknown may have been saved since the draft.
  if state.last_closed() != drafted.follows or not state.is_next_to_close(month) {
    fail error.new(503, "another month was closed meanwhile")
  }

  // An earlier month may have got its prices since the draft.
  if not drafted.skip_earlier { check_none_skipped(state, month) }

  closing = Closing {
    closed_at: drafted.closed_at,
    invoice_count: drafted.invoices.size,
    due_cents: charges.add_up(drafted.invoices.map(((_, drawn)) => drawn.due_cents)),
  }

  state.closings.insert(month, closing)
  for (account, drawn) in drafted.invoices {
    invariant every key: (Text, YearMonth) {
      state.invoices.row(key) == (old state).invoices.row(key)
        or (key.1 == month and (old state).invoices.row(key) is none)
    }

    state.invoices.insert((account, month), drawn)
  }

  closing
}
