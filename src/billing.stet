// Closes a month in two steps, so that the gates needn't wait for it. The slow one drafts every
// invoice from the State at one moment, and the quick one saves them all in one change.
import time { YearMonth }
import ./account_month { MonthSoFar }
import ./calendar { Calendar }
import ./charges { Charges }
import ./closing_order { Approval }
import ./invoice { Amount, Closing, Invoice }
import ./state { State }

// `invoices` are by account.
pub data Draft { approval: Approval, closed_at: Moment, invoices: List<(Text, Invoice)> }

// Fails with 409 unless the month can be closed now.
pub fn draft(
  state: State,
  garage: Calendar,
  month: YearMonth,
  skip_earlier: Bool,
  now: Moment,
) -> Draft {
  approval = closing_order.approve(state, garage, month, skip_earlier, now)
  closing = MonthSoFar(garage, month, now)
  closed = state.closings.all().keys().map(earlier => MonthSoFar(garage, earlier, now))
  var invoices = List<(Text, Invoice)>()
  for (id, account) in state.accounts.all().to_list() {
    charged = charges_of(state, id, closing)
    totals = closed.map(earlier => {
      Amount { month: earlier.name, cents: charges_of(state, id, earlier).total_cents }
    })

    adjustments = invoice.adjustments(totals, billed(state, id))
    if invoice.draw_up(account.name, charged, adjustments, now) is some(drawn) {
      invoices.push((id, drawn))
    }
  }

  Draft { approval, closed_at: now, invoices }
}

fn charges_of(state: State, account: Str, month: MonthSoFar) -> Charges {
  account_month.work_out(state, account, month).charges else panic("a month needs prices to close")
}

// Every amount on the account's invoices, under the month that it was for.
fn billed(state: State, account: Str) -> List<Amount> {
  var amounts = List<Amount>()
  for row in state.invoices.all().under(account) {
    issued = row.value()
    amounts.push(Amount { month: row.key().1, cents: issued.charges.total_cents })
    amounts.extend(issued.adjustments)
  }

  amounts
}

// Saves the draft's invoices, and with them that the month is closed.
pub fn issue(edit state: State, month: YearMonth, drafted: Draft) -> Closing {
  // Each of the draft's invoices is saved, and is counted in the closing.
  claim if succeeds {
    state.closings.row(month) == result
      and result.invoice_count == drafted.invoices.size
      and result.due_cents == drafted.invoices.sum(((_, drawn)) => drawn.due_cents)
      and every (account, drawn) in drafted.invoices {
        state.invoices.row((account, month)) == drawn
      }
  }

  // The first closing never skips a priced month unless an operator asks.
  spec is_first = every other: YearMonth { (old state).closings.row(other) is none }
  claim if succeeds and is_first and not drafted.approval.skip_earlier {
    every earlier: YearMonth {
      if earlier < month { state.prices.row(earlier) is none }
    }
  }

  closing_order.check_again(state, month, drafted.approval)
  closing = Closing {
    closed_at: drafted.closed_at,
    invoice_count: drafted.invoices.size,
    due_cents: charges.add_up(drafted.invoices.map(((_, drawn)) => drawn.due_cents)),
  }

  state.closings.insert(month, closing)
  for (account, drawn) in drafted.invoices {
    invariant every key: (Text, YearMonth) {
      state.invoices.row(key) == (old state).invoices.row(key)
        or (key.1 == month and (old state).invoices.row(key) is none)
    }

    state.invoices.insert((account, month), drawn)
  }

  closing
}
