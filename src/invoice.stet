// What's saved when a month is closed. Statements go on changing, but these never do.
import time { YearMonth }
import ./charges { Charges }

pub data Amount { month: YearMonth, cents: Int }

// One account's bill for one month. `name` is the account's, and `adjustments` are for earlier
// months.
pub data Invoice {
  name: Text,
  closed_at: Moment,
  charges: Charges,
  adjustments: List<Amount>,
  due_cents: Int,
}

// A closed month. `due_cents` is the sum of its invoices.
pub data Closing { closed_at: Moment, invoice_count: Int, due_cents: Int }

// Returns none if there's nothing to bill.
pub fn draw_up(
  name: Str,
  take charged: Charges,
  take adjustments: List<Amount>,
  now: Moment,
) -> Invoice? {
  claim if succeeds {
    (result is none) == (charged.spaces == 0 and charged.days.is_empty() and adjustments.is_empty())
  }

  claim if succeeds and result is some(drawn) {
    drawn.charges == charged
      and drawn.adjustments == adjustments
      and drawn.due_cents == charged.total_cents + adjustments.sum(amount => amount.cents)
  }

  if charged.spaces == 0 and charged.days.is_empty() and adjustments.is_empty() { return none }
  due_cents = charges.add_up([charged.total_cents] + adjustments.map(amount => amount.cents))
  Invoice { name, closed_at: now, charges: charged, adjustments, due_cents }
}

// `totals` is what each closed month comes to now, oldest first. `billed` is every amount on the
// account's invoices, under the month that it was for.
pub fn adjustments(totals: [Amount], billed: [Amount]) -> List<Amount> {
  // With these, each month has been billed exactly what it comes to.
  claim if is_oldest_first(totals) {
    every total in totals {
      for_month(billed, total.month) + for_month(result, total.month) == total.cents
    }
  }

  claim every amount in result {
    amount.cents != 0 and any total in totals { total.month == amount.month }
  }

  claim if is_oldest_first(totals) { is_oldest_first(result) }

  totals.filter_map(total => {
    cents =
      total.cents - billed.sum(amount => if amount.month == total.month { amount.cents } else { 0 })
    if cents == 0 { none } else { some(Amount { month: total.month, cents }) }
  })
}

// The terms that the claims use.

pub spec fn for_month(amounts: [Amount], month: YearMonth) -> Int {
  amounts.sum(amount => if amount.month == month { amount.cents } else { 0 })
}

pub spec fn is_oldest_first(amounts: [Amount]) -> Bool {
  every j in 0..amounts.size {
    every i in 0..j { amounts[i].month < amounts[j].month }
  }
}
