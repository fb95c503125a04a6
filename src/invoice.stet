// What's saved when a month is closed. Statements go on changing, but these never do.
import time { YearMonth }
import ./charges { Charges }

pub data Amount { month: YearMonth, cents: Int }

// One account's bill for one month. `name` is the account's, and `adjustments` are for earlier
// months.
pub data Invoice {
  name: Text,
  closed_at: Moment,
  charges: Charges,
  adjustments: List<Amount>,
  due_cents: Int,
}

// A closed month. `due_cents` is the sum of its invoices.
pub data Closing { closed_at: Moment, invoice_count: Int, due_cents: Int }

// Returns none if there's nothing to bill.
pub fn draw_up(
  name: Str,
  take charged: Charges,
  take adjustments: List<Amount>,
  now: Moment,
) -> Invoice? {
  if charged.spaces == 0 and charged.days.is_empty() and adjustments.is_empty() { return none }
  due_cents = charges.add_up([charged.total_cents] + adjustments.map(amount => amount.cents))
  Invoice { name, closed_at: now, charges: charged, adjustments, due_cents }
}

// `totals` is what each closed month comes to now, oldest first. `billed` is every amount on the
// account's invoices, under the month that it was for.
pub fn adjustments(totals: [Amount], billed: [Amount]) -> List<Amount> {
  totals.filter_map(total => {
    cents =
      total.cents - billed.sum(amount => if amount.month == total.month { amount.cents } else { 0 })
    if cents == 0 { none } else { some(Amount { month: total.month, cents }) }
  })
}
