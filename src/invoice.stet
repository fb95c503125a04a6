// What's saved when a month is closed. Statements go on changing, but these never do.
import ./charges { Charges }

// One account's bill for one month. `name` is the account's.
pub data Invoice { name: Text, closed_at: Moment, charges: Charges, due_cents: Int }

// A closed month. `due_cents` is the sum of its invoices.
pub data Closing { closed_at: Moment, invoice_count: Int, due_cents: Int }

// Returns none if there's nothing to bill.
pub fn draw_up(name: Str, take charged: Charges, now: Moment) -> Invoice? {
  if charged.spaces == 0 and charged.days.is_empty() { return none }
  Invoice { name, closed_at: now, due_cents: charged.total_cents, charges: charged }
}
