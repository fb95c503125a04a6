// Which month may close next. It has to be 72 hours past its end, be in order, and have prices.
//
// A month is in order if it directly follows the last closed one. The first closing may be of any
// month, but it only skips a priced one if an operator says so, since that can never be billed.
import error
import time { YearMonth }
import ./calendar { Calendar }
import ./state { State }

// How long after its end a month has to stay open.
const wait_to_close = 72h

// What a month was allowed to close on. `follows` is the last month that was closed then, and
// `skip_earlier` is an operator's word that the months before the first closing may go unbilled.
pub data Approval { follows: YearMonth?, skip_earlier: Bool }

// Fails with 409 unless the month can be closed now.
pub fn approve(
  state: State,
  garage: Calendar,
  month: YearMonth,
  skip_earlier: Bool,
  now: Moment,
) -> Approval {
  // The first test spares the calendar a month that's too far ahead for it.
  if month >= garage.month_at(now) or now - garage.month(month).until < wait_to_close {
    fail error.conflict("a month can be closed from 72 hours after its end", code: "too_early")
  }

  check_order(state, month, skip_earlier)
  if not state.prices.has(month) {
    fail error.conflict("that month has no prices", code: "no_prices")
  }

  Approval { follows: last_closed(state), skip_earlier }
}

// Call this in the change that saves a closing. Only the order can have changed since the approval,
// as a closing keeps the time that it was approved at, and prices are never removed.
pub fn check_again(state: State, month: YearMonth, approval: Approval) {
  // Closings take turns, but one whose outcome was unknown may have been saved since.
  if last_closed(state) != approval.follows {
    fail error.new(503, "another month was closed meanwhile")
  }

  // An earlier month may have got its prices since.
  check_order(state, month, approval.skip_earlier)
}

fn check_order(state: State, month: YearMonth, skip_earlier: Bool) {
  if not leaves_no_gap(state, month) {
    fail error.conflict(
      "only the month after the last closed one can be closed",
      code: "out_of_order",
    )
  }

  if skip_earlier or last_closed(state) is not none { return }
  if state.prices.all().keys().min() is some(earliest) and earliest < month {
    fail error.conflict(
      "{spell(earliest)} has prices, so close it first, or skip it with skip_earlier=true",
      code: "out_of_order",
    )
  }
}

// Whether the closed months would still follow each other. The store holds every change to this.
pub fn leaves_no_gap(state: State, month: YearMonth) -> Bool {
  last = last_closed(state) else return true
  last.months_until(month) == 1
}

fn last_closed(state: State) -> YearMonth? { state.closings.all().keys().last() }

// A message can hold numbers but no text, so this pads them digit by digit, as in 2027-01.
fn spell(named: YearMonth) -> error.Sentence {
  YearMonth { year, month } = named
  "{year / 1000}{year / 100 % 10}{year / 10 % 10}{year % 10}-{month / 10}{month % 10}"
}
