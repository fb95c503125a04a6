// What a month's permit and uncovered minutes cost.
import error
import json { Json }
import time { Date }
import ./calendar { Day }
import ./coverage { Span }
import ./ledger { Line, Period }

pub type Price = Int where 0 <= it <= 100_000_000

// The garage's prices for one month. The cap is on what one plate pays for one day.
pub data Prices { space_cents: Price, hour_cents: Price, day_cap_cents: Price? = none }
pub Prices is Json { writes_null = true }

// One plate's uncovered minutes on one local date.
pub data DayCharge { date: Date, plate: Text, minutes: Int, cents: Int }

// `days` is in order of date, and then of plate.
pub data Charges {
  spaces: Int,
  space_cents: Int,
  hour_cents: Int,
  day_cap_cents: Int?,
  permit_cents: Int,
  days: List<DayCharge>,
  total_cents: Int,
}

pub Charges is Json { writes_null = true }

// Prices one account's month. The lines were decided for `period`, and `days` are the month's.
pub fn work_out(
  lines: [Line],
  period: Period,
  days: [Day],
  spaces: Int,
  prices: Prices,
) -> Charges {
  // An account pays for its permit and its days, and nothing else.
  claim if succeeds {
    result.spaces == spaces
      and result.permit_cents == spaces * prices.space_cents
      and result.total_cents == result.permit_cents + result.days.sum(it => it.cents)
  }

  // Each charge is for just the uncovered minutes of one plate on one day, and none is left out.
  claim if succeeds {
    every charge in result.days {
      any day in days { is_right(charge, lines, period, day, prices) }
    }
  }

  claim if succeeds {
    every day in days {
      every plate: Text {
        if uncovered_on(lines, period, day, plate) > 0 {
          any charge in result.days { charge.date == day.date and charge.plate == plate }
        }
      }
    }
  }

  // No plate's day is charged twice, or for more than the cap.
  claim if succeeds and every j in 0..days.size {
    every i in 0..j { days[i].date != days[j].date }
  } {
    is_each_once(result.days)
  }

  claim if succeeds and prices.day_cap_cents is some(cap) {
    every charge in result.days { charge.cents <= cap }
  }

  var charged = List<DayCharge>()
  for done, day in days {
    invariant every charge in charged {
      any earlier in days[..done] { is_right(charge, lines, period, earlier, prices) }
    }

    invariant every earlier in days[..done] {
      every plate: Text {
        if uncovered_on(lines, period, earlier, plate) > 0 {
          any charge in charged { charge.date == earlier.date and charge.plate == plate }
        }
      }
    }

    charged.append(charge_day(lines, period, day, prices))
  }

  permit_cents = spaces.checked_mul(prices.space_cents) else fail too_large()
  Charges {
    spaces,
    space_cents: prices.space_cents,
    hour_cents: prices.hour_cents,
    day_cap_cents: prices.day_cap_cents,
    permit_cents,
    total_cents: add_up([permit_cents, charged.sum(day => day.cents)]),
    days: charged,
  }
}

fn charge_day(lines: [Line], period: Period, day: Day, prices: Prices) -> List<DayCharge> {
  claim every charge in result { is_right(charge, lines, period, day, prices) }
  claim every plate: Text {
    if uncovered_on(lines, period, day, plate) > 0 {
      any charge in result { charge.plate == plate }
    }
  }

  claim is_each_once(result)

  by_plate = uncovered_by_plate(lines, period.minute_of(day.from), period.minute_of(day.until))
  by_plate.entry_list().sorted_by(entry => entry.key[..]).map(entry => DayCharge {
    date: day.date,
    plate: entry.key,
    minutes: entry.value,
    cents: prices.for_day(entry.value),
  })
}

// Adds up the uncovered minutes between two of the period's, and leaves out a plate that has none.
fn uncovered_by_plate(lines: [Line], from: Size, until: Size) -> Map<Text, Int> {
  claim every plate: Text {
    (result.get(plate) else 0) == uncovered(lines, plate, from, until)
  }

  claim every _, minutes in result { minutes > 0 }

  var by_plate = Map<Text, Int>()
  for done, line in lines {
    invariant every plate: Text {
      (by_plate.get(plate) else 0) == uncovered(lines[..done], plate, from, until)
    }

    for at, span in line.spans {
      invariant every plate: Text {
        (by_plate.get(plate) else 0)
          == uncovered(lines[..done], plate, from, until)
            + if line.stay.plate == plate { uncovered_in(line.spans[..at], from, until) } else { 0 }
      }

      minutes = min(span.until, until) - max(span.from, from)
      if span.status.verdict is :uncovered and minutes > 0 {
        by_plate.get_or_insert(line.stay.plate, 0) += minutes
      }
    }
  }

  by_plate
}

fn Prices.for_day(self, minutes: Int) -> Int {
  cents = minutes * @hour_cents / 60
  if @day_cap_cents is some(cap) { min(cents, cap) } else { cents }
}

pub fn add_up(amounts: [Int]) -> Int {
  claim if succeeds { result == amounts.sum() }

  var total = 0
  for cents in amounts { total = total.checked_add(cents) else fail too_large() }
  total
}

// A permit that was saved before spaces had a limit can cost more than an Int holds.
fn too_large() -> error.Error {
  error.conflict("a permit has too many spaces to be priced", code: "too_large")
}

// The terms that the claims use.

spec fn uncovered_in(spans: [Span], from: Int, until: Int) -> Int {
  spans.sum(span => {
    if span.status.verdict is :uncovered {
      max(min(span.until, until) - max(span.from, from), 0)
    } else {
      0
    }
  })
}

spec fn uncovered(lines: [Line], plate: Str, from: Int, until: Int) -> Int {
  lines.sum(line => if line.stay.plate == plate {
    uncovered_in(line.spans, from, until)
  } else {
    0
  })
}

spec fn uncovered_on(lines: [Line], period: Period, day: Day, plate: Str) -> Int {
  uncovered(lines, plate, ledger.minute_in(period, day.from), ledger.minute_in(period, day.until))
}

// The charge is for that plate's minutes at the hourly price, rounded down, or else is the cap.
spec fn is_right(
  charge: DayCharge,
  lines: [Line],
  period: Period,
  day: Day,
  prices: Prices,
) -> Bool {
  exact = charge.minutes * prices.hour_cents  // in sixtieths of a cent
  charge.date == day.date
    and charge.minutes == uncovered_on(lines, period, day, charge.plate)
    and charge.minutes > 0
    and 0 <= charge.cents * 60 <= exact
    and (if prices.day_cap_cents is some(cap) { charge.cents <= cap })
    and (exact < (charge.cents + 1) * 60 or prices.day_cap_cents == charge.cents)
}

spec fn is_each_once(charged: [DayCharge]) -> Bool {
  every j in 0..charged.size {
    every i in 0..j {
      charged[i].date != charged[j].date or charged[i].plate != charged[j].plate
    }
  }
}

test "a permit from before the limit on spaces is charged in full, or refused if that can't be" {
  (period, prices) =
    (Period { from: Moment.epoch(), minutes: 0 }, Prices { space_cents: 10_000, hour_cents: 0 })
  expect work_out([], period, [], 1_000_000, prices).total_cents == 10_000_000_000
  expect work_out([], period, [], Int.max_value(), prices) fails error.Error { status: 409, .. }
  expect add_up([Int.max_value(), 1]) fails error.Error { status: 409, .. }
}
