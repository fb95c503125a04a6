// What a month's permit and uncovered minutes cost.
import error
import json { Json }
import time { Date }
import ./calendar { Day }
import ./ledger { Line, Period }

pub type Price = Int where 0 <= it <= 100_000_000

// The garage's prices for one month. The cap is on what one plate pays for one day.
pub data Prices { space_cents: Price, hour_cents: Price, day_cap_cents: Price? = none }
pub Prices is Json { writes_null = true }

// One plate's uncovered minutes on one local date.
pub data DayCharge { date: Date, plate: Text, minutes: Int, cents: Int }

// `days` is in order of date, and then of plate.
pub data Charges {
  spaces: Int,
  space_cents: Int,
  hour_cents: Int,
  day_cap_cents: Int?,
  permit_cents: Int,
  days: List<DayCharge>,
  total_cents: Int,
}

pub Charges is Json { writes_null = true }

// Prices one account's month. The lines were decided for `period`, and `days` are the month's.
pub fn work_out(
  lines: [Line],
  period: Period,
  days: [Day],
  spaces: Int,
  prices: Prices,
) -> Charges {
  var charged = List<DayCharge>()
  for day in days { charged.append(charge_day(lines, period, day, prices)) }
  permit_cents = spaces.checked_mul(prices.space_cents) else fail too_large()
  Charges {
    spaces,
    space_cents: prices.space_cents,
    hour_cents: prices.hour_cents,
    day_cap_cents: prices.day_cap_cents,
    permit_cents,
    total_cents: add_up([permit_cents, charged.sum(day => day.cents)]),
    days: charged,
  }
}

fn charge_day(lines: [Line], period: Period, day: Day, prices: Prices) -> List<DayCharge> {
  by_plate = uncovered_by_plate(lines, period.minute_of(day.from), period.minute_of(day.until))
  by_plate.entry_list().sorted_by(entry => entry.key[..]).map(entry => DayCharge {
    date: day.date,
    plate: entry.key,
    minutes: entry.value,
    cents: prices.for_day(entry.value),
  })
}

// Adds up the uncovered minutes between two of the period's, and leaves out a plate that has none.
fn uncovered_by_plate(lines: [Line], from: Size, until: Size) -> Map<Text, Int> {
  var by_plate = Map<Text, Int>()
  for line in lines {
    for span in line.spans {
      minutes = min(span.until, until) - max(span.from, from)
      if span.status.verdict is :uncovered and minutes > 0 {
        by_plate.get_or_insert(line.stay.plate, 0) += minutes
      }
    }
  }

  by_plate
}

fn Prices.for_day(self, minutes: Int) -> Int {
  cents = minutes * @hour_cents / 60
  if @day_cap_cents is some(cap) { min(cents, cap) } else { cents }
}

pub fn add_up(amounts: [Int]) -> Int {
  var total = 0
  for cents in amounts { total = total.checked_add(cents) else fail too_large() }
  total
}

// A permit that was saved before spaces had a limit can cost more than an Int holds.
fn too_large() -> error.Error {
  error.conflict("a permit has too many spaces to be priced", code: "too_large")
}

test "a permit from before the limit on spaces is charged in full, or refused if that can't be" {
  (period, prices) =
    (Period { from: Moment.epoch(), minutes: 0 }, Prices { space_cents: 10_000, hour_cents: 0 })
  expect work_out([], period, [], 1_000_000, prices).total_cents == 10_000_000_000
  expect work_out([], period, [], Int.max_value(), prices) fails error.Error { status: 409, .. }
  expect add_up([Int.max_value(), 1]) fails error.Error { status: 409, .. }
}
