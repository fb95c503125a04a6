// Works out one account's month, from its history to its minutes to their price. Statements and
// invoices both come from here, so they agree.
import time { YearMonth }
import ./calendar { Calendar, Month }
import ./charges { Charges }
import ./history
import ./ledger { Line, Period }
import ./state { State }
import ./stay { UnpairedExit }

// A month as it stands at `now`.
pub data MonthSoFar { name: YearMonth, dates: Month, now: Moment }

pub fn MonthSoFar.new(garage: Calendar, name: YearMonth, now: Moment) -> MonthSoFar {
  MonthSoFar { name, dates: garage.month(name), now }
}

pub fn MonthSoFar.is_over(self) -> Bool { @now >= @dates.until }

// The part of the month that has gone by.
pub fn MonthSoFar.elapsed(self) -> Period {
  // No minute is counted before it's over, and none that's over is held back.
  claim result.from == @dates.from
  claim if @now < @dates.from { result.minutes == 0 }
  claim if @dates.from <= min(@dates.until, @now) {
    result.minutes == (min(@dates.until, @now).micros() - @dates.from.micros()) / 60_000_000
  }

  Period.between(@dates.from, min(@dates.until, @now))
}

// The lines' minutes are those of the month's `elapsed`. `charges` is none if it has no prices.
pub data AccountMonth {
  spaces: Int,
  lines: List<Line>,
  unpaired_exits: List<UnpairedExit>,
  charges: Charges?,
}

pub fn work_out(state: State, account: Str, month: MonthSoFar) -> AccountMonth {
  (period, spaces) = (month.elapsed(), state.spaces(account, month.name))
  past = history.find(state, account, month.dates.from, month.dates.until)
  lines = ledger.lines(past.stays, state.listings_of(account), spaces, period, month.now)
  charged = if state.prices_for(account, month.name) is some(prices) {
    some(charges.work_out(lines, period, month.dates.days, spaces, prices))
  } else {
    none
  }

  AccountMonth { spaces, lines, unpaired_exits: past.unpaired_exits, charges: charged }
}
