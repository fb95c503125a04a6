// The garage's months, which begin at midnight in its own time zone.
import error
import settings
import time { YearMonth }
import tzdata
import zone { Zone }

pub type Calendar { zone: Zone }

pub fn Calendar.from_env() -> Calendar {
  named = settings.parsed("TIME_ZONE", name => tzdata.load(name), "a zone such as Europe/Berlin")
  Calendar { zone: named else Zone.new_utc() }
}

pub data Month { from: Moment, until: Moment }

pub fn Calendar.month(self, month: YearMonth) -> Month {
  next = month.plus_months(1) else fail error.bad_request("that month is too far ahead")
  Month { from: @zone.start_of_day(month.first_day()), until: @zone.start_of_day(next.first_day()) }
}

pub fn Calendar.month_at(self, at: Moment) -> YearMonth { @zone.to_local(at).date.year_month() }

// The calendar that the server was started with.
pub fn garage() -> Frozen<Calendar> { settings.Given<Calendar>.get() }

test "a month follows the local clock" {
  berlin = Calendar { zone: tzdata.load("Europe/Berlin") else panic("that's a zone") }
  march = berlin.month(YearMonth { year: 2027, month: 3 })
  expect "{march.from}" == "2027-02-28T23:00:00.000Z"
  expect march.until - march.from == 24h * 31 - 1h
  expect "{berlin.month_at(march.from)} {berlin.month_at(march.until)}" == "2027-03 2027-04"
  expect berlin.month(YearMonth { year: 9999, month: 12 }) fails error.Error { status: 400, .. }
}
