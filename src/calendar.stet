// The garage's months and days, which begin at midnight in its own time zone.
import error
import settings
import time { Date, YearMonth }
import tzdata
import zone { Zone }

pub type Calendar { zone: Zone }

pub fn Calendar.from_env() -> Calendar {
  named = settings.parsed("TIME_ZONE", name => tzdata.load(name), "a zone such as Europe/Berlin")
  Calendar { zone: named else Zone.new_utc() }
}

pub data Day { date: Date, from: Moment, until: Moment }
pub data Month { from: Moment, until: Moment, days: List<Day> }

pub fn Calendar.month(self, month: YearMonth) -> Month {
  next = month.plus_months(1) else fail error.bad_request("that month is too far ahead")
  Month {
    from: @zone.start_of_day(month.first_day()),
    until: @zone.start_of_day(next.first_day()),
    days: month.first_day().through(month.last_day()).map(date => @day(date)),
  }
}

fn Calendar.day(self, date: Date) -> Day {
  next = date.plus_days(1) else panic("another month follows this one")
  Day { date, from: @zone.start_of_day(date), until: @zone.start_of_day(next) }
}

pub fn Calendar.month_at(self, at: Moment) -> YearMonth { @zone.to_local(at).date.year_month() }

// The calendar that the server was started with.
pub fn garage() -> Frozen<Calendar> { settings.Given<Calendar>.get() }

test "a month follows the local clock" {
  berlin = Calendar { zone: tzdata.load("Europe/Berlin") else panic("that's a zone") }
  march = berlin.month(YearMonth { year: 2027, month: 3 })
  expect "{march.from}" == "2027-02-28T23:00:00.000Z"
  expect march.until - march.from == 24h * 31 - 1h
  expect "{berlin.month_at(march.from)} {berlin.month_at(march.until)}" == "2027-03 2027-04"
  expect berlin.month(YearMonth { year: 9999, month: 12 }) fails error.Error { status: 400, .. }
}

// Havana skips a midnight and repeats one, Lord Howe moves by half an hour, and Apia skipped a
// date.
test "a month's days follow each other, with no gap or overlap" {
  name = each("Europe/Berlin", "America/Havana", "Australia/Lord_Howe", "Pacific/Apia")
  local = Calendar { zone: tzdata.load(name) else panic("that's a zone") }
  for month in (YearMonth { year: 2011, month: 1 }).through(YearMonth { year: 2027, month: 12 }) {
    dates = local.month(month)
    var reached = dates.from
    for i, day in dates.days {
      expect day.date == month.first_day().plus_days(i) and day.from == reached <= day.until
      reached = day.until
    }

    expect reached == dates.until
  }
}
