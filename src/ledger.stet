// Puts an account's stays on a grid of minutes, and has its permit decide them.
import ./coverage { Span, Status, Stretch, Visit }
import ./listing { Listing }
import ./stay { Doubt, Stay }

// Whole minutes from `from`. A stay has the minute that it begins in and not the one that it ends
// in, so no minute is shared with the car's next stay, or with the next month.
pub data Period { from: Moment, minutes: Size }

// The whole minutes between two times, of which there are none if `until` is the earlier.
pub fn Period.between(from: Moment, until: Moment) -> Period {
  claim result.from == from
  claim if until >= from {
    0 <= until.micros() - from.micros() - result.minutes * 60_000_000 < 60_000_000
  } else {
    result.minutes == 0
  }

  Period { from, minutes: max((until - from).seconds() / 60, 0) }
}

pub fn Period.time_of(self, minute: Int) -> Moment { @from + 1m * minute }

pub fn Period.until(self) -> Moment { @time_of(@minutes) }

// A time outside the period goes to its nearer end, and so does none, which means "not yet".
pub fn Period.minute_of(self, at: Moment?) -> Size {
  claim result == minute_in(self, at)

  min(Period.between(@from, at else return @minutes).minutes, @minutes)
}

// A stay, and what was decided for its minutes in the period.
pub data Line { stay: Stay, doubt: Doubt?, spans: List<Span> }

// The reason that a customer is given for a span, unless it's covered.
pub fn Line.reason(self, status: Status) -> Text? {
  match status {
    :has_space => none
    :car_in_doubt => (@doubt else panic("only a doubt ends the sure minutes early")).cause.name
    :permit_full | :no_permit | :plate_expired | :colleague_in_doubt => status.name
  }
}

// Returns a line for each stay that has a minute in the period. The stays and the listings are one
// account's, and the stays have to be in the order that they began.
pub fn lines(
  stays: [Stay],
  listings: [Listing],
  spaces: Int,
  period: Period,
  now: Moment,
) -> List<Line> {
  claim every line in result { stays.has(line.stay) and line.doubt == line.stay.doubt(now) }
  claim every line in result { is_whole(line, period) and is_sure(line, period) }
  claim every minute: Int { covered_at(result, minute) <= max(spaces, 0) }

  // No stay is left out or repeated.
  claim result.map(line => line.stay) == stays.filter(stay => length_in(period, stay) > 0)

  judged = judge(stays, listings, spaces, period, now)
  proof same_are_kept(judged, stays, period)
  judged.filter(line => not line.spans.is_empty())
}

// Whether one of the stay's minutes is over, which is what puts it on some month's statement.
pub fn has_minute(stay: Stay, now: Moment) -> Bool {
  stay.since < min(stay.end.time() else now, now).round_down(1m)
}

// Returns a line for each stay, even one that has no minute in the period.
fn judge(
  stays: [Stay],
  listings: [Listing],
  spaces: Int,
  period: Period,
  now: Moment,
) -> List<Line> {
  claim result.size == stays.size
  claim every i, line in result { line.stay == stays[i] and line.doubt == stays[i].doubt(now) }
  claim every line in result { is_whole(line, period) and is_sure(line, period) }
  claim every minute: Int { covered_at(result, minute) <= max(spaces, 0) }

  // A minute is only uncovered for a reason that's true of the stays and the listings.
  claim every i, line in result {
    every span in line.spans {
      every minute in span.from..span.until {
        is_fair(span.status, minute, line.stay, stays[..i], listings, spaces, period, now)
      }
    }
  }

  by_plate = listings.group_by(listed => listed.plate)
  visits = stays.map(stay => {
    visit(stay, by_plate.get(stay.plate) else panic("a stay begins under a listing"), period, now)
  })

  prove every i, stay in stays {
    every minute: Int {
      coverage.is_on_account(visits[i], minute) == is_listed(stay, listings, period, minute)
    }
  }

  prove every i, stay in stays {
    every minute: Int {
      coverage.is_surely_queued(visits[i], minute)
        == wants_space(stay, listings, period, now, minute)
    }
  }

  prove every i in 0..=stays.size {
    every minute: Int {
      coverage.surely_queued(visits[..i], minute)
        == stays[..i].count(stay => wants_space(stay, listings, period, now, minute))
    }
  }

  timelines = coverage.decide(visits, spaces)
  var decided = List<Line>()
  for i, spans in timelines {
    invariant decided.size == i
    invariant every k, line in decided {
      line.stay == stays[k] and line.doubt == stays[k].doubt(now) and line.spans == timelines[k]
    }

    invariant every minute: Int {
      covered_at(decided, minute) == timelines[..i].count(it => coverage.is_covered(it, minute))
    }

    decided.push(Line { stay: stays[i], doubt: stays[i].doubt(now), spans })
  }

  decided
}

fn visit(stay: Stay, listings: [Listing], period: Period, now: Moment) -> Visit {
  until = period.minute_of(stay.end.time())
  Visit {
    from: period.minute_of(stay.since),
    sure_until: min(period.minute_of(stay.doubt(now)?.from), until),
    until,
    listed: listings.map(listed => {
      Stretch { from: period.minute_of(listed.from), until: period.minute_of(listed.until) }
    }),
  }
}

// Where one month begins as another ends, each of a stay's minutes is in just one of them.
pub proof fn months_share_no_minute(first: Period, second: Period, both: Period, stay: Stay) {
  require second.from.micros() == first.from.micros() + first.minutes * 60_000_000
  require both.from == first.from and both.minutes == first.minutes + second.minutes
  claim length_in(first, stay) + length_in(second, stay) == length_in(both, stay)
}

// `has_minute` agrees with `lines`. It's true of each stay that's shown for a period that's over,
// and a stay that it's true of is shown for the period that it begins in.
pub proof fn has_minute_means_shown(period: Period, stay: Stay, now: Moment) {
  require period.from.micros().floor_mod(60_000_000) == 0

  spec until = period.from.micros() + period.minutes * 60_000_000
  claim if until <= now.micros() and length_in(period, stay) > 0 { has_minute(stay, now) }
  claim if period.from <= stay.since and stay.since.micros() < until and has_minute(stay, now) {
    length_in(period, stay) > 0
  }
}

// The terms that the claims use.

// The minute of the period that a time falls in, or else the period's nearer end.
pub spec fn minute_in(period: Period, at: Moment?) -> Int {
  time = at else return period.minutes
  min(max((time.micros() - period.from.micros()).floor_div(60_000_000), 0), period.minutes)
}

// Each of the stay's minutes in the period is in exactly one span, and no other minute is in any.
pub spec fn is_whole(line: Line, period: Period) -> Bool {
  coverage.divides(
    line.spans,
    minute_in(period, line.stay.since),
    minute_in(period, line.stay.end.time()),
  )
}

// Every minute from the stay's doubt on is unknown.
pub spec fn is_sure(line: Line, period: Period) -> Bool {
  every span in line.spans {
    span.status.verdict is :unknown or span.until <= minute_in(period, line.doubt?.from)
  }
}

pub spec fn covered_at(decided: [Line], minute: Int) -> Int {
  decided.count(line => coverage.is_covered(line.spans, minute))
}

pub spec fn length_in(period: Period, stay: Stay) -> Int {
  minute_in(period, stay.end.time()) - minute_in(period, stay.since)
}

spec fn is_listed(stay: Stay, listings: [Listing], period: Period, minute: Int) -> Bool {
  any listed in listings {
    listed.plate == stay.plate
      and minute_in(period, listed.from) <= minute < minute_in(period, listed.until)
  }
}

// The car counts as surely inside, and its plate is on the account.
spec fn wants_space(
  stay: Stay,
  listings: [Listing],
  period: Period,
  now: Moment,
  minute: Int,
) -> Bool {
  minute_in(period, stay.since) <= minute < minute_in(period, stay.end.time())
    and minute < minute_in(period, stay.doubt(now)?.from)
    and is_listed(stay, listings, period, minute)
}

spec fn is_fair(
  status: Status,
  minute: Int,
  stay: Stay,
  earlier: [Stay],
  listings: [Listing],
  spaces: Int,
  period: Period,
  now: Moment,
) -> Bool {
  match status {
    :permit_full =>
      earlier.count(other => wants_space(other, listings, period, now, minute)) >= spaces
    :no_permit => spaces <= 0
    :plate_expired => not is_listed(stay, listings, period, minute)
    :has_space | :car_in_doubt | :colleague_in_doubt => true
  }
}

proof fn same_are_kept(judged: [Line], stays: [Stay], period: Period) {
  require judged.size == stays.size
  require every i, line in judged {
    line.stay == stays[i] and line.spans.is_empty() == (length_in(period, stays[i]) <= 0)
  }

  claim judged.filter(line => not line.spans.is_empty()).map(line => line.stay)
    == stays.filter(stay => length_in(period, stay) > 0)

  if stays.size > 0 {
    same_are_kept(judged[..stays.size - 1], stays[..stays.size - 1], period)
  }
}
