// Puts an account's stays on a grid of minutes, and has its permit decide them.
import ./coverage { Span, Status, Stretch, Visit }
import ./history
import ./listing { Listing }
import ./state { State }
import ./stay { Doubt, Stay }

// Whole minutes from `from`. A stay has the minute that it begins in and not the one that it ends
// in, so no minute is shared with the car's next stay, or with the next month.
pub data Period { from: Moment, minutes: Size }

// The whole minutes between two times, of which there are none if `until` is the earlier.
pub fn Period.between(from: Moment, until: Moment) -> Period {
  Period { from, minutes: max((until - from).seconds() / 60, 0) }
}

pub fn Period.time_of(self, minute: Int) -> Moment { @from + 1m * minute }

pub fn Period.until(self) -> Moment { @time_of(@minutes) }

// A time outside the period goes to its nearer end, and so does none, which means "not yet".
fn Period.minute_of(self, at: Moment?) -> Size {
  min(Period.between(@from, at else return @minutes).minutes, @minutes)
}

// A stay, and what was decided for its minutes in the period.
pub data Line { stay: Stay, doubt: Doubt?, spans: List<Span> }

// The reason that a customer is given for a span, unless it's covered.
pub fn Line.reason(self, status: Status) -> Text? {
  match status {
    :has_space => none
    :car_in_doubt => (@doubt else panic("only a doubt ends the sure minutes early")).cause.name
    :permit_full | :no_permit | :plate_expired | :colleague_in_doubt => status.name
  }
}

// Returns a line for each stay that has a minute in the period, in the order that they began.
pub fn lines(state: State, account: Str, spaces: Int, period: Period, now: Moment) -> List<Line> {
  stays = history.stays(state, account, period.from, period.until())
  listings = state.listings_of(account).group_by(listed => listed.plate)
  visits = stays.map(stay => {
    visit(stay, listings.get(stay.plate) else panic("a stay begins under a listing"), period, now)
  })

  var decided = List<Line>()
  for i, spans in coverage.decide(visits, spaces) {
    if not spans.is_empty() {
      decided.push(Line { stay: stays[i], doubt: stays[i].doubt(now), spans })
    }
  }

  decided
}

fn visit(stay: Stay, listings: [Listing], period: Period, now: Moment) -> Visit {
  Visit {
    from: period.minute_of(stay.since),
    sure_until: period.minute_of(stay.doubt(now)?.from else stay.end.time()),
    until: period.minute_of(stay.end.time()),
    listed: listings.map(listed => {
      Stretch { from: period.minute_of(listed.from), until: period.minute_of(listed.until) }
    }),
  }
}
