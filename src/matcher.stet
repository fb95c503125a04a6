// Says how a saved reading counted. The listings alone usually settle that, but a misread is passed
// over if it also fits a rental that's inside after its listing ended, and only a replay shows
// that.
import ./history
import ./listing { Listing }
import ./matching { Match }
import ./reading { Reading }
import ./state { State }
import ./stay

// Returns none if the answer depends on who was inside. It reads no other reading, so it's quick.
pub fn by_listings(state: State, reading: Reading) -> Match? {
  shape = reading.shape() else return Match.unmatched
  listings = state.lookalikes(shape)
  found = reading.match_in(listings)
  is_settled = reading.kind is :entry or stay.ended_rivals(reading, found, listings).is_empty()
  if is_settled { some(found) } else { none }
}

// Matches the readings of one period in one State. It replays each shape at most once, and keeps
// the result in `passed_over`, by shape and then by id.
pub type Matcher {
  from: Moment,
  until: Moment,
  passed_over: Map<Text, Map<Text, List<Listing>>> = Map(),
}

pub fn Matcher.new(from: Moment, until: Moment) -> Matcher { Matcher { from, until } }

pub fn Matcher.match_of(edit self, state: State, id: Str, reading: Reading) -> Match {
  require @from <= reading.at < @until

  if by_listings(state, reading) is some(found) { return found }
  shape = reading.shape() else panic("a dismissed reading matches nothing")
  (listings, from, until) = (state.lookalikes(shape), @from, @until)
  passed_over = @passed_over.get_or_insert_by(shape, () => {
    ended = listings.filter(listed => listed.has_ended(until))
    if not ended.any(listed => may_overstay(state, shape, listed, from)) { return Map() }
    history.replay(state, shape, from, until).passed_over
  })

  if passed_over.get(id) is some(fits) { :ambiguous(fits) } else { reading.match_in(listings) }
}

pub fn match_one(state: State, id: Str, reading: Reading) -> Match {
  var matcher = Matcher(reading.at, reading.at + 1us)
  matcher.match_of(state, id, reading)
}

// Whether a stay that began under this listing may still be open at `at`, or when the listing ends
// if that's later. Most rentals are read exactly as they leave, and finding that reading saves a
// replay of all that their lookalikes have ever done.
fn may_overstay(state: State, shape: Str, listed: Listing, at: Moment) -> Bool {
  end = listed.until else return false
  if not may_be_inside_at_end(state, shape, listed, end) { return false }

  readings = state.readings.all_by(it => it.shape).under(shape)
  for row in readings.from((shape, end)).before((shape, at)) {
    reading = row.value()
    if reading.plate() == listed.plate and reading.kind is not :seen { return false }
  }

  true
}

fn may_be_inside_at_end(state: State, shape: Str, listed: Listing, end: Moment) -> Bool {
  listings = state.lookalikes(shape)
  readings = state.readings.all_by(it => it.shape).under(shape)
  for row in readings.from((shape, listed.from)).before((shape, end)).reversed() {
    reading = row.value()
    if reading.kind is :exit | :absent {
      if reading.plate() == listed.plate { return false }
    } else if reading.match_in(listings).plates().has(listed.plate) {
      return true
    }
  }

  false
}
