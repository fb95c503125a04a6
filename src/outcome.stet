// Says how a saved reading counted, for the routes that show one. That's its match, unless
// overstay.stet's rule passed it over, which only a replay can tell.
import ./listing { Listing }
import ./matching { Match }
import ./overstay { PassedOver }
import ./reading { Reading }
import ./state { State }

pub type Outcome = exact | approximate | ambiguous | expired | unmatched | dismissed

// `account` is the one that the reading is charged to.
pub data Counted { outcome: Outcome, account: Text? = none, fits: List<Listing> = [] }

fn as_matched(found: Match) -> Counted {
  outcome: Outcome = match found {
    :exact(_) => :exact
    :approximate(_) => :approximate
    :ambiguous(_) => :ambiguous
    :expired(_) => :expired
    :unmatched => :unmatched
  }

  Counted { outcome, account: found.account(), fits: found.listings() }
}

// Returns none if the answer depends on who was inside. It reads no other reading, so it's quick.
pub fn without_replay(state: State, reading: Reading) -> Counted? {
  claim if reading.correction is not none { result is not none }

  shape = reading.shape() else return Counted { outcome: :dismissed }
  listings = state.lookalikes(shape)
  found = reading.match_in(listings)
  if overstay.may_pass_over(reading, found, listings) { none } else { some(as_matched(found)) }
}

// This may take a replay, so keep it out of a write.
pub fn of_reading(state: State, id: Str, reading: Reading) -> Counted {
  var outcomes = Outcomes(reading.at, reading.at + 1us)
  outcomes.of_reading(state, id, reading)
}

// For many readings of one period in one State. It replays each shape at most once.
pub type Outcomes { from: Moment, until: Moment, by_shape: Map<Text, PassedOver> = Map() }

pub fn Outcomes.new(from: Moment, until: Moment) -> Outcomes { Outcomes { from, until } }

pub fn Outcomes.of_reading(edit self, state: State, id: Str, reading: Reading) -> Counted {
  require @from <= reading.at < @until

  if without_replay(state, reading) is some(counted) { return counted }
  shape = reading.shape() else panic("a dismissed reading needs no replay")
  (from, until) = (@from, @until)
  passed_over =
    @by_shape.get_or_insert_by(shape, () => overstay.find_passed_over(state, shape, from, until))
  if passed_over.get(id) is some(fits) { return Counted { outcome: :ambiguous, fits } }
  as_matched(reading.match_in(state.lookalikes(shape)))
}
