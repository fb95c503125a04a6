// A rental overstays while it's inside after its listing has ended. Matching doesn't know who is
// inside, so it leaves such a car out of a misread's match, though the misread may be of it.
//
// The rule is that such a misread raises the doubts of an ambiguous reading, and unless it's an
// entry, is passed over: it's taken for no car, and is shown as ambiguous. stay.stet follows that
// as it replays the readings, and outcome.stet shows it.
import ./history
import ./listing { Listing }
import ./matching { Match }
import ./reading { Reading }
import ./state { State }
import ./stay { Stay }

// The overstaying rentals that a reading may be of, each as the listing that it came in under.
pub fn rentals(
  reading: Reading,
  found: Match,
  listings: [Listing],
  inside: [Stay],
) -> List<Listing> {
  ended_rivals(reading, found, listings).filter(listed => {
    inside.any(stay => stay.plate == listed.plate and listed.is_current(stay.since))
  })
}

// The ended listings that a misread also fits, of plates that nobody lists at the time.
fn ended_rivals(reading: Reading, found: Match, listings: [Listing]) -> List<Listing> {
  if reading.correction is not none or found is :exact(_) | :expired(_) { return [] }
  current = found.listings()
  listings.filter(listed => {
    listed.has_ended(reading.at) and not current.any(other => other.plate == listed.plate)
  })
}

// An entry isn't passed over, since a plate whose listing has ended starts no stay.
pub fn passes_over(reading: Reading, rivals: [Listing]) -> Bool {
  reading.kind is not :entry and not rivals.is_empty()
}

// The cars that a passed-over reading is shown to fit, in the order that they were listed.
pub fn cars_shown(found: Match, rivals: [Listing], listings: [Listing]) -> List<Listing> {
  listings.filter(listed => found.listings().has(listed) or rivals.has(listed))
}

// Whether the reading would be passed over if all of its ended rivals were inside.
pub fn may_pass_over(reading: Reading, found: Match, listings: [Listing]) -> Bool {
  passes_over(reading, ended_rivals(reading, found, listings))
}

// The readings that were passed over, by id, each with the cars that it's shown to fit.
pub type PassedOver = Map<Text, List<Listing>>

// Returns at least those of one shape in the period. It takes a replay, unless the readings around
// each listing's end show that no rental overstayed.
pub fn find_passed_over(state: State, shape: Str, from: Moment, until: Moment) -> PassedOver {
  ended = state.lookalikes(shape).filter(listed => listed.has_ended(until))
  if not ended.any(listed => may_overstay(state, shape, listed, from)) { return Map() }
  history.replay(state, shape, from, until).passed_over
}

// Whether a stay that began under this listing may still be open at `at`, or when the listing ends
// if that's later. Most rentals are read exactly as they leave, and finding that reading saves a
// replay of all that their lookalikes have ever done.
fn may_overstay(state: State, shape: Str, listed: Listing, at: Moment) -> Bool {
  end = listed.until else return false
  if not may_be_inside_at_end(state, shape, listed, end) { return false }

  readings = state.readings.all_by(it => it.shape).under(shape)
  for row in readings.from((shape, end)).before((shape, at)) {
    reading = row.value()
    if reading.plate() == listed.plate and reading.kind is not :seen { return false }
  }

  true
}

fn may_be_inside_at_end(state: State, shape: Str, listed: Listing, end: Moment) -> Bool {
  listings = state.lookalikes(shape)
  readings = state.readings.all_by(it => it.shape).under(shape)
  for row in readings.from((shape, listed.from)).before((shape, end)).reversed() {
    reading = row.value()
    if reading.kind is :exit | :absent {
      if reading.plate() == listed.plate { return false }
    } else if reading.match_in(listings).plates().has(listed.plate) {
      return true
    }
  }

  false
}
