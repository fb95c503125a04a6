// Finds an account's stays and unpaired exits in the stored readings. Those aren't stored, so a
// late reading, a correction or a backdated plate needs nothing to be redone.
import ./listing { Listing }
import ./plate
import ./reading { Reading }
import ./state { State }
import ./stay { Stay, Tracker, UnpairedExit }

// Both lists are in order of time, and then of plate.
pub data History { stays: List<Stay>, unpaired_exits: List<UnpairedExit> }

// Returns the account's stays that reach into the period, and its unpaired exits in it.
pub fn find(state: State, account: Str, from: Moment, until: Moment) -> History {
  // An account gets only its own stays, and they're in the order of its queue.
  claim every one in result.stays { one.account == account }
  claim every i in 1..result.stays.size { result.stays[i - 1].since <= result.stays[i].since }

  // Each began with a saved reading that's charged to that account, or else is all in doubt and
  // ended with one. It's all in doubt too if its first reading fit several of the account's cars.
  claim every one in result.stays {
    is_founded(state, one, state.lookalikes(plate.shape(one.plate)))
  }

  // Each unpaired exit is a saved one of the period, and is charged to that account.
  claim every exit in result.unpaired_exits {
    exit.account == account
      and from <= exit.at < until
      and is_saved(state, exit, state.lookalikes(plate.shape(exit.plate)))
  }

  shapes = Set.of(state.listings_of(account).map(listed => plate.shape(listed.plate)))
  var found = List<Stay>(), exits = List<UnpairedExit>()
  for shape in shapes {
    invariant every one in found {
      is_founded(state, one, state.lookalikes(plate.shape(one.plate)))
    }

    invariant every exit in exits {
      is_saved(state, exit, state.lookalikes(plate.shape(exit.plate)))
    }

    tracker = replay(state, shape, from, until)
    exits.extend(tracker.unpaired_exits)
    found.append(tracker.stays())
  }

  found.retain(stay => {
    stay.account == account and stay.since < until and (stay.end.time() else until) > from
  })

  found.sort_by(stay => (stay.since, stay.plate[..]))
  exits.retain(exit => exit.account == account and from <= exit.at < until)
  exits.sort_by(exit => (exit.at, exit.plate[..]))
  History { stays: found, unpaired_exits: exits }
}

// Returns the account's stays that have this reading among their evidence, whatever their months. A
// stay only cites readings of its own shape, from between its start and its end.
pub fn stays_citing(state: State, account: Str, id: Str, reading: Reading) -> List<Stay> {
  shape = reading.shape() else return []
  if not state.lookalikes(shape).any(listed => listed.account == account) { return [] }
  stays = replay(state, shape, reading.at, reading.at + 1us).stays()
  stays.filter(stay => stay.account == account and stay.readings.has(id))
}

// Follows the readings of one shape, for as long as they bear on the period.
pub fn replay(state: State, shape: Str, from: Moment, until: Moment) -> Tracker {
  claim every one in result.ended + result.inside {
    is_founded(state, one, state.lookalikes(shape)) and plate.shape(one.plate) == shape
  }

  claim every exit in result.unpaired_exits {
    is_saved(state, exit, state.lookalikes(shape)) and plate.shape(exit.plate) == shape
  }

  listings = state.lookalikes(shape)

  // The period's first exits may repeat one from just before it.
  start = replay_start(state, shape, listings, from - stay.repeat_within)
  var tracker = Tracker()
  for row in state.readings.all_by(it => it.shape).under(shape).from((shape, start)) {
    invariant every found in tracker.inside { is_charged(state, found, listings) }
    invariant every found in tracker.possible { is_possible(state, found, listings) }
    invariant every found in tracker.ended { is_founded(state, found, listings) }
    invariant every exit in tracker.unpaired_exits { is_saved(state, exit, listings) }

    reading = row.value()

    // How a stay ends decides its earlier minutes, so this may have to go past the period.
    if reading.at >= until and tracker.is_settled(until, reading.at) { break }
    tracker.follow(row.key(), reading, listings)
  }

  tracker
}

// Returns a time from which a replay finds the same stays, for `from` onward, as one of all the
// readings would.
fn replay_start(state: State, shape: Str, listings: [Listing], from: Moment) -> Moment {
  first = listings.min_by(listed => listed.from) else panic("the shape came from a listing")

  // Which of several lookalikes a reading is taken for can depend on any earlier reading.
  if listings.any(listed => listed.plate != first.plate) { return first.from }

  // One car's entry, exit or absence settles where it is, whatever came before.
  earlier = state.readings.all_by(it => it.shape).under(shape).from((shape, first.from))
  for row in earlier.before((shape, from)).reversed() {
    reading = row.value()
    if reading.kind is not :seen and reading.match_in(listings) is not :unmatched {
      return reading.at
    }
  }

  first.from
}

spec fn is_charged(state: State, found: Stay, listings: [Listing]) -> Bool {
  found.readings.first() is some(id)
    and state.readings.row(id) is some(first)
    and stay.begins(found, id, first, first.match_in(listings))
    and stay.was_listed(found, listings)
}

spec fn is_possible(state: State, found: Stay, listings: [Listing]) -> Bool {
  found.readings.first() is some(id)
    and state.readings.row(id) is some(first)
    and stay.may_begin(found, id, first, first.match_in(listings))
    and stay.was_listed(found, listings)
}

spec fn is_founded(state: State, found: Stay, listings: [Listing]) -> Bool {
  is_charged(state, found, listings)
    or (is_possible(state, found, listings)
      and found.readings.last() is some(id)
      and state.readings.row(id) is some(last)
      and stay.ends(found, id, last, last.match_in(listings)))
}

spec fn is_saved(state: State, exit: UnpairedExit, listings: [Listing]) -> Bool {
  state.readings.row(exit.reading) is some(saved)
    and stay.is_of(exit, exit.reading, saved, saved.match_in(listings))
    and listings.any(listed => listed.plate == exit.plate)
}
