// Works out when cars were inside, from their readings.
import ./listing { Listing }
import ./matching { Match }
import ./overstay { PassedOver }
import ./reading { Kind, Reading }

// With no word of a car for longer than this, we stop presuming that it's still inside. It allows
// for a weekend.
const presumed_inside_for = 72h

// An exit this soon after the same car's last one is taken for a second reading of it.
pub const repeat_within = 5m

// `missed` is an exit that no gate reported. It holds the time by which the car had gone.
pub type End = open | exited(Moment) | missed(Moment)

pub fn End.time(self) -> Moment? {
  match self {
    :open => none
    :exited(at) | :missed(at) => at
  }
}

// A stay belongs to the account that listed the plate when it began. `raised_doubt` is the
// earliest doubt from a reading that fit both this car and another: the car may have left then, or
// if it's at `since`, may never have come. `readings` are its evidence, by id.
pub data Stay {
  account: Text,
  plate: Text,
  since: Moment,
  last_seen: Moment,
  raised_doubt: Doubt? = none,
  end: End = :open,
  readings: List<Text>,
} where since <= last_seen <= (end.time() else last_seen)

pub type DoubtCause = missed_exit | ambiguous_exit | unclear_reading | no_recent_sighting
pub data Doubt { from: Moment, cause: DoubtCause }

fn unclear_from(at: Moment) -> Doubt { Doubt { from: at, cause: :unclear_reading } }

fn Stay.is_stale(self, now: Moment) -> Bool { now - @last_seen > presumed_inside_for }

// The time after which we can't tell whether the car was inside, if there's one.
pub fn Stay.doubt(self, now: Moment) -> Doubt? {
  // No time is sure after a doubt was raised, or after the last sighting if no exit explains it.
  spec is_lost = @end is :missed(_) or (@end is :open and now - @last_seen > 72h)
  claim if @raised_doubt is some(raised) { result is some(doubt) and doubt.from <= raised.from }
  claim if is_lost { result is some(doubt) and doubt.from <= @last_seen }

  // There's no other reason for a doubt.
  claim if result is some(doubt) {
    @raised_doubt == doubt or (is_lost and doubt.from == @last_seen)
  }

  cause: DoubtCause? = match @end {
    :missed(_) => :missed_exit
    :open if @is_stale(now) => :no_recent_sighting
    :open | :exited(_) => none
  }

  if @raised_doubt is some(raised) and (cause is none or raised.from < @last_seen) { return raised }

  Doubt { from: @last_seen, cause: try cause }
}

// Only the earliest doubt matters, since it lasts for the rest of the stay.
fn Stay.raise(edit self, doubt: Doubt, id: Str) {
  if @raised_doubt is some(earlier) and earlier.from <= doubt.from { return }
  @raised_doubt = doubt
  @cite(id)
}

// A reading that's taken for this car may have just been cited for raising its doubt.
fn Stay.cite(edit self, id: Str) {
  if @readings.last() != id { @readings.push(id) }
}

// An exit that's charged to an account, but ends no stay and repeats no other exit. `plate` is the
// listed plate that it was taken for, and `reading` is its id.
pub data UnpairedExit { account: Text, plate: Text, at: Moment, reading: Text }

// Follows the cars whose plates have one shape. Give it their readings in order.
//
// `possible` has the stays that an entry may have begun, if it fit several accounts. One of those
// counts only once its car's exit ends it, so until then it changes nothing else.
pub type Tracker {
  pub readonly inside: List<Stay> = [],
  pub readonly possible: List<Stay> = [],
  pub readonly ended: List<Stay> = [],
  pub readonly unpaired_exits: List<UnpairedExit> = [],
  pub readonly passed_over: PassedOver = Map(),
  last_exits: Map<Text, Moment> = Map(),  // by plate
}
  // A car is inside only once.
  claim every j in 0..@inside.size {
    every i in 0..j { @inside[i].plate != @inside[j].plate }
  }

pub fn Tracker.new() -> Tracker { Tracker {} }

pub fn Tracker.stays(take self) -> List<Stay> { @ended + @inside }

// Whether no reading from `now` on can add or change a stay that began before `until`.
pub fn Tracker.is_settled(self, until: Moment, now: Moment) -> Bool {
  @inside.all(stay => stay.since >= until)
    and @possible.all(stay => stay.since >= until or stay.is_stale(now))
}

// A reading first raises its doubts, in all the cars that it fits. Then it's taken for one of them,
// unless it's passed over or ambiguous.
pub fn Tracker.follow(edit self, id: Str, reading: Reading, listings: [Listing]) {
  spec charged = reading.match_in(listings)

  // A stay goes only to the account that its first reading was charged to, and stays there.
  claim every stay in @inside {
    (any was in old @inside { continues(stay, was) })
      or (begins(stay, id, reading, charged) and was_listed(stay, listings))
  }

  // A possible stay begins at an entry that fit its car and another account's, and has no sure
  // time.
  claim every stay in @possible {
    (old @possible).has(stay)
      or (may_begin(stay, id, reading, charged) and was_listed(stay, listings))
  }

  // A stay that has ended never changes, and one that was inside is never lost.
  claim @ended == old @ended
    or (@ended.size == old @ended.size + 1
      and (old @ended).is_prefix_of(@ended)
      and ((any was in old @inside { continues(@ended[@ended.size - 1], was) })
        or (ends(@ended[@ended.size - 1], id, reading, charged)
          and any was in old @possible { continues(@ended[@ended.size - 1], was) })))

  claim every was in old @inside {
    (any stay in @inside { continues(stay, was) })
      or (@ended.size > old @ended.size and continues(@ended[@ended.size - 1], was))
  }

  // A car that an unclear reading fits has no sure time after it was last seen, unless the reading
  // is passed over as ambiguous.
  claim every was in old @inside {
    if is_unclear(charged) and not @passed_over.has(id) and was.is_among(charged.listings()) {
      (any stay in @inside { continues_in_doubt(stay, was) })
        or (@ended.size > old @ended.size and continues_in_doubt(@ended[@ended.size - 1], was))
    }
  }

  // Nor has a car that an ambiguous absence fits, even if it's a rental that overstays.
  claim if reading.kind is :absent and not (old @passed_over).has(id) {
    every was in old @inside {
      if (charged is :ambiguous(listed) and was.is_among(listed))
          or (@passed_over.get(id) is some(rivals) and was.is_among(rivals)) {
        any stay in @inside { continues_in_doubt(stay, was) }
      }
    }
  }

  // An entry that's charged always starts one.
  claim if reading.kind is :entry and charged.account() is some(account) {
    @inside.last() is some(stay) and stay.account == account and stay.since == reading.at
  }

  // An exit that's charged ends a stay, is listed as unpaired, is a repeat or is passed over.
  claim if reading.kind is :exit and charged.account() is some(account) {
    (@ended.size > old @ended.size and @ended[@ended.size - 1].end == :exited(reading.at))
      or (@unpaired_exits.last() is some(exit) and exit.reading == id and exit.account == account)
      or (any car in charged.plates() {
        (old @last_exits).get(car) is some(last) and reading.at - last <= 5m
      })
      or @passed_over.has(id)
  }

  // No unpaired exit is lost, and only a charged exit that ends no stay is added.
  claim @unpaired_exits == old @unpaired_exits
    or (@unpaired_exits.last() is some(exit)
      and @unpaired_exits == old @unpaired_exits + [exit]
      and @ended == old @ended
      and is_of(exit, id, reading, charged)
      and listings.any(listed => listed.plate == exit.plate))

  found = reading.match_in(listings)
  rentals = overstay.rentals(reading, found, listings, @inside)
  if doubt_raised_by(clarity_of(found, rentals), reading.kind) is some(cause) {
    @raise_doubts(id, reading.at, cause, found.listings() + rentals)
  }

  if overstay.passes_over(reading, rentals) {
    @passed_over[id] = overstay.cars_shown(found, rentals, listings)
  } else if found is :ambiguous(fits) {
    if reading.kind is :entry { @add_possible(id, reading.at, fits) }
  } else if @likeliest_plate(found, reading) is some(plate) {
    @take_for(plate, id, reading, found)
  }
}

// What a reading leaves open about which car it was of. An unclear one fits several cars of one
// account, an ambiguous one fits several accounts, and the last kind fits an overstaying rental.
type Clarity = clear | unclear | ambiguous | fits_overstay

fn clarity_of(found: Match, rentals: [Listing]) -> Clarity {
  if not rentals.is_empty() { return :fits_overstay }
  if found is :ambiguous(_) { return :ambiguous }
  if found.is_unclear() { :unclear } else { :clear }
}

// A reading that fits several cars may be of any of them, so each may have left unread since it was
// last seen. But an exit or a sighting that's taken for no car can't hide a missed exit, so such an
// exit only leaves the time after it in doubt, and such a sighting changes nothing.
table doubt_raised_by(clarity: Clarity, kind: Kind) -> DoubtCause? {
  :clear                       | _                 => none
  :unclear                     | _                 => some(:unclear_reading)
  :ambiguous or :fits_overstay | :entry or :absent => some(:unclear_reading)
  :ambiguous or :fits_overstay | :exit             => some(:ambiguous_exit)
  :ambiguous or :fits_overstay | :seen             => none
}

// An unclear reading, and any entry or absence that isn't clear, doubts from the last sighting.
claim every clarity: Clarity {
  every kind: Kind {
    if clarity is :unclear or (clarity is not :clear and kind is :entry | :absent) {
      doubt_raised_by(clarity, kind) == some(:unclear_reading)
    }
  }
}

// Puts each of these cars that's inside in doubt.
fn Tracker.raise_doubts(edit self, id: Str, at: Moment, cause: DoubtCause, fits: [Listing]) {
  claim @ended == old @ended and @inside.size == old @inside.size
  claim every i, stay in @inside { continues(stay, (old @inside)[i]) }
  claim if cause is :unclear_reading {
    every i, was in old @inside {
      if was.is_among(fits) { continues_in_doubt(@inside[i], was) }
    }
  }

  for edit stay in @inside {
    if not stay.is_among(fits) { continue }
    from = if cause is :ambiguous_exit { at } else { stay.last_seen }
    stay.raise(Doubt { from, cause }, id)
  }
}

fn Stay.is_among(self, fits: [Listing]) -> Bool { fits.any(listed => listed.plate == @plate) }

// An unclear entry is taken for a car that's outside, and any other kind for one that's inside.
fn Tracker.likeliest_plate(self, found: Match, reading: Reading) -> Text? {
  claim if result is some(plate) { found.plates().has(plate) } else { found.plates().is_empty() }

  plates = found.plates()
  should_be_inside = reading.kind is not :entry
  plates.first_where(plate => @inside.any(stay => stay.plate == plate) == should_be_inside)
    else plates.first()
}

// Follows a reading that's taken for the car with this plate.
fn Tracker.take_for(edit self, plate: Str, id: Str, reading: Reading, found: Match) {
  possible = @take_possible(plate, found.account(), reading.at)
  match reading.kind {
    :entry => @follow_entry(plate, id, reading.at, found)
    :seen => @follow_sighting(plate, id, reading.at, found)
    :exit => @follow_exit(plate, id, reading.at, found, possible)
    :absent => @follow_absence(plate, id, reading.at)
  }
}

// A car that enters while it's thought to be inside has left unread.
fn Tracker.follow_entry(edit self, plate: Str, id: Str, at: Moment, found: Match) {
  if @position_of(plate) is some(position) { @end_stay(position, :missed(at), id) }
  @begin_stay(plate, id, at, found)
}

// A car that's seen without having entered has been inside at least since then.
fn Tracker.follow_sighting(edit self, plate: Str, id: Str, at: Moment, found: Match) {
  if @position_of(plate) is some(position) {
    @inside[position].cite(id)
    @inside[position].last_seen = at
  } else {
    @begin_stay(plate, id, at, found)
  }
}

// An exit ends its car's stay. If there's none, a charged exit ends the car's possible stay, or is
// a repeat, or else is unpaired.
fn Tracker.follow_exit(edit self, plate: Str, id: Str, at: Moment, found: Match, possible: Stay?) {
  is_repeat = @note_exit(plate, at)
  if @position_of(plate) is some(position) {
    @end_stay(position, :exited(at), id)
  } else if possible is some(stay) {
    @ended.push(Stay { ..stay, end: :exited(at), readings: stay.readings + [id] })
  } else if not is_repeat and found.account() is some(account) {
    @unpaired_exits.push(UnpairedExit { account, plate, at, reading: id })
  }
}

// A car that's absent while it's thought to be inside has left unread.
fn Tracker.follow_absence(edit self, plate: Str, id: Str, at: Moment) {
  if @position_of(plate) is some(position) { @end_stay(position, :missed(at), id) }
}

fn Tracker.position_of(self, plate: Str) -> Int? { @inside.find_where(stay => stay.plate == plate) }

// A reading that's charged to nobody begins no stay, and an unclear one begins a stay in doubt.
fn Tracker.begin_stay(edit self, plate: Str, id: Str, at: Moment, found: Match) {
  proved require every stay in @inside { stay.plate != plate }

  account = found.account() else return
  raised_doubt = if found.is_unclear() { some(unclear_from(at)) } else { none }
  @inside.push(Stay { account, plate, since: at, last_seen: at, raised_doubt, readings: [id] })
}

fn Tracker.end_stay(edit self, position: Int, end: End, id: Str) {
  claim @ended.last() is some(stay)
    and @ended == old @ended + [stay]
    and stay.end == end
    and continues(stay, (old @inside)[position])
  claim @inside == (old @inside)[..position] + (old @inside)[position + 1..]

  var stay = @inside.remove(position)
  stay.cite(id)
  stay.end = end
  @ended.push(stay)
}

// An ambiguous entry may have begun a stay of each car that it fits. Only a car's latest counts.
fn Tracker.add_possible(edit self, id: Str, at: Moment, fits: [Listing]) {
  claim every stay in @possible {
    (old @possible).has(stay)
      or (is_unclear_from(stay, id, at) and any listed in fits {
        listed.account == stay.account and listed.plate == stay.plate
      })
  }

  for listed in fits {
    @possible.retain(stay => stay.plate != listed.plate or stay.account != listed.account)
    @possible.push(Stay {
      account: listed.account,
      plate: listed.plate,
      since: at,
      last_seen: at,
      raised_doubt: unclear_from(at),
      readings: [id],
    })
  }
}

// A reading that's taken for a car uses up its possible stays. This returns the one that's recent
// and this account's, if there's one.
fn Tracker.take_possible(edit self, plate: Str, account: Str?, at: Moment) -> Stay? {
  claim every stay in @possible { (old @possible).has(stay) }
  claim if result is some(stay) {
    (old @possible).has(stay) and stay.plate == plate and stay.account == account
  }

  position = @possible.find_where(stay => {
    stay.plate == plate and stay.account == account and not stay.is_stale(at)
  })

  own = if position is some(found) { some(@possible.remove(found)) } else { none }
  @possible.retain(stay => stay.plate != plate)
  own
}

// Returns whether this exit repeats the car's last one.
fn Tracker.note_exit(edit self, plate: Str, at: Moment) -> Bool {
  claim result == ((old @last_exits).get(plate) is some(last) and at - last <= 5m)

  is_repeat = @last_exits.get(plate) is some(last) and at - last <= repeat_within
  @last_exits[plate] = at
  is_repeat
}

// The terms that the claims use.

// `stay` is `was`, perhaps after more readings. Those can only move its doubt earlier.
spec fn continues(stay: Stay, was: Stay) -> Bool {
  stay.account == was.account
    and stay.plate == was.plate
    and stay.since == was.since
    and (if was.readings.size > 0 { stay.readings.first() == was.readings.first() })
    and (if was.raised_doubt is some(raised) {
      stay.raised_doubt is some(doubt) and doubt.from <= raised.from
    })
}

spec fn continues_in_doubt(stay: Stay, was: Stay) -> Bool {
  continues(stay, was) and stay.raised_doubt is some(doubt) and doubt.from <= was.last_seen
}

// The reading fits several cars of one account. The claims say so themselves, so that a slip in
// `Match.is_unclear` can't change them too.
spec fn is_unclear(charged: Match) -> Bool { charged is :approximate(fits) and fits.size > 1 }

// `stay` starts at this reading, and is of a car and an account that the reading is charged to.
// It has no sure time if the reading may be of another of that account's cars.
pub spec fn begins(stay: Stay, id: Str, reading: Reading, charged: Match) -> Bool {
  stay.since == reading.at
    and stay.readings.size > 0
    and stay.readings[0] == id
    and charged.account() == stay.account
    and charged.plates().has(stay.plate)
    and (if is_unclear(charged) { is_unclear_from(stay, id, reading.at) })
}

// `stay` starts at this entry, which fit several accounts, and is in doubt from the start.
pub spec fn may_begin(stay: Stay, id: Str, reading: Reading, charged: Match) -> Bool {
  reading.kind is :entry and charged is :ambiguous(_) and is_unclear_from(stay, id, reading.at)
}

spec fn is_unclear_from(stay: Stay, id: Str, at: Moment) -> Bool {
  stay.since == at
    and stay.readings.size > 0
    and stay.readings[0] == id
    and stay.raised_doubt is some(doubt)
    and doubt.from <= at
}

// `stay` ends at this exit, which is charged to its car and its account.
pub spec fn ends(stay: Stay, id: Str, reading: Reading, charged: Match) -> Bool {
  stay.end == :exited(reading.at)
    and stay.readings.size > 0
    and stay.readings[stay.readings.size - 1] == id
    and reading.kind is :exit
    and charged.account() == stay.account
    and charged.plates().has(stay.plate)
}

// `exit` stands for this reading, which is an exit that's charged to its car and its account.
pub spec fn is_of(exit: UnpairedExit, id: Str, reading: Reading, charged: Match) -> Bool {
  exit.reading == id
    and exit.at == reading.at
    and reading.kind is :exit
    and charged.account() == exit.account
    and charged.plates().has(exit.plate)
}

// The stay's account listed its plate when it began.
pub spec fn was_listed(stay: Stay, listings: [Listing]) -> Bool {
  any listed in listings {
    listed.account == stay.account and listed.plate == stay.plate and listed.is_current(stay.since)
  }
}
