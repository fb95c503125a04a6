// A plate's time on an account. A rental's plate is one whose listing ends, and it may then be
// listed by another account.

pub data Listing { account: Text, plate: Text, from: Moment, until: Moment? = none }
  where is_period(from, until)

pub fn is_period(from: Moment, until: Moment?) -> Bool {
  if until is some(end) { from < end } else { true }
}

pub fn Listing.has_ended(self, at: Moment) -> Bool { @until is some(end) and end <= at }

pub fn Listing.is_current(self, at: Moment) -> Bool {
  // A listing includes its `from` and not its `until`. The claims on matching rest on this.
  claim result == if @until is some(end) { @from <= at < end } else { @from <= at }

  @from <= at and not @has_ended(at)
}

pub fn Listing.clashes_with(self, other: Listing) -> Bool {
  // Listings that don't clash never give a plate two owners at once.
  claim every at: Moment {
    if @plate == other.plate and @is_current(at) and other.is_current(at) { result }
  }

  @plate == other.plate and not @has_ended(other.from) and not other.has_ended(@from)
}
