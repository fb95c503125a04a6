// Which listed plate a reading is of, going by the listings alone.
import ./listing { Listing }
import ./plate

// - `approximate` has the plates that fit, which are all on one account.
// - `ambiguous` has those that fit, which are on several.
// - `expired` is a plate whose listing has ended. It starts no stay, but it can end one, since a
//   rental may still be inside after its time is up.
pub type Match =
  | exact(Listing)
  | approximate(List<Listing>)
  | ambiguous(List<Listing>)
  | expired(Text)
  | unmatched

// The account that a reading is charged to, if any.
pub fn Match.account(self) -> Text? {
  match self {
    :exact(listed) => listed.account
    :approximate(fits) => fits.first()?.account
    :ambiguous(_) | :expired(_) | :unmatched => none
  }
}

// An unclear reading fits several cars of one account.
pub fn Match.is_unclear(self) -> Bool { self is :approximate(cars) and cars.size > 1 }

// The current listings that a reading fits best.
pub fn Match.listings(self) -> List<Listing> {
  match self {
    :exact(listed) => [listed]
    :approximate(fits) | :ambiguous(fits) => fits
    :expired(_) | :unmatched => []
  }
}

// The cars that a reading counts as evidence about.
pub fn Match.plates(self) -> List<Text> {
  match self {
    :exact(listed) => [listed.plate]
    :approximate(fits) => fits.map(listed => listed.plate)
    :expired(ended) => [ended]
    :ambiguous(_) | :unmatched => []
  }
}

// Matches a plate that's known to be spelled right.
pub fn match_exactly(text: Str, at: Moment, listings: [Listing]) -> Match {
  if listings.first_where(it => it.plate == text and it.is_current(at)) is some(listed) {
    return :exact(listed)
  }

  if listings.any(it => it.plate == text and it.has_ended(at)) {
    :expired(text)
  } else {
    :unmatched
  }
}

// Matches a camera's normalized text.
pub fn match_reading(text: Str, at: Moment, listings: [Listing]) -> Match {
  // An exact match beats an approximate one.
  claim if listings.any(it => it.plate == text and it.is_current(at)) {
    result is :exact(listed)
      and listed.plate == text
      and listed.is_current(at)
      and listings.has(listed)
  }

  // Short of an exact match, a reading that fits two accounts is charged to neither.
  claim every a in listings {
    every b in listings {
      if fits(text, at, a) and fits(text, at, b) and a.account != b.account {
        result.account() is none or listings.any(it => it.plate == text and it.is_current(at))
      }
    }
  }

  // Nobody is charged for a reading that fits none of the plates that they list at the time.
  claim if result.account() is some(charged) {
    any listed in listings { listed.account == charged and fits(text, at, listed) }
  }

  // A reading that fits just one account is charged to it, unless it spells an ended plate.
  claim every listed in listings {
    if fits(text, at, listed)
        and listings.all(it => it.account == listed.account or not fits(text, at, it))
        and not listings.any(it => it.plate == text and it.has_ended(at)) {
      result.account() == some(listed.account)
    }
  }

  // A misread leaves out no listed car that it fits. The claims on doubts rest on this.
  claim if result is :approximate(cars) | :ambiguous(cars) {
    every listed in listings {
      if fits(text, at, listed) { cars.has(listed) }
    }
  }

  exactly = match_exactly(text, at, listings)
  if exactly is not :unmatched { return exactly }

  shape = plate.shape(text)
  current = listings.filter(it => it.is_current(at) and plate.shape(it.plate) == shape)
  if current.first() is some(first) {
    is_one_account = current.all(it => it.account == first.account)
    return if is_one_account { :approximate(current) } else { :ambiguous(current) }
  }

  ended = listings.filter(it => it.has_ended(at) and plate.shape(it.plate) == shape)
  first = ended.first() else return :unmatched
  if ended.all(it => it.plate == first.plate) { :expired(first.plate) } else { :unmatched }
}

spec fn fits(text: Str, at: Moment, listed: Listing) -> Bool {
  listed.is_current(at) and plate.shape(listed.plate) == plate.shape(text)
}
