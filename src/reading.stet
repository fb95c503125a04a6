// A report of where a car was at one moment. Readings are the only record of what cars did, and
// everything else is worked out from them when it's asked for.
import ./listing { Listing }
import ./matching { Match }
import ./plate

// Gates report entries and exits. Someone who walks the garage reports a car as seen or absent.
//
// Readings with the same time are taken in the order of `rank`. Leaving comes last, so that a tie
// never keeps a car inside.
pub table Kind | rank: Int | is_from_gate: Bool {
  entry        | 0         | true
  seen         | 1         | false
  exit         | 2         | true
  absent       | 3         | false
}

// What the camera made of the plate, which may be nothing at all.
pub type CameraText = Text where it.size <= 100

// An operator's word on what the plate really was. With no plate, it dismisses the reading.
pub data Correction { plate: Text?, by: Text, at: Moment }

// `source` is the id of the gate or the operator who sent it.
pub data Reading {
  text: CameraText,
  kind: Kind,
  at: Moment,
  source: Text,
  correction: Correction? = none,
}

// The plate that the reading now names, in its normal spelling. It's none if it was dismissed.
pub fn Reading.plate(self) -> Text? {
  if @correction is some(corrected) { corrected.plate } else { plate.normalize(@text) }
}

pub fn Reading.shape(self) -> Text? { plate.shape(try @plate()) }

pub fn Reading.match_in(self, listings: [Listing]) -> Match {
  // A camera's reading follows the rules of `match_reading`, and a dismissed one matches nothing.
  claim if @correction is none {
    result == matching.match_reading(plate.normalize(@text), @at, listings)
  }

  claim if @correction is some(corrected) and corrected.plate is none { result is :unmatched }

  // A corrected reading matches only exactly, and always does if that plate is listed at the time.
  claim if @correction is some(corrected) and corrected.plate is some(typed) {
    match result {
      :exact(listed) => listings.has(listed) and listed.plate == typed and listed.is_current(@at)
      :expired(ended) => ended == typed and not is_listed(typed, @at, listings)
      :unmatched => not is_listed(typed, @at, listings)
      :approximate(_) | :ambiguous(_) => false
    }
  }

  // Whichever car a charged reading is taken for, that account lists it at the time.
  claim if result.account() is some(charged) {
    every car in result.plates() {
      any listed in listings {
        listed.account == charged and listed.plate == car and listed.is_current(@at)
      }
    }
  }

  // An ambiguous reading fits only cars that are listed at the time.
  claim if result is :ambiguous(fits) {
    every listed in fits { listings.has(listed) and listed.is_current(@at) }
  }

  text = @plate() else return :unmatched

  // Matching a correction loosely would leave no way to say that it was a stranger's lookalike.
  if @correction is not none { return matching.match_exactly(text, @at, listings) }
  matching.match_reading(text, @at, listings)
}

spec fn is_listed(text: Str, at: Moment, listings: [Listing]) -> Bool {
  any listed in listings { listed.plate == text and listed.is_current(at) }
}

// Two reports with the same identity are one reading, sent twice.
// The time comes first, so this also lists readings in order.
pub type Identity = (Moment, Text, Text, Text)

pub fn Reading.identity(self) -> Identity { (@at, @source, @kind.name, @text) }

// A reading is only dropped as a repeat if all that was sent is the same, and then it always is.
pub proof fn only_repeats_share_an_identity(a: Reading, b: Reading) {
  claim (a.identity() == b.identity()) == (a == Reading { ..b, correction: a.correction })
}
