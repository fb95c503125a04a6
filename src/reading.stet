// A report of where a car was at one moment. Readings are the only record of what cars did, and
// everything else is worked out from them when it's asked for.
import ./listing { Listing }
import ./matching { Match }
import ./plate

// Gates report entries and exits. Someone who walks the garage reports a car as seen or absent.
//
// Readings with the same time are taken in the order of `rank`. Leaving comes last, so that a tie
// never keeps a car inside.
pub table Kind | rank: Int | is_from_gate: Bool {
  entry        | 0         | true
  seen         | 1         | false
  exit         | 2         | true
  absent       | 3         | false
}

// What the camera made of the plate, which may be nothing at all.
pub type CameraText = Text where it.size <= 100

// `source` is the id of the gate or the operator who sent it.
pub data Reading { text: CameraText, kind: Kind, at: Moment, source: Text }

// The plate that the reading names, in its normal spelling.
pub fn Reading.plate(self) -> Text { plate.normalize(@text) }

pub fn Reading.match_in(self, listings: [Listing]) -> Match {
  matching.match_reading(@plate(), @at, listings)
}

// Two reports with the same identity are one reading, sent twice.
pub type Identity = (Moment, Text, Text, Text)

pub fn Reading.identity(self) -> Identity { (@at, @source, @kind.name, @text) }
