import ./reading { Correction, Kind, Reading }
import ./samples { hour }

type Hour = Int where 0 <= it <= 12
type Spelling = xo | x0 | xd | y
data Report { at: Hour, kind: Kind, spelling: Spelling, is_corrected: Bool }

fn Report.reading(self) -> Reading {
  text = plate.normalize(@spelling.name)
  correction = Correction { plate: text, by: "operator:olga", at: hour(99) }
  sent = Reading { text, kind: @kind, at: hour(@at), source: "gate:north" }
  if @is_corrected { Reading { ..sent, correction } } else { sent }
}

// XO is a rental that passes from Acme to Bolt.
fn garage(lookalike_owner: Str?) -> List<Listing> {
  var listings: List<Listing> = [
    Listing { account: "acme", plate: "XO", from: hour(1), until: hour(6) },
    Listing { account: "bolt", plate: "XO", from: hour(8) },
    Listing { account: "acme", plate: "Y", from: hour(0) },
  ]

  if lookalike_owner is some(account) {
    listings.push(Listing { account, plate: "X0", from: hour(2) })
  }

  listings
}

test "readings that arrive in any order give the stays of one whole replay" (
  reports: List<Report>,
  from: Hour,
  length: Hour,
) {
  listings = garage(each(none, some("acme"), some("bolt")))
  var state = State {}, sent = List<(Text, Reading)>()
  for id, listed in listings { state.listings.put("{id}", listed) }
  for id, report in reports {
    if state.readings.has_conflict("{id}", report.reading()) { continue }
    state.readings.put("{id}", report.reading())
    sent.push(("{id}", report.reading()))
  }

  var tracker = Tracker()
  sent.sort_by(((_, reading)) => (reading.at, reading.kind.rank, reading.text[..]))
  for (id, reading) in sent { tracker.follow(id, reading, listings) }

  (start, stop) = (hour(from), hour(from + length + 1))
  expected = tracker.stays().filter(stay => {
    is_over = stay.end.time() is some(end) and end <= start
    stay.account == "acme" and stay.since < stop and not is_over
  })

  found = find(state, "acme", start, stop)
  expect found.stays == expected.sorted_by(stay => (stay.since, stay.plate[..]))

  exits = tracker.unpaired_exits.filter(it => it.account == "acme" and start <= it.at < stop)
  expect found.unpaired_exits == exits.sorted_by(exit => (exit.at, exit.plate[..]))
}

test "a stay's end is found, however long after the period it comes" {
  later = hour(each(3, 300, 30_000, 3_000_000))
  (kind, end) = each((Kind.exit, stay.End.exited(later)), (:absent, :missed(later)))
  var state = State {}
  state.listings.put("1", Listing { account: "acme", plate: "Y", from: hour(0) })

  // It's also seen many times, in case a replay gives up after some number of readings.
  sighting = Reading { text: "Y", kind: :seen, at: hour(1), source: "operator:olga" }
  for i in 0..300 {
    state.readings.put("{i}", Reading { ..sighting, at: hour(1) + 20s * i })
  }

  state.readings.put("last", Reading { ..sighting, kind, at: later })
  expect find(state, "acme", hour(0), hour(2)).stays.map(found => found.end) == [end]
}
