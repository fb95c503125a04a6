import ./reading { Kind }
import ./samples { hour, own }

// Each reading's id is its position.
fn track(listings: [Listing], readings: [(Int, Kind, Str)]) -> List<Stay> {
  var tracker = Tracker()
  for id, (at, kind, text) in readings {
    tracker.follow("{id}", Reading { text, kind, at: hour(at), source: "gate:north" }, listings)
  }

  tracker.stays()
}

test "an entry and an exit make a stay, even if one is misread" {
  [stay] = track([own("acme", "AB1")], [(8, :entry, "AB1"), (17, :exit, "A8I")]) else panic("one")
  expect stay.account == "acme" and stay.since == hour(8) and stay.end == :exited(hour(17))
  expect stay.doubt(hour(1000)) is none and stay.readings == ["0", "1"]
}

test "a second entry or an absence shows a missed exit, some time after the last sighting" {
  evidence = each(Kind.entry, :absent)
  stays = track([own("acme", "X")], [(8, :entry, "X"), (10, :seen, "X"), (30, evidence, "X")])
  expect stays[0].end == :missed(hour(30))
  expect stays[0].doubt(hour(31)) == Doubt { from: hour(10), cause: :missed_exit }
  expect stays.size == if evidence is :entry { 2 } else { 1 }
}

test "after a missed entry, a sighting starts a stay, and an exit doesn't" {
  stays = track([own("acme", "X")], [(7, :exit, "X"), (8, :absent, "X"), (9, :seen, "X")])
  expect stays.size == 1 and stays[0].since == hour(9) and stays[0].end is :open
}

test "a car is presumed to be inside for 72 hours after it was last seen" {
  stay = track([own("acme", "X")], [(8, :entry, "X"), (10, :seen, "X")])[0]
  expect stay.doubt(hour(82)) is none
  expect stay.doubt(hour(83)) == Doubt { from: hour(10), cause: :no_recent_sighting }
}

test "an ambiguous reading starts and ends no stay, but an ambiguous exit raises a doubt" {
  cars = [own("acme", "XO"), own("bolt", "X0")]
  (kind, doubt) = each(
    (Kind.seen, Doubt { from: hour(9), cause: :ambiguous_exit }),
    (Kind.entry, Doubt { from: hour(8), cause: :unclear_reading }),
  )

  stays = track(cars, [(8, :entry, "XO"), (9, :exit, "XD"), (20, kind, "XD"), (21, :exit, "XO")])
  expect stays.size == 1 and stays[0].end == :exited(hour(21))
  expect stays[0].doubt(hour(22)) == doubt
}

test "a second ambiguous exit doesn't move the doubt later" {
  cars = [own("acme", "XO"), own("bolt", "X0")]
  stays = track(cars, [(8, :entry, "XO"), (9, :exit, "XD"), (11, :exit, "XD"), (12, :exit, "XO")])
  expect stays[0].doubt(hour(13)) == Doubt { from: hour(9), cause: :ambiguous_exit }
  expect stays[0].readings == ["0", "1", "3"]
}

test "with an ambiguous exit and no real one, the doubt begins at the earlier cause" {
  cars = [own("acme", "XO"), own("bolt", "X0")]
  (last, cause) = each((Kind.absent, DoubtCause.missed_exit), (:exit, :no_recent_sighting))

  // The last reading either shows that the car had gone, or is the other car's.
  ending = (12, last, if last is :absent { "XO" } else { "X0" })
  seen_later = track(cars, [(8, :entry, "XO"), (9, :exit, "XD"), (10, :seen, "XO"), ending])
  expect seen_later[0].doubt(hour(99)) == Doubt { from: hour(9), cause: :ambiguous_exit }

  seen_earlier = track(cars, [(8, :entry, "XO"), (9, :seen, "XO"), (10, :exit, "XD"), ending])
  expect seen_earlier[0].doubt(hour(99)) == Doubt { from: hour(9), cause }
}

test "a reading that fits two of an account's cars goes to the one that it makes sense for" {
  cars = [own("acme", "XO"), own("acme", "X0")]
  (first, second) = each(("XO", "X0"), ("X0", "XO"))
  stays =
    track(cars, [(8, :entry, first), (9, :entry, "XD"), (10, :exit, first), (11, :exit, "XD")])
  expect stays.map(stay => "{stay.plate} {stay.readings.join(",")}")
    == ["{first} 0,1,2", "{second} 1,3"]
}

test "an entry that fits several cars may be the return of one whose exit was missed" {
  cars = [own("acme", "XO"), own(each("acme", "bolt"), "X0")]
  stays = track(cars, [(8, :entry, "XO"), (9, :seen, "XO"), (20, :entry, "XD"), (21, :exit, "XO")])
  expect stays[0].doubt(hour(22)) == Doubt { from: hour(9), cause: :unclear_reading }
  expect stays[0].readings == ["0", "1", "2", "3"]
}

// Only X0 ever parks, twice. Its first entry and its last exit are both taken for XO's.
test "two wrong guesses don't join two visits into one sure stay" {
  cars = [own("acme", "XO"), own("acme", "X0")]
  stays = track(cars, [(8, :entry, "XD"), (9, :exit, "X0"), (20, :entry, "X0"), (21, :exit, "XD")])
  expect stays[0].plate == "XO" and stays[0].readings == ["0", "3"]
  expect stays[0].doubt(hour(22)) == Doubt { from: hour(8), cause: :unclear_reading }
}

test "a misread raises a doubt even if only one of the account's lookalikes is inside" {
  cars = [own("acme", "XO"), own("acme", "X0")]
  stays = track(cars, [(8, :entry, each("XO", "X0", "XD")), (9, :seen, "XD"), (10, :exit, "XD")])
  expect stays.size == 1 and stays[0].end == :exited(hour(10))
  expect stays[0].doubt(hour(99)) == Doubt { from: hour(8), cause: :unclear_reading }
}

test "a guessed entry is in doubt even if the other car comes and goes with a stay of its own" {
  cars = [Listing { ..own("acme", "XO"), until: hour(50) }, own("acme", "X0")]
  stays = track(cars, [(8, :entry, "XD"), (9, :entry, "X0"), (10, :exit, "X0")])
  expect stays[1].plate == "XO" and stays[1].doubt(hour(11))?.from == hour(8)
  expect stays[0].plate == "X0" and stays[0].doubt(hour(11)) is none
}

test "a lookalike that came in before it was listed may be the car that's leaving" {
  cars = [own("acme", "XO"), Listing { ..own("acme", "X0"), from: hour(10) }]
  stays = track(cars, [(8, :entry, "XO"), (11, :exit, "XD")])
  expect stays[0].doubt(hour(12)) == Doubt { from: hour(8), cause: :unclear_reading }
}

// XO passes from Acme to Bolt while it's inside.
test "a misread of two of one account's plates doesn't surely end a stay that's still another's" {
  cars = [
    Listing { ..own("acme", "XO"), until: hour(10) },
    Listing { ..own("bolt", "XO"), from: hour(10) },
    own("bolt", "X0"),
  ]

  stays = track(cars, [(8, :entry, "XO"), (11, :seen, "XO"), (12, :exit, "XD")])
  expect stays[0].doubt(hour(13)) == Doubt { from: hour(11), cause: :unclear_reading }
}

test "a rental that overstays can leave, and its next driver isn't the account's" {
  rental = [Listing { ..own("acme", "R1"), until: hour(10) }]
  expect track(rental, [(8, :entry, "R1"), (12, :exit, "RI")])[0].end == :exited(hour(12))

  stays = track(rental, [(8, :entry, "R1"), (50, :entry, "R1"), (52, :exit, "R1")])
  expect stays.size == 1 and stays[0].end == :missed(hour(50))
}

// X0 is another account's, or the same one's, or is a rental that ended long ago.
test "a lookalike doesn't hide an overstaying rental's misread exit, or its next driver's entry" {
  lookalike =
    each(own("bolt", "X0"), own("acme", "X0"), Listing { ..own("bolt", "X0"), until: hour(1) })
  cars = [Listing { ..own("acme", "XO"), until: hour(10) }, lookalike]
  expect track(cars, [(8, :entry, "XO"), (12, :exit, "XD")])[0].doubt(hour(13))
    == Doubt { from: hour(12), cause: :ambiguous_exit }

  stays = track(cars, [(8, :entry, "XO"), (50, :entry, "XD"), (52, :exit, "XO")])
  expect stays[0].doubt(hour(53)) == Doubt { from: hour(8), cause: :unclear_reading }
}

type Spelling = xo | x0 | xd

test "whatever is read, a car is never in two stays at once" (steps: List<(Kind, Spelling, Bool)>) {
  var readings = List<(Int, Kind, Str)>(), at = 0
  for (kind, spelling, is_later) in steps {
    at += Int(is_later)
    readings.push((at, kind, spelling.name))
  }

  cars = [
    own("acme", "XO"),
    Listing { ..own("acme", "X0"), until: hour(3) },
    Listing { ..own("bolt", "X0"), from: hour(5) },
  ]

  stays = track(cars, readings)
  for i, stay in stays {
    for later in stays[i + 1..].filter(other => other.plate == stay.plate) {
      expect stay.end.time() is some(end) and end <= later.since
    }
  }
}

type Owner = acme | bolt
type Hours = Int where 1 <= it <= 8

test "after a misread exit, no car that it fits is surely inside, however they're listed" (
  leases: [(Owner, Hours?); 2],
  steps: List<(Kind, Spelling)>,
) {
  cars = List.filled_by(2, i => {
    (owner, length) = leases[i]
    Listing { ..own(owner.name, if i == 0 { "XO" } else { "X0" }), until: length.map(n => hour(n)) }
  })

  var readings = List<(Int, Kind, Str)>()
  for at, (kind, spelling) in steps { readings.push((at, kind, spelling.name)) }
  readings.push((steps.size, :exit, "XD"))
  for stay in track(cars, readings) {
    expect stay.end is not :open or stay.doubt(hour(steps.size)) is not none
  }
}

test "an ambiguous entry gives no stay to an exit that's nobody's, or to a car that it didn't fit" {
  (car, exit) = each(
    (Listing { ..own("acme", "XQ"), until: hour(10) }, "XQ"),
    (Listing { ..own("acme", "XQ"), from: hour(10) }, "XQ"),
    (own("acme", "XQ"), "XD"),
  )

  cars = [own("bolt", "XO"), own("cole", "X0"), car]
  expect track(cars, [(8, :entry, "XD"), (17, :exit, exit)]).is_empty()
}

test "an ambiguous entry serves each car that it fit once, even two of one account" {
  cars = [own("acme", "XO"), own("acme", "XQ"), own("bolt", "X0")]
  stays = track(cars, [(8, :entry, "XD"), (9, :exit, "XO"), (10, :exit, "XQ"), (11, :exit, "XO")])
  expect stays.map(stay => "{stay.plate} {stay.readings.join(",")}") == ["XO 0,1", "XQ 0,2"]
}
