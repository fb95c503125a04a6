fn visit(from: Size, until: Size) -> Visit {
  Visit { from, sure_until: until, until, listed: [Stretch { from: 0, until: 1000 }] }
}

fn describe(visits: [Visit], spaces: Int) -> List<Text> {
  decide(visits, spaces).map(spans => {
    spans.map(span => "{span.from}-{span.until} {span.status.name}").join(", ")
  })
}

test "a space passes to the car that has waited longest" {
  expect describe([visit(0, 10), visit(2, 20), visit(4, 30)], 1)
    == ["0-10 has_space", "2-10 permit_full, 10-20 has_space", "4-20 permit_full, 20-30 has_space"]
}

test "without a permit, every minute is uncovered" {
  expect describe([visit(0, 10), visit(3, 3)], 0) == ["0-10 no_permit", ""]
}

test "a car whose plate expires gives up its space" {
  rental = Visit { ..visit(0, 10), listed: [Stretch { from: 0, until: 6 }] }
  expect describe([rental, visit(2, 8)], 1)
    == ["0-6 has_space, 6-10 plate_expired", "2-6 permit_full, 6-8 has_space"]
}

test "a missed exit only makes a colleague's minutes unknown where it matters" {
  lost = Visit { ..visit(0, 20), sure_until: 5 }
  expect describe([lost, visit(2, 30), visit(8, 12), visit(9, 11)], 2) == [
    "0-5 has_space, 5-20 car_in_doubt",
    "2-30 has_space",
    "8-12 colleague_in_doubt",
    "9-11 permit_full",
  ]
}

test "minutes are added up by verdict" {
  var minutes = Minutes {}
  for spans in decide([Visit { ..visit(0, 20), sure_until: 5 }, visit(2, 30)], 1) {
    minutes.add(spans)
  }

  expect minutes == Minutes { covered: 15, uncovered: 3, unknown: 30 }
}

type Small = Int where 0 <= it <= 4

// A car that comes `gap` minutes after the one before. If its exit is missed, we learn that it has
// gone `noticed` minutes late, having last seen it `unseen` minutes before it left.
data Trip { gap: Small, length: Small, unseen: Small, noticed: Small }

// Plays out what really happened, with an attendant who hands out passes.
fn pass_holders(real: [Stretch], spaces: Int, minute: Int) -> List<Int> {
  var holders = List<Int>(), waiting = List<Int>()
  for now in 0..=minute {
    for car, stay in real {
      if stay.from == now { waiting.push(car) }
    }

    holders.retain(car => real[car].until > now)
    waiting.retain(car => real[car].until > now)
    while holders.size < spaces and not waiting.is_empty() { holders.push(waiting.remove(0)) }
  }

  holders
}

test "a verdict is never wrong about what really happened" (trips: List<Trip>, spaces: Small) {
  var real = List<Stretch>(), known = List<Visit>(), from = 0
  for trip in trips.first_items(8) {
    from += trip.gap / 2
    left = from + trip.length * 2
    real.push(Stretch { from, until: left })
    known.push(Visit {
      ..visit(from, left + trip.noticed),
      sure_until: max(from, left - trip.unseen),
    })
  }

  for car, spans in decide(known, spaces) {
    for span in spans.filter(each_span => each_span.status.verdict is not :unknown) {
      for minute in span.from..span.until {
        expect minute < real[car].until
        expect pass_holders(real, spaces, minute).has(car) == (span.status.verdict is :covered)
      }
    }
  }
}
