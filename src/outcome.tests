import random
import ./history
import ./reading { Correction, Kind }
import ./samples { hour, pick }

// Three lookalikes with up to two listings each, and readings that often share an hour.
fn draw_garage(edit rng: random.Rng) -> State {
  var state = State {}
  for plate in ["XO", "X0", "XQ"] {
    var from = rng.below(2)
    for i in 0..rng.below(3) {
      until = from + 1 + rng.below(10)
      account = pick(edit rng, ["acme", "bolt"])
      listed = Listing { account, plate, from: hour(from), until: hour(until) }
      state.listings.put("{plate} {i}", listed)
      from = until + rng.below(3)
    }
  }

  for i in 0..20 {
    text = pick(edit rng, ["XO", "X0", "XQ", "XD", "XD"])
    (kind, at) = (pick(edit rng, Kind.all), hour(rng.below(12)))
    correction = if rng.below(10) == 0 {
      some(Correction { plate: "XO", by: "olga", at })
    } else {
      none
    }

    state.readings.put("{i}", Reading { text, kind, at, source: "gate:{i}", correction })
  }

  state
}

test "skipping a replay, or sharing one, passes over the same readings as a whole replay" (
  seed: u64,
) {
  var rng = random.new(seed)
  for _ in 0..10 {
    state = draw_garage(edit rng)
    listings = state.lookalikes("X0")
    if listings.is_empty() { continue }
    passed_over = history.replay(state, "X0", hour(0), hour(99)).passed_over
    var late = Outcomes(hour(6), hour(12))
    for (id, reading) in state.readings.all().to_list() {
      expected = match passed_over.get(id) {
        some(fits) => Counted { outcome: :ambiguous, fits }
        none => as_matched(reading.match_in(listings))
      }

      expect of_reading(state, id, reading) == expected
      if reading.at >= hour(6) { expect late.of_reading(state, id, reading) == expected }
    }
  }
}
