import ./coverage { Minutes }
import ./history
import ./reading { Kind, Reading }
import ./state { State }

type Car = a | b | c
type Pause = Int where 1 <= it <= 150
type Few = Int where 0 <= it <= 2

// After a pause of some seconds, a car enters, or leaves if it's inside. Its exit may go unread.
data Move { car: Car, pause: Pause, is_missed: Bool }

// What really happened, in minutes.
data Trip { plate: Text, from: Int, until: Int }

fn record(edit state: State, kind: Kind, text: Str, second: Int) {
  at = Moment.from_seconds(second)
  state.readings.insert("{second} {text}", Reading { text, kind, at, source: "gate:north" })
}

// Saves the moves' readings, and returns the trips in the order that they began. Every car has left
// by the end, when someone walks the garage and finds it empty.
fn play(edit state: State, moves: [Move], end: Int) -> List<Trip> {
  var trips = List<Trip>(), inside = Map<Text, Int>(), second = 0
  for move in moves {
    text = move.car.name.upper_ascii()
    second += move.pause
    if inside.swap_remove(text) is some(trip) {
      trips[trip].until = second / 60
      if not move.is_missed { record(edit state, :exit, text, second) }
    } else {
      inside[text] = trips.size
      trips.push(Trip { plate: text, from: second / 60, until: end })
      record(edit state, :entry, text, second)
    }
  }

  for text, _ in inside { record(edit state, :exit, text, end * 60) }
  for car in Car.all {
    record(edit state, :absent, car.name.upper_ascii(), end * 60 + 1)
  }

  trips
}

test "whichever exits are missed, no real minute is lost, repeated or wrongly judged" (
  moves: List<Move>,
  spaces: Few,
  split: Pause,
) {
  var state = State {}
  for car in Car.all {
    listed = Listing { account: "acme", plate: car.name.upper_ascii(), from: Moment.epoch() }
    state.listings.put(car.name, listed)
  }

  end = 60
  trips = play(edit state, moves.first_items(20), end)

  // Two periods stand for two months.
  var verdicts = Map<(Text, Int), coverage.Verdict>(), totals = Minutes {}
  for (from, until) in [(0, split % end), (split % end, end)] {
    period = Period.between(Moment.from_seconds(from * 60), Moment.from_seconds(until * 60))
    stays = history.find(state, "acme", period.from, period.until()).stays
    now = Moment.from_seconds(end * 120)
    for line in lines(stays, state.listings_of("acme"), spaces, period, now) {
      totals.add(line.spans)
      for span in line.spans {
        for minute in from + span.from..from + span.until {
          expect not verdicts.has((line.stay.plate, minute))
          verdicts[(line.stay.plate, minute)] = span.status.verdict
        }
      }
    }
  }

  expect totals.covered + totals.uncovered + totals.unknown == verdicts.size
  if moves.all(move => not move.is_missed) { expect totals.unknown == 0 }
  for minute in 0..end {
    queue = trips.filter(trip => trip.from <= minute < trip.until).map(trip => trip.plate)
    for car in Car.all {
      text = car.name.upper_ascii()
      verdict = verdicts.get((text, minute))
      match queue.find(text) {
        none => expect verdict is none | some(:unknown)
        some(place) if place < spaces => expect verdict is some(:covered | :unknown)
        some(_) => expect verdict is some(:uncovered | :unknown)
      }
    }
  }
}
