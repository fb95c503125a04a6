// Checks that nobody pays for a minute that hangs on which listed car a reading was. It draws any
// readings at all, so cars are read twice and go unread both ways. Then it corrects the misreads in
// every way that it can, and whatever was charged has to be charged still. That needs no rule about
// doubts. A second test has a plain model of those rules, so that no more is unknown than they say.
import random
import ./history
import ./ledger { Period }
import ./listing { Listing }
import ./outcome
import ./reading { Correction, Kind, Reading }
import ./samples { pick }
import ./state { State }
import ./stay { Doubt, Stay }

// XD fits each of these. Y has no lookalike.
const lookalikes: List<Text> = ["XO", "X0", "XQ"]
const max_misreads = 3
const period = Period { from: Moment.epoch(), minutes: 60 }

// `sent` is in the order that readings count, and each one's id is its position.
data Garage { listings: List<Listing>, sent: List<Reading>, spaces: Int, now: Moment }

// One car's uncovered minute. `has_entry` is whether its stay began with one.
data Charge { minute: Int, plate: Text, has_entry: Bool }

// Bolt may have two of the lookalikes, and XQ may be a rental. XD always fits at least two cars.
fn draw_listings(edit rng: random.Rng) -> List<Listing> {
  (from, owners) = (period.from, ["acme", "acme", "bolt"])
  until = if rng.below(2) == 0 { some(from + 1m * (1 + rng.below(15))) } else { none }
  [
    Listing { account: "acme", plate: "Y", from },
    Listing { account: "acme", plate: "XO", from },
    Listing { account: pick(edit rng, owners), plate: "X0", from },
    Listing { account: pick(edit rng, owners), plate: "XQ", from, until },
  ]
}

fn Garage.draw(edit rng: random.Rng) -> Garage {
  plates: List<Text> = ["Y"] + lookalikes
  listings = draw_listings(edit rng)
  kinds: [Kind] = [:entry, :entry, :entry, :exit, :exit, :seen, :absent]
  var sent = List<Reading>(), at = period.from
  for i in 0..12 {
    at += pick(edit rng, [0s, 2s, 1m, 4m])
    may_misread = sent.count(it => it.text == "XD") < max_misreads
    text = if may_misread and rng.below(3) == 0 { "XD" } else { pick(edit rng, plates) }
    sent.push(Reading { text, kind: pick(edit rng, kinds), at, source: "gate:{i}" })
  }

  sent.sort_by(it => (it.at, it.kind.rank, it.text[..], it.source[..]))
  Garage { listings, sent, spaces: rng.below(3), now: period.until() + pick(edit rng, [0s, 100h]) }
}

// The readings as they'd be after each way of correcting all of the misreads.
fn Garage.answers(self) -> List<List<Reading>> {
  var answers: List<List<Reading>> = [[]]
  for sent in @sent {
    choices: List<Reading> = if sent.text == "XD" {
      lookalikes.map(plate => {
        Reading { ..sent, correction: Correction { plate, by: "operator:olga", at: @now } }
      })
    } else {
      [sent]
    }

    answers = answers.flat_map(earlier => choices.map(choice => earlier + [choice]))
  }

  answers
}

fn Garage.state(self, readings: [Reading]) -> State {
  var state = State {}
  for id, listed in @listings { state.listings.put("{id}", listed) }
  for id, reading in readings { state.readings.insert("{id}", reading) }
  state
}

fn Garage.charges(self, readings: [Reading]) -> List<Charge> {
  var charges = List<Charge>()
  state = @state(readings)
  stays = history.find(state, "acme", period.from, period.until()).stays
  for line in ledger.lines(stays, state.listings_of("acme"), @spaces, period, @now) {
    has_entry = state.readings.get(line.stay.readings[0])?.kind == :entry
    for span in line.spans.filter(span => span.status.verdict is :uncovered) {
      for minute in span.from..span.until {
        charges.push(Charge { minute, plate: line.stay.plate, has_entry })
      }
    }
  }

  charges
}

fn Garage.expect_no_charge_for_a_guess(self) {
  charged = @charges(@sent)
  for answer in @answers() {
    owed = @charges(answer)
    for charge in charged {
      expect charged.count(it => it.minute == charge.minute)
        <= owed.count(it => it.minute == charge.minute)

      // It has to be owed for the same car too, since each has its own cap. A car that was only
      // seen may have come earlier, and then it's a colleague that owes the minute.
      if charge.has_entry {
        expect owed.any(it => it.minute == charge.minute and it.plate == charge.plate)
      }
    }
  }
}

test "a minute is only charged if it's owed whichever cars the misreads were" (seed: u64) {
  var rng = random.new(seed)
  for _ in 0..20 { Garage.draw(edit rng).expect_no_charge_for_a_guess() }
}

// The earliest doubt that the misreads cast on a stay, from its first reading to its end.
fn Garage.model_doubt(self, state: State, found: Stay) -> Doubt? {
  positions = found.readings.map(id => id.to_int() else panic("an id is a position"))
  last = if found.end is :open { @sent.size - 1 } else { positions[positions.size - 1] }
  var seen = found.since, doubts = List<Doubt>()
  for i in positions[0]..=last {
    sent = @sent[i]
    if sent.text == found.plate and sent.kind is :seen { seen = sent.at }
    if sent.text != "XD" or found.plate == "Y" { continue }
    match (outcome.of_reading(state, "{i}", sent).outcome, sent.kind) {
      (:ambiguous, :seen) => {}
      (:ambiguous, :exit) => doubts.push(Doubt { from: sent.at, cause: :ambiguous_exit })
      else => doubts.push(Doubt { from: seen, cause: :unclear_reading })
    }
  }

  doubts.min_by(doubt => doubt.from)
}

test "each stay has just the doubt that a plain model of misreads gives it" (seed: u64) {
  var rng = random.new(seed)
  for _ in 0..20 {
    garage = Garage.draw(edit rng)
    state = garage.state(garage.sent)
    for account in ["acme", "bolt"] {
      for found in history.find(state, account, period.from, period.until()).stays {
        expect found.raised_doubt == garage.model_doubt(state, found)
      }
    }
  }
}
