// Compares what becomes of each exit with a plain model, which looks back from it through all the
// readings. The model is written from the rules' words, and shares no code with the replay.
import random
import ./history
import ./listing { Listing }
import ./reading { Kind, Reading }
import ./samples { pick }
import ./state { State }
import ./stay { Doubt, UnpairedExit }

// XO passes from Acme to Cole, and X0 is Bolt's. So XD always fits two accounts. Y is Dale's, and
// has no lookalike, so its replay starts late.
table Spelling | text: Str {
  xo           | "XO"
  x0           | "X0"
  xd           | "XD"
  y            | "Y"
}

// These add up to times on both sides of each limit.
table Pause    | length: Duration {
  no_time      | 0s
  second       | 1s
  short        | 150s
  five_minutes | 5m
  long         | 36h
  three_days   | 72h
}

data Step { pause: Pause, kind: Kind, spelling: Spelling }

// `sent` is in the order that readings count, and each one's id is its position.
data Garage { sent: List<Reading>, handover: Moment }

// A stay that an exit ended. `first` and `last` are the ids of its first reading and that exit.
data Visit { account: Text, plate: Text, since: Moment, until: Moment, first: Text, last: Text }

const opening = Moment.from_seconds(0)
const closing = Moment.from_seconds(1_000_000_000)

fn Garage.new(steps: [Step], handover: Pause) -> Garage {
  var sent = List<Reading>(), at = opening
  for step in steps.first_items(16) {
    at += step.pause.length
    source = "gate:{sent.size.zero_pad(2)}"
    sent.push(Reading { text: step.spelling.text, kind: step.kind, at, source })
  }

  sent.sort_by(it => (it.at, it.kind.rank, it.text[..]))
  Garage { sent, handover: opening + 1s + handover.length }
}

fn Garage.state(self) -> State {
  var state = State {}
  state.listings.put("1", Listing { account: "acme", plate: "XO", from: opening, until: @handover })
  state.listings.put("2", Listing { account: "bolt", plate: "X0", from: opening })
  state.listings.put("3", Listing { account: "cole", plate: "XO", from: @handover })
  state.listings.put("4", Listing { account: "dale", plate: "Y", from: opening })
  for id, reading in @sent { state.readings.insert("{id}", reading) }
  state
}

fn Garage.owner(self, plate: Str, at: Moment) -> Text {
  match plate {
    "X0" => "bolt"
    "Y" => "dale"
    else => if at < @handover { "acme" } else { "cole" }
  }
}

// The position of the reading that began the stay which this exit ends, if it ends one.
fn Garage.start_of(self, position: Int) -> Int? {
  exit = @sent[position]
  var start: Int? = none
  for i in reverse 0..position {
    if @sent[i].text != exit.text { continue }
    if @sent[i].kind is :entry { return i }
    if @sent[i].kind is not :seen { break }
    start = i
  }

  if start is not none or exit.text == "Y" { return start }
  entry = try @sent[..position].find_last_where(it => {
    it.kind is :entry and it.text == "XD" and @owner(exit.text, it.at) == @owner(exit.text, exit.at)
  })

  is_overtaken = @sent[entry..position].any(it => it.text == exit.text)
  if is_overtaken or exit.at - @sent[entry].at > 72h { none } else { some(entry) }
}

fn Garage.visits(self) -> List<Visit> {
  var visits = List<Visit>()
  for position, exit in @sent {
    if exit.kind is not :exit or exit.text == "XD" { continue }
    start = @start_of(position) else continue
    visits.push(Visit {
      account: @owner(exit.text, @sent[start].at),
      plate: exit.text,
      since: @sent[start].at,
      until: exit.at,
      first: "{start}",
      last: "{position}",
    })
  }

  visits
}

fn Garage.expect_visits(self, state: State, account: Str, from: Moment, until: Moment) {
  var found = List<Visit>()
  for stay in history.find(state, account, from, until).stays {
    :exited(at) = stay.end else continue
    (first, last) = (stay.readings[0], stay.readings[stay.readings.size - 1])
    found.push(Visit { account, plate: stay.plate, since: stay.since, until: at, first, last })

    // A stay that may be another account's has no sure minute.
    if state.readings.get(first)?.text == "XD" {
      expect stay.doubt(closing) == Doubt { from: stay.since, cause: :unclear_reading }
      expect stay.readings.size == 2
    }
  }

  expect found
    == @visits().filter(it => it.account == account and it.since < until and it.until > from)
}

fn Garage.unpaired_exits(self) -> List<UnpairedExit> {
  var unpaired = List<UnpairedExit>()
  for position, exit in @sent {
    if exit.kind is not :exit or exit.text == "XD" { continue }
    is_repeat = @sent[..position].any(it => {
      it.kind is :exit and it.text == exit.text and exit.at - it.at <= 5m
    })

    if is_repeat or @start_of(position) is not none { continue }
    account = @owner(exit.text, exit.at)
    unpaired.push(UnpairedExit { account, plate: exit.text, at: exit.at, reading: "{position}" })
  }

  unpaired
}

fn Garage.expect_unpaired_exits(self, state: State, account: Str, from: Moment, until: Moment) {
  expect history.find(state, account, from, until).unpaired_exits
    == @unpaired_exits().filter(it => it.account == account and from <= it.at < until)
}

// A month may end at any of the readings.
fn compare_with_model(steps: [Step], handover: Pause) {
  garage = Garage(steps, handover)
  state = garage.state()
  for cut in garage.sent.map(reading => reading.at) {
    for account in ["acme", "bolt", "cole", "dale"] {
      for (from, until) in [(opening, cut), (cut, closing)] {
        garage.expect_visits(state, account, from, until)
        garage.expect_unpaired_exits(state, account, from, until)
      }
    }
  }
}

test "each exit is accounted for as the model says" (steps: List<Step>, handover: Pause) {
  compare_with_model(steps, handover)
}

// Drawn lists are mostly short, and the rules need several readings of one car.
test "each exit is accounted for as the model says, on busy days" (seed: u64) {
  var rng = random.new(seed)
  kinds: [Kind] = [:entry, :entry, :exit, :exit, :exit, :seen, :absent]
  for _ in 0..5 {
    spellings: List<Spelling> = if rng.below(3) == 0 { [:y] } else { [:xo, :x0, :xd] }
    steps = List.filled_by(16, _ => Step {
      pause: pick(edit rng, Pause.all),
      kind: pick(edit rng, kinds),
      spelling: pick(edit rng, spellings),
    })

    compare_with_model(steps, pick(edit rng, Pause.all))
  }
}
