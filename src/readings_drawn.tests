// Checks that what the server says of each reading agrees with what the reading did to the
// statements, in drawn garages of lookalikes and rentals. It goes by the replies alone.
import json { Json }
import random
import server/scenarios
import ./reading { Kind }
import ./samples { pick }
import ./scenes { list_plate, open_account, operator, report, shifted, statement, with_server }

with scenarios

data Car { account: Text, plate: Text }

data Shown is Json {
  id: Text,
  kind: Kind,
  at: Moment,
  outcome: Text,
  account: Text?,
  fits: List<Car>,
}

data Found is Json { items: List<Shown> }

data Span { from: Moment, reason: Text? }
data Stay { plate: Text, since: Moment, until: Moment?, spans: List<Span>, readings: List<Text> }
data Unpaired { reading: Text }
data Statement is Json { stays: List<Stay>, unpaired_exits: List<Unpaired> }

const steps = 16

// Steps are ten minutes apart, so that no exit is a repeat and every stay has minutes.
fn at_step(step: Int) -> Text { shifted("2027-03-01 00:00", 10m * step) }

// Each plate has up to two listings, and the first readings are entries, so that rentals often
// overstay. Returns the reply to each reading, which is sent in order.
fn play(edit rng: random.Rng, accounts: [Text]) -> List<Shown> {
  for plate in ["XO", "X0", "XQ"] {
    var from = 0
    for _ in 0..pick(edit rng, [0, 1, 1, 1, 2, 2]) {
      until = from + pick(edit rng, [2, 4, 4, 8, steps])
      list_plate(pick(edit rng, accounts), plate, at_step(from), at_step(until))
      from = until + rng.below(3)
    }
  }

  kinds: [Str] = ["entry", "entry", "exit", "exit", "exit", "seen", "absent"]
  spellings: [Str] = ["XO", "X0", "XQ", "XD", "XD", "XD"]
  var replies = List<Shown>()
  for step in 0..steps {
    kind = if step < 3 { "entry" } else { pick(edit rng, kinds) }
    reply = report(kind, pick(edit rng, spellings), at_step(step))
    replies.push(json.decode<Shown>(reply.body))
  }

  replies
}

fn search(filter: Str) -> List<Shown> {
  json.decode<Found>(operator().get("/readings?month=2027-03{filter}").body).items
}

fn Stay.was_open_at(self, at: Moment) -> Bool { @since < at <= (@until else at) }

// `stays` and `unpaired` are every account's, since a rental may change hands while it's inside.
fn Shown.expect_true_of(self, stays: [Stay], unpaired: [Unpaired]) {
  ends_stay = stays.any(stay => stay.until == @at)
  is_unpaired = unpaired.any(exit => exit.reading == @id)
  if @outcome == "ambiguous" {
    expect @account is none and not is_unpaired
    expect @kind is :entry or not ends_stay
    expect Set.of(@fits.map(car => car.plate)).size == @fits.size
  }

  if @account is not none {
    was_inside =
      stays.any(stay => stay.was_open_at(@at) and @fits.any(car => car.plate == stay.plate))
    match @kind {
      :entry => expect stays.any(stay => stay.since == @at)
      :seen => expect stays.any(stay => stay.readings.has(@id))
      :exit => expect ends_stay != is_unpaired
      :absent => expect ends_stay == was_inside
    }
  }

  // An operator can find the exit that cost a stay its minutes, and see that it fit that car.
  for stay in stays {
    if stay.spans.any(span => span.reason == "ambiguous_exit" and span.from == @at) {
      expect @outcome == "ambiguous" and @fits.any(car => car.plate == stay.plate)
    }
  }
}

fn compare_with_statements(seed: u64) {
  with_server(() => {
    var rng = random.new(seed)
    accounts = [open_account("Acme"), open_account("Bolt")]
    replies = play(edit rng, accounts)
    expect search("") == replies
    expect search("&outcome=ambiguous") == replies.filter(it => it.outcome == "ambiguous")

    statements =
      accounts.map(account => { json.decode<Statement>(statement(account, "2027-03").body) })

    stays = statements.flat_map(it => it.stays)
    unpaired = statements.flat_map(it => it.unpaired_exits)
    for shown in replies {
      expect json.decode<Shown>(operator().get("/readings/{shown.id}").body) == shown
      shown.expect_true_of(stays, unpaired)
    }
  })
}

test "a reading is shown as it counted, wherever it's shown" (seed: u64) {
  compare_with_statements(seed)
}

// A scene is slow, so a quick run draws too few to be sure of meeting an overstay.
test "a reading is shown as it counted, in thirty fixed garages" {
  set_time_limit(120s)
  compare_with_statements(u64(each(0..30)))
}
