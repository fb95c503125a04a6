// Compares the readings that open under each account with its statements, in drawn garages of
// lookalikes and rentals at the turn of a month. It goes by the replies alone.
import json { Json }
import random
import server/scenarios
import ./samples { pick }
import ./scenes {
  correct, customer, dismiss, id_of, list_plate, listing_body, open_account, operator, report,
  shifted, statement, with_server,
}

with scenarios

data Car { account: Text, plate: Text }
data Correction { plate: Text?, by: Text, at: Moment }

data Shown is Json {
  id: Text,
  plate: Text,
  kind: Text,
  at: Moment,
  source: Text,
  correction: Correction?,
  outcome: Text,
  account: Text?,
  fits: List<Car>,
}

data Stay { readings: List<Text> }
data Unpaired { reading: Text }
data Statement is Json { stays: List<Stay>, unpaired_exits: List<Unpaired> }

const steps = 16

// The times may tie, share a minute or be days apart. One of them is the start of November.
fn draw_times(edit rng: random.Rng) -> List<Text> {
  var offsets: List<Duration> = [0s]
  for step in 0..steps {
    offsets.push(offsets[step] + pick(edit rng, [0s, 20s, 20s, 10m, 40h]))
  }

  november = pick(edit rng, offsets)
  offsets.map(offset => shifted("2026-11-01 00:00", offset - november))
}

// Returns the readings' ids. A listing whose times tie is refused, and so is left out.
fn play(edit rng: random.Rng, accounts: [Text]) -> List<Text> {
  times = draw_times(edit rng)
  plates: [Str] = ["XO", "X0", "XQ"]
  for plate in plates[..1 + rng.below(3)] {
    var from = 0
    for _ in 0..1 + rng.below(2) {
      until = min(from + pick(edit rng, [2, 4, 8, steps]), steps)
      account = pick(edit rng, accounts)
      if times[from] == times[until] {
        body = listing_body(plate, times[from], times[until])
        expect operator().post("{account}/plates", body).status() == 400
      } else {
        list_plate(account, plate, times[from], times[until])
      }

      from = min(until + rng.below(2), steps)
    }
  }

  kinds: [Str] = ["entry", "entry", "exit", "exit", "seen", "absent"]
  spellings: [Str] = ["XO", "XO", "X0", "XQ", "XD", "XD"]
  var ids = List<Text>()
  for step in 0..steps {
    kind = if step < 2 { "entry" } else { pick(edit rng, kinds) }
    ids.push(report(kind, pick(edit rng, spellings), times[step], may_repeat: true).text_at("id"))
  }

  truth = pick(edit rng, plates)
  correct(pick(edit rng, ids), truth)
  dismiss(pick(edit rng, ids))
  ids
}

fn cited_by(account: Str) -> List<Text> {
  ["2026-10", "2026-11", "2026-12"].flat_map(month => {
    shown = json.decode<Statement>(statement(account, month).body)
    shown.stays.flat_map(it => it.readings) + shown.unpaired_exits.map(it => it.reading)
  })
}

fn compare_with_statements(seed: u64) {
  with_server(() => {
    var rng = random.new(seed)
    accounts = [open_account("Acme"), open_account("Bolt")]
    readings = play(edit rng, accounts)
      .map(id => { json.decode<Shown>(operator().get("/readings/{id}").body) })

    for i, account in accounts {
      (own, other) = (id_of(account), id_of(accounts[1 - i]))
      (key, cited) = (customer(account, "customer{i}"), cited_by(account))
      own_plates = key.get("{account}/plates")
      for whole in readings {
        reply = key.get("{account}/readings/{whole.id}")
        is_charged = whole.account == own
        expect reply.status() == if is_charged or cited.has(whole.id) { 200 } else { 404 }
        expect not reply.contains(other)
        if reply.status() == 404 { continue }

        fits = whole.fits.filter(car => car.account != other)
        expected = if is_charged { whole } else { Shown { ..whole, account: none, fits } }
        expect json.decode_strict<Shown>(reply.body) == expected

        // A reading that's surely of another account's plate opens only if that was mine too.
        if whole.outcome == "exact" { expect own_plates.contains("\"{whole.fits[0].plate}\"") }
      }
    }
  })
}

test "just the charged and the cited readings open" (seed: u64) { compare_with_statements(seed) }

// A scene is slow, so a quick run draws too few to be sure of meeting an overstay.
test "just the charged and the cited readings open, in forty fixed garages" {
  set_time_limit(120s)
  compare_with_statements(u64(each(0..40)))
}
