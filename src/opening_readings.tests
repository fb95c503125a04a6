// Checks which readings a customer can open, and what they're shown.
import json
import server/scenarios { Reply, TestClient, anonymous, wait }
import ./scenes {
  correct, customer, dismiss, gate, id_of, list_plate, open_account, operator, post_closing, report,
  sell_permit, set_prices, statement, with_server,
}

with scenarios

// `acme` and `bolt` are the accounts' paths, and `ann` has Acme's key.
data Garage { acme: Text, bolt: Text, ann: TestClient }

fn Garage.new() -> Garage {
  (acme, bolt) = (open_account("Acme"), open_account("Bolt"))
  sell_permit(acme, "2026-10", 1)
  for plate in ["CAR1", "CAR2"] { list_plate(acme, plate) }
  list_plate(acme, "RENT9", until: "2026-10-06 12:00")
  list_plate(bolt, "VAN7")
  Garage { acme, bolt, ann: customer(acme, "ann") }
}

fn Garage.open(self, id: Str) -> Reply { @ann.get("{@acme}/readings/{id}") }

// Expects Ann to get just what an operator gets, by either route.
fn Garage.open_whole(self, id: Str) -> Reply {
  shown = @open(id)
  expect shown.status() == 200 and shown.body == operator().get("/readings/{id}").body
  expect shown.body == operator().get("{@acme}/readings/{id}").body
  shown
}

// Expects a statement to cite a reading that has to do with Bolt, and Ann to get all of it but
// that. An operator still gets it whole.
fn Garage.expect_without_bolt(self, id: Str, outcome: Str, fits: Str) {
  expect statement(@acme).contains(id)
  (shown, whole) = (@open(id), operator().get("/readings/{id}"))
  expect whole.contains(id_of(@bolt)) and whole.body == operator().get("{@acme}/readings/{id}").body
  expect not shown.contains(id_of(@bolt))
  expect shown.text_at("outcome") == outcome
  expect shown.json_at("account") == "null" and shown.json_at("fits") == fits
  for field in ["id", "plate", "kind", "at", "source", "correction", "outcome"] {
    expect shown.json_at(field) == whole.json_at(field)
  }
}

// Expects Ann and an operator to be told just what they would be of an id that doesn't exist.
fn Garage.expect_hidden(self, id: Str) {
  for caller in [@ann, operator()] {
    (refusal, missing) = (caller.get("{@acme}/readings/{id}"), @open("no-such-reading"))
    expect refusal.status() == 404 and missing.status() == 404 and refusal.body == missing.body
  }
}

fn only_car(account: Str, plate: Str) -> Text {
  "[{json.object().put("account", id_of(account)).put("plate", plate).finish()}]"
}

test "a stay's entry, sighting and exit all open" {
  with_server(() => {
    garage = Garage()
    entry = garage.open_whole(report("entry", "car-l", "2026-10-05 08:00").text_at("id"))
    _ = garage.open_whole(report("seen", "CAR1", "2026-10-05 12:00").text_at("id"))
    _ = garage.open_whole(report("exit", "CAR1", "2026-10-05 17:00").text_at("id"))
    expect entry.text_at("plate") == "car-l" and entry.text_at("source") == "gate:north"
    expect entry.json_at("correction") == "null" and entry.text_at("outcome") == "approximate"
    expect entry.text_at("account") == id_of(garage.acme)
    expect entry.json_at("fits") == only_car(garage.acme, "CAR1")
  })
}

test "an unpaired exit opens, and so does its repeat" {
  with_server(() => {
    garage = Garage()
    exits = [
      report("exit", "CAR2", "2026-10-05 10:31").text_at("id"),
      report("exit", "CAR2", "2026-10-05 10:33").text_at("id"),
    ]
    shown = statement(garage.acme)
    expect shown.text_at("unpaired_exits.0.reading") == exits[0]
    expect not shown.contains(exits[1])
    for id in exits { expect garage.open_whole(id).text_at("outcome") == "exact" }
  })
}

test "a reading opens once it's corrected, and until it's dismissed" {
  with_server(() => {
    garage = Garage()
    id = report("entry", "CAR?", "2026-10-05 09:00").text_at("id")
    garage.expect_hidden(id)

    correct(id, "CAR2")
    shown = garage.open_whole(id)
    expect shown.text_at("plate") == "CAR?" and shown.text_at("outcome") == "exact"
    expect shown.text_at("correction.plate") == "CAR2"
    expect shown.text_at("correction.by") == "operator:olga"

    dismiss(id)
    garage.expect_hidden(id)
  })
}

test "a reading opens once its plate is listed, and until that's erased" {
  with_server(() => {
    garage = Garage()
    id = report("entry", "NEW3", "2026-10-05 08:00").text_at("id")
    garage.expect_hidden(id)

    listing = list_plate(garage.acme, "NEW3")
    expect garage.open_whole(id).text_at("outcome") == "exact"

    expect operator().delete(listing).status() == 204
    garage.expect_hidden(id)
  })
}

test "a key opens only its own account's readings, and can't change them" {
  with_server(() => {
    garage = Garage()
    id = report("entry", "CAR1", "2026-10-05 08:00").text_at("id")
    garage.expect_hidden(report("entry", "VAN7", "2026-10-05 08:00").text_at("id"))

    path = "{garage.acme}/readings/{id}"
    expect customer(garage.bolt, "bo").get(path).status() == 404
    expect gate().get(path).status() == 404 and anonymous().get(path).status() == 401
    expect operator().get("/accounts/no-such-account/readings/{id}").status() == 404

    expect garage.ann.get("/readings/{id}").status() == 403
    expect garage.ann.put("/readings/{id}/plate", `{"plate":"CAR2"}`).status() == 403
    expect garage.ann.delete("/readings/{id}/plate").status() == 403
    expect garage.ann.get("{garage.acme}/readings").status() == 404
  })
}

test "the exit that ends a rental's stay opens, and its next visit doesn't" {
  with_server(() => {
    garage = Garage()
    report("entry", "RENT9", "2026-10-06 10:00")
    exit = garage.open_whole(report("exit", "RENT9", "2026-10-06 13:00").text_at("id"))
    expect exit.text_at("outcome") == "expired"
    expect exit.json_at("account") == "null" and exit.json_at("fits") == "[]"
    garage.expect_hidden(report("entry", "RENT9", "2026-10-07 10:00").text_at("id"))
  })
}

test "an exit that only the month before cites opens, even once that's closed" {
  with_server(() => {
    garage = Garage()
    report("entry", "RENT9", "2026-10-06 10:00")
    id = report("exit", "RENT9", "2026-11-01 00:00").text_at("id")
    expect statement(garage.acme).contains(id)
    expect not statement(garage.acme, "2026-11").contains(id)
    _ = garage.open_whole(id)

    set_prices("2026-10")
    expect post_closing("2026-10").status() == 201
    _ = garage.open_whole(id)
  })
}

test "a late reading changes which exit a stay cites" {
  with_server(() => {
    garage = Garage()
    id = report("exit", "RENT9", "2026-10-06 14:00").text_at("id")
    garage.expect_hidden(id)
    report("entry", "RENT9", "2026-10-06 10:00")
    _ = garage.open_whole(id)
    _ = garage.open_whole(report("exit", "RENT9", "2026-10-06 13:00").text_at("id"))
    garage.expect_hidden(id)
  })
}

test "a stay with no whole minute opens only its charged readings" {
  with_server(() => {
    garage = Garage()
    list_plate(garage.acme, "RENT7", until: "2026-10-06 12:00:30")
    _ = garage.open_whole(report("entry", "RENT7", "2026-10-06 12:00").text_at("id"))
    garage.expect_hidden(report("exit", "RENT7", "2026-10-06 12:00:59.999").text_at("id"))
    expect statement(garage.acme).int_at("stays.size") == 0
  })
}

// The clock starts just after 09:00, and a gate's may be ahead of it.
test "a stay's uncharged reading opens when its first minute is over" {
  with_server(() => {
    garage = Garage()
    list_plate(garage.acme, "RENT7", until: "2027-03-01 09:02")
    report("entry", "RENT7", "2027-03-01 09:01")
    id = report("exit", "RENT7", "2027-03-01 09:04").text_at("id")
    for is_over in [false, false, true] {
      expect statement(garage.acme, "2027-03").contains(id) == is_over
      if is_over { _ = garage.open_whole(id) } else { garage.expect_hidden(id) }
      wait(1m)
    }
  })
}

test "a reading that fits two accounts opens without the other's car" {
  with_server(() => {
    garage = Garage()
    list_plate(garage.bolt, "CARI")
    garage.expect_hidden(report("exit", "CARL", "2026-10-04 17:00").text_at("id"))

    report("entry", "CAR1", "2026-10-05 08:00")
    id = report("exit", "CARL", "2026-10-05 17:00").text_at("id")
    garage.expect_without_bolt(id, "ambiguous", only_car(garage.acme, "CAR1"))
    expect not garage.open(id).contains("CARI")

    // Bolt's car wasn't inside, so its statement doesn't cite the reading.
    expect customer(garage.bolt, "bo").get("{garage.bolt}/readings/{id}").status() == 404

    correct(id, "CARI")
    garage.expect_hidden(id)
  })
}

test "a rental's readings open without the account that has it next" {
  with_server(() => {
    garage = Garage()
    list_plate(garage.bolt, "RENT9", from: "2026-10-06 12:00")
    report("entry", "RENT9", "2026-10-06 10:00")
    garage.expect_without_bolt(
      report("seen", "RENT9", "2026-10-06 12:30").text_at("id"),
      "exact",
      "[]",
    )
    garage.expect_without_bolt(
      report("exit", "RENT9", "2026-10-06 13:00").text_at("id"),
      "exact",
      "[]",
    )
    garage.expect_hidden(report("entry", "RENT9", "2026-10-06 14:00").text_at("id"))
  })
}

test "a misread that also fits an overstaying rental is nobody's, unless it's an entry" {
  with_server(() => {
    garage = Garage()
    list_plate(garage.acme, "XO", until: "2026-10-06 12:00")
    list_plate(garage.bolt, "X0")
    report("entry", "XO", "2026-10-06 10:00")
    exit = report("exit", "XD", "2026-10-06 13:00").text_at("id")
    garage.expect_without_bolt(exit, "ambiguous", only_car(garage.acme, "XO"))
    expect operator().get("{garage.bolt}/readings/{exit}").status() == 404

    garage.expect_without_bolt(
      report("entry", "XD", "2026-10-06 14:00").text_at("id"),
      "approximate",
      "[]",
    )
  })
}

test "a rental's late exit opens as an exact match once its listing is extended" {
  with_server(() => {
    garage = Garage()
    listing = list_plate(garage.acme, "RENT7", until: "2026-10-06 12:00")
    report("entry", "RENT7", "2026-10-06 10:00")
    id = report("exit", "RENT7", "2026-10-06 13:00").text_at("id")
    expect operator().patch(listing, `{"until":"2026-10-06T13:01:00Z"}`).status() == 200
    expect garage.open_whole(id).text_at("outcome") == "exact"
  })
}
