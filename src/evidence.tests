// Checks which readings a customer can open, and what they're shown. The times are in 2026.
import json
import server/scenarios { Reply, TestClient, anonymous }
import ./autumn { list_plate, time_of }
import ./scenes { customer, gate, open_account, operator, sell_permit, with_server }

with scenarios

// `acme` and `bolt` are the accounts' paths, and `ann` has Acme's key.
data Garage { acme: Text, bolt: Text, ann: TestClient }

fn Garage.new() -> Garage {
  (acme, bolt) = (open_account("Acme"), open_account("Bolt"))
  sell_permit(acme, "2026-10", 1)
  for plate in ["CAR1", "CAR2"] { list_plate(acme, plate) }
  list_plate(acme, "RENT9", until: "10-06 12:00")
  list_plate(bolt, "VAN7")
  Garage { acme, bolt, ann: customer(acme, "ann") }
}

fn Garage.open(self, id: Str) -> Reply { @ann.get("{@acme}/readings/{id}") }

// Expects Ann to get just what an operator gets, by either route.
fn Garage.open_whole(self, id: Str) -> Reply {
  shown = @open(id)
  expect shown.status() == 200 and shown.body == operator().get("/readings/{id}").body
  expect shown.body == operator().get("{@acme}/readings/{id}").body
  shown
}

// Expects Ann and an operator to be told just what they would be of an id that doesn't exist.
fn Garage.expect_hidden(self, id: Str) {
  for caller in [@ann, operator()] {
    (refusal, missing) = (caller.get("{@acme}/readings/{id}"), @open("no-such-reading"))
    expect refusal.status() == 404 and missing.status() == 404 and refusal.body == missing.body
  }
}

fn id_of(account: Str) -> Text { account.trim_prefix("/accounts/") }

fn only_car(account: Str, plate: Str) -> Text {
  "[{json.object().put("account", id_of(account)).put("plate", plate).finish()}]"
}

// Returns the new reading's id.
fn report(kind: Str, plate: Str, at: Str) -> Text { report_at(kind, plate, time_of(at)) }

fn report_at(kind: Str, plate: Str, time: Str) -> Text {
  sender = if kind is "entry" | "exit" { gate() } else { operator() }
  body = json.object().put("plate", plate).put("kind", kind).put("at", time)
  sender.post("/readings", body.finish()).text_at("id")
}

test "a stay's entry, sighting and exit all open" {
  with_server(() => {
    garage = Garage()
    entry = garage.open_whole(report("entry", "car-l", "10-05 08:00"))
    _ = garage.open_whole(report("seen", "CAR1", "10-05 12:00"))
    _ = garage.open_whole(report("exit", "CAR1", "10-05 17:00"))
    expect entry.text_at("plate") == "car-l" and entry.text_at("source") == "gate:north"
    expect entry.json_at("correction") == "null" and entry.text_at("outcome") == "approximate"
    expect entry.text_at("account") == id_of(garage.acme)
    expect entry.json_at("fits") == only_car(garage.acme, "CAR1")
  })
}

test "an unpaired exit opens, and so does its repeat" {
  with_server(() => {
    garage = Garage()
    exits = [report("exit", "CAR2", "10-05 10:31"), report("exit", "CAR2", "10-05 10:33")]
    statement = autumn.statement(garage.acme)
    expect statement.text_at("unpaired_exits.0.reading") == exits[0]
    expect not statement.contains(exits[1])
    for id in exits { expect garage.open_whole(id).text_at("outcome") == "exact" }
  })
}

test "a reading opens once it's corrected, and until it's dismissed" {
  with_server(() => {
    garage = Garage()
    id = report("entry", "CAR?", "10-05 09:00")
    garage.expect_hidden(id)

    expect operator().put("/readings/{id}/plate", `{"plate":"CAR2"}`).status() == 200
    shown = garage.open_whole(id)
    expect shown.text_at("plate") == "CAR?" and shown.text_at("outcome") == "exact"
    expect shown.text_at("correction.plate") == "CAR2"
    expect shown.text_at("correction.by") == "operator:olga"

    expect operator().delete("/readings/{id}/plate").status() == 200
    garage.expect_hidden(id)
  })
}

test "a reading opens once its plate is listed, and until that's erased" {
  with_server(() => {
    garage = Garage()
    id = report("entry", "NEW3", "10-05 08:00")
    garage.expect_hidden(id)

    body = `{"plate":"NEW3","from":"2026-10-01T00:00:00Z"}`
    listing = operator().post("{garage.acme}/plates", body).text_at("id")
    expect garage.open_whole(id).text_at("outcome") == "exact"

    expect operator().delete("{garage.acme}/plates/{listing}").status() == 204
    garage.expect_hidden(id)
  })
}

test "a key opens only its own account's readings, and can't change them" {
  with_server(() => {
    garage = Garage()
    id = report("entry", "CAR1", "10-05 08:00")
    garage.expect_hidden(report("entry", "VAN7", "10-05 08:00"))

    path = "{garage.acme}/readings/{id}"
    expect customer(garage.bolt, "bo").get(path).status() == 404
    expect gate().get(path).status() == 404 and anonymous().get(path).status() == 401
    expect operator().get("/accounts/no-such-account/readings/{id}").status() == 404

    expect garage.ann.get("/readings/{id}").status() == 403
    expect garage.ann.put("/readings/{id}/plate", `{"plate":"CAR2"}`).status() == 403
    expect garage.ann.delete("/readings/{id}/plate").status() == 403
    expect garage.ann.get("{garage.acme}/readings").status() == 404
  })
}
