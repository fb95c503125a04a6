// What a rental costs as its listing ends, changes hands or is extended.
import server/scenarios
import ./garages { family, firm }
import ./scenes {
  list_plate, minutes_by_plate, open_account, operator, park, report, set_prices, statement,
  total_cents, totals, unpaired, with_server,
}

with scenarios

test "a rental is covered while it's listed, and its next renter pays for their own stay" {
  with_server(() => {
    (home, bolt) = (family(), open_account("Bolt"))
    list_plate(home, "RENT1", until: "2027-03-01 03:00")
    list_plate(bolt, "RENT1", from: "2027-03-01 05:00", until: "2027-03-02 00:00")
    park("RENT1", "2027-03-01 02:00", "2027-03-01 03:45")
    park("RENT1", "2027-03-01 04:00", "2027-03-01 04:30")
    park("RENT1", "2027-03-01 06:00", "2027-03-01 06:10")
    expect totals(home, "2027-03") == [60, 45, 0]
    expect statement(home, "2027-03").json_at("summary.uncovered_reasons") == `{"plate_expired":45}`
    expect statement(bolt, "2027-03").json_at("summary.uncovered_reasons") == `{"no_permit":10}`

    list_plate(home, "RENT1", from: "2027-03-01 03:00", until: "2027-03-01 05:00")
    expect totals(home, "2027-03") == [135, 0, 0]
  })
}

test "an overstay pays while a space is free, until an operator extends its listing" {
  with_server(() => {
    acme = firm("Acme", [])
    set_prices("2026-10")
    listing = list_plate(acme, "RENT7", until: "2026-10-06 12:00")
    park("RENT7", "2026-10-06 10:00", "2026-10-06 13:00")
    expect statement(acme).int_at("summary.uncovered_reasons.plate_expired") == 60
    expect total_cents(acme) == 10_250

    expect operator().patch(listing, `{"until":"2026-10-06T13:01:00Z"}`).status() == 200
    expect total_cents(acme) == 10_000
  })
}

// Acme lists RENT9 until noon on October 5, and Bolt lists it from then.
fn hand_over_at_noon(acme: Str, bolt: Str) {
  list_plate(acme, "RENT9", until: "2026-10-05 12:00")
  list_plate(bolt, "RENT9", from: "2026-10-05 12:00")
}

test "a rental that changes hands while it's inside is the first account's, until it leaves" {
  with_server(() => {
    (acme, bolt) = (firm("Acme", []), firm("Bolt", []))
    set_prices("2026-10", cap: none)
    hand_over_at_noon(acme, bolt)
    park("RENT9", "2026-10-05 08:00", "2026-10-05 17:00")
    expect minutes_by_plate(acme) == ["RENT9 covered 240", "RENT9 plate_expired 300"]
    expect total_cents(acme) == 11_250
    expect statement(bolt).int_at("stays.size") == 0 and unpaired(bolt).is_empty()

    report("exit", "RENT9", "2026-10-05 12:00:00")
    report("entry", "RENT9", "2026-10-05 12:00:01")
    expect totals(acme) == [240, 0, 0] and totals(bolt) == [300, 0, 0]
    expect total_cents(acme) == 10_000 and total_cents(bolt) == 10_000
  })
}

test "a rental that two accounts use on one day has a cap on each" {
  with_server(() => {
    (acme, bolt) = (open_account("Acme"), open_account("Bolt"))
    set_prices("2026-10", cap: 1000)
    hand_over_at_noon(acme, bolt)
    park("RENT9", "2026-10-05 06:00", "2026-10-05 11:00")
    park("RENT9", "2026-10-05 13:00", "2026-10-05 18:00")
    for account in [acme, bolt] {
      expect minutes_by_plate(account) == ["RENT9 no_permit 300"] and total_cents(account) == 1000
    }
  })
}

// One stay's spans, as in ["covered 120", "permit_full 60"].
fn spans(account: Str, stay: Int) -> List<Text> {
  shown = statement(account)
  List.filled_by(shown.int_at("stays.{stay}.spans.size"), i => {
    span = "stays.{stay}.spans.{i}"
    label = if shown.json_at("{span}.reason") == "null" { "status" } else { "reason" }
    "{shown.text_at("{span}.{label}")} {shown.int_at("{span}.minutes")}"
  })
}

test "a rental that's listed again during its stay has its old place in the queue back" {
  with_server(() => {
    acme = firm("Acme", ["CAR1"])
    set_prices("2026-10", cap: none)
    list_plate(acme, "RENT9", until: "2026-10-05 10:00")
    list_plate(acme, "RENT9", from: "2026-10-05 12:00")
    park("RENT9", "2026-10-05 08:00", "2026-10-05 17:00")
    park("CAR1", "2026-10-05 09:00", "2026-10-05 17:00")
    expect spans(acme, 0) == ["covered 120", "plate_expired 120", "covered 300"]
    expect spans(acme, 1) == ["permit_full 60", "covered 120", "permit_full 300"]
    expect total_cents(acme) == 12_000
  })
}
