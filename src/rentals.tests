// What a rental costs as its listing ends, changes hands or is extended.
import server/scenarios
import ./garages { family, firm }
import ./scenes {
  list_plate, open_account, operator, park, set_prices, statement, total_cents, totals, with_server,
}

with scenarios

test "a rental is covered while it's listed, and its next renter pays for their own stay" {
  with_server(() => {
    (home, bolt) = (family(), open_account("Bolt"))
    list_plate(home, "RENT1", until: "2027-03-01 03:00")
    list_plate(bolt, "RENT1", from: "2027-03-01 05:00", until: "2027-03-02 00:00")
    park("RENT1", "2027-03-01 02:00", "2027-03-01 03:45")
    park("RENT1", "2027-03-01 04:00", "2027-03-01 04:30")
    park("RENT1", "2027-03-01 06:00", "2027-03-01 06:10")
    expect totals(home, "2027-03") == [60, 45, 0]
    expect statement(home, "2027-03").json_at("summary.uncovered_reasons") == `{"plate_expired":45}`
    expect statement(bolt, "2027-03").json_at("summary.uncovered_reasons") == `{"no_permit":10}`

    list_plate(home, "RENT1", from: "2027-03-01 03:00", until: "2027-03-01 05:00")
    expect totals(home, "2027-03") == [135, 0, 0]
  })
}

test "an overstay pays while a space is free, until an operator extends its listing" {
  with_server(() => {
    acme = firm("Acme", [])
    set_prices("2026-10")
    listing = list_plate(acme, "RENT7", until: "2026-10-06 12:00")
    park("RENT7", "2026-10-06 10:00", "2026-10-06 13:00")
    expect statement(acme).int_at("summary.uncovered_reasons.plate_expired") == 60
    expect total_cents(acme) == 10_250

    expect operator().patch(listing, `{"until":"2026-10-06T13:01:00Z"}`).status() == 200
    expect total_cents(acme) == 10_000
  })
}
