import json
import server/scenarios { start }
import ./garages { acme_and_bolt, family }
import ./scenes {
  charged_days, customer, gate, list_plate, operator, park, report, sell_permit, set_prices,
  statement, total_cents, with_server,
}

with scenarios

test "a month's prices are set, read and replaced" {
  with_server(() => {
    expect operator().get("/prices/2026-10").status() == 404
    capped = `{"space_cents":100000000,"hour_cents":0,"day_cap_cents":1500}`
    set = operator().put("/prices/2026-10", capped)
    expect set.status() == 200 and set.body == capped
    expect operator().get("/prices/2026-10").body == capped
    expect operator().get("/prices/2026-11").status() == 404

    uncapped = `{"space_cents":1,"hour_cents":2,"day_cap_cents":null}`
    sent = each(`{"space_cents":1,"hour_cents":2}`, uncapped)
    expect operator().put("/prices/2026-10", sent).body == uncapped
    expect operator().get("/prices/2026-10").body == uncapped
  })
}

test "a price is a whole number from 0 to 100,000,000, and only the cap may be left out" {
  with_server(() => {
    good = `{"space_cents":7,"hour_cents":8,"day_cap_cents":9}`
    for field in ["7", "8", "9"] {
      for bad in ["-1", "1.5", "100000001"] {
        expect operator().put("/prices/2026-10", good.replace(field, bad)).status() == 400
      }
    }

    for partial in [`{"space_cents":7}`, `{"hour_cents":8}`] {
      expect operator().put("/prices/2026-10", partial).status() == 400
    }

    expect operator().get("/prices/2026-10").status() == 404
  })
}

test "only an operator reads or sets prices" {
  with_server(() => {
    for caller in [customer(family(), "mum"), gate()] {
      expect caller.get("/prices/2026-10").status() == 403
      expect caller.put("/prices/2026-10", `{"space_cents":1,"hour_cents":2}`).status() == 403
    }
  })
}

test "a statement charges for the permit and for each plate's day, if its month has prices" {
  with_server(() => {
    (acme, bolt) = acme_and_bolt()
    expect statement(acme).json_at("charges")
      == `{"spaces":1,"space_cents":10000,"hour_cents":250,"day_cap_cents":1500,`
        + `"permit_cents":10000,`
        + `"days":[{"date":"2026-10-05","plate":"CAR2","minutes":91,"cents":379}],`
        + `"total_cents":10379}`
    expect total_cents(acme) == 10_379 and total_cents(bolt) == 0

    // Rounding each stay by itself would give 399.
    park("CAR2", "2026-10-05 13:00", "2026-10-05 13:05")
    expect charged_days(acme) == ["10-05 CAR2 96 400"]

    expect statement(acme, "2026-09").json_at("charges") == "null"
    expect statement(acme, "2026-09").json_at("summary.total_cents") == "null"
    expect operator().get("/statements/2026-09").json_at("items.0.total_cents") == "null"
  })
}

test "a stay is split at local midnight, and each day is capped" {
  with_server(() => {
    (_, bolt) = acme_and_bolt()
    park("VAN7", "2026-10-05 22:00", "2026-10-06 09:00")
    expect charged_days(bolt) == ["10-05 VAN7 120 500", "10-06 VAN7 540 1500"]
      and total_cents(bolt) == 2000

    start(["TIME_ZONE=America/New_York"])
    expect charged_days(bolt) == ["10-05 VAN7 360 1500", "10-06 VAN7 300 1250"]
      and total_cents(bolt) == 2750

    // The clocks go back on 1 November.
    set_prices("2026-11", cap: none)
    park("VAN7", "2026-11-01 03:00", "2026-11-02 06:00")
    expect charged_days(bolt).last() == "10-31 VAN7 60 250"
    expect charged_days(bolt, "2026-11") == ["11-01 VAN7 1500 6250", "11-02 VAN7 60 250"]
    expect statement(bolt, "2026-11").json_at("charges.day_cap_cents") == "null"
  })
}

test "days are in order of date and plate, with one cap for all of a plate's stays and reasons" {
  with_server(() => {
    (_, bolt) = acme_and_bolt()
    list_plate(bolt, "RENT1", until: "2026-10-06 12:00")
    park("VAN7", "2026-10-05 01:00", "2026-10-05 05:00")
    park("VAN7", "2026-10-05 06:00", "2026-10-05 10:00")
    park("VAN7", "2026-10-06 01:00", "2026-10-06 01:01")
    park("RENT1", "2026-10-06 08:00", "2026-10-06 16:00")
    expect charged_days(bolt) == ["10-05 VAN7 480 1500", "10-06 RENT1 480 1500", "10-06 VAN7 1 4"]

    set_prices("2026-10", cap: 0)
    expect charged_days(bolt) == ["10-05 VAN7 480 0", "10-06 RENT1 480 0", "10-06 VAN7 1 0"]
  })
}

test "a permit's own price replaces the garage's, even if it's 0" {
  with_server(() => {
    (_, bolt) = acme_and_bolt()
    own = each(0, 8000)
    sale = json.object().put("spaces", 2).put("space_cents", own).finish()
    for month in ["2026-09", "2026-10"] { _ = operator().put("{bolt}/permits/{month}", sale) }
    expect statement(bolt).int_at("charges.space_cents") == own and total_cents(bolt) == 2 * own
    expect statement(bolt, "2026-09").json_at("charges") == "null"
  })
}

test "a month that's running has its whole permit, and the minutes that are over" {
  with_server(() => {
    home = family()
    set_prices("2027-03")
    report("entry", "MUM1", "2027-03-01 06:00")
    report("entry", "DAD2", "2027-03-01 08:00")
    expect charged_days(home, "2027-03") == ["03-01 DAD2 60 250"]
      and total_cents(home, "2027-03") == 10_250

    set_prices("2027-04")
    sell_permit(home, "2027-04", 3)
    expect total_cents(home, "2027-04") == 30_000
  })
}
