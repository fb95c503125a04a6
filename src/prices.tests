import server/scenarios
import ./scenes { customer, family, gate, operator, with_server }

with scenarios

test "a month's prices are set, read and replaced" {
  with_server(() => {
    expect operator().get("/prices/2026-10").status() == 404
    capped = `{"space_cents":100000000,"hour_cents":0,"day_cap_cents":1500}`
    set = operator().put("/prices/2026-10", capped)
    expect set.status() == 200 and set.body == capped
    expect operator().get("/prices/2026-10").body == capped
    expect operator().get("/prices/2026-11").status() == 404

    uncapped = `{"space_cents":1,"hour_cents":2,"day_cap_cents":null}`
    sent = each(`{"space_cents":1,"hour_cents":2}`, uncapped)
    expect operator().put("/prices/2026-10", sent).body == uncapped
    expect operator().get("/prices/2026-10").body == uncapped
  })
}

test "a price is a whole number from 0 to 100,000,000, and only the cap may be left out" {
  with_server(() => {
    good = `{"space_cents":7,"hour_cents":8,"day_cap_cents":9}`
    for field in ["7", "8", "9"] {
      for bad in ["-1", "1.5", "100000001"] {
        expect operator().put("/prices/2026-10", good.replace(field, bad)).status() == 400
      }
    }

    for partial in [`{"space_cents":7}`, `{"hour_cents":8}`] {
      expect operator().put("/prices/2026-10", partial).status() == 400
    }

    expect operator().get("/prices/2026-10").status() == 404
  })
}

test "only an operator reads or sets prices" {
  with_server(() => {
    for caller in [customer(family(), "mum"), gate()] {
      expect caller.get("/prices/2026-10").status() == 403
      expect caller.put("/prices/2026-10", `{"space_cents":1,"hour_cents":2}`).status() == 403
    }
  })
}
