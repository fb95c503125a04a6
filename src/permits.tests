import server/scenarios
import ./scenes { open_account, operator, sell_permit, with_server }

with scenarios

test "a month's permit is sold, resized and canceled" {
  with_server(() => {
    acme = open_account("Acme")
    sell_permit(acme, "2027-04", 20)
    sell_permit(acme, "2027-03", 1)
    sell_permit(acme, "2027-03", 2)
    expect operator().get("{acme}/permits").json_at("items")
      == `[{"month":"2027-03","spaces":2,"space_cents":null},`
        + `{"month":"2027-04","spaces":20,"space_cents":null}]`

    expect operator().delete("{acme}/permits/2027-03").status() == 204
    expect operator().delete("{acme}/permits/2027-03").status() == 404
    expect operator().get("{acme}/permits").int_at("items.size") == 1
  })
}

test "a permit needs an account, a month and a space" {
  with_server(() => {
    acme = open_account("Acme")
    expect operator().put("/accounts/nobody/permits/2027-03", `{"spaces":1}`).status() == 404
    expect operator().put("{acme}/permits/2027-13", `{"spaces":1}`).status() == 404
    expect operator().put("{acme}/permits/2027-03", `{"spaces":0}`).status() == 400
  })
}

test "a permit has its own price, until it's sold again without one" {
  with_server(() => {
    acme = open_account("Acme")
    sold = operator().put("{acme}/permits/2027-03", `{"spaces":2,"space_cents":8000}`)
    expect sold.body == `{"month":"2027-03","spaces":2,"space_cents":8000}`
    expect operator().get("{acme}/permits").json_at("items.0") == sold.body

    sell_permit(acme, "2027-03", 2)
    expect operator().get("{acme}/permits").json_at("items.0.space_cents") == "null"
  })
}

test "a permit has at most 100,000 spaces, and a price in the garage's range" {
  with_server(() => {
    march = "{open_account("Acme")}/permits/2027-03"
    expect operator().put(march, `{"spaces":100000,"space_cents":100000000}`).status() == 200
    expect operator().put(march, `{"spaces":100001}`).status() == 400
    for bad in ["-1", "1.5", "100000001"] {
      expect operator().put(march, "\{\"spaces\":1,\"space_cents\":{bad}}").status() == 400
    }
  })
}
