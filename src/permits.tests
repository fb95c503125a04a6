import server/scenarios
import ./scenes { open_account, operator, sell_permit, with_server }

with scenarios

test "a month's permit is sold, resized and canceled" {
  with_server(() => {
    acme = open_account("Acme")
    sell_permit(acme, "2027-04", 20)
    sell_permit(acme, "2027-03", 1)
    sell_permit(acme, "2027-03", 2)
    expect operator().get("{acme}/permits").json_at("items")
      == `[{"month":"2027-03","spaces":2},{"month":"2027-04","spaces":20}]`

    expect operator().delete("{acme}/permits/2027-03").status() == 204
    expect operator().delete("{acme}/permits/2027-03").status() == 404
    expect operator().get("{acme}/permits").int_at("items.size") == 1
  })
}

test "a permit needs an account, a month and a space" {
  with_server(() => {
    acme = open_account("Acme")
    expect operator().put("/accounts/nobody/permits/2027-03", `{"spaces":1}`).status() == 404
    expect operator().put("{acme}/permits/2027-13", `{"spaces":1}`).status() == 404
    expect operator().put("{acme}/permits/2027-03", `{"spaces":0}`).status() == 400
  })
}
