import tasks
import server/scenarios
import ./scenes { list_plate, open_account, operator, with_server }

with scenarios

test "a plate is listed in one spelling, from now unless a time is given" {
  with_server(() => {
    acme = open_account("Acme")
    added = operator().post("{acme}/plates", `{"plate":"ab-123"}`)
    expect added.text_at("plate") == "AB123" and added.json_at("until") == "null"
    expect added.is_time_near("from", 0s)
    expect operator().get("{acme}/plates").json_at("items.0") == added.body

    expect operator().post("{acme}/plates", `{"plate":"AB 123"}`).status() == 409
    expect operator().post("{acme}/plates", `{"plate":"A?"}`).text_at("field") == "plate"
    expect operator().post("/accounts/nobody/plates", `{"plate":"X1"}`).status() == 404
    over = `{"plate":"X1","until":"2027-01-01T00:00:00Z"}`
    expect operator().post("{acme}/plates", over).text_at("field") == "until"
  })
}

test "a rental's plate passes to another account, but is never on two at once" {
  with_server(() => {
    (acme, bolt) = (open_account("Acme"), open_account("Bolt"))
    first = list_plate(acme, "RENT1", from: "2027-03-01 00:00", until: "2027-03-08 00:00")
    early = `{"plate":"RENT1","from":"2027-03-07T23:59:59Z"}`
    expect operator().post("{bolt}/plates", early).text_at("error") == "plate_taken"
    second = list_plate(bolt, "RENT1", from: "2027-03-08 00:00", until: "2027-03-15 00:00")

    extension = `{"until":"2027-03-09T00:00:00Z"}`
    expect operator().patch(first, extension).status() == 409
    expect operator().delete(second.replace(bolt, acme)).status() == 404
    expect operator().delete(second).status() == 204
    expect operator().patch(first, extension).text_at("from") == "2027-03-01T00:00:00.000Z"
    expect operator().patch(first, `{"until":null}`).json_at("until") == "null"
  })
}

test "when three accounts list one plate at the same time, only one gets it" {
  with_server(() => {
    accounts = ["A", "B", "C"].map(name => open_account(name))
    statuses = simulate(only: [], () => tasks.map_index(3, i => {
      operator().post("{accounts[i]}/plates", `{"plate":"AB123"}`).status()
    }))

    expect statuses.sorted() == [201, 409, 409]
  })
}
