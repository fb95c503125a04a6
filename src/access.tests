import server/access_test { Customer }
import server/request_search
import server/scenarios { anonymous }
import server/two_worlds
import ./garages { family }
import ./main
import ./scenes {
  correct, customer, gate, list_plate, open_account, operator, park, post_closing, report,
  sell_permit, statement, with_server,
}

with scenarios

test "a key reads its own account, until it's replaced or revoked" {
  with_server(() => {
    (home, acme) = (family(), open_account("Acme"))
    first = customer(home, "first")
    for page in ["", "/permits", "/plates", "/inside", "/statements/2027-03", "/invoices"] {
      expect first.get("{home}{page}").status() == 200
      expect first.get("{acme}{page}").status() == 404
      expect gate().get("{home}{page}").status() == 404
    }

    expect first.put("{home}/permits/2027-03", `{"spaces":9}`).status() == 403
    second = customer(home, "second")
    expect first.get(home).status() == 401 and second.get(home).status() == 200
    expect operator().delete("{home}/key").status() == 204
    expect second.get(home).status() == 401
  })
}

test "a token that's listed for both a gate and an operator is only a gate's" {
  settings: [Str] = [
    "OPERATOR_TOKENS=olga:north-0123456789abcdef",
    "GATE_TOKENS=north:north-0123456789abcdef",
  ]

  scenarios.run(main.main, settings: settings, () => {
    expect report("entry", "X1", "2027-03-01 08:00").text_at("source") == "gate:north"
    expect gate().post("/accounts", `{"name":"Acme"}`).status() == 403
  })
}

// Ann has a lookalike of Bo's car, and the rental that he had before her.
test "no reply to another customer depends on my permit, my plates or where my cars were" {
  set_time_limit(5m)
  two_worlds.run(with_server, worlds => {
    (anns, bos) = (open_account("Ann"), family())
    (ann, bo) = (customer(anns, "ann"), customer(bos, "bo"))
    list_plate(bos, "RENT1", until: "2027-03-01 04:00")
    park("RENT1", "2027-03-01 02:00", "2027-03-01 03:00")
    report("entry", "MUM1", "2027-03-01 05:00")
    _ = worlds.secretly(owner: ann, outsiders: [bo, anonymous()], () => {
      sell_permit(anns, "2027-03", 3)
      list_plate(anns, "MUMI")
      list_plate(anns, "RENT1", from: "2027-03-01 04:00")
      park("MUMI", "2027-03-01 06:00", "2027-03-01 07:00")
      report("entry", "RENT1", "2027-03-01 06:30")
    })

    park("DAD2", "2027-03-01 07:30", "2027-03-01 08:30")
    worlds.also_get([
      "{anns}/statements/2027-03",
      "{bos}/statements/2027-03",
      "/statements/2027-03",
      "/readings?month=2027-03",
    ])
  })
}

// The next two tests find each route by themselves, and start from these requests.
fn set_up_customer(name: Str) -> Customer {
  account = open_account(name)
  sell_permit(account, "2027-03", 1)
  _ = operator().put("/prices/2027-03", `{"space_cents":10000,"hour_cents":250}`)
  list_plate(account, "{name}1")
  rental = list_plate(account, "{name}2", until: "2027-03-01 07:30")
  _ = operator().patch(rental, `{"until":"2027-03-01T08:30:00Z"}`)
  park("{name}1", "2027-03-01 06:00", "2027-03-01 08:00")
  id = report("entry", "{name}Z", "2027-03-01 07:00").text_at("id")
  correct(id, "{name}2")
  _ = statement(account, "2027-03")
  _ = operator().get("{account}/readings/{id}")

  // A month closes only once, so each customer's invoice is for the next one. The month after that
  // is left ready to close.
  count = operator().get("/accounts").int_at("items.size")
  (month, next) = ("2026-{count.zero_pad(2)}", "2026-{(count + 1).zero_pad(2)}")
  for priced in [month, next] {
    _ = operator().put("/prices/{priced}", `{"space_cents":10000,"hour_cents":250}`)
  }

  sell_permit(account, month, 1)
  _ = post_closing(month)
  _ = operator().get("{account}/invoices/{month}")
  _ = operator().get("/invoices/{next}")
  Customer {
    people: [customer(account, name)],
    staff: [operator(), gate()],
    staff_only: [
      "POST PUT PATCH DELETE /*",
      "/accounts",
      "/readings/*",
      "/inside",
      "/statements/*",
      "/prices/*",
      "/invoices/*",
    ],
    refused: [(gate(), "/* except /readings /healthz")],
  }
}

test "each route keeps customers apart" {
  set_time_limit(5m)
  access_test.run(with_server, set_up_customer)
}

test "no sequence of requests breaks a rule or panics" (seed: request_search.Seed) {
  set_time_limit(5m)
  request_search.run(with_server, seed, set_up_customer)
}
