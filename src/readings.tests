import tasks
import server/scenarios { anonymous }
import ./garages { family }
import ./scenes {
  gate, list_plate, open_account, operator, park, reading_body, report, statement, with_server,
}

with scenarios

test "a gate is told how its reading matched" {
  with_server(() => {
    (acme, bolt) = (open_account("Acme"), open_account("Bolt"))
    list_plate(acme, "ABO123")
    near = report("entry", "a8o-123", "2027-03-01 08:00")
    expect near.status() == 201 and near.text_at("outcome") == "approximate"
    expect "/accounts/{near.text_at("account")}" == acme
    expect near.text_at("plate") == "a8o-123" and near.text_at("source") == "gate:north"
    expect report("entry", "", "2027-03-01 08:01").text_at("outcome") == "unmatched"

    // A backdated listing changes how the earlier reading matches.
    list_plate(bolt, "AB0123")
    later = operator().get("/readings/{near.text_at("id")}")
    expect later.text_at("outcome") == "ambiguous" and later.json_at("account") == "null"
    expect later.int_at("fits.size") == 2
    expect "/accounts/{report("exit", "AB0123", "2027-03-01 08:02").text_at("account")}" == bolt
  })
}

test "a gate reports only entries and exits, and none from the future" {
  with_server(() => {
    body = reading_body("absent", "X1", "2027-03-01 08:00")
    expect anonymous().post("/readings", body).status() == 401
    expect gate().post("/readings", body).status() == 403
    expect operator().post("/readings", body).status() == 201
    expect gate().get("/accounts").status() == 403

    expect report("entry", "X1", "2027-03-01 09:04").status() == 201
    early = reading_body("entry", "X1", "2027-03-01 09:07")
    expect gate().post("/readings", early).text_at("field") == "at"
  })
}

test "a gate's text has at most 100 bytes" {
  with_server(() => {
    expect report("entry", "Ü".repeat(50), "2026-10-05 08:00").text_at("outcome") == "unmatched"
    too_long = reading_body("entry", "Ü".repeat(51), "2026-10-05 08:00")
    expect gate().post("/readings", too_long).status() == 400
  })
}

test "a reading that's sent three times at once is saved once" {
  with_server(() => {
    replies = simulate(
      only: [],
      () => tasks.map_index(3, _ => report("entry", "X1", "2027-03-01 08:00", may_repeat: true)),
    )
    expect replies.map(reply => reply.status()).sorted() == [200, 200, 201]
    expect replies.all(reply => reply.text_at("id") == replies[0].text_at("id"))
  })
}

test "a second sender's reading is kept, and the car's minutes still count once" {
  with_server(() => {
    home = family()
    park("MUM1", "2027-03-01 06:00", "2027-03-01 07:00")
    for (kind, at) in [("entry", "2027-03-01 06:00"), ("exit", "2027-03-01 07:00")] {
      expect operator().post("/readings", reading_body(kind, "MUM1", at)).status() == 201
    }

    expect statement(home, "2027-03").json_at("summary.minutes")
      == `{"covered":60,"uncovered":0,"unknown":0}`
  })
}

// This runs many times, with a crash, a power loss or a disk fault at each write in turn.
test "whatever fails, an acknowledged reading is kept and a retry doesn't save it twice" {
  with_server(() => {
    bodies = List.filled_by(3, i => reading_body("entry", "X{i}", "2027-03-01 08:00"))
    replies = simulate(() => tasks.map(bodies, body => gate().post("/readings", body)))
    for i, reply in replies {
      retry = gate().post("/readings", bodies[i])
      if reply.end is :status(201) {
        expect retry.status() == 200 and retry.text_at("id") == reply.text_at("id")
      }
    }

    expect operator().get("/readings?month=2027-03").int_at("items.size") == 3
  })
}

test "an operator finds an ambiguous reading, and says whose it was" {
  with_server(() => {
    (acme, bolt) = (open_account("Acme"), open_account("Bolt"))
    list_plate(acme, "ABO123")
    list_plate(bolt, "AB0123")
    id = report("entry", "ABD123", "2027-03-01 08:30").text_at("id")
    report("entry", "ABO123", "2027-03-01 08:00")
    expect operator().get("/readings?month=2027-03").text_at("items.1.id") == id
    expect operator().get("/readings?month=2027-02").int_at("items.size") == 0

    queue = "/readings?month=2027-03&outcome=ambiguous"
    expect operator().get(queue).text_at("items.0.id") == id
    expect gate().put("/readings/{id}/plate", `{"plate":"AB0123"}`).status() == 403
    corrected = operator().put("/readings/{id}/plate", `{"plate":"ab 0123"}`)
    expect "/accounts/{corrected.text_at("account")}" == bolt
    expect corrected.text_at("plate") == "ABD123"
    expect corrected.text_at("correction.by") == "operator:olga"
    expect operator().get(queue).int_at("items.size") == 0

    // The gate's repeat doesn't undo that.
    expect report("entry", "ABD123", "2027-03-01 08:30", may_repeat: true).body == corrected.body
  })
}

test "a stranger's lookalike or a false reading can be taken off an account" {
  with_server(() => {
    list_plate(open_account("Acme"), "ABO123")
    path = "/readings/{report("entry", "AB0123", "2027-03-01 08:00").text_at("id")}/plate"
    expect operator().put(path, `{"plate":"AB0123"}`).text_at("outcome") == "unmatched"
    expect operator().delete(path).text_at("outcome") == "dismissed"
    expect operator().put(path, `{"plate":"ABO123"}`).text_at("outcome") == "exact"
    expect operator().put(path, `{"plate":""}`).status() == 400
    expect operator().delete("/readings/nothing/plate").status() == 404
  })
}
