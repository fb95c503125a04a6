// Misreads that may be of a rental that's still inside after its listing ended.
import tasks
import server/scenarios { Reply }
import ./garages { acme_with_lookalikes, family, firm }
import ./scenes {
  correct, dismiss, list_plate, minutes_by_plate, open_account, operator, park, reading_body,
  report, statement, totals, unpaired, with_server,
}

with scenarios

// Acme's XO1 comes in on October 2, and is still inside when its listing ends.
fn acme_overstays() -> (Text, Text) {
  acme = firm("Acme", ["DAD2", "CAR1"])
  list_plate(acme, "XO1", until: "2026-10-03 00:00")
  report("entry", "XO1", "2026-10-02 08:00")
  (acme, firm("Bolt", ["X01"]))
}

// A reading's outcome and account, and the cars that it fits, as in "exact Acme: Acme XO1".
fn matched(reading: Reply) -> Text {
  fits = List.filled_by(reading.int_at("fits.size"), i => {
    "{name_of(reading.text_at("fits.{i}.account"))} {reading.text_at("fits.{i}.plate")}"
  })

  is_charged = reading.json_at("account") != "null"
  account = if is_charged { name_of(reading.text_at("account")) } else { "nobody" }
  "{reading.text_at("outcome")} {account}: {fits.join(", ")}"
}

fn name_of(id: Str) -> Text { operator().get("/accounts/{id}").text_at("name") }

// The ids of October's readings with this outcome.
fn search(outcome: Str) -> List<Text> {
  reply = operator().get("/readings?month=2026-10&outcome={outcome}")
  List.filled_by(reply.int_at("items.size"), i => reply.text_at("items.{i}.id"))
}

test "an exit that also fits an overstaying rental is ambiguous, until that's reported absent" {
  with_server(() => {
    (_, bolt) = acme_overstays()
    report("entry", "X01", "2026-10-20 08:00")
    id = report("exit", "XD1", "2026-10-20 17:00").text_at("id")
    report("entry", "X01", "2026-10-23 08:00")
    report("exit", "X01", "2026-10-23 17:00")
    expect matched(operator().get("/readings/{id}")) == "ambiguous nobody: Acme XO1, Bolt X01"
    expect search("ambiguous") == [id] and search("approximate").is_empty()
    expect totals(bolt) == [540, 0, 4320] and unpaired(bolt).is_empty()

    report("absent", "XO1", "2026-10-03 12:00")
    expect matched(operator().get("/readings/{id}")) == "approximate Bolt: Bolt X01"
    expect search("ambiguous").is_empty() and search("approximate") == [id]
    expect totals(bolt) == [1080, 0, 0]
  })
}

test "a misread that fits an overstaying rental is ambiguous in each reply, unless it's an entry" {
  with_server(() => {
    _ = acme_overstays()
    (kind, expected) = each(
      ("entry", "approximate Bolt: Bolt X01"),
      ("seen", "ambiguous nobody: Acme XO1, Bolt X01"),
      ("exit", "ambiguous nobody: Acme XO1, Bolt X01"),
      ("absent", "ambiguous nobody: Acme XO1, Bolt X01"),
    )

    body = reading_body(kind, "XD1", "2026-10-20 17:00")
    sender = operator().with_header("idempotency-key", "the-first-try")
    replies = [
      sender.post("/readings", body),
      sender.post("/readings", body),
      operator().post("/readings", body),
    ]

    expect replies.map(reply => reply.status()) == [201, 201, 200]
    expect replies.all(reply => reply.body == replies[0].body)
    expect matched(replies[0]) == expected

    expect matched(correct(replies[0].text_at("id"), "X01")) == "exact Bolt: Bolt X01"
  })
}

test "a passed-over exit that's sent three times at once is saved once, and is nobody's each time" {
  with_server(() => {
    _ = acme_overstays()
    replies = simulate(
      only: [],
      () => tasks.map_index(3, _ => report("exit", "XD1", "2026-10-20 17:00", may_repeat: true)),
    )
    expect replies.map(reply => reply.status()).sorted() == [200, 200, 201]
    for reply in replies {
      expect matched(reply) == "ambiguous nobody: Acme XO1, Bolt X01"
    }
  })
}

test "an overstaying rental that was listed several times is shown once, under its stay's account" {
  with_server(() => {
    (acme, _) = acme_overstays()
    cole = firm("Cole", [])
    list_plate(cole, "XO1", from: "2026-10-04 00:00", until: "2026-10-05 00:00")
    list_plate(acme, "XO1", from: "2026-10-06 00:00", until: "2026-10-07 00:00")
    expect matched(report("exit", "XD1", "2026-10-20 17:00"))
      == "ambiguous nobody: Acme XO1, Bolt X01"

    list_plate(cole, "XQ1")
    expect matched(report("exit", "XD1", "2026-10-20 18:00"))
      == "ambiguous nobody: Acme XO1, Bolt X01, Cole XQ1"
  })
}

test "a misread is passed over even if the rental's lookalike is its own account's, or has ended" {
  with_server(() => {
    acme = firm("Acme", [])
    list_plate(acme, "XO1", until: "2026-10-03 00:00")
    (until, fits) =
      each(("2026-11-01 00:00", "Acme XO1, Acme X01"), ("2026-10-03 00:00", "Acme XO1"))
    list_plate(acme, "X01", until: until)
    report("entry", "XO1", "2026-10-02 08:00")
    expect matched(report("exit", "XD1", "2026-10-04 08:00")) == "ambiguous nobody: {fits}"
  })
}

test "a misread exit that may be an overstaying rental's is neither account's, until corrected" {
  with_server(() => {
    (home, bolt) = (family(), open_account("Bolt"))
    list_plate(home, "ABO123", until: "2027-03-01 02:00")
    list_plate(bolt, "AB0123")
    report("entry", "ABO123", "2027-03-01 01:00")
    park("AB0123", "2027-03-01 03:00", "2027-03-01 07:00")
    id = report("exit", "ABD123", "2027-03-01 04:00").text_at("id")
    expect totals(home, "2027-03") == [60, 120, 300] and totals(bolt, "2027-03") == [0, 60, 180]
    expect statement(bolt, "2027-03").json_at("summary.unknown_reasons") == `{"ambiguous_exit":180}`
    expect statement(home, "2027-03").text_at("stays.0.readings.1") == id

    correct(id, "ABO123")
    expect totals(home, "2027-03") == [60, 120, 0] and totals(bolt, "2027-03") == [0, 240, 0]
  })
}

// Its lookalike is another account's, or the same one's, or is a rental that has ended too.
test "an absence that may be an overstaying rental's puts it in doubt, until that's dismissed" {
  with_server(() => {
    (acme, bolt) = (acme_with_lookalikes(), open_account("Bolt"))
    list_plate(acme, "RENT1", until: "2026-10-05 09:00")
    (owner, until) =
      each((bolt, "2026-12-01 00:00"), (acme, "2026-12-01 00:00"), (bolt, "2026-10-02 00:00"))
    list_plate(owner, "RENTI", until: until)
    park("RENT1", "2026-10-05 08:00", "2026-10-05 17:00")
    report("seen", "RENT1", "2026-10-05 10:00")
    absence = report("absent", "RENTL", "2026-10-05 11:00").text_at("id")
    expect minutes_by_plate(acme)
      == ["RENT1 covered 60", "RENT1 plate_expired 60", "RENT1 unclear_reading 420"]
    expect operator().get("/readings/{absence}").text_at("outcome") == "ambiguous"

    dismiss(absence)
    expect minutes_by_plate(acme) == ["RENT1 covered 60", "RENT1 plate_expired 480"]
  })
}
