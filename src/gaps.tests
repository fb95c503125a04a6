// Visits whose entry or exit wasn't read clearly, as the running server shows them.
import json
import tasks
import server/scenarios { Reply }
import ./garages { family, firm }
import ./scenes {
  correct, customer, dismiss, id_of, list_plate, operator, reading_body, report, statement, totals,
  with_server,
}

with scenarios

// XD1 fits both Acme's XO1 and Bolt's X01.
fn firms_with_lookalikes() -> (Text, Text) {
  (firm("Acme", ["XO1", "DAD2", "CAR1"]), firm("Bolt", ["X01"]))
}

// A statement's unpaired exits, as in "CAR1 2026-10-05 17:00:00". Both routes have to count them.
fn unpaired(account: Str, month: Str = "2026-10") -> List<Text> {
  reply = statement(account, month)
  count = reply.int_at("unpaired_exits.size")
  expect reply.int_at("summary.unpaired_exit_count") == count
  expect operator().get("/statements/{month}").body.contains(reply.json_at("summary"))
  List.filled_by(count, i => {
    at = reply.text_at("unpaired_exits.{i}.at")
    "{reply.text_at("unpaired_exits.{i}.plate")} {at[..10]} {at[11..19]}"
  })
}

test "a stay whose entry fit two accounts is unknown, once its exit is in" {
  with_server(() => {
    (acme, bolt) = firms_with_lookalikes()
    entry = report("entry", "XD1", "2026-10-05 08:00").text_at("id")
    expect statement(acme).int_at("stays.size") == 0

    exit = report("exit", "XO1", "2026-10-05 17:00").text_at("id")
    shown = customer(acme, "acme").get("{acme}/statements/2026-10")
    expect shown.int_at("stays.size") == 1 and shown.text_at("stays.0.plate") == "XO1"
    expect shown.json_at("stays.0.readings") == json.encode([entry, exit])
    expect shown.json_at("summary.unknown_reasons") == `{"unclear_reading":540}`
    expect not shown.contains("X01") and not shown.contains(id_of(bolt))
    expect totals(acme) == [0, 0, 540] and statement(bolt).int_at("stays.size") == 0
    expect unpaired(acme).is_empty() and unpaired(bolt).is_empty()
    expect operator().get("/readings/{entry}").text_at("outcome") == "ambiguous"

    dismiss(each(entry, exit))
    expect statement(acme).int_at("stays.size") == 0
  })
}

test "such a stay stands in the queue until its entry is corrected" {
  with_server(() => {
    (acme, _) = firms_with_lookalikes()
    entry = report("entry", "XD1", "2026-10-05 08:00").text_at("id")
    report("exit", "XO1", "2026-10-05 17:00")
    report("entry", "DAD2", "2026-10-05 09:00")
    report("exit", "DAD2", "2026-10-05 11:00")
    expect totals(acme) == [0, 0, 660]
    expect statement(acme).int_at("summary.unknown_reasons.colleague_in_doubt") == 120

    correct(entry, "XO1")
    expect totals(acme) == [540, 120, 0]
    expect statement(acme).json_at("summary.uncovered_reasons") == `{"permit_full":120}`

    correct(entry, "X01")
    expect totals(acme) == [120, 0, 0] and unpaired(acme) == ["XO1 2026-10-05 17:00:00"]
  })
}

test "the latest ambiguous entry serves both accounts" {
  with_server(() => {
    (acme, bolt) = firms_with_lookalikes()
    report("entry", "XD1", "2026-10-05 08:00")
    report("entry", "XD1", "2026-10-05 09:00")
    report("exit", "XO1", "2026-10-05 17:00")
    report("exit", "X01", "2026-10-05 18:00")
    expect totals(acme) == [0, 0, 480] and totals(bolt) == [0, 0, 540]
  })
}

test "an ambiguous entry serves an exit for 72 hours" {
  with_server(() => {
    (acme, _) = firms_with_lookalikes()
    (at, stays, unknown) = each(("2026-10-05 08:00", 1, 4320), ("2026-10-05 08:00:01", 0, 0))
    report("entry", "XD1", "2026-10-02 08:00")
    report("exit", "XO1", at)
    expect totals(acme) == [0, 0, unknown] and statement(acme).int_at("stays.size") == stays
    expect unpaired(acme).size == 1 - stays
  })
}

test "an exit in the next month gives both months their unknown minutes" {
  with_server(() => {
    (acme, _) = firms_with_lookalikes()
    report("entry", "XD1", "2026-10-31 23:00")
    report("exit", "XO1", "2026-11-01 01:00")
    expect totals(acme) == [0, 0, 60] and totals(acme, "2026-11") == [0, 0, 60]
    expect unpaired(acme).is_empty() and unpaired(acme, "2026-11").is_empty()
  })
}

test "exits with no entry are listed, apart from repeats, until the entry is added" {
  with_server(() => {
    (acme, _) = firms_with_lookalikes()
    for at in ["2026-10-05 17:00", "2026-10-05 17:05", "2026-10-05 17:11"] {
      report("exit", "CAR1", at)
    }

    expect unpaired(acme) == ["CAR1 2026-10-05 17:00:00", "CAR1 2026-10-05 17:11:00"]
    expect totals(acme) == [0, 0, 0]
    expect statement(acme).json_at("summary.is_provisional") == "false"

    report("entry", "CAR1", "2026-10-05 08:00")
    expect totals(acme) == [540, 0, 0] and unpaired(acme) == ["CAR1 2026-10-05 17:11:00"]
  })
}

test "a car that leaves and returns at the same instant has its last exit listed" {
  with_server(() => {
    (acme, _) = firms_with_lookalikes()
    report("entry", "CAR1", "2026-10-05 08:00")
    report("exit", "CAR1", "2026-10-05 12:00")
    report("entry", "CAR1", "2026-10-05 12:00")
    report("exit", "CAR1", "2026-10-05 17:00")
    expect statement(acme).json_at("summary.unknown_reasons") == `{"missed_exit":240}`
    expect totals(acme) == [0, 0, 240] and unpaired(acme) == ["CAR1 2026-10-05 17:00:00"]
  })
}

test "unpaired exits have the listed plate and the reading's id, in order of time and plate" {
  with_server(() => {
    (acme, bolt) = firms_with_lookalikes()
    id = report("exit", "d-a0z", "2026-10-05 08:00").text_at("id")
    for plate in ["XO1", "CARI", "XD1", "X01"] { report("exit", plate, "2026-10-05 09:00") }
    expect statement(acme).json_at("unpaired_exits.0")
      == json.object()
        .put("plate", "DAD2")
        .put("at", "2026-10-05T08:00:00.000Z")
        .put("reading", id)
        .finish()
    expect unpaired(acme)
      == ["DAD2 2026-10-05 08:00:00", "CAR1 2026-10-05 09:00:00", "XO1 2026-10-05 09:00:00"]
    expect unpaired(bolt) == ["X01 2026-10-05 09:00:00"]
  })
}

test "an exit may repeat one of the month before, whatever was read in between" {
  with_server(() => {
    (acme, _) = firms_with_lookalikes()
    report("exit", "CAR1", "2026-10-31 23:55")
    report("absent", "CAR1", "2026-10-31 23:59")
    report("exit", "CAR1", "2026-11-01 00:00")
    report("exit", "DAD2", "2026-11-01 00:00")
    expect unpaired(acme) == ["CAR1 2026-10-31 23:55:00"]
    expect unpaired(acme, "2026-11") == ["DAD2 2026-11-01 00:00:00"]
  })
}

test "an exit is listed at once, though its minute isn't over or its gate's clock is ahead" {
  with_server(() => {
    home = family()
    report("exit", "MUM1", each("2027-03-01 09:00", "2027-03-01 09:04"))
    expect unpaired(home, "2027-03").size == 1
  })
}

// Acme's XO1 comes in on October 2, and is still inside when its listing ends.
fn overstay() -> (Text, Text) {
  acme = firm("Acme", ["DAD2", "CAR1"])
  list_plate(acme, "XO1", until: "2026-10-03 00:00")
  report("entry", "XO1", "2026-10-02 08:00")
  (acme, firm("Bolt", ["X01"]))
}

// A reading's outcome and account, and the cars that it fits, as in "exact Acme: Acme XO1".
fn matched(reading: Reply) -> Text {
  fits = List.filled_by(reading.int_at("fits.size"), i => {
    "{name_of(reading.text_at("fits.{i}.account"))} {reading.text_at("fits.{i}.plate")}"
  })

  is_charged = reading.json_at("account") != "null"
  account = if is_charged { name_of(reading.text_at("account")) } else { "nobody" }
  "{reading.text_at("outcome")} {account}: {fits.join(", ")}"
}

fn name_of(id: Str) -> Text { operator().get("/accounts/{id}").text_at("name") }

// The ids of October's readings with this outcome.
fn search(outcome: Str) -> List<Text> {
  reply = operator().get("/readings?month=2026-10&outcome={outcome}")
  List.filled_by(reply.int_at("items.size"), i => reply.text_at("items.{i}.id"))
}

test "an exit that also fits an overstaying rental is ambiguous, until that's reported absent" {
  with_server(() => {
    (_, bolt) = overstay()
    report("entry", "X01", "2026-10-20 08:00")
    id = report("exit", "XD1", "2026-10-20 17:00").text_at("id")
    report("entry", "X01", "2026-10-23 08:00")
    report("exit", "X01", "2026-10-23 17:00")
    expect matched(operator().get("/readings/{id}")) == "ambiguous nobody: Acme XO1, Bolt X01"
    expect search("ambiguous") == [id] and search("approximate").is_empty()
    expect totals(bolt) == [540, 0, 4320] and unpaired(bolt).is_empty()

    report("absent", "XO1", "2026-10-03 12:00")
    expect matched(operator().get("/readings/{id}")) == "approximate Bolt: Bolt X01"
    expect search("ambiguous").is_empty() and search("approximate") == [id]
    expect totals(bolt) == [1080, 0, 0]
  })
}

test "the sender of such a reading is told so, each time, unless it's an entry" {
  with_server(() => {
    _ = overstay()
    (kind, expected) = each(
      ("entry", "approximate Bolt: Bolt X01"),
      ("seen", "ambiguous nobody: Acme XO1, Bolt X01"),
      ("exit", "ambiguous nobody: Acme XO1, Bolt X01"),
      ("absent", "ambiguous nobody: Acme XO1, Bolt X01"),
    )

    body = reading_body(kind, "XD1", "2026-10-20 17:00")
    sender = operator().with_header("idempotency-key", "the-first-try")
    replies = [
      sender.post("/readings", body),
      sender.post("/readings", body),
      operator().post("/readings", body),
    ]

    expect replies.map(reply => reply.status()) == [201, 201, 200]
    expect replies.all(reply => reply.body == replies[0].body)
    expect matched(replies[0]) == expected

    expect matched(correct(replies[0].text_at("id"), "X01")) == "exact Bolt: Bolt X01"
  })
}

test "such an exit that's sent three times at once is saved once, and is nobody's in each reply" {
  with_server(() => {
    _ = overstay()
    replies = simulate(
      only: [],
      () => tasks.map_index(3, _ => report("exit", "XD1", "2026-10-20 17:00", may_repeat: true)),
    )
    expect replies.map(reply => reply.status()).sorted() == [200, 200, 201]
    for reply in replies {
      expect matched(reply) == "ambiguous nobody: Acme XO1, Bolt X01"
    }
  })
}

test "a rental that was listed several times is shown once, under the account whose stay it is" {
  with_server(() => {
    (acme, _) = overstay()
    cole = firm("Cole", [])
    list_plate(cole, "XO1", from: "2026-10-04 00:00", until: "2026-10-05 00:00")
    list_plate(acme, "XO1", from: "2026-10-06 00:00", until: "2026-10-07 00:00")
    expect matched(report("exit", "XD1", "2026-10-20 17:00"))
      == "ambiguous nobody: Acme XO1, Bolt X01"

    list_plate(cole, "XQ1")
    expect matched(report("exit", "XD1", "2026-10-20 18:00"))
      == "ambiguous nobody: Acme XO1, Bolt X01, Cole XQ1"
  })
}

test "a misread is ambiguous too if the rental's lookalike is its own account's, or has ended" {
  with_server(() => {
    acme = firm("Acme", [])
    list_plate(acme, "XO1", until: "2026-10-03 00:00")
    (until, fits) =
      each(("2026-11-01 00:00", "Acme XO1, Acme X01"), ("2026-10-03 00:00", "Acme XO1"))
    list_plate(acme, "X01", until: until)
    report("entry", "XO1", "2026-10-02 08:00")
    expect matched(report("exit", "XD1", "2026-10-04 08:00")) == "ambiguous nobody: {fits}"
  })
}
