// Visits whose entry was missed or fit two accounts, and the unpaired exits that they leave.
import json
import server/scenarios
import ./garages { family, firm }
import ./scenes {
  correct, customer, dismiss, id_of, operator, report, statement, totals, unpaired, with_server,
}

with scenarios

// XD1 fits both Acme's XO1 and Bolt's X01.
fn firms_with_lookalikes() -> (Text, Text) {
  (firm("Acme", ["XO1", "DAD2", "CAR1"]), firm("Bolt", ["X01"]))
}

test "a stay whose entry fit two accounts is unknown, once its exit is in" {
  with_server(() => {
    (acme, bolt) = firms_with_lookalikes()
    entry = report("entry", "XD1", "2026-10-05 08:00").text_at("id")
    expect statement(acme).int_at("stays.size") == 0

    exit = report("exit", "XO1", "2026-10-05 17:00").text_at("id")
    shown = customer(acme, "acme").get("{acme}/statements/2026-10")
    expect shown.int_at("stays.size") == 1 and shown.text_at("stays.0.plate") == "XO1"
    expect shown.json_at("stays.0.readings") == json.encode([entry, exit])
    expect shown.json_at("summary.unknown_reasons") == `{"unclear_reading":540}`
    expect not shown.contains("X01") and not shown.contains(id_of(bolt))
    expect totals(acme) == [0, 0, 540] and statement(bolt).int_at("stays.size") == 0
    expect unpaired(acme).is_empty() and unpaired(bolt).is_empty()
    expect operator().get("/readings/{entry}").text_at("outcome") == "ambiguous"

    dismiss(each(entry, exit))
    expect statement(acme).int_at("stays.size") == 0
  })
}

test "a stay whose entry fit two accounts stands in the queue until that's corrected" {
  with_server(() => {
    (acme, _) = firms_with_lookalikes()
    entry = report("entry", "XD1", "2026-10-05 08:00").text_at("id")
    report("exit", "XO1", "2026-10-05 17:00")
    report("entry", "DAD2", "2026-10-05 09:00")
    report("exit", "DAD2", "2026-10-05 11:00")
    expect totals(acme) == [0, 0, 660]
    expect statement(acme).int_at("summary.unknown_reasons.colleague_in_doubt") == 120

    correct(entry, "XO1")
    expect totals(acme) == [540, 120, 0]
    expect statement(acme).json_at("summary.uncovered_reasons") == `{"permit_full":120}`

    correct(entry, "X01")
    expect totals(acme) == [120, 0, 0] and unpaired(acme) == ["XO1 2026-10-05 17:00:00"]
  })
}

test "the latest ambiguous entry serves both accounts" {
  with_server(() => {
    (acme, bolt) = firms_with_lookalikes()
    report("entry", "XD1", "2026-10-05 08:00")
    report("entry", "XD1", "2026-10-05 09:00")
    report("exit", "XO1", "2026-10-05 17:00")
    report("exit", "X01", "2026-10-05 18:00")
    expect totals(acme) == [0, 0, 480] and totals(bolt) == [0, 0, 540]
  })
}

test "an ambiguous entry serves an exit for 72 hours" {
  with_server(() => {
    (acme, _) = firms_with_lookalikes()
    (at, stays, unknown) = each(("2026-10-05 08:00", 1, 4320), ("2026-10-05 08:00:01", 0, 0))
    report("entry", "XD1", "2026-10-02 08:00")
    report("exit", "XO1", at)
    expect totals(acme) == [0, 0, unknown] and statement(acme).int_at("stays.size") == stays
    expect unpaired(acme).size == 1 - stays
  })
}

test "an ambiguous entry whose exit is in the next month gives both months unknown minutes" {
  with_server(() => {
    (acme, _) = firms_with_lookalikes()
    report("entry", "XD1", "2026-10-31 23:00")
    report("exit", "XO1", "2026-11-01 01:00")
    expect totals(acme) == [0, 0, 60] and totals(acme, "2026-11") == [0, 0, 60]
    expect unpaired(acme).is_empty() and unpaired(acme, "2026-11").is_empty()
  })
}

test "exits with no entry are listed, apart from repeats, until the entry is added" {
  with_server(() => {
    (acme, _) = firms_with_lookalikes()
    for at in ["2026-10-05 17:00", "2026-10-05 17:05", "2026-10-05 17:11"] {
      report("exit", "CAR1", at)
    }

    expect unpaired(acme) == ["CAR1 2026-10-05 17:00:00", "CAR1 2026-10-05 17:11:00"]
    expect totals(acme) == [0, 0, 0]
    expect statement(acme).json_at("summary.is_provisional") == "false"

    report("entry", "CAR1", "2026-10-05 08:00")
    expect totals(acme) == [540, 0, 0] and unpaired(acme) == ["CAR1 2026-10-05 17:11:00"]
  })
}

test "a car that leaves and returns at the same instant has its last exit listed" {
  with_server(() => {
    (acme, _) = firms_with_lookalikes()
    report("entry", "CAR1", "2026-10-05 08:00")
    report("exit", "CAR1", "2026-10-05 12:00")
    report("entry", "CAR1", "2026-10-05 12:00")
    report("exit", "CAR1", "2026-10-05 17:00")
    expect statement(acme).json_at("summary.unknown_reasons") == `{"missed_exit":240}`
    expect totals(acme) == [0, 0, 240] and unpaired(acme) == ["CAR1 2026-10-05 17:00:00"]
  })
}

test "unpaired exits have the listed plate and the reading's id, in order of time and plate" {
  with_server(() => {
    (acme, bolt) = firms_with_lookalikes()
    id = report("exit", "d-a0z", "2026-10-05 08:00").text_at("id")
    for plate in ["XO1", "CARI", "XD1", "X01"] { report("exit", plate, "2026-10-05 09:00") }
    expect statement(acme).json_at("unpaired_exits.0")
      == json.object()
        .put("plate", "DAD2")
        .put("at", "2026-10-05T08:00:00.000Z")
        .put("reading", id)
        .finish()
    expect unpaired(acme)
      == ["DAD2 2026-10-05 08:00:00", "CAR1 2026-10-05 09:00:00", "XO1 2026-10-05 09:00:00"]
    expect unpaired(bolt) == ["X01 2026-10-05 09:00:00"]
  })
}

test "an exit may repeat one of the month before, whatever was read in between" {
  with_server(() => {
    (acme, _) = firms_with_lookalikes()
    report("exit", "CAR1", "2026-10-31 23:55")
    report("absent", "CAR1", "2026-10-31 23:59")
    report("exit", "CAR1", "2026-11-01 00:00")
    report("exit", "DAD2", "2026-11-01 00:00")
    expect unpaired(acme) == ["CAR1 2026-10-31 23:55:00"]
    expect unpaired(acme, "2026-11") == ["DAD2 2026-11-01 00:00:00"]
  })
}

test "an unpaired exit is listed at once, though its minute isn't over or its gate is ahead" {
  with_server(() => {
    home = family()
    report("exit", "MUM1", each("2027-03-01 09:00", "2027-03-01 09:04"))
    expect unpaired(home, "2027-03").size == 1
  })
}
