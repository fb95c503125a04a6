import tasks
import server/scenarios { day, move_clock, power_loss, start }
import ./garages { family }
import ./scenes {
  correct, dismiss, list_plate, open_account, operator, park, report, sell_permit, statement,
  totals, with_server,
}

with scenarios

// The month that is running when the server starts.
const march = "2027-03"

test "the second car is uncovered until the first leaves" {
  with_server(() => {
    home = family()
    park("MUM1", "2027-03-01 06:00", "2027-03-01 07:00")
    park("DAD2", "2027-03-01 06:30", "2027-03-01 08:00")
    power_loss()
    start([])
    expect totals(home, march) == [120, 30, 0]

    shown = statement(home, march)
    expect shown.json_at("summary.uncovered_reasons") == `{"permit_full":30}`
    expect shown.text_at("stays.1.spans.0.reason") == "permit_full"
    expect shown.json_at("stays.1.spans.1.reason") == "null"
    expect shown.text_at("stays.1.spans.1.from") == "2027-03-01T07:00:00.000Z"
    expect operator().get("/statements/2027-03").json_at("items.0") == shown.json_at("summary")
    expect statement("/accounts/nobody", march).status() == 404
  })
}

test "a missed exit is repaired by the next entry, and again by the late reading" {
  with_server(() => {
    home = family()
    report("entry", "MUM1", "2027-03-01 01:00")
    park("DAD2", "2027-03-01 03:00", "2027-03-01 04:00")
    expect statement(home, march).json_at("summary.uncovered_reasons") == `{"permit_full":60}`

    park("MUM1", "2027-03-01 06:00", "2027-03-01 07:00")
    expect totals(home, march) == [60, 0, 360]
    expect statement(home, march).json_at("summary.unknown_reasons")
      == `{"missed_exit":300,"colleague_in_doubt":60}`

    expect statement(home, march).text_at("stays.0.exit") == "missed"
    expect statement(home, march).text_at("stays.0.until") == "2027-03-01T06:00:00.000Z"

    report("exit", "MUM1", "2027-03-01 03:20")
    expect totals(home, march) == [140 + 40 + 60, 20, 0]
    expect statement(home, march).text_at("stays.0.exit") == "read"
  })
}

test "an ambiguous entry is charged to neither account until it's corrected" {
  with_server(() => {
    (acme, bolt) = (open_account("Acme"), open_account("Bolt"))
    list_plate(acme, "ABO123")
    list_plate(bolt, "AB0123")
    id = report("entry", "ABD123", "2027-03-01 06:00").text_at("id")
    report("exit", "AB0123", "2027-03-01 07:00")
    expect totals(acme, march) == [0, 0, 0] and totals(bolt, march) == [0, 0, 60]

    correct(id, "AB0123")
    expect totals(acme, march) == [0, 0, 0] and totals(bolt, march) == [0, 60, 0]
    dismiss(id)
    expect totals(bolt, march) == [0, 0, 0]
  })
}

test "nobody pays for a gap that an ambiguous entry may have ended, until it's corrected" {
  with_server(() => {
    (home, bolt) = (family(), open_account("Bolt"))
    list_plate(home, "ABO123")
    list_plate(bolt, "AB0123")
    report("entry", "ABO123", "2027-03-01 01:00")
    park("DAD2", "2027-03-01 03:00", "2027-03-01 04:00")
    id = report("entry", "ABD123", "2027-03-01 06:00").text_at("id")
    report("exit", "ABO123", "2027-03-01 07:00")
    expect totals(home, march) == [0, 0, 420]
    expect statement(home, march).json_at("summary.unknown_reasons")
      == `{"unclear_reading":360,"colleague_in_doubt":60}`
    expect statement(home, march).text_at("stays.0.readings.1") == id

    (plate, expected) = each(("ABO123", [60, 0, 360]), ("AB0123", [360, 60, 0]))
    correct(id, plate)
    expect totals(home, march) == expected
  })
}

test "a car that has left isn't kept inside because its entry was taken for its lookalike's" {
  with_server(() => {
    home = family()
    list_plate(home, "ABO123")
    list_plate(home, "AB0123")
    id = report("entry", "ABD123", "2027-03-01 01:00").text_at("id")
    report("exit", "AB0123", "2027-03-01 02:00")
    park("DAD2", "2027-03-01 03:00", "2027-03-01 04:00")
    expect totals(home, march) == [0, 0, 480 + 60]
    expect statement(home, march).json_at("summary.unknown_reasons")
      == `{"unclear_reading":480,"colleague_in_doubt":60}`

    correct(id, "AB0123")
    expect totals(home, march) == [120, 0, 0]
  })
}

test "nobody pays for overstaying if the entry may have been a listed lookalike's" {
  with_server(() => {
    home = family()
    list_plate(home, "ABO123", until: "2027-03-01 02:00")
    list_plate(home, "AB0123")
    report("entry", "ABD123", "2027-03-01 01:00")
    expect totals(home, march) == [0, 0, 480]

    report("exit", "ABD123", "2027-03-01 01:30")
    expect totals(home, march) == [0, 0, 30]
  })
}

test "a rental is covered while it's listed, and its next renter pays for their own stay" {
  with_server(() => {
    (home, bolt) = (family(), open_account("Bolt"))
    list_plate(home, "RENT1", until: "2027-03-01 03:00")
    list_plate(bolt, "RENT1", from: "2027-03-01 05:00", until: "2027-03-02 00:00")
    park("RENT1", "2027-03-01 02:00", "2027-03-01 03:45")
    park("RENT1", "2027-03-01 04:00", "2027-03-01 04:30")
    park("RENT1", "2027-03-01 06:00", "2027-03-01 06:10")
    expect totals(home, march) == [60, 45, 0]
    expect statement(home, march).json_at("summary.uncovered_reasons") == `{"plate_expired":45}`
    expect statement(bolt, march).json_at("summary.uncovered_reasons") == `{"no_permit":10}`

    list_plate(home, "RENT1", from: "2027-03-01 03:00", until: "2027-03-01 05:00")
    expect totals(home, march) == [135, 0, 0]
  })
}

test "a misread exit that may be an overstaying rental's is neither account's, until corrected" {
  with_server(() => {
    (home, bolt) = (family(), open_account("Bolt"))
    list_plate(home, "ABO123", until: "2027-03-01 02:00")
    list_plate(bolt, "AB0123")
    report("entry", "ABO123", "2027-03-01 01:00")
    park("AB0123", "2027-03-01 03:00", "2027-03-01 07:00")
    id = report("exit", "ABD123", "2027-03-01 04:00").text_at("id")
    expect totals(home, march) == [60, 120, 300] and totals(bolt, march) == [0, 60, 180]
    expect statement(bolt, march).json_at("summary.unknown_reasons") == `{"ambiguous_exit":180}`
    expect statement(home, march).text_at("stays.0.readings.1") == id

    correct(id, "ABO123")
    expect totals(home, march) == [60, 120, 0] and totals(bolt, march) == [0, 240, 0]
  })
}

test "a stay over a month's end is split, and each part is under its own month's permit" {
  with_server(() => {
    home = family()
    move_clock(day * 32)
    report("entry", "MUM1", "2027-03-31 23:00")
    expect statement(home, march).json_at("summary.is_provisional") == "true"

    exit = `{"plate":"MUM1","kind":"exit","at":"2027-04-01T02:30:59+02:00"}`
    _ = operator().post("/readings", exit)
    expect totals(home, march) == [60, 0, 0] and totals(home, "2027-04") == [0, 30, 0]
    expect statement(home, march).json_at("summary.is_provisional") == "false"

    sell_permit(home, "2027-04", 1)
    expect totals(home, "2027-04") == [30, 0, 0]
    expect totals(home, each("0000-01", "2027-02", "2027-05", "9999-11")) == [0, 0, 0]
  })
}

test "a month that isn't over is provisional, and stops at the last whole minute" {
  with_server(() => {
    home = family()
    for page in ["{home}/statements/2027-03", "/statements/2027-03"] {
      expect operator().get(page).contains(`"is_provisional":true`)
    }

    report("entry", "MUM1", "2027-03-01 08:00")
    expect totals(home, march) == [60, 0, 0]
    move_clock(day * 31)
    report("exit", "MUM1", "2027-03-01 10:00")
    for page in ["{home}/statements/2027-03", "/statements/2027-03"] {
      expect operator().get(page).contains(`"is_provisional":false`)
    }
  })
}

test "readings of the same instant never keep a car inside, in whatever order they come" {
  with_server(() => {
    home = family()
    kinds = ["entry", "seen", each("exit", "absent")]
    _ = simulate(
      only: [],
      () => tasks.map_index(3, i => report(kinds[i], "MUM1", "2027-03-01 06:00")),
    )
    park("DAD2", "2027-03-01 06:00", "2027-03-01 07:00")
    expect totals(home, march) == [60, 0, 0]
  })
}

test "an exit that comes months later settles the first month's minutes" {
  with_server(() => {
    home = family()
    move_clock(day * 200)
    report("entry", "MUM1", "2027-03-31 23:00")
    expect totals(home, march) == [0, 0, 60]

    report("exit", "MUM1", "2027-09-01 00:00")
    expect totals(home, march) == [60, 0, 0]
    expect statement(home, march).json_at("summary.is_provisional") == "false"
  })
}

test "a car that never comes back stops counting against its colleagues" {
  with_server(() => {
    home = family()
    report("entry", "MUM1", "2027-03-01 01:00")
    park("DAD2", "2027-03-01 03:00", "2027-03-01 04:00")
    move_clock(day * 40)
    expect totals(home, march) == [0, 0, 31 * 24 * 60]
    expect statement(home, march).text_at("stays.0.spans.0.reason") == "no_recent_sighting"
    expect statement(home, march).json_at("stays.0.until") == "null"
    expect statement(home, march).text_at("stays.0.exit") == "not_yet"
    expect operator().get("/statements/2027-03").json_at("items.0")
      == statement(home, march).json_at("summary")

    report("absent", "MUM1", "2027-03-01 02:00")
    expect totals(home, march) == [60, 0, 60]
  })
}
