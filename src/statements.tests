import tasks
import server/scenarios { day, move_clock, power_loss, start }
import ./garages { family }
import ./scenes { operator, park, report, sell_permit, statement, totals, with_server }

with scenarios

// The month that is running when the server starts.
const march = "2027-03"

test "the second car is uncovered until the first leaves" {
  with_server(() => {
    home = family()
    park("MUM1", "2027-03-01 06:00", "2027-03-01 07:00")
    park("DAD2", "2027-03-01 06:30", "2027-03-01 08:00")
    power_loss()
    start([])
    expect totals(home, march) == [120, 30, 0]

    shown = statement(home, march)
    expect shown.json_at("summary.uncovered_reasons") == `{"permit_full":30}`
    expect shown.text_at("stays.1.spans.0.reason") == "permit_full"
    expect shown.json_at("stays.1.spans.1.reason") == "null"
    expect shown.text_at("stays.1.spans.1.from") == "2027-03-01T07:00:00.000Z"
    expect operator().get("/statements/2027-03").json_at("items.0") == shown.json_at("summary")
    expect statement("/accounts/nobody", march).status() == 404
  })
}

test "a missed exit is repaired by the next entry, and again by the late reading" {
  with_server(() => {
    home = family()
    report("entry", "MUM1", "2027-03-01 01:00")
    park("DAD2", "2027-03-01 03:00", "2027-03-01 04:00")
    expect statement(home, march).json_at("summary.uncovered_reasons") == `{"permit_full":60}`

    park("MUM1", "2027-03-01 06:00", "2027-03-01 07:00")
    expect totals(home, march) == [60, 0, 360]
    expect statement(home, march).json_at("summary.unknown_reasons")
      == `{"missed_exit":300,"colleague_in_doubt":60}`

    expect statement(home, march).text_at("stays.0.exit") == "missed"
    expect statement(home, march).text_at("stays.0.until") == "2027-03-01T06:00:00.000Z"

    report("exit", "MUM1", "2027-03-01 03:20")
    expect totals(home, march) == [140 + 40 + 60, 20, 0]
    expect statement(home, march).text_at("stays.0.exit") == "read"
  })
}

test "a stay over a month's end is split, and each part is under its own month's permit" {
  with_server(() => {
    home = family()
    move_clock(day * 32)
    report("entry", "MUM1", "2027-03-31 23:00")
    expect statement(home, march).json_at("summary.is_provisional") == "true"

    exit = `{"plate":"MUM1","kind":"exit","at":"2027-04-01T02:30:59+02:00"}`
    _ = operator().post("/readings", exit)
    expect totals(home, march) == [60, 0, 0] and totals(home, "2027-04") == [0, 30, 0]
    expect statement(home, march).json_at("summary.is_provisional") == "false"

    sell_permit(home, "2027-04", 1)
    expect totals(home, "2027-04") == [30, 0, 0]
    expect totals(home, each("0000-01", "2027-02", "2027-05", "9999-11")) == [0, 0, 0]
  })
}

test "a month that isn't over is provisional, and stops at the last whole minute" {
  with_server(() => {
    home = family()
    for page in ["{home}/statements/2027-03", "/statements/2027-03"] {
      expect operator().get(page).contains(`"is_provisional":true`)
    }

    report("entry", "MUM1", "2027-03-01 08:00")
    expect totals(home, march) == [60, 0, 0]
    move_clock(day * 31)
    report("exit", "MUM1", "2027-03-01 10:00")
    for page in ["{home}/statements/2027-03", "/statements/2027-03"] {
      expect operator().get(page).contains(`"is_provisional":false`)
    }
  })
}

test "readings of the same instant never keep a car inside, in whatever order they come" {
  with_server(() => {
    home = family()
    kinds = ["entry", "seen", each("exit", "absent")]
    _ = simulate(
      only: [],
      () => tasks.map_index(3, i => report(kinds[i], "MUM1", "2027-03-01 06:00")),
    )
    park("DAD2", "2027-03-01 06:00", "2027-03-01 07:00")
    expect totals(home, march) == [60, 0, 0]
  })
}

test "an exit that comes months later settles the first month's minutes" {
  with_server(() => {
    home = family()
    move_clock(day * 200)
    report("entry", "MUM1", "2027-03-31 23:00")
    expect totals(home, march) == [0, 0, 60]

    report("exit", "MUM1", "2027-09-01 00:00")
    expect totals(home, march) == [60, 0, 0]
    expect statement(home, march).json_at("summary.is_provisional") == "false"
  })
}

test "a car that never comes back stops counting against its colleagues" {
  with_server(() => {
    home = family()
    report("entry", "MUM1", "2027-03-01 01:00")
    park("DAD2", "2027-03-01 03:00", "2027-03-01 04:00")
    move_clock(day * 40)
    expect totals(home, march) == [0, 0, 31 * 24 * 60]
    expect statement(home, march).text_at("stays.0.spans.0.reason") == "no_recent_sighting"
    expect statement(home, march).json_at("stays.0.until") == "null"
    expect statement(home, march).text_at("stays.0.exit") == "not_yet"
    expect operator().get("/statements/2027-03").json_at("items.0")
      == statement(home, march).json_at("summary")

    report("absent", "MUM1", "2027-03-01 02:00")
    expect totals(home, march) == [60, 0, 60]
  })
}
