// What an account pays while a reading may be of either of two cars. AB1D fits both AB10 and AB1O,
// and ABD123 fits both ABO123 and AB0123.
import server/scenarios
import ./garages { acme_with_lookalikes, family, firm }
import ./scenes {
  charged_days, correct, customer, dismiss, list_plate, minutes_by_plate, open_account, operator,
  park, post_closing, report, set_prices, statement, total_cents, totals, unpaired, with_server,
}

with scenarios

fn park_on_the_6th_to_the_9th(plate: Str) {
  for day in 6..=9 { park(plate, "2026-10-0{day} 08:00", "2026-10-0{day} 17:00") }
}

test "a lookalike's exit that's read twice doesn't hide a missed exit" {
  with_server(() => {
    acme = acme_with_lookalikes()
    report("entry", "AB1O", "2026-10-05 08:00")
    park_on_the_6th_to_the_9th("AB10")
    exit = report("exit", "AB1D", "2026-10-09 17:00:02").text_at("id")
    expect minutes_by_plate(acme) == ["AB10 colleague_in_doubt 2160", "AB1O unclear_reading 6300"]
    expect total_cents(acme) == 10_000
    expect statement(acme).text_at("stays.0.until") == "2026-10-09T17:00:02.000Z"

    shown = operator().get("/readings/{exit}")
    expect shown.text_at("outcome") == "approximate"
    expect "/accounts/{shown.text_at("account")}" == acme
  })
}

test "a car is unknown from its last sighting before an unclear exit, until that's corrected" {
  with_server(() => {
    acme = acme_with_lookalikes()
    report("entry", "AB1O", "2026-10-05 08:00")
    park_on_the_6th_to_the_9th("CAR1")
    exit = report("exit", "AB1D", "2026-10-10 12:00").text_at("id")
    expect minutes_by_plate(acme) == ["AB1O unclear_reading 7440", "CAR1 colleague_in_doubt 2160"]
    expect total_cents(acme) == 10_000

    report("seen", "AB1O", "2026-10-06 18:00")
    expect minutes_by_plate(acme) == [
      "AB1O covered 2040",
      "AB1O unclear_reading 5400",
      "CAR1 colleague_in_doubt 1620",
      "CAR1 permit_full 540",
    ]
    expect total_cents(acme) == 12_250

    correct(exit, "AB1O")
    expect minutes_by_plate(acme) == ["AB1O covered 7440", "CAR1 permit_full 2160"]
    expect total_cents(acme) == 19_000
  })
}

test "an unclear sighting doesn't hide a missed exit" {
  with_server(() => {
    acme = acme_with_lookalikes()
    report("entry", "AB1O", "2026-10-05 08:00")
    park_on_the_6th_to_the_9th("CAR1")
    report("seen", "AB1D", "2026-10-10 12:00")
    report("absent", "AB1O", "2026-10-10 13:00")
    expect minutes_by_plate(acme) == ["AB1O unclear_reading 7500", "CAR1 colleague_in_doubt 2160"]
    expect total_cents(acme) == 10_000
  })
}

test "a car that's read twice at the gate doesn't pay for waiting behind itself" {
  with_server(() => {
    acme = acme_with_lookalikes()
    (second_entry, text, second_exit) = each(
      ("2026-10-05 08:00:02", "AB1D", "2026-10-05 17:00:02"),
      ("2026-10-05 08:00", "AB1Q", "2026-10-05 17:00"),
    )
    report("entry", "AB1D", "2026-10-05 08:00")
    park("AB1O", second_entry, "2026-10-05 17:00")
    report("exit", text, second_exit)
    expect minutes_by_plate(acme) == ["AB10 unclear_reading 540", "AB1O colleague_in_doubt 540"]
    expect total_cents(acme) == 10_000
  })
}

// The clock starts just after 09:00.
test "a car that has just been read twice isn't shown as uncovered" {
  with_server(() => {
    acme = acme_with_lookalikes(["2027-03"])
    report("entry", "AB1D", "2027-03-01 08:50")
    report("entry", "AB1O", "2027-03-01 08:50:02")
    inside = operator().get("{acme}/inside")
    expect inside.int_at("cars.size") == 2 and not inside.contains("uncovered")
    expect inside.text_at("cars.0.reason") == "unclear_reading"
    expect inside.text_at("cars.1.reason") == "colleague_in_doubt"
  })
}

test "a car that's once taken for its lookalike doesn't pay the day's cap twice" {
  with_server(() => {
    acme = acme_with_lookalikes()
    set_prices("2026-10", cap: 1000)
    park("CAR1", "2026-10-05 07:00", "2026-10-05 18:00")
    ids = [
      report("entry", "AB1D", "2026-10-05 08:00").text_at("id"),
      report("exit", "AB1D", "2026-10-05 12:00").text_at("id"),
    ]
    park("AB1O", "2026-10-05 13:00", "2026-10-05 17:00")
    expect minutes_by_plate(acme)
      == ["AB10 unclear_reading 240", "AB1O permit_full 240", "CAR1 covered 660"]
    expect statement(acme).json_at("charges.days")
      == `[{"date":"2026-10-05","plate":"AB1O","minutes":240,"cents":1000}]`
    expect total_cents(acme) == 11_000

    for id in ids { correct(id, "AB10") }
    expect [0, 1].all(i => statement(acme).int_at("charges.days.{i}.cents") == 1000)
    expect total_cents(acme) == 12_000
  })
}

test "a stay that an unclear reading begins is unknown, and is billed later if that's corrected" {
  with_server(() => {
    acme = acme_with_lookalikes(["2026-10", "2026-11"])
    first = report(each("entry", "seen"), "AB1D", "2026-10-05 08:00").text_at("id")
    report("exit", "AB10", "2026-10-05 17:00")
    park("CARL", "2026-10-05 09:00", "2026-10-05 12:00")
    expect minutes_by_plate(acme) == ["AB10 unclear_reading 540", "CAR1 colleague_in_doubt 180"]
    expect post_closing("2026-10").int_at("due_cents") == 10_000

    correct(first, "AB10")
    expect minutes_by_plate(acme) == ["AB10 covered 540", "CAR1 permit_full 180"]
    expect post_closing("2026-11").int_at("due_cents") == 10_750
    expect operator().get("{acme}/invoices/2026-11").json_at("adjustments")
      == `[{"month":"2026-10","cents":750}]`
    expect operator().get("{acme}/invoices/2026-10").int_at("due_cents") == 10_000
  })
}

test "an absence that may be another account's car puts mine in doubt" {
  with_server(() => {
    acme = acme_with_lookalikes()
    list_plate(open_account("Bolt"), "CARI")
    park("CAR1", "2026-10-05 08:00", "2026-10-05 17:00")
    park("AB10", "2026-10-05 09:00", "2026-10-05 12:00")
    absence = report("absent", "CARL", "2026-10-05 10:00").text_at("id")
    expect minutes_by_plate(acme) == ["AB10 colleague_in_doubt 180", "CAR1 unclear_reading 540"]
    expect statement(acme).json_at("stays.0.readings").contains(absence)
    expect total_cents(acme) == 10_000

    shown = operator().get("/readings/{absence}")
    expect shown.text_at("outcome") == "ambiguous" and shown.json_at("account") == "null"

    // Acme's customer can open it, and learns nothing of Bolt's car.
    own = customer(acme, "acme").get("{acme}/readings/{absence}")
    expect own.int_at("fits.size") == 1 and not own.contains("CARI")

    correct(absence, "CARI")
    expect minutes_by_plate(acme) == ["AB10 permit_full 180", "CAR1 covered 540"]
    expect total_cents(acme) == 10_750
  })
}

test "an ambiguous entry is charged to neither account until it's corrected" {
  with_server(() => {
    (acme, bolt) = (open_account("Acme"), open_account("Bolt"))
    list_plate(acme, "ABO123")
    list_plate(bolt, "AB0123")
    id = report("entry", "ABD123", "2027-03-01 06:00").text_at("id")
    report("exit", "AB0123", "2027-03-01 07:00")
    expect totals(acme, "2027-03") == [0, 0, 0] and totals(bolt, "2027-03") == [0, 0, 60]

    correct(id, "AB0123")
    expect totals(acme, "2027-03") == [0, 0, 0] and totals(bolt, "2027-03") == [0, 60, 0]
    dismiss(id)
    expect totals(bolt, "2027-03") == [0, 0, 0]
  })
}

test "nobody pays for a gap that an ambiguous entry may have ended, until it's corrected" {
  with_server(() => {
    (home, bolt) = (family(), open_account("Bolt"))
    list_plate(home, "ABO123")
    list_plate(bolt, "AB0123")
    report("entry", "ABO123", "2027-03-01 01:00")
    park("DAD2", "2027-03-01 03:00", "2027-03-01 04:00")
    id = report("entry", "ABD123", "2027-03-01 06:00").text_at("id")
    report("exit", "ABO123", "2027-03-01 07:00")
    expect totals(home, "2027-03") == [0, 0, 420]
    expect statement(home, "2027-03").json_at("summary.unknown_reasons")
      == `{"unclear_reading":360,"colleague_in_doubt":60}`
    expect statement(home, "2027-03").text_at("stays.0.readings.1") == id

    (plate, expected) = each(("ABO123", [60, 0, 360]), ("AB0123", [360, 60, 0]))
    correct(id, plate)
    expect totals(home, "2027-03") == expected
  })
}

test "a car that has left isn't kept inside because its entry was taken for its lookalike's" {
  with_server(() => {
    home = family()
    list_plate(home, "ABO123")
    list_plate(home, "AB0123")
    id = report("entry", "ABD123", "2027-03-01 01:00").text_at("id")
    report("exit", "AB0123", "2027-03-01 02:00")
    park("DAD2", "2027-03-01 03:00", "2027-03-01 04:00")
    expect totals(home, "2027-03") == [0, 0, 480 + 60]
    expect statement(home, "2027-03").json_at("summary.unknown_reasons")
      == `{"unclear_reading":480,"colleague_in_doubt":60}`

    correct(id, "AB0123")
    expect totals(home, "2027-03") == [120, 0, 0]
  })
}

test "nobody pays for overstaying if the entry may have been a listed lookalike's" {
  with_server(() => {
    home = family()
    list_plate(home, "ABO123", until: "2027-03-01 02:00")
    list_plate(home, "AB0123")
    report("entry", "ABD123", "2027-03-01 01:00")
    expect totals(home, "2027-03") == [0, 0, 480]

    report("exit", "ABD123", "2027-03-01 01:30")
    expect totals(home, "2027-03") == [0, 0, 30]
  })
}

// The rest of these show the known limits in NOTES.md, and how an operator mends each.

test "an exact sighting after an unclear exit begins a sure stay, at the back of the queue" {
  with_server(() => {
    acme = acme_with_lookalikes()
    report("entry", "AB10", "2026-10-05 08:00")
    exit = report("exit", "AB1D", "2026-10-05 09:00").text_at("id")
    park("CAR1", "2026-10-05 10:00", "2026-10-05 17:00")
    report("seen", "AB10", "2026-10-05 11:00")
    report("exit", "AB10", "2026-10-05 17:00")
    expect minutes_by_plate(acme)
      == ["AB10 permit_full 360", "AB10 unclear_reading 60", "CAR1 covered 420"]

    correct(exit, "AB1O")
    expect minutes_by_plate(acme) == ["AB10 covered 540", "CAR1 permit_full 420"]
  })
}

test "a sure stay after an unclear exit can cost a second cap, until that exit is corrected" {
  with_server(() => {
    acme = acme_with_lookalikes()
    set_prices("2026-10", cap: 1000)
    park("AB10", "2026-10-05 00:00", "2026-10-05 17:00")
    for at in ["2026-10-05 08:00", "2026-10-05 11:00"] { report("seen", "AB10", at) }
    park("CAR1", "2026-10-05 01:00", "2026-10-05 06:00")
    park("CAR1", "2026-10-05 10:00", "2026-10-05 17:00")
    exit = report("exit", "AB1D", "2026-10-05 09:00").text_at("id")
    expect minutes_by_plate(acme) == [
      "AB10 covered 480",
      "AB10 permit_full 360",
      "AB10 unclear_reading 60",
      "CAR1 covered 420",
      "CAR1 permit_full 300",
    ]
    expect charged_days(acme) == ["10-05 AB10 360 1000", "10-05 CAR1 300 1000"]
    expect total_cents(acme) == 12_000
    expect statement(acme).json_at("stays.0.readings").contains(exit)

    correct(exit, "AB1O")
    expect charged_days(acme) == ["10-05 CAR1 720 1000"] and total_cents(acme) == 11_000
  })
}

test "a mistyped listing that has ended takes its lookalike's misreads, until it's erased" {
  with_server(() => {
    acme = firm("Acme", ["AB10", "CAR1"])
    set_prices("2026-10", cap: none)
    mistake = list_plate(acme, "AB1O", until: "2026-10-02 00:00")
    report("entry", "AB10", "2026-10-05 08:00")
    report("exit", "AB1O", "2026-10-05 17:00")
    park("CAR1", "2026-10-06 08:00", "2026-10-06 17:00")
    report("entry", "AB1O", "2026-10-07 08:00")
    report("exit", "AB10", "2026-10-07 17:00")
    expect minutes_by_plate(acme) == ["AB10 covered 3420", "CAR1 permit_full 540"]
    expect total_cents(acme) == 12_250

    expect operator().delete(mistake).status() == 204
    expect totals(acme) == [1620, 0, 0] and total_cents(acme) == 10_000
  })
}

test "an unclear repeat of an exit ends a lookalike's stay, until it's dismissed" {
  with_server(() => {
    acme = firm("Acme", ["AB10", "AB1O"])
    set_prices("2026-10", cap: none)
    park("AB10", "2026-10-05 08:00", "2026-10-05 12:00")
    repeat = report("exit", "AB1D", "2026-10-05 12:00:02").text_at("id")
    park("AB1O", "2026-10-05 09:00", "2026-10-05 17:00")
    expect minutes_by_plate(acme) == ["AB10 covered 240", "AB1O unclear_reading 180"]
    expect unpaired(acme) == ["AB1O 2026-10-05 17:00:00"] and total_cents(acme) == 10_000

    dismiss(repeat)
    expect minutes_by_plate(acme)
      == ["AB10 covered 240", "AB1O covered 300", "AB1O permit_full 180"]
    expect unpaired(acme).is_empty() and total_cents(acme) == 10_750
  })
}

test "a misread of an ended plate that has left is taken for its lookalike, until it's dismissed" {
  with_server(() => {
    (acme, bolt) = (firm("Acme", ["AB10", "CAR1"]), firm("Bolt", []))
    set_prices("2026-10", cap: none)
    list_plate(bolt, "AB1O", until: "2026-10-06 12:00")
    report("entry", "AB10", "2026-10-05 08:00")
    for plate in ["CAR1", "AB1O"] { park(plate, "2026-10-06 08:00", "2026-10-06 17:00") }
    repeat = report("exit", "AB1D", "2026-10-06 17:00:02").text_at("id")
    expect minutes_by_plate(acme) == ["AB10 covered 1980", "CAR1 permit_full 540"]
    expect total_cents(acme) == 12_250 and total_cents(bolt) == 11_250

    dismiss(repeat)
    expect total_cents(acme) == 10_000 and total_cents(bolt) == 11_250
  })
}
