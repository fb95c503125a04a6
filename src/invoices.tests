import tasks
import server/scenarios { Reply, power_loss, start }
import ./garages { acme_and_bolt }
import ./scenes {
  close_month, customer, gate, id_of, open_account, operator, park, post_closing, report,
  sell_permit, set_prices, statement, total_cents, with_server, with_token,
}

with scenarios

fn invoice_of(account: Str, month: Str) -> Reply { operator().get("{account}/invoices/{month}") }

// An invoice's own total, its adjustments and what's due, as in "10000 2026-10:-254 = 9746".
fn bill(account: Str, month: Str) -> Text {
  issued = invoice_of(account, month)
  adjustments = List.filled_by(issued.int_at("adjustments.size"), i => {
    " {issued.text_at("adjustments.{i}.month")}:{issued.int_at("adjustments.{i}.cents")}"
  })

  "{issued.int_at("charges.total_cents")}{adjustments.join("")} = {issued.int_at("due_cents")}"
}

test "two operators close a month at once, and its invoice outlasts a move to another zone" {
  with_server(() => {
    (acme, bolt) = acme_and_bolt()
    start(["OPERATOR_TOKENS=olga:olga-0123456789abcdef,otto:otto-0123456789abcdef"])
    operators = [operator(), with_token("otto", "otto-0123456789abcdef")]
    replies = simulate(only: [], () => tasks.map(operators, it => it.post("/invoices/2026-10", "")))
    expect replies.map(reply => reply.status()).sorted() == [200, 201]
    closed_at = replies[0].json_at("closed_at")
    closing =
      `{"month":"2026-10","closed_at":` + closed_at + `,"invoice_count":1,"due_cents":10379}`
    expect replies.all(reply => reply.body == closing)

    expected = `{"account":"`
      + id_of(acme)
      + `","name":"Acme","month":"2026-10",`
      + `"closed_at":`
      + closed_at
      + `,"charges":`
      + statement(acme).json_at("charges")
      + `,"adjustments":[],"due_cents":10379}`
    expect invoice_of(acme, "2026-10").body == expected
    expect invoice_of(bolt, "2026-10").status() == 404

    power_loss()
    start(["TIME_ZONE=Pacific/Honolulu"])
    expect invoice_of(acme, "2026-10").body == expected
    expect post_closing("2026-10").body == closing
  })
}

test "a permit or an uncovered minute gets an invoice even if it's free, and lists are paged" {
  with_server(() => {
    (acme, bolt) = acme_and_bolt()
    (_, cove) = (open_account("Idle"), open_account("Cove"))
    park("VAN7", "2026-10-05 22:00", "2026-10-05 22:01")
    sell_permit(cove, "2026-10", 1)
    _ = operator().put("/prices/2026-10", `{"space_cents":0,"hour_cents":0}`)
    set_prices("2026-09")
    expect close_month("2026-09") == (0, 0)
    expect operator().get("/invoices/2026-09").body == `{"items":[],"next":null}`
    expect close_month("2026-10") == (3, 0) and close_month("2026-11") == (1, 10_000)

    expect pages("/invoices/2026-10")
      == [acme, bolt, cove].map(it => invoice_of(it, "2026-10").body)
    expect pages("{acme}/invoices") == ["2026-10", "2026-11"].map(it => invoice_of(acme, it).body)
    expect operator().get("/accounts/nobody/invoices").status() == 404
  })
}

// Reads a list one item at a time.
fn pages(path: Str) -> List<Text> {
  var items = List<Text>(), cursor = ""
  loop {
    page = operator().get("{path}?limit=1&cursor={cursor}")
    items.push(page.json_at("items.0"))
    if page.json_at("next") == "null" { return items }
    cursor = page.text_at("next")
  }
}

test "a customer reads their own invoices, and the rest is for operators" {
  with_server(() => {
    (acme, bolt) = acme_and_bolt()
    close_month("2026-10")
    (acmes, bolts) = (customer(acme, "acme"), customer(bolt, "bolt"))
    for page in ["{acme}/invoices", "{acme}/invoices/2026-10"] {
      expect acmes.get(page).contains(`"due_cents":10379`)
      expect bolts.get(page).status() == 404 and gate().get(page).status() == 404
    }

    for caller in [acmes, gate()] {
      expect caller.get("/invoices/2026-10").status() == 403
      expect caller.post("/invoices/2026-10", "").status() == 403
    }
  })
}

test "a late exit is refunded once, at its own month's prices" {
  with_server(() => {
    (acme, _) = acme_and_bolt()
    close_month("2026-10")
    october = invoice_of(acme, "2026-10").body
    report("exit", "CAR1", "2026-10-05 09:30")
    expect total_cents(acme) == 10_125 and bill(acme, "2026-10") == "10379 = 10379"

    set_prices("2026-11", hour_cents: 600)
    expect close_month("2026-11") == (1, 9746)
    expect invoice_of(acme, "2026-11").json_at("adjustments")
      == `[{"month":"2026-10","cents":-254}]`
    expect close_month("2026-12") == (1, 10_000)
    expect bill(acme, "2026-12") == "10000 = 10000"
    expect invoice_of(acme, "2026-10").body == october
  })
}

test "a canceled permit is a credit, and a backdated one is billed to an account that had no invoice" {
  with_server(() => {
    (acme, bolt) = acme_and_bolt()
    close_month("2026-10")
    for month in ["2026-10", "2026-11"] { _ = operator().delete("{acme}/permits/{month}") }
    _ = operator().put("{bolt}/permits/2026-10", `{"spaces":2,"space_cents":8000}`)
    expect close_month("2026-11") == (2, 7500)
    expect bill(acme, "2026-11") == "0 2026-10:-8500 = -8500"
    expect bill(bolt, "2026-11") == "0 2026-10:16000 = 16000"
    expect invoice_of(bolt, "2026-10").status() == 404
    expect close_month("2026-12") == (1, 10_000)
  })
}

test "a provisional month closes, and is adjusted each time that it changes" {
  with_server(() => {
    (acme, _) = acme_and_bolt(has_first_exit: false)
    expect statement(acme).json_at("summary.is_provisional") == "true"
    expect statement(acme).int_at("summary.unknown_reasons.colleague_in_doubt") == 91
    expect close_month("2026-10") == (1, 10_000)

    report("exit", "CAR1", "2026-10-05 17:00")
    close_month("2026-11")
    expect bill(acme, "2026-11") == "10000 2026-10:379 = 10379"

    set_prices("2026-10", cap: 300)
    close_month("2026-12")
    expect bill(acme, "2026-12") == "10000 2026-10:-79 = 9921"
  })
}

test "a new time zone moves minutes between closed months, and bills none of them twice" {
  with_server(() => {
    (_, bolt) = acme_and_bolt()
    park("VAN7", "2026-11-01 01:00", "2026-11-01 02:00")
    close_month("2026-10")
    close_month("2026-11")
    start(["TIME_ZONE=America/New_York"])
    close_month("2026-12")
    expect bill(bolt, "2026-11") == "250 = 250"
    expect bill(bolt, "2026-12") == "0 2026-10:250 2026-11:-250 = 0"
  })
}

test "months before the first closing are never billed" {
  with_server(() => {
    (acme, _) = acme_and_bolt()
    close_month("2026-11?skip_earlier=true")
    sell_permit(acme, "2026-10", 5)
    close_month("2026-12")
    expect bill(acme, "2026-11") == "10000 = 10000" and bill(acme, "2026-12") == "10000 = 10000"
  })
}
