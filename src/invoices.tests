import tasks
import time
import server/scenarios { Reply, checkpoint, move_clock, power_loss, start }
import ./autumn { acme_and_bolt, park, report, set_prices, statement, time_of }
import ./scenes { customer, gate, open_account, operator, sell_permit, with_server }

with scenarios

fn post_closing(month: Str) -> Reply { operator().post("/invoices/{month}", "") }

// Closes the month, and returns how many invoices it has and what's due.
fn close_month(month: Str) -> (Int, Int) {
  closed = post_closing(month)
  expect closed.status() == 201
  (closed.int_at("invoice_count"), closed.int_at("due_cents"))
}

fn refusal(month: Str) -> Text {
  refused = post_closing(month)
  expect refused.status() == 409
  refused.text_at("error")
}

fn invoice_of(account: Str, month: Str) -> Reply { operator().get("{account}/invoices/{month}") }

fn set_clock(to: Str) {
  move_clock((time.parse(to) else panic("that's a time")) - Moment.from_ms(checkpoint().at))
}

test "two operators close a month at once, and its invoice outlasts a move to another zone" {
  with_server(() => {
    (acme, bolt) = acme_and_bolt()
    start(["OPERATOR_TOKENS=olga:olga-0123456789abcdef,otto:otto-0123456789abcdef"])
    operators = [operator(), scenes.with_token("otto", "otto-0123456789abcdef")]
    replies = simulate(only: [], () => tasks.map(operators, it => it.post("/invoices/2026-10", "")))
    expect replies.map(reply => reply.status()).sorted() == [200, 201]
    closed_at = replies[0].json_at("closed_at")
    closing =
      `{"month":"2026-10","closed_at":` + closed_at + `,"invoice_count":1,"due_cents":10379}`
    expect replies.all(reply => reply.body == closing)

    expected = `{"account":"`
      + acme.trim_prefix("/accounts/")
      + `","name":"Acme","month":"2026-10",`
      + `"closed_at":`
      + closed_at
      + `,"charges":`
      + statement(acme).json_at("charges")
      + `,"due_cents":10379}`
    expect invoice_of(acme, "2026-10").body == expected
    expect invoice_of(bolt, "2026-10").status() == 404

    power_loss()
    start(["TIME_ZONE=Pacific/Honolulu"])
    expect invoice_of(acme, "2026-10").body == expected
    expect post_closing("2026-10").body == closing
  })
}

test "a month closes 72 hours after its end, in order, and if it has prices" {
  with_server(() => {
    _ = acme_and_bolt()
    set_clock("2026-11-03T23:59:59Z")
    expect refusal("2026-10") == "too_early"
    expect refusal("2026-09") == "no_prices"
    expect refusal("2027-01") == "too_early" and refusal("9999-12") == "too_early"
    expect operator().get("/invoices/2026-10").status() == 404

    set_clock(time_of("11-04 00:00"))
    expect close_month("2026-10") == (1, 10_379)
    expect refusal("2026-09") == "out_of_order" and refusal("2026-12") == "too_early"

    set_clock("2027-01-04T00:00:00Z")
    expect refusal("2026-12") == "out_of_order"

    // A closed month stays closed if the clock is set back.
    set_clock(time_of("11-01 00:00"))
    expect post_closing("2026-10").status() == 200
  })
}

test "the 72 hours begin at the month's local end" {
  with_server(() => {
    _ = acme_and_bolt()
    start(["TIME_ZONE=America/New_York"])
    set_clock("2026-11-04T03:59:59Z")
    expect refusal("2026-10") == "too_early"
    set_clock(time_of("11-04 04:00"))
    expect close_month("2026-10") == (1, 10_379)
  })
}

test "a permit or an uncovered minute gets an invoice even if it's free, and lists are paged" {
  with_server(() => {
    (acme, bolt) = acme_and_bolt()
    (_, cove) = (open_account("Idle"), open_account("Cove"))
    park("VAN7", "10-05 22:00", "10-05 22:01")
    sell_permit(cove, "2026-10", 1)
    _ = operator().put("/prices/2026-10", `{"space_cents":0,"hour_cents":0}`)
    set_prices("2026-09")
    expect close_month("2026-09") == (0, 0)
    expect operator().get("/invoices/2026-09").body == `{"items":[],"next":null}`
    expect close_month("2026-10") == (3, 0) and close_month("2026-11") == (1, 10_000)

    expect pages("/invoices/2026-10")
      == [acme, bolt, cove].map(it => invoice_of(it, "2026-10").body)
    expect pages("{acme}/invoices") == ["2026-10", "2026-11"].map(it => invoice_of(acme, it).body)
    expect operator().get("/accounts/nobody/invoices").status() == 404
  })
}

// Reads a list one item at a time.
fn pages(path: Str) -> List<Text> {
  var items = List<Text>(), cursor = ""
  loop {
    page = operator().get("{path}?limit=1&cursor={cursor}")
    items.push(page.json_at("items.0"))
    if page.json_at("next") == "null" { return items }
    cursor = page.text_at("next")
  }
}

test "a customer reads their own invoices, and the rest is for operators" {
  with_server(() => {
    (acme, bolt) = acme_and_bolt()
    _ = close_month("2026-10")
    (acmes, bolts) = (customer(acme, "acme"), customer(bolt, "bolt"))
    for page in ["{acme}/invoices", "{acme}/invoices/2026-10"] {
      expect acmes.get(page).contains(`"due_cents":10379`)
      expect bolts.get(page).status() == 404 and gate().get(page).status() == 404
    }

    for caller in [acmes, gate()] {
      expect caller.get("/invoices/2026-10").status() == 403
      expect caller.post("/invoices/2026-10", "").status() == 403
    }
  })
}
