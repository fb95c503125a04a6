// Helpers for the tests that run the real server on a simulated network, disk and clock.
import json { Json }
import time
import server/scenarios { Reply, TestClient, as_user }
import ./main

// The clock starts on Monday 2027-03-01, just after 09:00 UTC.
pub fn with_server(scene: fn()) {
  settings: [Str] = [
    "OPERATOR_TOKENS=olga:olga-0123456789abcdef",
    "GATE_TOKENS=north:north-0123456789abcdef",
  ]

  scenarios.run(main.main, settings: settings, scene)
}

pub fn with_token(name: Str, token: Str) -> TestClient {
  as_user(name).with_header("authorization", "Bearer {token}")
}

pub fn operator() -> TestClient { with_token("olga", "olga-0123456789abcdef") }

pub fn gate() -> TestClient { with_token("north", "north-0123456789abcdef") }

// Issues the account a key, and returns a client who sends it.
pub fn customer(account: Str, name: Str) -> TestClient {
  with_token(name, operator().post("{account}/key", "").text_at("key"))
}

// Returns the new account's path.
pub fn open_account(name: Str) -> Text {
  id = operator().post("/accounts", json.object().put("name", name).finish()).text_at("id")
  "/accounts/{id}"
}

pub fn id_of(account: Str) -> Text { account.trim_prefix("/accounts/") }

pub fn sell_permit(account: Str, month: Str, spaces: Int) {
  sale = json.object().put("spaces", spaces).finish()
  expect operator().put("{account}/permits/{month}", sale).status() == 200
}

// The tests write a time as "2026-10-05 08:00", in UTC. It may go on to seconds and a fraction.
pub fn time_of(written: Str) -> Moment {
  seconds = if written.count(":") == 1 { ":00" } else { "" }
  time.parse("{written.replace(" ", "T")}{seconds}Z") else panic("that's a time")
}

// Writes a time that's some way from another.
pub fn shifted(written: Str, by: Duration) -> Text {
  time.format(time_of(written) + by).replace("T", " ").trim_suffix("Z")
}

pub fn set_prices(month: Str, hour_cents: Int = 250, cap: Int? = 1500) {
  var body = json.object().put("space_cents", 10_000).put("hour_cents", hour_cents)
  if cap is some(cents) { body = body.put("day_cap_cents", cents) }
  expect operator().put("/prices/{month}", body.finish()).status() == 200
}

// What `list_plate` sends, for a test that expects a refusal.
pub fn listing_body(plate: Str, from: Str, until: Str?) -> Text {
  var body = json.object().put("plate", plate).put("from", time.format(time_of(from)))
  if until is some(end) { body = body.put("until", time.format(time_of(end))) }
  body.finish()
}

// Returns the new listing's path.
pub fn list_plate(
  account: Str,
  plate: Str,
  from: Str = "2026-10-01 00:00",
  until: Str? = none,
) -> ignorable Text {
  listed = operator().post("{account}/plates", listing_body(plate, from, until))
  expect listed.status() == 201
  "{account}/plates/{listed.text_at("id")}"
}

// What `report` sends, for a test that needs another sender or may get no 2xx.
pub fn reading_body(kind: Str, plate: Str, at: Str) -> Text {
  json.object().put("plate", plate).put("kind", kind).put("at", time.format(time_of(at))).finish()
}

// Sends a reading, from the gate if it's of a kind that gates send, and expects it to be saved.
pub fn report(kind: Str, plate: Str, at: Str, may_repeat: Bool = false) -> ignorable Reply {
  sender = if kind is "entry" | "exit" { gate() } else { operator() }
  reply = sender.post("/readings", reading_body(kind, plate, at))
  expect reply.status() == 201 or (may_repeat and reply.status() == 200)
  reply
}

pub fn park(plate: Str, from: Str, until: Str) {
  report("entry", plate, from)
  report("exit", plate, until)
}

pub fn correct(id: Str, plate: Str) -> ignorable Reply {
  body = json.object().put("plate", plate).finish()
  reply = operator().put("/readings/{id}/plate", body)
  expect reply.status() == 200
  reply
}

pub fn dismiss(id: Str) {
  expect operator().delete("/readings/{id}/plate").status() == 200
}

pub fn statement(account: Str, month: Str = "2026-10") -> Reply {
  operator().get("{account}/statements/{month}")
}

// A statement's covered, uncovered and unknown minutes.
pub fn totals(account: Str, month: Str = "2026-10") -> List<Int> {
  reply = statement(account, month)
  ["covered", "uncovered", "unknown"].map(verdict => reply.int_at("summary.minutes.{verdict}"))
}

// A statement's total, which its charges, its summary and the garage's list all have to show.
pub fn total_cents(account: Str, month: Str = "2026-10") -> Int {
  shown = statement(account, month)
  expect shown.json_at("summary.total_cents") == shown.json_at("charges.total_cents")
  expect operator().get("/statements/{month}").body.contains(shown.json_at("summary"))
  shown.int_at("summary.total_cents")
}

// A statement's unpaired exits, as in "CAR1 2026-10-05 17:00:00". Both routes have to count them.
pub fn unpaired(account: Str, month: Str = "2026-10") -> List<Text> {
  reply = statement(account, month)
  count = reply.int_at("unpaired_exits.size")
  expect reply.int_at("summary.unpaired_exit_count") == count
  expect operator().get("/statements/{month}").body.contains(reply.json_at("summary"))
  List.filled_by(count, i => {
    at = reply.text_at("unpaired_exits.{i}.at")
    "{reply.text_at("unpaired_exits.{i}.plate")} {at[..10]} {at[11..19]}"
  })
}

data Span { minutes: Int, reason: Text? }
data Stay { plate: Text, spans: List<Span> }
data Statement is Json { stays: List<Stay> }

// October's minutes, as in ["AB10 covered 540", "CAR1 permit_full 180"].
pub fn minutes_by_plate(account: Str) -> List<Text> {
  var sums = Map<Text, Int>()
  for stay in json.decode<Statement>(statement(account).body).stays {
    for span in stay.spans {
      sums.get_or_insert("{stay.plate} {span.reason else "covered"}", 0) += span.minutes
    }
  }

  sums.map((name, sum) => "{name} {sum}").sorted()
}

// A statement's days, as in "10-05 CAR2 91 379", which ends with the minutes and the cents.
pub fn charged_days(account: Str, month: Str = "2026-10") -> List<Text> {
  shown = statement(account, month)
  List.filled_by(shown.int_at("charges.days.size"), i => {
    day = "charges.days.{i}"
    (date, plate) = (shown.text_at("{day}.date"), shown.text_at("{day}.plate"))
    "{date[5..]} {plate} {shown.int_at("{day}.minutes")} {shown.int_at("{day}.cents")}"
  })
}

pub fn post_closing(month: Str) -> Reply { operator().post("/invoices/{month}", "") }

// Closes the month, and returns how many invoices it has and what's due.
pub fn close_month(month: Str) -> ignorable (Int, Int) {
  closed = post_closing(month)
  expect closed.status() == 201
  (closed.int_at("invoice_count"), closed.int_at("due_cents"))
}
