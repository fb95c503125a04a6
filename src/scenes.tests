// Helpers for the tests that run the real server on a simulated network, disk and clock.
import json
import time
import server/scenarios { Reply, TestClient, as_user }
import ./main

// The clock starts on Monday 2027-03-01, just after 09:00 UTC.
pub fn with_server(scene: fn()) {
  settings: [Str] = [
    "OPERATOR_TOKENS=olga:olga-0123456789abcdef",
    "GATE_TOKENS=north:north-0123456789abcdef",
  ]

  scenarios.run(main.main, settings: settings, scene)
}

pub fn with_token(name: Str, token: Str) -> TestClient {
  as_user(name).with_header("authorization", "Bearer {token}")
}

pub fn operator() -> TestClient { with_token("olga", "olga-0123456789abcdef") }

pub fn gate() -> TestClient { with_token("north", "north-0123456789abcdef") }

// Returns the new account's path.
pub fn open_account(name: Str) -> Text {
  id = operator().post("/accounts", json.object().put("name", name).finish()).text_at("id")
  "/accounts/{id}"
}

pub fn sell_permit(account: Str, month: Str, spaces: Int) {
  sale = json.object().put("spaces", spaces).finish()
  expect operator().put("{account}/permits/{month}", sale).status() == 200
}

// The tests write a time as "2026-10-05 08:00", in UTC. It may go on to seconds and a fraction.
pub fn time_of(written: Str) -> Moment {
  seconds = if written.count(":") == 1 { ":00" } else { "" }
  time.parse("{written.replace(" ", "T")}{seconds}Z") else panic("that's a time")
}

// Writes a time that's some way from another.
pub fn shifted(written: Str, by: Duration) -> Text {
  time.format(time_of(written) + by).replace("T", " ").trim_suffix("Z")
}

// What `list_plate` sends, for a test that expects a refusal.
pub fn listing_body(plate: Str, from: Str, until: Str?) -> Text {
  var body = json.object().put("plate", plate).put("from", time.format(time_of(from)))
  if until is some(end) { body = body.put("until", time.format(time_of(end))) }
  body.finish()
}

// Returns the new listing's path.
pub fn list_plate(
  account: Str,
  plate: Str,
  from: Str = "2026-10-01 00:00",
  until: Str? = none,
) -> ignorable Text {
  listed = operator().post("{account}/plates", listing_body(plate, from, until))
  expect listed.status() == 201
  "{account}/plates/{listed.text_at("id")}"
}

// What `report` sends, for a test that needs another sender or may get no 2xx.
pub fn reading_body(kind: Str, plate: Str, at: Str) -> Text {
  json.object().put("plate", plate).put("kind", kind).put("at", time.format(time_of(at))).finish()
}

// Sends a reading, from the gate if it's of a kind that gates send, and expects it to be saved.
pub fn report(kind: Str, plate: Str, at: Str, may_repeat: Bool = false) -> ignorable Reply {
  sender = if kind is "entry" | "exit" { gate() } else { operator() }
  reply = sender.post("/readings", reading_body(kind, plate, at))
  expect reply.status() == 201 or (may_repeat and reply.status() == 200)
  reply
}

pub fn park(plate: Str, from: Str, until: Str) {
  report("entry", plate, from)
  report("exit", plate, until)
}

// Opens an account with two cars, MUM1 and DAD2, and one space in March.
pub fn family() -> Text {
  account = open_account("The Parks")
  sell_permit(account, "2027-03", 1)
  list_plate(account, "MUM1")
  list_plate(account, "DAD2")
  account
}

// Issues the account a key, and returns a client who sends it.
pub fn customer(account: Str, name: Str) -> TestClient {
  with_token(name, operator().post("{account}/key", "").text_at("key"))
}
