// Closes thirteen months of a garage with 1,000 cars that park every day, and keeps the gates busy
// during the last closing. It's given the program's path in PROGRAM, and its address in URL.
import json { Json }
import tasks
import time { YearMonth }
import web
import /test/support/built

// The firm's cars make the largest invoice. Each family has two lookalikes, whose readings are the
// slowest to replay. Nobody has a permit, so every car has a charge for every day.
const firm_cars = 500
const families = 250
const cars = firm_cars + 2 * families

const gates = 8
const longest_wait = 1s

data Created is Json { id: Text }
data Closing is Json { invoice_count: Int, due_cents: Int }
data Page is Json { items: List<json.RawJson> }

fn open_account(api: web.Client, plates: [Text]) {
  account = api.post_json<Created>("/accounts", `{"name":"Acme"}`).id
  for plate in plates {
    listing = json.object().put("plate", plate).put("from", "2025-01-01T00:00:00Z")
    _ = api.post_json<Created>("/accounts/{account}/plates", listing.finish())
  }
}

fn drive(api: web.Client, plate: Str, months: [YearMonth]) {
  for month in months {
    for date in month.first_day().through(month.last_day()) {
      built.report(api, "entry", plate, date.start_of_day() + 14h)
      built.report(api, "exit", plate, date.start_of_day() + 22h)
    }
  }
}

fn set_cap(api: web.Client, month: YearMonth, cap: Int) {
  prices = json.object().put("space_cents", 0).put("hour_cents", 250).put("day_cap_cents", cap)
  built.put(api, "/prices/{month}", prices.finish())
}

fn close(api: web.Client, month: YearMonth, due_cents: Int) {
  began = Clock.monotonic()
  reply = api.request("/invoices/{month}", web.Request { method: "POST", timeout: 10m })
  closing = json.decode<Closing>(reply.body)
  if closing != (Closing { invoice_count: 1 + families, due_cents }) { panic("got {closing}") }
  Console.print("closed {month} in {Clock.monotonic() - began}")
}

// Sends readings without a pause until the month is closed.
fn keep_reporting(gate: Int, month: YearMonth) {
  (api, began) = (built.operator(), Clock.monotonic())
  var sent = 0, longest = 0s
  while sent % 100 != 0 or not is_closed(api, month) {
    asked = Clock.monotonic()
    built.report(api, "entry", "GATE{gate}X{sent}", Clock.now())
    longest = max(longest, Clock.monotonic() - asked)
    sent += 1
  }

  Console.print(
    "gate {gate} sent {sent} in {Clock.monotonic() - began}, and waited {longest} at most"
  )
  if longest > longest_wait { panic("a gate was held up") }
}

fn is_closed(api: web.Client, month: YearMonth) -> Bool {
  api.send("/invoices/{month}?limit=1", web.Request {}).status() == 200
}

fn main() {
  (server, api) = (built.start(), built.operator())
  (first, last) = (YearMonth { year: 2025, month: 12 }, YearMonth { year: 2026, month: 12 })
  months = first.through(last)
  fleets: List<List<Text>> = [List.filled_by(firm_cars, car => "CAR{car}")]
    + List.filled_by<List<Text>>(families, family => ["FO{family}", "F0{family}"])
  for plates in fleets { open_account(api, plates) }
  for plates in fleets.flat_map(it => it).chunks(50) {
    _ = tasks.map(plates, plate => drive(api, plate, months))
  }

  for month in months { set_cap(api, month, 1500) }
  for month in months[..12] { close(api, month, cars * month.last_day().day * 1500) }

  // The last closing also refunds a third of the first month.
  set_cap(api, first, 1000)
  _ = tasks.all(
    () => close(api, last, cars * 31 * (1500 - 500)),
    () => tasks.map_index(gates, gate => keep_reporting(gate, last)),
  )

  if api.get_json<Page>("/invoices/{last}?limit=200").items.is_empty() { panic("got no invoices") }
  built.stop(server)
}
