// Runs the built server through a whole month of a firm with fifty cars and twenty spaces, kills
// it, checks the statement and closes the month. It's given the program's path in PROGRAM, and its
// address in URL.
import exec
import json { Json }
import tasks
import time
import web
import ./support/built

const cars = 50
const spaces = 20
const days = 31

data Created is Json { id: Text }
data Due is Json { due_cents: Int }
data Minutes { covered: Int, uncovered: Int, unknown: Int }
data Summary { minutes: Minutes }
data Statement is Json { summary: Summary, stays: List<json.RawJson> }

// Each car stays for eight hours a day, and comes a minute after the one before. Its readings are
// sent backward, and each exit is misread.
fn drive(api: web.Client, car: Int) {
  first_morning = time.parse("2026-12-01T08:00:00-06:00") else panic("that's a time")
  for day in reverse 0..days {
    arrival = first_morning + 24h * day + 1m * car
    built.report(api, "exit", "F1EET{car}", arrival + 8h)
    built.report(api, "entry", "FLEET{car}", arrival)
  }
}

fn main() {
  api = built.operator()
  var server = built.start()
  account = api.post_json<Created>("/accounts", `{"name":"Acme"}`).id
  sale = json.object().put("spaces", spaces).finish()
  built.put(api, "/accounts/{account}/permits/2026-12", sale)
  built.put(api, "/prices/2026-12", `{"space_cents":10000,"hour_cents":100}`)

  for car in 0..cars {
    listing = json.object().put("plate", "FLEET{car}").put("from", "2026-01-01T00:00:00Z")
    _ = api.post_json<Created>("/accounts/{account}/plates", listing.finish())
  }

  _ = tasks.map_index(cars, car => drive(api, car))
  _ = exec.stop(server, :kill, 0s)
  server = built.start()

  // Each of the last thirty cars gets a space twenty minutes before it leaves.
  uncovered = days * (cars - spaces) * (480 - spaces)
  expected = Minutes { covered: days * cars * 480 - uncovered, uncovered, unknown: 0 }
  statement = api.get_json<Statement>("/accounts/{account}/statements/2026-12")
  if statement.summary.minutes != expected { panic("got {statement.summary.minutes}") }
  if statement.stays.size != days * cars { panic("got {statement.stays.size} stays") }

  due = Due { due_cents: spaces * 10_000 + days * (cars - spaces) * ((480 - spaces) * 100 / 60) }
  closing = api.post_json<Due>("/invoices/2026-12", "\{}")
  _ = exec.stop(server, :kill, 0s)
  server = built.start()
  invoice = api.get_json<Due>("/accounts/{account}/invoices/2026-12")
  if closing != due or invoice != due { panic("got {closing} and {invoice}") }

  built.stop(server)
}
