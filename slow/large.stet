// Grows one account until its statement takes longer than a request's CPU limit, and has several
// people ask for it on the way. It's given the program's path in PROGRAM, and its address in URL.
import json { Json }
import tasks
import time
import web
import /test/support/built

const busy_cars = 50
const trips = 600
const cars_per_round = 100
const readers = 8  // One caller may have four long reads at once, so these are two callers.
const tries = 4

// The sizes at risk are those that take just under this long to work out, before they're encoded.
const cpu_limit = 250ms

data Created is Json { id: Text }
data Issued is Json { key: Text }

fn add_car(api: web.Client, account: Str, plate: Str, entries: Int) {
  listing = json.object().put("plate", plate).put("from", "2026-01-01T00:00:00Z")
  _ = api.post_json<Created>("/accounts/{account}/plates", listing.finish())
  first = time.parse("2026-12-02T00:00:00Z") else panic("that's a time")
  for i in 0..entries { built.report(api, "entry", plate, first + 1h * i) }
}

fn time_to_work_out(api: web.Client) -> Duration {
  began = Clock.monotonic()
  _ = api.get("/statements/2026-12")
  Clock.monotonic() - began
}

fn main() {
  (server, api) = (built.start(), built.operator())
  account = api.post_json<Created>("/accounts", `{"name":"Acme"}`).id
  callers = [
    built.operator(),
    built.client(api.post_json<Issued>("/accounts/{account}/key", "\{}").key),
  ]

  // Many stays make the reply long, and each car that never leaves makes it slower to work out.
  _ = tasks.map_index(busy_cars, car => add_car(api, account, "BUSY{car}", trips))
  for round in 0..100 {
    _ = tasks.map_index(cars_per_round, car => add_car(api, account, "R{round}X{car}", 1))
    work = min(time_to_work_out(api), time_to_work_out(api))
    if work < cpu_limit * 2 / 3 { continue }
    _ = tasks.map_index(readers, i => {
      for _ in 0..tries {
        _ = callers[i % 2].get("/accounts/{account}/statements/2026-12")
      }
    })

    if work > cpu_limit { break }
  }

  built.stop(server)
}
