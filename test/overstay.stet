// Has a customer of the built server open the slowest kind of reading: a misread of an overstaying
// rental whose lookalike has a long history. That takes longer than a request's CPU limit. It's
// given the program's path in PROGRAM, and its address in URL.
import json { Json }
import tasks
import time
import web
import ./support/built

const senders = 50
const trips_each = 1000

data Created is Json { id: Text }
data Issued is Json { key: Text }
data Car { account: Text, plate: Text }
data Shown is Json { outcome: Text, fits: List<Car> }

fn open_account(api: web.Client, listing: Str) -> Text {
  account = api.post_json<Created>("/accounts", `{"name":"A firm"}`).id
  _ = api.post_json<Created>("/accounts/{account}/plates", listing)
  account
}

fn main() {
  (server, api) = (built.start(), built.operator())
  acme =
    open_account(api, `{"plate":"XO","from":"2026-12-01T00:00:00Z","until":"2026-12-02T00:00:00Z"}`)
  _ = open_account(api, `{"plate":"X0","from":"2020-01-01T00:00:00Z"}`)

  rented = time.parse("2026-12-01T08:00:00Z") else panic("that's a time")
  _ = tasks.map_index(senders, sender => {
    for trip in 0..trips_each {
      arrival = rented - 1h * (1 + trip * senders + sender)
      built.report(api, "entry", "X0", arrival)
      built.report(api, "exit", "X0", arrival + 30m)
    }
  })

  built.report(api, "entry", "XO", rented)
  misread = `{"plate":"XD","kind":"exit","at":"2026-12-03T08:00:00Z"}`
  id = api.post_json<Created>("/readings", misread).id

  customer = built.client(api.post_json<Issued>("/accounts/{acme}/key", "\{}").key)
  began = Clock.monotonic()
  shown = customer.get_json<Shown>("/accounts/{acme}/readings/{id}")
  Console.print("opened in {Clock.monotonic() - began}")
  expected = Shown { outcome: "ambiguous", fits: [Car { account: acme, plate: "XO" }] }
  if shown != expected { panic("got {shown}") }

  built.stop(server)
}
