// Checks that invoices add up, whatever happens between closings or during one.
import json { Json }
import tasks
import time { Date }
import tzdata
import server/scenarios { start }
import ./garages { acme_and_bolt }
import ./scenes {
  operator, park, post_closing, report, shifted, statement, total_cents, with_server,
}

with scenarios

data Bill is Json { due_cents: Int }
data Bills is Json { items: List<Bill> }

fn sum_of_invoices(account: Str) -> Int {
  json.decode<Bills>(operator().get("{account}/invoices").body).items.sum(bill => bill.due_cents)
}

test "whatever fails, a month closes for everyone or for nobody, and only once" {
  with_server(() => {
    (acme, bolt) = acme_and_bolt()
    park("VAN7", "2026-10-05 22:00", "2026-10-06 09:00")
    reply = simulate(() => post_closing("2026-10"))
    is_closed = operator().get("/invoices/2026-10").status() == 200
    if reply.end is :status(201) { expect is_closed }
    sums = (sum_of_invoices(acme), sum_of_invoices(bolt))
    expect sums == if is_closed { (10_379, 2000) } else { (0, 0) }

    again = post_closing("2026-10")
    if reply.end is :status(201) { expect again.status() == 200 and again.body == reply.body }
    expect again.int_at("due_cents") == 12_379
    expect (sum_of_invoices(acme), sum_of_invoices(bolt)) == (10_379, 2000)
  })
}

test "a reading that arrives while two months close is billed once" {
  with_server(() => {
    (acme, _) = acme_and_bolt()
    (october, november, _) = simulate(
      only: [],
      () => tasks.all(
        () => post_closing("2026-10").status(),
        () => post_closing("2026-11").status(),
        () => report("exit", "CAR1", "2026-10-05 09:30"),
      ),
    )

    // If November came first, it was refused, and has to be asked for again.
    again = post_closing("2026-11").status()
    expect (october, november, again) is (201, 201, 200) | (201, 409, 201)
    expect post_closing("2026-12").status() == 201
    expect sum_of_invoices(acme) == 30_125
  })
}

type Car = car1 | car2 | van7
type Offset = Int where 0 <= it <= 3000
type Few = Int where 0 <= it <= 2
type Rate = Int where 0 <= it <= 999

const zones: List<Text> = ["UTC", "America/New_York", "Asia/Kathmandu"]

// Times are in minutes from the day before October or November ends, and months count from October.
type Step =
  | trip(car: Car, is_november: Bool, from: Offset, minutes: Offset)
  | lone_reading(car: Car, is_november: Bool, at: Offset, is_entry: Bool)
  | permit(is_acme: Bool, month: Few, spaces: Few, own_price: Rate?)
  | prices(month: Few, space: Rate, hour: Rate, cap: Rate?)
  | zone(Few)

data Tariff { space: Int = 10_000, hour: Int = 250, cap: Int? = 1500 }

// What the test has told the server. Permits have their spaces and their own price.
data Told {
  acme: Text,
  bolt: Text,
  permits: Map<(Text, Int), (Int, Int?)>,
  tariffs: List<Tariff> = List.filled(3, Tariff {}),
  zone: Text = "UTC",
}

fn month_name(month: Int) -> Text { "2026-{10 + month}" }

fn near_month_end(is_november: Bool, offset: Int) -> Text {
  shifted(if is_november { "2026-11-30 00:00" } else { "2026-10-31 00:00" }, 1m * offset)
}

fn Told.take_step(edit self, step: Step) {
  match step {
    :trip(car, is_november, from, minutes) => {
      report("entry", car.name, near_month_end(is_november, from), may_repeat: true)
      report("exit", car.name, near_month_end(is_november, from + minutes), may_repeat: true)
    }
    :lone_reading(car, is_november, at, is_entry) => {
      kind = if is_entry { "entry" } else { "exit" }
      report(kind, car.name, near_month_end(is_november, at), may_repeat: true)
    }
    :permit(is_acme, month, spaces, own_price) => {
      account = if is_acme { @acme } else { @bolt }
      path = "{account}/permits/{month_name(month)}"
      sale = json.object().put("spaces", spaces).put("space_cents", own_price).finish()
      _ = if spaces == 0 { operator().delete(path) } else { operator().put(path, sale) }
      @permits[(account, month)] = (spaces, own_price)
    }
    :prices(month, space, hour, cap) => {
      body =
        json.object().put("space_cents", space).put("hour_cents", hour).put("day_cap_cents", cap)
      _ = operator().put("/prices/{month_name(month)}", body.finish())
      @tariffs[month] = Tariff { space, hour, cap }
    }
    :zone(choice) => {
      @zone = zones[choice]
      start(["TIME_ZONE={@zone}"])
    }
  }
}

data ShownSpan { from: Moment, minutes: Int, status: Text }
data ShownStay { plate: Text, spans: List<ShownSpan> }
data Shown is Json { stays: List<ShownStay> }

// A plain model of a month's total, which dates the statement's uncovered minutes one by one.
fn Told.cost(self, account: Str, month: Int) -> Int {
  local = tzdata.load(@zone) else panic("that's a zone")
  var minutes = Map<(Date, Text), Int>()
  for stay in json.decode<Shown>(statement(account, month_name(month)).body).stays {
    for span in stay.spans.filter(span => span.status == "uncovered") {
      for minute in 0..span.minutes {
        minutes.increment((local.to_local(span.from + 1m * minute).date, stay.plate))
      }
    }
  }

  tariff = @tariffs[month]
  (spaces, own_price) = @permits.get((account, month)) else (0, none)
  spaces * (own_price else tariff.space) + minutes.values().sum(count => {
    cents = count * tariff.hour / 60
    if tariff.cap is some(cap) and cents > cap { cap } else { cents }
  })
}

test "after each closing, an account's invoices add up to what a plain model says it owes" (
  before_october: List<Step>,
  before_november: List<Step>,
  before_december: List<Step>,
) {
  set_time_limit(5m)
  with_server(() => {
    (acme, bolt) = acme_and_bolt()
    var told = Told { acme, bolt, permits: Map() }, issued = Map<Text, Text>()
    for month in 0..3 { told.permits[(acme, month)] = (1, none) }
    for month, steps in [before_october, before_november, before_december] {
      for step in steps.first_items(8) { told.take_step(step) }
      closing = post_closing(month_name(month))
      listed = operator().get("/invoices/{month_name(month)}").body
      bills = json.decode<Bills>(listed).items
      expect closing.int_at("invoice_count") == bills.size
      expect closing.int_at("due_cents") == bills.sum(bill => bill.due_cents)
      issued[month_name(month)] = listed

      for account in [acme, bolt] {
        costs = List.filled_by(month + 1, closed => told.cost(account, closed))
        expect total_cents(account, month_name(month)) == costs[month]
        expect sum_of_invoices(account) == costs.sum()
      }
    }

    for month, listed in issued { expect operator().get("/invoices/{month}").body == listed }
  })
}
