// The garage in the autumn of 2026, from which the tests of charges and invoices start.
import json
import server/scenarios { Reply }
import ./scenes { list_plate, open_account, operator, park, report, sell_permit }

pub fn set_prices(month: Str, hour_cents: Int = 250, cap: Int? = 1500) {
  var body = json.object().put("space_cents", 10_000).put("hour_cents", hour_cents)
  if cap is some(cents) { body = body.put("day_cap_cents", cents) }
  expect operator().put("/prices/{month}", body.finish()).status() == 200
}

// Returns the paths of Acme, which has two cars and one space, and Bolt, which has a van and no
// permit. Acme's second car is uncovered for 91 minutes on 5 October.
pub fn acme_and_bolt(has_first_exit: Bool = true) -> (Text, Text) {
  (acme, bolt) = (open_account("Acme"), open_account("Bolt"))
  for month in ["2026-10", "2026-11", "2026-12"] {
    set_prices(month)
    sell_permit(acme, month, 1)
  }

  for plate in ["CAR1", "CAR2"] { list_plate(acme, plate) }
  list_plate(bolt, "VAN7")
  report("entry", "CAR1", "2026-10-05 08:00")
  if has_first_exit { report("exit", "CAR1", "2026-10-05 17:00") }
  park("CAR2", "2026-10-05 09:00", "2026-10-05 10:31")
  (acme, bolt)
}

pub fn statement(account: Str, month: Str = "2026-10") -> Reply {
  operator().get("{account}/statements/{month}")
}

// A statement's total, which its charges, its summary and the garage's list all have to show.
pub fn total(account: Str, month: Str = "2026-10") -> Int {
  shown = statement(account, month)
  expect shown.json_at("summary.total_cents") == shown.json_at("charges.total_cents")
  expect operator().get("/statements/{month}").body.contains(shown.json_at("summary"))
  shown.int_at("summary.total_cents")
}

// Returns the path of Acme, which has one space in these months. They have prices with no cap. Of
// its three cars, the first two look alike.
pub fn acme_with_lookalikes(months: [Str] = ["2026-10"]) -> Text {
  acme = open_account("Acme")
  for month in months {
    set_prices(month, cap: none)
    sell_permit(acme, month, 1)
  }

  for plate in ["AB10", "AB1O", "CAR1"] { list_plate(acme, plate) }
  acme
}
