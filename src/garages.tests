// The accounts, permits and plates that tests of the running server start from.
import ./scenes { list_plate, open_account, park, report, sell_permit, set_prices }

// Opens an account with two cars, MUM1 and DAD2, and one space in the current month, March 2027.
pub fn family() -> Text {
  account = open_account("The Parks")
  sell_permit(account, "2027-03", 1)
  list_plate(account, "MUM1")
  list_plate(account, "DAD2")
  account
}

// Returns the paths of Acme, which has two cars and one space, and Bolt, which has a van and no
// permit. Acme's second car is uncovered for 91 minutes on 5 October.
pub fn acme_and_bolt(has_first_exit: Bool = true) -> (Text, Text) {
  (acme, bolt) = (open_account("Acme"), open_account("Bolt"))
  for month in ["2026-10", "2026-11", "2026-12"] {
    set_prices(month)
    sell_permit(acme, month, 1)
  }

  for plate in ["CAR1", "CAR2"] { list_plate(acme, plate) }
  list_plate(bolt, "VAN7")
  report("entry", "CAR1", "2026-10-05 08:00")
  if has_first_exit { report("exit", "CAR1", "2026-10-05 17:00") }
  park("CAR2", "2026-10-05 09:00", "2026-10-05 10:31")
  (acme, bolt)
}

// Returns the path of Acme, which has one space in these months. They have prices with no cap. Of
// its three cars, the first two look alike.
pub fn acme_with_lookalikes(months: [Str] = ["2026-10"]) -> Text {
  acme = open_account("Acme")
  for month in months {
    set_prices(month, cap: none)
    sell_permit(acme, month, 1)
  }

  for plate in ["AB10", "AB1O", "CAR1"] { list_plate(acme, plate) }
  acme
}

// Opens an account with one space in October and November, and plates from October 1.
pub fn firm(name: Str, plates: [Str]) -> Text {
  account = open_account(name)
  for month in ["2026-10", "2026-11"] { sell_permit(account, month, 1) }
  for plate in plates { list_plate(account, plate) }
  account
}
