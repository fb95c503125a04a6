import ./samples { own }

fn minute(n: Int) -> Moment { Moment.from_seconds(n * 60) }

fn rental(account: Str, text: Str, from: Int, until: Int) -> Listing {
  Listing { account, plate: text, from: minute(from), until: minute(until) }
}

test "lookalike characters match, and other mistakes don't" {
  car = own("acme", "ABO123")
  expect match_reading(each("A80123", "ABD1Z3", "ABQI23"), minute(5), [car]) == :approximate([car])
  expect match_reading(each("ABO124", "ABO12", "ABO1234", "AB?123", ""), minute(5), [car])
    == :unmatched
}

test "of two accounts' lookalikes, only an exact reading picks one" {
  cars = [own("acme", "ABO123"), own("bolt", "AB0123")]
  expect match_reading("AB0123", minute(5), cars) == :exact(cars[1])

  unclear = match_reading("ABD123", minute(5), cars)
  expect unclear is :ambiguous(_) and unclear.account() is none and unclear.plates().is_empty()
}

test "a reading that fits two cars of one account is that account's" {
  found = match_reading("ABD123", minute(5), [own("acme", "ABO123"), own("acme", "AB0123")])
  expect found.account() == some("acme") and found.plates() == ["ABO123", "AB0123"]
}

test "a rental's plate belongs to whoever lists it at the time" {
  rentals = [rental("bolt", "RENT1", 20, 30), rental("acme", "RENT1", 10, 20)]
  text = each("RENT1", "RENTI")
  expect match_reading(text, minute(9), rentals) == :unmatched
  expect match_reading(text, minute(10), rentals).account() == some("acme")
  expect match_reading(text, minute(20), rentals).account() == some("bolt")
  expect match_reading(text, minute(30), rentals) == :expired("RENT1")
}

test "a plate that has ended isn't charged to its lookalike, and doesn't hide it" {
  cars = [rental("acme", "ABO123", 0, 5), own("bolt", "AB0123")]
  expect match_reading("ABO123", minute(5), cars) == :expired("ABO123")
  expect match_reading("ABD123", minute(5), cars) == :approximate([cars[1]])
}

test "a reading that fits two ended plates is evidence about neither" {
  cars = [rental("acme", "ABO123", 0, 5), rental("bolt", "AB0123", 0, 5)]
  expect match_reading("ABD123", minute(5), cars) == :unmatched
}
