// Plays out what really happened in a small garage, with lookalikes, rentals, misreads and missed
// exits, and compares each account's minutes with that. It shares no rule with the code.
//
// Every entry is read, if only as a lookalike. README.md says what happens if one isn't.
import random
import ./coverage { Status }
import ./ledger { Period }
import ./listing { Listing }
import ./reading { Correction, Kind, Reading }
import ./samples { pick }
import ./state { State }
import ./history
import ./plate

// All but YO look alike. A camera may read either letter after the first as a D.
table Car | plate: Str | misread: Str {
  xo      | "XO"       | "XD"
  x0      | "X0"       | "XD"
  xq      | "XQ"       | "XD"
  yo      | "YO"       | "YD"
}

type Owner = acme | bolt | nobody
type Pause = Int where 1 <= it <= 150
type Few = Int where 0 <= it <= 2

// A plate is `first`'s for some ten-second steps. After a gap it's `second`'s for good.
data Lease { first: Owner, length: Pause, gap: Few, second: Owner }

// A car passes the gate, or someone looks for it, or a gate reports it though it hasn't moved.
type Action = drive | drive_unread | check | false_report

// `as_other_car` is a misread that spells another car's plate.
type Spelling = exact | misread | as_other_car
data Move { car: Car, pause: Pause, action: Action, spelling: Spelling }

data World { leases: [Lease; 4], moves: List<Move>, spaces: Few, split: Pause }

// Times are in seconds. `billed` is the account whose stay it is, from `since`, and `is_clear`
// is false once a misread may have given that stay to another car, or ended it.
data Trip {
  plate: Text,
  from: Int,
  until: Int = for_good,
  billed: Text?,
  since: Int,
  is_clear: Bool,
  is_exit_read: Bool = false,
}

data Rental { account: Text, plate: Text, from: Int, until: Int }

// `later` has the corrections that an operator gets round to, and `unread` the exits that come
// late.
data Garage {
  state: State = State {},
  rentals: List<Rental> = [],
  trips: List<Trip> = [],
  later: List<(Text, Reading)> = [],
  unread: List<Reading> = [],
  now: Moment = Moment.from_seconds(minutes * 60),
}

const max_moves = 24
const minutes = 62
const for_good = 100_000

fn Garage.list(edit self, owner: Owner, car: Car, from: Int, until: Int) {
  if owner is :nobody { return }
  rental = Rental { account: owner.name, plate: car.plate, from, until }
  @state.listings.put("{@rentals.size}", Listing {
    account: rental.account,
    plate: rental.plate,
    from: Moment.from_seconds(from),
    until: if until == for_good { none } else { some(Moment.from_seconds(until)) },
  })

  @rentals.push(rental)
}

fn Garage.owner(self, plate: Str, second: Int) -> Text? {
  @rentals.first_where(it => it.plate == plate and it.from <= second < it.until)?.account
}

fn corrected(reading: Reading, plate: Text?) -> Reading {
  Reading { ..reading, correction: Correction { plate, by: "operator:olga", at: reading.at } }
}

fn Garage.report(edit self, car: Car, kind: Kind, spelling: Spelling, second: Int) {
  text = match spelling {
    :exact => car.plate
    :misread => car.misread
    :as_other_car => Car.all[(Int(car) + 1) % 4].plate
  }

  sent = Reading { text, kind, at: Moment.from_seconds(second), source: "gate:north" }
  id = "{second} {car.plate}"

  // The service has to believe another car's plate, or a stranger's lookalike. So an operator
  // corrects those at once. A rental that overstays is no stranger, if it was known to be inside.
  is_known = @owner(car.plate, second) is not none
    or (spelling is :exact and @was_listed(car, second))
    or (kind is not :absent and @billed_trip(car) is some(trip) and trip.is_clear)
  is_misleading = spelling is :as_other_car or not is_known
  @state.readings.insert(id, if is_misleading { corrected(sent, car.plate) } else { sent })

  has_lookalike = Car.all.any(other => {
    other != car
      and other.misread == text
      and if @owner(car.plate, second) is none {
        @was_listed(other, second)
      } else {
        @owner(other.plate, second) is not none or @billed_trip(other)?.is_exit_read == false
      }
  })

  if has_lookalike { @later.push((id, corrected(sent, car.plate))) }
  for other in Car.all {
    if other == car or other.misread != text or @owner(other.plate, second) is none { continue }
    if @inside(other) is some(i) { @trips[i].is_clear = false }
  }
}

fn Garage.was_listed(self, car: Car, second: Int) -> Bool {
  @rentals.any(it => it.plate == car.plate and it.from <= second)
}

// The car's latest trip, unless that's an ordinary visitor's.
fn Garage.billed_trip(self, car: Car) -> Trip? {
  trip = try @trips.last_where(it => it.plate == car.plate)
  if trip.billed is none { none } else { some(trip) }
}

fn Garage.inside(self, car: Car) -> Int? {
  @trips.find_where(trip => trip.plate == car.plate and trip.until == for_good)
}

fn Garage.play(edit self, move: Move, second: Int) {
  (car, spelling, owner) = (move.car, move.spelling, @owner(move.car.plate, second))
  (at, is_clear) = (Moment.from_seconds(second), spelling is not :misread)
  match (move.action, @inside(car)) {
    (:drive | :drive_unread, none) => {
      @trips.push(Trip { plate: car.plate, from: second, billed: owner, since: second, is_clear })
      @report(car, :entry, spelling, second)
    }
    (:drive, some(i)) => {
      @trips[i] = Trip { ..@trips[i], until: second, is_exit_read: true }
      @report(car, :exit, spelling, second)
    }
    (:drive_unread, some(i)) => {
      @trips[i].until = second
      exit = Reading { text: car.plate, kind: :exit, at, source: "operator:olga" }
      @unread.push(corrected(exit, car.plate))
    }
    (:check, none) => @report(car, :absent, spelling, second)
    (:check, some(i)) => {
      if @trips[i].billed is none {
        @trips[i] = Trip { ..@trips[i], billed: owner, since: second, is_clear }
      }

      @report(car, :seen, spelling, second)
    }
    (:false_report, place) => {
      kind: Kind = if place is none { :entry } else { :exit }
      sent = Reading { text: car.plate, kind, at, source: "gate:north" }
      @state.readings.insert("{second}", corrected(sent, none))
    }
  }
}

fn Garage.new(world: World) -> Garage {
  var garage = Garage {}, second = 0
  for i, lease in world.leases {
    garage.list(lease.first, Car.all[i], 0, lease.length * 10)
    garage.list(lease.second, Car.all[i], lease.length * 10 + lease.gap * 200, for_good)
  }

  for move in world.moves.first_items(max_moves) {
    second += move.pause
    garage.play(move, second)
  }

  garage
}

// The cars that are still inside leave, and time passes until none is presumed to be.
fn Garage.empty_out(edit self, world: World) {
  var second = world.moves.first_items(max_moves).sum(move => move.pause)
  for car in Car.all {
    if @inside(car) is none { continue }
    second += 20
    @play(Move { car, pause: 20, action: :drive, spelling: :exact }, second)
  }

  @now += 100h
}

// What the service says, by account, plate and minute. Two periods stand for two months.
fn Garage.verdicts(self, world: World) -> Map<(Text, Text, Int), Status> {
  var found = Map<(Text, Text, Int), Status>(), used = Set<(Text, Int)>()
  (account_names, split) = (["acme", "bolt"], world.split % minutes)
  for account in account_names {
    for (from, until) in [(0, split), (split, minutes)] {
      period = Period.between(Moment.from_seconds(from * 60), Moment.from_seconds(until * 60))
      stays = history.find(@state, account, period.from, period.until()).stays
      for line in ledger.lines(stays, @state.listings_of(account), world.spaces, period, @now) {
        for span in line.spans {
          for minute in from + span.from..from + span.until {
            expect used.add((line.stay.plate, minute))  // not even on the other account
            found[(account, line.stay.plate, minute)] = span.status
          }
        }
      }
    }
  }

  found
}

fn Garage.is_listed(self, account: Str, plate: Str, minute: Int) -> Bool {
  @rentals.any(it => {
    it.account == account and it.plate == plate and it.from / 60 <= minute < it.until / 60
  })
}

// What someone who had watched the garage all the time would say.
fn Garage.truth(self, spaces: Int) -> Map<(Text, Text, Int), Status> {
  var found = Map<(Text, Text, Int), Status>(), taken = Map<(Text, Int), Int>()
  for trip in @trips.sorted_by(it => it.since) {
    account = trip.billed else continue
    for minute in trip.since / 60..trip.until / 60 {
      var status = Status.plate_expired
      if @is_listed(account, trip.plate, minute) {
        edit ahead = taken.get_or_insert((account, minute), 0)
        status = if spaces == 0 {
          :no_permit
        } else if ahead < spaces {
          :has_space
        } else {
          :permit_full
        }

        ahead += 1
      }

      found[(account, trip.plate, minute)] = status
    }
  }

  found
}

// Which car is which may be unclear, but an account never pays for more cars than it really had
// without a space.
fn Garage.expect_no_overcharge(self, world: World, account: Str) {
  verdicts = @verdicts(world)
  for minute in 0..minutes {
    here = @trips.filter(trip => trip.from / 60 <= minute < trip.until / 60)
    listed = here.count(trip => @is_listed(account, trip.plate, minute))
    overstaying = here.count(trip => {
      not @is_listed(account, trip.plate, minute) and @rentals.any(it => {
        it.account == account and it.plate == trip.plate and trip.from < it.until <= trip.until
      })
    })

    said = Car.all.filter_map(car => verdicts.get((account, car.plate, minute)))
    expect said.count(it => it is :permit_full | :no_permit) <= max(listed - world.spaces, 0)
    expect said.count(it => it is :plate_expired) <= overstaying
    expect said.count(it => it is :has_space) <= world.spaces
  }
}

// Unless a stay is in doubt, the exit that ends it is that of a car that the account had listed.
fn Garage.expect_own_exits(self, account: Str) {
  for found in history.find(@state, account, Moment.epoch(), Moment.from_seconds(for_good)).stays {
    :exited(at) = found.end else continue
    if found.doubt(at) is some(doubt) and doubt.from <= at { continue }
    left = @trips.first_where(trip => trip.until == at.seconds()) else panic("a car left then")
    expect @rentals.any(it => {
      it.account == account and it.plate == left.plate and it.from <= left.until
    })
  }
}

// The stays that began with an entry that's nobody's make no difference to who is uncovered.
fn Garage.expect_same_charges(self, world: World, account: Str) {
  period = Period { from: Moment.epoch(), minutes }
  stays = history.find(@state, account, period.from, period.until()).stays
  clear = stays.filter(stay => {
    first = @state.readings.get(stay.readings[0]) else panic("readings are kept")
    first.match_in(@state.lookalikes(plate.shape(stay.plate))).account() is not none
  })

  charges = [stays, clear].map(given => {
    ledger.lines(given, @state.listings_of(account), world.spaces, period, @now)
      .flat_map(line => line.spans.filter(span => span.status.verdict is :uncovered))
  })

  expect charges[0] == charges[1]
}

// If every exit is read, even a provisional statement never overcharges.
fn compare_while_cars_are_inside(world: World) {
  moves = world.moves.map(move => {
    Move { ..move, action: if move.action is :drive_unread { :drive } else { move.action } }
  })

  garage = Garage(World { ..world, moves })
  for account in ["acme", "bolt"] { garage.expect_no_overcharge(world, account) }
}

fn compare_with_truth(world: World) {
  compare_while_cars_are_inside(world)

  var garage = Garage(world)
  garage.empty_out(world)
  for account in ["acme", "bolt"] {
    garage.expect_no_overcharge(world, account)
    garage.expect_own_exits(account)
    garage.expect_same_charges(world, account)
  }

  // Once the unclear readings are corrected, each real minute is there, and is right or unknown.
  for (id, reading) in copy garage.later { garage.state.readings.put(id, reading) }
  (truth, verdicts) = (garage.truth(world.spaces), garage.verdicts(world))
  for key, _ in truth { expect verdicts.has(key) }
  for key, status in verdicts {
    expect status.verdict is :unknown or truth.get(key) == status
  }

  // Once the missed exits have come too, nothing is unknown.
  for i, exit in copy garage.unread { garage.state.readings.insert("late {i}", exit) }
  expect garage.verdicts(world) == truth
}

test "the minutes agree with what really happened" (world: World) { compare_with_truth(world) }

// Drawn worlds are mostly short, and a wrong charge takes several mishaps to the same two cars.
test "the minutes agree with what really happened on long days" (seed: u64) {
  var rng = random.new(seed)
  owners: [Owner] = [:acme, :acme, :acme, :bolt, :bolt, :nobody]
  actions: [Action] = [:drive, :drive, :drive, :drive_unread, :check, :false_report]
  spellings: [Spelling] = [:exact, :exact, :misread, :misread, :as_other_car]
  for _ in 0..40 {
    leases = Car.all.map(_ => Lease {
      first: pick(edit rng, owners),
      length: 1 + rng.below(150),
      gap: rng.below(3),
      second: pick(edit rng, owners),
    })

    moves = List.filled_by(max_moves, _ => Move {
      car: pick(edit rng, Car.all),
      pause: 1 + rng.below(150),
      action: pick(edit rng, actions),
      spelling: pick(edit rng, spellings),
    })

    compare_with_truth(World {
      leases: [leases[0], leases[1], leases[2], leases[3]],
      moves,
      spaces: rng.below(3),
      split: 1 + rng.below(150),
    })
  }
}
