// The routes for who is inside now.
import json { Json }
import time { YearMonth }
import server/http { Request, Response }
import server/verbs { Verbs }
import ./access { Operator, Viewer }
import ./calendar
import ./coverage { Verdict }
import ./history
import ./ledger { Period }
import ./paging
import ./state { State, database }

pub fn add_routes(edit router: http.Router<Text>) {
  router.with(http.Options { slow: :finish }, group => group.read("GET /inside", list))
  router.read("GET /accounts/:account/inside", show)
}

data Car { plate: Text, since: Moment, last_seen: Moment, status: Verdict, reason: Text? }
Car is Json { writes_null = true }

// The cars are in the order that they came in, which is their order in the queue for a space.
data Occupancy is Json { account: Text, name: Text, spaces: Int, cars: List<Car> }

// This leaves out accounts with nobody inside.
fn list(_: Operator, request: Request, wanted: paging.Wanted) -> Response {
  now = Clock.now()
  month = calendar.garage().month_at(now)
  database.read(request, state => {
    paging.reply(state.accounts.all().page(wanted.cursor, wanted.limit, (account, _) => {
      found = occupancy(state, account, month, now)
      if found.cars.is_empty() { none } else { some(found) }
    }))
  })
}

fn show(viewer: Viewer, request: Request) -> Response {
  now = Clock.now()
  month = calendar.garage().month_at(now)
  database.read(request, state => http.json_of(200, occupancy(state, viewer.account, month, now)))
}

// This decides the current minute just as a statement will.
fn occupancy(state: State, account: Str, month: YearMonth, now: Moment) -> Occupancy {
  // It shows the account's own lines, and never more covered cars than that month's spaces.
  claim if succeeds {
    any history.find(_, asked, from, until) returned found {
      any ledger.lines(given, _, _, period, _) returned lines {
        asked == account
          and from == period.from
          and until == period.until()
          and given == found.stays
          and result.cars.map(car => car.plate) == lines.map(line => line.stay.plate)
      }
    }
  }

  claim if succeeds {
    result.cars.count(car => car.status is :covered) <= state.spaces(account, month)
  }

  spaces = state.spaces(account, month)
  this_minute = Period { from: now.round_down(1m), minutes: 1 }
  stays = history.find(state, account, this_minute.from, this_minute.until()).stays
  cars = ledger.lines(stays, state.listings_of(account), spaces, this_minute, now).map(line => {
    status = line.spans[0].status
    Car {
      plate: line.stay.plate,
      since: line.stay.since,
      last_seen: line.stay.last_seen,
      status: status.verdict,
      reason: line.reason(status),
    }
  })

  Occupancy { account, name: state.account(account).name, spaces, cars }
}
