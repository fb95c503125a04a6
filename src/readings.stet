// The routes for plate readings.
import error
import json { Json }
import time { YearMonth }
import server/http { Request, Response }
import server/verbs { Verbs }
import ./access { Operator, Reporter, Viewer }
import ./calendar
import ./history
import ./ledger
import ./outcome { Counted, Outcome, Outcomes }
import ./paging { PageSize }
import ./plate
import ./reading { CameraText, Correction, Kind, Reading }
import ./state { State, database }

// How far ahead of the server's clock a gate's may be.
const max_clock_lead = 5m

pub fn add_routes(edit router: http.Router<Text>) {
  // A reading has to be saved even if its gate hangs up. A search may scan a whole month, and even
  // one reading may take a replay.
  router.with(http.Options { slow: :finish }, group => {
    group.write("POST /readings", record)
    group.read("GET /readings", list)
    group.read("GET /readings/:id", show)
    group.read("GET /accounts/:account/readings/:id", show_to_account)
  })

  router.write("PUT /readings/:id/plate", correct)
  router.write("DELETE /readings/:id/plate", dismiss)
}

data NewReading is Json { plate: CameraText, kind: Kind, at: Moment }

data Candidate { account: Text, plate: Text }

data ReadingView {
  id: Text,
  plate: Text,
  kind: Kind,
  at: Moment,
  source: Text,
  correction: Correction?,
  outcome: Outcome,
  account: Text?,
  fits: List<Candidate>,
}

ReadingView is Json { writes_null = true }

fn view(id: Str, reading: Reading, take counted: Counted) -> ReadingView {
  ReadingView {
    id,
    plate: reading.text,
    kind: reading.kind,
    at: reading.at,
    source: reading.source,
    correction: reading.correction,
    outcome: counted.outcome,
    account: counted.account,
    fits: counted.fits.map(listed => Candidate { account: listed.account, plate: listed.plate }),
  }
}

fn record(reporter: Reporter, request: Request, new: NewReading) -> Response {
  access.permit_report(reporter, new.kind)
  reading = Reading { text: new.plate, kind: new.kind, at: new.at, source: reporter.caller.id }
  saved = database.write(request, reporter.caller, (state, tx) => {
    if state.readings.find(it => it.identity, reading.identity()) is some((id, earlier)) {
      return reply_or_empty(state, 200, id, earlier)
    }

    if reading.at > tx.now + max_clock_lead {
      fail error.with_field(error.bad_request("is in the future"), "at")
    }

    id = tx.new_id()
    state.readings.insert(id, reading)
    reply_or_empty(state, 201, id, reading)
  })

  // A replay inside the write would hold up every gate, and a long one would have the reading
  // refused. So the write leaves the body empty if it needs one, and it's done here. That sign has
  // to be in the reply, since a repeated idempotency key gets the first reply without a new write.
  needs_replay = saved.bytes()?.is_empty() else true
  if not needs_replay { return saved }
  database.read(request, state => {
    (id, kept) =
      state.readings.find(it => it.identity, reading.identity()) else panic("it was saved")
    http.json_of(saved.status, view(id, kept, outcome.of_reading(state, id, kept)))
  })
}

fn reply_or_empty(state: State, status: u16, id: Str, reading: Reading) -> Response {
  counted = outcome.without_replay(state, reading) else return http.empty(status)
  http.json_of(status, view(id, reading, counted))
}

fn show(_: Operator, request: Request, id: Str) -> ReadingView {
  database.read(request, state => {
    reading = error.found(state.readings.get(id))
    view(id, reading, outcome.of_reading(state, id, reading))
  })
}

fn show_to_account(viewer: Viewer, request: Request, id: Str) -> ReadingView {
  // A customer is never shown another account, or a car as another account's.
  claim if succeeds and not viewer.is_operator {
    (result.account is none or result.account == viewer.account)
      and every car in result.fits { car.account == viewer.account }
  }

  now = Clock.now()
  database.read(request, state => {
    whole = error.found(open(state, viewer.account, id, now))
    if viewer.is_operator { whole } else { whole.without_others(viewer.account) }
  })
}

// Returns the reading if it's charged to the account, as each unpaired exit is, or if a stay on one
// of its statements cites it.
fn open(state: State, account: Str, id: Str, now: Moment) -> ReadingView? {
  // What opens is the saved reading, and it's charged to the account or cited by one of its stays.
  claim if result is some(shown) {
    state.readings.row(id) is some(saved)
      and (any outcome.of_reading(_, asked, given) returned answer {
        asked == id and given == saved and shown == view(id, saved, answer)
      })
      and (shown.account == account or any history.stays_citing(_, _, _, _) returned stays {
        any stay in stays {
          stay.account == account and stay.readings.has(id) and ledger.has_minute(stay, now)
        }
      })
  }

  reading = try state.readings.get(id)
  counted = outcome.of_reading(state, id, reading)
  may_open = counted.account == account
    or history.stays_citing(state, account, id, reading).any(stay => ledger.has_minute(stay, now))
  if may_open { some(view(id, reading, counted)) } else { none }
}

// A statement may cite a reading that fits another account's car, or is even charged to it.
fn ReadingView.without_others(self, account: Str) -> ReadingView {
  // The customer loses nothing that's their own.
  claim result == ReadingView { ..self, account: result.account, fits: result.fits }
  claim if @account == account { result.account == account }
  claim every car in @fits {
    if car.account == account { result.fits.has(car) }
  }

  ReadingView {
    ..self,
    account: if @account == account { @account } else { none },
    fits: @fits.filter(car => car.account == account),
  }
}

data Search is http.Query {
  month: YearMonth,
  outcome: Outcome?,
  cursor: Text = "",
  limit: PageSize = paging.default_size,
}

// A search needs a month, since outcomes aren't stored and it has to match each reading.
fn list(_: Operator, request: Request, search: Search) -> Response {
  month = calendar.garage().month(search.month)
  database.read(request, state => {
    rows = state.readings.all_by(it => it.identity).from(month.from).before(month.until)
    var in_month = Outcomes(month.from, month.until)
    paging.reply(rows.page(search.cursor, search.limit, (id, reading) => {
      shown = view(id, reading, in_month.of_reading(state, id, reading))
      if search.outcome is none or search.outcome == shown.outcome { some(shown) } else { none }
    }))
  })
}

data TruePlate is Json { plate: Text }

fn correct(operator: Operator, request: Request, id: Str, body: TruePlate) -> Response {
  save_correction(operator, request, id, plate.from_request(body.plate))
}

fn dismiss(operator: Operator, request: Request, id: Str) -> Response {
  save_correction(operator, request, id, none)
}

fn save_correction(operator: Operator, request: Request, id: Str, typed: Text?) -> Response {
  database.write(request, operator, (state, tx) => {
    correction = Correction { plate: typed, by: tx.user_id, at: tx.now }
    reading = Reading { ..error.found(state.readings.get(id)), correction }
    state.readings.put(id, reading)

    // A correction only matches exactly, so it's never passed over, and the write stays quick.
    counted = outcome.without_replay(state, reading) else panic("a correction needs no replay")
    http.json_of(200, view(id, reading, counted))
  })
}
