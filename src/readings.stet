// The routes for plate readings.
import error
import json { Json }
import server/http { Request, Response }
import server/verbs { Verbs }
import ./access { Operator, Reporter }
import ./matching { Match }
import ./plate
import ./reading { CameraText, Kind, Reading }
import ./state { State, database }

// How far ahead of the server's clock a gate's may be.
const max_clock_lead = 5m

pub fn add_routes(edit router: http.Router<Text>) {
  // A gate may hang up without waiting for the reply, and its reading still has to be saved.
  router.with(http.Options { slow: :finish }, group => group.write("POST /readings", record))
  router.read("GET /readings/:id", show)
}

data NewReading is Json { plate: CameraText, kind: Kind, at: Moment }

type Outcome = exact | approximate | ambiguous | expired | unmatched
data Candidate { account: Text, plate: Text }

data ReadingView {
  id: Text,
  plate: Text,
  kind: Kind,
  at: Moment,
  source: Text,
  outcome: Outcome,
  account: Text?,
  fits: List<Candidate>,
}

ReadingView is Json { writes_null = true }

fn outcome_of(found: Match) -> Outcome {
  match found {
    :exact(_) => :exact
    :approximate(_) => :approximate
    :ambiguous(_) => :ambiguous
    :expired(_) => :expired
    :unmatched => :unmatched
  }
}

fn view(state: State, id: Str, reading: Reading) -> ReadingView {
  found = reading.match_in(state.lookalikes(plate.shape(reading.plate())))
  ReadingView {
    id,
    plate: reading.text,
    kind: reading.kind,
    at: reading.at,
    source: reading.source,
    outcome: outcome_of(found),
    account: found.account(),
    fits: found.listings()
      .map(listed => Candidate { account: listed.account, plate: listed.plate }),
  }
}

fn record(reporter: Reporter, request: Request, new: NewReading) -> Response {
  access.permit_report(reporter, new.kind)
  database.write(request, reporter.caller, (state, tx) => {
    reading = Reading { text: new.plate, kind: new.kind, at: new.at, source: tx.user_id }
    if state.readings.find(it => it.identity, reading.identity()) is some((id, earlier)) {
      return http.json_of(200, view(state, id, earlier))
    }

    if reading.at > tx.now + max_clock_lead {
      fail error.with_field(error.bad_request("is in the future"), "at")
    }

    id = tx.new_id()
    state.readings.insert(id, reading)
    http.json_of(201, view(state, id, reading))
  })
}

fn show(_: Operator, request: Request, id: Str) -> ReadingView {
  database.read(request, state => view(state, id, error.found(state.readings.get(id))))
}
