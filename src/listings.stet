// The routes for the plates on an account.
import error
import json { Json }
import server/http { Created, Reply, Request, Response }
import server/verbs { Verbs }
import ./access { Operator, Viewer }
import ./listing { Listing, is_period }
import ./paging
import ./plate
import ./state { State, database }

pub fn add_routes(edit router: http.Router<Text>) {
  router.read("GET /accounts/:account/plates", list)
  router.write("POST /accounts/:account/plates", add)
  router.write("PATCH /accounts/:account/plates/:id", reschedule)
  router.write("DELETE /accounts/:account/plates/:id", erase)
}

data NewListing is Json { plate: Text, from: Moment?, until: Moment? }
data Period is Json { from: Moment, until: Moment? }

data ListingView { id: Text, plate: Text, from: Moment, until: Moment? }
ListingView is Json { writes_null = true }

fn view(id: Str, listed: Listing) -> ListingView {
  ListingView { id, plate: listed.plate, from: listed.from, until: listed.until }
}

fn list(viewer: Viewer, request: Request, wanted: paging.Wanted) -> Response {
  database.read(request, state => {
    _ = state.account(viewer.account)
    rows = state.listings.all_with_key(it => it.account, viewer.account)
    paging.reply(rows.page(wanted.cursor, wanted.limit, (id, listed) => view(id, listed)))
  })
}

fn add(operator: Operator, request: Request, account: Str, new: NewListing) -> Response {
  typed = plate.from_request(new.plate)
  database.write(request, operator, (state, tx) => {
    _ = state.account(account)
    id = tx.new_id()
    period = Period { from: new.from else tx.now, until: new.until }
    Created(save(edit state, id, account, typed, period)).respond()
  })
}

// This ends a listing, extends a rental, or backdates a plate that was listed late.
fn reschedule(
  operator: Operator,
  request: Request,
  account: Str,
  id: Str,
  patch: http.Patch<Period>,
) -> Response {
  database.write(request, operator, (state, _) => {
    listed = find(state, account, id)
    period = patch.applied_to(Period { from: listed.from, until: listed.until })
    http.json_of(200, save(edit state, id, account, listed.plate, period))
  })
}

// This is for a listing made in error, since the account loses its past stays too.
fn erase(operator: Operator, request: Request, account: Str, id: Str) -> Response {
  database.write(request, operator, (state, _) => {
    _ = find(state, account, id)
    state.listings.remove(id)
    http.empty(204)
  })
}

fn find(state: State, account: Str, id: Str) -> Listing {
  listed = error.found(state.listings.get(id))
  if listed.account != account { fail error.not_found() }
  listed
}

fn save(edit state: State, id: Str, account: Str, typed: Str, period: Period) -> ListingView {
  if not is_period(period.from, period.until) {
    fail error.with_field(error.bad_request("must be later than from"), "until")
  }

  listed = Listing { account, plate: typed, from: period.from, until: period.until }
  if state.has_clash(id, listed) {
    fail error.conflict("that plate is already listed for part of that time", code: "plate_taken")
  }

  state.listings.put(id, listed)
  view(id, listed)
}
