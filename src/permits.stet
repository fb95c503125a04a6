// The routes for selling an account its permit, a month at a time.
import error
import json { Json }
import time { YearMonth }
import server/http { Request, Response }
import server/verbs { Verbs }
import ./access { Operator, Viewer }
import ./charges { Price }
import ./paging
import ./state { Permit, database }

pub fn add_routes(edit router: http.Router<Text>) {
  router.read("GET /accounts/:account/permits", list)
  router.write("PUT /accounts/:account/permits/:month", sell)
  router.write("DELETE /accounts/:account/permits/:month", cancel)
}

// This limit isn't on the stored type, since a larger permit may have been saved before it came in.
type SpacesSold = Int where 1 <= it <= 100_000

data Sale is Json { spaces: SpacesSold, space_cents: Price? }

data PermitView { month: YearMonth, spaces: Int, space_cents: Int? }
PermitView is Json { writes_null = true }

fn view(month: YearMonth, permit: Permit) -> PermitView {
  PermitView { month, spaces: permit.spaces, space_cents: permit.space_cents }
}

fn list(viewer: Viewer, request: Request, wanted: paging.Wanted) -> Response {
  database.read(request, state => {
    _ = state.account(viewer.account)
    permits = state.permits.all().under(viewer.account)
    paging.reply(permits.page(wanted.cursor, wanted.limit, ((_, month), permit) => {
      view(month, permit)
    }))
  })
}

fn sell(
  operator: Operator,
  request: Request,
  account: Str,
  month: YearMonth,
  sale: Sale,
) -> Response {
  database.write(request, operator, (state, _) => {
    _ = state.account(account)
    permit = Permit { spaces: sale.spaces, space_cents: sale.space_cents }
    state.permits.put((account, month), permit)
    http.json_of(200, view(month, permit))
  })
}

fn cancel(operator: Operator, request: Request, account: Str, month: YearMonth) -> Response {
  database.write(request, operator, (state, _) => {
    _ = state.account(account)
    _ = error.found(state.permits.get((account, month)))
    state.permits.remove((account, month))
    http.empty(204)
  })
}
