// The routes for selling an account its permit, a month at a time.
import error
import json { Json }
import time { YearMonth }
import server/http { Request, Response }
import server/verbs { Verbs }
import ./access { Operator, Viewer }
import ./paging
import ./state { Permit, Spaces, database }

pub fn add_routes(edit router: http.Router<Text>) {
  router.read("GET /accounts/:account/permits", list)
  router.write("PUT /accounts/:account/permits/:month", sell)
  router.write("DELETE /accounts/:account/permits/:month", cancel)
}

data Sale is Json { spaces: Spaces }
data PermitView is Json { month: YearMonth, spaces: Int }

fn list(viewer: Viewer, request: Request, wanted: paging.Wanted) -> Response {
  database.read(request, state => {
    _ = state.account(viewer.account)
    permits = state.permits.all().under(viewer.account)
    paging.reply(permits.page(wanted.cursor, wanted.limit, ((_, month), permit) => {
      PermitView { month, spaces: permit.spaces }
    }))
  })
}

fn sell(
  operator: Operator,
  request: Request,
  account: Str,
  month: YearMonth,
  sale: Sale,
) -> Response {
  database.write(request, operator, (state, _) => {
    _ = state.account(account)
    state.permits.put((account, month), Permit { spaces: sale.spaces })
    http.json_of(200, PermitView { month, spaces: sale.spaces })
  })
}

fn cancel(operator: Operator, request: Request, account: Str, month: YearMonth) -> Response {
  database.write(request, operator, (state, _) => {
    _ = state.account(account)
    _ = error.found(state.permits.get((account, month)))
    state.permits.remove((account, month))
    http.empty(204)
  })
}
