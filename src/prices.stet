// The routes for the garage's prices, a month at a time.
import error
import time { YearMonth }
import server/http { Request, Response }
import server/verbs { Verbs }
import ./access { Operator }
import ./charges { Prices }
import ./state { database }

pub fn add_routes(edit router: http.Router<Text>) {
  router.read("GET /prices/:month", show)

  // allow(mass-assignment): the operator sets every one of the prices.
  router.write("PUT /prices/:month", set)
}

fn show(_: Operator, month: YearMonth) -> Prices { error.found(database.state().prices.get(month)) }

fn set(operator: Operator, request: Request, month: YearMonth, prices: Prices) -> Response {
  database.write(request, operator, (state, _) => {
    state.prices.put(month, prices)
    http.json_of(200, prices)
  })
}
