// The routes for closing a month, and for its invoices.
import error
import json { Json }
import semaphore
import tasks
import time { YearMonth }
import server/http { Request, Response }
import server/verbs { Verbs }
import ./access { Operator, Viewer }
import ./billing
import ./calendar
import ./charges { Charges }
import ./invoice { Amount, Closing, Invoice }
import ./paging
import ./state { database }

// Closings take turns, so each one sees the last one's invoices, and a retry doesn't repeat work
// that's under way.
pub locked port ClosingTurn = semaphore.Semaphore

pub fn add_routes(edit router: http.Router<Text>) {
  // With a time limit of its own, a route may compute for all of it, even on a busy server.
  router.with(http.Options { time_limit: 1h }, group => group.write("POST /invoices/:month", close))
  router.with(http.Options { slow: :finish }, group => {
    group.read("GET /invoices/:month", list_month)
    group.read("GET /accounts/:account/invoices", list_account)
    group.read("GET /accounts/:account/invoices/:month", show)
  })
}

data ClosingView is Json { month: YearMonth, closed_at: Moment, invoice_count: Int, due_cents: Int }

data InvoiceView is Json {
  account: Text,
  name: Text,
  month: YearMonth,
  closed_at: Moment,
  charges: Charges,
  adjustments: List<Amount>,
  due_cents: Int,
}

fn view(account: Str, month: YearMonth, issued: Invoice) -> InvoiceView {
  Invoice { name, closed_at, charges: charged, adjustments, due_cents } = issued
  InvoiceView { account, name, month, closed_at, charges: charged, adjustments, due_cents }
}

fn closing_reply(status: u16, month: YearMonth, closing: Closing) -> Response {
  Closing { closed_at, invoice_count, due_cents } = closing
  http.json_of(status, ClosingView { month, closed_at, invoice_count, due_cents })
}

data ClosingOptions is http.Query { skip_earlier: Bool = false }

fn close(
  operator: Operator,
  request: Request,
  month: YearMonth,
  options: ClosingOptions,
) -> Response {
  semaphore.with_permit(ClosingTurn, () => {
    (garage, now) = (calendar.garage(), Clock.now())
    drafted = database.read(request, state => {
      if state.closings.has(month) { return none }
      some(billing.draft(state, garage, month, options.skip_earlier, now))
    })

    database.write(request, operator, (state, _) => {
      if state.closings.get(month) is some(earlier) { return closing_reply(200, month, earlier) }
      closing = billing.issue(edit state, month, drafted else panic("a closed month stays closed"))
      closing_reply(201, month, closing)
    })
  }) catch tasks.CancelReason(_) {
    fail error.new(503, "gave up waiting for another closing")
  }
}

fn list_month(_: Operator, request: Request, month: YearMonth, wanted: paging.Wanted) -> Response {
  database.read(request, state => {
    if not state.closings.has(month) { fail error.not_found() }
    rows = state.invoices.all_with_key(it => it.month, month)
    paging.reply(
      rows.page(wanted.cursor, wanted.limit, ((account, _), issued) => view(account, month, issued))
    )
  })
}

fn list_account(viewer: Viewer, request: Request, wanted: paging.Wanted) -> Response {
  database.read(request, state => {
    _ = state.account(viewer.account)
    rows = state.invoices.all().under(viewer.account)
    paging.reply(
      rows.page(
        wanted.cursor,
        wanted.limit,
        ((account, month), issued) => view(account, month, issued),
      )
    )
  })
}

fn show(viewer: Viewer, request: Request, month: YearMonth) -> Response {
  database.read(request, state => {
    issued = error.found(state.invoices.get((viewer.account, month)))
    http.json_of(200, view(viewer.account, month, issued))
  })
}
