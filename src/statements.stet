// The routes for each account's minutes in a month.
import json { Json }
import time { YearMonth }
import server/http { Request }
import server/verbs { Verbs }
import ./access { Operator, Viewer }
import ./calendar { Month }
import ./coverage { Minutes, Verdict }
import ./ledger { Line, Period }
import ./paging { Page }
import ./state { State, database }

pub fn add_routes(edit router: http.Router<Text>) {
  // A month of a thousand cars takes about a second.
  router.with(http.Options { slow: :finish }, group => {
    group.read("GET /statements/:month", list)
    group.read("GET /accounts/:account/statements/:month", show)
  })
}

// `is_provisional` is true while the month or one of its stays hasn't ended.
data Summary is Json {
  account: Text,
  name: Text,
  month: YearMonth,
  spaces: Int,
  is_provisional: Bool,
  minutes: Minutes,
  uncovered_reasons: Map<Text, Int>,
  unknown_reasons: Map<Text, Int>,
}

data SpanView { from: Moment, until: Moment, minutes: Int, status: Verdict, reason: Text? }
SpanView is Json { writes_null = true }

type Exit = read | missed | not_yet

data StayView {
  plate: Text,
  since: Moment,
  until: Moment?,
  exit: Exit,
  spans: List<SpanView>,
  readings: List<Text>,
}

StayView is Json { writes_null = true }

data Statement is Json { summary: Summary, stays: List<StayView> }

// The part of the month that has gone by.
fn elapsed(dates: Month, now: Moment) -> Period {
  Period.between(dates.from, min(dates.until, now))
}

fn list(_: Operator, request: Request, month: YearMonth, wanted: paging.Wanted) -> Page<Summary> {
  (dates, now) = (calendar.garage().month(month), Clock.now())
  database.read(request, state => {
    paging.reply(state.accounts.all().page(wanted.cursor, wanted.limit, (account, _) => {
      lines = ledger.lines(state, account, state.spaces(account, month), elapsed(dates, now), now)
      summarize(state, account, month, lines, now >= dates.until)
    }))
  })
}

fn show(viewer: Viewer, request: Request, month: YearMonth) -> Statement {
  (dates, now) = (calendar.garage().month(month), Clock.now())
  (account, period) = (viewer.account, elapsed(dates, now))
  database.read(request, state => {
    lines = ledger.lines(state, account, state.spaces(account, month), period, now)
    Statement {
      summary: summarize(state, account, month, lines, now >= dates.until),
      stays: lines.map(line => view(line, period)),
    }
  })
}

fn summarize(
  state: State,
  account: Str,
  month: YearMonth,
  lines: [Line],
  is_over: Bool,
) -> Summary {
  var minutes = Minutes {}, uncovered = Map<Text, Int>(), unknown = Map<Text, Int>()
  for line in lines {
    minutes.add(line.spans)
    for span in line.spans {
      reason = line.reason(span.status) else continue
      edit reasons = if span.status.verdict is :uncovered { uncovered } else { unknown }
      reasons.get_or_insert(reason, 0) += span.until - span.from
    }
  }

  Summary {
    account,
    name: state.account(account).name,
    month,
    spaces: state.spaces(account, month),
    is_provisional: not is_over or lines.any(line => line.stay.end is :open),
    minutes,
    uncovered_reasons: uncovered,
    unknown_reasons: unknown,
  }
}

fn view(line: Line, period: Period) -> StayView {
  StayView {
    plate: line.stay.plate,
    since: line.stay.since,
    until: line.stay.end.time(),
    exit: match line.stay.end {
      :exited(_) => :read
      :missed(_) => :missed
      :open => :not_yet
    },
    spans: line.spans.map(span => SpanView {
      from: period.time_of(span.from),
      until: period.time_of(span.until),
      minutes: span.until - span.from,
      status: span.status.verdict,
      reason: line.reason(span.status),
    }),
    readings: line.stay.readings,
  }
}
