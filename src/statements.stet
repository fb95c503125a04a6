// The routes for each account's minutes in a month, and what they cost.
import json { Json }
import time { YearMonth }
import server/http { Request, Response }
import server/verbs { Verbs }
import ./access { Operator, Viewer }
import ./account_month { AccountMonth, MonthSoFar }
import ./calendar
import ./charges { Charges }
import ./coverage { Minutes, Span, Verdict }
import ./history
import ./ledger { Line, Period }
import ./paging
import ./state { State, database }

pub fn add_routes(edit router: http.Router<Text>) {
  // A month of a thousand cars takes about a second. Only work inside `database.read` may run that
  // long, so the JSON is written there too.
  router.with(http.Options { slow: :finish }, group => {
    group.read("GET /statements/:month", list)
    group.read("GET /accounts/:account/statements/:month", show)
  })
}

// `is_provisional` is true while the month or one of its stays hasn't ended.
data Summary {
  account: Text,
  name: Text,
  month: YearMonth,
  spaces: Int,
  is_provisional: Bool,
  minutes: Minutes,
  uncovered_reasons: Map<Text, Int>,
  unknown_reasons: Map<Text, Int>,
  unpaired_exit_count: Int,
  total_cents: Int?,
}

Summary is Json { writes_null = true }

data SpanView { from: Moment, until: Moment, minutes: Int, status: Verdict, reason: Text? }
SpanView is Json { writes_null = true }

type Exit = read | missed | not_yet

data StayView {
  plate: Text,
  since: Moment,
  until: Moment?,
  exit: Exit,
  spans: List<SpanView>,
  readings: List<Text>,
}

StayView is Json { writes_null = true }

data ExitView { plate: Text, at: Moment, reading: Text }

// `charges` is none if the month has no prices.
data Statement {
  summary: Summary,
  charges: Charges?,
  stays: List<StayView>,
  unpaired_exits: List<ExitView>,
}

Statement is Json { writes_null = true }

fn list(_: Operator, request: Request, month: YearMonth, wanted: paging.Wanted) -> Response {
  so_far = MonthSoFar(calendar.garage(), month, Clock.now())
  database.read(request, state => {
    paging.reply(state.accounts.all().page(wanted.cursor, wanted.limit, (account, _) => {
      summarize(state, account, so_far, account_month.work_out(state, account, so_far))
    }))
  })
}

fn show(viewer: Viewer, request: Request, month: YearMonth) -> Response {
  so_far = MonthSoFar(calendar.garage(), month, Clock.now())
  database.read(request, state => http.json_of(200, draw_up(state, viewer.account, so_far)))
}

fn draw_up(state: State, account: Str, month: MonthSoFar) -> Statement {
  // It's made from the account's own history in that month, and shows each unpaired exit.
  claim if succeeds {
    any history.find(_, asked, from, until) returned found {
      asked == account
        and from == month.dates.from
        and until == month.dates.until
        and result.summary.unpaired_exit_count == found.unpaired_exits.size
        and result.unpaired_exits.map(it => (it.plate, it.at, it.reading))
          == found.unpaired_exits.map(it => (it.plate, it.at, it.reading))
        and every ledger.lines(given, _, _, _, _) returned _ { given == found.stays }
    }
  }

  // It shows each of their lines, decided by that month's permit.
  claim if succeeds {
    any ledger.lines(_, _, spaces, period, at) returned lines {
      at == month.now
        and spaces == state.spaces(account, month.name)
        and period == month.elapsed()
        and result.stays.size == lines.size
        and (every i, shown in result.stays { shows(shown, lines[i], period) })
        and all_of(result.summary.minutes) == lines.sum(line => ledger.length_in(period, line.stay))
    }
  }

  // Its totals are those of the spans that it shows.
  claim if succeeds {
    result.summary.minutes.covered == minutes_shown(result.stays, :covered)
      and result.summary.minutes.uncovered == minutes_shown(result.stays, :uncovered)
      and result.summary.minutes.unknown == minutes_shown(result.stays, :unknown)
  }

  // It has charges just if the month has prices, and they're for the lines that it shows.
  claim if succeeds {
    (result.charges is none) == (state.prices.row(month.name) is none)
      and result.summary.total_cents == result.charges?.total_cents
  }

  claim if succeeds and result.charges is some(shown) {
    any charges.work_out(priced, period, days, spaces, prices) returned worked_out {
      shown == worked_out
        and period == month.elapsed()
        and days == month.dates.days
        and spaces == state.spaces(account, month.name)
        and prices == state.prices_for(account, month.name)
        and every ledger.lines(_, _, _, _, _) returned lines { priced == lines }
    }
  }

  worked = account_month.work_out(state, account, month)
  period = month.elapsed()
  spec lines = worked.lines
  prove every line in lines {
    coverage.minutes_with(line.spans, :covered)
        + coverage.minutes_with(line.spans, :uncovered)
        + coverage.minutes_with(line.spans, :unknown)
      == ledger.length_in(period, line.stay)
  }

  prove minutes_in(lines, :covered) + minutes_in(lines, :uncovered) + minutes_in(lines, :unknown)
    == lines.sum(line => ledger.length_in(period, line.stay))
  Statement {
    summary: summarize(state, account, month, worked),
    stays: worked.lines.map(line => view(line, period)),
    unpaired_exits: worked.unpaired_exits.map(exit => ExitView {
      plate: exit.plate,
      at: exit.at,
      reading: exit.reading,
    }),
    charges: worked.charges,
  }
}

fn summarize(state: State, account: Str, month: MonthSoFar, worked: AccountMonth) -> Summary {
  claim if succeeds {
    result.minutes.covered == minutes_in(worked.lines, :covered)
      and result.minutes.uncovered == minutes_in(worked.lines, :uncovered)
      and result.minutes.unknown == minutes_in(worked.lines, :unknown)
  }

  claim if succeeds { result.unpaired_exit_count == worked.unpaired_exits.size }
  claim if succeeds { result.total_cents == worked.charges?.total_cents }

  // The reasons add up to the totals.
  claim if succeeds {
    result.uncovered_reasons.values().sum() == result.minutes.uncovered
      and result.unknown_reasons.values().sum() == result.minutes.unknown
  }

  var minutes = Minutes {}
  for line in worked.lines { minutes.add(line.spans) }
  Summary {
    account,
    name: state.account(account).name,
    month: month.name,
    spaces: worked.spaces,
    is_provisional: not month.is_over() or worked.lines.any(line => line.stay.end is :open),
    minutes,
    uncovered_reasons: by_reason(worked.lines, :uncovered),
    unknown_reasons: by_reason(worked.lines, :unknown),
    unpaired_exit_count: worked.unpaired_exits.size,
    total_cents: worked.charges?.total_cents,
  }
}

// Adds up the minutes that have this verdict, by their reason.
fn by_reason(lines: [Line], verdict: Verdict) -> Map<Text, Int> {
  claim if verdict is not :covered { result.values().sum() == minutes_in(lines, verdict) }
  claim every name: Text {
    (result.get(name) else 0) == minutes_for(lines, verdict, name)
  }

  var reasons = Map<Text, Int>()
  for done, line in lines {
    invariant if verdict is not :covered {
      reasons.values().sum() == minutes_in(lines[..done], verdict)
    }

    for at, span in line.spans {
      invariant if verdict is not :covered {
        reasons.values().sum()
          == minutes_in(lines[..done], verdict) + coverage.minutes_with(line.spans[..at], verdict)
      }

      invariant every name: Text {
        (reasons.get(name) else 0)
          == minutes_for(lines[..done], verdict, name)
            + line.spans[..at].sum(it => share(line, it, verdict, name))
      }

      if span.status.verdict == verdict and line.reason(span.status) is some(reason) {
        reasons.get_or_insert(reason, 0) += span.until - span.from
      }
    }
  }

  reasons
}

fn view(line: Line, period: Period) -> StayView {
  claim shows(result, line, period)
  claim every verdict: Verdict {
    spans_shown(result, verdict) == coverage.minutes_with(line.spans, verdict)
  }

  StayView {
    plate: line.stay.plate,
    since: line.stay.since,
    until: line.stay.end.time(),
    exit: match line.stay.end {
      :exited(_) => :read
      :missed(_) => :missed
      :open => :not_yet
    },
    spans: line.spans.map(span => SpanView {
      from: period.time_of(span.from),
      until: period.time_of(span.until),
      minutes: span.until - span.from,
      status: span.status.verdict,
      reason: line.reason(span.status),
    }),
    readings: line.stay.readings,
  }
}

// The terms that the claims use.

spec fn minutes_in(lines: [Line], verdict: Verdict) -> Int {
  lines.sum(line => coverage.minutes_with(line.spans, verdict))
}

spec fn minutes_for(lines: [Line], verdict: Verdict, name: Str) -> Int {
  lines.sum(line => line.spans.sum(span => share(line, span, verdict, name)))
}

spec fn share(line: Line, span: Span, verdict: Verdict, name: Str) -> Int {
  is_named = if span.status is :car_in_doubt {
    line.doubt is some(doubt) and doubt.cause.name == name
  } else {
    span.status is not :has_space and span.status.name == name
  }

  if span.status.verdict == verdict and is_named { span.until - span.from } else { 0 }
}

spec fn minutes_shown(stays: [StayView], verdict: Verdict) -> Int {
  stays.sum(shown => spans_shown(shown, verdict))
}

spec fn spans_shown(shown: StayView, verdict: Verdict) -> Int {
  shown.spans.sum(span => if span.status == verdict { span.minutes } else { 0 })
}

spec fn shows(shown: StayView, line: Line, period: Period) -> Bool {
  shown.plate == line.stay.plate
    and shown.since == line.stay.since
    and shown.spans.size == line.spans.size
    and every i, span in line.spans {
      shown.spans[i].minutes == span.until - span.from
        and shown.spans[i].status == span.status.verdict
        and shown.spans[i].from == period.time_of(span.from)
        and shown.spans[i].until == period.time_of(span.until)
    }
}

spec fn all_of(minutes: Minutes) -> Int { minutes.covered + minutes.uncovered + minutes.unknown }
