// Decides which of an account's cars its permit covers, minute by minute.
//
// Cars queue in the order that they came in, and the permit covers the front of the queue. So when
// one leaves, its space passes to the car that has waited longest.

// Minutes are counted from the start of the period that's being decided.
pub data Stretch { from: Int, until: Int }

// A stay, in minutes. The car was inside until `sure_until`, and may have been until `until`.
// `listed` is when its plate was on the account.
pub data Visit { from: Size, sure_until: Size, until: Size, listed: List<Stretch> }
  where from <= sure_until <= until

pub type Verdict = covered | uncovered | unknown

pub table Status     | verdict: Verdict {
  has_space          | :covered
  permit_full        | :uncovered
  no_permit          | :uncovered
  plate_expired      | :uncovered
  car_in_doubt       | :unknown
  colleague_in_doubt | :unknown
}

pub data Span { from: Size, until: Size, status: Status }

// How many cars are ahead in the queue at one minute, for certain and at most.
data Ahead { surely: Int = 0, possibly: Int = 0 }

fn Visit.is_listed(self, minute: Int) -> Bool {
  @listed.any(stretch => stretch.from <= minute < stretch.until)
}

fn Visit.status(self, minute: Int, ahead: Ahead, spaces: Int) -> Status {
  if minute >= @sure_until { return :car_in_doubt }
  if not @is_listed(minute) { return :plate_expired }
  if spaces <= 0 { return :no_permit }
  if ahead.surely >= spaces { return :permit_full }
  if ahead.possibly >= spaces { :colleague_in_doubt } else { :has_space }
}

// Returns each visit's spans. The visits have to be in the order that the cars came in, and
// `spaces` is 0 if there's no permit.
pub fn decide(visits: [Visit], spaces: Int) -> List<List<Span>> {
  claim result.size == visits.size

  // A permit never covers more cars at once than it has spaces.
  claim every minute: Int {
    result.count(spans => is_covered(spans, minute)) <= max(spaces, 0)
  }

  // Every minute of a stay has exactly one status, and it's the one that the rules give.
  claim every i, spans in result { divides(spans, visits[i].from, visits[i].until) }
  claim every i, spans in result { is_justified(spans, visits[i], visits[..i], spaces) }

  var queue = List<Ahead>(), timelines = List<List<Span>>()
  for done, visit in visits {
    invariant timelines.size == done and counts(queue, visits[..done])
    invariant every earlier in visits[..done] { earlier.until <= queue.size }
    invariant every i, spans in timelines { divides(spans, visits[i].from, visits[i].until) }
    invariant every i, spans in timelines { is_justified(spans, visits[i], visits[..i], spaces) }
    invariant every minute: Int {
      timelines.count(spans => is_covered(spans, minute))
        <= min(max(spaces, 0), possibly_queued(visits[..done], minute))
    }

    queue.grow_to(visit.until, Ahead {})
    timelines.push(timeline(visit, queue, spaces))
    join(edit queue, visit)
  }

  timelines
}

fn timeline(visit: Visit, queue: [Ahead], spaces: Int) -> List<Span> {
  claim divides(result, visit.from, visit.until)
  claim every span in result {
    every minute in span.from..span.until {
      span.status == visit.status(minute, queue[minute], spaces)
    }
  }

  require visit.until <= queue.size

  var spans = List<Span>()
  for minute in visit.from..visit.until {
    status = visit.status(minute, queue[minute], spaces)
    if spans.last()?.status == status {
      spans[spans.size - 1].until = minute + 1
    } else {
      spans.push(Span { from: minute, until: minute + 1, status })
    }
  }

  spans
}

// A car whose plate has expired takes no place in the queue.
fn join(edit queue: [Ahead], visit: Visit) {
  require visit.until <= queue.size
  claim every minute, ahead in queue {
    ahead.surely == (old queue)[minute].surely + Int(is_surely_queued(visit, minute))
      and ahead.possibly == (old queue)[minute].possibly + Int(may_be_queued(visit, minute))
  }

  for minute in visit.from..visit.until {
    if visit.is_listed(minute) {
      queue[minute].possibly += 1
      if minute < visit.sure_until { queue[minute].surely += 1 }
    }
  }
}

pub data Minutes { covered: Int = 0, uncovered: Int = 0, unknown: Int = 0 }

pub fn Minutes.add(edit self, spans: [Span]) {
  claim @covered == old @covered + minutes_with(spans, :covered)
  claim @uncovered == old @uncovered + minutes_with(spans, :uncovered)
  claim @unknown == old @unknown + minutes_with(spans, :unknown)

  for span in spans {
    length = span.until - span.from
    match span.status.verdict {
      :covered => @covered += length
      :uncovered => @uncovered += length
      :unknown => @unknown += length
    }
  }
}

// The terms that the claims use.

pub spec fn is_on_account(visit: Visit, minute: Int) -> Bool {
  any stretch in visit.listed { stretch.from <= minute < stretch.until }
}

pub spec fn is_surely_queued(visit: Visit, minute: Int) -> Bool {
  visit.from <= minute < visit.sure_until and is_on_account(visit, minute)
}

spec fn may_be_queued(visit: Visit, minute: Int) -> Bool {
  visit.from <= minute < visit.until and is_on_account(visit, minute)
}

pub spec fn surely_queued(visits: [Visit], minute: Int) -> Int {
  visits.count(visit => is_surely_queued(visit, minute))
}

spec fn possibly_queued(visits: [Visit], minute: Int) -> Int {
  visits.count(visit => may_be_queued(visit, minute))
}

spec fn counts(queue: [Ahead], visits: [Visit]) -> Bool {
  every minute, ahead in queue {
    ahead.surely == surely_queued(visits, minute)
      and ahead.possibly == possibly_queued(visits, minute)
  }
}

pub spec fn is_covered(spans: [Span], minute: Int) -> Bool {
  any span in spans {
    span.from <= minute < span.until and span.status.verdict is :covered
  }
}

// Each minute from `from` to `until` is in exactly one span, and no other minute is in any.
pub spec fn divides(spans: [Span], from: Int, until: Int) -> Bool {
  (every span in spans { from <= span.from < span.until <= until })
    and (if spans.size > 0 { spans[spans.size - 1].until == until })
    and spans.sum(span => span.until - span.from) == until - from
    and every minute in from..until { spans.count(span => span.from <= minute < span.until) == 1 }
}

// What has to be true of a minute for it to have this status. `earlier` came in before `visit`.
spec fn is_true(status: Status, minute: Int, visit: Visit, earlier: [Visit], spaces: Int) -> Bool {
  is_queued = is_surely_queued(visit, minute)
  match status {
    :has_space => is_queued and possibly_queued(earlier, minute) < spaces
    :permit_full => is_queued and 0 < spaces <= surely_queued(earlier, minute)
    :no_permit => is_queued and spaces <= 0
    :plate_expired => minute < visit.sure_until and not is_on_account(visit, minute)
    :car_in_doubt => minute >= visit.sure_until
    :colleague_in_doubt =>
      is_queued and surely_queued(earlier, minute) < spaces <= possibly_queued(earlier, minute)
  }
}

spec fn is_justified(spans: [Span], visit: Visit, earlier: [Visit], spaces: Int) -> Bool {
  every span in spans {
    every minute in span.from..span.until { is_true(span.status, minute, visit, earlier, spaces) }
  }
}

pub spec fn minutes_with(spans: [Span], verdict: Verdict) -> Int {
  spans.sum(span => if span.status.verdict == verdict { span.until - span.from } else { 0 })
}
