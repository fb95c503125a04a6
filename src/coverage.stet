// Decides which of an account's cars its permit covers, minute by minute.
//
// Cars queue in the order that they came in, and the permit covers the front of the queue. So when
// one leaves, its space passes to the car that has waited longest.

// Minutes are counted from the start of the period that's being decided.
pub data Stretch { from: Int, until: Int }

// A stay, in minutes. The car was inside until `sure_until`, and may have been until `until`.
// `listed` is when its plate was on the account.
pub data Visit { from: Size, sure_until: Size, until: Size, listed: List<Stretch> }
  where from <= sure_until <= until

pub type Verdict = covered | uncovered | unknown

pub table Status     | verdict: Verdict {
  has_space          | :covered
  permit_full        | :uncovered
  no_permit          | :uncovered
  plate_expired      | :uncovered
  car_in_doubt       | :unknown
  colleague_in_doubt | :unknown
}

pub data Span { from: Size, until: Size, status: Status }

// How many cars are ahead in the queue at one minute, for certain and at most.
data Ahead { surely: Int = 0, possibly: Int = 0 }

fn Visit.is_listed(self, minute: Int) -> Bool {
  @listed.any(stretch => stretch.from <= minute < stretch.until)
}

fn Visit.status(self, minute: Int, ahead: Ahead, spaces: Int) -> Status {
  if minute >= @sure_until { return :car_in_doubt }
  if not @is_listed(minute) { return :plate_expired }
  if spaces <= 0 { return :no_permit }
  if ahead.surely >= spaces { return :permit_full }
  if ahead.possibly >= spaces { :colleague_in_doubt } else { :has_space }
}

// Returns each visit's spans. The visits have to be in the order that the cars came in, and
// `spaces` is 0 if there's no permit.
pub fn decide(visits: [Visit], spaces: Int) -> List<List<Span>> {
  var queue = List<Ahead>(), timelines = List<List<Span>>()
  for visit in visits {
    queue.grow_to(visit.until, Ahead {})
    timelines.push(timeline(visit, queue, spaces))
    join(edit queue, visit)
  }

  timelines
}

fn timeline(visit: Visit, queue: [Ahead], spaces: Int) -> List<Span> {
  var spans = List<Span>()
  for minute in visit.from..visit.until {
    status = visit.status(minute, queue[minute], spaces)
    if spans.last()?.status == status {
      spans[spans.size - 1].until = minute + 1
    } else {
      spans.push(Span { from: minute, until: minute + 1, status })
    }
  }

  spans
}

// A car whose plate has expired takes no place in the queue.
fn join(edit queue: [Ahead], visit: Visit) {
  for minute in visit.from..visit.until {
    if visit.is_listed(minute) {
      queue[minute].possibly += 1
      if minute < visit.sure_until { queue[minute].surely += 1 }
    }
  }
}

pub data Minutes { covered: Int = 0, uncovered: Int = 0, unknown: Int = 0 }

pub fn Minutes.add(edit self, spans: [Span]) {
  for span in spans {
    length = span.until - span.from
    match span.status.verdict {
      :covered => @covered += length
      :uncovered => @uncovered += length
      :unknown => @unknown += length
    }
  }
}
