import random
import tasks
import server/scenarios { checkpoint, move_clock, start }
import ./billing { Draft }
import ./garages { acme_and_bolt, acme_with_lookalikes }
import ./scenes {
  close_month, operator, post_closing, sell_permit, set_prices, time_of, with_server,
}

with scenarios

fn refusal(month: Str) -> Text {
  refused = post_closing(month)
  expect refused.status() == 409
  refused.text_at("error")
}

// Expects a closing to be refused because it would leave October unbilled.
fn expect_october_first(month: Str) {
  expect refusal(month) == "out_of_order"
  expect post_closing(month).text_at("message").contains("2026-10")
}

fn set_clock(to: Str) { move_clock(time_of(to) - Moment.from_ms(checkpoint().at)) }

test "a month closes 72 hours after its end, in order, and if it has prices" {
  with_server(() => {
    _ = acme_and_bolt()
    set_clock("2026-11-03 23:59:59")
    expect refusal("2026-10") == "too_early"
    expect refusal("2026-09") == "no_prices"
    expect refusal("2027-01") == "too_early" and refusal("9999-12") == "too_early"
    expect operator().get("/invoices/2026-10").status() == 404

    set_clock("2026-11-04 00:00")
    expect close_month("2026-10") == (1, 10_379)
    expect refusal("2026-09") == "out_of_order" and refusal("2026-12") == "too_early"

    set_clock("2027-01-04 00:00")
    expect refusal("2026-12") == "out_of_order"

    // A closed month stays closed if the clock is set back.
    set_clock("2026-11-01 00:00")
    expect post_closing("2026-10").status() == 200
  })
}

test "the 72 hours before a month can close begin at its local end" {
  with_server(() => {
    _ = acme_and_bolt()
    start(["TIME_ZONE=America/New_York"])
    set_clock("2026-11-04 03:59:59")
    expect refusal("2026-10") == "too_early"
    set_clock("2026-11-04 04:00")
    expect close_month("2026-10") == (1, 10_379)
  })
}

test "the first closing is refused while an earlier month has prices" {
  with_server(() => {
    _ = acme_with_lookalikes(["2026-10", "2026-11"])
    expect_october_first("2026-11")
    expect operator().get("/invoices/2026-11").status() == 404
    expect close_month("2026-10") == (1, 10_000) and close_month("2026-11") == (1, 10_000)
  })
}

test "a refusal to skip a priced month comes after too_early, and before no_prices" {
  with_server(() => {
    sell_permit(acme_with_lookalikes(["2026-10"]), "2026-11", 1)
    expect_october_first("2026-11")
    expect refusal("2026-11?skip_earlier=true") == "no_prices"
    expect refusal("2027-03") == "too_early" and refusal("2027-03?skip_earlier=true") == "too_early"
  })
}

test "an earlier month with a permit and no prices doesn't stop the first closing" {
  with_server(() => {
    sell_permit(acme_with_lookalikes(["2026-11"]), "2026-10", 1)
    expect close_month("2026-11") == (1, 10_000)
  })
}

test "an operator can skip the earlier months on purpose" {
  with_server(() => {
    _ = acme_with_lookalikes(["2026-11", "2026-10", "2026-12"])
    for option in ["", "?skip_earlier=false"] { expect_october_first("2026-12{option}") }
    expect post_closing("2026-12?skip_earlier=perhaps").status() == 400
    expect close_month("2026-11?skip_earlier=true") == (1, 10_000)
    for option in ["", "?skip_earlier=true"] {
      expect post_closing("2026-11{option}").status() == 200
      expect refusal("2026-10{option}") == "out_of_order"
    }
  })
}

test "once a month is closed, skip_earlier skips nothing" {
  with_server(() => {
    _ = acme_with_lookalikes(["2026-10", "2026-11", "2026-12"])
    close_month("2026-10")
    expect refusal("2026-12?skip_earlier=true") == "out_of_order"
  })
}

test "a refused closing spells a month as its path does" (month: YearMonth) {
  expect "{spell(month)}" == "{month}"
}

test "a draft isn't issued if another month was closed since" {
  (october, november) = (YearMonth { year: 2026, month: 10 }, YearMonth { year: 2026, month: 11 })
  approval = Approval { follows: none, skip_earlier: false }
  drafted = Draft { approval, closed_at: Moment.epoch(), invoices: [] }
  var state = State {}
  _ = billing.issue(edit state, october, drafted)
  expect billing.issue(edit state, november, drafted) fails error.Error { status: 503, .. }
}

// Drawn lists are mostly too short for two prices and a closing, so this goes by seeds.
test "in any order of prices and closings, only an operator's word leaves a month unbilled" {
  var rng = random.new(u64(each(0..40)))
  months: [Str] = ["2026-10", "2026-11", "2026-12"]
  options: [Str] = ["", "?skip_earlier=false", "?skip_earlier=true"]
  with_server(() => {
    var priced = List<Int>(), closed = List<Int>()
    for _ in 0..10 {
      (month, option) = (rng.below(3), options[rng.below(3)])
      if rng.below(2) == 0 {
        set_prices(months[month])
        priced.push(month)
        continue
      }

      reply = post_closing("{months[month]}{option}")
      lost = priced.filter(it => it < month and closed.is_empty() and not option.ends_with("true"))
      if closed.has(month) {
        expect reply.status() == 200
      } else if lost.min() is some(earliest) {
        expect reply.status() == 409 and reply.text_at("error") == "out_of_order"
        expect reply.text_at("message").contains(months[earliest])
      } else if priced.has(month) and (closed.is_empty() or closed.last() == month - 1) {
        expect reply.status() == 201
        closed.push(month)
      } else {
        expect reply.status() == 409
      }

      for any_month in 0..3 {
        status = operator().get("/invoices/{months[any_month]}").status()
        expect status == if closed.has(any_month) { 200 } else { 404 }
      }
    }
  })
}

test "a month that's priced while the first closing is under way isn't skipped" {
  with_server(() => {
    _ = acme_with_lookalikes(["2026-11"])
    (closing, was_open_once_priced) = simulate(
      only: [],
      () => tasks.all(
        () => post_closing("2026-11").status(),
        () => {
          set_prices("2026-10")
          operator().get("/invoices/2026-11").status() == 404
        },
      ),
    )

    expect closing == 409 or (closing == 201 and not was_open_once_priced)
  })
}
