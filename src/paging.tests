import server/scenarios
import ./scenes { open_account, operator, with_server }

with scenarios

test "a page has 50 items unless a limit is given" {
  with_server(() => {
    for i in 0..51 { _ = open_account("Firm {i}") }
    expect operator().get("/accounts").int_at("items.size") == 50
  })
}

test "a page's limit is from 1 to 200" {
  with_server(() => {
    for list in ["/accounts?", "/readings?month=2026-10&"] {
      for (limit, status) in [(0, 400), (1, 200), (200, 200), (201, 400)] {
        expect operator().get("{list}limit={limit}").status() == status
      }
    }
  })
}
