// These tests run the real server on a simulated network, disk and clock.
import server/scenarios { TestClient, anonymous, as_user, kill, start }

with scenarios

fn with_server(scene: fn()) {
  scenarios.run(main, settings: ["OPERATOR_TOKENS=olga:[REDACTED]"], scene)
}

fn operator() -> TestClient {
  as_user("olga").with_header("authorization", "Bearer [REDACTED]")
}

test "only an operator opens an account, and a repeat after a crash opens no other" {
  with_server(() => {
    expect anonymous().post("/accounts", `{"name":"Acme"}`).status() == 401
    expect operator().post("/accounts", `{"name":""}`).status() == 400

    retrying = operator().with_header("idempotency-key", "k")
    id = retrying.post("/accounts", `{"name":"Acme"}`).text_at("id")
    kill()
    start([])
    expect retrying.post("/accounts", `{"name":"Acme"}`).text_at("id") == id
  })
}
