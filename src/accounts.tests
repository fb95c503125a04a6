import json
import server/scenarios { anonymous, kill, start }
import ./scenes { open_account, operator, with_server }

with scenarios

test "only an operator opens an account, and a repeat after a crash opens no other" {
  with_server(() => {
    expect anonymous().post("/accounts", `{"name":"Acme"}`).status() == 401
    expect operator().post("/accounts", `{"name":""}`).status() == 400

    retrying = operator().with_header("idempotency-key", "k")
    id = retrying.post("/accounts", `{"name":"Acme"}`).text_at("id")
    kill()
    start([])
    expect retrying.post("/accounts", `{"name":"Acme"}`).text_at("id") == id
  })
}

test "accounts are listed in pages, oldest first" {
  with_server(() => {
    paths = ["A", "B", "C"].map(name => open_account(name))
    expect operator().get(paths[1]).text_at("name") == "B"
    expect operator().get("/accounts/nobody").status() == 404

    first = operator().get("/accounts?limit=2")
    expect first.int_at("items.size") == 2
    last = operator().get("/accounts?limit=2&cursor={first.text_at("next")}")
    expect last.text_at("items.0.name") == "C" and last.json_at("next") == "null"
  })
}

test "an account's name has at most 200 characters, however many bytes they take" {
  with_server(() => {
    (length, status) = each((200, 201), (201, 400))
    body = json.object().put("name", "Ü".repeat(length)).finish()
    expect operator().post("/accounts", body).status() == status
  })
}
