// The routes for accounts.
import codec
import json { Json }
import server/auth
import server/http { Created, Reply, Request, Response }
import server/verbs { Verbs }
import ./access { Operator, Viewer }
import ./paging
import ./state { Account, AccountName, database }

pub fn add_routes(edit router: http.Router<Text>) {
  router.write("POST /accounts", create)
  router.read("GET /accounts", list)
  router.read("GET /accounts/:account", show)
  router.write("POST /accounts/:account/key", issue_key)
  router.write("DELETE /accounts/:account/key", revoke_key)
}

data NewAccount is Json { name: AccountName }
data AccountView is Json { id: Text, name: Text }

fn create(operator: Operator, request: Request, new: NewAccount) -> Response {
  database.write(request, operator, (state, tx) => {
    id = tx.new_id()
    state.accounts.insert(id, Account { name: new.name })
    Created(AccountView { id, name: new.name }).respond()
  })
}

fn list(_: Operator, request: Request, wanted: paging.Wanted) -> Response {
  database.read(request, state => {
    paging.reply(state.accounts.all().page(wanted.cursor, wanted.limit, (id, account) => {
      AccountView { id, name: account.name }
    }))
  })
}

fn show(viewer: Viewer) -> AccountView {
  AccountView { id: viewer.account, name: database.state().account(viewer.account).name }
}

// The new key replaces any earlier one, and this reply is the only time that it's shown.
fn issue_key(operator: Operator, request: Request, account: Str) -> Response {
  database.write(request, operator, (state, _) => {
    key = auth.new_token()
    state.accounts.put(account, Account { ..state.account(account), key_hash: codec.hex(key.hash) })
    http.json(201, json.object().put("account", account).finish()).with_token("key", key)
  })
}

fn revoke_key(operator: Operator, request: Request, account: Str) -> Response {
  database.write(request, operator, (state, _) => {
    state.accounts.put(account, Account { ..state.account(account), key_hash: none })
    http.empty(204)
  })
}
