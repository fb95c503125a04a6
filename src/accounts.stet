// The routes for accounts.
import json { Json }
import server/http { Created, Reply, Request, Response }
import server/verbs { Verbs }
import ./access { Operator }
import ./state { Account, AccountName, database }

pub fn add_routes(edit router: http.Router<Text>) { router.write("POST /accounts", create) }

data NewAccount is Json { name: AccountName }
data AccountView is Json { id: Text, name: Text }

fn create(operator: Operator, request: Request, new: NewAccount) -> Response {
  database.write(request, operator, (state, tx) => {
    id = tx.new_id()
    state.accounts.insert(id, Account { name: new.name })
    Created(AccountView { id, name: new.name }).respond()
  })
}
