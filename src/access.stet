// Who is calling, and what they may do.
import codec
import error
import server/auth
import server/config
import server/http
import server/verbs
import ./reading { Kind }
import ./state { database }

// The server library ranks callers by a number, and a higher one includes the lower ones.
const customer_role = 0
pub const gate_role = 1
pub const operator_role = 2

// Someone who works for the garage.
pub type Operator = http.Staff<Text>

// A gate or an operator.
pub type Reporter = verbs.HasRole<Text, gate_role>

pub fn permit_report(reporter: Reporter, kind: Kind) {
  if not kind.is_from_gate and reporter.caller.role < operator_role {
    fail error.forbidden("a gate can only report entries and exits")
  }
}

pub type Tokens { operators: config.Tokens, gates: config.Tokens }

pub fn Tokens.from_env() -> Tokens {
  Tokens {
    operators: config.tokens_from_env("OPERATOR_TOKENS"),
    gates: config.tokens_from_env("GATE_TOKENS"),
  }
}

pub fn sign_in(tokens: Tokens, request: http.SignInRequest) -> auth.SignIn<Text> {
  // Gates come first, so that a token that's in both lists by mistake gets the lesser role.
  if auth.verify_token(request.bearer(), tokens.gates) is some(proof) {
    return auth.by_proof_lookup(proof, gate => :found("gate:{gate.id}", gate_role))
  }

  if auth.verify_token(request.bearer(), tokens.operators) is some(proof) {
    return auth.by_proof_lookup(proof, operator => :found("operator:{operator.id}", operator_role))
  }

  auth.by_hash(request.bearer(), hash => {
    state = database.state()
    (account, _) = state.accounts.find(it => it.key_hash, codec.hex(hash)) else return :unknown
    :found(customer_id(account), customer_role)
  })
}

fn customer_id(account: Str) -> Text { "customer:{account}" }

// Someone who may read the account in the request's path.
pub check Viewer { pub readonly account: Text, pub readonly is_operator: Bool }

pub data InAccount { account: Text }

pub Viewer is verbs.Caller<Text> {
  checks = ["operator or the account's customer"]
  may_write = false
  fn admit(take by: http.SignedIn<Text>, given: InAccount, edit _tx: verbs.NoDatabase) -> Viewer {
    claim succeeds == (by.role >= operator_role or by.id == "customer:{given.account}")
    claim if succeeds { result.account == given.account }
    claim if succeeds { result.is_operator == (by.role >= operator_role) }

    // Someone else's account gets 404, as if it didn't exist.
    is_operator = by.role >= operator_role
    if not is_operator and by.id != customer_id(given.account) { fail error.not_found() }
    Viewer { account: given.account, is_operator }
  }
}
