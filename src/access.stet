// Who is calling, and what they may do.
import server/auth
import server/config
import server/http
import server/verbs

// The server library ranks callers by a number, and a higher one includes the lower ones.
pub const operator_role = 2

// Someone who works for the garage.
pub type Operator = http.Staff<Text>

pub type Tokens { operators: config.Tokens }

pub fn Tokens.from_env() -> Tokens {
  Tokens { operators: config.tokens_from_env("OPERATOR_TOKENS") }
}

pub fn sign_in(tokens: Tokens, request: http.SignInRequest) -> auth.SignIn<Text> {
  auth.by_proof_lookup(
    auth.verify_token(request.bearer(), tokens.operators),
    operator => :found("operator:{operator.id}", operator_role),
  )
}

// Someone who may read the account in the request's path.
pub check Viewer { pub account: Text }

pub data InAccount { account: Text }

pub Viewer is verbs.Caller<Text> {
  checks = ["operator"]
  role = operator_role
  may_write = false
  fn admit(take _by: http.SignedIn<Text>, given: InAccount, edit _tx: verbs.NoDatabase) -> Viewer {
    Viewer { account: given.account }
  }
}
