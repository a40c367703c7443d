// Who is calling, and what they may do. A handler takes one of this module's callers as its first
// parameter, and never tests a role itself.
import error
import server/auth
import server/config
import server/http { SignedIn }
import server/verbs

// Roles aren't ranks, so each caller below asks for an exact one. A caller's id begins with their
// role's name, since the library takes callers who have the same id for one person.
pub table Role | number: Int {
  sales        | 2
}

fn Role.caller_id(self, name: Str) -> Text { "{@name}:{name}" }

// The tokens that the operator has given out.
pub type Tokens { sales: config.Tokens }

pub fn Tokens.from_env() -> Tokens { Tokens { sales: config.tokens_from_env("SALES_TOKENS") } }

pub fn sign_in(tokens: Tokens, request: http.SignInRequest) -> auth.SignIn<Text> {
  sign_in_as(:sales, auth.verify_token(request.bearer(), tokens.sales))
}

fn sign_in_as(role: Role, proof: auth.Proof?) -> auth.SignIn<Text> {
  auth.by_proof_lookup(proof, proved => :found(role.caller_id(proved.subject), role.number))
}

// A member of the sales staff, who works with every customer.
pub check Sales { pub readonly caller: SignedIn<Text> }

pub Sales is verbs.Caller<Text> {
  checks = ["sales"]

  fn admit(take by: SignedIn<Text>, _given: (), edit _tx: verbs.NoDatabase) -> Sales {
    claim succeeds == (by.role == Role.sales.number)

    if by.role != Role.sales.number { fail error.forbidden("only sales staff may do that") }
    Sales { caller: by }
  }
}
