// Who is calling, and what they may do. A handler takes one of this module's callers as its first
// parameter, and never tests a role itself.
import codec
import error
import settings
import server/auth
import server/config
import server/http { SignedIn }
import server/rules
import server/verbs
import ./name { Name }
import ./state { database }

// Roles aren't ranks, so each caller below asks for an exact one. A caller's id begins with their
// role's name, since the library takes callers who have the same id for one person.
pub table Role | number: Int {
  customer     | 0
  product      | 1
  sales        | 2
}

// The checks below, and their claims, tell the roles apart by number alone.
claim Role.all.all_distinct(role => role.number)

fn Role.caller_id(self, name: Str) -> Text { "{@name}:{name}" }

fn Role.name_in(self, caller_id: Str) -> Text {
  caller_id.strip_prefix("{@name}:") else panic("sign_in begins each id with the role's name")
}

// The tokens that the operator has given out.
pub type Tokens { sales: config.Tokens, products: config.Tokens }

pub fn Tokens.from_env() -> Tokens {
  sales = config.tokens_from_env("SALES_TOKENS")
  products = config.tokens_from_env("PRODUCT_TOKENS")
  if products.overlaps(sales) {
    fail settings.invalid("PRODUCT_TOKENS", "has a token that's also in SALES_TOKENS")
  }

  if products.names().any(product => Name.of(product) is none) {
    fail settings.invalid("PRODUCT_TOKENS", "has a product name that no batch could list")
  }

  Tokens { sales, products }
}

pub fn sign_in(tokens: Tokens, request: http.SignInRequest) -> auth.SignIn<Text> {
  if auth.verify_token(request.bearer(), tokens.products) is some(proof) {
    return sign_in_as(:product, proof)
  }

  if auth.verify_token(request.bearer(), tokens.sales) is some(proof) {
    return sign_in_as(:sales, proof)
  }

  auth.by_hash(request.bearer(), hash => {
    (id, _) =
      database.state().customers.find(it => it.key_hash, codec.hex(hash)) else return :unknown
    :found(Role.customer.caller_id(id), Role.customer.number)
  })
}

fn sign_in_as(role: Role, proof: auth.Proof) -> auth.SignIn<Text> {
  auth.by_proof_lookup(proof, proved => :found(role.caller_id(proved.subject), role.number))
}

// The author of a write whose own id tells a repeat. The library would otherwise store each
// idempotency-key that's sent, and refuse a caller's writes once they had 100,000 in a day.
pub fn without_idempotency_key(caller: SignedIn<Text>) -> rules.Actor<Text> {
  rules.caller(caller).ignore_idempotency_key()
}

// A member of the sales staff, who works with every customer.
pub check Sales { pub readonly caller: SignedIn<Text> }

pub Sales is verbs.Caller<Text> {
  checks = ["sales"]

  fn admit(take by: SignedIn<Text>, _given: (), edit _tx: verbs.NoDatabase) -> Sales {
    claim succeeds == (by.role == Role.sales.number)

    if by.role != Role.sales.number { fail error.forbidden("only sales staff may do that") }
    Sales { caller: by }
  }
}

pub fn Sales.name(self) -> Text { Role.sales.name_in(@caller.id) }

// A server that reports the use of one product, which is the one that its token is for.
pub check ProductServer { pub readonly caller: SignedIn<Text> }

pub ProductServer is verbs.Caller<Text> {
  checks = ["product"]

  fn admit(take by: SignedIn<Text>, _given: (), edit _tx: verbs.NoDatabase) -> ProductServer {
    claim succeeds == (by.role == Role.product.number)

    if by.role != Role.product.number { fail error.forbidden("only a product may do that") }
    ProductServer { caller: by }
  }
}

pub fn ProductServer.product(self) -> Text { Role.product.name_in(@caller.id) }

// Someone who may see the credits of the customer that the path names.
pub check Viewer { pub readonly customer: Text }

data CustomerPath { customer: Text }

pub Viewer is verbs.Caller<Text> {
  checks = ["viewer"]

  fn admit(take by: SignedIn<Text>, path: CustomerPath, edit _tx: verbs.NoDatabase) -> Viewer {
    claim succeeds
      == (by.role == Role.sales.number
        or (by.role == Role.customer.number and by.id == "customer:{path.customer}"))

    claim if succeeds { result.customer == path.customer }

    // This doesn't look the customer up, so a refusal doesn't tell whether they exist.
    is_own = by.role == Role.customer.number and by.id == Role.customer.caller_id(path.customer)
    if not is_own and by.role != Role.sales.number {
      fail error.forbidden("those credits aren't yours to see")
    }

    Viewer { customer: path.customer }
  }
}
