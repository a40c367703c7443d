// The callers in a scene, and a function for each request that they make. Unless it says otherwise,
// a request is about the customer acme.
import json
import server/scenarios { Reply, TestClient, as_user }

pub fn token_of(name: Str) -> Text { "{name}-0123456789abcdef" }

pub fn client(name: Str) -> TestClient {
  as_user(name).with_header("authorization", "Bearer {token_of(name)}")
}

pub fn sales() -> TestClient { client("sam") }

pub fn add_customer(id: Str) -> Reply { sales().post("/customers", "\{\"id\":\"{id}\"}") }

pub fn with_new_key(customer: Str) -> TestClient {
  as_user(customer).with_login(sales().post("/customers/{customer}/key", ""), token_at: "key")
}

pub data TestBatch is json.Json {
  id: Text,
  kind: Text = "purchased",
  credits: Int = 100,
  starts_at: Text = "2027-02-01T00:00:00.000Z",
  expires_at: Text = "2027-04-01T00:00:00.000Z",
  products: List<Text> = ["render", "search"],
}

pub fn issue(batch: TestBatch, customer: Str = "acme") -> Reply {
  sales().post("/customers/{customer}/batches", json.encode(batch))
}

pub fn report_body(id: Str, used_at: Str, credits: Int) -> Text {
  json.object().put("id", id).put("used_at", used_at).put("credits", credits).finish()
}

pub fn report(
  id: Str,
  used_at: Str,
  credits: Int,
  product: Str = "render",
  customer: Str = "acme",
) -> Reply {
  client(product).post("/customers/{customer}/usage", report_body(id, used_at, credits))
}

pub fn void_body(revision: Int, reason: Str = "typo") -> Text {
  json.object().put("revision", revision).put("reason", reason).put("void", true).finish()
}

pub fn TestBatch.correction(self, revision: Int, reason: Str = "typo") -> Text {
  json.object()
    .put("revision", revision)
    .put("reason", reason)
    .put("kind", @kind)
    .put("credits", @credits)
    .put("starts_at", @starts_at)
    .put("expires_at", @expires_at)
    .put("products", @products)
    .finish()
}

// A correction that gives these fields, as names and JSON.
pub fn short(revision: Int, fields: [(Str, Str)], reason: Str = "typo") -> Text {
  given = fields.map(((name, value)) => ",\"{name}\":{value}").join("")
  "\{\"revision\":{revision},\"reason\":{json.quote(reason)}{given}}"
}

pub fn new_credits(revision: Int, credits: Int, reason: Str = "typo") -> Text {
  short(revision, [("credits", "{credits}")], reason)
}

pub fn use_correction(revision: Int, used_at: Str, credits: Int, reason: Str = "typo") -> Text {
  json.object()
    .put("revision", revision)
    .put("reason", reason)
    .put("used_at", used_at)
    .put("credits", credits)
    .finish()
}

pub fn correct_batch(id: Str, body: Str, customer: Str = "acme") -> Reply {
  sales().post("/customers/{customer}/batches/{id}/corrections", body)
}

pub fn correct_report(
  id: Str,
  body: Str,
  product: Str = "render",
  customer: Str = "acme",
) -> Reply {
  client(product).post("/customers/{customer}/usage/{id}/corrections", body)
}

pub fn balance(query: Str = "") -> Reply { sales().get("/customers/acme/balance{query}") }

pub fn usage(query: Str = "") -> Reply { sales().get("/customers/acme/usage{query}") }

pub fn corrections(query: Str = "") -> Reply { sales().get("/customers/acme/corrections{query}") }

pub fn second_page_of(customer: Str, list: Str) -> Text {
  sales().get("/customers/{customer}/{list}?limit=1").text_at("next")
}

// Cursors that are nearly right: cut short, or with one character changed.
pub fn forgeries_of(cursor: Str) -> List<Text> {
  List.filled_by(cursor.size, at => "{cursor[..at]}")
    + List.filled_by(cursor.size, at => "{cursor[..at]}1{cursor[at + 1..]}")
}
