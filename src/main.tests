// These tests run the real server on a simulated network, disk and clock.
import json
import server/scenarios { Reply, TestClient, anonymous, as_user, checkpoint, kill, start }

fn token_of(name: Str) -> Text { "{name}-0123456789abcdef" }

fn with_server(scene: fn()) {
  scenarios.run(main, settings: ["SALES_TOKENS=sam:{token_of("sam")}"], scene)
}

fn client(name: Str) -> TestClient {
  as_user(name).with_header("authorization", "Bearer {token_of(name)}")
}

fn sales() -> TestClient { client("sam") }

fn add_customer(id: Str) -> Reply { sales().post("/customers", "\{\"id\":\"{id}\"}") }

test "a customer is added once, and survives a crash" with scenarios {
  with_server(() => {
    expect add_customer("acme").status() == 201
    kill()
    start([])
    expect add_customer("acme").status() == 200
    expect add_customer("a/b").status() == 400
  })
}

test "a stranger can't add a customer" with scenarios {
  with_server(() => {
    for stranger in [anonymous(), client("mallory")] {
      expect stranger.post("/customers", `{"id":"acme"}`).status() == 401
    }
  })
}

data TestBatch is json.Json {
  id: Text,
  kind: Text = "purchased",
  credits: Int = 100,
  starts_at: Text = "2027-02-01T00:00:00.000Z",
  expires_at: Text = "2027-04-01T00:00:00.000Z",
  products: List<Text> = ["render", "search"],
}

fn issue(batch: TestBatch, customer: Str = "acme") -> Reply {
  sales().post("/customers/{customer}/batches", json.encode(batch))
}

fn with_acme(scene: fn()) {
  with_server(() => {
    expect add_customer("acme").status() == 201
    scene()
  })
}

test "a batch is issued once, and its id can't be used for another" with scenarios {
  with_acme(() => {
    since = checkpoint()
    expect issue(TestBatch { id: "b1" }).status() == 201
    expect since.was_logged("issued 100 credits")
    expect issue(TestBatch { id: "b1", products: ["search", "render"] }).status() == 200
    expect issue(TestBatch { id: "b1", credits: 101 }).text_at("error") == "id_reused"
    expect issue(TestBatch { id: "b1" }, "nobody").status() == 404
  })
}

test "a batch that makes no sense is refused, and the reply names the field" with scenarios {
  with_acme(() => {
    good = TestBatch { id: "b1" }
    for (field, bad) in [
      ("id", TestBatch { ..good, id: "" }),
      ("kind", TestBatch { ..good, kind: "gift" }),
      ("credits", TestBatch { ..good, credits: 0 }),
      ("credits", TestBatch { ..good, credits: 1_000_000_001 }),
      ("starts_at", TestBatch { ..good, starts_at: "2027-02-30T00:00:00Z" }),
      ("expires_at", TestBatch { ..good, expires_at: good.starts_at }),
      ("products", TestBatch { ..good, products: [] }),
      ("products", TestBatch { ..good, products: List.filled_by(51, i => "p{i}") }),
    ] {
      refusal = issue(bad)
      expect refusal.status() == 400 and refusal.text_at("field") == field
    }
  })
}
