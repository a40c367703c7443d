// These tests run the real server on a simulated network, disk and clock.
import server/scenarios { Reply, TestClient, anonymous, as_user, kill, start }

fn token_of(name: Str) -> Text { "{name}-0123456789abcdef" }

fn with_server(scene: fn()) {
  scenarios.run(main, settings: ["SALES_TOKENS=sam:{token_of("sam")}"], scene)
}

fn client(name: Str) -> TestClient {
  as_user(name).with_header("authorization", "Bearer {token_of(name)}")
}

fn sales() -> TestClient { client("sam") }

fn add_customer(id: Str) -> Reply { sales().post("/customers", "\{\"id\":\"{id}\"}") }

test "a customer is added once, and survives a crash" with scenarios {
  with_server(() => {
    expect add_customer("acme").status() == 201
    kill()
    start([])
    expect add_customer("acme").status() == 200
    expect add_customer("a/b").status() == 400
  })
}

test "a stranger can't add a customer" with scenarios {
  with_server(() => {
    for stranger in [anonymous(), client("mallory")] {
      expect stranger.post("/customers", `{"id":"acme"}`).status() == 401
    }
  })
}
