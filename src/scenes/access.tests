// Who may call each route, and that no customer learns anything of another.
import json
import server/access_test
import server/request_search
import server/scenarios { anonymous }
import server/two_worlds
import ./support/calls {
  TestBatch, add_customer, client, correct_batch, correct_report, forgeries_of, issue, new_credits,
  report, report_body, sales, second_page_of, use_correction, void_body, with_new_key,
}
import ./support/replies { is_bad_from }
import ./support/setup { add_history, february, with_acme, with_server }

test "a stranger can't add a customer" with scenarios {
  with_server(() => {
    for stranger in [anonymous(), client("mallory")] {
      expect stranger.post("/customers", `{"id":"acme"}`).status() == 401
    }
  })
}

test "a product can't issue credits, and sales staff can't report usage" with scenarios {
  with_acme(() => {
    batch = json.encode(TestBatch { id: "b1" })
    expect client("render").post("/customers/acme/batches", batch).status() == 403
    expect client("render").post("/customers", `{"id":"bolt"}`).status() == 403
    expect report("r1", february(3), 5, product: "sam").status() == 403
  })
}

test "a customer and a product that share a name are still different callers" with scenarios {
  with_server(() => {
    _ = add_customer("render")
    expect client("render").get("/customers/render/balance").status() == 403

    body = `{"id":"r1","used_at":"2027-02-03T00:00:00Z","credits":1}`
    expect with_new_key("render").post("/customers/render/usage", body).status() == 403
  })
}

test "each route admits just the callers that README.md lists" with scenarios {
  with_acme(() => {
    _ = add_customer("bolt")
    callers = [
      ("sales", sales()),
      ("product", client("render")),
      ("owner", with_new_key("acme")),
      ("other", with_new_key("bolt")),
    ]

    // A new key revokes the owner's, so it's last.
    for (method, path, body, admitted) in [
      ("GET", "/acme/balance", "", "sales owner"),
      ("GET", "/acme/usage", "", "sales owner"),
      ("GET", "/acme/corrections", "", "sales owner"),
      ("POST", "", `{"id":"cogs"}`, "sales"),
      ("POST", "/acme/batches", json.encode(TestBatch { id: "b1" }), "sales"),
      ("POST", "/acme/batches/b1/corrections", void_body(1), "sales"),
      ("POST", "/acme/usage", report_body("r1", february(3), 5), "product"),
      ("POST", "/acme/usage/r1/corrections", void_body(1), "product"),
      ("POST", "/acme/key", "", "sales"),
    ] {
      success = if method == "GET" { 200 } else { 201 }
      expect anonymous().call(method, "/customers{path}", body).status() == 401
      for (name, caller) in reverse callers {
        expect caller.call(method, "/customers{path}", body).status()
          == if admitted.words().has(name) { success } else { 403 }
      }
    }
  })
}

test "nothing that a customer is sent depends on another's batches, usage or corrections"
    with scenarios {
  set_time_limit(5m)
  (other, list) = (each("acm", "acme2"), each("usage", "corrections"))
  two_worlds.run(with_acme, worlds => {
    _ = add_customer(other)
    _ = add_history("acme", 60)
    _ = add_history(other, 7)
    (own_cursor, stolen_cursor) = (second_page_of("acme", list), second_page_of(other, list))
    (acme, owner) = (with_new_key("acme"), with_new_key(other))
    _ = worlds.secretly(owner, [acme, anonymous()], () => {
      _ = issue(TestBatch { id: "secret-batch", expires_at: february(9) }, other)
      _ = correct_batch("b1", void_body(7, "secret-reason"), other)
      _ = correct_report("r1", void_body(7, "secret-reason"), customer: other)
      _ = report("secret-newest", february(8), 5, customer: other)
      report("secret-oldest", "2027-01-01T00:00:00Z", 5, customer: other)
    })

    for cursor in [own_cursor, stolen_cursor] {
      for sent in [copy cursor] + forgeries_of(cursor) {
        page = acme.get("/customers/acme/{list}?limit=2&from={sent}")
        expect if sent == "" or sent == own_cursor {
          page.status() == 200
        } else {
          is_bad_from(page)
        }
      }
    }
  })
}

test "a customer can't tell whether another exists" with scenarios {
  two_worlds.run(with_acme, worlds => {
    _ = worlds.secretly(sales(), [with_new_key("acme"), anonymous()], () => add_customer("acme2"))
    worlds.also_get([
      "/customers/acme2/balance", "/customers/acme2/usage", "/customers/acme2/corrections",
    ])
  })
}

// The next two tests find each route by themselves, including any that's added later.
fn set_up_customer(name: Str) -> access_test.Customer {
  _ = add_customer(name)
  _ = issue(TestBatch { id: "{name}-batch", credits: 3 }, name)
  _ = report("{name}-report", february(3), 2, customer: name)
  _ = correct_batch(
    "{name}-batch",
    TestBatch { id: "", credits: 4 }.correction(1, "{name}'s typo"),
    name,
  )
  _ = correct_batch("{name}-batch", new_credits(2, 5, "{name}'s change"), name)
  _ = correct_report(
    "{name}-report",
    use_correction(1, february(4), 1, "{name}'s slip"),
    customer: name,
  )
  _ = issue(TestBatch { id: "{name}-void" }, name)
  _ = correct_batch("{name}-void", void_body(2), name)
  _ = correct_report("{name}-void", void_body(2), customer: name)
  _ = report("{name}-later", february(5), 1, customer: name)
  person = with_new_key(name)

  // These tests can't make up a `from` that a list will take.
  for list in ["usage", "corrections"] {
    expect person.get("/customers/{name}/{list}?from={second_page_of(name, list)}").status() == 200
  }

  access_test.Customer {
    people: [person],
    staff: [sales(), client("render")],
    staff_only: ["POST /*"],
  }
}

test "each route keeps customers apart" with scenarios {
  set_time_limit(5m)
  access_test.run(with_server, set_up_customer)
}

test "no sequence of requests breaks a rule" (seed: request_search.Seed) with scenarios {
  request_search.run(with_server, seed, set_up_customer)
}
