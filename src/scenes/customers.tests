// Adding a customer, and replacing their key.
import server/scenarios { as_user, kill, start }
import ./support/calls { add_customer, sales, with_new_key }
import ./support/faults { fill_disk }
import ./support/setup { with_acme, with_server }

test "a customer is added once, and survives a crash" with scenarios {
  with_server(() => {
    expect add_customer("acme").status() == 201
    kill()
    start([])
    expect add_customer("acme").status() == 200
    expect add_customer("a/b").status() == 400
  })
}

test "a customer's key shows their own credits, until it's replaced" with scenarios {
  with_acme(() => {
    _ = add_customer("acme2")
    acme = with_new_key("acme")
    for page in ["balance", "usage", "corrections"] {
      expect acme.get("/customers/acme/{page}").status() == 200
      expect acme.get("/customers/acme2/{page}").status() == 403
      expect acme.get("/customers/nobody/{page}").status() == 403
    }

    expect with_new_key("acme").get("/customers/acme/balance").status() == 200
    expect acme.get("/customers/acme/balance").status() == 401
    expect sales().post("/customers/nobody/key", "").status() == 404
  })
}

test "a request for a key that comes twice with one idempotency-key revokes nothing"
    with scenarios {
  with_acme(() => {
    sam = sales().with_header("idempotency-key", "k1")
    acme = as_user("acme").with_login(sam.post("/customers/acme/key", ""), token_at: "key")
    expect sam.post("/customers/acme/key", "").text_at("error") == "already_done"
    expect acme.get("/customers/acme/balance").status() == 200
  })
}

test "a key that has leaked can be revoked while the disk is full" with scenarios {
  with_acme(() => {
    leaked = with_new_key("acme")
    fill_disk()
    expect add_customer("bolt").status() == 507 and add_customer("acme").status() == 200

    reply = sales().post("/customers/acme/key", "")
    expect reply.status() == 201
    acme = as_user("acme").with_login(reply, token_at: "key")
    expect leaked.get("/customers/acme/balance").status() == 401

    scenarios.power_loss()
    start([])
    expect leaked.get("/customers/acme/balance").status() == 401
    expect acme.get("/customers/acme/balance").status() == 200
  })
}
