// What a balance shows, and how late reports and batches rework the payments.
import server/scenarios { move_clock }
import ./support/calls {
  TestBatch, add_customer, balance, correct_batch, issue, report, sales, short, usage,
}
import ./support/replies { payments, totals }
import ./support/setup { batch_to_april, february, in_2026, in_march, with_acme }

test "a balance shows each batch, and what will lapse next" with scenarios {
  with_acme(() => {
    _ = issue(TestBatch { id: "b1", kind: "promotional", products: ["render"] })
    _ = report("r1", february(3), 30)
    _ = report("s1", february(3), 4, product: "search")
    expect balance("?at={february(20)}").body
      == `{"at":"2027-02-20T00:00:00.000Z","issued":100,"spent":30,"lapsed":0,"remaining":70,`
        + `"available":70,"unpaid":4,`
        + `"next_lapse":{"at":"2027-04-01T00:00:00.000Z","credits":70,"batches":["b1"]},`
        + `"batches":[{"id":"b1","revision":0,"kind":"promotional","products":["render"],`
        + `"starts_at":"2027-02-01T00:00:00.000Z","expires_at":"2027-04-01T00:00:00.000Z",`
        + `"issued":100,"spent":30,"lapsed":0,"remaining":70}]}`

    expect totals(balance("?at={february(2)}")) == [0, 0, 100, 0]
    expect totals(balance("?at={february(3)}")) == [30, 0, 70, 4]
    expect balance("?at=yesterday").status() == 400
    expect sales().get("/customers/nobody/balance").status() == 404
  })
}

test "a balance is the same whichever copy of a repeated batch came first" with scenarios {
  with_acme(() => {
    _ = add_customer("bolt")
    one = TestBatch { id: "b1", products: ["render", "search"] }
    other = TestBatch { id: "b1", products: ["search", "render"] }
    expect [issue(one).status(), issue(other).status()] == [201, 200]
    expect [issue(other, "bolt").status(), issue(one, "bolt").status()] == [201, 200]

    query = "?at={february(20)}"
    expect sales().get("/customers/bolt/balance{query}").body == balance(query).body
    expect balance().json_at("batches.0.products") == `["render","search"]`
  })
}

test "credits lapse as time passes, and a late report can still spend them" with scenarios {
  with_acme(() => {
    _ = issue(TestBatch { id: "b1" })
    expect totals(balance()) == [0, 0, 100, 0]

    move_clock(24h * 40)
    expect totals(balance()) == [0, 100, 0, 0] and balance().json_at("next_lapse") == "null"

    _ = report("r1", february(3), 30)
    expect totals(balance()) == [30, 70, 0, 0]
  })
}

test "a new batch pays for unpaid usage only if it was valid at the time" with scenarios {
  with_acme(() => {
    _ = report("r1", february(3), 30)
    _ = issue(TestBatch { id: "after", starts_at: february(4) })
    expect totals(balance()) == [0, 0, 100, 30]

    _ = issue(TestBatch { id: "backdated", starts_at: february(3) })
    expect totals(balance()) == [30, 0, 170, 0]
  })
}

test "a late report reworks what paid for the uses after it" with scenarios {
  with_acme(() => {
    _ = issue(TestBatch { id: "bought" })
    _ = issue(TestBatch { id: "promo", kind: "promotional", credits: 50, expires_at: february(15) })
    _ = report("r2", february(10), 40)
    _ = report("r3", february(20), 90)
    expect payments(usage()) == ["r3: bought 90", "r2: promo 40"]
    expect totals(balance()) == [130, 10, 10, 0]

    _ = report("r1", february(5), 30)
    reworked: List<Text> = ["r3: bought 80, unpaid 10", "r2: promo 20, bought 20", "r1: promo 30"]
    expect payments(usage()) == reworked
    expect totals(balance()) == [150, 0, 0, 10]

    _ = report("r1", february(5), 30)
    expect payments(usage()) == reworked
  })
}

test "case matters in a product's name, and in the order of uses at one moment" with scenarios {
  with_acme(() => {
    _ = issue(TestBatch { ..batch_to_april(100), products: ["Render", "Render"] })
    expect in_march().json_at("batches.0.products") == `["Render"]`
    _ = report("r1", in_2026("01-10"), 60)
    expect (in_march().int_at("available"), in_march().int_at("unpaid")) == (100, 60)

    _ = correct_batch("A", short(1, [("products", `["render"]`)]))
    expect (in_march().int_at("available"), in_march().int_at("unpaid")) == (40, 0)

    expect report("R1", in_2026("01-10"), 60).status() == 201
    expect payments(usage()) == ["r1: A 40, unpaid 20", "R1: A 60"]
  })
}

test "a use that's dated a little ahead is in the usage before it's in the balance" with scenarios {
  with_acme(() => {
    _ = issue(TestBatch { ..batch_to_april(100), expires_at: "2100-01-01T00:00:00Z" })
    soon = "2027-03-01T09:04:00Z"
    expect report("r1", soon, 100).status() == 201
    expect payments(usage()) == ["r1: A 100"]

    (now, then) = (balance(), balance("?at={soon}"))
    expect (now.int_at("spent"), now.int_at("available")) == (0, 100)
    expect (then.int_at("spent"), then.int_at("available")) == (100, 0)
  })
}
