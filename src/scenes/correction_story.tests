// One customer's story, in which full corrections and voids of every kind build on each other.
import server/scenarios { TestClient, kill, start }
import ./support/calls {
  TestBatch, add_customer, client, correct_batch, correct_report, issue, report, sales, usage,
  use_correction, void_body, with_new_key,
}
import ./support/replies { expect_pages, is_refusal, listed, payments, standing, totals }
import ./support/setup { batch_a, batch_b, in_2026, in_march, with_acme }

// The list at the end of the story, which reads it twice.
fn expect_seven_listed(acme: TestClient) {
  all = acme.get("/customers/acme/corrections")
  expect listed(all) == [
    "batch A 2", "batch A 1", "search r2 1", "render r3 1", "render r1 1", "render r1 2",
    "batch B 1",
  ]
  expect all.json_at("corrections.2.original") == "null"
  expect all.json_at("corrections.3.contents") == "null"
  expect all.json_at("corrections.3.original")
    == `{"used_at":"2026-01-05T00:00:00.000Z","credits":40}`
  expect all.int_at("corrections.6.contents.credits") == 500
  expect all.int_at("corrections.6.original.credits") == 500_000

  expect_pages(
    listed(all),
    3,
    paging => acme.get("/customers/acme/corrections?{paging}"),
    page => listed(page),
  )
}

test "a customer's mistakes are put right, and their list shows each correction" with scenarios {
  with_acme(() => {
    acme = with_new_key("acme")

    // A batch and a report each have a typo, which is put right.
    _ = issue(batch_a())
    _ = issue(batch_b(500_000))
    _ = report("r1", in_2026("01-10"), 13_000)
    _ = report("r2", in_2026("01-20"), 60)

    expect standing(correct_batch("B", batch_b(500).correction(1))) == (201, 1)
    expect payments(usage()) == ["r2: unpaid 60", "r1: A 100, B 500, unpaid 12400"]
    expect in_march().int_at("issued") == 600 and totals(in_march()) == [600, 0, 0, 12_460]
    expect listed(in_march(), "batches") == ["batch A 0", "batch B 1"]

    expect standing(correct_report("r1", use_correction(2, in_2026("02-10"), 130))) == (201, 2)
    expect payments(usage()) == ["r1: B 130", "r2: A 60"]
    expect listed(usage(), "usage") == ["render r1 2", "render r2 0"]
    expect totals(in_march()) == [190, 40, 370, 0]

    // What comes late or twice changes nothing.
    shown = (in_march().body, usage().body)
    expect standing(correct_report("r1", void_body(1))) == (201, 2)
    expect report("r1", in_2026("01-10"), 13_000).status() == 200
    expect standing(correct_report("r1", use_correction(2, in_2026("02-10"), 130))) == (200, 2)
    other = use_correction(2, in_2026("02-10"), 131)
    expect is_refusal(correct_report("r1", other), 409, "revision_reused")
    expect is_refusal(report("r1", in_2026("02-10"), 130), 409, "id_reused")
    expect (in_march().body, usage().body) == shown

    // A correction counts even if it comes before its report.
    expect correct_report("r3", void_body(1)).status() == 201
    expect report("r3", in_2026("01-05"), 40).status() == 201
    expect (in_march().body, usage().body) == shown

    expect correct_report("r2", use_correction(1, in_2026("01-15"), 25), "search").status() == 201
    expect payments(usage()) == ["r1: B 130", "r2: A 60", "r2: B 25"]
    expect listed(usage(), "usage") == ["render r1 2", "render r2 0", "search r2 1"]
    expect totals(in_march()) == [215, 40, 345, 0]

    // A batch is voided, and brought back with a later expiry.
    expect correct_batch("A", void_body(1)).status() == 201
    expect listed(in_march(), "batches") == ["batch B 1"]
    expect in_march().int_at("issued") == 500 and totals(in_march()) == [215, 0, 285, 0]

    extended = TestBatch { ..batch_a(), expires_at: in_2026("04-01") }
    expect correct_batch("A", extended.correction(2)).status() == 201
    expect payments(usage()) == ["r1: A 40, B 90", "r2: A 60", "r2: B 25"]
    expect in_march().int_at("issued") == 600 and totals(in_march()) == [215, 0, 385, 0]
    expect in_march().json_at("next_lapse")
      == `{"at":"2026-07-01T00:00:00.000Z","credits":385,"batches":["B"]}`

    // The customer's list has all seven corrections, even after a crash.
    kill()
    start([])
    expect_seven_listed(acme)

    // Corrections that are wrong, or from the wrong caller, are refused and aren't listed.
    expect correct_batch("Z", void_body(1)).status() == 404
    for body in [
      void_body(0),
      void_body(3, ""),
      `{"revision":3,"reason":"typo","void":true,"credits":5}`,
      `{"revision":3,"reason":"typo","credits":5}`,
    ] {
      expect correct_report("r1", body).status() == 400
    }

    instant = TestBatch { ..batch_a(), expires_at: in_2026("01-01") }
    expect correct_batch("A", instant.correction(3)).status() == 400
    ahead = use_correction(3, "2027-03-01T10:00:00Z", 5)
    expect is_refusal(correct_report("r1", ahead), 400, "in_the_future")

    for (caller, path) in [
      (sales(), "usage/r1"),
      (client("render"), "batches/A"),
      (acme, "usage/r1"),
      (acme, "batches/A"),
    ] {
      expect caller.post("/customers/acme/{path}/corrections", void_body(3)).status() == 403
    }

    expect client("render").get("/customers/acme/corrections").status() == 403
    _ = add_customer("bolt")
    bolt = with_new_key("bolt")
    refusal = bolt.get("/customers/acme/corrections")
    expect refusal.status() == 403 and refusal.body == bolt.get("/customers/acme/balance").body

    expect_seven_listed(acme)
  })
}
