// Corrections that give only some of a batch's fields.
import json
import server/scenarios { Reply, kill, start }
import ./support/calls {
  TestBatch, balance, correct_batch, correct_report, corrections, issue, new_credits, report, short,
  usage, use_correction, void_body, with_new_key,
}
import ./support/faults { race_then_retry }
import ./support/replies { is_bad_field, is_refusal, listed, payments, standing, totals }
import ./support/setup {
  batch_a, batch_b, batch_to_april, in_2026, in_march, with_acme, with_one_job,
}

test "a correction changes just the fields that it gives, and is listed with all five"
    with scenarios {
  before = [
    ("kind", `"purchased"`),
    ("credits", "100"),
    ("starts_at", `"2027-02-01T00:00:00.000Z"`),
    ("expires_at", `"2027-04-01T00:00:00.000Z"`),
    ("products", `["render","search"]`),
  ]

  given = [
    ("kind", `"promotional"`),
    ("credits", "5"),
    ("starts_at", `"2027-01-01T00:00:00.000Z"`),
    ("expires_at", `"2027-05-01T00:00:00.000Z"`),
    ("products", `["print"]`),
  ]

  with_acme(() => {
    // Each bit of `choice` says whether one field is given.
    for choice in 1..32 {
      id = "b{choice.zero_pad(2)}"
      chosen = List.filled_by(5, at => at).filter(at => ((choice >> at) & 1) == 1)
      after = List.filled_by(5, at => if chosen.has(at) { given[at] } else { before[at] })
      body = short(1, chosen.map(at => given[at]))
      _ = issue(TestBatch { id })
      expect standing(correct_batch(id, body)) == (201, 1)
      expect standing(correct_batch(id, body)) == (200, 1)
      expect standing(correct_batch(id, short(1, after))) == (200, 1)

      (page, shown) = (corrections("?limit=1"), balance())
      for at, (name, value) in after {
        expect page.json_at("corrections.0.contents.{name}") == value
        expect page.json_at("corrections.0.original.{name}") == before[at].1
        expect shown.json_at("batches.0.{if name == "credits" { "issued" } else { name }}") == value
      }

      _ = correct_batch(id, void_body(2))
      expect standing(correct_batch(id, body)) == (200, 2)
    }
  })
}

test "the batch that a short correction comes to is checked as a new one is" with scenarios {
  with_acme(() => {
    _ = issue(TestBatch { id: "b1" })
    too_many = json.encode(List.filled_by(51, i => "p{i}"))
    for (name, value) in [
      ("kind", `"gift"`),
      ("credits", "0"),
      ("credits", "1000000001"),
      ("starts_at", `"0000-01-01T00:00:00+01:00"`),
      ("expires_at", `"9999-12-31T23:59:59-05:00"`),
      ("expires_at", `"2027-02-01T00:00:00Z"`),
      ("products", "[]"),
      ("products", too_many[..]),
    ] {
      refusal = correct_batch("b1", short(1, [(name, value)]))
      expect is_bad_field(refusal, name)
    }

    april = `"2027-04-01T00:00:00Z"`
    expect correct_batch("b1", short(1, [("starts_at", april)])).status() == 400
    expect correct_batch("b1", short(9, [("starts_at", april), ("expires_at", april)])).status()
      == 400
    expect correct_batch("b1", short(1, [("starts_at", april)]), "nobody").status() == 404
    expect correct_batch("b2", short(9, [("starts_at", april)])).status() == 404
    expect listed(corrections()).is_empty()
  })
}

fn lacks_previous(reply: Reply) -> Bool { is_refusal(reply, 409, "previous_revision_missing") }

test "a short correction waits for the revision before it, and keeps that one's values"
    with scenarios {
  with_acme(() => {
    _ = issue(TestBatch { id: "b1" })
    promote = short(2, [("kind", `"promotional"`)])
    expect lacks_previous(correct_batch("b1", promote))

    // A full one may still skip revisions. Short ones that come late don't take its values.
    _ = correct_batch("b1", TestBatch { id: "b1", credits: 9, products: ["print"] }.correction(9))
    shown = in_march().body
    expect lacks_previous(correct_batch("b1", promote))
    expect lacks_previous(correct_batch("b1", new_credits(9, 9)))
    expect standing(correct_batch("b1", new_credits(1, 7))) == (201, 9)
    expect standing(correct_batch("b1", promote)) == (201, 9)
    expect corrections().int_at("corrections.0.contents.credits") == 7
    expect corrections().json_at("corrections.0.contents.products") == `["render","search"]`
    expect in_march().body == shown

    // Revision 1 left the batch purchased, but this would have left it 100 credits too.
    for other in [short(1, [("kind", `"purchased"`)]), new_credits(1, 7, "refund")] {
      expect is_refusal(correct_batch("b1", other), 409, "revision_reused")
    }
  })
}

test "a short correction can't follow a void, but can come late before one" with scenarios {
  with_acme(() => {
    _ = issue(TestBatch { id: "b1" })
    _ = correct_batch("b1", void_body(3))
    expect correct_batch("b1", new_credits(4, 7)).status() == 400
    for revision in [2, 3, 9] {
      expect lacks_previous(correct_batch("b1", new_credits(revision, 7)))
    }

    expect standing(correct_batch("b1", new_credits(1, 7))) == (201, 3)
    expect balance().json_at("batches") == "[]"

    _ = correct_batch("b1", TestBatch { id: "b1" }.correction(5))
    expect correct_batch("b1", new_credits(4, 7)).status() == 400
    expect standing(correct_batch("b1", new_credits(6, 7))) == (201, 6)
  })
}

test "a short correction is told what's missing, though its revision is taken or a void stands"
    with scenarios {
  with_one_job(() => {
    _ = correct_report("job-1", use_correction(1, in_2026("01-10"), 8))
    _ = correct_report("job-2", use_correction(1, in_2026("01-20"), 5))

    expect lacks_previous(correct_batch("A", new_credits(2, 80)))
    expect correct_batch("A", batch_to_april(80).correction(2)).status() == 201
    for credits in [80, 81] {
      expect lacks_previous(correct_batch("A", new_credits(2, credits)))
    }

    expect correct_batch("A", new_credits(1, 90)).status() == 201
    expect correct_batch("A", new_credits(2, 80)).status() == 200
    expect is_refusal(correct_batch("A", new_credits(2, 81)), 409, "revision_reused")
    expect in_march().int_at("issued") == 80 and totals(in_march()) == [13, 0, 67, 0]

    expect correct_batch("A", void_body(4)).status() == 201
    expect lacks_previous(correct_batch("A", new_credits(6, 50)))
    expect correct_batch("A", new_credits(5, 50)).status() == 400
    expect correct_batch("A", batch_to_april(80).correction(5)).status() == 201
    expect correct_batch("A", new_credits(6, 50)).status() == 201
    expect in_march().int_at("issued") == 50 and totals(in_march()) == [13, 0, 37, 0]
  })
}

// Three revisions of one batch, each of which gives another field.
fn send_short(step: Int) -> Reply {
  fields = [("credits", "50"), ("kind", `"promotional"`), ("products", `["print"]`)]
  correct_batch("b1", short(step + 1, [fields[step]]))
}

test "whatever races or fails, no short correction undoes another" with scenarios {
  with_acme(() => {
    _ = issue(TestBatch { id: "b1" })
    race_then_retry(3, send_short)
    shown = balance()
    expect shown.int_at("issued") == 50 and shown.text_at("batches.0.kind") == "promotional"
    expect shown.json_at("batches.0.products") == `["print"]`
    expect listed(corrections()) == ["batch b1 3", "batch b1 2", "batch b1 1"]
  })
}

test "batches are corrected without retyping them, and the list shows each whole" with scenarios {
  with_acme(() => {
    acme = with_new_key("acme")

    // Two batches are corrected, one field at a time.
    _ = issue(batch_a())
    _ = issue(batch_b(5_000))
    _ = report("r1", in_2026("01-10"), 60)
    _ = report("r2", in_2026("02-10"), 70)
    _ = report("s1", in_2026("02-15"), 20, product: "search")

    others = ["kind", "starts_at", "expires_at", "products"]
    before = others.map(field => in_march().json_at("batches.1.{field}"))
    expect standing(correct_batch("B", new_credits(1, 500))) == (201, 1)
    expect listed(in_march(), "batches") == ["batch A 0", "batch B 1"]
    expect others.map(field => in_march().json_at("batches.1.{field}")) == before
    expect in_march().int_at("issued") == 600 and totals(in_march()) == [150, 40, 410, 0]

    extension = `{"revision": 1, "reason": "two more months", "expires_at": "2026-04-01T00:00:00Z"}`
    expect standing(correct_batch("A", extension)) == (201, 1)
    expect payments(usage()) == ["s1: B 20", "r2: A 40, B 30", "r1: A 60"]
    expect totals(in_march()) == [150, 0, 450, 0]
    expect in_march().json_at("next_lapse")
      == `{"at":"2026-07-01T00:00:00.000Z","credits":450,"batches":["B"]}`

    expect standing(correct_batch("B", short(2, [("products", `["render"]`)]))) == (201, 2)
    expect in_march().int_at("batches.1.issued") == 500
    expect payments(usage()) == ["s1: unpaid 20", "r2: A 40, B 30", "r1: A 60"]
    expect in_march().int_at("issued") == 600 and totals(in_march()) == [130, 0, 470, 20]

    // Repeats and refusals change nothing.
    shown = (in_march().body, corrections().body)
    in_full = TestBatch { ..batch_b(500), products: ["search", "render"] }
    expect standing(correct_batch("B", new_credits(1, 500))) == (200, 2)
    expect standing(correct_batch("B", in_full.correction(1))) == (200, 2)
    expect is_refusal(correct_batch("B", new_credits(1, 501)), 409, "revision_reused")

    for body in [
      short(2, [("starts_at", json.quote(in_2026("04-01")))]),
      short(2, []),
      short(2, [("credits", "80"), ("kind", "null")]),
      short(2, [("void", "true"), ("credits", "80")]),
    ] {
      expect correct_batch("A", body).status() == 400
    }

    expect correct_report("r1", new_credits(1, 80)).status() == 400
    expect correct_batch("Z", new_credits(1, 80)).status() == 404
    expect (in_march().body, corrections().body) == shown and listed(corrections()).size == 3

    // Only a full correction brings back a void batch.
    expect correct_batch("A", void_body(2)).status() == 201
    expect correct_batch("A", new_credits(3, 80)).status() == 400
    restored = TestBatch { ..batch_a(), credits: 80, expires_at: in_2026("04-01") }
    expect correct_batch("A", restored.correction(3)).status() == 201
    expect payments(usage()) == ["s1: unpaid 20", "r2: A 20, B 50", "r1: A 60"]
    expect in_march().int_at("issued") == 580 and totals(in_march()) == [130, 0, 450, 20]

    // The balance survives a crash, and the list shows each batch whole.
    before_crash = in_march().body
    kill()
    start([])
    expect in_march().body == before_crash

    all = acme.get("/customers/acme/corrections")
    expect listed(all) == ["batch A 3", "batch A 2", "batch B 2", "batch A 1", "batch B 1"]
    expect all.json_at("corrections.2.contents")
      == `{"kind":"purchased","credits":500,"starts_at":"2026-01-01T00:00:00.000Z",`
        + `"expires_at":"2026-07-01T00:00:00.000Z","products":["render"]}`
    expect all.int_at("corrections.2.original.credits") == 5_000
    expect all.json_at("corrections.2.original.products") == `["render","search"]`
    expect all.json_at("corrections.3.contents")
      == `{"kind":"promotional","credits":100,"starts_at":"2026-01-01T00:00:00.000Z",`
        + `"expires_at":"2026-04-01T00:00:00.000Z","products":["render"]}`
  })
}
