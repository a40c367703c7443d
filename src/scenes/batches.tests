// Issuing a batch.
import json
import server/scenarios { checkpoint }
import ./support/calls { TestBatch, balance, correct_batch, issue, report, short }
import ./support/replies { is_bad_field }
import ./support/setup { batch_to_april, in_2026, with_acme, with_one_job }

test "a batch is issued once, and its id can't be used for another" with scenarios {
  with_acme(() => {
    since = checkpoint()
    expect issue(TestBatch { id: "b1" }).status() == 201
    expect since.was_logged("issued 100 credits")
    expect issue(TestBatch { id: "b1", products: ["search", "render"] }).status() == 200
    expect issue(TestBatch { id: "b1", credits: 101 }).text_at("error") == "id_reused"
    expect issue(TestBatch { id: "b1" }, "nobody").status() == 404
  })
}

test "a batch that makes no sense is refused, and the reply names the field" with scenarios {
  with_acme(() => {
    good = TestBatch { id: "b1" }
    for (field, bad) in [
      ("id", TestBatch { ..good, id: "" }),
      ("kind", TestBatch { ..good, kind: "gift" }),
      ("credits", TestBatch { ..good, credits: 0 }),
      ("credits", TestBatch { ..good, credits: 1_000_000_001 }),
      ("starts_at", TestBatch { ..good, starts_at: "2027-02-30T00:00:00Z" }),
      ("expires_at", TestBatch { ..good, expires_at: good.starts_at }),
      ("products", TestBatch { ..good, products: [] }),
      ("products", TestBatch { ..good, products: List.filled_by(51, i => "p{i}") }),
    ] {
      refusal = issue(bad)
      expect is_bad_field(refusal, field)
      if field == "id" { continue }
      as_correction = correct_batch("b1", bad.correction(1))
      expect is_bad_field(as_correction, field)
    }
  })
}

test "a batch that expires when it starts is refused in plain words" with scenarios {
  with_one_job(() => {
    _ = correct_batch("A", batch_to_april(50).correction(6))
    instant = TestBatch { ..batch_to_april(50), id: "B", expires_at: in_2026("01-01") }
    for refusal in [
      correct_batch("A", short(7, [("expires_at", json.quote(in_2026("01-01")))])),
      correct_batch("A", instant.correction(7)),
      issue(instant),
    ] {
      expect refusal.status() == 400
      expect refusal.text_at("message") == "expires_at: must be after starts_at"
    }
  })
}

test "a time is refused unless a reply could show it" with scenarios {
  with_acme(() => {
    (first, last) = ("0000-01-01T00:00:00Z", "9999-12-31T23:59:59.999999Z")
    expect issue(TestBatch { id: "b1", starts_at: first, expires_at: last }).status() == 201
    expect balance().text_at("next_lapse.at") == last

    too_late = "9999-12-31T23:59:59-05:00"
    expect is_bad_field(issue(TestBatch { id: "b2", expires_at: too_late }), "expires_at")
    expect balance("?at={too_late}").status() == 400
    expect is_bad_field(report("r1", "0000-01-01T00:00:00+01:00", 1), "used_at")
  })
}
