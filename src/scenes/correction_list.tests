// What a customer's list says of each correction. Its pages are tested in paging.tests.
import server/scenarios { move_clock }
import ./support/calls {
  TestBatch, client, correct_batch, correct_report, corrections, issue, new_credits, sales,
  use_correction, void_body,
}
import ./support/replies { is_refusal, listed }
import ./support/setup { batch_to_april, february, with_acme }

test "the list says what was corrected, why, by whom and when" with scenarios {
  with_acme(() => {
    expect corrections().body == `{"corrections":[],"next":null}`
    _ = issue(TestBatch { id: "x", products: ["search", "render"] })
    _ = correct_batch("x", void_body(3, "sent twice"))
    move_clock(1h)
    _ = correct_report("x", use_correction(1, february(3), 5))
    move_clock(1h)
    expect correct_batch("x", void_body(3, "sent twice")).status() == 200

    page = corrections()
    (later, earlier) =
      (page.text_at("corrections.0.received_at"), page.text_at("corrections.1.received_at"))
    expect earlier.starts_with("2027-03-01T09:00:") and later.starts_with("2027-03-01T10:00:")
    expect page.json_at("corrections.0").replace(later, "TIME")
      == `{"of":"report","id":"x","product":"render","revision":1,"reason":"typo","by":"render",`
        + `"received_at":"TIME","contents":{"used_at":"2027-02-03T00:00:00.000Z","credits":5},`
        + `"original":null}`
    expect page.json_at("corrections.1").replace(earlier, "TIME")
      == `{"of":"batch","id":"x","product":null,"revision":3,"reason":"sent twice","by":"sam",`
        + `"received_at":"TIME","contents":null,"original":{"kind":"purchased","credits":100,`
        + `"starts_at":"2027-02-01T00:00:00.000Z","expires_at":"2027-04-01T00:00:00.000Z",`
        + `"products":["render","search"]}}`

    for limit in [0, 501] { expect corrections("?limit={limit}").status() == 400 }
    expect sales().get("/customers/nobody/corrections").status() == 404
  })
}

test "a reason is kept as it was sent, and a colleague's repeat isn't listed" with scenarios {
  with_acme(() => {
    _ = issue(batch_to_april(100))
    expect correct_batch("A", new_credits(1, 80, reason: " ")).status() == 201
    received_at = corrections().text_at("corrections.0.received_at")

    move_clock(1h)
    (sue, path) = (client("sue"), "/customers/acme/batches/A/corrections")
    expect sue.post(path, new_credits(1, 80, reason: " ")).status() == 200
    expect is_refusal(sue.post(path, new_credits(1, 80, reason: "  ")), 409, "revision_reused")

    page = corrections()
    expect listed(page) == ["batch A 1"]
    expect page.text_at("corrections.0.reason") == " " and page.text_at("corrections.0.by") == "sam"
    expect page.text_at("corrections.0.received_at") == received_at
  })
}
