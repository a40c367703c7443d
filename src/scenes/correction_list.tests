// What a customer's list says of each correction. Its pages are tested in paging.tests.
import server/scenarios { move_clock }
import ./support/calls {
  TestBatch, correct_batch, correct_report, corrections, issue, sales, use_correction, void_body,
}
import ./support/setup { february, with_acme }

test "the list says what was corrected, why, by whom and when" with scenarios {
  with_acme(() => {
    expect corrections().body == `{"corrections":[],"next":null}`
    _ = issue(TestBatch { id: "x", products: ["search", "render"] })
    _ = correct_batch("x", void_body(3, "sent twice"))
    move_clock(1h)
    _ = correct_report("x", use_correction(1, february(3), 5))
    move_clock(1h)
    expect correct_batch("x", void_body(3, "sent twice")).status() == 200

    page = corrections()
    (later, earlier) =
      (page.text_at("corrections.0.received_at"), page.text_at("corrections.1.received_at"))
    expect earlier.starts_with("2027-03-01T09:00:") and later.starts_with("2027-03-01T10:00:")
    expect page.json_at("corrections.0").replace(later, "TIME")
      == `{"of":"report","id":"x","product":"render","revision":1,"reason":"typo","by":"render",`
        + `"received_at":"TIME","contents":{"used_at":"2027-02-03T00:00:00.000Z","credits":5},`
        + `"original":null}`
    expect page.json_at("corrections.1").replace(earlier, "TIME")
      == `{"of":"batch","id":"x","product":null,"revision":3,"reason":"sent twice","by":"sam",`
        + `"received_at":"TIME","contents":null,"original":{"kind":"purchased","credits":100,`
        + `"starts_at":"2027-02-01T00:00:00.000Z","expires_at":"2027-04-01T00:00:00.000Z",`
        + `"products":["render","search"]}}`

    for limit in [0, 501] { expect corrections("?limit={limit}").status() == 400 }
    expect sales().get("/customers/nobody/corrections").status() == 404
  })
}
