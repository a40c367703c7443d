// Reporting a use.
import json
import server/scenarios { start }
import ./support/calls {
  TestBatch, correct_report, corrections, issue, report, token_of, usage, use_correction,
}
import ./support/replies { is_bad_field, payments }
import ./support/setup { batch_to_april, february, in_2026, in_march, with_acme }

test "a report is recorded once, and its id can't be used for another" with scenarios {
  with_acme(() => {
    first = report("r1", february(3), 5)
    expect first.status() == 201 and first.text_at("product") == "render"
    expect report("r1", february(3), 5).status() == 200
    expect report("r1", "2027-02-03T01:00:00+01:00", 5).status() == 200
    expect report("r1", february(3), 6).text_at("error") == "id_reused"
    expect report("r1", february(4), 5).text_at("error") == "id_reused"
    expect report("r1", february(3), 5, product: "search").status() == 201
  })
}

test "a report needs a customer, some credits and a time that has come" with scenarios {
  with_acme(() => {
    expect report("r1", february(3), 5, customer: "nobody").status() == 404
    for credits in [-1, 0, 1_000_000_001] {
      expect is_bad_field(report("r1", february(3), credits), "credits")
    }

    expect report("r1", "2027-03-01T09:06:00Z", 5).text_at("error") == "in_the_future"
    expect report("r1", "2027-03-01T09:04:00Z", 5).status() == 201
  })
}

test "a report's time counts to the microsecond, and may be a leap second" with scenarios {
  with_acme(() => {
    _ = issue(TestBatch { ..batch_to_april(100), expires_at: in_2026("07-01") })
    last_moment = "2026-06-30T23:59:59.999999Z"
    finer = report("r1", "2026-06-30T23:59:59.9999999Z", 10)
    expect finer.status() == 201 and finer.text_at("used_at") == last_moment
    expect report("r1", last_moment, 10).status() == 200

    leap = report("r2", "2026-06-30T23:59:60Z", 5)
    expect leap.status() == 201 and leap.text_at("used_at") == "2026-07-01T00:00:00.000Z"
    expect payments(usage()) == ["r2: unpaid 5", "r1: A 10"]

    // There are leap seconds only at the end of June and December.
    expect is_bad_field(report("r3", "2026-03-31T23:59:60Z", 5), "used_at")
    expect report("r3", "2025-12-31T23:59:60Z", 5).text_at("used_at") == in_2026("01-01")
  })
}

test "a product whose name has a colon reports and corrects under its whole name" with scenarios {
  with_acme(() => {
    start(["PRODUCT_TOKENS={json.object().put(token_of("api"), "api:v2").finish()}"])
    _ = issue(TestBatch { ..batch_to_april(100), products: ["api:v2"] })
    reported = report("r1", in_2026("01-10"), 30, product: "api")
    expect reported.status() == 201 and reported.text_at("product") == "api:v2"

    corrected = correct_report("r1", use_correction(1, in_2026("01-10"), 3), product: "api")
    expect corrected.status() == 201 and corrected.json_at("reported") == "true"
    expect corrections().text_at("corrections.0.product") == "api:v2"
    expect corrections().text_at("corrections.0.by") == "api:v2"
    expect in_march().int_at("spent") == 3
  })
}
