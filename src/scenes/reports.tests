// Reporting a use.
import server/scenarios
import ./support/calls { report }
import ./support/replies { is_bad_field }
import ./support/setup { february, with_acme }

test "a report is recorded once, and its id can't be used for another" with scenarios {
  with_acme(() => {
    first = report("r1", february(3), 5)
    expect first.status() == 201 and first.text_at("product") == "render"
    expect report("r1", february(3), 5).status() == 200
    expect report("r1", "2027-02-03T01:00:00+01:00", 5).status() == 200
    expect report("r1", february(3), 6).text_at("error") == "id_reused"
    expect report("r1", february(4), 5).text_at("error") == "id_reused"
    expect report("r1", february(3), 5, product: "search").status() == 201
  })
}

test "a report needs a customer, some credits and a time that has come" with scenarios {
  with_acme(() => {
    expect report("r1", february(3), 5, customer: "nobody").status() == 404
    for credits in [-1, 0, 1_000_000_001] {
      expect is_bad_field(report("r1", february(3), credits), "credits")
    }

    expect report("r1", "2027-03-01T09:06:00Z", 5).text_at("error") == "in_the_future"
    expect report("r1", "2027-03-01T09:04:00Z", 5).status() == 201
  })
}
