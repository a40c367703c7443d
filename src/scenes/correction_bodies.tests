// What the body of a correction may have.
import server/scenarios { Reply }
import ./support/calls {
  TestBatch, correct_batch, correct_report, issue, short, use_correction, void_body,
}
import ./support/replies { is_bad_field }
import ./support/setup { february, with_acme, with_server }

// `fields` are a correction's valid fields, as names and JSON.
fn expect_strict_bodies(fields: [(Str, Str)], send: fn(Str) -> Reply) {
  head = `{"revision":1,"reason":"typo"`
  all = fields.map(((name, value)) => ",\"{name}\":{value}")
  var bad: List<Text> = [
    "",
    `,"void":false`,
    `,"void":null`,
    `,"void":"true"`,
    `,"void":true,"id":"a"`,
  ]
  for extra in [`,"void":true`, `,"void":false`, `,"void":null`, `,"id":"a"`] {
    bad.push(all.join("") + extra)
  }

  for at, (name, _) in fields {
    others = all.filter(field => field != all[at]).join("")
    null = ",\"{name}\":null"
    bad.append([null, others + null, `,"void":true` + all[at], `,"void":true` + null])
    bad.append([`,"void":false` + all[at], `,"id":"a"` + all[at]])
  }

  for rest in bad { expect send(head + rest + "}").status() == 400 }

  for revision in [-1, 0, 1_000_000_001] {
    expect is_bad_field(send(void_body(revision)), "revision")
  }

  for reason in ["", "a".repeat(201)] { expect is_bad_field(send(void_body(1, reason)), "reason") }

  for body in [
    `{"revision":1.5,"reason":"typo","void":true}`,
    `{"revision":1,"void":true}`,
    `{"reason":"typo","void":true}`,
  ] {
    expect send(body).status() == 400
  }

  expect send(head + all.join("") + "}").status() == 201
  expect send(void_body(1_000_000_000, "𝄞".repeat(200))).status() == 201
}

test "a batch's correction is a void, or has some of its fields and no null" with scenarios {
  with_acme(() => {
    _ = issue(TestBatch { id: "b1" })
    fields = [
      ("kind", `"promotional"`),
      ("credits", "5"),
      ("starts_at", `"2027-01-01T00:00:00Z"`),
      ("expires_at", `"2027-02-01T00:00:00Z"`),
      ("products", `["search"]`),
    ]

    expect_strict_bodies(fields, body => correct_batch("b1", body))
  })
}

test "a report's correction is a void, or has all of its fields, checked as a new report's"
    with scenarios {
  with_acme(() => {
    for credits in [0, 1_000_000_001] {
      expect is_bad_field(correct_report("r1", use_correction(1, february(3), credits)), "credits")
    }

    too_early = use_correction(1, "0000-01-01T00:00:00+01:00", 1)
    expect is_bad_field(correct_report("r1", too_early), "used_at")
    expect correct_report("r1", void_body(1), customer: "nobody").status() == 404
    expect correct_report("-r1", void_body(1)).status() == 404

    fields = [("used_at", `"2027-02-01T00:00:00Z"`), ("credits", "5")]
    for at, (missing, _) in fields {
      refusal = correct_report("r1", short(1, [fields[1 - at]]))
      expect is_bad_field(refusal, missing)
    }

    expect_strict_bodies(fields, body => correct_report("r1", body))
  })
}

test "a batch's correction is refused for its void before its dates, and before any lookup"
    with scenarios {
  with_server(() => {
    april = `"2027-04-01T00:00:00Z"`
    dates = [("starts_at", april), ("expires_at", april)]
    others = [("kind", `"purchased"`), ("credits", "5"), ("products", `["render"]`)]
    for fields in [copy dates[..], dates[..] + others[..]] {
      expect is_bad_field(correct_batch("b1", short(1, fields)), "expires_at")
      expect is_bad_field(correct_batch("b1", short(1, fields + [("void", "true")])), "void")
    }

    expect correct_batch("b1", short(1, [])).text_at("message")
      == "give at least one of the batch's fields, or void"
  })
}
