// These tests run the real server on a simulated network, disk and clock.
import json
import tasks
import server/scenarios { Reply, TestClient, checkpoint, kill, move_clock, start, stored_rows }
import ./scenes/support/calls {
  TestBatch, add_customer, balance, client, correct_batch, correct_report, corrections, issue,
  report, sales, short, token_of, usage, use_correction, void_body, with_new_key,
}
import ./scenes/support/replies { is_bad_field, is_refusal, listed, payments, standing, totals }
import ./scenes/support/setup {
  Few, batch_a, batch_b, february, in_2026, in_march, with_acme, with_one_job, with_server,
}

// Expects the server to stop before it touches its data, and to say why without showing a token.
fn expect_no_start(product_tokens: Str, reason: Str) {
  tokens = ["SALES_TOKENS=sam:{token_of("sam")}", "PRODUCT_TOKENS={product_tokens}"]
  scenarios.run(main, autostart: false, settings: tokens, () => {
    ended = scenarios.run_command("")
    expect ended.exit_code == 2
    expect ended.stderr.contains("PRODUCT_TOKENS") and ended.stderr.contains(reason)
    expect not ended.stderr.contains(token_of(""))
    expect scenarios.count_files_containing("") == 0
  })
}

test "the server won't start if a token is in both lists" with scenarios {
  product = each("search", "sam")
  expect_no_start("render:{token_of("render")},{product}:{token_of("sam")}", "also in SALES_TOKENS")
}

test "the server won't start with a product that no batch could list" with scenarios {
  product = each("a/b", "-a", "é", "a".repeat(65))
  expect_no_start("render:{token_of("render")},{product}:{token_of("odd")}", "no batch could list")
}

test "a batch's highest revision stands, and its original never undoes that" with scenarios {
  with_acme(() => {
    (original, fixed) =
      (TestBatch { id: "b1" }, TestBatch { id: "b1", credits: 7, products: ["search", "render"] })
    _ = issue(original)
    since = checkpoint()
    first = correct_batch("b1", fixed.correction(5))
    expect first.status() == 201 and first.body == `{"id":"b1","revision":5,"standing":5}`
    expect since.was_logged("as revision 5")
    expect standing(correct_batch("b1", void_body(2))) == (201, 5)
    expect standing(correct_batch("b1", TestBatch { id: "b1", credits: 7 }.correction(5)))
      == (200, 5)
    for other in [original.correction(5), fixed.correction(5, "refund"), void_body(5)] {
      expect is_refusal(correct_batch("b1", other), 409, "revision_reused")
    }

    expect issue(original).status() == 200 and is_refusal(issue(fixed), 409, "id_reused")
    expect balance().int_at("issued") == 7 and balance().int_at("batches.0.revision") == 5
    expect balance().json_at("batches.0.products") == `["render","search"]`

    expect standing(correct_batch("b1", void_body(6))) == (201, 6)
    expect standing(correct_batch("b1", fixed.correction(5))) == (200, 6)
    expect issue(original).status() == 200 and is_refusal(issue(fixed), 409, "id_reused")
    expect balance().json_at("batches") == "[]"

    expect correct_batch("b2", void_body(1)).status() == 404
    expect correct_batch("b1", void_body(1), "nobody").status() == 404
  })
}

// `fields` are a correction's valid fields, as names and JSON.
fn expect_strict_bodies(fields: [(Str, Str)], send: fn(Str) -> Reply) {
  head = `{"revision":1,"reason":"typo"`
  all = fields.map(((name, value)) => ",\"{name}\":{value}")
  var bad: List<Text> = [
    "",
    `,"void":false`,
    `,"void":null`,
    `,"void":"true"`,
    `,"void":true,"id":"a"`,
  ]
  for extra in [`,"void":true`, `,"void":false`, `,"void":null`, `,"id":"a"`] {
    bad.push(all.join("") + extra)
  }

  for at, (name, _) in fields {
    others = all.filter(field => field != all[at]).join("")
    null = ",\"{name}\":null"
    bad.append([null, others + null, `,"void":true` + all[at], `,"void":true` + null])
    bad.append([`,"void":false` + all[at], `,"id":"a"` + all[at]])
  }

  for rest in bad { expect send(head + rest + "}").status() == 400 }

  for revision in [-1, 0, 1_000_000_001] {
    expect is_bad_field(send(void_body(revision)), "revision")
  }

  for reason in ["", "a".repeat(201)] { expect is_bad_field(send(void_body(1, reason)), "reason") }

  for body in [
    `{"revision":1.5,"reason":"typo","void":true}`,
    `{"revision":1,"void":true}`,
    `{"reason":"typo","void":true}`,
  ] {
    expect send(body).status() == 400
  }

  expect send(head + all.join("") + "}").status() == 201
  expect send(void_body(1_000_000_000, "𝄞".repeat(200))).status() == 201
}

test "a batch's correction is a void, or has some of its fields and no null" with scenarios {
  with_acme(() => {
    _ = issue(TestBatch { id: "b1" })
    fields = [
      ("kind", `"promotional"`),
      ("credits", "5"),
      ("starts_at", `"2027-01-01T00:00:00Z"`),
      ("expires_at", `"2027-02-01T00:00:00Z"`),
      ("products", `["search"]`),
    ]

    expect_strict_bodies(fields, body => correct_batch("b1", body))
  })
}

test "a report's correction is a void, or has all of its fields, checked as a new report's"
    with scenarios {
  with_acme(() => {
    for credits in [0, 1_000_000_001] {
      expect is_bad_field(correct_report("r1", use_correction(1, february(3), credits)), "credits")
    }

    too_early = use_correction(1, "0000-01-01T00:00:00+01:00", 1)
    expect is_bad_field(correct_report("r1", too_early), "used_at")
    expect correct_report("r1", void_body(1), customer: "nobody").status() == 404
    expect correct_report("-r1", void_body(1)).status() == 404

    fields = [("used_at", `"2027-02-01T00:00:00Z"`), ("credits", "5")]
    for at, (missing, _) in fields {
      refusal = correct_report("r1", short(1, [fields[1 - at]]))
      expect is_bad_field(refusal, missing)
    }

    expect_strict_bodies(fields, body => correct_report("r1", body))
  })
}

test "only a new version of a report is refused for being in the future" with scenarios {
  with_acme(() => {
    soon = "2027-03-01T09:04:00Z"
    expect correct_report("r1", use_correction(2, soon, 5)).status() == 201
    move_clock(-2m)
    for revision in [1, 3] {
      expect is_refusal(
        correct_report("r1", use_correction(revision, soon, 5)),
        400,
        "in_the_future",
      )
    }

    expect is_refusal(report("r1", soon, 5), 400, "in_the_future")
    expect standing(correct_report("r1", use_correction(2, soon, 5))) == (200, 2)
  })
}

test "a correction's idempotency-key is ignored" with scenarios {
  (sender, path) = each(("sam", "batches/b1"), ("render", "usage/r1"))
  with_acme(() => {
    _ = issue(TestBatch { id: "b1" })
    caller = client(sender).with_header("idempotency-key", "k1")
    for (revision, status) in [(1, 201), (1, 200), (2, 201)] {
      expect caller.post("/customers/acme/{path}/corrections", void_body(revision)).status()
        == status
    }

    expect stored_rows("kit_keys_used").is_empty()
  })
}

test "while the disk is full, a correction is refused unless it's a repeat or removes rows"
    with scenarios {
  with_acme(() => {
    large = TestBatch { id: "b1", products: List.filled_by(50, i => i.zero_pad(64)) }
    _ = issue(large)
    _ = correct_batch("b1", large.correction(1))
    _ = correct_report("first", use_correction(1, february(3), 5))
    scenarios.main_host().edit_disk(disk => { disk.free_bytes = 0 })
    expect any number in 0..2_000 { report("r{number}", february(3), 5).status() == 507 }

    expect correct_batch("b1", large.correction(1)).status() == 200
    expect correct_report("first", use_correction(1, february(3), 5)).status() == 200
    expect correct_batch("b1", large.correction(2)).status() == 507
    expect correct_report("first", use_correction(2, february(4), 5)).status() == 507
    expect correct_report("unsent", void_body(1)).status() == 507

    // The store lets a change that removes rows use its reserve, as it does for a late report that
    // discards checkpoints.
    expect correct_report("first", void_body(3)).status() == 201
    expect correct_batch("b1", void_body(3)).status() == 201
    expect sales().post("/customers/acme/key", "").status() == 201
    scenarios.power_loss()
    start([])
    expect standing(correct_report("first", void_body(3))) == (200, 3)
    expect standing(correct_batch("b1", void_body(3))) == (200, 3)
  })
}

test "the list says what was corrected, why, by whom and when" with scenarios {
  with_acme(() => {
    expect corrections().body == `{"corrections":[],"next":null}`
    _ = issue(TestBatch { id: "x", products: ["search", "render"] })
    _ = correct_batch("x", void_body(3, "sent twice"))
    move_clock(1h)
    _ = correct_report("x", use_correction(1, february(3), 5))
    move_clock(1h)
    expect correct_batch("x", void_body(3, "sent twice")).status() == 200

    page = corrections()
    (later, earlier) =
      (page.text_at("corrections.0.received_at"), page.text_at("corrections.1.received_at"))
    expect earlier.starts_with("2027-03-01T09:00:") and later.starts_with("2027-03-01T10:00:")
    expect page.json_at("corrections.0").replace(later, "TIME")
      == `{"of":"report","id":"x","product":"render","revision":1,"reason":"typo","by":"render",`
        + `"received_at":"TIME","contents":{"used_at":"2027-02-03T00:00:00.000Z","credits":5},`
        + `"original":null}`
    expect page.json_at("corrections.1").replace(earlier, "TIME")
      == `{"of":"batch","id":"x","product":null,"revision":3,"reason":"sent twice","by":"sam",`
        + `"received_at":"TIME","contents":null,"original":{"kind":"purchased","credits":100,`
        + `"starts_at":"2027-02-01T00:00:00.000Z","expires_at":"2027-04-01T00:00:00.000Z",`
        + `"products":["render","search"]}}`

    for limit in [0, 501] { expect corrections("?limit={limit}").status() == 400 }
    expect sales().get("/customers/nobody/corrections").status() == 404
  })
}

fn fix_two_typos() {
  _ = issue(batch_a())
  _ = issue(batch_b(500_000))
  _ = report("r1", in_2026("01-10"), 13_000)
  _ = report("r2", in_2026("01-20"), 60)

  expect standing(correct_batch("B", batch_b(500).correction(1))) == (201, 1)
  expect payments(usage()) == ["r2: unpaid 60", "r1: A 100, B 500, unpaid 12400"]
  expect in_march().int_at("issued") == 600 and totals(in_march()) == [600, 0, 0, 12_460]
  expect listed(in_march(), "batches") == ["batch A 0", "batch B 1"]

  expect standing(correct_report("r1", use_correction(2, in_2026("02-10"), 130))) == (201, 2)
  expect payments(usage()) == ["r1: B 130", "r2: A 60"]
  expect listed(usage(), "usage") == ["render r1 2", "render r2 0"]
  expect totals(in_march()) == [190, 40, 370, 0]
}

fn send_late_and_twice() {
  shown = (in_march().body, usage().body)
  expect standing(correct_report("r1", void_body(1))) == (201, 2)
  expect report("r1", in_2026("01-10"), 13_000).status() == 200
  expect standing(correct_report("r1", use_correction(2, in_2026("02-10"), 130))) == (200, 2)
  other = use_correction(2, in_2026("02-10"), 131)
  expect is_refusal(correct_report("r1", other), 409, "revision_reused")
  expect is_refusal(report("r1", in_2026("02-10"), 130), 409, "id_reused")
  expect (in_march().body, usage().body) == shown
}

fn correct_before_reporting() {
  shown = (in_march().body, usage().body)
  expect correct_report("r3", void_body(1)).status() == 201
  expect report("r3", in_2026("01-05"), 40).status() == 201
  expect (in_march().body, usage().body) == shown

  expect correct_report("r2", use_correction(1, in_2026("01-15"), 25), "search").status() == 201
  expect payments(usage()) == ["r1: B 130", "r2: A 60", "r2: B 25"]
  expect listed(usage(), "usage") == ["render r1 2", "render r2 0", "search r2 1"]
  expect totals(in_march()) == [215, 40, 345, 0]
}

fn void_and_restore() {
  expect correct_batch("A", void_body(1)).status() == 201
  expect listed(in_march(), "batches") == ["batch B 1"]
  expect in_march().int_at("issued") == 500 and totals(in_march()) == [215, 0, 285, 0]

  extended = TestBatch { ..batch_a(), expires_at: in_2026("04-01") }
  expect correct_batch("A", extended.correction(2)).status() == 201
  expect payments(usage()) == ["r1: A 40, B 90", "r2: A 60", "r2: B 25"]
  expect in_march().int_at("issued") == 600 and totals(in_march()) == [215, 0, 385, 0]
  expect in_march().json_at("next_lapse")
    == `{"at":"2026-07-01T00:00:00.000Z","credits":385,"batches":["B"]}`
}

fn expect_seven_listed(acme: TestClient) {
  all = acme.get("/customers/acme/corrections")
  expect listed(all) == [
    "batch A 2", "batch A 1", "search r2 1", "render r3 1", "render r1 1", "render r1 2",
    "batch B 1",
  ]
  expect all.json_at("corrections.2.original") == "null"
  expect all.json_at("corrections.3.contents") == "null"
  expect all.json_at("corrections.3.original")
    == `{"used_at":"2026-01-05T00:00:00.000Z","credits":40}`
  expect all.int_at("corrections.6.contents.credits") == 500
  expect all.int_at("corrections.6.original.credits") == 500_000

  var next: Text? = ""
  for part in listed(all).chunks(3) {
    cursor = next else panic("the pages ended early")
    page = acme.get("/customers/acme/corrections?limit=3&from={cursor}")
    expect listed(page) == part
    next = json.decode<Text?>(page.json_at("next"))
  }

  expect next is none
}

fn expect_refusals(acme: TestClient) {
  expect correct_batch("Z", void_body(1)).status() == 404
  for body in [
    void_body(0),
    void_body(3, ""),
    `{"revision":3,"reason":"typo","void":true,"credits":5}`,
    `{"revision":3,"reason":"typo","credits":5}`,
  ] {
    expect correct_report("r1", body).status() == 400
  }

  instant = TestBatch { ..batch_a(), expires_at: in_2026("01-01") }
  expect correct_batch("A", instant.correction(3)).status() == 400
  ahead = use_correction(3, "2027-03-01T10:00:00Z", 5)
  expect is_refusal(correct_report("r1", ahead), 400, "in_the_future")

  for (caller, path) in [
    (sales(), "usage/r1"),
    (client("render"), "batches/A"),
    (acme, "usage/r1"),
    (acme, "batches/A"),
  ] {
    expect caller.post("/customers/acme/{path}/corrections", void_body(3)).status() == 403
  }

  expect client("render").get("/customers/acme/corrections").status() == 403
  _ = add_customer("bolt")
  bolt = with_new_key("bolt")
  refusal = bolt.get("/customers/acme/corrections")
  expect refusal.status() == 403 and refusal.body == bolt.get("/customers/acme/balance").body
}

test "a customer's mistakes are put right, and their list shows each correction" with scenarios {
  with_acme(() => {
    acme = with_new_key("acme")
    fix_two_typos()
    send_late_and_twice()
    correct_before_reporting()
    void_and_restore()
    kill()
    start([])
    expect_seven_listed(acme)
    expect_refusals(acme)
    expect_seven_listed(acme)
  })
}

// A correction's status and `reported`, and what's spent after it.
fn outcome(reply: Reply) -> (Int, Bool, Int) {
  (reply.status(), json.decode<Bool>(reply.json_at("reported")), in_march().int_at("spent"))
}

test "a correction to a mistyped report id counts, but its sender is told" with scenarios {
  with_one_job(() => {
    eight = use_correction(1, in_2026("01-10"), 8)
    expect outcome(correct_report("job1", eight)) == (201, false, 88)
    expect outcome(correct_report("job1", void_body(2))) == (201, false, 80)
    expect outcome(correct_report("job-1", eight)) == (201, true, 8)

    five = use_correction(1, in_2026("01-20"), 5)
    expect outcome(correct_report("job-2", five)) == (201, false, 13)
    expect report("job-2", in_2026("01-20"), 50).status() == 201
    expect in_march().int_at("spent") == 13
    expect outcome(correct_report("job-2", five)) == (200, true, 13)
  })
}

// A report, or one of its corrections if it has a revision.
data ReportVersion { customer: Few, is_search: Bool, id: Few, revision: Few?, is_void: Bool }
type ReportVersions = List<ReportVersion> where it.size <= 12

test "a correction's reply says whether that product's report is stored for that customer" (
  drawn: ReportVersions,
) with scenarios {
  with_server(() => {
    for customer in ["c1", "c2"] { _ = add_customer(customer) }

    var reported = Set<Text>()
    for sent in drawn + drawn {
      (customer, id) = ("c{sent.customer}", "r{sent.id}")
      product = if sent.is_search { "search" } else { "render" }
      subject = "{customer} {product} {id}"
      if sent.revision is some(revision) {
        body = if sent.is_void {
          void_body(revision)
        } else {
          use_correction(revision, february(4), 2)
        }

        reply = correct_report(id, body, product, customer)
        if is_refusal(reply, 409, "revision_reused") { continue }
        expect reply.json_at("reported") == "{reported.has(subject)}"
      } else {
        expect report(id, february(3), 5, product, customer).status() is 200 | 201
        reported.add(subject)
      }
    }
  })
}

// A report, two corrections of it, and one of its batch.
fn send_version(step: Int) -> Reply {
  match step {
    0 => report("r1", february(3), 900)
    1 => correct_report("r1", void_body(1))
    2 => correct_report("r1", use_correction(2, february(4), 90))
    else => correct_batch("b1", TestBatch { id: "b1", credits: 50 }.correction(1))
  }
}

test "whatever races or fails, an acknowledged version is kept and the highest stands"
    with scenarios {
  with_acme(() => {
    _ = issue(TestBatch { id: "b1" })
    replies = simulate(() => tasks.map_index(4, send_version))
    for step, reply in replies {
      status = send_version(step).status()
      expect status == 200 or (status == 201 and reply.end is not :status(201))
    }

    expect payments(usage()) == ["r1: b1 50, unpaid 40"]
    expect listed(corrections()).sorted() == ["batch b1 1", "render r1 1", "render r1 2"]
    expect corrections().body.count(`"credits":900`) == 2
  })
}

test "of two corrections that race for one revision, just one is accepted" with scenarios {
  with_acme(() => {
    statuses = simulate(only: [], () => {
      tasks.map_index(2, i => correct_report("r1", use_correction(1, february(3), i + 1)).status())
    })

    expect statuses.sorted() == [201, 409] and listed(corrections()) == ["render r1 1"]
    expect balance().int_at("unpaid") == if statuses[0] == 201 { 1 } else { 2 }
  })
}
