// Full corrections and voids, of batches and of reports.
import json
import tasks
import server/scenarios { Reply, checkpoint, move_clock, start, stored_rows }
import ./support/calls {
  TestBatch, add_customer, balance, client, correct_batch, correct_report, corrections, issue,
  report, sales, usage, use_correction, void_body,
}
import ./support/faults { fill_disk, race_then_retry }
import ./support/replies { is_refusal, listed, payments, standing }
import ./support/setup { Few, february, in_2026, in_march, with_acme, with_one_job, with_server }

test "a batch's highest revision stands, and its original never undoes that" with scenarios {
  with_acme(() => {
    (original, fixed) =
      (TestBatch { id: "b1" }, TestBatch { id: "b1", credits: 7, products: ["search", "render"] })
    _ = issue(original)
    since = checkpoint()
    first = correct_batch("b1", fixed.correction(5))
    expect first.status() == 201 and first.body == `{"id":"b1","revision":5,"standing":5}`
    expect since.was_logged("as revision 5")
    expect standing(correct_batch("b1", void_body(2))) == (201, 5)
    expect standing(correct_batch("b1", TestBatch { id: "b1", credits: 7 }.correction(5)))
      == (200, 5)
    for other in [original.correction(5), fixed.correction(5, "refund"), void_body(5)] {
      expect is_refusal(correct_batch("b1", other), 409, "revision_reused")
    }

    expect issue(original).status() == 200 and is_refusal(issue(fixed), 409, "id_reused")
    expect balance().int_at("issued") == 7 and balance().int_at("batches.0.revision") == 5
    expect balance().json_at("batches.0.products") == `["render","search"]`

    expect standing(correct_batch("b1", void_body(6))) == (201, 6)
    expect standing(correct_batch("b1", fixed.correction(5))) == (200, 6)
    expect issue(original).status() == 200 and is_refusal(issue(fixed), 409, "id_reused")
    expect balance().json_at("batches") == "[]"

    expect correct_batch("b2", void_body(1)).status() == 404
    expect correct_batch("b1", void_body(1), "nobody").status() == 404
  })
}

test "only a new version of a report is refused for being in the future" with scenarios {
  with_acme(() => {
    soon = "2027-03-01T09:04:00Z"
    expect correct_report("r1", use_correction(2, soon, 5)).status() == 201
    move_clock(-2m)
    for revision in [1, 3] {
      expect is_refusal(
        correct_report("r1", use_correction(revision, soon, 5)),
        400,
        "in_the_future",
      )
    }

    expect is_refusal(report("r1", soon, 5), 400, "in_the_future")
    expect standing(correct_report("r1", use_correction(2, soon, 5))) == (200, 2)
  })
}

// A correction's status and `reported`, and what's spent after it.
fn outcome(reply: Reply) -> (Int, Bool, Int) {
  (reply.status(), json.decode<Bool>(reply.json_at("reported")), in_march().int_at("spent"))
}

test "a correction to a mistyped report id counts, but its sender is told" with scenarios {
  with_one_job(() => {
    eight = use_correction(1, in_2026("01-10"), 8)
    expect outcome(correct_report("job1", eight)) == (201, false, 88)
    expect outcome(correct_report("job1", void_body(2))) == (201, false, 80)
    expect outcome(correct_report("job-1", eight)) == (201, true, 8)

    five = use_correction(1, in_2026("01-20"), 5)
    expect outcome(correct_report("job-2", five)) == (201, false, 13)
    expect report("job-2", in_2026("01-20"), 50).status() == 201
    expect in_march().int_at("spent") == 13
    expect outcome(correct_report("job-2", five)) == (200, true, 13)
  })
}

// A report, or one of its corrections if it has a revision.
data ReportVersion { customer: Few, is_search: Bool, id: Few, revision: Few?, is_void: Bool }
type ReportVersions = List<ReportVersion> where it.size <= 12

test "a correction's reply says whether that product's report is stored for that customer" (
  drawn: ReportVersions,
) with scenarios {
  with_server(() => {
    for customer in ["c1", "c2"] { _ = add_customer(customer) }

    var reported = Set<Text>()
    for sent in drawn + drawn {
      (customer, id) = ("c{sent.customer}", "r{sent.id}")
      product = if sent.is_search { "search" } else { "render" }
      subject = "{customer} {product} {id}"
      if sent.revision is some(revision) {
        body = if sent.is_void {
          void_body(revision)
        } else {
          use_correction(revision, february(4), 2)
        }

        reply = correct_report(id, body, product, customer)
        if is_refusal(reply, 409, "revision_reused") { continue }
        expect reply.json_at("reported") == "{reported.has(subject)}"
      } else {
        expect report(id, february(3), 5, product, customer).status() is 200 | 201
        reported.add(subject)
      }
    }
  })
}

test "a correction's idempotency-key is ignored" with scenarios {
  (sender, path) = each(("sam", "batches/b1"), ("render", "usage/r1"))
  with_acme(() => {
    _ = issue(TestBatch { id: "b1" })
    caller = client(sender).with_header("idempotency-key", "k1")
    for (revision, status) in [(1, 201), (1, 200), (2, 201)] {
      expect caller.post("/customers/acme/{path}/corrections", void_body(revision)).status()
        == status
    }

    expect stored_rows("kit_keys_used").is_empty()
  })
}

test "while the disk is full, a correction is refused unless it's a repeat or removes rows"
    with scenarios {
  with_acme(() => {
    large = TestBatch { id: "b1", products: List.filled_by(50, i => i.zero_pad(64)) }
    _ = issue(large)
    _ = correct_batch("b1", large.correction(1))
    _ = correct_report("first", use_correction(1, february(3), 5))
    fill_disk()

    expect correct_batch("b1", large.correction(1)).status() == 200
    expect correct_report("first", use_correction(1, february(3), 5)).status() == 200
    expect correct_batch("b1", large.correction(2)).status() == 507
    expect correct_report("first", use_correction(2, february(4), 5)).status() == 507
    expect correct_report("unsent", void_body(1)).status() == 507

    // The store lets a change that removes rows use its reserve, as it does for a late report that
    // discards checkpoints.
    expect correct_report("first", void_body(3)).status() == 201
    expect correct_batch("b1", void_body(3)).status() == 201
    expect sales().post("/customers/acme/key", "").status() == 201
    scenarios.power_loss()
    start([])
    expect standing(correct_report("first", void_body(3))) == (200, 3)
    expect standing(correct_batch("b1", void_body(3))) == (200, 3)
  })
}

test "of two corrections that race for one revision, just one is accepted" with scenarios {
  with_acme(() => {
    statuses = simulate(only: [], () => {
      tasks.map_index(2, i => correct_report("r1", use_correction(1, february(3), i + 1)).status())
    })

    expect statuses.sorted() == [201, 409] and listed(corrections()) == ["render r1 1"]
    expect balance().int_at("unpaid") == if statuses[0] == 201 { 1 } else { 2 }
  })
}

// A report, two corrections of it, and one of its batch.
fn send_version(step: Int) -> Reply {
  match step {
    0 => report("r1", february(3), 900)
    1 => correct_report("r1", void_body(1))
    2 => correct_report("r1", use_correction(2, february(4), 90))
    else => correct_batch("b1", TestBatch { id: "b1", credits: 50 }.correction(1))
  }
}

test "whatever races or fails, an acknowledged version is kept and the highest stands"
    with scenarios {
  with_acme(() => {
    _ = issue(TestBatch { id: "b1" })
    race_then_retry(4, send_version)
    expect payments(usage()) == ["r1: b1 50, unpaid 40"]
    expect listed(corrections()).sorted() == ["batch b1 1", "render r1 1", "render r1 2"]
    expect corrections().body.count(`"credits":900`) == 2
  })
}
