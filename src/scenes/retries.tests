// Customers, batches and reports that are sent again, that race, or that meet a fault.
import json
import tasks
import server/scenarios { Reply, move_clock, stored_rows }
import ./support/calls { TestBatch, balance, client, issue, report, report_body, usage }
import ./support/faults { race_then_retry }
import ./support/replies { payments, totals }
import ./support/setup { Few, february, with_acme, with_server }

test "a stored report is still a repeat after the server's clock is set back" with scenarios {
  with_acme(() => {
    expect report("r1", "2027-03-01T09:04:00Z", 5).status() == 201
    move_clock(-2m)
    expect report("r1", "2027-03-01T09:04:00Z", 5).status() == 200
  })
}

// The library allows a caller 100,000 stored keys a day, and a product's servers are one caller.
test "a report's idempotency-key isn't stored, so a busy product can't run out of them"
    with scenarios {
  with_acme(() => {
    server = client("render").with_header("idempotency-key", "k1")
    body = report_body("r1", february(3), 5)
    expect server.post("/customers/acme/usage", body).status() == 201
    expect stored_rows("kit_keys_used").is_empty()
    expect server.post("/customers/acme/usage", body).status() == 200
  })
}

type Minute = Int where 0 <= it <= 15  // after 09:00 on the scene's first day

// The writes that have ids of their own.
type Write =
  | customer(id: Few)
  | batch(customer: Few, id: Few, credits: Few)
  | report(customer: Few, id: Few, credits: Few, minute: Minute)

// An empty key sends no header.
fn Write.send(self, key: Str = "") -> Reply {
  sender = client(if self is :report(_, _, _, _) { "render" } else { "sam" })
    .with_header("idempotency-key", key)

  match self {
    :customer(id) => sender.post("/customers", json.object().put("id", "c{id}").finish())
    :batch(customer, id, credits) =>
      sender.post("/customers/c{customer}/batches", json.encode(TestBatch { id: "b{id}", credits }))
    :report(customer, id, credits, minute) => {
      used_at = "2027-03-01T09:{minute.zero_pad(2)}:30Z"
      sender.post("/customers/c{customer}/usage", report_body("r{id}", used_at, credits))
    }
  }
}

fn Write.name(self) -> Text {
  match self {
    :customer(id) => "c{id}"
    :batch(customer, id, _) => "c{customer}/b{id}"
    :report(customer, id, _, _) => "c{customer}/r{id}"
  }
}

// What README.md and NOTES.md say that it gets.
fn Write.status(self, stored: [Write], now: Minute) -> Int {
  if stored.has(self) { return 200 }
  if stored.any(other => other.name() == @name()) { return 409 }
  match self {
    :batch(customer, _, _) | :report(customer, _, _, _) if not stored.has(:customer(customer)) =>
      404
    :report(_, _, _, minute) if minute >= now + 5 => 400
    else => 201
  }
}

data Step { now: Minute, write: Write, idempotency_key: Few? }
type Steps = List<Step> where it.size <= 8

test "a write's status depends only on what's stored, and on the clock if it's a new report" (
  steps: Steps,
) with scenarios {
  with_server(() => {
    var stored: List<Write> = [:customer(1)], clock: Minute = 0, last_saved: Minute = 0
    expect stored[0].send().status() == 201
    for step in steps {
      move_clock(1m * (step.now - clock))
      clock = step.now
      for repeat in stored { expect repeat.send().status() == 200 }

      // The store's clock stays at its last save through a step back of up to a minute.
      if last_saved - clock > 1 { last_saved = clock }
      now = max(last_saved, clock)
      expected = step.write.status(stored, now)
      key = if step.idempotency_key is some(number) { "k{number}" } else { "" }
      expect step.write.send(key).status() == expected
      if expected == 201 {
        stored.push(step.write)
        last_saved = now
      }
    }
  })
}

test "when the same report comes twice at once, it's charged once" with scenarios {
  with_acme(() => {
    _ = issue(TestBatch { id: "b1" })
    statuses = simulate(only: [], () => {
      tasks.map_index(2, _ => report("r1", february(3), 30).status())
    })

    expect statuses.sorted() == [200, 201]
    expect totals(balance()) == [30, 0, 70, 0]
  })
}

// Step 0 issues a batch, and the others report more usage than it can pay for.
fn take_step(step: Int) -> Reply {
  if step == 0 { issue(TestBatch { id: "b1" }) } else { report("r{step}", february(step), 60) }
}

test "a batch and reports that race each other always end the same way" with scenarios {
  with_acme(() => {
    replies = simulate(only: [], () => tasks.map_index(4, take_step))
    expect replies.all(reply => reply.status() == 201)
    expect payments(usage()) == ["r3: unpaid 60", "r2: b1 40, unpaid 20", "r1: b1 60"]
  })
}

test "whatever fails, what was acknowledged is kept and a retry isn't counted twice"
    with scenarios {
  with_acme(() => {
    race_then_retry(3, take_step)
    expect payments(usage()) == ["r2: b1 40, unpaid 20", "r1: b1 60"]
    expect totals(balance()) == [100, 0, 0, 20]
  })
}
