// Changes a large customer's credits while the built server's memory is full. Their checkpoints are
// discarded and there's no room for new ones, so each read has a long replay to do.
import exec
import format { Flat }
import json { Json }
import tasks
import web
import ./built_server {
  Batch, BatchCorrection, Named, NewBatch, PaidUse, Report, UsagePage, client, product_token,
  sales_token, start, stop_cleanly, timed,
}

const batch_count = 1_999  // so that one more can be issued
const use_count = 80_000
const january = Moment.from_seconds(1_767_225_600)  // the start of 2026
const july = january + 24h * 181

data ShownBatch { id: Text, revision: Int }
data Balance is Json { spent: Int, unpaid: Int, batches: List<ShownBatch> }

// Returns false if the server has no room for it.
fn is_accepted(sender: web.Client, path: Url, body: Str) -> Bool {
  request = web.Request { method: "POST", body: :bytes("application/json", body) }
  :response(response) = sender.send(path, request) else panic("no reply")
  match response.status {
    201 => true
    507 => false
    else => panic("a write got {response.status}")
  }
}

fn batch_of(credits: Int) -> Batch {
  Batch { kind: "purchased", credits, starts_at: january, expires_at: july, products: ["render"] }
}

fn new_batch(id: Str, credits: Int) -> Text {
  json.encode(NewBatch { id, batch: Flat(batch_of(credits)) })
}

fn new_report(id: Str, used_at: Moment, credits: Int) -> Text {
  json.encode(Report { id, used_at, credits })
}

type Callers { sales: web.Client, render: web.Client, next_filler: Int = 1 }

fn Callers.set_up(self) {
  _ = @sales.post_json<Named>("/customers", `{"id":"a"}`)
  _ = @sales.post_json<Named>("/customers", `{"id":"b"}`)
  _ = is_accepted(@sales, "/customers/b/batches", new_batch("filler", 1))
  issued = tasks.map_index(batch_count, 32, number => {
    is_accepted(@sales, "/customers/a/batches", new_batch("b{number}", 10))
  })

  reported = tasks.map_index(use_count, 64, number => {
    is_accepted(@render, "/customers/a/usage", new_report("u{number}", january + 1s * number, 1))
  })

  if issued.has(false) or reported.has(false) { panic("the customer doesn't fit in memory") }
}

// Sends writes for customer b until they're refused: the largest corrections, which fill the memory
// quickly, and then reports.
fn Callers.fill_memory(edit self) {
  largest = Batch { ..batch_of(1), products: List.filled_by(50, i => i.zero_pad(64)) }
  @next_filler = send_until_refused(@next_filler, revision => {
    filler = BatchCorrection { revision, reason: "𝄞".repeat(200), batch: Flat(largest) }
    is_accepted(@sales, "/customers/b/batches/filler/corrections", json.encode(filler))
  })

  @next_filler = send_until_refused(@next_filler, number => {
    filler = new_report(number.zero_pad(64), january + 1s * number, 1)
    is_accepted(@render, "/customers/b/usage", filler)
  })
}

// Gives `send` the numbers from `first` on, and returns the next one that it wasn't given.
fn send_until_refused(first: Int, send: concurrent fn(Int) -> Bool) -> Int {
  var next = first
  loop {
    accepted = tasks.map_index(200, 16, at => send(next + at))
    next += accepted.size
    if accepted.has(false) { return next }
  }
}

// What a's reads have to show. The last use is unpaid throughout.
data Expected { spent: Int, unpaid: Int, b0_revision: Int }

fn Callers.check_reads(self, expected: Expected) {
  Balance { spent, unpaid, batches } = @sales.get_json<Balance>("/customers/a/balance")
  b0 = batches.first_where(batch => batch.id == "b0") else panic("a missing batch")
  shown = Expected { spent, unpaid, b0_revision: b0.revision }
  if shown != expected { panic("a wrong balance") }

  page = @sales.get_json<UsagePage>("/customers/a/usage?limit=1").usage
  if page != [PaidUse { id: "u{use_count - 1}", unpaid: 1 }] { panic("a wrong page") }
}

// A write for customer a, and what it adds to each of the expected numbers if it's accepted.
data Change {
  list: Text,
  corrects: Text? = none,
  body: Text,
  spent: Int = 0,
  unpaid: Int = 0,
  b0_revision: Int = 0,
}

// Every kind of write that discards checkpoints. Each goes back to a's first use, and none depends
// on another's having been accepted.
fn changes() -> List<Change> {
  extension = `{"revision":1,"reason":"typo","expires_at":"2026-08-01T00:00:00Z"}`
  void = `{"revision":1,"reason":"typo","void":true}`
  larger_use = `{"revision":1,"reason":"typo","used_at":"2026-01-01T00:00:00Z","credits":4}`
  larger_batch =
    json.encode(BatchCorrection { revision: 1, reason: "typo", batch: Flat(batch_of(30)) })
  [
    Change { list: "batches", corrects: "b0", body: extension, b0_revision: 1 },
    Change { list: "batches", corrects: "b1", body: void, spent: -10, unpaid: 10 },
    Change { list: "batches", corrects: "b2", body: larger_batch, spent: 20, unpaid: -20 },
    Change { list: "batches", body: new_batch("backdated", 50), spent: 50, unpaid: -50 },
    Change { list: "usage", body: new_report("late", january, 7), unpaid: 7 },
    Change { list: "usage", corrects: "u0", body: void, unpaid: -1 },
    Change { list: "usage", corrects: "u1", body: larger_use, unpaid: 3 },
  ]
}

fn Callers.send(self, change: Change) -> Bool {
  sender = if change.list == "batches" { @sales } else { @render }
  path: Url = match change.corrects {
    some(id) => "/customers/a/{change.list}/{id}/corrections"
    none => "/customers/a/{change.list}"
  }

  is_accepted(sender, path, change.body)
}

fn main() {
  server = start("render", [exec.Variable { name: "STET_MEMORY", value: "256M" }])
  var callers = Callers { sales: client(sales_token), render: client(product_token) }
  var expected = Expected { spent: 19_990, unpaid: use_count - 19_990, b0_revision: 0 }
  timed("setting up", () => callers.set_up())
  callers.fill_memory()
  timed("reading with checkpoints", () => callers.check_reads(expected))

  // Each is either refused and changes nothing, or is accepted and shows in the reads.
  for change in changes() {
    was_accepted = callers.send(change)
    if was_accepted {
      expected.spent += change.spent
      expected.unpaid += change.unpaid
      expected.b0_revision += change.b0_revision
    }

    callers.fill_memory()
    status = if was_accepted { 201 } else { 507 }
    timed("reading after a {status}", () => callers.check_reads(expected))
  }

  stop_cleanly(server)
}
