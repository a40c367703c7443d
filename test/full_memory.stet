// Changes a large customer's credits while the built server's memory is full. Their checkpoints are
// discarded and there's no room for new ones, so each read has a long replay to do.
import exec
import format { Flat }
import json { Json }
import tasks
import web
import ./built_server {
  Batch, Named, NewBatch, PaidUse, Report, UsagePage, client, product_token, sales_token, start,
  timed,
}

const batch_count = 2_000
const use_count = 500_000
const january = Moment.from_seconds(1_767_225_600)  // the start of 2026
const july = january + 24h * 181

data ShownBatch { id: Text, revision: Int }
data Balance is Json { spent: Int, unpaid: Int, batches: List<ShownBatch> }

// Returns false if the server has no room for it.
fn is_accepted(sender: web.Client, path: Url, body: Str) -> Bool {
  request = web.Request { method: "POST", body: :bytes("application/json", body) }
  :response(response) = sender.send(path, request) else panic("no reply")
  match response.status {
    201 => true
    507 => false
    else => panic("a write got {response.status}")
  }
}

fn new_batch(id: Str, credits: Int) -> Text {
  batch = Batch {
    kind: "purchased",
    credits,
    starts_at: january,
    expires_at: july,
    products: ["render"],
  }

  json.encode(NewBatch { id, batch: Flat(batch) })
}

fn new_report(id: Str, used_at: Moment, credits: Int) -> Text {
  json.encode(Report { id, used_at, credits })
}

type Callers { sales: web.Client, render: web.Client, fillers_sent: Int = 0 }

fn Callers.set_up(self) {
  _ = @sales.post_json<Named>("/customers", `{"id":"a"}`)
  _ = @sales.post_json<Named>("/customers", `{"id":"b"}`)
  issued = tasks.map_index(batch_count, 32, number => {
    is_accepted(@sales, "/customers/a/batches", new_batch("b{number}", 100))
  })

  reported = tasks.map_index(use_count, 64, number => {
    is_accepted(@render, "/customers/a/usage", new_report("u{number}", january + 1s * number, 1))
  })

  if issued.has(false) or reported.has(false) { panic("the customer doesn't fit in memory") }
}

// Sends another customer's reports until one is refused, as a product that retries would.
fn Callers.fill_memory(edit self) {
  loop {
    accepted = tasks.map_index(1_000, 64, at => {
      number = @fillers_sent + at
      filler = new_report(number.zero_pad(64), january + 1s * number, 1)
      is_accepted(@render, "/customers/b/usage", filler)
    })

    @fillers_sent += accepted.size
    if accepted.has(false) { return }
  }
}

fn Callers.check_reads(self, spent: Int, unpaid: Int, b0_revision: Int) {
  timed("the balance", () => {
    balance = @sales.get_json<Balance>("/customers/a/balance")
    if (balance.spent, balance.unpaid) != (spent, unpaid) { panic("a wrong balance") }
    if not balance.batches.has(ShownBatch { id: "b0", revision: b0_revision }) {
      panic("a wrong revision")
    }
  })

  timed("the last use", () => {
    page = @sales.get_json<UsagePage>("/customers/a/usage?limit=1").usage
    if page != [PaidUse { id: "u{use_count - 1}", unpaid: 1 }] { panic("a wrong page") }
  })
}

fn main() {
  server = start("render", [exec.Variable { name: "STET_MEMORY", value: "160M" }])
  var callers = Callers { sales: client(sales_token), render: client(product_token) }
  timed("setting up", () => callers.set_up())
  timed("filling the memory", () => callers.fill_memory())
  callers.check_reads(spent: 200_000, unpaid: 300_000, b0_revision: 0)

  extension = `{"revision":1,"reason":"typo","expires_at":"2026-08-01T00:00:00Z"}`
  is_extended = is_accepted(callers.sales, "/customers/a/batches/b0/corrections", extension)
  b0_revision = if is_extended { 1 } else { 0 }
  callers.fill_memory()
  callers.check_reads(spent: 200_000, unpaid: 300_000, b0_revision)

  void = `{"revision":1,"reason":"typo","void":true}`
  is_voided = is_accepted(callers.sales, "/customers/a/batches/b1/corrections", void)
  lost = if is_voided { 100 } else { 0 }
  callers.fill_memory()
  callers.check_reads(spent: 200_000 - lost, unpaid: 300_000 + lost, b0_revision)

  if exec.stop(server, :term, 10s) is not :exited(0) { panic("the server didn't stop cleanly") }
}
