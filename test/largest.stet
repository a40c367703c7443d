// Runs the built server on the largest customer that the limits allow: 2,000 batches, each with 50
// products that have the longest names. Only the last batch is for the product that's used, so
// every use has to pass over all the others. Set USES to try more usage.
import exec
import format { Flat }
import json { Json }
import tasks
import web
import ./built_server {
  Batch, BatchCorrection, Named, NewBatch, Report, UsagePage, client, product_token, sales_token,
  start, stop_cleanly, timed,
}

const batch_count = 2_000
const most_credits = 1_000_000_000

data Balance is Json { issued: Int, spent: Int, remaining: Int, unpaid: Int }
data ShortCorrection is Json { revision: Int, reason: Text, starts_at: Moment }
data Listed is Json { contents: Batch, original: Batch }
data CorrectionsPage is Json { corrections: List<Listed> }

fn long_name(number: Int) -> Text { number.zero_pad(64) }

fn largest_batch(number: Int, starts_at: Moment) -> Batch {
  first_product = if number == batch_count - 1 { 0 } else { 1 }
  Batch {
    kind: "purchased",
    credits: most_credits,
    starts_at,
    expires_at: starts_at + 24h * (400 + number),
    products: List.filled_by(50, i => long_name(first_product + i)),
  }
}

fn issue(sales: web.Client, number: Int, starts_at: Moment) {
  sent = NewBatch { id: long_name(number), batch: Flat(largest_batch(number, starts_at)) }
  _ = sales.post_json<Named>("/customers/acme/batches", json.encode(sent))
}

fn correct(sales: web.Client, number: Int, starts_at: Moment) {
  batch = Flat(largest_batch(number, starts_at))
  sent = BatchCorrection { revision: 999_999_999, reason: "𝄞".repeat(200), batch }
  id = long_name(number)
  _ = sales.post_json<Named>("/customers/acme/batches/{id}/corrections", json.encode(sent))
}

fn correct_start(sales: web.Client, number: Int, starts_at: Moment) {
  sent = ShortCorrection { revision: 1_000_000_000, reason: "𝄞".repeat(200), starts_at }
  id = long_name(number)
  _ = sales.post_json<Named>("/customers/acme/batches/{id}/corrections", json.encode(sent))
}

fn report(product: web.Client, number: Int, used_at: Moment, credits: Int) {
  sent = Report { id: long_name(number), used_at, credits }
  _ = product.post_json<Named>("/customers/acme/usage", json.encode(sent))
}

fn check_credits(sales: web.Client, spent: Int, unpaid: Int, newest_unpaid: Int) {
  issued = batch_count * most_credits
  timed("the balance", () => {
    expected = Balance { issued, spent, remaining: issued - spent, unpaid }
    if sales.get_json<Balance>("/customers/acme/balance") != expected { panic("a wrong balance") }
  })

  timed("the largest page", () => {
    page = sales.get_json<UsagePage>("/customers/acme/usage?limit=500").usage
    if page.size != 500 or page.any(use => use.unpaid != newest_unpaid) { panic("a wrong page") }
  })
}

fn main() {
  use_count = (Env.get("USES") else "20000").to_int() else panic("USES isn't a number")
  starts_at = Clock.now() - 24h * 365
  var server = start(product: long_name(0))
  (sales, product) = (client(sales_token), client(product_token))
  _ = sales.post_json<Named>("/customers", `{"id":"acme"}`)

  timed("issuing", () => {
    _ = tasks.map_index(batch_count, 32, number => issue(sales, number, starts_at))
  })

  timed("reporting", () => {
    _ = tasks.map_index(
      use_count,
      32,
      number => report(product, number, starts_at + 1s * (number + 1), 1),
    )
  })

  check_credits(sales, spent: use_count, unpaid: 0, newest_unpaid: 0)

  // This comes before every other use, and takes all that they were paid with.
  timed("the latest possible report", () => report(product, use_count, starts_at, most_credits))
  _ = exec.stop(server, :kill, 0s)
  timed("restarting", () => { server = start(product: long_name(0)) })
  check_credits(sales, spent: most_credits, unpaid: use_count, newest_unpaid: 1)

  timed("voiding that report", () => {
    void = `{"revision":1,"reason":"typo","void":true}`
    _ = product.post_json<Named>("/customers/acme/usage/{long_name(use_count)}/corrections", void)
  })

  check_credits(sales, spent: use_count, unpaid: 0, newest_unpaid: 0)

  // The batches now start too late for the first use.
  timed("correcting every batch", () => {
    _ = tasks.map_index(batch_count, 32, number => correct(sales, number, starts_at + 2s))
  })

  check_credits(sales, spent: use_count - 1, unpaid: 1, newest_unpaid: 0)

  // And now too late for the first two.
  timed("correcting just the start of every batch", () => {
    _ = tasks.map_index(batch_count, 32, number => correct_start(sales, number, starts_at + 3s))
  })

  check_credits(sales, spent: use_count - 2, unpaid: 2, newest_unpaid: 0)
  timed("the largest page of corrections", () => {
    page = sales.get_json<CorrectionsPage>("/customers/acme/corrections?limit=500").corrections
    if page.size != 500 { panic("a short page") }
    if page.any(it => it.contents.products != it.original.products) { panic("a lost product") }
  })

  stop_cleanly(server)
}
