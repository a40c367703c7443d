// Starts the real server on a simulated network, disk and clock, and gives scenes their usual data.
import server/scenarios { Reply }
import /src/main
import ./calls {
  TestBatch, add_customer, balance, correct_report, issue, report, token_of, use_correction,
}

pub fn with_server(scene: fn()) {
  tokens = [
    "SALES_TOKENS=sam:{token_of("sam")},sue:{token_of("sue")}",
    "PRODUCT_TOKENS=render:{token_of("render")},search:{token_of("search")}",
  ]

  scenarios.run(main.main, settings: tokens, scene)
}

pub fn with_acme(scene: fn()) {
  with_server(() => {
    expect add_customer("acme").status() == 201
    scene()
  })
}

// A scene begins on 1 March 2027, just after 09:00, so all of February is in the past.
pub fn february(day: Int) -> Text { "2027-02-{day.zero_pad(2)}T00:00:00.000Z" }

// Midnight on a day such as "01-31".
pub fn in_2026(day: Str) -> Text { "2026-{day}T00:00:00.000Z" }

pub fn in_march() -> Reply { balance("?at={in_2026("03-01")}") }

pub fn batch_a() -> TestBatch {
  TestBatch {
    id: "A",
    kind: "promotional",
    starts_at: in_2026("01-01"),
    expires_at: in_2026("02-01"),
    products: ["render"],
  }
}

pub fn batch_b(credits: Int) -> TestBatch {
  TestBatch { id: "B", credits, starts_at: in_2026("01-01"), expires_at: in_2026("07-01") }
}

pub fn batch_to_april(credits: Int) -> TestBatch {
  TestBatch { ..batch_a(), kind: "purchased", credits, expires_at: in_2026("04-01") }
}

pub fn with_one_job(scene: fn()) {
  with_acme(() => {
    _ = issue(batch_to_april(100))
    _ = report("job-1", in_2026("01-10"), 80)
    scene()
  })
}

// Gives a customer a batch and three corrected uses, with the same ids and times as every other
// customer's.
pub fn add_history(customer: Str, credits: Int) -> Reply {
  for day in 1..=3 {
    expect report("r{day}", february(day), credits, customer: customer).status() == 201
    same = use_correction(1, february(day), credits)
    expect correct_report("r{day}", same, customer: customer).status() == 201
  }

  issue(TestBatch { id: "b1" }, customer)
}

// For generated requests. There are so few values that ids and contents often tie.
pub type Few = Int where 1 <= it <= 2
