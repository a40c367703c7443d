// These tests compare the ledger with a slow model that's written from the spec, and spends one
// credit at a time. The world is tiny, so that times, expiries and ids often tie.
import random
import ./balance { Balance }
import ./checkpoints
import ./ledger
import ./state { Customer }
import ./wallet { Batch }

type Who = acme | acme2
type Product = render | search
type Day = Int where 0 <= it <= 5
type Few = Int where 1 <= it <= 6

data Issued {
  customer: Who,
  id: Few,
  is_promotional: Bool,
  credits: Few,
  starts: Day,
  days: Few,
  only_for: Product?,
}

data Used { customer: Who, id: Few, product: Product, day: Day, credits: Few }

type Event = issued(Issued) | used(Used) | checkpoint(Who, Few)

fn day(number: Int) -> Moment { Moment.epoch() + 24h * number }

fn empty_state() -> State {
  var state = State {}
  for who in Who.all {
    state.customers.insert(who.name, Customer { added_by: "sales:sam" })
  }

  state
}

// Returns false if the ledger refuses the event.
fn apply(edit state: State, event: Event) -> Bool {
  match event {
    :issued(it) => {
      products = Product.all.filter(product => it.only_for is none or it.only_for == product)
      batch = Batch {
        kind: if it.is_promotional { :promotional } else { :purchased },
        credits: it.credits,
        starts_at: day(it.starts),
        expires_at: day(it.starts + it.days),
        products: Set.of(products.map(product => "{product.name}")),
      }

      _ = ledger.issue(edit state, it.customer.name, "b{it.id}", batch) catch _ { return false }
    }
    :used(it) => {
      use = Use { product: it.product.name, used_at: day(it.day), credits: it.credits }
      _ = ledger.record(edit state, it.customer.name, "r{it.id}", use) catch _ { return false }
    }
    :checkpoint(customer, interval) => checkpoints.save_next(edit state, customer.name, interval)
  }

  true
}

type Model { batches: List<Issued> = [], reports: List<Used> = [] }

// The first event with an id stands. Returns false for one that contradicts it.
fn Model.apply(edit self, event: Event) -> Bool {
  match event {
    :issued(new) => {
      known = @batches.first_where(it => it.customer == new.customer and it.id == new.id)
      if known is some(first) { return first == new }
      @batches.push(new)
    }
    :used(new) => {
      known = @reports.first_where(it => {
        it.customer == new.customer and it.product == new.product and it.id == new.id
      })

      if known is some(first) { return first == new }
      @reports.push(new)
    }
    :checkpoint(_, _) => {}
  }

  true
}

// One credit of a use, and the batch that paid for it.
data Coin { use: Used, batch: Issued? }

fn Model.coins(self, customer: Who) -> List<Coin> {
  var coins = List<Coin>()
  reports = @reports.filter(it => it.customer == customer)
  for use in reports.sorted_by(it => (it.day, it.product.name, it.id)) {
    for _ in 0..use.credits {
      able = @batches.filter(it => {
        it.customer == customer
          and it.starts <= use.day < it.starts + it.days
          and (it.only_for else use.product) == use.product
          and coins.count(coin => coin.batch == it) < it.credits
      })

      batch = able.min_by(it => (it.starts + it.days, not it.is_promotional, it.starts, it.id))
      coins.push(Coin { use, batch })
    }
  }

  coins
}

fn balance_on(state: State, customer: Who, today: Int) -> Balance {
  Balance.of(wallet_at(state, customer.name, day(today)), day(today))
}

fn expect_balance(state: State, model: Model, customer: Who, today: Int) {
  shown = balance_on(state, customer, today)
  coins = model.coins(customer).filter(coin => coin.use.day <= today)
  batches = model.batches.filter(it => it.customer == customer)
  expect shown.unpaid == coins.count(coin => coin.batch is none)
  expect shown.spent == coins.size - shown.unpaid and shown.batches.size == batches.size
  for batch in batches {
    line = shown.batches.first_where(it => it.id == "b{batch.id}") else panic("a batch is missing")
    spent = coins.count(coin => coin.batch == batch)
    lapsed = if today >= batch.starts + batch.days { batch.credits - spent } else { 0 }
    expect (line.spent, line.lapsed, line.remaining)
      == (spent, lapsed, batch.credits - spent - lapsed)
  }
}

// Asks for every page that ends with the newest use, since each starts its replay somewhere else.
fn expect_payments(state: State, model: Model, customer: Who) {
  expected = model.coins(customer).map(coin => {
    payer = if coin.batch is some(batch) { "b{batch.id}" } else { "nobody" }
    "{coin.use.product.name} r{coin.use.id} by {payer}"
  })

  keys = state.usage.all().under(customer.name).keys()
  expect keys.size == model.reports.count(it => it.customer == customer)
  for first_at, first in keys {
    var shown = List<Text>()
    page = paid_uses(state, first, keys[keys.size - 1])
    for use in page {
      for share in use.paid_by + [Share { batch: "nobody", credits: 1 }].repeat(use.unpaid) {
        shown.grow_by(share.credits, "{use.product} {use.id} by {share.batch}")
      }
    }

    expect page.size == keys.size - first_at
    expect shown == if first_at == 0 { expected[..] } else { expected.last_items(shown.size) }
  }
}

fn expect_agreement(state: State, model: Model) {
  for customer in Who.all {
    for today in 0..=11 { expect_balance(state, model, customer, today) }
    expect_payments(state, model, customer)
  }
}

type Events = List<Event> where it.size <= 40

test "after each event, the ledger agrees with the model" (events: Events) {
  var state = empty_state(), model = Model {}
  for event in events {
    expect apply(edit state, event) == model.apply(event)
    expect_agreement(state, model)
  }
}

test "the same events give the same balances, shuffled and repeated" (events: Events, seed: u32) {
  var in_order = empty_state(), accepted = List<Event>()
  for event in events {
    if apply(edit in_order, event) { accepted.push(event) }
  }

  var shuffled = empty_state(), arrivals = accepted + accepted, rng = random.new(seed)
  rng.shuffle(edit arrivals)
  for event in arrivals { expect apply(edit shuffled, event) }

  for customer in Who.all {
    for today in 0..=11 {
      expect balance_on(shuffled, customer, today) == balance_on(in_order, customer, today)
    }
  }
}
