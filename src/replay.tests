// These tests compare the ledger with a slow model that's written from the spec, and spends one
// credit at a time. The world is tiny, so that times, expiries and ids often tie.
import random
import ./balance { Balance }
import ./checkpoints
import ./ledger
import ./state { Customer }
import ./statements
import ./versions { Contents, Correction, Subject }
import ./wallet { Batch }

type Who = acme | acme2
type Product = render | search
type Day = Int where 0 <= it <= 5
type Few = Int where 1 <= it <= 6

data Issued {
  customer: Who,
  id: Few,
  is_promotional: Bool,
  credits: Few,
  starts: Day,
  days: Few,
  only_for: Product?,
}

data Used { customer: Who, id: Few, product: Product, day: Day, credits: Few }

type Sent = issued(Issued) | used(Used)

// A void takes just the customer, product and id from `sent`.
data Revised { sent: Sent, revision: Few, is_void: Bool, is_typo: Bool }

type Event = original(Sent) | revised(Revised) | checkpoint(Who, Few)

fn day(number: Int) -> Moment { Moment.epoch() + 24h * number }

fn empty_state() -> State {
  var state = State {}
  for who in Who.all {
    state.customers.insert(who.name, Customer { added_by: "sales:sam" })
  }

  state
}

fn Sent.subject(self) -> Subject {
  match self {
    :issued(it) => (it.customer.name, "", "b{it.id}")
    :used(it) => (it.customer.name, it.product.name, "r{it.id}")
  }
}

fn Sent.contents(self) -> Contents {
  match self {
    :issued(it) => {
      products = Product.all.filter(product => it.only_for is none or it.only_for == product)
      :batch(Batch {
        kind: if it.is_promotional { :promotional } else { :purchased },
        credits: it.credits,
        starts_at: day(it.starts),
        expires_at: day(it.starts + it.days),
        products: Set.of(products.map(product => "{product.name}")),
      })
    }
    :used(it) => :report(day(it.day), it.credits)
  }
}

fn Sent.send(self, edit state: State) -> ledger.Outcome {
  (customer, product, id) = @subject()
  match @contents() {
    :batch(batch) => ledger.issue(edit state, customer, id, batch)
    :report(used_at, credits) =>
      ledger.record(edit state, customer, id, Use { product, used_at, credits })
  }
}

fn Revised.send(self, edit state: State) -> ledger.Outcome {
  correction = Correction {
    revision: @revision,
    reason: if @is_typo { "typo" } else { "refund" },
    contents: if @is_void { none } else { @sent.contents() },
  }

  ledger.correct(edit state, @sent.subject(), correction, "sam", day(20))
}

// Returns none if the ledger refuses the event.
fn apply(edit state: State, event: Event) -> ledger.Outcome? {
  match event {
    :original(sent) => sent.send(edit state) catch _ { return none }
    :revised(revised) => revised.send(edit state) catch _ { return none }
    :checkpoint(customer, interval) => {
      checkpoints.save_next(edit state, customer.name, interval)
      :added
    }
  }
}

type Model { originals: List<Sent> = [], corrections: List<Revised> = [] }

fn Revised.version(self) -> Sent? {
  if @is_void { none } else { @sent }
}

// The first event with an id and a revision is kept. Returns none for one that contradicts it, or
// that corrects a batch which was never issued.
fn Model.apply(edit self, event: Event) -> ledger.Outcome? {
  match event {
    :original(new) => {
      known = @originals.first_where(it => it.subject() == new.subject())
      if known is some(first) {
        return if first == new { :repeated } else { none }
      }

      @originals.push(new)
    }
    :revised(new) => {
      subject = new.sent.subject()
      known =
        @corrections.first_where(it => it.sent.subject() == subject and it.revision == new.revision)
      if known is some(first) {
        is_same = first.version() == new.version() and first.is_typo == new.is_typo
        return if is_same { :repeated } else { none }
      }

      if new.sent is :issued(_) and not @originals.any(it => it.subject() == subject) {
        return none
      }

      @corrections.push(new)
    }
    :checkpoint(_, _) => {}
  }

  :added
}

fn Model.highest(self, subject: Subject) -> Revised? {
  @corrections.filter(it => it.sent.subject() == subject).max_by(it => it.revision)
}

fn Model.revision(self, subject: Subject) -> Int { @highest(subject)?.revision else 0 }

// What should have been sent in the first place.
fn Model.standing(self) -> List<Sent> {
  highest = @corrections.filter(it => @highest(it.sent.subject()) == it)
  @originals.filter(it => @highest(it.subject()) is none) + highest.filter_map(it => it.version())
}

fn Model.batches(self) -> List<Issued> {
  @standing().filter_map(sent => if sent is :issued(it) { some(it) } else { none })
}

fn Model.reports(self) -> List<Used> {
  @standing().filter_map(sent => if sent is :used(it) { some(it) } else { none })
}

// One credit of a use, and the batch that paid for it.
data Coin { use: Used, batch: Issued? }

fn Model.coins(self, customer: Who) -> List<Coin> {
  var coins = List<Coin>()
  batches = @batches()
  reports = @reports().filter(it => it.customer == customer)
  for use in reports.sorted_by(it => (it.day, it.product.name, it.id)) {
    for _ in 0..use.credits {
      able = batches.filter(it => {
        it.customer == customer
          and it.starts <= use.day < it.starts + it.days
          and (it.only_for else use.product) == use.product
          and coins.count(coin => coin.batch == it) < it.credits
      })

      batch = able.min_by(it => (it.starts + it.days, not it.is_promotional, it.starts, it.id))
      coins.push(Coin { use, batch })
    }
  }

  coins
}

fn balance_on(state: State, customer: Who, today: Int) -> Balance {
  statements.balance_of(state, customer.name, day(today))
}

fn expect_balance(state: State, model: Model, customer: Who, today: Int) {
  shown = balance_on(state, customer, today)
  coins = model.coins(customer).filter(coin => coin.use.day <= today)
  batches = model.batches().filter(it => it.customer == customer)
  expect shown.unpaid == coins.count(coin => coin.batch is none)
  expect shown.spent == coins.size - shown.unpaid and shown.batches.size == batches.size
  for batch in batches {
    line = shown.batches.first_where(it => it.id == "b{batch.id}") else panic("a batch is missing")
    spent = coins.count(coin => coin.batch == batch)
    lapsed = if today >= batch.starts + batch.days { batch.credits - spent } else { 0 }
    expect line.revision == model.revision(Sent.issued(batch).subject())
    expect (line.spent, line.lapsed, line.remaining)
      == (spent, lapsed, batch.credits - spent - lapsed)
  }
}

// Asks for every page that ends with the newest use, since each starts its replay somewhere else.
fn expect_payments(state: State, model: Model, customer: Who) {
  expected = model.coins(customer).map(coin => {
    payer = if coin.batch is some(batch) { "b{batch.id}" } else { "nobody" }
    "{coin.use.product.name} r{coin.use.id} by {payer}"
  })

  keys = state.usage.all().under(customer.name).keys()
  expect keys.size == model.reports().count(it => it.customer == customer)
  for first_at, first in keys {
    var shown = List<Text>()
    page = paid_uses(state, first, keys[keys.size - 1])
    for use in page {
      expect use.revision == model.revision((customer.name, use.product, use.id))
      for share in use.paid_by + [Share { batch: "nobody", credits: 1 }].repeat(use.unpaid) {
        shown.grow_by(share.credits, "{use.product} {use.id} by {share.batch}")
      }
    }

    expect page.size == keys.size - first_at
    expect shown == if first_at == 0 { expected[..] } else { expected.last_items(shown.size) }
  }
}

fn expect_agreement(state: State, model: Model) {
  for customer in Who.all {
    for today in 0..=11 { expect_balance(state, model, customer, today) }
    expect_payments(state, model, customer)
  }
}

// A correction seldom meets its subject by chance, so it may be aimed at an earlier event's.
data Step { event: Event, aim: Few? }
type Steps = List<Step> where it.size <= 40

fn Sent.aimed_at(self, earlier: Sent) -> Sent? {
  match (self, earlier) {
    (:issued(new), :issued(it)) => :issued(Issued { ..new, customer: it.customer, id: it.id })
    (:used(new), :used(it)) => :used(Used { ..it, day: new.day, credits: new.credits })
    else => none
  }
}

fn events_of(steps: [Step]) -> List<Event> {
  var events = List<Event>(), earlier = List<Sent>()
  for step in steps {
    var event = step.event
    match edit event {
      :original(sent) => earlier.push(sent)
      :revised(revised) => {
        targets = earlier.filter_map(it => revised.sent.aimed_at(it))
        if step.aim is some(aim) and not targets.is_empty() {
          revised.sent = targets[aim % targets.size]
        }

        earlier.push(revised.sent)
      }
      :checkpoint(_, _) => {}
    }

    events.push(event)
  }

  events
}

test "after each event, the ledger agrees with the model" (steps: Steps) {
  var state = empty_state(), model = Model {}
  for event in events_of(steps) {
    expect apply(edit state, event) == model.apply(event)
    expect_agreement(state, model)
  }
}

// Generated events seldom put a checkpoint between a version's old time and its new one.
test "a correction reworks the payments, though every use has a checkpoint" {
  (was, now, is_void) = (each(0..=5), each(0..=5), each(false, true))
  batch = Issued {
    customer: :acme,
    id: 1,
    is_promotional: false,
    credits: 3,
    starts: was,
    days: 6,
    only_for: none,
  }

  use = Used { customer: :acme, id: 1, product: :search, day: was, credits: 2 }
  sent = each(
    Sent.issued(Issued { ..batch, starts: now, credits: 1 }),
    Sent.used(Used { ..use, day: now, credits: 1 }),
  )

  var events: List<Event> = [:original(:issued(batch)), :original(:used(use))]
  for day in 0..=5 {
    events.push(:original(:used(Used { ..use, id: day + 1, product: :render, day, credits: 1 })))
  }

  events.grow_by(7, :checkpoint(:acme, 1))
  events.push(:revised(Revised { sent, revision: 1, is_void, is_typo: true }))

  var state = empty_state(), model = Model {}
  for event in events { expect apply(edit state, event) == model.apply(event) }

  expect_agreement(state, model)

  // As many checkpoints are left as after a report that's equally late.
  earliest = if is_void { was } else { min(was, now) }
  expect state.checkpoints.size() == earliest
}

test "the same events give the same balances, shuffled and repeated" (steps: Steps, seed: u32) {
  var in_order = empty_state(), accepted = List<Event>()
  for event in events_of(steps) {
    if apply(edit in_order, event) is not none { accepted.push(event) }
  }

  var shuffled = empty_state(), arrivals = accepted + accepted, rng = random.new(seed)
  rng.shuffle(edit arrivals)

  // Only a correction that comes before its batch is refused, and then it's sent again.
  var retries = List<Event>()
  for at, event in arrivals {
    is_early = event is :revised(revised)
      and revised.sent is :issued(_)
      and not arrivals[..at].any(it => {
        it is :original(sent) and sent.subject() == revised.sent.subject()
      })

    expect (apply(edit shuffled, event) is none) == is_early
    if is_early { retries.push(event) }
  }

  for event in retries { expect apply(edit shuffled, event) is not none }

  for customer in Who.all {
    for today in 0..=11 {
      expect balance_on(shuffled, customer, today) == balance_on(in_order, customer, today)
    }
  }
}
