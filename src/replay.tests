// These tests compare the ledger with a slow model that's written from the spec, and spends one
// credit at a time. The world is tiny, so that times, expiries and ids often tie.
import random
import ./balance { Balance }
import ./checkpoints
import ./fixtures { day, state_with_customers }
import ./ledger
import ./row_keys { Subject }
import ./statements
import ./versions { Contents, FullCorrection, ShortCorrection }
import ./wallet { Batch, Kind }

type Who = acme | acme2
type Product = render | search
type Day = Int where 0 <= it <= 5
type LastDay = Int where 1 <= it <= 11
type Few = Int where 1 <= it <= 6

data Issued {
  customer: Who,
  id: Few,
  is_promotional: Bool,
  credits: Few,
  starts: Day,
  ends: LastDay,
  only_for: Product?,
} where starts < ends

data Used { customer: Who, id: Few, product: Product, day: Day, credits: Few }

type Sent = issued(Issued) | used(Used)

// A void takes just the customer, product and id from `sent`.
data Revised { sent: Sent, revision: Few, is_void: Bool, is_typo: Bool }

// A batch's correction that gives only the fields that aren't none.
data Short {
  customer: Who,
  id: Few,
  revision: Few,
  is_typo: Bool,
  is_promotional: Bool?,
  credits: Few?,
  starts: Day?,
  ends: LastDay?,
  only_for: Product??,
}

type Event = original(Sent) | revised(Revised) | short(Short) | checkpoint(Who, Few)

// A batch's subject has this where a report's has its product. The model doesn't use the code's
// name.
const not_a_product = ""

fn Sent.subject(self) -> Subject {
  match self {
    :issued(it) => (it.customer.name, not_a_product, "b{it.id}")
    :used(it) => (it.customer.name, it.product.name, "r{it.id}")
  }
}

fn Short.subject(self) -> Subject { (@customer.name, not_a_product, "b{@id}") }

fn kind_of(is_promotional: Bool) -> Kind {
  if is_promotional { :promotional } else { :purchased }
}

fn products_of(only_for: Product?) -> Set<Text> {
  products = Product.all.filter(product => only_for is none or only_for == product)
  Set.of(products.map(product => "{product.name}"))
}

fn Sent.contents(self) -> Contents {
  match self {
    :issued(it) => :batch(Batch {
      kind: kind_of(it.is_promotional),
      credits: it.credits,
      starts_at: day(it.starts),
      expires_at: day(it.ends),
      products: products_of(it.only_for),
    })
    :used(it) => :report(day(it.day), it.credits)
  }
}

fn Sent.send(self, edit state: State) -> ledger.Outcome {
  (customer, product, id) = @subject()
  match @contents() {
    :batch(batch) => ledger.issue(edit state, customer, id, batch)
    :report(used_at, credits) =>
      ledger.record(edit state, customer, id, Use { product, used_at, credits })
  }
}

fn Revised.send(self, edit state: State) -> ledger.Outcome {
  correction = FullCorrection {
    revision: @revision,
    reason: if @is_typo { "typo" } else { "refund" },
    contents: if @is_void { none } else { @sent.contents() },
  }

  ledger.correct(edit state, @sent.subject(), correction, "sam", day(20))
}

fn Short.send(self, edit state: State) -> ledger.Outcome {
  short = ShortCorrection {
    revision: @revision,
    reason: if @is_typo { "typo" } else { "refund" },
    kind: @is_promotional.map(kind_of),
    credits: @credits,
    starts_at: @starts.map(day),
    expires_at: @ends.map(day),
    products: @only_for.map(products_of),
  }

  ledger.correct_short(edit state, @customer.name, "b{@id}", short, "sam", day(20))
}

// Returns none if the ledger refuses the event.
fn apply(edit state: State, event: Event) -> ledger.Outcome? {
  match event {
    :original(sent) => sent.send(edit state) catch _ { return none }
    :revised(revised) => revised.send(edit state) catch _ { return none }
    :short(short) => short.send(edit state) catch _ { return none }
    :checkpoint(customer, interval) => {
      checkpoints.save_next(edit state, customer.name, interval)
      :added
    }
  }
}

type Model { originals: List<Sent> = [], corrections: List<Revised> = [] }

fn Revised.version(self) -> Sent? {
  if @is_void { none } else { @sent }
}

// This is none for a void, and for a version that hasn't arrived.
fn Model.version(self, subject: Subject, revision: Int) -> Sent? {
  if revision == 0 { return @originals.first_where(it => it.subject() == subject) }
  @corrections
    .first_where(it => it.sent.subject() == subject and it.revision == revision)
    ?.version()
}

// Each field that's left out keeps its value, and the batch has to expire after it starts.
fn Model.written_out(self, short: Short) -> Revised? {
  :issued(was) = @version(short.subject(), short.revision - 1) else return none
  (starts, ends) = (short.starts else was.starts, short.ends else was.ends)
  if ends <= starts { return none }

  var batch = Issued { ..was, starts, ends }
  if short.is_promotional is some(given) { batch.is_promotional = given }
  if short.credits is some(given) { batch.credits = given }
  if short.only_for is some(given) { batch.only_for = given }
  Revised { sent: :issued(batch), revision: short.revision, is_void: false, is_typo: short.is_typo }
}

// The first event with an id and a revision is kept. Returns none for one that contradicts it, or
// that corrects a batch which was never issued.
fn Model.apply(edit self, event: Event) -> ledger.Outcome? {
  match event {
    :original(new) => {
      known = @originals.first_where(it => it.subject() == new.subject())
      if known is some(first) {
        return if first == new { :repeated } else { none }
      }

      @originals.push(new)
    }
    :revised(new) => {
      subject = new.sent.subject()
      known =
        @corrections.first_where(it => it.sent.subject() == subject and it.revision == new.revision)
      if known is some(first) {
        is_same = first.version() == new.version() and first.is_typo == new.is_typo
        return if is_same { :repeated } else { none }
      }

      if new.sent is :issued(_) and not @originals.any(it => it.subject() == subject) {
        return none
      }

      @corrections.push(new)
    }
    :short(short) => return @apply(:revised(try @written_out(short)))
    :checkpoint(_, _) => {}
  }

  :added
}

fn Model.highest(self, subject: Subject) -> Revised? {
  @corrections.filter(it => it.sent.subject() == subject).max_by(it => it.revision)
}

fn Model.revision(self, subject: Subject) -> Int { @highest(subject)?.revision else 0 }

// What should have been sent in the first place.
fn Model.standing(self) -> List<Sent> {
  highest = @corrections.filter(it => @highest(it.sent.subject()) == it)
  @originals.filter(it => @highest(it.subject()) is none) + highest.filter_map(it => it.version())
}

fn Model.batches(self) -> List<Issued> {
  @standing().filter_map(sent => if sent is :issued(it) { some(it) } else { none })
}

fn Model.reports(self) -> List<Used> {
  @standing().filter_map(sent => if sent is :used(it) { some(it) } else { none })
}

// One credit of a use, and the batch that paid for it.
data Coin { use: Used, batch: Issued? }

fn Model.coins(self, customer: Who) -> List<Coin> {
  var coins = List<Coin>()
  batches = @batches()
  reports = @reports().filter(it => it.customer == customer)
  for use in reports.sorted_by(it => (it.day, it.product.name, it.id)) {
    for _ in 0..use.credits {
      able = batches.filter(it => {
        it.customer == customer
          and it.starts <= use.day < it.ends
          and (it.only_for else use.product) == use.product
          and coins.count(coin => coin.batch == it) < it.credits
      })

      batch = able.min_by(it => (it.ends, not it.is_promotional, it.starts, it.id))
      coins.push(Coin { use, batch })
    }
  }

  coins
}

fn balance_on(state: State, customer: Who, today: Int) -> Balance {
  statements.balance_of(state, customer.name, day(today))
}

fn expect_balance(state: State, model: Model, customer: Who, today: Int) {
  shown = balance_on(state, customer, today)
  coins = model.coins(customer).filter(coin => coin.use.day <= today)
  batches = model.batches().filter(it => it.customer == customer)
  expect shown.unpaid == coins.count(coin => coin.batch is none)
  expect shown.spent == coins.size - shown.unpaid and shown.batches.size == batches.size
  for batch in batches {
    line = shown.batches.first_where(it => it.id == "b{batch.id}") else panic("a batch is missing")
    spent = coins.count(coin => coin.batch == batch)
    lapsed = if today >= batch.ends { batch.credits - spent } else { 0 }
    expect (line.kind, line.products)
      == (kind_of(batch.is_promotional), products_of(batch.only_for))
    expect (line.starts_at, line.expires_at) == (day(batch.starts), day(batch.ends))
    expect line.revision == model.revision(Sent.issued(batch).subject())
    expect (line.spent, line.lapsed, line.remaining)
      == (spent, lapsed, batch.credits - spent - lapsed)
  }
}

// Asks for every page that ends with the newest use, since each starts its replay somewhere else.
fn expect_payments(state: State, model: Model, customer: Who) {
  expected = model.coins(customer).map(coin => {
    payer = if coin.batch is some(batch) { "b{batch.id}" } else { "nobody" }
    "{coin.use.product.name} r{coin.use.id} by {payer}"
  })

  keys = state.usage.all().under(customer.name).keys()
  expect keys.size == model.reports().count(it => it.customer == customer)
  for first_at, first in keys {
    var shown = List<Text>()
    page = paid_uses(state, first, keys[keys.size - 1])
    for use in page {
      expect use.revision == model.revision((customer.name, use.product, use.id))
      for share in use.paid_by + [Share { batch: "nobody", credits: 1 }].repeat(use.unpaid) {
        shown.grow_by(share.credits, "{use.product} {use.id} by {share.batch}")
      }
    }

    expect page.size == keys.size - first_at
    expect shown == if first_at == 0 { expected[..] } else { expected.last_items(shown.size) }
  }
}

fn expect_agreement(state: State, model: Model) {
  for customer in Who.all {
    for today in 0..=11 { expect_balance(state, model, customer, today) }
    expect_payments(state, model, customer)
  }
}

// A correction seldom meets its subject by chance, so it may be aimed at an earlier event's.
data Step { event: Event, aim: Few? }
type Steps = List<Step> where it.size <= 40

fn Sent.aimed_at(self, earlier: Sent) -> Sent? {
  match (self, earlier) {
    (:issued(new), :issued(it)) => :issued(Issued { ..new, customer: it.customer, id: it.id })
    (:used(new), :used(it)) => :used(Used { ..it, day: new.day, credits: new.credits })
    else => none
  }
}

// The batch or report, and the revision, that an event is a version of.
fn Event.place(self) -> (Subject, Int)? {
  match self {
    :original(sent) => (sent.subject(), 0)
    :revised(it) => (it.sent.subject(), it.revision)
    :short(it) => (it.subject(), it.revision)
    :checkpoint(_, _) => none
  }
}

// Aims at the revision that follows an earlier event's.
fn Short.aimed_at(self, earlier: Event) -> Short? {
  (customer, id, revision) = match earlier {
    :original(:issued(it)) => (it.customer, it.id, 1)
    :revised(Revised { sent: :issued(it), revision, .. }) => (it.customer, it.id, revision + 1)
    :short(it) => (it.customer, it.id, it.revision + 1)
    else => return none
  }

  Short { ..self, customer, id, revision: try Few.of(revision) }
}

fn events_of(steps: [Step]) -> List<Event> {
  var events = List<Event>(), earlier = List<Sent>()
  for step in steps {
    var event = step.event
    match edit event {
      :original(sent) => earlier.push(sent)
      :revised(revised) => {
        targets = earlier.filter_map(it => revised.sent.aimed_at(it))
        if step.aim is some(aim) and not targets.is_empty() {
          revised.sent = targets[aim % targets.size]
        }

        earlier.push(revised.sent)
      }
      :short(short) => {
        aimed = events.filter_map(it => short.aimed_at(it))
        if step.aim is some(aim) and not aimed.is_empty() { short = aimed[aim % aimed.size] }
      }
      :checkpoint(_, _) => {}
    }

    events.push(event)
  }

  events
}

test "after each event, the ledger agrees with the model" (steps: Steps) {
  var state = state_with_customers(), model = Model {}
  for event in events_of(steps) {
    expect apply(edit state, event) == model.apply(event)
    expect_agreement(state, model)
  }
}

// Generated events seldom put a checkpoint between a version's old time and its new one.
test "a correction reworks the payments, though every use has a checkpoint" {
  (was, now, is_void) = (each(0..=5), each(0..=5), each(false, true))
  batch = Issued {
    customer: :acme,
    id: 1,
    is_promotional: false,
    credits: 3,
    starts: was,
    ends: was + 6,
    only_for: none,
  }

  use = Used { customer: :acme, id: 1, product: :search, day: was, credits: 2 }
  sent = each(
    Sent.issued(Issued { ..batch, starts: now, ends: now + 6, credits: 1 }),
    Sent.used(Used { ..use, day: now, credits: 1 }),
  )

  var events: List<Event> = [:original(:issued(batch)), :original(:used(use))]
  for day in 0..=5 {
    events.push(:original(:used(Used { ..use, id: day + 1, product: :render, day, credits: 1 })))
  }

  events.grow_by(7, :checkpoint(:acme, 1))
  events.push(:revised(Revised { sent, revision: 1, is_void, is_typo: true }))

  var state = state_with_customers(), model = Model {}
  for event in events { expect apply(edit state, event) == model.apply(event) }

  expect_agreement(state, model)

  // As many checkpoints are left as after a report that's equally late.
  earliest = if is_void { was } else { min(was, now) }
  expect state.checkpoints.size() == earliest
}

test "the same events give the same balances, shuffled and repeated" (steps: Steps, seed: u32) {
  var in_order = state_with_customers(), accepted = List<Event>()
  for event in events_of(steps) {
    if apply(edit in_order, event) is not none { accepted.push(event) }
  }

  var shuffled = state_with_customers(), arrivals = accepted + accepted, rng = random.new(seed)
  rng.shuffle(edit arrivals)

  // Only a correction that comes before its batch is refused, or a short one that comes before the
  // revision that it follows. Then it's sent again.
  var retries = List<Event>(), stored = List<(Subject, Int)?>()
  for event in arrivals {
    is_early = match event {
      :revised(it) => it.sent is :issued(_) and not stored.has((it.sent.subject(), 0))
      :short(it) => not stored.has((it.subject(), it.revision - 1))
      else => false
    }

    expect (apply(edit shuffled, event) is none) == is_early
    if is_early { retries.push(event) } else { stored.push(event.place()) }
  }

  for event in retries.sorted_by(it => it.place()?.1 else 0) {
    expect apply(edit shuffled, event) is not none
  }

  for customer in Who.all {
    for today in 0..=11 {
      expect balance_on(shuffled, customer, today) == balance_on(in_order, customer, today)
    }
  }
}

// Generated events seldom make a long run of corrections to one batch.
test "in every order, short corrections that are sent until they're accepted end the same way" {
  batch = Issued {
    customer: :acme,
    id: 1,
    is_promotional: false,
    credits: 3,
    starts: 0,
    ends: 2,
    only_for: none,
  }

  short = Short {
    customer: :acme,
    id: 1,
    revision: 1,
    is_typo: true,
    is_promotional: none,
    credits: none,
    starts: none,
    ends: none,
    only_for: none,
  }

  // Revision 3 starts after revision 1 ends, so it makes sense only once revision 2 is there.
  full = Issued { ..batch, credits: 6, ends: 9 }
  var unsent: List<Event> = [
    :short(Short { ..short, credits: 6 }),
    each(
      Event.short(Short { ..short, revision: 2, ends: 9 }),
      Event.revised(Revised { sent: :issued(full), revision: 2, is_void: false, is_typo: true }),
    ),
    :short(Short { ..short, revision: 3, starts: 4 }),
    :short(Short { ..short, revision: 4, is_promotional: true, only_for: some(Product.search) }),
  ]

  var state = state_with_customers()
  var model = Model {}
  var arrivals: List<Event> = [:original(:issued(batch))]
  while not unsent.is_empty() { arrivals.push(unsent.remove(each(0..unsent.size))) }

  for event in arrivals.repeat(4) { expect apply(edit state, event) == model.apply(event) }

  expected = Issued { ..full, is_promotional: true, starts: 4, only_for: :search }
  expect model.corrections.size == 4 and model.batches() == [expected]
  expect versions.standing_contents(state, short.subject()) == Sent.issued(expected).contents()
}
