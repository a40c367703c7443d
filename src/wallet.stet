// How one customer's batches pay for their uses. Nothing here reads the store or the clock.
import json { Json }

// The credits in one batch or one use.
pub type Credits = Int where 1 <= it <= 1_000_000_000

// The cases are in the order in which they're spent, among batches that expire together.
pub type Kind = promotional | purchased
pub Kind is Json

pub data Batch {
  kind: Kind,
  credits: Credits,
  starts_at: Moment,
  expires_at: Moment,
  products: Set<Text>,
} where starts_at < expires_at

// The same batch, with nothing left of the order in which its products were listed.
pub fn Batch.with_sorted_products(self) -> Batch {
  claim result == self and result.has_sorted_products()

  names = @products.keys().sorted()
  prove names.strictly_sorted((a, b) => a < b)
  Batch { ..self, products: Set.of(names) }
}

pub spec fn Batch.has_sorted_products(self) -> Bool {
  @products.keys().strictly_sorted((a, b) => a < b)
}

pub proof fn sorted_batches_are_identical(a: Batch, b: Batch) {
  require a == b, a.has_sorted_products(), b.has_sorted_products()
  claim identical(a, b)

  maps_go_by_entries()
  same_members_sorted(a.products.keys(), b.products.keys(), (x, y) => x < y)
}

pub data Use { product: Text, used_at: Moment, credits: Credits }

// A batch is valid from the moment that it starts, and no longer at the moment that it expires.
fn Batch.is_valid_at(self, moment: Moment) -> Bool { @starts_at <= moment < @expires_at }

// When a batch may pay. This is only for the claims, which mustn't share a slip with the code.
pub spec fn is_eligible(batch: Batch, use: Use) -> Bool {
  batch.products.has(use.product)
    and not (use.used_at < batch.starts_at or use.used_at >= batch.expires_at)
}

// A batch, and how much of it has been spent.
pub data Holding { id: Text, batch: Batch, spent: Int = 0 } where 0 <= spent <= batch.credits

pub fn Holding.unspent(self) -> Int { @batch.credits - @spent }

// The order of spending: the sooner expiry, then promotional before purchased, then the earlier
// start, and then the lower id.
pub spec fn goes_before(a: Holding, b: Holding) -> Bool {
  if a.batch.expires_at != b.batch.expires_at { return a.batch.expires_at < b.batch.expires_at }
  if a.batch.kind != b.batch.kind { return a.batch.kind is :promotional }
  if a.batch.starts_at != b.batch.starts_at { return a.batch.starts_at < b.batch.starts_at }
  a.id < b.id
}

// The most that a holding could pay toward a use.
pub spec fn usable(holding: Holding, use: Use) -> Int {
  if is_eligible(holding.batch, use) { holding.batch.credits - holding.spent } else { 0 }
}

// What one of the holdings has to pay toward a use: as much as it can of what those before it
// can't.
pub spec fn share_of(holdings: [Holding], holding: Holding, use: Use) -> Int {
  ahead = holdings.sum(other => if goes_before(other, holding) { usable(other, use) } else { 0 })
  min(usable(holding, use), max(use.credits - ahead, 0))
}

// The id and the share of each holding that has to pay something toward a use.
pub spec fn payers(holdings: [Holding], use: Use) -> [(Text, Int)] {
  holdings
    .filter(holding => share_of(holdings, holding, use) > 0)
    .map(holding => (holding.id, share_of(holdings, holding, use)))
}

// A customer's batches, in the order in which they're spent. `unpaid` is the usage so far that no
// batch could pay for.
pub type Wallet {
  pub readonly holdings: List<Holding>,
  pub readonly unpaid: Int,

  // For each product that's been used, whether each holding lists it. Otherwise a long replay would
  // spend nearly all of its time looking the product up in every batch.
  listings: Map<Text, List<Bool>> = Map(),
}
  claim every product, is_listed in @listings {
    is_listed.size == @holdings.size
      and every at, holding in @holdings { is_listed[at] == holding.batch.products.has(product) }
  }
  claim every later in 0..@holdings.size {
    every earlier in 0..later { goes_before(@holdings[earlier], @holdings[later]) }
  }

// Ties are broken by what the batches are, and never by when they were issued.
pub fn Wallet.new(holdings: [Holding], unpaid: Int = 0) -> Wallet {
  proved require holdings.all_distinct(holding => holding.id)
  claim is_permutation(result.holdings, holdings) and result.unpaid == unpaid

  in_order = holdings.sorted_by(holding => {
    (holding.batch.expires_at, Int(holding.batch.kind), holding.batch.starts_at, holding.id[..])
  })

  Wallet { holdings: in_order, unpaid }
}

// What one batch paid toward a use. `holding` is its position in the wallet.
pub data Draw { holding: Size, credits: Credits }

pub spec fn Draw.payer(self, holdings: [Holding]) -> (Text, Int) {
  (if @holding < holdings.size { holdings[@holding].id } else { "" }, @credits)
}

pub data Payment { draws: List<Draw>, unpaid: Int }

spec fn drawn_from(draws: [Draw], holding: Int) -> Int {
  draws.sum(draw => if draw.holding == holding { draw.credits } else { 0 })
}

// Pays for as much of a use as the batches can. Give a wallet its uses in the order of their times.
pub fn Wallet.pay(edit self, use: Use) -> Payment {
  // Only a batch that's valid for that product at that moment pays.
  claim every draw in result.draws {
    draw.holding < @holdings.size and is_eligible(@holdings[draw.holding].batch, use)
  }

  // The customer is charged just what they used.
  claim result.unpaid >= 0
  claim result.draws.sum(draw => draw.credits) + result.unpaid == use.credits
  claim @unpaid == old @unpaid + result.unpaid
  claim @holdings.sum(holding => holding.spent) + result.unpaid
    == (old @holdings).sum(holding => holding.spent) + use.credits

  // Each batch loses just what the payment shows, and is otherwise the same.
  claim @holdings.size == (old @holdings).size
  claim every at, was in old @holdings {
    @holdings[at].spent == was.spent + drawn_from(result.draws, at)
      and @holdings[at].id == was.id
      and identical(@holdings[at].batch, was.batch)
  }

  // Credits that could have paid are never passed over, either for ones that expire later or to
  // leave the use unpaid.
  claim every holding in @holdings {
    if is_eligible(holding.batch, use) and holding.spent < holding.batch.credits {
      result.unpaid == 0 and every draw in result.draws {
        @holdings[draw.holding].batch.expires_at <= holding.batch.expires_at
      }
    }
  }

  // Each batch pays exactly its share, so ties too go by the order of spending.
  claim every at, was in old @holdings {
    @holdings[at].spent == was.spent + share_of(old @holdings, was, use)
  }

  // The payment lists just the batches that paid, each once, in the order of spending.
  claim result.draws.map(draw => draw.payer(old @holdings)) == payers(old @holdings, use)

  if not @listings.has(use.product) {
    @listings[use.product] = @holdings.map(holding => holding.batch.products.has(use.product))
  }

  is_listed = @listings.get(use.product) else panic("it was just added")
  var draws = List<Draw>(), owed: Int = use.credits
  spec was = @holdings
  prove every i in 0..was.size { share_at(was, i, use) == share_of(was, was[i], use) } by {
    shares_go_by_position(was, i, use)
  }

  spec var done = 0
  for at in 0..@holdings.size {
    invariant done == at
    invariant owed == max(use.credits - was[..at].sum(holding => usable(holding, use)), 0)
    invariant every i in 0..at { @holdings[i].spent == was[i].spent + share_at(was, i, use) }
    invariant draws.map(draw => draw.payer(was))
      == was[..at]
        .filter(holding => share_of(was, holding, use) > 0)
        .map(holding => (holding.id, share_of(was, holding, use)))

    // A holding only keeps credits that could have paid if it paid the last of the use.
    invariant every i in 0..at {
      if usable(@holdings[i], use) > 0 { owed == 0 and i == at - 1 }
    }

    if owed == 0 { break }
    spec done += 1
    prove share_at(was, at, use) == share_of(was, was[at], use)
    if not (is_listed[at] and @holdings[at].batch.is_valid_at(use.used_at)) { continue }
    unspent = @holdings[at].unspent()
    if unspent == 0 { continue }

    credits = min(owed, unspent)
    @holdings[at].spent += credits
    owed -= credits
    draws.push(Draw { holding: at, credits })
  }

  prove every i in 0..was.size { @holdings[i].spent == was[i].spent + share_at(was, i, use) }
  prove every i in done..was.size { share_at(was, i, use) == 0 }
  proof filter_none(was[done..], holding => share_of(was, holding, use) > 0)
  proof filter_join(was[..done], was[done..], holding => share_of(was, holding, use) > 0)
  prove identical(was[..done] + was[done..], was)

  // Nothing after that holding was drawn on, and nothing before it expires later.
  prove every draw in draws {
    draw.holding < done and was[draw.holding].batch.expires_at <= was[done - 1].batch.expires_at
  }

  @unpaid += owed
  Payment { draws, unpaid: owed }
}

// What the holding at a position pays, if the holdings pay in turn.
spec fn share_at(holdings: [Holding], at: Int, use: Use) -> Int {
  require 0 <= at < holdings.size

  ahead = holdings[..at].sum(holding => usable(holding, use))
  min(usable(holdings[at], use), max(use.credits - ahead, 0))
}

proof fn shares_go_by_position(holdings: [Holding], at: Int, use: Use) {
  require 0 <= at < holdings.size
  require every later in 0..holdings.size {
    every earlier in 0..later { goes_before(holdings[earlier], holdings[later]) }
  }

  claim share_at(holdings, at, use) == share_of(holdings, holdings[at], use)
}
