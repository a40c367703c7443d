// What a customer is shown of their credits at one moment. These records are sent as they are, so
// the claims here are about the numbers in the reply.
import json { Json }
import ./wallet { Holding, Kind, Wallet }

pub data BatchBalance {
  id: Text,
  revision: Int,
  kind: Kind,
  products: Set<Text>,
  starts_at: Moment,
  expires_at: Moment,
  issued: Int,
  spent: Int,
  lapsed: Int,
  remaining: Int,
}

pub spec fn BatchBalance.shows(self, holding: Holding) -> Bool {
  @id == holding.id
    and @kind == holding.batch.kind
    and identical(@products, holding.batch.products)
    and @starts_at == holding.batch.starts_at
    and @expires_at == holding.batch.expires_at
    and @issued == holding.batch.credits
    and @spent == holding.spent
}

// The credits that will be lost next, unless they're spent before then.
pub data Lapse { at: Moment, credits: Int, batches: List<Text> }

// `available` is the part of `remaining` that's in batches which have started.
pub data Balance {
  at: Moment,
  issued: Int,
  spent: Int,
  lapsed: Int,
  remaining: Int,
  available: Int,
  unpaid: Int,
  next_lapse: Lapse?,
  batches: List<BatchBalance>,
}

pub Balance is Json { writes_null = true }

// The wallet has to have paid for the uses up to `at`, and no later ones. `revision_of` is given
// a batch's id.
pub fn Balance.of(wallet: Wallet, at: Moment, revision_of: pure fn(Str) -> Int) -> Balance {
  // Each batch's credits are all accounted for, and so are the customer's as a whole.
  claim every batch in result.batches {
    batch.spent >= 0
      and batch.lapsed >= 0
      and batch.remaining >= 0
      and batch.spent + batch.lapsed + batch.remaining == batch.issued
  }

  claim result.spent + result.lapsed + result.remaining == result.issued
  claim result.issued == result.batches.sum(batch => batch.issued)
  claim result.spent == result.batches.sum(batch => batch.spent)
  claim result.lapsed == result.batches.sum(batch => batch.lapsed)

  // The available credits are the unspent ones in the batches that are valid at that moment.
  claim result.at == at
  claim result.available == result.batches.sum(batch => {
    if batch.starts_at <= at < batch.expires_at { batch.issued - batch.spent } else { 0 }
  })

  // Credits don't lapse early, and don't outlast their batch.
  claim every batch in result.batches {
    if at < batch.expires_at { batch.lapsed == 0 } else { batch.remaining == 0 }
  }

  // Every batch is shown as it stands, with what the wallet has spent of it.
  claim result.batches.size == wallet.holdings.size and result.unpaid == wallet.unpaid
  claim every i, holding in wallet.holdings { result.batches[i].shows(holding) }
  claim every batch in result.batches { batch.revision == revision_of(batch.id) }

  // No credits lapse before the customer was told to expect it, and the warning is about credits
  // that they really have.
  claim every batch in result.batches {
    if batch.remaining > 0 {
      result.next_lapse is some(lapse) and lapse.at <= batch.expires_at
    }
  }

  claim if result.next_lapse is some(lapse) {
    any batch in result.batches { batch.remaining > 0 and batch.expires_at == lapse.at }
  }

  // The warning counts all that would be lost at that moment, and names just the batches it's in.
  claim if result.next_lapse is some(lapse) {
    lapsing = result.batches.filter(batch => batch.remaining > 0 and batch.expires_at == lapse.at)
    lapse.at > at
      and lapse.credits == lapsing.sum(batch => batch.remaining)
      and lapse.batches == lapsing.map(batch => batch.id)
  }

  batches = wallet.holdings.map(holding => BatchBalance.of(holding, revision_of(holding.id), at))
  Balance {
    at,
    issued: batches.sum(batch => batch.issued),
    spent: batches.sum(batch => batch.spent),
    lapsed: batches.sum(batch => batch.lapsed),
    remaining: batches.sum(batch => batch.remaining),
    available: batches.sum(batch => if batch.starts_at <= at { batch.remaining } else { 0 }),
    unpaid: wallet.unpaid,
    next_lapse: next_lapse(batches),
    batches,
  }
}

fn BatchBalance.of(holding: Holding, revision: Int, at: Moment) -> BatchBalance {
  batch = holding.batch
  has_expired = batch.expires_at <= at
  BatchBalance {
    id: holding.id,
    revision,
    kind: batch.kind,
    products: batch.products,
    starts_at: batch.starts_at,
    expires_at: batch.expires_at,
    issued: batch.credits,
    spent: holding.spent,
    lapsed: if has_expired { holding.unspent() } else { 0 },
    remaining: if has_expired { 0 } else { holding.unspent() },
  }
}

fn next_lapse(batches: [BatchBalance]) -> Lapse? {
  live = batches.filter(batch => batch.remaining > 0)
  at = (try live.min_by(batch => batch.expires_at)).expires_at
  lapsing = batches.filter(batch => batch.remaining > 0 and batch.expires_at == at)
  Lapse {
    at,
    credits: lapsing.sum(batch => batch.remaining),
    batches: lapsing.map(batch => batch.id),
  }
}
