// What a customer's batches and uses come to, said as plainly as it can be, with no sorting, caches
// or checkpoints. None of this runs. The claims in replay.stet say that the real replay agrees.
part proofs/meaning, proofs/soundness

import server/store
import ./key_meaning { customer_of, time_of }
import ./row_keys { BatchKey, UseKey }
import ./state { Checkpoint, State, UsageIndexes }
import ./wallet { Batch, Credits, Holding, Use, Wallet, goes_before, payers, share_of, usable }

pub type Batches = store.Table<BatchKey, Batch>
pub type Usage = store.Table<UseKey, Credits, store.InMemory, UsageIndexes>
pub type Checkpoints = store.Table<UseKey, Checkpoint>

// A customer's batches as they stand, with nothing spent.
pub spec fn issued_to(batches: Batches, customer: Text) -> [Holding] {
  opaque

  batches.entries()
    .filter((((owner, _), _)) => owner == customer)
    .map((((_, id), batch)) => Holding { id, batch })
}

// The stored uses of one customer up to and including `last`, in the order of their times.
pub spec fn uses_through(usage: Usage, last: UseKey?) -> [Use] {
  opaque

  usage.entries().filter(((key, _)) => is_through(key, last)).map(row => as_use(row))
}

pub spec fn is_through(key: UseKey, last: UseKey?) -> Bool {
  last is some(end) and customer_of(key) == customer_of(end) and key <= end
}

// The same, up to but not including `next`.
pub spec fn uses_before(usage: Usage, next: UseKey) -> [Use] {
  opaque

  usage.entries()
    .filter(((key, _)) => customer_of(key) == customer_of(next) and key < next)
    .map(row => as_use(row))
}

// The same, up to and including a moment.
pub spec fn uses_until(usage: Usage, customer: Text, at: Moment) -> [Use] {
  opaque

  usage.entries()
    .filter(((key, _)) => customer_of(key) == customer and time_of(key) <= at)
    .map(row => as_use(row))
}

// Whether `key` is the first of its customer's uses after `previous`.
pub spec fn comes_next(usage: Usage, previous: UseKey?, key: UseKey) -> Bool {
  every other: UseKey {
    if usage.row(other) is not none {
      is_through(other, previous) == (customer_of(other) == customer_of(key) and other < key)
    }
  }
}

pub spec fn as_use(row: (UseKey, Credits)) -> Use {
  ((_, used_at, product, _), credits) = row
  Use { product, used_at, credits }
}

pub spec fn after_use(holdings: [Holding], use: Use) -> [Holding] {
  holdings.map(holding => {
    Holding { ..holding, spent: holding.spent + share_of(holdings, holding, use) }
  })
}

// What `Wallet.pay` does to a wallet.
pub spec fn is_after_use(now: Wallet, was: Wallet, use: Use) -> Bool {
  identical(now.holdings, after_use(was.holdings, use))
    and now.holdings.sum(holding => holding.spent) + now.unpaid
      == was.holdings.sum(holding => holding.spent) + was.unpaid + use.credits
}

// The holdings once they have paid for each of the uses in turn.
pub spec fn after_uses(holdings: [Holding], uses: [Use]) -> [Holding] {
  claim result.size == holdings.size
  claim every at, was in holdings {
    result[at].id == was.id and identical(result[at].batch, was.batch)
  }

  last = uses.last() else return holdings
  after_use(after_uses(holdings, uses[..uses.size - 1]), last)
}

pub spec fn unpaid_after(issued: [Holding], uses: [Use]) -> Int {
  uses.sum(use => use.credits) - after_uses(issued, uses).sum(holding => holding.spent)
}

// Whether the wallet holds just those batches, and has paid for each of those uses once.
pub spec fn has_paid(wallet: Wallet, issued: [Holding], uses: [Use]) -> Bool {
  opaque

  is_permutation(wallet.holdings, after_uses(issued, uses))
    and wallet.unpaid == unpaid_after(issued, uses)
}

// Whether the checkpoint says what those uses took from each of those batches, and names only
// batches that paid.
pub spec fn sums_up(checkpoint: Checkpoint, issued: [Holding], uses: [Use]) -> Bool {
  opaque

  checkpoint.unpaid == unpaid_after(issued, uses)
    and every holding in after_uses(issued, uses) {
      holding.spent == (checkpoint.spent.get(holding.id) else 0)
    }
    and every id, spent in checkpoint.spent {
      spent > 0 and any holding in issued { holding.id == id }
    }
}

// Whether each checkpoint sums up its customer's uses as far as the one that it's stored under.
pub spec fn are_right(checkpoints: Checkpoints, batches: Batches, usage: Usage) -> Bool {
  opaque

  every last: UseKey {
    if checkpoints.row(last) is some(checkpoint) {
      sums_up(checkpoint, issued_to(batches, customer_of(last)), uses_through(usage, last))
    }
  }
}

// Whether `now` has only checkpoints that `was` had, and none of the customer's from that moment
// on.
pub spec fn has_discarded(
  now: Checkpoints,
  was: Checkpoints,
  customer: Text,
  moment: Moment,
) -> Bool {
  every last: UseKey {
    if now.row(last) is not none {
      identical(now.row(last), was.row(last))
        and (customer_of(last) != customer or time_of(last) < moment)
    }
  }
}

pub spec fn has_same_rows(a: State, b: State, customer: Text) -> Bool {
  (a.customers.row(customer) is none) == (b.customers.row(customer) is none)
    and every id: Text {
      identical(a.batches.row((customer, id)), b.batches.row((customer, id)))
    }
    and every key: UseKey {
      if customer_of(key) == customer { a.usage.row(key) == b.usage.row(key) }
    }
}

// What the claims about replays rest on.
pub spec fn is_sound(state: State) -> Bool {
  are_right(state.checkpoints, state.batches, state.usage)
}

// `State.rules` has the other half: that every change keeps a state sound.
pub proof fn new_state_is_sound() { claim is_sound(State {}) }
