// Proves that a balance depends only on its own customer's batches and reports, and not on the
// order in which they arrived. Nothing calls this code.
import error
import ./balance { Balance }
import ./ledger
import ./meaning { has_same_rows, is_sound }
import ./replay
import ./state { State, UseKey }
import ./statements
import ./wallet { Batch, Credits, Use }

type Reply = shown(Balance) | refused(error.Error)

fn reply_to(state: State, customer: Str, at: Moment) -> Reply {
  :shown(statements.balance_of(state, customer, at) catch refusal { return :refused(refusal) })
}

// Two states that have the same rows for a customer give the same balance, or the same refusal,
// whatever they hold for other customers and whichever checkpoints they have.
fn replies_of(a: State, b: State, customer: Str, at: Moment) -> (Reply, Reply) fails nothing {
  spec are_alike = is_sound(a) and is_sound(b) and has_same_rows(a, b, customer)
  claim if are_alike { identical(result.0, result.1) }

  // These name, for the proof, the wallets that the two replies are made from.
  (_wallet_a, _wallet_b) = (replay.wallet_at(a, customer, at), replay.wallet_at(b, customer, at))
  proof if are_alike {
    meaning.same_rows_same_wallet(a, b, customer, at, _wallet_a, _wallet_b)
  }

  (reply_to(a, customer, at), reply_to(b, customer, at))
}

pub type Arrival =
  | batch(customer: Text, id: Text, batch: Batch)
  | report(customer: Text, id: Text, use: Use)

// Whether the state has a row for it.
spec fn Arrival.is_in(self, state: State) -> Bool {
  match self {
    :batch(customer, id, batch) => state.batches.row((customer, id)) == some(batch)
    :report(customer, id, use) =>
      state.usage.row((customer, use.used_at, use.product, id)) == some(use.credits)
  }
}

spec fn Arrival.is_batch(self, key: (Text, Text), row: Batch?) -> Bool {
  self is :batch(customer, id, batch)
    and key == (customer, id)
    and row is some(stored)
    and stored == batch
    and stored.has_sorted_products()
}

spec fn Arrival.is_report(self, key: UseKey, row: Credits?) -> Bool {
  self is :report(customer, id, use)
    and key == (customer, use.used_at, use.product, id)
    and row == some(use.credits)
}

// Whether `now` has the rows of `was` and of the arrivals, and no others.
spec fn has_received(now: State, was: State, arrivals: [Arrival]) -> Bool {
  identical(now.customers, was.customers)
    and every arrival in arrivals { arrival.is_in(now) }
    and every key: (Text, Text) {
      identical(now.batches.row(key), was.batches.row(key))
        or (was.batches.row(key) is none
          and any arrival in arrivals { arrival.is_batch(key, now.batches.row(key)) })
    }
    and every key: UseKey {
      now.usage.row(key) == was.usage.row(key)
        or (was.usage.row(key) is none
          and any arrival in arrivals { arrival.is_report(key, now.usage.row(key)) })
    }
}

fn receive(edit state: State, arrival: Arrival) {
  claim if succeeds { has_received(state, old state, [arrival]) }
  claim if is_sound(old state) { is_sound(state) }

  _ = match arrival {
    :batch(customer, id, batch) => ledger.issue(edit state, customer, id, batch)
    :report(customer, id, use) => ledger.record(edit state, customer, id, use)
  }
}

fn after_arrivals(start: State, arrivals: [Arrival]) -> State {
  claim if succeeds { has_received(result, start, arrivals) }
  claim if succeeds and is_sound(start) { is_sound(result) }

  var state = copy start
  for arrival in arrivals { receive(edit state, arrival) }

  state
}

// Two servers that accept the same batches and reports show the same balances, in whatever order
// those arrive, and however often each is repeated.
pub fn order_does_not_matter(
  start: State,
  first: [Arrival],
  second: [Arrival],
  customer: Str,
  at: Moment,
) -> ProofOnly<Bool> fails nothing {
  claim result

  a = after_arrivals(start, first) catch _ { return proof_only(true) }
  b = after_arrivals(start, second) catch _ { return proof_only(true) }
  (from_a, from_b) = replies_of(a, b, customer, at)
  spec are_alike = is_sound(start) and are_among(first, second) and are_among(second, first)

  // Every copy of a batch is stored alike, whichever came first.
  prove every id: Text {
    if are_alike {
      identical(a.batches.row((customer, id)), b.batches.row((customer, id)))
    }
  } by {
    if (a.batches.row((customer, id)), b.batches.row((customer, id))) is (some(in_a), some(in_b)) {
      if in_a == in_b and in_a.has_sorted_products() and in_b.has_sorted_products() {
        wallet.sorted_batches_are_identical(in_a, in_b)
      }
    }
  }

  // A row's key says nothing of when it arrived, so both end up with the same rows.
  prove if are_alike { has_same_rows(a, b, customer) }
  proof_only(if are_alike { identical(from_a, from_b) })
}

spec fn are_among(arrivals: [Arrival], others: [Arrival]) -> Bool {
  every arrival in arrivals {
    any other in others { identical(arrival, other) }
  }
}
