// Lemmas about the definitions in meaning.stet.
part of meaning

proof fn after_use_ignores_order(a: [Holding], b: [Holding], use: Use) {
  require is_permutation(a, b)
  claim is_permutation(after_use(a, use), after_use(b, use))

  prove identical(
    after_use(a, use),
    a.map(holding => Holding { ..holding, spent: holding.spent + share_of(b, holding, use) }),
  )
}

pub proof fn pays_one_more(was: Wallet, now: Wallet, issued: [Holding], uses: [Use], use: Use) {
  require is_after_use(now, was, use)
  claim if has_paid(was, issued, uses) { has_paid(now, issued, uses + [use]) }

  if not has_paid(was, issued, uses) { return }
  after_use_ignores_order(was.holdings, after_uses(issued, uses), use)
}

pub proof fn one_more_use(usage: Usage, previous: UseKey?, key: UseKey, credits: Credits) {
  require usage.row(key) == some(credits), comes_next(usage, previous, key)
  claim identical(
    uses_through(usage, key),
    uses_through(usage, previous) + [as_use((key, credits))],
  )

  rows = usage.entries()
  if rows.find_where(row => row.0 == key) is some(at) {
    filter_gains_last(rows, at, row => is_through(row.0, previous), row => is_through(row.0, key))
  }
}

proof fn filter_gains_last<T: Exact>(xs: [T], at: Int, was: fn(T) -> Bool, now: fn(T) -> Bool) {
  require 0 <= at < xs.size, now(xs[at]), not was(xs[at])
  require every x in xs[..at] { was(x) == now(x) }
  require every x in xs[at + 1..] { not was(x) and not now(x) }
  claim identical(xs.filter(now), xs.filter(was) + [xs[at]])

  prove identical(xs, xs[..at] + [xs[at]] + xs[at + 1..])

  filter_same(xs[..at], was, now)
  filter_none(xs[at + 1..], was)
  filter_none(xs[at + 1..], now)
}

pub proof fn same_uses(usage: Usage, a: UseKey?, b: UseKey?) {
  require every key: UseKey {
    if usage.row(key) is not none { is_through(key, a) == is_through(key, b) }
  }

  claim identical(uses_through(usage, a), uses_through(usage, b))

  filter_same(usage.entries(), row => is_through(row.0, a), row => is_through(row.0, b))
}

pub proof fn uses_end_at(usage: Usage, customer: Text, at: Moment, last: UseKey?) {
  require every key: UseKey {
    if usage.row(key) is not none {
      is_through(key, last) == (customer_of(key) == customer and time_of(key) <= at)
    }
  }

  claim identical(uses_through(usage, last), uses_until(usage, customer, at))

  filter_same(
    usage.entries(),
    row => is_through(row.0, last),
    row => customer_of(row.0) == customer and time_of(row.0) <= at,
  )
}

// A walk over a customer's batches finds those that `issued_to` lists.
pub proof fn walk_finds_issued(batches: Batches, customer: Text, rows: [(BatchKey, Batch)]) {
  require rows.strictly_sorted((a, b) => a.0 < b.0)
  require every row in rows {
    ((owner, id), batch) = row
    owner == customer and identical(batches.row((owner, id)), some(batch))
  }

  require every key: BatchKey {
    (owner, _) = key
    if owner == customer and batches.row(key) is not none {
      any row in rows { row.0 == key }
    }
  }

  claim identical(
    issued_to(batches, customer),
    rows.map((((_, id), batch)) => Holding { id, batch }),
  )

  stored = batches.entries().filter((((owner, _), _)) => owner == customer)
  prove batches.entries().strictly_sorted((a, b) => a.0 < b.0)

  prove every row in stored {
    any other in rows { identical(other, row) }
  }

  same_members_sorted(rows, stored, (a, b) => a.0 < b.0)
}

proof fn ids_differ(batches: Batches, customer: Text) {
  claim issued_to(batches, customer).all_distinct(holding => holding.id)

  unfold issued_to(batches, customer)
}

pub proof fn empty_checkpoint_is_right(batches: Batches, usage: Usage, customer: Text) {
  claim sums_up(Checkpoint {}, issued_to(batches, customer), uses_through(usage, none))
}

pub proof fn checkpoint_is_right(state: State, last: UseKey) {
  claim if is_sound(state) and state.checkpoints.row(last) is some(checkpoint) {
    sums_up(
      checkpoint,
      issued_to(state.batches, customer_of(last)),
      uses_through(state.usage, last),
    )
  }
}

pub proof fn uses_end_before(usage: Usage, previous: UseKey?, key: UseKey) {
  require comes_next(usage, previous, key)
  claim identical(uses_through(usage, previous), uses_before(usage, key))

  filter_same(
    usage.entries(),
    row => is_through(row.0, previous),
    row => customer_of(row.0) == customer_of(key) and row.0 < key,
  )
}

pub proof fn same_payers(wallet: Wallet, issued: [Holding], uses: [Use], use: Use) {
  require has_paid(wallet, issued, uses)
  claim is_permutation(payers(wallet.holdings, use), payers(after_uses(issued, uses), use))

  (a, b) = (wallet.holdings, after_uses(issued, uses))

  filter_same(a, holding => share_of(a, holding, use) > 0, holding => share_of(b, holding, use) > 0)
  paying = a.filter(holding => share_of(b, holding, use) > 0)
  prove identical(payers(a, use), paying.map(holding => (holding.id, share_of(b, holding, use))))
}

pub proof fn same_rows_same_wallet(
  a: State,
  b: State,
  customer: Text,
  at: Moment,
  of_a: Wallet,
  of_b: Wallet,
) {
  require has_same_rows(a, b, customer)
  require has_paid(of_a, issued_to(a.batches, customer), uses_until(a.usage, customer, at))
  require has_paid(of_b, issued_to(b.batches, customer), uses_until(b.usage, customer, at))
  claim identical(of_a.holdings, of_b.holdings) and of_a.unpaid == of_b.unpaid

  (issued, uses) = (issued_to(a.batches, customer), uses_until(a.usage, customer, at))
  same_rows_same_issued(a.batches, b.batches, customer)
  prove identical(uses, uses_until(b.usage, customer, at)) by {
    same_rows_same_entries(
      a.usage,
      b.usage,
      key => customer_of(key) == customer and time_of(key) <= at,
    )
  }

  // No two batches tie in the order of spending, so there's only one way to sort them.
  same_members_sorted(of_a.holdings, of_b.holdings, (x, y) => goes_before(x, y))
}
