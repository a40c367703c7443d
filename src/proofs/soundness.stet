// Why each kind of change leaves the checkpoints right.
part of meaning

pub proof fn checkpoint_sums_up(
  checkpoint: Checkpoint,
  wallet: Wallet,
  batches: Batches,
  customer: Text,
  uses: [Use],
) {
  require has_paid(wallet, issued_to(batches, customer), uses), checkpoint.unpaid == wallet.unpaid
  require every holding in wallet.holdings {
    holding.spent == (checkpoint.spent.get(holding.id) else 0)
  }

  require every id, spent in checkpoint.spent {
    spent > 0 and any holding in wallet.holdings { holding.id == id }
  }

  claim sums_up(checkpoint, issued_to(batches, customer), uses)
}

pub proof fn wallet_ids_differ(wallet: Wallet, batches: Batches, customer: Text, uses: [Use]) {
  require has_paid(wallet, issued_to(batches, customer), uses)
  claim wallet.holdings.all_distinct(holding => holding.id)

  ids_differ(batches, customer)
}

pub proof fn sound_after_checkpoint(was: State, now: State, last: UseKey) {
  require is_sound(was), identical(now.batches, was.batches), identical(now.usage, was.usage)
  require now.checkpoints.differs_only_at(was.checkpoints, last)
  require now.checkpoints.row(last) is some(checkpoint)
    and sums_up(
      checkpoint,
      issued_to(was.batches, customer_of(last)),
      uses_through(was.usage, last),
    )
  claim is_sound(now)
}

// A use that's added or removed is in none of the checkpoints that are left.
pub proof fn sound_after_use(was: State, now: State, key: UseKey) {
  require is_sound(was), identical(now.batches, was.batches)
  require now.usage.differs_only_at(was.usage, key)
  require has_discarded(now.checkpoints, was.checkpoints, customer_of(key), time_of(key))
  claim is_sound(now)

  prove every last: UseKey {
    if now.checkpoints.row(last) is some(checkpoint) {
      sums_up(checkpoint, issued_to(now.batches, customer_of(last)), uses_through(now.usage, last))
    }
  } by {
    // A checkpoint that covered that use would have been discarded.
    prove not is_through(key, last)
    same_rows_same_uses(was.usage, now.usage, last)
  }
}

proof fn same_rows_same_uses(a: Usage, b: Usage, last: UseKey) {
  require every key: UseKey {
    if is_through(key, last) { a.row(key) == b.row(key) }
  }

  claim identical(uses_through(a, last), uses_through(b, last))

  same_rows_same_entries(a, b, key => is_through(key, last))
}

proof fn same_rows_same_entries(a: Usage, b: Usage, counts: fn(UseKey) -> Bool) {
  require every key: UseKey {
    if counts(key) { a.row(key) == b.row(key) }
  }

  claim identical(
    a.entries().filter(row => counts(row.0)),
    b.entries().filter(row => counts(row.0)),
  )

  prove every row in a.entries() {
    if counts(row.0) {
      any other in b.entries() { identical(other, row) }
    }
  }

  prove every row in b.entries() {
    if counts(row.0) {
      any other in a.entries() { identical(other, row) }
    }
  }

  prove a.entries().strictly_sorted((x, y) => x.0 < y.0)
  prove b.entries().strictly_sorted((x, y) => x.0 < y.0)

  same_members_sorted(
    a.entries().filter(row => counts(row.0)),
    b.entries().filter(row => counts(row.0)),
    (x, y) => x.0 < y.0,
  )
}

// A new batch starts after the uses of each checkpoint that's left, so it paid for none of them.
pub proof fn sound_after_batch(was: State, now: State, customer: Text, id: Text, batch: Batch) {
  require is_sound(was), identical(now.usage, was.usage)
  require now.batches.differs_only_at(was.batches, (customer, id))
  require was.batches.row((customer, id)) is none,
    identical(now.batches.row((customer, id)), some(batch))
  require has_discarded(now.checkpoints, was.checkpoints, customer, batch.starts_at)
  claim is_sound(now)

  lists_issued(was.batches, customer)
  one_more_batch(was.batches, now.batches, customer, id, batch)
  prove every last: UseKey {
    if now.checkpoints.row(last) is some(checkpoint) {
      sums_up(checkpoint, issued_to(now.batches, customer_of(last)), uses_through(now.usage, last))
    }
  } by {
    if customer_of(last) != customer {
      // Another customer's batches are as they were.
      same_rows_same_issued(was.batches, now.batches, customer_of(last))
    } else {
      if was.checkpoints.row(last) is some(kept) {
        still_sums_up(
          kept,
          issued_to(was.batches, customer),
          issued_to(now.batches, customer),
          Holding { id, batch },
          uses_through(was.usage, last),
        )
      }
    }
  }
}

// A batch that's removed had paid for none of those uses either.
pub proof fn sound_without_batch(was: State, now: State, customer: Text, id: Text, batch: Batch) {
  require is_sound(was), identical(now.usage, was.usage)
  require now.batches.differs_only_at(was.batches, (customer, id))
  require now.batches.row((customer, id)) is none,
    identical(was.batches.row((customer, id)), some(batch))
  require has_discarded(now.checkpoints, was.checkpoints, customer, batch.starts_at)
  claim is_sound(now)

  one_more_batch(now.batches, was.batches, customer, id, batch)
  prove every last: UseKey {
    if now.checkpoints.row(last) is some(checkpoint) {
      sums_up(checkpoint, issued_to(now.batches, customer_of(last)), uses_through(now.usage, last))
    }
  } by {
    if customer_of(last) != customer {
      same_rows_same_issued(was.batches, now.batches, customer_of(last))
    } else {
      if now.checkpoints.row(last) is some(kept) {
        sums_up_without(
          kept,
          issued_to(was.batches, customer),
          issued_to(now.batches, customer),
          Holding { id, batch },
          uses_through(was.usage, last),
        )
      }
    }
  }
}

// `issued_to` lists just the customer's rows, in the order of their ids.
proof fn lists_issued(batches: Batches, customer: Text) {
  spec issued = issued_to(batches, customer)
  claim issued.strictly_sorted((a, b) => a.id < b.id)
  claim every holding in issued {
    holding.spent == 0 and identical(batches.row((customer, holding.id)), some(holding.batch))
  }

  claim every id: Text {
    if batches.row((customer, id)) is not none {
      any holding in issued { holding.id == id }
    }
  }

  unfold issued_to(batches, customer)
}

proof fn same_rows_same_issued(a: Batches, b: Batches, customer: Text) {
  require every id: Text { identical(a.row((customer, id)), b.row((customer, id))) }
  claim identical(issued_to(a, customer), issued_to(b, customer))

  lists_issued(a, customer)
  lists_issued(b, customer)
  same_members_sorted(issued_to(a, customer), issued_to(b, customer), (x, y) => x.id < y.id)
}

proof fn one_more_batch(was: Batches, now: Batches, customer: Text, id: Text, batch: Batch) {
  require now.differs_only_at(was, (customer, id))
  require was.row((customer, id)) is none, identical(now.row((customer, id)), some(batch))
  claim is_permutation(issued_to(now, customer), issued_to(was, customer) + [Holding { id, batch }])

  lists_issued(was, customer)
  lists_issued(now, customer)
  issued = issued_to(now, customer)
  prove any holding in issued { holding.id == id }
  if issued.find_where(holding => holding.id == id) is some(at) {
    prove identical(issued[at], Holding { id, batch })
    prove every holding in issued.without(at) {
      holding.id != id and any other in issued_to(was, customer) { identical(other, holding) }
    }

    prove every holding in issued_to(was, customer) {
      holding.id != id and any other in issued { identical(other, holding) }
    }

    same_members_sorted(issued.without(at), issued_to(was, customer), (x, y) => x.id < y.id)
    prove is_permutation(issued, issued.without(at) + [issued[at]])
  }
}

proof fn still_sums_up(
  checkpoint: Checkpoint,
  was: [Holding],
  now: [Holding],
  new: Holding,
  uses: [Use],
) {
  require sums_up(checkpoint, was, uses), is_permutation(now, was + [new])
  require new.spent == 0, every holding in was { holding.id != new.id }
  require every use in uses { use.used_at < new.batch.starts_at }
  claim sums_up(checkpoint, now, uses)

  unfold sums_up(checkpoint, was, uses)
  unfold sums_up(checkpoint, now, uses)
  later_batch_pays_nothing(was, new, uses)
  after_uses_ignores_order(now, was + [new], uses)
  permutation_all(
    after_uses(now, uses),
    after_uses(was, uses) + [new],
    holding => holding.spent == (checkpoint.spent.get(holding.id) else 0),
  )
}

proof fn sums_up_without(
  checkpoint: Checkpoint,
  was: [Holding],
  now: [Holding],
  gone: Holding,
  uses: [Use],
) {
  require sums_up(checkpoint, was, uses), is_permutation(was, now + [gone]), gone.spent == 0
  require every use in uses { use.used_at < gone.batch.starts_at }
  claim sums_up(checkpoint, now, uses)

  unfold sums_up(checkpoint, was, uses)
  later_batch_pays_nothing(now, gone, uses)
  after_uses_ignores_order(was, now + [gone], uses)

  prove checkpoint.spent.get(gone.id) is none
}

proof fn after_uses_ignores_order(a: [Holding], b: [Holding], uses: [Use]) {
  require is_permutation(a, b)
  claim is_permutation(after_uses(a, uses), after_uses(b, uses))

  if uses.last() is some(last) {
    earlier = uses[..uses.size - 1]
    after_uses_ignores_order(a, b, earlier)
    after_use_ignores_order(after_uses(a, earlier), after_uses(b, earlier), last)
  }
}

proof fn later_batch_pays_nothing(holdings: [Holding], new: Holding, uses: [Use]) {
  require every use in uses { use.used_at < new.batch.starts_at }
  claim identical(after_uses(holdings + [new], uses), after_uses(holdings, uses) + [new])

  if uses.last() is some(last) {
    earlier = uses[..uses.size - 1]
    later_batch_pays_nothing(holdings, new, earlier)
    before = after_uses(holdings, earlier)
    prove usable(new, last) == 0
    prove every holding in before {
      share_of(before + [new], holding, last) == share_of(before, holding, last)
    }
  }
}
