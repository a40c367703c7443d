// Works out what paid for what, by paying for a customer's stored uses in the order of their times.
// Payments aren't stored, so a late report, a backdated batch or a correction has none to undo. It
// only discards the checkpoints after it, which are there to keep replays short.
import json { Json }
import ./key_meaning { customer_of, subject_of_use }
import ./key_order
import ./meaning {
  after_uses, as_use, has_paid, is_sound, is_through, issued_to, sums_up, uses_before, uses_through,
  uses_until,
}
import ./row_keys { UseKey, use_subject }
import ./standing
import ./state { Checkpoint, State }
import ./versions { standing_revision }
import ./wallet { Credits, Holding, Use, Wallet, is_eligible, payers }

fn use_of(key: UseKey, credits: Credits) -> Use {
  (_, used_at, product, _) = key
  Use { product, used_at, credits }
}

// A batch that was issued or corrected since the checkpoint starts after it, so has spent nothing.
fn restore_wallet(state: State, customer: Str, checkpoint: Checkpoint) -> Wallet {
  spec issued = issued_to(state.batches, customer)
  claim every covered: UseKey? {
    uses = uses_through(state.usage, covered)
    if sums_up(checkpoint, issued, uses) { has_paid(result, issued, uses) }
  }

  rows = state.batches.all().under(customer).to_list()
  holdings = rows.map((((_, id), batch)) => {
    Holding { id, batch, spent: checkpoint.spent.get(id) else 0 }
  })

  proof meaning.walk_finds_issued(state.batches, customer, rows)
  Wallet(holdings, checkpoint.unpaid)
}

// The customer's wallet once it has paid for every use up to and including `last`.
fn wallet_through(state: State, customer: Str, last: UseKey?) -> Wallet {
  spec issued = issued_to(state.batches, customer)
  proved require if last is some(key) { customer_of(key) == customer }
  claim if is_sound(state) { has_paid(result, issued, uses_through(state.usage, last)) }

  proof meaning.empty_checkpoint_is_right(state.batches, state.usage, customer)
  end = last else return restore_wallet(state, customer, Checkpoint {})
  proof key_order.range_ends_at_key(end)
  nearest = state.checkpoints.all().under(customer).through(end).reversed().limit(1).to_list().pop()
  var uses_left = state.usage.all().under(customer).through(end), checkpoint = Checkpoint {}
  spec var done: UseKey? = none  // the last use that's been paid for
  if nearest is some((covered, saved)) {
    uses_left = uses_left.after(covered)
    checkpoint = saved
    spec done = covered
    proof key_order.range_ends_at_key(covered)
    proof meaning.checkpoint_is_right(state, covered)
  }

  var wallet = restore_wallet(state, customer, checkpoint)
  for row in take uses_left {
    invariant if is_sound(state) and done is some(key) { is_through(key, end) }
    invariant if is_sound(state) {
      every key: UseKey {
        _rest.rows_left().has(key)
          == (state.usage.row(key) is not none
            and is_through(key, end)
            and not is_through(key, done))
      }
    }

    invariant if is_sound(state) { has_paid(wallet, issued, uses_through(state.usage, done)) }

    key = row.key()
    credits = row.value()
    use = use_of(key, credits)
    spec was = wallet
    _ = wallet.pay(use)
    proof if is_sound(state) { meaning.one_more_use(state.usage, done, key, credits) }
    proof meaning.pays_one_more(was, wallet, issued, uses_through(state.usage, done), use)
    spec done = key
  }

  proof if is_sound(state) { meaning.same_uses(state.usage, done, last) }
  wallet
}

// The customer's wallet once it has paid for every use up to and including `last`, to be stored
// under that key.
pub fn checkpoint_through(state: State, last: UseKey) -> Checkpoint {
  spec uses = uses_through(state.usage, last)
  claim if is_sound(state) {
    sums_up(result, issued_to(state.batches, customer_of(last)), uses)
  }

  (customer, ..) = last
  wallet = wallet_through(state, customer, last)
  checkpoint = checkpoint_of(wallet)
  proof if is_sound(state) {
    meaning.wallet_ids_differ(wallet, state.batches, customer, uses)
    meaning.checkpoint_sums_up(checkpoint, wallet, state.batches, customer, uses)
  }

  checkpoint
}

fn checkpoint_of(wallet: Wallet) -> Checkpoint {
  claim result.unpaid == wallet.unpaid
  claim every id, spent in result.spent {
    spent > 0 and any holding in wallet.holdings { holding.id == id }
  }

  claim if wallet.holdings.all_distinct(holding => holding.id) {
    every holding in wallet.holdings { holding.spent == (result.spent.get(holding.id) else 0) }
  }

  drawn_on = wallet.holdings.filter(holding => holding.spent > 0)
  Checkpoint {
    spent: Map.of(drawn_on, holding => (copy holding.id, holding.spent)),
    unpaid: wallet.unpaid,
  }
}

// The customer's wallet once it has paid for every use up to and including that moment.
pub fn wallet_at(state: State, customer: Str, at: Moment) -> Wallet {
  claim if is_sound(state) {
    has_paid(result, issued_to(state.batches, customer), uses_until(state.usage, customer, at))
  }

  last = state.usage.all().under(customer).through((customer, at)).reversed().limit(1).keys().pop()
  proof key_order.range_ends_at_moment(customer, at)
  proof if is_sound(state) { meaning.uses_end_at(state.usage, customer, at, last) }
  wallet_through(state, customer, last)
}

pub data Share { batch: Text, credits: Credits }

pub spec fn Share.payer(self) -> (Text, Int) { (@batch, @credits) }

pub data PaidUse is Json {
  id: Text,
  revision: Int,
  product: Text,
  used_at: Moment,
  credits: Credits,
  paid_by: List<Share>,
  unpaid: Int,
}

pub spec fn PaidUse.key(self, customer: Text) -> UseKey { (customer, @used_at, @product, @id) }

// Whether it's one of the customer's stored uses, with the shares that their batches have to pay
// after all of their earlier uses.
pub spec fn PaidUse.is_right(self, state: State, customer: Text) -> Bool {
  opaque

  key = @key(customer)
  holdings = after_uses(issued_to(state.batches, customer), uses_before(state.usage, key))
  state.usage.row(key) == some(@credits)
    and @revision == standing.revision_of(state, subject_of_use(key))
    and is_permutation(
      @paid_by.map(share => share.payer()),
      payers(holdings, as_use((key, @credits))),
    )
    and @paid_by.sum(share => share.credits) + @unpaid == @credits
}

// What paid for each of one customer's uses from `first` through `last`, oldest first.
pub fn paid_uses(state: State, first: UseKey, last: UseKey) -> List<PaidUse> {
  spec owner = customer_of(first)
  proved require customer_of(last) == owner
  claim if is_sound(state) {
    every shown in result {
      shown.is_right(state, owner) and first <= shown.key(owner) <= last
    }
  }

  // None is repeated or left out.
  claim if is_sound(state) {
    every j in 0..result.size {
      every i in 0..j { result[i].key(owner) < result[j].key(owner) }
    }
  }

  claim every key: UseKey {
    if is_sound(state) and state.usage.row(key) is not none and first <= key <= last {
      any shown in result { shown.key(owner) == key }
    }
  }

  (customer, ..) = first
  proof key_order.range_ends_at_key(first)
  proof key_order.range_ends_at_key(last)
  previous = previous_use(state, first)
  var wallet = wallet_through(state, customer, previous), paid = List<PaidUse>()
  spec issued = issued_to(state.batches, customer)
  spec var done = previous  // the last use that's been paid for
  for row in state.usage.all().from(first).through(last) {
    invariant if is_sound(state) and done is some(key) { customer_of(key) == customer }
    invariant if is_sound(state) {
      every key: UseKey {
        if state.usage.row(key) is not none and customer_of(key) == customer and key < first {
          is_through(key, done)
        }
      }
    }

    invariant if is_sound(state) {
      every key: UseKey {
        _rest.rows_left().has(key)
          == (state.usage.row(key) is not none
            and is_through(key, last)
            and not is_through(key, done))
      }
    }

    invariant if is_sound(state) { has_paid(wallet, issued, uses_through(state.usage, done)) }
    invariant if is_sound(state) {
      every shown in paid {
        shown.is_right(state, customer)
          and is_through(shown.key(customer), done)
          and first <= shown.key(customer) <= last
      }
    }

    invariant every key: UseKey {
      if is_sound(state)
          and state.usage.row(key) is not none
          and first <= key
          and is_through(key, done) {
        any shown in paid { shown.key(customer) == key }
      }
    }

    key = row.key()

    // The walk gives the least key that's left, so no use lies between `done` and this one.
    proof if is_sound(state) {
      prove customer_of(key) == customer and key <= last and not is_through(key, done)
      prove every other: UseKey {
        if is_through(other, done) { customer_of(other) == customer and other < key }
      }

      prove every other: UseKey {
        if state.usage.row(other) is not none
            and is_through(other, last)
            and not is_through(other, done) {
          key <= other
        }
      }
    }

    use = use_of(key, row.value())
    spec was = wallet
    (.., id) = key
    shown = pay_and_show(edit wallet, id, standing_revision(state, use_subject(key)), use)
    proof if is_sound(state) {
      meaning.one_more_use(state.usage, done, key, use.credits)
      meaning.pays_one_more(was, wallet, issued, uses_through(state.usage, done), use)
      meaning.uses_end_before(state.usage, done, key)
      meaning.same_payers(was, issued, uses_through(state.usage, done), use)
      prove shown.is_right(state, customer)
    }

    paid.push(shown)
    spec done = key
  }

  paid
}

fn previous_use(state: State, key: UseKey) -> UseKey? {
  claim if result is some(previous) { customer_of(previous) == customer_of(key) }
  claim if is_sound(state) { meaning.comes_next(state.usage, result, key) }

  proof key_order.range_ends_at_key(key)
  (customer, ..) = key
  state.usage.all().under(customer).before(key).reversed().limit(1).keys().pop()
}

fn pay_and_show(edit wallet: Wallet, id: Str, revision: Int, use: Use) -> PaidUse {
  // What the customer is shown adds up, and names only batches that were valid for the use.
  claim result.paid_by.sum(share => share.credits) + result.unpaid == use.credits
  claim every share in result.paid_by {
    any holding in wallet.holdings {
      holding.id == share.batch and is_eligible(holding.batch, use)
    }
  }

  // It names just the batches that had to pay, with their shares, and that's what each one loses.
  claim result.paid_by.map(share => share.payer()) == payers(old wallet.holdings, use)
  claim meaning.is_after_use(wallet, old wallet, use)

  // The use is shown as it stands.
  claim (result.id, result.revision, result.product, result.used_at, result.credits)
    == (id, revision, use.product, use.used_at, use.credits)

  payment = wallet.pay(use)
  paid_by = payment.draws.map(draw => {
    Share { batch: wallet.holdings[draw.holding].id, credits: draw.credits }
  })

  Use { product, used_at, credits } = use
  PaidUse { id, revision, product, used_at, credits, paid_by, unpaid: payment.unpaid }
}
