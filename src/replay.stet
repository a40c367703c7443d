// Works out what paid for what, by paying for a customer's stored uses in the order of their times.
// Payments aren't stored, so a late report or a backdated batch has none to undo. It only discards
// the checkpoints after it, which are there to keep replays short.
import json { Json }
import ./key_order
import ./meaning { has_paid, is_sound, is_through, issued_to, sums_up, uses_through, uses_until }
import ./state { Checkpoint, State, UseKey }
import ./wallet { Credits, Holding, Use, Wallet, is_eligible, payers, share_of }

fn use_of(key: UseKey, credits: Credits) -> Use {
  (_, used_at, product, _) = key
  Use { product, used_at, credits }
}

// A batch that was issued since the checkpoint starts after it, and so has spent nothing yet.
fn restore_wallet(state: State, customer: Str, checkpoint: Checkpoint) -> Wallet {
  spec issued = issued_to(state.batches, customer)
  claim every covered: UseKey? {
    uses = uses_through(state.usage, covered)
    if sums_up(checkpoint, issued, uses) { has_paid(result, issued, uses) }
  }

  rows = state.batches.all().under(customer).to_list()
  holdings = rows.map((((_, id), batch)) => {
    Holding { id, batch, spent: checkpoint.spent.get(id) else 0 }
  })

  proof meaning.walk_finds_issued(state.batches, customer, rows)
  proof meaning.ids_differ(state.batches, customer)
  wallet = Wallet(holdings, checkpoint.unpaid)
  prove every covered: UseKey? {
    if sums_up(checkpoint, issued, uses_through(state.usage, covered)) {
      has_paid(wallet, issued, uses_through(state.usage, covered))
    }
  } by {
    meaning.restores(wallet, holdings, checkpoint, issued, uses_through(state.usage, covered))
  }

  wallet
}

// The customer's wallet once it has paid for every use up to and including `last`.
fn wallet_through(state: State, customer: Str, last: UseKey?) -> Wallet {
  spec issued = issued_to(state.batches, customer)
  proved require if last is some(key) { key.0 == customer }
  claim if is_sound(state) { has_paid(result, issued, uses_through(state.usage, last)) }

  proof meaning.empty_checkpoint_is_right(state.batches, state.usage, customer)
  end = last else return restore_wallet(state, customer, Checkpoint {})
  proof key_order.range_ends_at_key(end)
  nearest = state.checkpoints.all().under(customer).through(end).reversed().limit(1).to_list().pop()
  var uses_left = state.usage.all().under(customer).through(end), checkpoint = Checkpoint {}
  spec var done: UseKey? = none
  if nearest is some((covered, saved)) {
    uses_left = uses_left.after(covered)
    checkpoint = saved
    spec done = covered
    proof key_order.range_ends_at_key(covered)
    proof meaning.checkpoint_is_right(state, covered)
  }

  var wallet = restore_wallet(state, customer, checkpoint)
  for row in take uses_left {
    invariant if is_sound(state) and done is some(key) { is_through(key, end) }
    invariant if is_sound(state) {
      every key: UseKey {
        _rest.rows_left().has(key)
          == (state.usage.row(key) is not none
            and is_through(key, end)
            and not is_through(key, done))
      }
    }

    invariant if is_sound(state) { has_paid(wallet, issued, uses_through(state.usage, done)) }

    key = row.key()
    credits = row.value()
    use = use_of(key, credits)
    spec was = wallet
    _ = wallet.pay(use)
    proof if is_sound(state) { meaning.one_more_use(state.usage, done, key, credits) }
    proof meaning.pays_one_more(was, wallet, issued, uses_through(state.usage, done), use)
    spec done = key
  }

  proof if is_sound(state) { meaning.same_uses(state.usage, done, last) }
  wallet
}

// The customer's wallet once it has paid for every use up to and including `last`, to be stored
// under that key.
pub fn checkpoint_through(state: State, last: UseKey) -> Checkpoint {
  wallet = wallet_through(state, last.0, last)
  drawn_on = wallet.holdings.filter(holding => holding.spent > 0)
  Checkpoint {
    spent: Map.of(drawn_on, holding => (copy holding.id, holding.spent)),
    unpaid: wallet.unpaid,
  }
}

// The customer's wallet once it has paid for every use up to and including that moment.
pub fn wallet_at(state: State, customer: Str, at: Moment) -> Wallet {
  claim if is_sound(state) {
    has_paid(result, issued_to(state.batches, customer), uses_until(state.usage, customer, at))
  }

  last = state.usage.all().under(customer).through((customer, at)).reversed().limit(1).keys().pop()
  proof key_order.range_ends_at_moment(customer, at)
  proof if is_sound(state) { meaning.uses_end_at(state.usage, customer, at, last) }
  wallet_through(state, customer, last)
}

pub data Share { batch: Text, credits: Credits }

pub spec fn Share.payer(self) -> (Text, Int) { (@batch, @credits) }

pub data PaidUse is Json {
  id: Text,
  product: Text,
  used_at: Moment,
  credits: Credits,
  paid_by: List<Share>,
  unpaid: Int,
}

// What paid for each of one customer's uses from `first` through `last`, oldest first.
pub fn paid_uses(state: State, first: UseKey, last: UseKey) -> List<PaidUse> {
  customer = first.0
  previous = state.usage.all().under(customer).before(first).reversed().limit(1).keys().pop()
  var wallet = wallet_through(state, customer, previous), paid = List<PaidUse>()
  for row in state.usage.all().from(first).through(last) {
    key = row.key()
    paid.push(pay_and_show(edit wallet, key.3, use_of(key, row.value())))
  }

  paid
}

fn pay_and_show(edit wallet: Wallet, id: Str, use: Use) -> PaidUse {
  // What the customer is shown adds up, and names only batches that were valid for the use.
  claim result.paid_by.sum(share => share.credits) + result.unpaid == use.credits
  claim every share in result.paid_by {
    any holding in wallet.holdings {
      holding.id == share.batch and is_eligible(holding.batch, use)
    }
  }

  // It names just the batches that had to pay, with their shares, and that's what each one loses.
  claim result.paid_by.map(share => share.payer()) == payers(old wallet.holdings, use)
  claim wallet.holdings.size == (old wallet.holdings).size
  claim every at, was in old wallet.holdings {
    wallet.holdings[at].spent == was.spent + share_of(old wallet.holdings, was, use)
  }

  payment = wallet.pay(use)
  paid_by = payment.draws.map(draw => {
    Share { batch: wallet.holdings[draw.holding].id, credits: draw.credits }
  })

  Use { product, used_at, credits } = use
  PaidUse { id, product, used_at, credits, paid_by, unpaid: payment.unpaid }
}
