// Works out what paid for what, by paying for a customer's stored uses in the order of their times.
// Payments aren't stored, so a late report or a backdated batch has none to undo.
import json { Json }
import ./state { State, UseKey }
import ./wallet { Credits, Holding, Use, Wallet, is_eligible }

fn use_of(key: UseKey, credits: Credits) -> Use {
  (_, used_at, product, _) = key
  Use { product, used_at, credits }
}

fn new_wallet(state: State, customer: Str) -> Wallet {
  batches = state.batches.all().under(customer).to_list()
  Wallet(batches.map(((key, batch)) => Holding { id: key.1, batch }))
}

// The customer's wallet once it has paid for every use up to and including `last`.
fn wallet_through(state: State, customer: Str, last: UseKey?) -> Wallet {
  var wallet = new_wallet(state, customer)
  end = last else return wallet
  for row in state.usage.all().under(customer).through(end) {
    _ = wallet.pay(use_of(row.key(), row.value()))
  }

  wallet
}

// The customer's wallet once it has paid for every use up to and including that moment.
pub fn wallet_at(state: State, customer: Str, at: Moment) -> Wallet {
  last = state.usage.all().under(customer).through((customer, at)).reversed().limit(1).keys().pop()
  wallet_through(state, customer, last)
}

pub data Share { batch: Text, credits: Credits }

pub data PaidUse is Json {
  id: Text,
  product: Text,
  used_at: Moment,
  credits: Credits,
  paid_by: List<Share>,
  unpaid: Int,
}

// What paid for each of one customer's uses from `first` through `last`, oldest first.
pub fn paid_uses(state: State, first: UseKey, last: UseKey) -> List<PaidUse> {
  customer = first.0
  previous = state.usage.all().under(customer).before(first).reversed().limit(1).keys().pop()
  var wallet = wallet_through(state, customer, previous), paid = List<PaidUse>()
  for row in state.usage.all().from(first).through(last) {
    key = row.key()
    paid.push(pay_and_show(edit wallet, key.3, use_of(key, row.value())))
  }

  paid
}

fn pay_and_show(edit wallet: Wallet, id: Str, use: Use) -> PaidUse {
  // What the customer is shown adds up, and names only batches that were valid for the use.
  claim result.paid_by.sum(share => share.credits) + result.unpaid == use.credits
  claim every share in result.paid_by {
    any holding in wallet.holdings {
      holding.id == share.batch and is_eligible(holding.batch, use)
    }
  }

  payment = wallet.pay(use)
  paid_by = payment.draws.map(draw => {
    Share { batch: wallet.holdings[draw.holding].id, credits: draw.credits }
  })

  Use { product, used_at, credits } = use
  PaidUse { id, product, used_at, credits, paid_by, unpaid: payment.unpaid }
}
