// Works out what paid for what, by paying for a customer's stored uses in the order of their times.
// Payments aren't stored, so a late report or a backdated batch has none to undo.
import ./state { State, UseKey }
import ./wallet { Credits, Holding, Use, Wallet }

fn use_of(key: UseKey, credits: Credits) -> Use {
  (_, used_at, product, _) = key
  Use { product, used_at, credits }
}

fn new_wallet(state: State, customer: Str) -> Wallet {
  batches = state.batches.all().under(customer).to_list()
  Wallet(batches.map(((key, batch)) => Holding { id: key.1, batch }))
}

// The customer's wallet once it has paid for every use up to and including that moment.
pub fn wallet_at(state: State, customer: Str, at: Moment) -> Wallet {
  var wallet = new_wallet(state, customer)
  for row in state.usage.all().under(customer).through((customer, at)) {
    _ = wallet.pay(use_of(row.key(), row.value()))
  }

  wallet
}
