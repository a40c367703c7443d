import ./fixtures { day, holding }

fn balance_at(wallet: Wallet, at: Moment) -> Balance { Balance.of(wallet, at, _ => 0) }

test "what's unspent lapses at the moment of expiry" {
  wallet = Wallet([holding("a", 1, 5, spent: 3)])
  expect balance_at(wallet, day(5) - 1us) is Balance { spent: 3, lapsed: 0, remaining: 7, .. }
  expect balance_at(wallet, day(5)) is Balance { spent: 3, lapsed: 7, remaining: 0, .. }
}

test "a batch that hasn't started is remaining, but not available" {
  wallet = Wallet([holding("a", 1, 5, spent: 3), holding("b", 3, 9, spent: 0)])
  expect balance_at(wallet, day(3) - 1us) is Balance { remaining: 17, available: 7, .. }
  expect balance_at(wallet, day(3)) is Balance { remaining: 17, available: 17, .. }
}

test "the next lapse skips expired and empty batches, and joins those that expire together" {
  wallet = Wallet([
    holding("expired", 0, 2, spent: 0),
    holding("empty", 0, 4, spent: 10),
    holding("a", 0, 6, spent: 1),
    holding("b", 5, 6, spent: 0),
    holding("later", 0, 9, spent: 0),
  ])

  expect balance_at(wallet, day(3)).next_lapse
    == Lapse { at: day(6), credits: 19, batches: ["a", "b"] }
  expect balance_at(wallet, day(9)).next_lapse is none
}
