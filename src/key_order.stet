// The one thing that the proofs about replays assume. The store says that `from`, `through`,
// `before` and `after` compare keys as `<` does. The prover knows that for keys of one or two
// parts, but a use's key has four. So it's a condition of those claims, and key_order.tests tries
// it.
import server/store
import ./state { UseKey }

pub spec fn ranges_go_by_key() -> Bool {
  opaque

  every bound: UseKey {
    every key: UseKey { compares_by_key(bound, key) }
  }
}

// A range may end at a whole key, or at just its customer and time.
pub spec fn compares_by_key(bound: UseKey, key: UseKey) -> Bool {
  at_key(bound).follows(key) == (key < bound)
    and at_moment(bound.0, bound.1).follows(key) == ((key.0, key.1) < (bound.0, bound.1))
}

pub spec fn at_key(key: UseKey) -> store.Prefix<UseKey> { key }

pub spec fn at_moment(customer: Text, at: Moment) -> store.Prefix<UseKey> { (customer, at) }

pub proof fn range_ends_at_key(bound: UseKey) {
  claim if ranges_go_by_key() {
    every key: UseKey { at_key(bound).follows(key) == (key < bound) }
  }
}

pub proof fn range_ends_at_moment(customer: Text, at: Moment) {
  claim if ranges_go_by_key() {
    every key: UseKey {
      at_moment(customer, at).follows(key) == ((key.0, key.1) < (customer, at))
    }
  }

  prove if ranges_go_by_key() {
    every key: UseKey { compares_by_key((customer, at, "", ""), key) }
  }
}
