// Lemmas that the store's `from`, `through`, `before` and `after` compare a use's keys as `<` does.
// They rest on what the library says of those calls, which key_order.tests tries.
import server/store
import ./row_keys { UseKey }

// A range may end at a whole key, or at just its customer and time.
pub spec fn at_key(key: UseKey) -> store.Prefix<UseKey> { key }

pub spec fn at_moment(customer: Text, at: Moment) -> store.Prefix<UseKey> { (customer, at) }

spec fn compares_by_key(bound: UseKey, key: UseKey) -> Bool {
  at_key(bound).follows(key) == (key < bound)
    and at_moment(bound.0, bound.1).follows(key) == ((key.0, key.1) < (bound.0, bound.1))
}

// The prover finds this for all keys at once, and not for a bound that's a parameter.
proof fn ranges_go_by_key() {
  claim every bound: UseKey {
    every key: UseKey { compares_by_key(bound, key) }
  }
}

pub proof fn range_ends_at_key(bound: UseKey) {
  claim every key: UseKey { at_key(bound).follows(key) == (key < bound) }

  ranges_go_by_key()
}

pub proof fn range_ends_at_moment(customer: Text, at: Moment) {
  claim every key: UseKey {
    at_moment(customer, at).follows(key) == ((key.0, key.1) < (customer, at))
  }

  ranges_go_by_key()
  prove every key: UseKey { compares_by_key((customer, at, "", ""), key) }
}
