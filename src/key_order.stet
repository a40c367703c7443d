// Lemmas that the store's `from`, `through`, `before` and `after` compare a use's keys as `<` does.
// They rest on what the library says of those calls, which key_order.tests tries.
import server/store
import ./key_meaning { customer_of, time_of }
import ./row_keys { UseKey }

// A range may end at a whole key, or at just its customer and time.
pub spec fn at_key(key: UseKey) -> store.Prefix<UseKey> { key }

pub spec fn at_moment(customer: Text, at: Moment) -> store.Prefix<UseKey> { (customer, at) }

spec fn compares_by_key(bound: UseKey, key: UseKey) -> Bool {
  at_key(bound).follows(key) == (key < bound)
    and at_moment(customer_of(bound), time_of(bound)).follows(key)
      == ((customer_of(key), time_of(key)) < (customer_of(bound), time_of(bound)))
}

// The prover finds this for all keys at once, and not for a bound that's a parameter.
proof fn ranges_go_by_key() {
  claim every bound: UseKey {
    every key: UseKey { compares_by_key(bound, key) }
  }
}

pub proof fn range_ends_at_key(bound: UseKey) {
  claim every key: UseKey { at_key(bound).follows(key) == (key < bound) }

  ranges_go_by_key()
}

pub proof fn range_ends_at_moment(customer: Text, at: Moment) {
  claim every key: UseKey {
    at_moment(customer, at).follows(key) == ((customer_of(key), time_of(key)) < (customer, at))
  }

  ranges_go_by_key()

  // Any product and id will do for the bound.
  prove every key: UseKey { compares_by_key((customer, at, "", ""), key) }
}
