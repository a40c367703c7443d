import ./state { State }

// Stores one use, and checks which ranges have it.
fn expect_ranges(bound: UseKey, key: UseKey) {
  var state = State {}
  state.usage.insert(key, 1)
  expect (state.usage.all().before(bound).keys() == [key]) == (key < bound)
  expect (state.usage.all().through(bound).keys() == [key]) == (key <= bound)
  expect (state.usage.all().from(bound).keys() == [key]) == (key >= bound)
  expect (state.usage.all().after(bound).keys() == [key]) == (key > bound)

  ((customer, at, ..), (owner, used_at, ..)) = (bound, key)
  moment = (customer, at)
  expect (state.usage.all().through(moment).keys() == [key]) == ((owner, used_at) <= moment)
  expect (state.usage.all().from(moment).count() == 1) == ((owner, used_at) >= moment)
}

test "ranges compare keys as < does" (bound: UseKey, other: UseKey) {
  (customer, used_at, product, _) = bound
  (_, other_time, other_product, other_id) = other

  // A later part only matters if the earlier ones tie.
  expect_ranges(bound, other)
  expect_ranges(bound, (customer, other_time, other_product, other_id))
  expect_ranges(bound, (customer, used_at, other_product, other_id))
  expect_ranges(bound, (customer, used_at, product, other_id))
  expect_ranges(bound, bound)
}

test "ranges are right about names that begin alike, and times on both sides of 1970" {
  names: List<Text> = ["a", "a-", "B"]
  var keys = List<UseKey>()
  for customer in names {
    for micros in -1..=1 {
      for product in names {
        for id in names {
          keys.push((customer, Moment.epoch() + 1us * micros, product, id))
        }
      }
    }
  }

  for bound in keys {
    for key in keys { expect_ranges(bound, key) }
  }
}
