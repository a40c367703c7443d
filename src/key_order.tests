import ./state { State }

// Stores one use, and checks which ranges have it.
fn expect_ranges(bound: UseKey, key: UseKey) {
  var state = State {}
  state.usage.insert(key, 1)
  expect (state.usage.all().before(bound).keys() == [key]) == (key < bound)
  expect (state.usage.all().through(bound).keys() == [key]) == (key <= bound)
  expect (state.usage.all().from(bound).keys() == [key]) == (key >= bound)
  expect (state.usage.all().after(bound).keys() == [key]) == (key > bound)

  moment = (bound.0, bound.1)
  expect (state.usage.all().through(moment).keys() == [key]) == ((key.0, key.1) <= moment)
  expect (state.usage.all().from(moment).count() == 1) == ((key.0, key.1) >= moment)
}

test "ranges compare keys as < does" (bound: UseKey, other: UseKey) {
  // A later part only matters if the earlier ones tie.
  expect_ranges(bound, other)
  expect_ranges(bound, (bound.0, other.1, other.2, other.3))
  expect_ranges(bound, (bound.0, bound.1, other.2, other.3))
  expect_ranges(bound, (bound.0, bound.1, bound.2, other.3))
  expect_ranges(bound, bound)
}

test "ranges are right about names that begin alike, and times on both sides of 1970" {
  names: List<Text> = ["a", "a-", "B"]
  var keys = List<UseKey>()
  for customer in names {
    for micros in -1..=1 {
      for product in names {
        for id in names {
          keys.push((customer, Moment.epoch() + 1us * micros, product, id))
        }
      }
    }
  }

  for bound in keys {
    for key in keys { expect_ranges(bound, key) }
  }
}
