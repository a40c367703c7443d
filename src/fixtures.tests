// Values that the tests of several modules start from. The scenes' helpers are in scenes/support/.
import ./state { Customer, State }
import ./wallet { Batch, Holding, Kind }

pub fn day(number: Int) -> Moment { Moment.epoch() + 24h * number }

// A batch of 10 credits for rendering, from one day until another.
pub fn example_batch(starts: Int = 1, expires: Int = 9, kind: Kind = :purchased) -> Batch {
  products = Set.of<Text>(["render"])
  Batch { kind, credits: 10, starts_at: day(starts), expires_at: day(expires), products }
}

pub fn holding(
  id: Str,
  starts: Int,
  expires: Int,
  kind: Kind = :purchased,
  spent: Int = 0,
) -> Holding {
  Holding { id, batch: example_batch(starts, expires, kind), spent }
}

// The rows of "acm" are stored just before those of "acme", and those of "acme2" just after.
pub fn state_with_customers() -> State {
  var state = State {}
  for id in ["acm", "acme", "acme2"] {
    state.customers.insert(id, Customer { added_by: "sales:sam" })
  }

  state
}
