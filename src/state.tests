// These tests break each rule in `State.rules` on purpose. The routes never do, so nothing else
// would notice if a rule were weakened or removed.

fn day(number: Int) -> Moment { Moment.epoch() + 24h * number }

fn example_batch() -> Batch {
  products = Set.of<Text>(["render"])
  Batch { kind: :purchased, credits: 10, starts_at: day(1), expires_at: day(9), products }
}

fn example_state() -> State {
  var state = State {}
  state.customers.insert("acme", Customer { added_by: "sales:sam" })
  state.batches.insert(("acme", "b1"), example_batch())
  state.usage.insert(("acme", day(2), "render", "r1"), 3)
  state.checkpoints.insert(("acme", day(2), "render", "r1"), Checkpoint {})
  state
}

fn is_allowed(make_edit: fn(edit State)) -> Bool {
  before = example_state()
  var after = copy before, tx = saved_state.fake_tx("someone", Moment.epoch())
  make_edit(edit after)
  saved_state.run_rules(before, after, edit tx)
  tx.broken_rule is none
}

test "a customer is never removed" {
  expect is_allowed(state => state.customers.insert("bolt", Customer { added_by: "sales:sam" }))
  expect not is_allowed(state => state.customers.remove("acme"))
}

test "a batch is never changed or removed" {
  expect is_allowed(state => state.batches.insert(("bolt", "b2"), example_batch()))
  expect not is_allowed(state => state.batches.remove(("acme", "b1")))
  expect not is_allowed(state => {
    state.batches.put(("acme", "b1"), Batch { ..example_batch(), credits: 9 })
  })
}

test "a use is never changed or removed" {
  expect is_allowed(state => state.usage.insert(("acme", day(3), "render", "r2"), 3))
  expect not is_allowed(state => state.usage.remove(("acme", day(2), "render", "r1")))
  expect not is_allowed(state => state.usage.put(("acme", day(2), "render", "r1"), 4))
}

test "no checkpoint misses a late use" {
  expect not is_allowed(state => state.usage.insert(("acme", day(1), "render", "r2"), 3))
  expect not is_allowed(state => state.usage.insert(("acme", day(2), "render", "r0"), 3))
  expect is_allowed(state => {
    state.usage.insert(("acme", day(1), "render", "r2"), 3)
    state.checkpoints.clear()
  })
}

test "no checkpoint misses a backdated batch" {
  starts = each(1, 2, 3)
  batch = Batch { ..example_batch(), starts_at: day(starts) }
  expect is_allowed(state => state.batches.insert(("acme", "b2"), batch)) == (starts > 2)
}
