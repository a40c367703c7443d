import ./state { Customer }

fn day(number: Int) -> Moment { Moment.epoch() + 24h * number }

fn state_with_customers() -> State {
  var state = State {}
  for id in ["acme", "acme2"] {
    state.customers.insert(id, Customer { added_by: "sales:sam" })
  }

  state
}

fn example_batch() -> Batch {
  products = Set.of<Text>(["render"])
  Batch { kind: :purchased, credits: 10, starts_at: day(1), expires_at: day(9), products }
}

test "a customer has at most 2,000 batches" {
  var state = state_with_customers()
  for number in 0..2_000 {
    expect issue(edit state, "acme", "{number}", example_batch()) == :added
  }

  expect issue(edit state, "acme", "more", example_batch()) fails error.Error { status: 409, .. }
  expect issue(edit state, "acme", "0", example_batch()) == :repeated
  expect issue(edit state, "acme2", "0", example_batch()) == :added
}
