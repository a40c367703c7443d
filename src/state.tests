// These tests break each rule in `State.rules` on purpose. The routes never do, so nothing else
// would notice if a rule were weakened or removed.

fn example_state() -> State {
  var state = State {}
  state.customers.insert("acme", Customer { added_by: "sales:sam" })
  state
}

fn is_allowed(make_edit: fn(edit State)) -> Bool {
  before = example_state()
  var after = copy before, tx = saved_state.fake_tx("someone", Moment.epoch())
  make_edit(edit after)
  saved_state.run_rules(before, after, edit tx)
  tx.broken_rule is none
}

test "a customer is never removed" {
  expect is_allowed(state => state.customers.insert("bolt", Customer { added_by: "sales:sam" }))
  expect not is_allowed(state => state.customers.remove("acme"))
}
