// These tests break each rule in `State.rules` on purpose. The routes never do, so nothing else
// would notice if a rule were weakened or removed.
import ./fixtures { day, example_batch, state_with_customers }
import ./row_keys { batch_subject, correction_key }

fn example_state() -> State {
  var state = state_with_customers()
  state.batches.insert(("acme", "b1"), example_batch())
  state.usage.insert(("acme", day(2), "render", "r1"), 3)
  state.checkpoints.insert(("acme", day(2), "render", "r1"), Checkpoint {})
  state
}

fn is_allowed(make_edit: fn(edit State)) -> Bool { is_allowed_from(example_state(), make_edit) }

fn is_allowed_from(before: State, make_edit: fn(edit State)) -> Bool {
  var after = copy before, tx = saved_state.fake_tx("someone", Moment.epoch())
  make_edit(edit after)
  saved_state.run_rules(before, after, edit tx)
  tx.broken_rule is none
}

test "a customer is never removed" {
  expect is_allowed(state => state.customers.insert("bolt", Customer { added_by: "sales:sam" }))
  expect not is_allowed(state => state.customers.remove("acme"))
}

test "a batch isn't changed or removed without a correction" {
  expect is_allowed(state => state.batches.insert(("bolt", "b2"), example_batch()))
  expect not is_allowed(state => state.batches.remove(("acme", "b1")))
  expect not is_allowed(state => {
    state.batches.put(("acme", "b1"), Batch { ..example_batch(), credits: 9 })
  })
}

test "a use isn't changed or removed without a correction" {
  expect is_allowed(state => state.usage.insert(("acme", day(3), "render", "r2"), 3))
  expect not is_allowed(state => state.usage.remove(("acme", day(2), "render", "r1")))
  expect not is_allowed(state => state.usage.put(("acme", day(2), "render", "r1"), 4))
}

test "no checkpoint misses a late use" {
  expect not is_allowed(state => state.usage.insert(("acme", day(1), "render", "r2"), 3))
  expect not is_allowed(state => state.usage.insert(("acme", day(2), "render", "r0"), 3))
  expect is_allowed(state => {
    state.usage.insert(("acme", day(1), "render", "r2"), 3)
    state.checkpoints.clear()
  })
}

test "no checkpoint misses a backdated batch" {
  starts = each(1, 2, 3)
  batch = example_batch(starts)
  expect is_allowed(state => state.batches.insert(("acme", "b2"), batch)) == (starts > 2)
}

fn listed(contents: Contents?, position: Int) -> StoredCorrection {
  StoredCorrection { reason: "typo", contents, by: "sam", received_at: day(5), position }
}

// All that the ledger does to correct the credits of r1.
fn correct_r1(edit state: State, revision: Revision, credits: Credits) {
  state.corrections.insert(
    ("acme", "render", "r1", revision),
    listed(:report(day(2), credits), revision),
  )
  state.corrected.put(("acme", "render", "r1"), CorrectedSubject {
    original: :report(day(2), 3),
    standing: revision,
  })

  state.usage.put(("acme", day(2), "render", "r1"), credits)
  state.checkpoints.clear()
}

// The edit is made once r1 has been corrected, as revision 2.
fn is_allowed_later(make_edit: fn(edit State)) -> Bool {
  var before = example_state()
  correct_r1(edit before, 2, 4)
  is_allowed_from(before, make_edit)
}

test "only a higher revision changes a use" {
  revision: Revision = each(1, 3)
  expect is_allowed_later(state => correct_r1(edit state, revision, 5)) == (revision == 3)
  expect not is_allowed_later(state => state.usage.put(("acme", day(2), "render", "r1"), 3))
  expect not is_allowed_later(state => state.usage.insert(("acme", day(3), "render", "r1"), 3))
}

test "an original is never lost or altered" {
  wrong: Contents? = each(none, some(Contents.report(day(2), 4)))
  expect is_allowed(state => correct_r1(edit state, 1, 4))
  expect not is_allowed(state => {
    correct_r1(edit state, 1, 4)
    state.corrected.put(("acme", "render", "r1"), CorrectedSubject { original: wrong, standing: 1 })
  })

  expect not is_allowed_later(state => state.corrected.remove(("acme", "render", "r1")))
  expect not is_allowed_later(state => {
    state.corrected.put(("acme", "render", "r1"), CorrectedSubject { original: wrong, standing: 2 })
  })
}

test "a correction is never changed or removed" {
  expect not is_allowed_later(state => state.corrections.remove(("acme", "render", "r1", 2)))
  expect not is_allowed_later(
    state => state.corrections.put(("acme", "render", "r1", 2), listed(none, 2))
  )
}

test "no correction is above the standing revision" {
  revision = each(1, 3)
  key: CorrectionKey = ("acme", "render", "r1", revision)
  expect is_allowed_later(state => state.corrections.insert(key, listed(none, 3)))
    == (revision == 1)
}

test "a revision comes to stand just as it's listed" {
  expect not is_allowed(state => {
    correct_r1(edit state, 1, 4)
    state.corrections.clear()
  })

  expect not is_allowed(state => {
    correct_r1(edit state, 1, 4)
    state.usage.put(("acme", day(2), "render", "r1"), 3)
  })

  expect not is_allowed_later(state => correct_r1(edit state, 1, 4))
}

test "no checkpoint counts a void batch" {
  (b1, discards) = (batch_subject("acme", "b1"), each(false, true))
  expect discards == is_allowed(state => {
    state.corrections.insert(correction_key(b1, 1), listed(none, 0))
    state.corrected.insert(b1, CorrectedSubject { original: :batch(example_batch()), standing: 1 })

    state.batches.remove(("acme", "b1"))
    if discards { state.checkpoints.clear() }
  })
}
