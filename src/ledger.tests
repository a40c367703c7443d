import ./fixtures { day, example_batch, state_with_customers }

test "a customer has at most 2,000 batches" {
  var state = state_with_customers()
  for number in 0..2_000 {
    expect issue(edit state, "acme", "{number}", example_batch()) == :added
  }

  expect issue(edit state, "acme", "more", example_batch()) fails error.Error { status: 409, .. }
  expect issue(edit state, "acme", "0", example_batch()) == :repeated
  expect issue(edit state, "acme2", "0", example_batch()) == :added
}

test "each batch counts once toward the 2,000, void or not, and can be corrected at that limit" {
  var state = state_with_customers()
  void = FullCorrection { revision: 1, reason: "typo", contents: none }
  restored = FullCorrection { revision: 2, reason: "typo", contents: :batch(example_batch()) }
  for number in 0..1_999 { _ = issue(edit state, "acme", "{number}", example_batch()) }

  _ = correct(edit state, batch_subject("acme", "0"), void, "sam", day(5))
  _ = correct(edit state, batch_subject("acme", "1"), restored, "sam", day(5))
  _ = correct(edit state, report_subject("acme", "render", "r1"), void, "render", day(5))
  expect issue(edit state, "acme", "last", example_batch()) == :added
  expect issue(edit state, "acme", "0", example_batch()) == :repeated
  for correction in [void, restored] {
    expect correct(edit state, batch_subject("acme", "2"), correction, "sam", day(5)) == :added
    expect issue(edit state, "acme", "more", example_batch()) fails error.Error { status: 409, .. }
  }
}
