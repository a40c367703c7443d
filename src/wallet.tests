import ./fixtures { day, holding }

// Pays for a use, and says what paid, as in "a 10, unpaid 2".
fn Wallet.try_use(edit self, credits: Credits, used_at: Moment, product: Str = "render") -> Text {
  payment = @pay(Use { product, used_at, credits })
  var parts = payment.draws.map(draw => "{@holdings[draw.holding].id} {draw.credits}")
  if payment.unpaid > 0 { parts.push("unpaid {payment.unpaid}") }
  parts.join(", ")
}

test "the batch that expires soonest pays first, and what none can pay is left unpaid" {
  var wallet = Wallet([holding("late", 0, 9, :promotional), holding("soon", 1, 5)])
  expect wallet.try_use(4, day(2)) == "soon 4"
  expect wallet.try_use(9, day(2)) == "soon 6, late 3"
  expect wallet.try_use(9, day(3)) == "late 7, unpaid 2"
  expect wallet.try_use(1, day(3)) == "unpaid 1"
  expect wallet.unpaid == 3
}

test "a batch pays from the moment that it starts until just before it expires" {
  var wallet = Wallet([holding("a", 1, 5)])
  expect wallet.try_use(1, day(1) - 1us) == "unpaid 1"
  expect wallet.try_use(1, day(1)) == "a 1"
  expect wallet.try_use(1, day(5) - 1us) == "a 1"
  expect wallet.try_use(1, day(5)) == "unpaid 1"
}

test "a batch pays only for its own products" {
  var wallet = Wallet([holding("a", 1, 5)])
  expect wallet.try_use(1, day(2), each("search", "Render", "rend")) == "unpaid 1"
}

test "a tie goes to the promotional batch, then the earlier start, then the lower id" {
  holdings = [
    holding("c", 1, 5),
    holding("b", 1, 5),
    holding("y", 0, 5),
    holding("z", 2, 5, :promotional),
  ]

  var wallet = Wallet(each(copy holdings[..], holdings.reversed()))
  expect wallet.try_use(35, day(3)) == "z 10, y 10, b 10, c 5"
}

test "with no batches, everything is unpaid" {
  var wallet = Wallet([])
  expect wallet.try_use(1_000_000_000, day(0)) == "unpaid 1000000000"
}
