import ./fixtures { day, state_with_customers }
import ./wallet { Use }

// The world is tiny, so that times and ids often tie. "acm" and "acme2" are stored next to "acme".
type Who = acm | acme | acme2
type Product = render | search
type Day = Int where 0 <= it <= 3
type Few = Int where 1 <= it <= 4

data Used { customer: Who, day: Day, product: Product, id: Few }
type Reports = List<Used> where it.size <= 30

fn Used.key(self) -> UseKey { (@customer.name, day(@day), @product.name, "d{@day}r{@id}") }

fn Used.add_to(self, edit state: State) {
  (customer, used_at, product, id) = @key()
  _ = ledger.record(edit state, customer, id, Use { product, used_at, credits: 1 })
}

// No claim says where a page begins or ends, so the claims alone would allow an empty one.
test "each page has the newest uses that are left, even as reports arrive between pages" (
  at_first: Reports,
  later: Reports,
  until: Day?,
  limit: Few,
) {
  var state = state_with_customers(), reported = copy at_first[..], to_come = copy later[..]
  for use in reported { use.add_to(edit state) }

  var from = "", last_shown: UseKey? = none
  loop {
    wanted = reported.filter(use => use.customer is :acme and use.day <= (until else use.day))
    left = Set.of(wanted.map(use => use.key()))
      .keys()
      .sorted()
      .reversed()
      .filter(key => { last_shown is not some(last) or key < last })

    page = usage_of(state, "acme", UsageQuery { until: until.map(day), from, limit })
    expect page.usage.map(use => use.id + use.product)
      == left.first_items(limit).map(((_, _, product, id)) => id + product)
    expect (page.next is none) == (left.size <= limit)

    from = page.next else break
    last_shown = left[limit - 1]
    if to_come.pop() is some(use) {
      use.add_to(edit state)
      reported.push(use)
    }
  }
}
