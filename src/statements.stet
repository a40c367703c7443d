// The routes that show a customer what has become of their credits.
import json { Json }
import server/http { Request }
import server/verbs { Verbs }
import ./access { Viewer }
import ./balance { Balance }
import ./key_meaning { customer_of, subject_of_batch, time_of }
import ./key_order
import ./ledger
import ./meaning { after_uses, has_paid, is_sound, issued_to, uses_until }
import ./paging { Listing, Page, PageSize, usual_page_size }
import ./queries
import ./replay { PaidUse }
import ./row_keys { Id, ProductName, UseKey, batch_subject }
import ./standing { revision_of }
import ./state { State, database }
import ./timestamp { Timestamp }
import ./versions { standing_revision }
import ./wallet { Wallet }

pub fn add_routes(edit router: http.Router<Text>) {
  // A replay can take seconds until its checkpoints are saved again, and with memory full they
  // aren't. This lets it run to the request's time limit, where it could be stopped after 250 ms.
  router.with(http.Options { slow: :finish }, replays => {
    replays.read("GET /customers/:customer/balance", show_balance)
    replays.read("GET /customers/:customer/usage", list_usage)
  })
}

data BalanceQuery is http.Query { at: Timestamp? }

fn show_balance(viewer: Viewer, request: Request, sent: http.Later<BalanceQuery>) -> Balance {
  claim before balance_of(_, asked, _) { asked == viewer.customer }
  claim if succeeds { balance_of returned result }

  customer = copy viewer.customer
  at: Moment = queries.read_strictly(request, sent).at else Clock.now()
  database.read(request, state => balance_of(state, customer, at))
}

pub fn balance_of(state: State, customer: Str, at: Moment) -> Balance {
  spec issued = issued_to(state.batches, customer)
  spec uses = uses_until(state.usage, customer, at)
  spec holdings = after_uses(issued, uses)

  claim succeeds == (state.customers.row(customer) is not none)

  // Each credit that the customer had used by then is counted once, as spent or as unpaid.
  claim if succeeds and is_sound(state) {
    result.spent + result.unpaid == uses.sum(use => use.credits)
  }

  // It shows just the customer's own batches, each with its shares of those uses.
  claim if succeeds and is_sound(state) {
    result.batches.size == holdings.size
      and every holding in holdings {
        any shown in result.batches { shown.shows(holding) }
      }
      and every shown in result.batches {
        any holding in holdings { shown.shows(holding) }
      }
  }

  claim if succeeds {
    every shown in result.batches {
      shown.revision == revision_of(state, subject_of_batch((customer, shown.id)))
    }
  }

  claim if succeeds { result.at == at }

  // So all that's claimed of `Balance.of` is true of the reply.
  claim if succeeds {
    identical(result, show_wallet(state, customer, replay.wallet_at(state, customer, at), at))
  }

  ledger.check_customer(state, customer)
  wallet = replay.wallet_at(state, customer, at)
  proof unfold has_paid(wallet, issued, uses)
  proof permutation_sum(wallet.holdings, holdings, holding => holding.spent)
  show_wallet(state, customer, wallet, at)
}

fn show_wallet(state: State, customer: Str, wallet: Wallet, at: Moment) -> Balance {
  claim Balance.of returned result

  Balance.of(wallet, at, id => standing_revision(state, batch_subject(customer, id)))
}

data UsageQuery is http.Query {
  until: Timestamp?,
  from: Text = "",
  limit: PageSize = usual_page_size,
}

data UsagePage { usage: List<PaidUse>, next: Text? }
UsagePage is Json { writes_null = true }

fn list_usage(viewer: Viewer, request: Request, sent: http.Later<UsageQuery>) -> UsagePage {
  claim before usage_of(_, asked, _) { asked == viewer.customer }
  claim if succeeds { usage_of returned result }

  customer = copy viewer.customer
  query = queries.read_strictly(request, sent)
  database.read(request, state => usage_of(state, customer, query))
}

// A use's key, without its customer.
type UsePlace = (Moment, ProductName, Id)

fn place_of_use(key: UseKey) -> UsePlace {
  (_, used_at, product, id) = key
  (used_at, product, id)
}

// Lists the newest uses first.
fn usage_of(state: State, customer: Str, query: UsageQuery) -> UsagePage {
  claim fails == (state.customers.row(customer) is none or Listing.place_of failed _)

  // Whatever `from` is, a page has only the customer's own uses, each with what really paid for it.
  claim if succeeds and is_sound(state) {
    every shown in result.usage { shown.is_right(state, customer) }
  }

  claim if succeeds and is_sound(state) and query.until is some(until) {
    every shown in result.usage { shown.used_at <= until }
  }

  // They're newest first, with none repeated, and none left out between two that are shown.
  claim if succeeds and is_sound(state) {
    every j in 0..result.usage.size {
      every i in 0..j {
        result.usage[i].key(customer) > result.usage[j].key(customer)
      }
    }
  }

  claim if succeeds and is_sound(state) and result.usage.size > 0 {
    (newest, oldest) = (result.usage[0], result.usage[result.usage.size - 1])
    every key: UseKey {
      if state.usage.row(key) is not none and oldest.key(customer) <= key <= newest.key(customer) {
        any shown in result.usage { shown.key(customer) == key }
      }
    }
  }

  ledger.check_customer(state, customer)
  var rows = state.usage.all().under(customer)
  if query.until is some(until) {
    rows = rows.through((customer, until))
    proof key_order.range_ends_at_moment(customer, until)
  }

  listing = Listing { name: "usage", customer }
  if listing.place_of<UsePlace>(query.from) is some((used_at, product, id)) {
    rows = rows.before((customer, used_at, product, id))
  }

  Page { keys, next } = listing.page(rows.reversed(), query.limit, place_of_use)
  prove if query.until is some(until) {
    every key in keys { customer_of(key) == customer and time_of(key) <= until }
  }

  usage = match (keys.last(), keys.first()) {
    (some(oldest), some(newest)) => replay.paid_uses(state, oldest, newest).reversed()
    else => []
  }

  UsagePage { usage, next }
}
