// The routes that show a customer what has become of their credits.
import json { Json }
import server/http { Request }
import server/verbs { Verbs }
import ./access { Viewer }
import ./balance { Balance }
import ./ledger
import ./replay { PaidUse }
import ./state { database }
import ./timestamp { Timestamp }

pub fn add_routes(edit router: http.Router<Text>) {
  router.read("GET /customers/:customer/balance", show_balance)
  router.read("GET /customers/:customer/usage", list_usage)
}

data BalanceQuery is http.Query { at: Timestamp? }

fn show_balance(viewer: Viewer, request: Request, query: BalanceQuery) -> Balance {
  customer = copy viewer.customer
  at: Moment = query.at else Clock.now()
  database.read(request, state => {
    ledger.check_customer(state, customer)
    Balance.of(replay.wallet_at(state, customer, at), at)
  })
}

type PageSize = Int where 1 <= it <= 500

data UsageQuery is http.Query { until: Timestamp?, from: Text = "", limit: PageSize = 50 }

data UsagePage { usage: List<PaidUse>, next: Text? }
UsagePage is Json { writes_null = true }

// Lists the newest uses first.
fn list_usage(viewer: Viewer, request: Request, query: UsageQuery) -> UsagePage {
  customer = copy viewer.customer
  database.read(request, state => {
    ledger.check_customer(state, customer)
    var rows = state.usage.all().under(customer)
    if query.until is some(until) { rows = rows.through((customer, until)) }

    page = rows.reversed().page(query.from, query.limit, (key, _) => some(copy key))
    usage = match (page.items.last(), page.items.first()) {
      (some(oldest), some(newest)) => replay.paid_uses(state, oldest, newest).reversed()
      else => []
    }

    UsagePage { usage, next: page.next }
  })
}
