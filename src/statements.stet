// The routes that show a customer what has become of their credits.
import server/http { Request }
import server/verbs { Verbs }
import ./access { Viewer }
import ./balance { Balance }
import ./ledger
import ./replay
import ./state { database }

pub fn add_routes(edit router: http.Router<Text>) {
  router.read("GET /customers/:customer/balance", show_balance)
}

data BalanceQuery is http.Query { at: Moment? }

fn show_balance(viewer: Viewer, request: Request, query: BalanceQuery) -> Balance {
  customer = copy viewer.customer
  at = query.at else Clock.now()
  database.read(request, state => {
    ledger.check_customer(state, customer)
    Balance.of(replay.wallet_at(state, customer, at), at)
  })
}
