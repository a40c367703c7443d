// The route by which product servers report usage.
import error
import json { Json }
import server/http { Request, Response }
import server/verbs { Verbs }
import ./access { ProductServer, without_idempotency_key }
import ./checkpoints
import ./ledger
import ./name { Name }
import ./state { database }
import ./timestamp { Timestamp }
import ./wallet { Credits, Use }

pub fn add_routes(edit router: http.Router<Text>) {
  router.write("POST /customers/:customer/usage", report)
}

// How far a product server's clock may be ahead of ours.
const clock_tolerance = 5m

// A repeat stands even if our clock has since been set back. A change that fails saves nothing.
pub fn check_not_future(outcome: ledger.Outcome, used_at: Moment, now: Moment) {
  if outcome is :added and used_at > now + clock_tolerance {
    fail error.bad_request("used_at is in the future", code: "in_the_future")
  }
}

data Report is Json { id: Name, used_at: Timestamp, credits: Credits }

// This doesn't say what paid for the use, since an earlier report may yet change that.
data ReportReceipt is Json { id: Text, product: Text, used_at: Moment, credits: Credits }

fn report(server: ProductServer, request: Request, customer: Name, sent: Report) -> Response {
  Report { id, used_at, credits } = sent
  product = server.product()
  database.write(request, without_idempotency_key(server.caller), (state, tx) => {
    outcome = ledger.record(edit state, customer, id, Use { product, used_at, credits })
    check_not_future(outcome, used_at, tx.now)
    checkpoints.schedule(edit state, customer, tx.now)
    http.json_of(outcome.status, ReportReceipt { id, product, used_at, credits })
  })
}
