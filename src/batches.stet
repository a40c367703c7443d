// The route by which sales staff issue credits.
import json { Json }
import server/http { Request, Response }
import server/verbs { Verbs }
import ./access { Sales, without_idempotency_key }
import ./checkpoints
import ./ledger
import ./name { Name }
import ./state { database }
import ./timestamp { Timestamp }
import ./wallet { Credits, Kind }

pub fn add_routes(edit router: http.Router<Text>) {
  router.write("POST /customers/:customer/batches", issue)
}

pub type Products = List<Name> where 1 <= it.size <= 50, "must list 1 to 50 products"

data NewBatch is Json {
  id: Name,
  kind: Kind,
  credits: Credits,
  starts_at: Timestamp,
  expires_at: Timestamp,
  products: Products,
}

fn issue(sales: Sales, request: Request, customer: Name, new: NewBatch) -> Response {
  NewBatch { id, kind, credits, starts_at, expires_at, products } = new
  batch = ledger.checked_batch(kind, credits, starts_at, expires_at, Set.of(products))
  database.write(request, without_idempotency_key(sales.caller), (state, tx) => {
    outcome = ledger.issue(edit state, customer, id, batch)
    checkpoints.schedule(edit state, customer, tx.now)
    if outcome is :added {
      tx.log_after_commit("{tx.user_id} issued {credits} credits to {customer} as batch {id}")
    }

    http.json_of(outcome.status, new)
  })
}
