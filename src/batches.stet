// The routes by which sales staff issue credits, and correct them.
import json { Json }
import server/http { Request, Response }
import server/verbs { Verbs }
import ./access { Sales }
import ./checkpoints
import ./corrections { Void, needed }
import ./ledger
import ./name { Name }
import ./state { database, without_idempotency_key }
import ./timestamp { Timestamp }
import ./versions { Contents, Correction, Reason, Revision }
import ./wallet { Batch, Credits, Kind }

pub fn add_routes(edit router: http.Router<Text>) {
  router.write("POST /customers/:customer/batches", issue)
  router.write("POST /customers/:customer/batches/:id/corrections", correct)
}

type Products = List<Name> where 1 <= it.size <= 50, "must list 1 to 50 products"

data NewBatch is Json {
  id: Name,
  kind: Kind,
  credits: Credits,
  starts_at: Timestamp,
  expires_at: Timestamp,
  products: Products,
}

fn batch_of(
  kind: Kind,
  credits: Credits,
  starts_at: Moment,
  expires_at: Moment,
  products: Products,
) -> Batch {
  ledger.check_dates(starts_at, expires_at)
  Batch { kind, credits, starts_at, expires_at, products: Set.of(products) }
}

fn issue(sales: Sales, request: Request, customer: Name, new: NewBatch) -> Response {
  NewBatch { id, kind, credits, starts_at, expires_at, products } = new
  batch = batch_of(kind, credits, starts_at, expires_at, products)
  database.write(request, without_idempotency_key(sales.caller), (state, tx) => {
    outcome = ledger.issue(edit state, customer, id, batch)
    checkpoints.schedule(edit state, customer, tx.now)
    if outcome is :added {
      tx.log_after_commit("{tx.user_id} issued {credits} credits to {customer} as batch {id}")
    }

    http.json_of(outcome.status, new)
  })
}

data BatchCorrection {
  revision: Revision,
  reason: Reason,
  void: Void?,
  kind: Kind?,
  credits: Credits?,
  starts_at: Timestamp?,
  expires_at: Timestamp?,
  products: Products?,
}

BatchCorrection is Json { null_is_none = false }

fn BatchCorrection.contents(self) -> Contents? {
  if @void is not none {
    if (@kind, @credits, @starts_at, @expires_at, @products) is (none, none, none, none, none) {
      return none
    }

    fail corrections.void_with_fields()
  }

  :batch(
    batch_of(
      needed("kind", @kind),
      needed("credits", @credits),
      needed("starts_at", @starts_at),
      needed("expires_at", @expires_at),
      needed("products", @products),
    )
  )
}

fn correct(
  sales: Sales,
  request: Request,
  customer: Name,
  id: Name,
  sent: BatchCorrection,
) -> Response {
  subject = versions.batch_subject(customer, id)
  correction = Correction {
    revision: sent.revision,
    reason: sent.reason,
    contents: sent.contents(),
  }

  database.write(request, without_idempotency_key(sales.caller), (state, tx) => {
    outcome = ledger.correct(edit state, subject, correction, sales.name(), tx.now)
    checkpoints.schedule(edit state, customer, tx.now)
    if outcome is :added {
      tx.log_after_commit(
        "{tx.user_id} corrected batch {id} of {customer} as revision {sent.revision}"
      )
    }

    corrections.receipt(state, subject, sent.revision, outcome)
  })
}
