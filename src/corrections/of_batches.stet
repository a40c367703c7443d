// The route by which sales staff correct a batch.
part of corrections

data BatchCorrectionBody {
  revision: Revision,
  reason: Reason,
  void: Void?,
  kind: Kind?,
  credits: Credits?,
  starts_at: Timestamp?,
  expires_at: Timestamp?,
  products: Products?,
}

BatchCorrectionBody is Json { null_is_none = false }

type Form = full(FullCorrection) | short(ShortCorrection)

fn BatchCorrectionBody.form(self) -> Form {
  BatchCorrectionBody { revision, reason, .. } = self
  match (@kind, @credits, @starts_at, @expires_at, @products) {
    (none, none, none, none, none) => {
      if @void is none {
        fail error.bad_request("give at least one of the batch's fields, or void")
      }

      :full(FullCorrection { revision, reason, contents: none })
    }
    _ if @void is not none => fail void_with_fields()
    (some(kind), some(credits), some(starts_at), some(expires_at), some(products)) => {
      batch = batches.batch_of(kind, credits, starts_at, expires_at, products)
      :full(FullCorrection { revision, reason, contents: :batch(batch) })
    }
    (kind, credits, starts_at, expires_at, products) => {
      // These dates are wrong whatever is stored, as a full correction's would be.
      if (starts_at, expires_at) is (some(start), some(expiry)) {
        ledger.check_dates(start, expiry)
      }

      :short(ShortCorrection {
        revision,
        reason,
        kind,
        credits,
        starts_at,
        expires_at,
        products: products.map(names => Set.of<Text>(names)),
      })
    }
  }
}

fn correct_batch(
  sales: Sales,
  request: Request,
  customer: Name,
  id: Name,
  sent: BatchCorrectionBody,
) -> Response {
  subject = batch_subject(customer, id)
  author = without_idempotency_key(sales.caller)

  // Each form has its own write, since the rules' proofs get lost in one that may take either.
  match sent.form() {
    :full(correction) => database.write(request, author, (state, tx) => {
      outcome = ledger.correct(edit state, subject, correction, sales.name(), tx.now)
      finish_batch_correction(edit state, edit tx, subject, sent.revision, outcome)
    })
    :short(short) => database.write(request, author, (state, tx) => {
      outcome = ledger.correct_short(edit state, customer, id, short, sales.name(), tx.now)
      finish_batch_correction(edit state, edit tx, subject, sent.revision, outcome)
    })
  }
}

data BatchCorrectionReceipt is Json { id: Text, revision: Revision, standing: Int }

fn finish_batch_correction(
  edit state: State,
  edit tx: Tx,
  subject: Subject,
  revision: Revision,
  outcome: Outcome,
) -> Response {
  (customer, _, id) = subject
  checkpoints.schedule(edit state, customer, tx.now)
  if outcome is :added {
    tx.log_after_commit("{tx.user_id} corrected batch {id} of {customer} as revision {revision}")
  }

  standing = standing_revision(state, subject)
  http.json_of(outcome.status, BatchCorrectionReceipt { id, revision, standing })
}
