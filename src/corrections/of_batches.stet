// The route by which sales staff correct a batch.
part of corrections

data BatchCorrectionBody {
  revision: Revision,
  reason: Reason,
  void: Void?,
  kind: Kind?,
  credits: Credits?,
  starts_at: Timestamp?,
  expires_at: Timestamp?,
  products: Products?,
}

BatchCorrectionBody is Json { null_is_none = false }

fn BatchCorrectionBody.has_fields(self) -> Bool {
  (@kind, @credits, @starts_at, @expires_at, @products) is not (none, none, none, none, none)
}

// Refuses a body that's wrong whatever is stored.
fn BatchCorrectionBody.check(self) {
  if @void is not none and @has_fields() { fail void_with_fields() }
  if @void is none and not @has_fields() {
    fail error.bad_request("give at least one of the batch's fields, or void")
  }

  if (@starts_at, @expires_at) is (some(start), some(expiry)) { ledger.check_dates(start, expiry) }
}

// This is none unless the body is a void, or has all five fields.
fn BatchCorrectionBody.as_full(self) -> FullCorrection? {
  BatchCorrectionBody { revision, reason, .. } = self
  if @void is not none { return FullCorrection { revision, reason, contents: none } }

  batch = ledger.checked_batch(
    try @kind,
    try @credits,
    try @starts_at,
    try @expires_at,
    Set.of(try @products),
  )
  FullCorrection { revision, reason, contents: :batch(batch) }
}

fn BatchCorrectionBody.as_short(self) -> ShortCorrection {
  BatchCorrectionBody { revision, reason, kind, credits, starts_at, expires_at, .. } = self
  products = @products.map(names => Set.of<Text>(names))
  ShortCorrection { revision, reason, kind, credits, starts_at, expires_at, products }
}

fn correct_batch(
  sales: Sales,
  request: Request,
  customer: Name,
  id: Name,
  sent: BatchCorrectionBody,
) -> Response {
  sent.check()
  subject = batch_subject(customer, id)
  author = without_idempotency_key(sales.caller)

  // Each form has its own write, since the rules' proofs get lost in one that may take either.
  if sent.as_full() is some(full) {
    database.write(request, author, (state, tx) => {
      outcome = ledger.correct(edit state, subject, full, sales.name(), tx.now)
      finish_batch_correction(edit state, edit tx, subject, sent.revision, outcome)
    })
  } else {
    short = sent.as_short()
    database.write(request, author, (state, tx) => {
      outcome = ledger.correct_short(edit state, customer, id, short, sales.name(), tx.now)
      finish_batch_correction(edit state, edit tx, subject, sent.revision, outcome)
    })
  }
}

data BatchCorrectionReceipt is Json { id: Text, revision: Revision, standing: Int }

fn finish_batch_correction(
  edit state: State,
  edit tx: Tx,
  subject: Subject,
  revision: Revision,
  outcome: Outcome,
) -> Response {
  (customer, _, id) = subject
  checkpoints.schedule(edit state, customer, tx.now)
  if outcome is :added {
    tx.log_after_commit("{tx.user_id} corrected batch {id} of {customer} as revision {revision}")
  }

  standing = standing_revision(state, subject)
  http.json_of(outcome.status, BatchCorrectionReceipt { id, revision, standing })
}
