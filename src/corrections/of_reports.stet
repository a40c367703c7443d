// The route by which a product server corrects its own report.
part of corrections

data ReportCorrectionBody {
  revision: Revision,
  reason: Reason,
  void: Void?,
  used_at: Timestamp?,
  credits: Credits?,
}

ReportCorrectionBody is Json { null_is_none = false }

// A field that a report's correction has to have, unless it's a void.
fn needed<T: Owned>(field: Literal, take value: T?) -> T {
  error.check_field(field, value, "is needed unless void is true")
}

fn ReportCorrectionBody.contents(self) -> Contents? {
  if @void is not none {
    if (@used_at, @credits) is (none, none) { return none }
    fail void_with_fields()
  }

  :report(needed("used_at", @used_at), needed("credits", @credits))
}

// A correction counts even if its report hasn't come, so `reported` is how the sender can notice a
// mistyped id.
data ReportCorrectionReceipt is Json { id: Text, revision: Revision, standing: Int, reported: Bool }

fn correct_report(
  server: ProductServer,
  request: Request,
  customer: Name,
  id: Name,
  sent: ReportCorrectionBody,
) -> Response {
  product = server.product()
  subject = report_subject(customer, product, id)
  correction = FullCorrection {
    revision: sent.revision,
    reason: sent.reason,
    contents: sent.contents(),
  }

  database.write(request, without_idempotency_key(server.caller), (state, tx) => {
    outcome = ledger.correct(edit state, subject, correction, by: product, now: tx.now)
    if correction.contents is some(:report(used_at, _)) {
      usage.check_not_future(outcome, used_at, tx.now)
    }

    checkpoints.schedule(edit state, customer, tx.now)
    http.json_of(outcome.status, ReportCorrectionReceipt {
      id,
      revision: sent.revision,
      standing: standing_revision(state, subject),
      reported: versions.original(state, subject) is not none,
    })
  })
}
