// The routes by which product servers report usage, and correct it.
import error
import json { Json }
import server/http { Request, Response }
import server/verbs { Verbs }
import ./access { ProductServer, without_idempotency_key }
import ./checkpoints
import ./corrections { Void }
import ./ledger
import ./name { Name }
import ./row_keys { report_subject }
import ./state { database }
import ./timestamp { Timestamp }
import ./versions { Contents, FullCorrection, Reason, Revision }
import ./wallet { Credits, Use }

pub fn add_routes(edit router: http.Router<Text>) {
  router.write("POST /customers/:customer/usage", report)
  router.write("POST /customers/:customer/usage/:id/corrections", correct)
}

// How far a product server's clock may be ahead of ours.
const clock_tolerance = 5m

// A repeat stands even if our clock has since been set back. A change that fails saves nothing.
fn check_not_future(outcome: ledger.Outcome, used_at: Moment, now: Moment) {
  if outcome is :added and used_at > now + clock_tolerance {
    fail error.bad_request("used_at is in the future", code: "in_the_future")
  }
}

data Report is Json { id: Name, used_at: Timestamp, credits: Credits }

// This doesn't say what paid for the use, since an earlier report may yet change that.
data ReportReceipt is Json { id: Text, product: Text, used_at: Moment, credits: Credits }

fn report(server: ProductServer, request: Request, customer: Name, sent: Report) -> Response {
  Report { id, used_at, credits } = sent
  product = server.product()
  database.write(request, without_idempotency_key(server.caller), (state, tx) => {
    outcome = ledger.record(edit state, customer, id, Use { product, used_at, credits })
    check_not_future(outcome, used_at, tx.now)
    checkpoints.schedule(edit state, customer, tx.now)
    http.json_of(outcome.status, ReportReceipt { id, product, used_at, credits })
  })
}

data ReportCorrectionBody {
  revision: Revision,
  reason: Reason,
  void: Void?,
  used_at: Timestamp?,
  credits: Credits?,
}

ReportCorrectionBody is Json { null_is_none = false }

// A field that a report's correction has to have, unless it's a void.
fn needed<T: Owned>(field: Literal, take value: T?) -> T {
  error.check_field(field, value, "is needed unless void is true")
}

fn ReportCorrectionBody.contents(self) -> Contents? {
  if @void is not none {
    if (@used_at, @credits) is (none, none) { return none }
    fail corrections.void_with_fields()
  }

  :report(needed("used_at", @used_at), needed("credits", @credits))
}

fn correct(
  server: ProductServer,
  request: Request,
  customer: Name,
  id: Name,
  sent: ReportCorrectionBody,
) -> Response {
  product = server.product()
  subject = report_subject(customer, product, id)
  correction = FullCorrection {
    revision: sent.revision,
    reason: sent.reason,
    contents: sent.contents(),
  }

  database.write(request, without_idempotency_key(server.caller), (state, tx) => {
    outcome = ledger.correct(edit state, subject, correction, by: product, now: tx.now)
    if correction.contents is some(:report(used_at, _)) {
      check_not_future(outcome, used_at, tx.now)
    }

    checkpoints.schedule(edit state, customer, tx.now)
    corrections.receipt(state, subject, sent.revision, outcome)
  })
}
