// The routes that correct a batch or a report, and the one that lists the corrections.
//
// A request's body becomes a FullCorrection, or for a batch perhaps a ShortCorrection (both in
// versions.stet). The ledger decides whether to accept it, and keeps either as a StoredCorrection
// (state.stet), which is what the list shows.
part corrections/of_batches, corrections/of_reports, corrections/list

import error
import json { Json }
import server/http { Request, Response }
import server/saved_state { Tx }
import server/verbs { Verbs }
import ./access { ProductServer, Sales, Viewer, without_idempotency_key }
import ./batches { Products }
import ./checkpoints
import ./key_meaning { key_of_correction, subject_of_batch }
import ./ledger { Outcome }
import ./name { Name }
import ./paging { Listing, Page, PageSize, usual_page_size }
import ./queries
import ./row_keys {
  CorrectionKey, Subject, batch_subject, correction_subject, is_batch, report_subject,
}
import ./state { State, StoredCorrection, database }
import ./timestamp { Timestamp }
import ./usage
import ./versions { Contents, FullCorrection, Reason, Revision, ShortCorrection, standing_revision }
import ./wallet { Batch, Credits, Kind }

pub fn add_routes(edit router: http.Router<Text>) {
  router.write("POST /customers/:customer/batches/:id/corrections", correct_batch)
  router.write("POST /customers/:customer/usage/:id/corrections", correct_report)
  router.read("GET /customers/:customer/corrections", list_corrections)
}

type Void = Bool where it, "must be true, or left out"

fn void_with_fields() -> error.Error {
  error.with_field(error.bad_request("a void has only a revision and a reason"), "void")
}
