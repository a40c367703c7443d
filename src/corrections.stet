// What the routes that correct a batch and a report have in common.
import error
import json { Json }
import server/http { Response }
import ./ledger { Outcome }
import ./row_keys { Subject, is_batch }
import ./state { State }
import ./versions { Revision }

pub type Void = Bool where it, "must be true, or left out"

pub fn void_with_fields() -> error.Error {
  error.with_field(error.bad_request("a void has only a revision and a reason"), "void")
}

// Only a report's correction has `reported`. It counts even if its report hasn't come, so this is
// how the sender can notice a mistyped id.
data Receipt is Json { id: Text, revision: Revision, standing: Int, reported: Bool? }

pub fn receipt(state: State, subject: Subject, revision: Revision, outcome: Outcome) -> Response {
  (_, _, id) = subject
  standing = versions.standing_revision(state, subject)
  reported: Bool? = if is_batch(subject) {
    none
  } else {
    versions.original(state, subject) is not none
  }

  http.json_of(outcome.status, Receipt { id, revision, standing, reported })
}
