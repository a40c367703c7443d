// What the routes that correct a batch and a report have in common.
import error
import json { Json }
import server/http { Response }
import ./ledger { Outcome }
import ./state { State }
import ./versions { Revision, Subject }

pub type Void = Bool where it, "must be true, or left out"

pub fn void_with_fields() -> error.Error {
  error.with_field(error.bad_request("a void has only a revision and a reason"), "void")
}

data Receipt is Json { id: Text, revision: Revision, standing: Int }

pub fn receipt(state: State, subject: Subject, revision: Revision, outcome: Outcome) -> Response {
  (_, _, id) = subject
  standing = versions.standing_revision(state, subject)
  http.json_of(outcome.status, Receipt { id, revision, standing })
}
