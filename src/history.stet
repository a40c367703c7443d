// The route that shows a customer what has been corrected, and why.
import json { Json }
import system
import server/http { Request }
import server/verbs { Verbs }
import ./access { Viewer }
import ./ledger
import ./state { AcceptedCorrection, State, database }
import ./statements { PageSize, usual_page_size }
import ./versions { Contents, CorrectionKey, Subject, is_batch }
import ./wallet { Batch, Credits, Kind }

pub fn add_routes(edit router: http.Router<Text>) {
  router.read("GET /customers/:customer/corrections", list_corrections)
}

type SubjectKind = batch | report

// A version's fields. Those that a batch or a report doesn't have are left out of the JSON.
data Fields is Json {
  kind: Kind? = none,
  used_at: Moment? = none,
  credits: Credits,
  starts_at: Moment? = none,
  expires_at: Moment? = none,
  products: Set<Text>? = none,
}

fn fields_of(contents: Contents) -> Fields {
  match contents {
    :batch(Batch { kind, credits, starts_at, expires_at, products }) => Fields {
      kind,
      credits,
      starts_at,
      expires_at,
      products,
    }
    :report(used_at, credits) => Fields { used_at, credits }
  }
}

data Entry {
  of: SubjectKind,
  id: Text,
  product: Text?,
  revision: Int,
  reason: Text,
  by: Text,
  received_at: Moment,
  contents: Fields?,
  original: Fields?,
}

Entry is Json { writes_null = true }

data CorrectionsQuery is http.Query { from: Text = "", limit: PageSize = usual_page_size }

data CorrectionsPage { corrections: List<Entry>, next: Text? }
CorrectionsPage is Json { writes_null = true }

fn list_corrections(viewer: Viewer, request: Request, query: CorrectionsQuery) -> CorrectionsPage {
  customer = copy viewer.customer
  database.read(request, state => corrections_of(state, customer, query))
}

// Lists the last accepted first.
fn corrections_of(state: State, customer: Str, query: CorrectionsQuery) -> CorrectionsPage {
  ledger.check_customer(state, customer)
  rows = state.corrections.all_by(it => it.arrival).under(customer).reversed()

  // An entry's size is bounded, and large batches mustn't make a page shorter than `limit`.
  page = rows.page(
    query.from,
    query.limit,
    (key, accepted) => some(entry_of(state, key, accepted)),
    max_bytes: system.no_limit,
  )
  CorrectionsPage { corrections: page.items, next: page.next }
}

fn entry_of(state: State, key: CorrectionKey, accepted: AcceptedCorrection) -> Entry {
  (customer, product, id, revision) = key
  subject: Subject = (customer, product, id)
  Entry {
    of: if is_batch(subject) { :batch } else { :report },
    id,
    product: if is_batch(subject) { none } else { product },
    revision,
    reason: accepted.reason,
    by: accepted.by,
    received_at: accepted.received_at,
    contents: accepted.contents.map(fields_of),
    original: versions.original(state, subject).map(fields_of),
  }
}
