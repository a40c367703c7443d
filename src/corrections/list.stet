// The route that shows a customer what has been corrected, and why.
part of corrections

type SubjectKind = batch | report

// A version's fields. Those that a batch or a report doesn't have are left out of the JSON.
data Fields is Json {
  kind: Kind? = none,
  used_at: Moment? = none,
  credits: Credits,
  starts_at: Moment? = none,
  expires_at: Moment? = none,
  products: Set<Text>? = none,
}

fn fields_of(contents: Contents) -> Fields {
  match contents {
    :batch(Batch { kind, credits, starts_at, expires_at, products }) => Fields {
      kind,
      credits,
      starts_at,
      expires_at,
      products,
    }
    :report(used_at, credits) => Fields { used_at, credits }
  }
}

spec fn Fields.is_all_of(self, batch: Batch) -> Bool {
  (@kind, @credits, @starts_at, @expires_at, @products)
    == (
      some(batch.kind),
      batch.credits,
      some(batch.starts_at),
      some(batch.expires_at),
      some(batch.products),
    )
}

data Entry {
  of: SubjectKind,
  id: Text,
  product: Text?,
  revision: Int,
  reason: Text,
  by: Text,
  received_at: Moment,
  contents: Fields?,
  original: Fields?,
}

Entry is Json { writes_null = true }

// The key of the correction that an entry says it shows.
spec fn Entry.key(self, customer: Text) -> CorrectionKey {
  subject: Subject = match @product {
    some(product) => (customer, product, @id)
    none => subject_of_batch((customer, @id))
  }

  key_of_correction(subject, @revision)
}

data CorrectionsQuery is http.Query { from: Text = "", limit: PageSize = usual_page_size }

data CorrectionsPage { corrections: List<Entry>, next: Text? }
CorrectionsPage is Json { writes_null = true }

fn list_corrections(
  viewer: Viewer,
  request: Request,
  sent: http.Later<CorrectionsQuery>,
) -> CorrectionsPage {
  claim before corrections_of(_, asked, _) { asked == viewer.customer }
  claim if succeeds { corrections_of returned result }

  customer = copy viewer.customer
  query = queries.read_strictly(request, sent)
  database.read(request, state => corrections_of(state, customer, query))
}

// Lists the last accepted first.
fn corrections_of(state: State, customer: Str, query: CorrectionsQuery) -> CorrectionsPage {
  claim fails == (state.customers.row(customer) is none or Listing.place_of failed _)

  // Whatever `from` is, a page has only the customer's own corrections, with why, who and when.
  claim if succeeds {
    every entry in result.corrections {
      state.corrections.row(entry.key(customer)) is some(kept)
        and (entry.reason, entry.by, entry.received_at) == (kept.reason, kept.by, kept.received_at)
    }
  }

  // A batch's entry shows all five fields as they're stored for that revision.
  claim if succeeds {
    every entry in result.corrections {
      if state.corrections.row(entry.key(customer)) is some(kept)
          and kept.contents is some(:batch(batch)) {
        entry.contents is some(shown) and shown.is_all_of(batch)
      }
    }
  }

  ledger.check_customer(state, customer)
  var rows = state.corrections.all_by(it => it.arrival).under(customer)
  listing = Listing { name: "corrections", customer }
  if listing.place_of<Int>(query.from) is some(position) {
    rows = rows.before((customer, position))
  }

  Page { keys, next } =
    listing.page(rows.reversed(), query.limit, key => stored_at(state, key).position)
  CorrectionsPage { corrections: keys.map(key => entry_of(state, customer, key)), next }
}

fn stored_at(state: State, key: CorrectionKey) -> StoredCorrection {
  state.corrections.get(key) else panic("a page has only stored keys")
}

fn entry_of(state: State, customer: Str, key: CorrectionKey) -> Entry {
  (owner, product, id, revision) = key

  // This is tested on each call, since a proof doesn't know which rows are on a page of an index.
  if owner != customer { panic("a page has only its own customer's keys") }

  stored = stored_at(state, key)
  subject = correction_subject(key)
  Entry {
    of: if is_batch(subject) { :batch } else { :report },
    id,
    product: if is_batch(subject) { none } else { product },
    revision,
    reason: stored.reason,
    by: stored.by,
    received_at: stored.received_at,
    contents: stored.contents.map(fields_of),
    original: versions.original(state, subject).map(fields_of),
  }
}
