// What each customer has been issued, and has used. These functions work on a plain State.
import error
import ./checkpoints
import ./key_meaning {
  key_of_batch, key_of_correction, names_a_batch, owner_of, subject_of_batch, subject_of_use,
}
import ./meaning { is_sound }
import ./row_keys {
  Subject, batch_subject, correction_key, is_batch, no_product, report_subject, use_key,
}
import ./standing {
  batch_at, comes_to, has_same_originals, has_short, highest_stand, original_batch, original_use,
  void_count,
}
import ./state { CorrectedSubject, State, StoredCorrection }
import ./versions { Contents, FullCorrection, Revision, ShortCorrection }
import ./wallet { Batch, Credits, Kind, Use }

// Working out a balance goes through all of a customer's batches, expired or not.
pub const max_batches = 2_000

// A repeat has the same id and contents as something that's already stored, and changes nothing.
pub table Outcome | status: u16 {
  added           | 201
  repeated        | 200
}

pub fn check_customer(state: State, customer: Str) {
  if not state.customers.has(customer) { fail error.not_found("there's no such customer") }
}

pub fn check_dates(starts_at: Moment, expires_at: Moment) {
  if expires_at <= starts_at {
    fail error.with_field(error.bad_request("must be after starts_at"), "expires_at")
  }
}

// Every batch that a caller describes is made here, whether it's new or corrected.
pub fn checked_batch(
  kind: Kind,
  credits: Credits,
  starts_at: Moment,
  expires_at: Moment,
  take products: Set<Text>,
) -> Batch {
  check_dates(starts_at, expires_at)
  Batch { kind, credits, starts_at, expires_at, products }
}

pub fn issue(edit state: State, customer: Str, id: Str, batch: Batch) -> Outcome {
  spec key = (customer, id)

  // An accepted batch is kept as it was issued, and no other original is touched.
  claim if succeeds { original_batch(state, key) == some(batch) }
  claim state.batches.differs_only_at((old state).batches, key)
  claim state.corrected.differs_only_at((old state).corrected, subject_of_batch(key))
  claim if succeeds {
    (result is :added) == (original_batch(old state, key) is none)
  }

  claim if fails or result is :repeated { identical(state, old state) }
  claim if is_sound(old state) { is_sound(state) }
  claim if highest_stand(old state) { highest_stand(state) }

  // Nothing waits in the store for whoever is later given a mistyped id.
  claim if (old state).customers.row(customer) is none { fails and identical(state, old state) }

  // A known customer's batch is refused only if it contradicts a stored one, or they have too many.
  claim if highest_stand(old state) and (old state).customers.row(customer) is not none {
    fails == match original_batch(old state, key) {
      some(first) => first != batch
      none =>
        (old state).batches.count_in(:under(customer)) + void_count(old state, customer) >= 2_000
    }
  }

  check_customer(state, customer)
  subject = batch_subject(customer, id)
  if versions.original(state, subject) is some(first) {
    if first == :batch(batch) { return :repeated }
    fail error.conflict("a different batch has that id", code: "id_reused")
  }

  if batch_count(state, customer) >= max_batches {
    fail error.conflict("the customer has too many batches", code: "too_many_batches")
  }

  add_original(edit state, subject, Contents.batch(batch).to_store())
  :added
}

// Each batch counts once, void or not.
fn batch_count(state: State, customer: Str) -> Int {
  claim result == state.batches.count_in(:under(customer)) + void_count(state, customer)

  corrected = state.corrected.all().under((customer, no_product)).keys()
  proof standing.walk_finds_corrected(state, customer, corrected)
  void = corrected.count(((_, _, id)) => not state.batches.has((customer, id)))
  state.batches.count_under(customer) + void
}

// Stores a reported use in its place in time, however late the report is.
pub fn record(edit state: State, customer: Str, id: Str, use: Use) -> Outcome {
  require use.product != no_product
  spec key = (customer, use.used_at, use.product, id)

  // An accepted use is kept as it was reported, and no other original is touched.
  claim if succeeds { original_use(state, key) == some(use.credits) }
  claim state.usage.differs_only_at((old state).usage, key)
  claim state.corrected.differs_only_at((old state).corrected, subject_of_use(key))
  claim if succeeds { (result is :added) == (original_use(old state, key) is none) }
  claim if is_sound(old state) { is_sound(state) }
  claim if highest_stand(old state) { highest_stand(state) }

  // Nothing waits in the store for whoever is later given a mistyped id.
  claim if (old state).customers.row(customer) is none { fails and identical(state, old state) }

  // A known customer's report is refused only if it contradicts a stored one, and so never for
  // being late or a repeat, or for lack of credits.
  claim if highest_stand(old state) and (old state).customers.row(customer) is not none and fails {
    any at: Moment {
      original_use(old state, (customer, at, use.product, id)) is some(credits)
        and (at, credits) != (use.used_at, use.credits)
    }
  }

  // A report's id is never charged for again, even with another time or amount.
  claim every at: Moment {
    if original_use(old state, (customer, at, use.product, id)) is not none {
      identical(state, old state)
    }
  }

  check_customer(state, customer)
  subject = report_subject(customer, use.product, id)
  contents = Contents.report(use.used_at, use.credits)
  if versions.original(state, subject) is some(first) {
    if first == contents { return :repeated }
    fail error.conflict("a different report has that id", code: "id_reused")
  }

  add_original(edit state, subject, contents)
  :added
}

// An original stands unless a correction has come before it.
fn add_original(edit state: State, subject: Subject, contents: Contents) {
  is_corrected = state.corrected.update(subject, corrected => { corrected.original = contents })
  if not is_corrected { enter(edit state, subject, contents) }
}

// Stores a correction, and has it stand unless a higher revision does.
pub fn correct(
  edit state: State,
  subject: Subject,
  correction: FullCorrection,
  by: Str,
  now: Moment,
) -> Outcome {
  require if correction.contents is some(sent) { sent.suits(subject) }
  spec listed_as = key_of_correction(subject, correction.revision)

  // An accepted correction is kept as it was sent, and no original or other correction is touched.
  claim if succeeds {
    state.corrections.row(listed_as) is some(kept)
      and kept.reason == correction.reason
      and kept.contents == correction.contents
      and if result is :added { kept.by == by and kept.received_at == now }
  }

  claim state.corrections.differs_only_at((old state).corrections, listed_as)
  claim if succeeds {
    (result is :added) == ((old state).corrections.row(listed_as) is none)
  }

  claim if fails or result is :repeated { identical(state, old state) }
  claim if is_sound(old state) { is_sound(state) }
  claim if highest_stand(old state) {
    highest_stand(state) and has_same_originals(state, old state)
  }

  // It's refused only for an unknown customer or batch, or if it contradicts a stored one. So it's
  // never refused for being late, or early, or for the limit on batches.
  claim if highest_stand(old state) {
    fails
      == ((old state).customers.row(owner_of(subject)) is none
        or match (old state).corrections.row(listed_as) {
          some(first) => first.reason != correction.reason or first.contents != correction.contents
          none =>
            names_a_batch(subject) and original_batch(old state, key_of_batch(subject)) is none
        })
  }

  (customer, ..) = subject
  check_customer(state, customer)
  key = correction_key(subject, correction.revision)
  if state.corrections.get(key) is some(first) {
    if first.reason == correction.reason and first.contents == correction.contents {
      return :repeated
    }

    fail error.conflict("a different correction has that revision", code: "revision_reused")
  }

  original = versions.original(state, subject)
  if is_batch(subject) and original is none { fail no_such_batch() }

  contents = correction.contents.map(sent => sent.to_store())
  position = state.corrections.count_under(customer)
  state.corrections.insert(key, StoredCorrection {
    reason: correction.reason,
    contents,
    by,
    received_at: now,
    position,
  })

  if correction.revision > versions.standing_revision(state, subject) {
    state.corrected.put(subject, CorrectedSubject { original, standing: correction.revision })
    withdraw(edit state, subject)
    if contents is some(standing) { enter(edit state, subject, standing) }
  }

  :added
}

fn no_such_batch() -> error.Error { error.not_found("there's no such batch") }

// Stores a short correction as the full one that it comes to.
pub fn correct_short(
  edit state: State,
  customer: Str,
  id: Str,
  short: ShortCorrection,
  by: Str,
  now: Moment,
) -> Outcome {
  spec key = (customer, id)
  spec listed_as = key_of_correction(subject_of_batch(key), short.revision)
  spec previous_listed_as = key_of_correction(subject_of_batch(key), short.revision - 1)

  // An accepted one is kept as the whole batch, and no original or other correction is touched.
  claim if succeeds and highest_stand(old state) { has_short(state, key, short) }
  claim if succeeds {
    state.corrections.row(listed_as) is some(kept)
      and kept.reason == short.reason
      and if result is :added { kept.by == by and kept.received_at == now }
  }

  claim state.corrections.differs_only_at((old state).corrections, listed_as)
  claim if succeeds {
    (result is :added) == ((old state).corrections.row(listed_as) is none)
  }

  claim if fails or result is :repeated { identical(state, old state) }
  claim if is_sound(old state) { is_sound(state) }
  claim if highest_stand(old state) {
    highest_stand(state) and has_same_originals(state, old state)
  }

  // Whichever revision it has, the batch that pays is neither voided nor brought back, and no field
  // of it changes unless it's given. No other batch or use changes at all.
  claim if highest_stand(old state) {
    match ((old state).batches.row(key), state.batches.row(key)) {
      (some(before), some(after)) => after == before or comes_to(short, before, after)
      (none, none) => true
      else => false
    }
  }

  claim state.batches.differs_only_at((old state).batches, key)
  claim identical(state.usage, (old state).usage)

  // It's accepted if it follows a batch, leaves its dates in order and contradicts nothing stored.
  // So one that's sent again is a repeat, whatever has been accepted since.
  claim if highest_stand(old state) {
    succeeds
      == ((old state).customers.row(customer) is not none
        and batch_at(old state, key, short.revision - 1) is some(previous)
        and (short.starts_at else previous.starts_at) < (short.expires_at else previous.expires_at)
        and if (old state).corrections.row(listed_as) is some(first) {
          first.reason == short.reason and has_short(old state, key, short)
        })
  }

  // The sender is told that the revision before is missing just when it is, whatever else is
  // stored.
  claim if highest_stand(old state) {
    (fails error.Error { status: 409, code: "previous_revision_missing", .. })
      == ((old state).customers.row(customer) is not none
        and original_batch(old state, key) is not none
        and short.revision > 1
        and (old state).corrections.row(previous_listed_as) is none)
  }

  check_customer(state, customer)
  subject = batch_subject(customer, id)
  :batch(was) = version_before(state, subject, short.revision)
    else fail error.bad_request("bringing back a void batch takes all five of its fields")

  batch = checked_batch(
    short.kind else was.kind,
    short.credits else was.credits,
    short.starts_at else was.starts_at,
    short.expires_at else was.expires_at,
    short.products else was.products,
  )

  full = FullCorrection { revision: short.revision, reason: short.reason, contents: :batch(batch) }
  correct(edit state, subject, full, by, now)
}

// The version whose values a short correction keeps, or none if the batch is void. Only the
// revision just before will do, since any other would depend on what had happened to arrive.
fn version_before(state: State, subject: Subject, revision: Revision) -> Contents? {
  original = versions.original(state, subject) else fail no_such_batch()
  if revision == 1 { return original }
  if state.corrections.get(correction_key(subject, revision - 1)) is some(previous) {
    return previous.contents
  }

  fail error.conflict(
    "send the revision just before this one first, or give all five fields",
    code: "previous_revision_missing",
  )
}

// Has a version count toward the payments. No other version of its subject may be counting.
fn enter(edit state: State, subject: Subject, contents: Contents) {
  claim if is_sound(old state) { is_sound(state) }

  (customer, _, id) = subject
  match contents {
    :batch(batch) => {
      state.batches.insert((customer, id), batch)
      checkpoints.discard_from(edit state, customer, batch.starts_at)
      proof if is_sound(old state) {
        meaning.sound_after_batch(old state, state, customer, id, batch)
      }
    }
    :report(used_at, credits) => {
      state.usage.insert(use_key(subject, used_at), credits)
      checkpoints.discard_from(edit state, customer, used_at)
      proof if is_sound(old state) {
        meaning.sound_after_use(old state, state, use_key(subject, used_at))
      }
    }
  }
}

// Takes a batch or a report out of the payments, if it's in them.
fn withdraw(edit state: State, subject: Subject) {
  claim if is_sound(old state) { is_sound(state) }

  (customer, _, id) = subject
  contents = versions.standing_contents(state, subject) else return
  match contents {
    :batch(batch) => {
      state.batches.remove((customer, id))
      checkpoints.discard_from(edit state, customer, batch.starts_at)
      proof if is_sound(old state) {
        meaning.sound_without_batch(old state, state, customer, id, batch)
      }
    }
    :report(used_at, _) => {
      state.usage.remove(use_key(subject, used_at))
      checkpoints.discard_from(edit state, customer, used_at)
      proof if is_sound(old state) {
        meaning.sound_after_use(old state, state, use_key(subject, used_at))
      }
    }
  }
}
