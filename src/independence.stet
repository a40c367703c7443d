// Proves that a balance depends only on the standing versions of its own customer's batches and
// reports, and not on the order in which anything arrived. Nothing calls this code.
import error
import ./balance { Balance }
import ./key_meaning {
  customer_of, key_of_batch, key_of_correction, names_a_batch, revision_in, subject_of_batch,
  subject_of_correction,
}
import ./ledger
import ./meaning { has_same_rows, is_sound }
import ./replay
import ./row_keys { BatchKey, CorrectionKey, Subject, UseKey }
import ./standing {
  highest_stand, original_batch, original_use, revision_of, standing_batch, standing_use,
}
import ./state { State, StoredCorrection }
import ./statements
import ./versions { FullCorrection, ShortCorrection }
import ./wallet { Batch, Credits, Use }

type Reply = shown(Balance) | refused(error.Error)

fn reply_to(state: State, customer: Str, at: Moment) -> Reply {
  :shown(statements.balance_of(state, customer, at) catch refusal { return :refused(refusal) })
}

// Two states that have the same rows and revisions for a customer give the same balance, or the
// same refusal, whatever they hold for other customers and whichever checkpoints they have.
fn replies_of(a: State, b: State, customer: Str, at: Moment) -> (Reply, Reply) fails nothing {
  spec are_alike = is_sound(a)
    and is_sound(b)
    and has_same_rows(a, b, customer)
    and every id: Text {
      subject = subject_of_batch((customer, id))
      revision_of(a, subject) == revision_of(b, subject)
    }

  claim if are_alike { identical(result.0, result.1) }

  // These name, for the proof, the wallets that the two replies are made from.
  (_wallet_a, _wallet_b) = (replay.wallet_at(a, customer, at), replay.wallet_at(b, customer, at))
  proof if are_alike {
    meaning.same_rows_same_wallet(a, b, customer, at, _wallet_a, _wallet_b)
  }

  (reply_to(a, customer, at), reply_to(b, customer, at))
}

// A customer's batches have paid just what they have in `plain`, a ledger whose originals are that
// customer's standing versions, and in which nothing was corrected.
pub fn as_if_sent_in_the_first_place(
  state: State,
  plain: State,
  customer: Str,
  at: Moment,
) -> ProofOnly<Bool> fails nothing {
  claim result

  (a, b) = (replay.wallet_at(state, customer, at), replay.wallet_at(plain, customer, at))
  spec is_plain = is_sound(state)
    and is_sound(plain)
    and highest_stand(state)
    and identical(state.customers, plain.customers)
    and every subject: Subject { plain.corrected.row(subject) is none }
    and every id: Text {
      identical(original_batch(plain, (customer, id)), standing_batch(state, (customer, id)))
    }
    and every key: UseKey {
      if customer_of(key) == customer { original_use(plain, key) == standing_use(state, key) }
    }

  proof if is_plain {
    meaning.same_rows_same_wallet(state, plain, customer, at, a, b)
  }

  proof_only(if is_plain { identical(a.holdings, b.holdings) and a.unpaid == b.unpaid })
}

pub type Arrival =
  | batch(customer: Text, id: Text, batch: Batch)
  | report(customer: Text, id: Text, use: Use)
  | correction(subject: Subject, correction: FullCorrection, by: Text, received_at: Moment)
  | short(customer: Text, id: Text, short: ShortCorrection, by: Text, received_at: Moment)

// Whether the state has kept it.
spec fn Arrival.is_in(self, state: State) -> Bool {
  match self {
    :batch(customer, id, batch) => original_batch(state, (customer, id)) == some(batch)
    :report(customer, id, use) =>
      original_use(state, (customer, use.used_at, use.product, id)) == some(use.credits)
    :correction(subject, sent, _, _) => state.corrections.row(
      key_of_correction(subject, sent.revision)
    ) is some(kept) and kept.contents == sent.contents
    :short(customer, id, sent, _, _) => standing.has_short(state, (customer, id), sent)
  }
}

spec fn Arrival.is_batch(self, key: BatchKey, row: Batch?) -> Bool {
  self is :batch(customer, id, batch)
    and key == (customer, id)
    and row is some(stored)
    and stored == batch
    and stored.has_sorted_products()
}

spec fn Arrival.is_report(self, key: UseKey, row: Credits?) -> Bool {
  self is :report(customer, id, use)
    and key == (customer, use.used_at, use.product, id)
    and row == some(use.credits)
}

spec fn Arrival.is_correction(self, key: CorrectionKey, row: StoredCorrection?) -> Bool {
  kept = row else return false
  is_sent = match self {
    :correction(subject, sent, _, _) =>
      key == key_of_correction(subject, sent.revision) and kept.contents == sent.contents
    :short(customer, id, sent, _, _) =>
      key == key_of_correction(subject_of_batch((customer, id)), sent.revision)
    else => false
  }

  is_sent and if kept.contents is some(:batch(batch)) { batch.has_sorted_products() }
}

// Whether `now` has the versions of `was` and of the arrivals, and no others.
spec fn has_received(now: State, was: State, arrivals: [Arrival]) -> Bool {
  identical(now.customers, was.customers)
    and every arrival in arrivals { arrival.is_in(now) }
    and every key: BatchKey {
      identical(original_batch(now, key), original_batch(was, key))
        or (original_batch(was, key) is none
          and any arrival in arrivals { arrival.is_batch(key, original_batch(now, key)) })
    }
    and every key: UseKey {
      original_use(now, key) == original_use(was, key)
        or (original_use(was, key) is none
          and any arrival in arrivals { arrival.is_report(key, original_use(now, key)) })
    }
    and every key: CorrectionKey {
      identical(now.corrections.row(key), was.corrections.row(key))
        or (was.corrections.row(key) is none
          and any arrival in arrivals { arrival.is_correction(key, now.corrections.row(key)) })
    }
}

fn receive(edit state: State, arrival: Arrival) {
  claim if succeeds and highest_stand(old state) {
    has_received(state, old state, [arrival]) and highest_stand(state)
  }

  claim if is_sound(old state) { is_sound(state) }

  _ = match arrival {
    :batch(customer, id, batch) => ledger.issue(edit state, customer, id, batch)
    :report(customer, id, use) => ledger.record(edit state, customer, id, use)
    :correction(subject, correction, by, now) =>
      ledger.correct(edit state, subject, correction, by, now)
    :short(customer, id, short, by, now) =>
      ledger.correct_short(edit state, customer, id, short, by, now)
  }
}

fn after_arrivals(start: State, arrivals: [Arrival]) -> State {
  claim if succeeds and highest_stand(start) {
    has_received(result, start, arrivals) and highest_stand(result)
  }

  claim if succeeds and is_sound(start) { is_sound(result) }

  var state = copy start
  for arrival in arrivals { receive(edit state, arrival) }

  state
}

// Two servers that accept the same batches, reports and corrections show the same balances, in
// whatever order those arrive, and however often each is repeated.
pub fn order_does_not_matter(
  start: State,
  first: [Arrival],
  second: [Arrival],
  customer: Str,
  at: Moment,
) -> ProofOnly<Bool> fails nothing {
  claim result

  a = after_arrivals(start, first) catch _ { return proof_only(true) }
  b = after_arrivals(start, second) catch _ { return proof_only(true) }
  (from_a, from_b) = replies_of(a, b, customer, at)
  spec are_alike = is_sound(start)
    and highest_stand(start)
    and are_among(first, second)
    and are_among(second, first)

  // A row's key says nothing of when it arrived, so both end up with the same versions.
  proof if are_alike {
    keeps_the_same(a, b, start, first, second)
    keeps_the_same(b, a, start, second, first)
    standing.same_versions_same_rows(a, b)
  }

  // So the same versions stand, and a balance depends only on those.
  prove if are_alike { has_same_rows(a, b, customer) }
  proof_only(if are_alike { identical(from_a, from_b) })
}

// Every copy of a version is stored alike, whichever came first.
proof fn keeps_the_same(a: State, b: State, start: State, first: [Arrival], second: [Arrival]) {
  require has_received(a, start, first), has_received(b, start, second), are_among(first, second)
  claim standing.has_versions_of(b, a)

  prove every x: Batch {
    every y: Batch {
      if x == y and x.has_sorted_products() and y.has_sorted_products() { identical(x, y) }
    }
  } by {
    wallet.sorted_batches_are_identical(x, y)
  }

  prove every key: CorrectionKey { is_kept_by(b, a, key) } by {
    keeps_correction(a, b, start, first, second, key)
  }
}

// Whether `state` has an equal correction, if `other` has one with that key.
spec fn is_kept_by(state: State, other: State, key: CorrectionKey) -> Bool {
  if other.corrections.row(key) is some(theirs) {
    state.corrections.row(key) is some(ours) and ours.contents == theirs.contents
  }
}

// A short correction comes to the same batch in both, because the revision before it does.
proof fn keeps_correction(
  a: State,
  b: State,
  start: State,
  first: [Arrival],
  second: [Arrival],
  key: CorrectionKey,
) {
  require has_received(a, start, first), has_received(b, start, second), are_among(first, second)
  claim is_kept_by(b, a, key)
  decreases revision_in(key)

  (subject, revision) = (subject_of_correction(key), revision_in(key))
  if revision > 1 {
    keeps_correction(a, b, start, first, second, key_of_correction(subject, revision - 1))
  }

  spec batch = key_of_batch(subject)
  prove if names_a_batch(subject)
      and revision >= 1
      and standing.batch_at(a, batch, revision - 1) is not none {
    standing.batch_at(a, batch, revision - 1) == standing.batch_at(b, batch, revision - 1)
  }

  prove every short: ShortCorrection {
    if names_a_batch(subject)
        and short.revision == revision
        and standing.has_short(a, batch, short)
        and standing.has_short(b, batch, short) {
      is_kept_by(b, a, key)
    }
  }
}

// It doesn't matter who sent a correction, or when it was received.
spec fn Arrival.is_copy_of(self, other: Arrival) -> Bool {
  match (self, other) {
    (:correction(subject, sent, _, _), :correction(other_subject, other_sent, _, _)) =>
      subject == other_subject and identical(sent, other_sent)
    (:short(customer, id, sent, _, _), :short(other_customer, other_id, other_sent, _, _)) =>
      (customer, id) == (other_customer, other_id) and identical(sent, other_sent)
    else => identical(self, other)
  }
}

spec fn are_among(arrivals: [Arrival], others: [Arrival]) -> Bool {
  every arrival in arrivals {
    any other in others { arrival.is_copy_of(other) }
  }
}
