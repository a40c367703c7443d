// What the stored rows say of each batch's and report's versions, and which of those has to stand.
// None of this runs. The claims in ledger.stet say that the ledger agrees.
import ./key_meaning {
  key_of_batch, key_of_correction, names_a_batch, owner_of, revision_in, subject_of_batch,
  subject_of_correction, subject_of_use, time_of,
}
import ./row_keys { BatchKey, CorrectionKey, Subject, UseKey }
import ./state { State, StoredCorrection }
import ./versions { Contents, ShortCorrection }
import ./wallet { Batch, Credits }

pub spec fn batch_in(contents: Contents?) -> Batch? {
  if contents is some(:batch(batch)) { batch } else { none }
}

pub spec fn credits_at(contents: Contents?, at: Moment) -> Credits? {
  if contents is some(:report(used_at, credits)) and used_at == at { credits } else { none }
}

// The row that `batches` would have if nothing had been corrected.
pub spec fn original_batch(state: State, key: BatchKey) -> Batch? {
  corrected = state.corrected.row(subject_of_batch(key)) else return state.batches.row(key)
  batch_in(corrected.original)
}

// The same for `usage`.
pub spec fn original_use(state: State, key: UseKey) -> Credits? {
  corrected = state.corrected.row(subject_of_use(key)) else return state.usage.row(key)
  credits_at(corrected.original, time_of(key))
}

// A batch as one revision has it. This is none for a void, and for one that hasn't arrived.
pub spec fn batch_at(state: State, key: BatchKey, revision: Int) -> Batch? {
  if revision == 0 { return original_batch(state, key) }
  kept = state.corrections.row(key_of_correction(subject_of_batch(key), revision)) else return none
  batch_in(kept.contents)
}

// Whether `now` has the fields that a short correction gives, and the others of `was`.
pub spec fn comes_to(short: ShortCorrection, was: Batch, now: Batch) -> Bool {
  now.kind == (short.kind else was.kind)
    and now.credits == (short.credits else was.credits)
    and now.starts_at == (short.starts_at else was.starts_at)
    and now.expires_at == (short.expires_at else was.expires_at)
    and now.products == (short.products else was.products)
}

// Whether a short correction's revision is stored as what it makes of the one before.
pub spec fn has_short(state: State, key: BatchKey, short: ShortCorrection) -> Bool {
  batch_at(state, key, short.revision - 1) is some(was)
    and batch_at(state, key, short.revision) is some(now)
    and comes_to(short, was, now)
}

pub spec fn revision_of(state: State, subject: Subject) -> Int {
  if state.corrected.row(subject) is some(corrected) { corrected.standing } else { 0 }
}

spec fn highest_correction(state: State, subject: Subject) -> StoredCorrection? {
  state.corrections.row(key_of_correction(subject, revision_of(state, subject)))
}

// The row that `batches` would have if the standing versions had been sent in the first place.
pub spec fn standing_batch(state: State, key: BatchKey) -> Batch? {
  highest = highest_correction(state, subject_of_batch(key)) else return original_batch(state, key)
  batch_in(highest.contents)
}

// The same for `usage`.
pub spec fn standing_use(state: State, key: UseKey) -> Credits? {
  if names_a_batch(subject_of_use(key)) { return none }
  highest = highest_correction(state, subject_of_use(key)) else return original_use(state, key)
  credits_at(highest.contents, time_of(key))
}

// Whether `revision_of` is each subject's highest revision, and the rows that payments are worked
// out from are just the versions that stand.
pub spec fn highest_stand(state: State) -> Bool {
  every key: CorrectionKey {
    if state.corrections.row(key) is not none {
      0 < revision_in(key) <= revision_of(state, subject_of_correction(key))
    }
  }
    and every subject: Subject {
      if state.corrected.row(subject) is some(corrected) {
        highest_correction(state, subject) is not none
          and (batch_in(corrected.original) is not none) == names_a_batch(subject)
      }
    }
    and every key: BatchKey {
      identical(state.batches.row(key), standing_batch(state, key))
    }
    and every key: UseKey { state.usage.row(key) == standing_use(state, key) }
}

// `State.rules` has the other half: that every change keeps it so.
pub proof fn highest_stand_at_first() { claim highest_stand(State {}) }

// It's also so of any data from before there were corrections.
pub proof fn originals_stand(state: State) {
  require every subject: Subject { state.corrected.row(subject) is none }
  require every key: CorrectionKey { state.corrections.row(key) is none }
  require every key: UseKey {
    if names_a_batch(subject_of_use(key)) { state.usage.row(key) is none }
  }

  claim highest_stand(state)
}

pub spec fn has_same_originals(a: State, b: State) -> Bool {
  every key: BatchKey { identical(original_batch(a, key), original_batch(b, key)) }
    and every key: UseKey { original_use(a, key) == original_use(b, key) }
}

// Whether `state` has every original and correction that `other` has.
pub spec fn has_versions_of(state: State, other: State) -> Bool {
  every key: BatchKey {
    original_batch(other, key) is none
      or identical(original_batch(state, key), original_batch(other, key))
  }
    and every key: UseKey {
      original_use(other, key) is none or original_use(state, key) == original_use(other, key)
    }
    and every key: CorrectionKey {
      if other.corrections.row(key) is some(theirs) {
        state.corrections.row(key) is some(ours) and identical(ours.contents, theirs.contents)
      }
    }
}

pub proof fn same_versions_same_rows(a: State, b: State) {
  require highest_stand(a), highest_stand(b), has_versions_of(a, b), has_versions_of(b, a)
  claim every subject: Subject { revision_of(a, subject) == revision_of(b, subject) }
  claim every key: BatchKey { identical(a.batches.row(key), b.batches.row(key)) }
  claim every key: UseKey { a.usage.row(key) == b.usage.row(key) }
}

spec fn is_batch_of(subject: Subject, customer: Text) -> Bool {
  owner_of(subject) == customer and names_a_batch(subject)
}

pub spec fn corrected_batches(state: State, customer: Text) -> [Subject] {
  state.corrected.entries()
    .map(((subject, _)) => subject)
    .filter(subject => is_batch_of(subject, customer))
}

// How many of a customer's batches are void.
pub spec fn void_count(state: State, customer: Text) -> Int {
  corrected_batches(state, customer)
    .count(subject => state.batches.row(key_of_batch(subject)) is none)
}

pub proof fn walk_finds_corrected(state: State, customer: Text, found: [Subject]) {
  require found.strictly_sorted((a, b) => a < b)
  require every subject in found {
    is_batch_of(subject, customer) and state.corrected.row(subject) is not none
  }

  require every subject: Subject {
    if is_batch_of(subject, customer) and state.corrected.row(subject) is not none {
      found.has(subject)
    }
  }

  claim identical(found, corrected_batches(state, customer))

  prove state.corrected.entries().map(((subject, _)) => subject).strictly_sorted((a, b) => a < b)

  same_members_sorted(found, corrected_batches(state, customer), (a, b) => a < b)
}
