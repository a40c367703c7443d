// The versions of a batch or a report: its original, which is revision 0, and its corrections.
import ./row_keys { Subject, is_batch }
import ./state { State }
import ./wallet { Batch, Credits, Kind }

// What one version says. Where that's optional, a void version has none.
pub type Contents = batch(Batch) | report(used_at: Moment, credits: Credits)

pub fn Contents.suits(self, subject: Subject) -> Bool { (self is :batch(_)) == is_batch(subject) }

// Every copy is stored alike, whichever came first.
pub fn Contents.to_store(self) -> Contents {
  if self is :batch(batch) { :batch(batch.with_sorted_products()) } else { self }
}

pub type Revision = Int where 1 <= it <= 1_000_000_000
pub type Reason = Text where 1 <= it.char_count() <= 200

// A correction that needs no earlier revision, since it gives all of the fields or is a void.
pub data FullCorrection { revision: Revision, reason: Reason, contents: Contents? }

// A batch's correction that leaves some fields as the revision before it has them.
pub data ShortCorrection {
  revision: Revision,
  reason: Reason,
  kind: Kind? = none,
  credits: Credits? = none,
  starts_at: Moment? = none,
  expires_at: Moment? = none,
  products: Set<Text>? = none,
}

// The highest revision so far.
pub fn standing_revision(state: State, subject: Subject) -> Int {
  state.corrected.read(subject, corrected => corrected.standing) else 0
}

// This is none if the standing version is void, or there's no version at all.
pub fn standing_contents(state: State, subject: Subject) -> Contents? {
  (customer, _, id) = subject
  if is_batch(subject) { return :batch(try state.batches.get((customer, id))) }
  ((_, used_at, _, _), credits) = try state.usage.find(it => it.report, subject)
  :report(used_at, credits)
}

// This is none until the original arrives.
pub fn original(state: State, subject: Subject) -> Contents? {
  corrected = state.corrected.get(subject) else return standing_contents(state, subject)
  corrected.original
}
