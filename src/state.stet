// The stored data, and the rules that it follows. Rows are kept in memory, and each change is
// synced to a log on disk before its response is sent.
import error
import server/saved_state { Tx }
import server/store
import ./meaning { is_sound }
import ./row_keys { BatchKey, CorrectionKey, CustomerId, Subject, UseKey, use_subject }
import ./standing { highest_stand }
import ./store_rules {
  batches_change_by_revision, checkpoints_miss_no_batch, checkpoints_miss_no_use, corrections_stay,
  customers_stay, no_correction_is_higher, originals_stay, revisions_stand_as_listed,
  uses_change_by_revision,
}
import ./versions { Contents, Reason, Revision }
import ./wallet { Batch, Credits }

// A customer has one key at a time, and only its hash is stored.
pub data Customer { added_by: Text, key_hash: Text? = none }

pub data CustomerIndexes { pub key_hash: store.Index<Text> }

CustomerIndexes is store.Indexes<Text, Customer> {
  fn add_keys(edit self, _id: Text, customer: Customer) {
    if customer.key_hash is some(hash) { @key_hash.add_unique(hash) }
  }
}

pub data UsageIndexes { pub report: store.Index<Subject> }

pub UsageIndexes is store.Indexes<UseKey, Credits> {
  fn add_keys(edit self, key: UseKey, _credits: Credits) { @report.add_unique(use_subject(key)) }
}

// A correction as it's stored, which is always in full. `position` counts those that its customer
// had before it.
pub data StoredCorrection {
  reason: Reason,
  contents: Contents?,
  by: Text,
  received_at: Moment,
  position: Int,
}

pub data CorrectionIndexes { pub arrival: store.Index<(CustomerId, Int)> }

pub CorrectionIndexes is store.Indexes<CorrectionKey, StoredCorrection> {
  fn add_keys(edit self, key: CorrectionKey, correction: StoredCorrection) {
    (customer, ..) = key
    @arrival.add_unique((customer, correction.position))
  }
}

// A batch or a report that has corrections. A report's may arrive before its original.
pub data CorrectedSubject { original: Contents?, standing: Revision }

// What a customer's uses had come to at some point, so that a replay can begin there. `spent` is by
// batch id, and leaves out the batches that hadn't paid for anything.
pub data Checkpoint { spent: Map<Text, Int> = Map(), unpaid: Int = 0 }

pub data ScheduleIndexes { pub due: store.Due }

ScheduleIndexes is store.Indexes<Text, Moment> {
  fn add_keys(edit self, _customer: Text, due: Moment) { @due.add(due) }
}

pub type State {
  pub customers: store.Table<Text, Customer, store.InMemory, CustomerIndexes> = store.Table(),

  // The versions that stand, other than void ones. Payments are worked out from these alone.
  pub batches: store.Table<BatchKey, Batch> = store.Table(),
  pub usage: store.Table<UseKey, Credits, store.InMemory, UsageIndexes> = store.Table(),

  pub corrected: store.Table<Subject, CorrectedSubject> = store.Table(),
  pub corrections: store.Table<CorrectionKey, StoredCorrection, store.InMemory, CorrectionIndexes> =
    store.Table(),

  // By the last use that each covers. Removing any of these changes no answer.
  pub checkpoints: store.Table<UseKey, Checkpoint> = store.Table(),

  // When to save each customer's next checkpoint, for those who need one.
  pub checkpoints_due: store.Table<Text, Moment, store.InMemory, ScheduleIndexes> = store.Table(),
}

pub State is store.Tables

pub const database = saved_state.Database<State>.new()

pub State is saved_state.Stored {
  // A key that was replaced while its request was running can't save anything.
  fn check_caller(self, user: saved_state.AppUser, _now: Moment) {
    hash = user.key_hash else return
    if @customers.find(it => it.key_hash, hash) is none { fail error.new(401, code: "key_revoked") }
  }

  // This runs after every change, whichever route made it. If a rule is broken, nothing is saved.
  fn rules(before: State, after: State, edit tx: Tx) {
    // A new table won't compile until it's listed here. Give it a rule, if it needs one.
    State {
      customers: _,
      batches: _,
      usage: _,
      corrected: _,
      corrections: _,
      checkpoints: _,
      checkpoints_due: _,
    } = after

    var kept = tx.keeps_rule("a customer is never removed", customers_stay(before, after))
    proved require kept

    // Originals and corrections are kept as they were sent.
    kept = tx.keeps_rule(
      "only a higher revision changes a batch",
      batches_change_by_revision(before, after),
    )
    proved require kept

    kept =
      tx.keeps_rule("only a higher revision changes a use", uses_change_by_revision(before, after))
    proved require kept

    kept = tx.keeps_rule("an original is never lost or altered", originals_stay(before, after))
    proved require kept

    kept =
      tx.keeps_rule("a correction is never changed or removed", corrections_stay(before, after))
    proved require kept

    // The highest revision stands.
    kept = tx.keeps_rule(
      "no correction is above the standing revision",
      no_correction_is_higher(before, after),
    )
    proved require kept

    kept = tx.keeps_rule(
      "a revision comes to stand just as it's listed",
      revisions_stand_as_listed(before, after),
    )
    proved require kept

    // No checkpoint is out of date.
    kept = tx.keeps_rule("no checkpoint misses a late use", checkpoints_miss_no_use(before, after))
    proved require kept

    kept = tx.keeps_rule(
      "no checkpoint misses a backdated batch",
      checkpoints_miss_no_batch(before, after),
    )
    proved require kept

    // Each checkpoint holds what a replay from the customer's first use would give, and every row
    // is a standing version. That's far too slow to test at each change, so it's only proved.
    if not tx.skips_proof {
      proved require if is_sound(before) { is_sound(after) }
      proved require if highest_stand(before) { highest_stand(after) }
    }
  }
}
