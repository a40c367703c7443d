// The stored data, and the rules that it follows. Rows are kept in memory, and each change is
// synced to a log on disk before its response is sent.
import error
import server/http { SignedIn }
import server/rules
import server/saved_state { Tx }
import server/store
import ./key_meaning { customer_of, time_of }
import ./key_order
import ./meaning { is_sound }
import ./row_keys {
  BatchKey, CorrectionKey, CustomerId, Subject, UseKey, batch_subject, correction_key, use_subject,
}
import ./standing { highest_stand }
import ./versions { Contents, Reason, Revision, standing_revision }
import ./wallet { Batch, Credits }

// A customer has one key at a time, and only its hash is stored.
pub data Customer { added_by: Text, key_hash: Text? = none }

pub data CustomerIndexes { pub key_hash: store.Index<Text> }

CustomerIndexes is store.Indexes<Text, Customer> {
  fn add_keys(edit self, _id: Text, customer: Customer) {
    if customer.key_hash is some(hash) { @key_hash.add_unique(hash) }
  }
}

pub data UsageIndexes { pub report: store.Index<Subject> }

pub UsageIndexes is store.Indexes<UseKey, Credits> {
  fn add_keys(edit self, key: UseKey, _credits: Credits) { @report.add_unique(use_subject(key)) }
}

// A correction as it's stored. `position` counts those that its customer had before it.
pub data AcceptedCorrection {
  reason: Reason,
  contents: Contents?,
  by: Text,
  received_at: Moment,
  position: Int,
}

pub data CorrectionIndexes { pub arrival: store.Index<(CustomerId, Int)> }

pub CorrectionIndexes is store.Indexes<CorrectionKey, AcceptedCorrection> {
  fn add_keys(edit self, key: CorrectionKey, correction: AcceptedCorrection) {
    (customer, ..) = key
    @arrival.add_unique((customer, correction.position))
  }
}

// A batch or a report that has corrections. A report's may arrive before its original.
pub data Corrected { original: Contents?, standing: Revision }

// What a customer's uses had come to at some point, so that a replay can begin there. `spent` is by
// batch id, and leaves out the batches that hadn't paid for anything.
pub data Checkpoint { spent: Map<Text, Int> = Map(), unpaid: Int = 0 }

pub data ScheduleIndexes { pub due: store.Due }

ScheduleIndexes is store.Indexes<Text, Moment> {
  fn add_keys(edit self, _customer: Text, due: Moment) { @due.add(due) }
}

pub type State {
  pub customers: store.Table<Text, Customer, store.InMemory, CustomerIndexes> = store.Table(),

  // The versions that stand, other than void ones. Payments are worked out from these alone.
  pub batches: store.Table<BatchKey, Batch> = store.Table(),
  pub usage: store.Table<UseKey, Credits, store.InMemory, UsageIndexes> = store.Table(),

  pub corrected: store.Table<Subject, Corrected> = store.Table(),
  pub corrections: store.Table<CorrectionKey, AcceptedCorrection, store.InMemory, CorrectionIndexes> =
    store.Table(),

  // By the last use that each covers. Removing any of these changes no answer.
  pub checkpoints: store.Table<UseKey, Checkpoint> = store.Table(),

  // When to save each customer's next checkpoint, for those who need one.
  pub checkpoints_due: store.Table<Text, Moment, store.InMemory, ScheduleIndexes> = store.Table(),
}

pub State is store.Tables

pub const database = saved_state.Database<State>.new()

// The author of a write whose own id tells a repeat. The library would otherwise store each
// idempotency-key that's sent, and refuse a caller's writes once they had 100,000 in a day.
pub fn without_idempotency_key(caller: SignedIn<Text>) -> rules.Actor<Text> {
  rules.caller(caller).ignore_idempotency_key()
}

pub State is saved_state.Stored {
  // A key that was replaced while its request was running can't save anything.
  fn check_caller(self, user: saved_state.AppUser, _now: Moment) {
    hash = user.key_hash else return
    if @customers.find(it => it.key_hash, hash) is none { fail error.new(401, code: "key_revoked") }
  }

  // This runs after every change, whichever route made it. If a rule is broken, nothing is saved.
  fn rules(before: State, after: State, edit tx: Tx) {
    // A new table won't compile until it's listed here. Give it a rule, or write `name: _`.
    State { customers, batches, usage, corrected, corrections, checkpoints, checkpoints_due: _ } =
      after

    // Otherwise a new customer could take over the id, and with it the credits.
    none_removed = customers.all_changes(before.customers, (_, _, now) => now is not none)
    kept_customers = tx.keeps_rule("a customer is never removed", none_removed)
    proved require kept_customers

    batches_are_accounted_for = batches.all_changes(before.batches, ((customer, id), was, _) => {
      may_change(before, after, batch_subject(customer, id), is_new_row: was is none)
    })

    kept_batches =
      tx.keeps_rule("only a higher revision changes a batch", batches_are_accounted_for)
    proved require kept_batches

    usage_is_accounted_for = usage.all_changes(before.usage, (key, was, _) => {
      may_change(before, after, use_subject(key), is_new_row: was is none)
    })

    kept_usage = tx.keeps_rule("only a higher revision changes a use", usage_is_accounted_for)
    proved require kept_usage

    originals_are_fixed = corrected.all_changes(before.corrected, (subject, _, now) => {
      first = versions.original(before, subject)
      now is some(row) and (first is none or row.original == first)
    })

    kept_originals = tx.keeps_rule("an original is never lost or altered", originals_are_fixed)
    proved require kept_originals

    corrections_are_fixed = corrections.all_old_rows(before.corrections, _ => false)
    kept_corrections =
      tx.keeps_rule("a correction is never changed or removed", corrections_are_fixed)
    proved require kept_corrections

    none_is_higher = corrections.all_changes(
      before.corrections,
      ((customer, product, id, revision), _, _) => {
        revision <= standing_revision(after, (customer, product, id))
      },
    )

    kept_highest = tx.keeps_rule("no correction is above the standing revision", none_is_higher)
    proved require kept_highest

    rises_are_listed = corrected.all_changes(before.corrected, (subject, _, _) => {
      (was, now) = (standing_revision(before, subject), standing_revision(after, subject))
      if now == was { return true }
      listed = corrections.get(correction_key(subject, now)) else return false
      now > was and listed.contents == versions.standing_contents(after, subject)
    })

    kept_listed = tx.keeps_rule("a revision comes to stand just as it's listed", rises_are_listed)
    proved require kept_listed

    none_miss_a_use = usage.all_changes(before.usage, ((customer, used_at, _, _), _, _) => {
      is_past_checkpoints(checkpoints, customer, used_at)
    })

    kept_uses_counted = tx.keeps_rule("no checkpoint misses a late use", none_miss_a_use)
    proved require kept_uses_counted

    none_miss_a_batch = batches.all_changes(before.batches, ((customer, _), was, now) => {
      (was is not some(gone) or is_past_checkpoints(checkpoints, customer, gone.starts_at))
        and (now is not some(new) or is_past_checkpoints(checkpoints, customer, new.starts_at))
    })

    kept_batches_counted =
      tx.keeps_rule("no checkpoint misses a backdated batch", none_miss_a_batch)
    proved require kept_batches_counted

    // Each checkpoint holds what a replay from the customer's first use would give, and every row
    // is a standing version. That's far too slow to test at each change, so it's only proved.
    if not tx.skips_proof {
      proved require if is_sound(before) { is_sound(after) }
      proved require if highest_stand(before) { highest_stand(after) }
    }
  }
}

// A row of `batches` or `usage` is added by an original that has no correction. Any other change
// takes a higher revision.
fn may_change(before: State, after: State, subject: Subject, is_new_row: Bool) -> Bool {
  standing = standing_revision(after, subject)
  if standing == 0 { is_new_row } else { standing > standing_revision(before, subject) }
}

fn is_past_checkpoints(checkpoints: meaning.Checkpoints, customer: Str, moment: Moment) -> Bool {
  claim result == every last: UseKey {
    if checkpoints.row(last) is not none { customer_of(last) != customer or time_of(last) < moment }
  }

  proof key_order.range_ends_at_moment(customer, moment)
  checkpoints.all().under(customer).from((customer, moment)).limit(1).keys().pop() is none
}
