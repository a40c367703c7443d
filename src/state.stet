// The stored data, and the rules that it follows. Rows are kept in memory, and each change is
// synced to a log on disk before its response is sent.
import error
import server/http { SignedIn }
import server/rules
import server/saved_state { Tx }
import server/store
import ./meaning { is_sound }
import ./wallet { Batch, Credits }

// A customer has one key at a time, and only its hash is stored.
pub data Customer { added_by: Text, key_hash: Text? = none }

pub data CustomerIndexes { pub key_hash: store.Index<Text> }

CustomerIndexes is store.Indexes<Text, Customer> {
  fn add_keys(edit self, _id: Text, customer: Customer) {
    if customer.key_hash is some(hash) { @key_hash.add_unique(hash) }
  }
}

// A use's customer, time, product and report id. A customer's uses are paid for in the order of
// these keys, which say nothing of when a report arrived.
pub type UseKey = (Text, Moment, Text, Text)

pub data UsageIndexes { pub report: store.Index<(Text, Text, Text)> }

// Each product numbers its own reports, so a report is known by its customer, product and id.
pub UsageIndexes is store.Indexes<UseKey, Credits> {
  fn add_keys(edit self, key: UseKey, _credits: Credits) {
    (customer, _, product, id) = key
    @report.add_unique((customer, product, id))
  }
}

// What a customer's uses had come to at some point, so that a replay can begin there. `spent` is by
// batch id, and leaves out the batches that hadn't paid for anything.
pub data Checkpoint { spent: Map<Text, Int> = Map(), unpaid: Int = 0 }

pub data ScheduleIndexes { pub due: store.Due }

ScheduleIndexes is store.Indexes<Text, Moment> {
  fn add_keys(edit self, _customer: Text, due: Moment) { @due.add(due) }
}

pub type State {
  pub customers: store.Table<Text, Customer, store.InMemory, CustomerIndexes> = store.Table(),
  pub batches: store.Table<(Text, Text), Batch> = store.Table(),  // by customer and id
  pub usage: store.Table<UseKey, Credits, store.InMemory, UsageIndexes> = store.Table(),

  // By the last use that each covers. Removing any of these changes no answer.
  pub checkpoints: store.Table<UseKey, Checkpoint> = store.Table(),

  // When to save each customer's next checkpoint, for those who need one.
  pub checkpoints_due: store.Table<Text, Moment, store.InMemory, ScheduleIndexes> = store.Table(),
}

pub State is store.Tables

pub const database = saved_state.Database<State>.new()

// The author of a write whose own id tells a repeat. The library would otherwise store each
// idempotency-key that's sent, and refuse a caller's writes once they had 100,000 in a day.
pub fn without_idempotency_key(caller: SignedIn<Text>) -> rules.Actor<Text> {
  rules.caller(caller).ignore_idempotency_key()
}

pub State is saved_state.Stored {
  // A key that was replaced while its request was running can't save anything.
  fn check_caller(self, user: saved_state.AppUser, _now: Moment) {
    hash = user.key_hash else return
    if @customers.find(it => it.key_hash, hash) is none { fail error.new(401, code: "key_revoked") }
  }

  // This runs after every change, whichever route made it. If a rule is broken, nothing is saved.
  fn rules(before: State, after: State, edit tx: Tx) {
    // A new table won't compile until it's listed here. Give it a rule, or write `name: _`.
    State { customers, batches, usage, checkpoints, checkpoints_due: _ } = after

    // Otherwise a new customer could take over the id, and with it the credits.
    none_removed = customers.all_changes(before.customers, (_, _, now) => now is not none)
    kept_customers = tx.keeps_rule("a customer is never removed", none_removed)
    proved require kept_customers

    batches_are_fixed = batches.all_old_rows(before.batches, _ => false)
    kept_batches = tx.keeps_rule("a batch is never changed or removed", batches_are_fixed)
    proved require kept_batches

    usage_is_fixed = usage.all_old_rows(before.usage, _ => false)
    kept_usage = tx.keeps_rule("a use is never changed or removed", usage_is_fixed)
    proved require kept_usage

    none_miss_a_use = usage.all_changes(before.usage, ((customer, used_at, _, _), _, _) => {
      checkpoints.all().under(customer).from((customer, used_at)).count() == 0
    })

    kept_uses_counted = tx.keeps_rule("no checkpoint misses a late use", none_miss_a_use)
    proved require kept_uses_counted

    none_miss_a_batch = batches.all_changes(before.batches, ((customer, _), _, added) => {
      batch = added else return true
      checkpoints.all().under(customer).from((customer, batch.starts_at)).count() == 0
    })

    kept_batches_counted =
      tx.keeps_rule("no checkpoint misses a backdated batch", none_miss_a_batch)
    proved require kept_batches_counted

    // Each checkpoint holds what a replay from the customer's first use would give. That's far too
    // slow to test at each change, so it's only proved.
    if not tx.skips_proof {
      proved require if is_sound(before) { is_sound(after) }
    }
  }
}
