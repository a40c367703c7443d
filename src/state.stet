// The stored data, and the rules that it follows. Rows are kept in memory, and each change is
// synced to a log on disk before its response is sent.
import server/saved_state { Tx }
import server/store
import ./wallet { Batch }

pub data Customer { added_by: Text }

pub type State {
  pub customers: store.Table<Text, Customer> = store.Table(),
  pub batches: store.Table<(Text, Text), Batch> = store.Table(),  // by customer and id
}

pub State is store.Tables

pub const database = saved_state.Database<State>.new()

pub State is saved_state.Stored {
  // This runs after every change, whichever route made it. If a rule is broken, nothing is saved.
  fn rules(before: State, after: State, edit tx: Tx) {
    // A new table won't compile until it's listed here. Give it a rule, or write `name: _`.
    State { customers, batches } = after

    // Otherwise a new customer could take over the id, and with it the credits.
    none_removed = customers.all_changes(before.customers, (_, _, now) => now is not none)
    kept_customers = tx.keeps_rule("a customer is never removed", none_removed)
    proved require kept_customers

    batches_are_fixed = batches.all_old_rows(before.batches, _ => false)
    kept_batches = tx.keeps_rule("a batch is never changed or removed", batches_are_fixed)
    proved require kept_batches
  }
}
