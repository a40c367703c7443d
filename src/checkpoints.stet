// Saves a customer's wallet every so many uses, so that a replay needn't begin at their first.
import ./replay
import ./state { State, UseKey }

fn latest(state: State, customer: Str) -> UseKey? {
  state.checkpoints.all().under(customer).reversed().limit(1).keys().pop()
}

// Saves a checkpoint `interval` uses after the customer's latest one. Returns false if they don't
// have that many yet.
pub fn save_next(edit state: State, customer: Str, interval: Int) -> Bool {
  require interval > 0

  var uncovered = state.usage.all().under(customer)
  if latest(state, customer) is some(covered) { uncovered = uncovered.after(covered) }

  last = uncovered.limit(interval).keys().get(interval - 1) else return false
  state.checkpoints.insert(last, replay.checkpoint_through(state, last))
  true
}

// Discards the checkpoints that are out of date, now that something has been added at that moment.
pub fn discard_from(edit state: State, customer: Str, moment: Moment) {
  while state.checkpoints.all().under(customer).from((customer, moment)).count() > 0 {
    state.checkpoints.remove(latest(state, customer) else panic("a checkpoint was just counted"))
  }
}
