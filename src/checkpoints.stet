// Saves a customer's wallet every so many uses, so that a replay needn't begin at their first.
// That's done in the background, one at a time, so a very late report is as quick as any other.
import server/http
import server/jobs
import server/saved_state { Tx }
import server/store
import ./key_order
import ./meaning { has_discarded, is_sound }
import ./replay
import ./row_keys { UseKey }
import ./state { State, database }
import ./wallet { Credits }

const uses_between_checkpoints = 1_000

// Other writers wait while a checkpoint is saved, so this leaves them time between two.
const pause = 20ms

pub fn add_job(edit router: http.Router<Text>) {
  router.background(() => {
    jobs.when_due(database, state => state.checkpoints_due.times(it => it.due), save_due)
  })
}

fn save_due(edit state: State, edit tx: Tx, customer: Str) {
  state.checkpoints_due.remove(customer)
  save_next(edit state, customer, uses_between_checkpoints)
  schedule(edit state, customer, tx.now)
}

// Has the job save a checkpoint soon, if the customer has enough uses since their latest.
pub fn schedule(edit state: State, customer: Str, now: Moment) {
  if state.checkpoints_due.has(customer) { return }
  if uncovered(state, customer).count() >= uses_between_checkpoints {
    state.checkpoints_due.insert(customer, now + pause)
  }
}

fn latest(state: State, customer: Str) -> UseKey? {
  state.checkpoints.all().under(customer).reversed().limit(1).keys().pop()
}

// The customer's uses after their latest checkpoint.
fn uncovered(state: State, customer: Str) -> store.Iter<UseKey, Credits> {
  all = state.usage.all().under(customer)
  if latest(state, customer) is some(covered) { all.after(covered) } else { all }
}

// Saves a checkpoint `interval` uses after the customer's latest one, if they have that many.
pub fn save_next(edit state: State, customer: Str, interval: Int) {
  require interval > 0
  claim if is_sound(old state) { is_sound(state) }

  last = uncovered(state, customer).limit(interval).keys().get(interval - 1) else return
  state.checkpoints.insert(last, replay.checkpoint_through(state, last))

  // The other checkpoints are as they were, and this one is a replay's own answer.
  proof if is_sound(old state) { meaning.sound_after_checkpoint(old state, state, last) }
}

// Discards the checkpoints that are out of date, now that something has changed at that moment.
pub fn discard_from(edit state: State, customer: Str, moment: Moment) {
  claim identical(state, State { ..old state, checkpoints: state.checkpoints })
  claim has_discarded(state.checkpoints, old state.checkpoints, customer, moment)

  proof key_order.range_ends_at_moment(customer, moment)
  while state.checkpoints.all().under(customer).from((customer, moment)).count() > 0 {
    state.checkpoints.remove(latest(state, customer) else panic("a checkpoint was just counted"))
  }
}
