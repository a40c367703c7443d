// What each customer has been issued, and has used. These functions work on a plain State.
import error
import ./checkpoints
import ./meaning { is_sound }
import ./state { State }
import ./wallet { Batch, Use }

// Working out a balance goes through all of a customer's batches, expired or not.
pub const max_batches = 2_000

// A repeat has the same id and contents as something that's already stored, and changes nothing.
pub table Outcome | status: u16 {
  added           | 201
  repeated        | 200
}

pub fn check_customer(state: State, customer: Str) {
  if not state.customers.has(customer) { fail error.not_found("there's no such customer") }
}

pub fn issue(edit state: State, customer: Str, id: Str, batch: Batch) -> Outcome {
  // An accepted batch is stored as it was issued, and no other batch is touched.
  claim if succeeds { state.batches.row((customer, id)) == some(batch) }
  claim state.batches.differs_only_at((old state).batches, (customer, id))
  claim if succeeds {
    (result is :added) == ((old state).batches.row((customer, id)) is none)
  }

  claim if is_sound(old state) { is_sound(state) }

  // Nothing waits in the store for whoever is later given a mistyped id.
  claim if (old state).customers.row(customer) is none { fails and identical(state, old state) }

  // A known customer's batch is refused only if it contradicts a stored one, or they have too many.
  claim if (old state).customers.row(customer) is not none {
    fails == match (old state).batches.row((customer, id)) {
      some(first) => first != batch
      none => (old state).batches.count_in(:under(customer)) >= 2_000
    }
  }

  check_customer(state, customer)
  if state.batches.get((customer, id)) is some(issued) {
    if issued == batch { return :repeated }
    fail error.conflict("a different batch has that id", code: "id_reused")
  }

  if state.batches.count_under(customer) >= max_batches {
    fail error.conflict("the customer has too many batches", code: "too_many_batches")
  }

  sorted = batch.with_sorted_products()
  spec stored = sorted
  state.batches.insert((customer, id), sorted)
  checkpoints.discard_from(edit state, customer, batch.starts_at)
  proof if is_sound(old state) {
    meaning.sound_after_batch(old state, state, customer, id, stored)
  }

  :added
}

// Stores a reported use in its place in time, however late the report is.
pub fn record(edit state: State, customer: Str, id: Str, use: Use) -> Outcome {
  spec key = (customer, use.used_at, use.product, id)

  // An accepted use is stored as it was reported, and no other use is touched.
  claim if succeeds { state.usage.row(key) == some(use.credits) }
  claim state.usage.differs_only_at((old state).usage, key)
  claim if succeeds { (result is :added) == ((old state).usage.row(key) is none) }
  claim if is_sound(old state) { is_sound(state) }

  // Nothing waits in the store for whoever is later given a mistyped id.
  claim if (old state).customers.row(customer) is none { fails and identical(state, old state) }

  // A known customer's report is refused only if it contradicts a stored one, and so never for
  // being late or a repeat, or for lack of credits.
  claim if (old state).customers.row(customer) is not none and fails {
    any at: Moment {
      (old state).usage.row((customer, at, use.product, id)) is some(credits)
        and (at, credits) != (use.used_at, use.credits)
    }
  }

  // A report's id is never charged for again, even with another time or amount.
  claim every at: Moment {
    if (old state).usage.row((customer, at, use.product, id)) is not none {
      identical(state, old state)
    }
  }

  check_customer(state, customer)
  if state.usage.find(it => it.report, (customer, use.product, id)) is some((first, credits)) {
    if first.1 == use.used_at and credits == use.credits { return :repeated }
    fail error.conflict("a different report has that id", code: "id_reused")
  }

  state.usage.insert((customer, use.used_at, use.product, id), use.credits)
  checkpoints.discard_from(edit state, customer, use.used_at)
  proof if is_sound(old state) { meaning.sound_after_use(old state, state, key) }
  :added
}
