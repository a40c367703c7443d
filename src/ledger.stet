// What has been issued to each customer. These functions work on a plain State.
import error
import ./state { State }
import ./wallet { Batch }

// Working out a balance goes through all of a customer's batches, expired or not.
pub const max_batches = 2_000

// A repeat has the same id and contents as something that's already stored, and changes nothing.
pub table Outcome | status: u16 {
  added           | 201
  repeated        | 200
}

pub fn check_customer(state: State, customer: Str) {
  if not state.customers.has(customer) { fail error.not_found("there's no such customer") }
}

pub fn issue(edit state: State, customer: Str, id: Str, batch: Batch) -> Outcome {
  check_customer(state, customer)
  if state.batches.get((customer, id)) is some(issued) {
    if issued == batch { return :repeated }
    fail error.conflict("a different batch has that id", code: "id_reused")
  }

  if state.batches.count_under(customer) >= max_batches {
    fail error.conflict("the customer has too many batches", code: "too_many_batches")
  }

  state.batches.insert((customer, id), batch)
  :added
}
