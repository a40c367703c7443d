// The routes by which sales staff set customers up.
import codec
import error
import json { Json }
import server/auth
import server/http { Request, Response }
import server/verbs { Verbs }
import ./access { Sales, without_idempotency_key }
import ./name { Name }
import ./state { Customer, database }

pub fn add_routes(edit router: http.Router<Text>) {
  router.write("POST /customers", add)
  router.write("POST /customers/:customer/key", replace_key)
}

data NewCustomer is Json { id: Name }

fn add(sales: Sales, request: Request, new: NewCustomer) -> Response {
  database.write(request, without_idempotency_key(sales.caller), (state, tx) => {
    if state.customers.has(new.id) { return http.json_of(200, new) }
    state.customers.insert(new.id, Customer { added_by: tx.user_id })
    http.json_of(201, new)
  })
}

// Gives the customer a key to see their credits with. Any earlier key stops working.
fn replace_key(sales: Sales, request: Request, customer: Name) -> Response {
  key = auth.new_token()
  database.write(request, sales.caller, (state, tx) => {
    tx.allow_when_full()  // Reads go on when there's no room, so a leaked key has to be revocable.
    exists = state.customers.update(customer, row => { row.key_hash = codec.hex(key.hash) })
    if not exists { fail error.not_found("there's no such customer") }
    tx.log_after_commit("{tx.user_id} gave {customer} a new key")
    http.json(201, json.object().put("customer", customer).finish()).with_token("key", key)
  })
}
