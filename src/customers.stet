// The routes by which sales staff set customers up.
import json { Json }
import server/http { Request, Response }
import server/verbs { Verbs }
import ./access { Sales }
import ./name { Name }
import ./state { database, Customer }

pub fn add_routes(edit router: http.Router<Text>) { router.write("POST /customers", add) }

data NewCustomer is Json { id: Name }

fn add(sales: Sales, request: Request, new: NewCustomer) -> Response {
  database.write(request, sales.caller, (state, tx) => {
    if state.customers.has(new.id) { return http.json_of(200, new) }
    state.customers.insert(new.id, Customer { added_by: tx.user_id })
    http.json_of(201, new)
  })
}
