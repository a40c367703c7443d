# Expiring usage credits

An HTTP service that spends each customer's promotional and purchased credits, soonest expiry first, and reworks that order when a usage report arrives late. Sales staff issue batches, product servers report usage, and customers see what paid for each use and what will lapse next.

It stores the batches and the reports, and works out the payments by replaying the uses in the order of their times. A checkpoint every 1,000 uses keeps that short. NOTES.md has the choices made where the spec is silent.

## Running it

    stet build
    export SALES_TOKENS=sam:[REDACTED]
    export PRODUCT_TOKENS=render:[REDACTED]
    tmp/main

Each variable is a comma-separated list of `name:token`, with random tokens of your own. A product's token reports usage for the product that it's named after. The server listens on `HOST` and `PORT` (127.0.0.1:8080), and keeps its data in the folder `DATA` (data).

In another shell:

    sales='Authorization: Bearer [REDACTED]'
    render='Authorization: Bearer [REDACTED]'
    url=127.0.0.1:8080/customers

    curl $url -H "$sales" --json '{"id": "acme"}'
    curl $url/acme/batches -H "$sales" --json '{"id": "welcome", "kind": "promotional", "credits": 100,
      "starts_at": "2026-12-01T00:00:00Z", "expires_at": "2030-01-01T00:00:00Z", "products": ["render"]}'
    curl $url/acme/usage -H "$render" --json '{"id": "job-2", "used_at": "2026-12-20T00:00:00Z", "credits": 80}'
    curl $url/acme/usage -H "$render" --json '{"id": "job-1", "used_at": "2026-12-10T00:00:00Z", "credits": 30}'

    key=$(curl -s -X POST $url/acme/key -H "$sales" | sed 's/.*"key":"\([^"]*\)".*/\1/')
    curl $url/acme/usage -H "Authorization: Bearer $key"
    curl $url/acme/balance -H "Authorization: Bearer $key"

job-1 arrived late but happened first, so it's paid in full. job-2 gets the other 70 credits, and 10 are `unpaid`.

## Routes

| Route | Caller | What it does |
|-|-|-|
| `POST /customers` | Sales | Adds the customer `id` |
| `POST /customers/:customer/key` | Sales | Returns a new `key` for the customer, and revokes the last one |
| `POST /customers/:customer/batches` | Sales | Issues a batch: `id`, `kind` (`promotional` or `purchased`), `credits`, `starts_at`, `expires_at` and `products` |
| `POST /customers/:customer/usage` | A product | Reports a use: `id`, `used_at` and `credits` |
| `GET /customers/:customer/balance` | That customer, or sales | Shows the `issued`, `spent`, `lapsed` and `remaining` credits of each batch and in all, and also `available`, `unpaid` and `next_lapse`. `?at=TIME` asks about another moment than now |
| `GET /customers/:customer/usage` | That customer, or sales | Lists uses, newest first, each with `paid_by` and `unpaid`. It takes `limit` (50, up to 500), `until=TIME`, and `from`, which is the previous page's `next` |
| `GET /healthz` | Anyone | Says whether the server is ready |

A new customer, batch or report gets 201. An exact repeat gets 200 and changes nothing, so it's always safe to retry. The same id with other contents gets 409 `id_reused`. An error's body has `error`, `message` and sometimes `field`.

Times are RFC 3339. An id or a product's name is 1 to 64 letters, digits or `-_.:`, and begins with a letter or a digit. A batch or a use has 1 to 1,000,000,000 whole credits, a batch lists up to 50 products, and a customer can have 2,000 batches in all.

All the data is kept in memory as well as on disk. One customer with 2,000 batches and a million uses took about 500 MB. Their balance took 70 ms, or 2 s just after a report that came before all the others.

## What's proved
These take the library's store at its word.
- Every batch's spent, lapsed and remaining credits add up to what was issued, and none is negative. Credits neither lapse early nor outlast their batch.
- When a use is paid for, only batches that were valid for that product at that moment pay. None is passed over for one that expires later, or to leave the use unpaid. The shares and the unpaid part add up to the use, and each batch loses just its share.
- The next lapse is at the soonest expiry among the batches that have credits remaining.
- The ledger stores an accepted batch or report as it's given, and no route changes or removes one. It never stores a report's id twice for one customer and product, and refuses a known customer's report only if its id is taken.
- No route keeps a checkpoint that's later than a newly reported use or a new batch's start.
- The checks on callers admit only sales staff, only a product, or only sales staff and the customer in the path.

## What's only tested
- That the same reports give the same balances in any order. The replay that feeds the stored batches and uses to the proved payment, and what its checkpoints hold, are compared with a slow model, and with the same events shuffled and repeated.
- The order among batches that expire together, the `available` total, and the amount and batches of the next lapse.
- That nothing acknowledged is lost or counted twice, despite crashes, disk faults and requests that race.
- Signing in, that each route has the right check on its caller, reading requests, and paging.
- The largest customer that the limits allow, on the built server (test/largest.stet).
