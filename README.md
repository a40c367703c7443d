# Expiring usage credits

An HTTP service that spends each customer's promotional and purchased credits, soonest expiry first, and reworks that order when a usage report arrives late. Sales staff issue batches, product servers report usage, and customers see what paid for each use and what will lapse next.

It stores the batches and the reports, and works out the payments by replaying the uses in the order of their times. A checkpoint every 1,000 uses keeps that short. NOTES.md has the choices made where the spec is silent.

## Running it

    stet build
    export SALES_TOKENS=sam:[REDACTED]
    export PRODUCT_TOKENS=render:[REDACTED]
    tmp/main

Each variable is a comma-separated list of `name:token`, with random tokens of your own. A product's token reports usage for the product that it's named after. A name ends at the first `:`, so if one has a colon, write that variable as JSON, as in `{"TOKEN":"api:v2"}`. The server listens on `HOST` and `PORT` (127.0.0.1:8080), and keeps its data in the folder `DATA` (data). After the first start, set `DATA_THERE=1`, or it will start empty if that folder goes missing.

In another shell:

    sales='Authorization: Bearer [REDACTED]'
    render='Authorization: Bearer [REDACTED]'
    url=127.0.0.1:8080/customers

    curl $url -H "$sales" --json '{"id": "acme"}'
    curl $url/acme/batches -H "$sales" --json '{"id": "welcome", "kind": "promotional", "credits": 100,
      "starts_at": "2026-12-01T00:00:00Z", "expires_at": "2030-01-01T00:00:00Z", "products": ["render"]}'
    curl $url/acme/usage -H "$render" --json '{"id": "job-2", "used_at": "2026-12-20T00:00:00Z", "credits": 80}'
    curl $url/acme/usage -H "$render" --json '{"id": "job-1", "used_at": "2026-12-10T00:00:00Z", "credits": 30}'

    key=$(curl -s -X POST $url/acme/key -H "$sales" | sed 's/.*"key":"\([^"]*\)".*/\1/')
    curl $url/acme/usage -H "Authorization: Bearer $key"
    curl $url/acme/balance -H "Authorization: Bearer $key"

job-1 arrived late but happened first, so it's paid in full. job-2 gets the other 70 credits, and 10 are `unpaid`.

## Routes

| Route | Caller | What it does |
|-|-|-|
| `POST /customers` | Sales | Adds the customer `id` |
| `POST /customers/:customer/key` | Sales | Returns a new `key` for the customer, and revokes the last one |
| `POST /customers/:customer/batches` | Sales | Issues a batch: `id`, `kind` (`promotional` or `purchased`), `credits`, `starts_at`, `expires_at` and `products` |
| `POST /customers/:customer/usage` | A product | Reports a use: `id`, `used_at` and `credits` |
| `GET /customers/:customer/balance` | That customer, or sales | Shows the `issued`, `spent`, `lapsed` and `remaining` credits of each batch and in all, and also `available`, `unpaid` and `next_lapse`. `?at=TIME` asks about another moment than now |
| `GET /customers/:customer/usage` | That customer, or sales | Lists uses, newest first, each with `paid_by` and `unpaid`. It takes `limit` (50, up to 500), `until=TIME`, and `from`, which is the previous page's `next` |
| `GET /healthz` | Anyone | Says whether the server is ready |

A new customer, batch or report gets 201. A repeat gets 200 and changes nothing, so it's always safe to retry. The same id with other contents gets 409 `id_reused`. An error's body has `error`, `message` and sometimes `field`.

Times are RFC 3339. An id or a product's name is 1 to 64 letters, digits or `-_.:`, and begins with a letter or a digit. A batch or a use has 1 to 1,000,000,000 whole credits, a batch lists up to 50 products, and a customer can have 2,000 batches in all.

All the data is kept in memory as well as on disk. One customer with 2,000 batches and a million uses took about 500 MB. Their balance took 70 ms, or 2 s just after a report that came before all the others.

## What's proved
**Paying**
- Only batches that were valid for that product at that moment pay for a use. None is passed over for one that expires later, or to leave the use unpaid.
- Each batch pays as much as it can of what the batches before it can't, and loses just that. Of those that expire together, a promotional one goes first, then the earlier start, then the lower id. The shares and the unpaid part add up to the use.

**A balance**
- It shows just that customer's stored batches, each as it was issued, after paying once for each of their stored uses up to that moment, in time order. So `spent` and `unpaid` add up to that usage.
- Every batch's spent, lapsed and remaining credits add up to what was issued, and none is negative. Credits neither lapse early nor outlast their batch. The totals are those of the batches, and `available` is what's unspent in the ones that are valid at that moment.
- The next lapse is at the soonest expiry among the batches that have credits remaining, and has just the credits and batches that would lapse then.
- It's the same whatever is stored for other customers, and whichever checkpoints there are. So is the refusal for an unknown customer.
- Two ledgers that accept the same batches and reports give the same balances, in whatever order those arrive and however often each is repeated.

**A page of usage**
- Whatever `from` is, it has only that customer's stored uses, and none after `until`. They're newest first, with none repeated and none left out between two that are shown.
- `paid_by` names just the batches that paid, with their shares, as worked out from that customer's own batches and earlier uses.

**Storing**
- The ledger stores an accepted batch or report as it's given, and no route changes or removes one. It never stores a report's id twice for one customer and product.
- It refuses a known customer's report only if that contradicts a stored one, and their batch only for that or for being the 2,001st. It stores nothing for an unknown customer, and says that a batch or a report was added just when it's new.
- After every route and job, each checkpoint holds what a replay from the customer's first use would give. None is kept that's later than a newly reported use or a new batch's start.

**Callers**
- The checks on callers admit only sales staff, only a product, or only sales staff and the customer in the path. The balance or page that a route returns is the one that was worked out for the customer that the caller was admitted to.

### Where the proofs stop
- They take the library's store at its word, and leave out the hash tables of maps and sets, which no code can see.
- That checkpoints are right is proved from an empty store onward. Nothing checks their contents as the server runs, so any that an earlier build saved are trusted, and a release that changes which batch pays has to discard them. The other rules in `State.rules` are also checked at every change.
- They're about calls that return, and say nothing of panics or of how long a reply takes.
- They begin at the ledger's arguments, and end at the record that's sent as JSON.

src/meaning.stet has the plain definitions that the replay is proved against, and src/independence.stet has the proofs about arrival order and other customers.

## What's only tested
- Where a page begins and ends, and its `next`: that a page isn't empty or short while uses are left, that paging reaches each use once, and that it doesn't depend on another customer's data, even if `from` is made up or comes from their page.
- That no route's response tells a customer about another's batches or usage, or whether they exist.
- That batches and reports which are all accepted in one order are all accepted in any other.
- That nothing acknowledged is lost or counted twice, despite crashes, disk faults and requests that race, and that the job does save checkpoints.
- That a repeat gets 200 whatever the clock or an `idempotency-key` says, and that a key can be replaced while the disk is full.
- Signing in, that each route has the right check on its caller, reading requests and passing them to the ledger, writing replies, and the refusals at startup.
- The largest customer that the limits allow, on the built server (test/largest.stet).

The ledger is also compared with a slow model that shares nothing with the proofs (src/replay.tests).
