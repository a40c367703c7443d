# Expiring usage credits

An HTTP service that spends each customer's promotional and purchased credits, soonest expiry first, and reworks that order when a usage report arrives late. Sales staff issue batches, product servers report usage, and customers see what paid for each use and what will lapse next. A mistaken batch or report can be corrected or voided, and customers see what changed and why.

It stores the batches, the reports and their corrections, and works out the payments by replaying the uses as they stand, in the order of their times. A checkpoint every 1,000 uses keeps that short. One use can be split across several batches, and what they can't cover shows as `unpaid`. Nobody is billed or cut off here. NOTES.md has the choices made where the spec is silent.

## Running it

    stet build
    export SALES_TOKENS=sam:[REDACTED]
    export PRODUCT_TOKENS=render:[REDACTED]
    tmp/main

Each variable is a comma-separated list of `name:token`, with random tokens of your own. A product's token reports usage for the product that it's named after. A name ends at the first `:`, so if one has a colon, write that variable as JSON, as in `{"TOKEN":"api:v2"}`. The server listens on `HOST` and `PORT` (127.0.0.1:8080), and keeps its data in the folder `DATA` (data). After the first start, set `DATA_THERE=1`, or it will start empty if that folder goes missing.

In another shell:

    sales='Authorization: Bearer [REDACTED]'
    render='Authorization: Bearer [REDACTED]'
    url=127.0.0.1:8080/customers

    curl $url -H "$sales" --json '{"id": "acme"}'
    curl $url/acme/batches -H "$sales" --json '{"id": "welcome", "kind": "promotional", "credits": 100,
      "starts_at": "2026-12-01T00:00:00Z", "expires_at": "2030-01-01T00:00:00Z", "products": ["render"]}'
    curl $url/acme/usage -H "$render" --json '{"id": "job-2", "used_at": "2026-12-20T00:00:00Z", "credits": 80}'
    curl $url/acme/usage -H "$render" --json '{"id": "job-1", "used_at": "2026-12-10T00:00:00Z", "credits": 30}'

    key=$(curl -s -X POST $url/acme/key -H "$sales" | sed 's/.*"key":"\([^"]*\)".*/\1/')
    curl $url/acme/usage -H "Authorization: Bearer $key"
    curl $url/acme/balance -H "Authorization: Bearer $key"

job-1 arrived late but happened first, so it's paid in full. job-2 gets the other 70 credits, and 10 are `unpaid`.

## Routes

| Route | Caller | What it does |
|-|-|-|
| `POST /customers` | Sales | Adds the customer `id` |
| `POST /customers/:customer/key` | Sales | Returns a new `key` for the customer, and revokes the last one |
| `POST /customers/:customer/batches` | Sales | Issues a batch: `id`, `kind` (`promotional` or `purchased`), `credits`, `starts_at`, `expires_at` and `products` |
| `POST /customers/:customer/usage` | A product | Reports a use: `id`, `used_at` and `credits` |
| `POST /customers/:customer/batches/:id/corrections` | Sales | Corrects or voids a batch |
| `POST /customers/:customer/usage/:id/corrections` | A product | Corrects or voids its own report |
| `GET /customers/:customer/balance` | That customer, or sales | Shows the `issued`, `spent`, `lapsed` and `remaining` credits of each batch and in all, and also `available`, `unpaid` and `next_lapse`. `?at=TIME` asks about another moment than now |
| `GET /customers/:customer/usage` | That customer, or sales | Lists uses, newest first, each with `paid_by` and `unpaid`. It takes `limit` (50, up to 500), `until=TIME`, and `from`, which is the previous page's `next` |
| `GET /customers/:customer/corrections` | That customer, or sales | Lists `corrections`, the last accepted first. It takes `limit` and `from`, and has `next`, as usage does |
| `GET /healthz` | Anyone | Says whether the server is ready |

A new customer, batch or report gets 201. A repeat gets 200 and changes nothing, so it's always safe to retry. The same id with other contents gets 409 `id_reused`. An error's body has `error`, `message` and sometimes `field`.

On the balance, the usage and the list of corrections, a query name that the route doesn't take gets 400 `unknown_name`, with that name as `field`. A `from` that isn't a `next` of that customer's same list gets 400, with `field` `from`. An empty `from`, `at` or `until` counts as left out.

Times are RFC 3339. An id or a product's name is 1 to 64 letters, digits or `-_.:`, and begins with a letter or a digit. A batch or a use has 1 to 1,000,000,000 whole credits, a batch lists up to 50 products, and a customer can have 2,000 batches for life, counting expired and void ones.

All the data is kept in memory as well as on disk. One customer with 2,000 batches and a million uses took about 500 MB. Their balance took 70 ms, or 2 s just after a report that came before all the others.

### When memory is full
Once three quarters of `STET_MEMORY` (or else of the machine's memory) is in use, most writes get 507. A late report, a backdated batch or a correction may still be accepted, and leave no room to save the checkpoints again. That customer's balance and usage are then right but slower, since each read replays their uses. Two limits remain, and more memory lifts both:
- **Size.** A read gets 503 if it needs more than about 1% of the memory limit. The log's `memory:` line gives the figure at startup, and a burst of other requests lowers it. With 256M, a customer's balance and usage fit if they have 2,000 batches of one product each, or 100 batches of 50, but not 2,000 batches of 50.
- **Time.** A read gets 504 after 30 s. With 2,000 batches, a replay took about 3 s for each million uses. Reads have no rate limit, so many such reads at once slow each other and other callers, and some may get 429.

## Corrections

    curl $url/acme/usage/job-2/corrections -H "$render" --json '{"revision": 1, "reason": "80 was sent for 8",
      "used_at": "2026-12-20T00:00:00Z", "credits": 8}'
    curl $url/acme/usage/job-1/corrections -H "$render" --json '{"revision": 1, "reason": "a test job", "void": true}'
    curl $url/acme/batches/welcome/corrections -H "$sales" --json '{"revision": 1, "reason": "two more months",
      "expires_at": "2030-03-01T00:00:00Z"}'
    curl $url/acme/corrections -H "Authorization: Bearer $key"

A correction has a `revision` (1 to 1,000,000,000), a `reason` (1 to 200 characters), and either `"void": true` or fields: both `used_at` and `credits` for a report, and any one or more of `kind`, `credits`, `starts_at`, `expires_at` and `products` for a batch. The original is revision 0, and the highest revision stands, whenever it came. Balances and usage, for past moments too, are as if only the standing versions had been sent, and show each batch's and use's `revision`. A void one is left out until a higher revision brings it back, and its id stays taken.

A new correction gets 201, even if a higher one stands, and an identical one gets 200. Both replies have `id`, `revision` and `standing`, which is the highest revision so far. The same revision with other contents or another reason gets 409 `revision_reused`.

A short correction is one that leaves out some of a batch's five fields. Those keep the values that they have in the revision just before it, and `products` replaces the whole list. It then counts as the full correction that it comes to, so that batch has to expire after it starts, and sending either form again gets 200. Bringing back a void batch takes all five fields, so a short correction just after a void gets 400. A short correction can't skip a revision: it gets 409 `previous_revision_missing` until the one just before it is stored, so that balances don't depend on which came first. It gets that even if its own revision is taken or a void stands, but a body that's wrong in itself gets 400, and an unknown customer or batch 404. A full correction can skip revisions.

A batch or a report that's sent again is compared with the original, and never undoes a correction. A report's correction may come before the report, and counts at once. A batch's gets 404 until the batch is issued.

**A correction to a mistyped report id adds a charge,** since it can't be told from one that overtook its report. So every 200 or 201 to a report's correction also has `reported`, which says whether that product's report with that id is stored for that customer by then. If it's false and no such report is on its way, void the stray one with a higher revision, and send the correction again to the right id:

    curl $url/acme/usage/job1/corrections -H "$render" --json '{"revision": 2, "reason": "meant for job-1", "void": true}'

Each entry in the list has `of` (`batch` or `report`), `id`, `product` (null for a batch), `revision`, `reason`, `by`, `received_at`, `contents` (all the fields, even for a short correction, or null for a void) and `original` (null until it arrives).

Data from before there were corrections opens as revision 0. Once a correction is stored, a build from before then won't open the data.

## Things to watch for
- **A batch for a misspelt product pays for nothing until it's corrected,** though it counts as `available`. Product names aren't checked against the tokens, and case matters.
- **`/healthz` gets 200 while writes get 507,** so monitor the disk, the memory or the 507s as well.
- **A journal that's cut short after a kill still opens,** without the changes that were cut off, even acknowledged ones. After a clean stop, the same damage is refused.

## What's proved
The *ledger* is the code that accepts and stores batches, reports and corrections, once a request has been read. Under paying, balances and usage, a batch or a use means its highest revision.

**Paying**
- Only batches that were valid for that product at that moment pay for a use. None is passed over for one that expires later, or to leave the use unpaid.
- The batches pay in turn, each as much as it can of what's still owed, and each loses just what it pays. Of those that expire together, a promotional one goes first, then the earlier start, then the lower id. The shares and the unpaid part add up to the use.

**A balance**
- It shows just that customer's stored batches, each as it stands and with its revision, after paying once for each of their stored uses up to that moment, in time order. So `spent` and `unpaid` add up to that usage.
- Every batch's spent, lapsed and remaining credits add up to what was issued, and none is negative. Credits neither lapse early nor outlast their batch. The totals are those of the batches, and `available` is what's unspent in the ones that are valid at that moment.
- The next lapse is at the soonest expiry among the batches that have credits remaining, and has just the credits and batches that would lapse then.
- It's the same whatever is stored for other customers, and whichever checkpoints there are. So is the refusal for an unknown customer.
- Two ledgers that accept the same batches, reports and corrections, short ones included, give the same balances, in whatever order those arrive and however often each is repeated. Of two that contradict each other, only the first is accepted, so there the order does matter.

**A page of usage**
- Whatever `from` is, it has only that customer's stored uses, each with its revision, and none after `until`. They're newest first, with none repeated and none left out between two that are shown.
- `paid_by` names just the batches that paid, with their shares, as worked out from that customer's own batches and earlier uses.

**Correcting**
- Payments always go by the highest stored revision of each batch and use, and leave out void ones. So at any moment, each batch has paid what it would have if those versions had been sent in the first place.
- A full correction or a void is refused by the ledger only for an unknown customer, for a batch that was never issued, or if it contradicts a stored one with that revision. A repeat changes nothing.
- A short correction is stored as the whole batch, with the fields that it gives and the others of the revision just before. Whichever revision it has, it changes no other field of the batch that stands, doesn't void it or bring it back, and changes no other batch or use.
- The ledger accepts a known customer's short correction just when the revision before it is stored and isn't a void, the batch would expire after it starts, and it contradicts no stored one with that revision. So one that's sent again is a repeat, even after later corrections.
- A short correction of an issued batch is refused by the ledger with 409 `previous_revision_missing` just when the revision before it isn't stored. A refusal changes nothing.
- Each entry in the list is a stored correction, with its `reason`, `by` and `received_at`. A batch's entry, unless it's a void, shows all five fields as that revision left them. That each entry is the customer's own is checked on every call.

**Storing**
- The ledger keeps an accepted batch, report, full correction or void as it's given, and no route alters or loses an original or a correction. It never stores a report's id twice for one customer and product.
- It refuses a known customer's report only if that contradicts a stored original, and their batch only for that or for being the 2,001st, counting void ones. It stores nothing for an unknown customer, and says that a batch, a report or a correction was added just when it's new.
- Each checkpoint always holds what a replay from the customer's first use would give. Adding, changing or voiding a use or a batch discards those that it could affect.

**Callers**
- There are three checks on a signed-in caller. One admits only sales staff, one only a product, and one only sales staff and the customer in the path.
- A balance or a page is worked out for the customer in the path, and no other.

### Where the proofs stop
- They take the library's store at its word, and leave out the hash tables of maps and sets, which no code can see.
- That checkpoints are right is proved from an empty store onward. Nothing checks their contents as the server runs, so any that an earlier build saved are trusted, and a release that changes which batch pays has to discard them. That the highest revisions stand is proved from any store that has no corrections onward. The other rules in `State.rules` are also checked at every change.
- They're about calls that return, and say nothing of panics or of how long a reply takes.
- They begin once a request has been read, and end before the reply is written as JSON.
- The server can refuse what the ledger would accept. A new report or report's correction that's dated more than 5 minutes ahead gets 400 `in_the_future`, and a write may get 507 when the disk or memory is full.

src/meaning.stet has the plain definitions that the replay is proved against, src/standing.stet says which versions stand, and src/independence.stet has the proofs about arrival order and other customers.

## What's only tested
- Where a page begins and ends, and its `next`: that a page isn't empty or short while uses are left, that paging reaches each use once, and that it doesn't depend on another customer's data, even if `from` is made up or comes from their page. But a use whose time is corrected between two pages can be shown twice, or missed.
- That a query with an unknown name, or with a `from` that's damaged or from another list, is refused.
- That the list has every one of the customer's corrections once, the last accepted first, with the right `original`, and the right `contents` for a report or a void, and that a reply's `standing` and `reported` are right.
- Which status a short correction gets if it's refused for anything but a missing revision, and that the route tells a short one from a full one.
- That a correction leaves as many checkpoints as an equally late report.
- That a product reports and corrects only its own use, and that a correction's `by` names who sent it.
- That no route's response tells a customer about another's batches, usage or corrections, or whether they exist.
- That batches, reports and corrections which are all accepted in one order are all accepted in any other, so long as a batch comes before its corrections, and a short one after the revision just before it.
- That nothing acknowledged is lost or counted twice, despite crashes, disk faults and requests that race, and that the job does save checkpoints.
- That a repeat gets 200 whatever the clock or an `idempotency-key` says, and that a key can be replaced while the disk is full.
- Signing in, that each route has the right check on its caller, reading requests and passing them to the ledger, writing replies, and the refusals at startup.
- The largest customer that the limits allow, on the built server (test/largest.stet).
- That with memory full, each kind of change either gets 507 or leaves a large customer's balance and usage readable and right (test/full_memory.stet).

The ledger is also compared with a slow model that shares nothing with the proofs (src/replay.tests).
