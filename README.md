# Expiring usage credits

This HTTP service keeps track of the credits that the customers of an online tool hold. Sales staff issue the credits in batches, each with a start, an expiry and the products that it can pay for. Product servers report usage, sometimes days late or twice. The service pays for each use from the batch that expires soonest, and reworks the later payments when an earlier use turns up. Customers can see what paid for each use, what will lapse next, and which mistakes were corrected and why.

## Try it

Build the server, and start it with a token for Sam in sales and one for the product `render`:

    stet build
    export SALES_TOKENS=sam:[REDACTED]
    export PRODUCT_TOKENS=render:[REDACTED]
    tmp/main

In another shell, add a customer. Give them 50 promotional credits that expire in the middle of December, and 100 purchased ones that last longer:

    sales='Authorization: Bearer [REDACTED]'
    render='Authorization: Bearer [REDACTED]'
    url=127.0.0.1:8080/customers

    curl $url -H "$sales" --json '{"id": "acme"}'
    curl $url/acme/batches -H "$sales" --json '{"id": "welcome", "kind": "promotional", "credits": 50,
      "starts_at": "2026-12-01T00:00:00Z", "expires_at": "2026-12-15T00:00:00Z", "products": ["render"]}'
    curl $url/acme/batches -H "$sales" --json '{"id": "bought", "kind": "purchased", "credits": 100,
      "starts_at": "2026-12-01T00:00:00Z", "expires_at": "2027-06-01T00:00:00Z", "products": ["render"]}'

Report a use of 40 credits on 10 December, and then one of 30 that happened five days earlier:

    curl $url/acme/usage -H "$render" --json '{"id": "job-2", "used_at": "2026-12-10T00:00:00Z", "credits": 40}'
    curl $url/acme/usage -H "$render" --json '{"id": "job-1", "used_at": "2026-12-05T00:00:00Z", "credits": 30}'

Give the customer a key, and use it to ask what paid for each use:

    key=$(curl -s -X POST $url/acme/key -H "$sales" | sed 's/.*"key":"\([^"]*\)".*/\1/')
    curl $url/acme/usage -H "Authorization: Bearer $key"

job-1 arrived late but happened first, so it takes 30 of the credits that expire soonest. job-2 gets the other 20, and the purchased batch pays for the rest. The replies on this page have line breaks added.

```json
{"usage":[
  {"id":"job-2","revision":0,"product":"render","used_at":"2026-12-10T00:00:00.000Z","credits":40,
   "paid_by":[{"batch":"welcome","credits":20},{"batch":"bought","credits":20}],"unpaid":0},
  {"id":"job-1","revision":0,"product":"render","used_at":"2026-12-05T00:00:00.000Z","credits":30,
   "paid_by":[{"batch":"welcome","credits":30}],"unpaid":0}],
 "next":null}
```

Now ask for their balance at the start of 2027:

    curl "$url/acme/balance?at=2027-01-01T00:00:00Z" -H "Authorization: Bearer $key"

They have 80 credits left, which will lapse on 1 June. The reply goes on to give the figures for each batch.

```json
{"at":"2027-01-01T00:00:00.000Z","issued":150,"spent":70,"lapsed":0,"remaining":80,"available":80,"unpaid":0,
 "next_lapse":{"at":"2027-06-01T00:00:00.000Z","credits":80,"batches":["bought"]},"batches":[…]}
```

## How credits are spent
A use is paid from the batches that were valid for its product at that moment, beginning with the one that expires soonest. Of those that expire together, a promotional one goes first, then the one with the earlier start, and then the lower id, however many products each lists. One use can be split across several batches, and what they can't cover shows as `unpaid`. Nobody is billed or cut off here.

The service stores the batches, the reports and their corrections. It works out the payments when it's asked, by replaying the uses in the order of their times, and saves a checkpoint every 1,000 uses to keep that short. NOTES.md lists the rules that must always hold, and the smaller ones that this page leaves out.

## Routes

| Route | Caller | What it does |
|-|-|-|
| `POST /customers` | Sales | Adds the customer `id` |
| `POST /customers/:customer/key` | Sales | Returns a new `key` for the customer, and revokes the last one |
| `POST /customers/:customer/batches` | Sales | Issues a batch: `id`, `kind` (`promotional` or `purchased`), `credits`, `starts_at`, `expires_at` and `products` |
| `POST /customers/:customer/usage` | A product | Reports a use: `id`, `used_at` and `credits` |
| `POST /customers/:customer/batches/:id/corrections` | Sales | Corrects or voids a batch |
| `POST /customers/:customer/usage/:id/corrections` | A product | Corrects or voids its own report |
| `GET /customers/:customer/balance` | That customer, or sales | Shows the `issued`, `spent`, `lapsed` and `remaining` credits of each batch and in all, and also `available`, `unpaid` and `next_lapse`. `?at=TIME` asks about another moment than now |
| `GET /customers/:customer/usage` | That customer, or sales | Lists uses, newest first, each with `paid_by` and `unpaid`. It takes `limit` (50, up to 500), `until=TIME`, and `from`, which is the previous page's `next` |
| `GET /customers/:customer/corrections` | That customer, or sales | Lists `corrections`, the last accepted first. It takes `limit` and `from`, and has `next`, as usage does |
| `GET /healthz` | Anyone | Says whether the server is ready |

A new customer, batch or report gets 201. A repeat gets 200 and changes nothing, so it's always safe to retry. If the same id comes with other contents, the first stands, and the second gets 409 `id_reused`. A new report, or a new correction of one, gets 400 `in_the_future` if it's dated more than 5 minutes ahead of the server's clock. An error's body has `error`, `message` and sometimes `field`.

On the balance, the usage and the list of corrections, a query name that the route doesn't take gets 400 `unknown_name`, with that name as `field`. A `from` that isn't a `next` of that customer's same list gets 400, with `field` `from`. An empty `from`, `at` or `until` counts as left out.

## Correcting a mistake
To go on with the example, say that job-2 really used 4 credits, and that the promotion should have lasted until February:

    curl $url/acme/usage/job-2/corrections -H "$render" --json '{"revision": 1, "reason": "40 was sent for 4",
      "used_at": "2026-12-10T00:00:00Z", "credits": 4}'
    curl $url/acme/batches/welcome/corrections -H "$sales" --json '{"revision": 1, "reason": "extended",
      "expires_at": "2027-02-01T00:00:00Z"}'
    curl $url/acme/corrections -H "Authorization: Bearer $key"
    curl "$url/acme/balance?at=2027-01-01T00:00:00Z" -H "Authorization: Bearer $key"

The list shows both corrections. The promotional batch now pays for both jobs, and its other 16 credits are the next to lapse:

```json
{"at":"2027-01-01T00:00:00.000Z","issued":150,"spent":34,"lapsed":0,"remaining":116,"available":116,"unpaid":0,
 "next_lapse":{"at":"2027-02-01T00:00:00.000Z","credits":16,"batches":["welcome"]},"batches":[…]}
```

A correction has a `revision`, a `reason`, and either `"void": true` or fields. A report's has both `used_at` and `credits`, and a batch's has any one or more of `kind`, `credits`, `starts_at`, `expires_at` and `products`. The original is revision 0, and the highest revision stands, whenever it came. Balances and usage, for past moments too, are as if only the standing versions had been sent, and show each batch's and use's `revision`. A void one is left out until a higher revision brings it back, and its id stays taken.

A new correction gets 201, even if a higher one stands, and an identical one gets 200. Both replies have `id`, `revision` and `standing`, which is the highest revision so far. The same revision with other contents or another reason gets 409 `revision_reused`. A batch or a report that's sent again is compared with the original, and never undoes a correction. A batch's correction gets 404 until the batch is issued, but a report's may come before the report, and counts at once.

Each entry in the list has `of` (`batch` or `report`), `id`, `product` (null for a batch), `revision`, `reason`, `by`, `received_at`, `contents` (all the fields, or null for a void) and `original` (null until it arrives).

### Short corrections
A short correction is one that leaves out some of a batch's five fields, as the one above does. Those keep the values that they have in the revision just before it, and `products` replaces the whole list. It then counts as the full correction that it comes to, so that batch has to expire after it starts, and sending either form again gets 200. Bringing back a void batch takes all five fields, so a short correction just after a void gets 400.

A full correction can skip revisions, but a short one can't, or balances would depend on which came first. It gets 409 `previous_revision_missing` until the one just before it is stored, even if its own revision is taken or a void stands. But a body that's wrong in itself gets 400, and an unknown customer or batch gets 404.

### A mistyped report id
**A correction to a mistyped report id adds a charge,** since it can't be told from one that overtook its report. So every 200 or 201 to a report's correction also has `reported`, which says whether that product's report with that id is stored for that customer by then. This one is meant for `job-1`:

    curl $url/acme/usage/job1/corrections -H "$render" --json '{"revision": 1, "reason": "30 was sent for 3",
      "used_at": "2026-12-05T00:00:00Z", "credits": 3}'

```json
{"id":"job1","revision":1,"standing":1,"reported":false}
```

If `reported` is false and no such report is on its way, void the stray one with a higher revision, and send the correction again to the right id:

    curl $url/acme/usage/job1/corrections -H "$render" --json '{"revision": 2, "reason": "meant for job-1", "void": true}'
    curl $url/acme/usage/job-1/corrections -H "$render" --json '{"revision": 1, "reason": "30 was sent for 3",
      "used_at": "2026-12-05T00:00:00Z", "credits": 3}'

## Running it for real
`SALES_TOKENS` and `PRODUCT_TOKENS` are each a comma-separated list of `name:token`, with random tokens of your own. A product's token reports usage for the product that it's named after. A name ends at the first `:`, so if one has a colon, write that variable as JSON, as in `{"TOKEN":"api:v2"}`.

The server listens on `HOST` and `PORT` (127.0.0.1:8080), and keeps its data in the folder `DATA` (data). After the first start, set `DATA_THERE=1`, or it will start empty if that folder goes missing. Data from before there were corrections opens as revision 0. Once a correction is stored, a build from before then won't open the data.

### Things to watch for
- **A batch for a misspelt product pays for nothing until it's corrected,** though it counts as `available`. Product names aren't checked against the tokens, and case matters.
- **Paging through usage can show a use twice, or miss it,** if its time is corrected between two pages.
- **`/healthz` gets 200 while writes get 507,** so monitor the disk, the memory or the 507s as well.
- **A journal that's cut short after a kill still opens,** without the changes that were cut off, even acknowledged ones. After a clean stop, the same damage is refused.

### Limits
Times are RFC 3339. An id or a product's name is 1 to 64 letters, digits or `-_.:`, and begins with a letter or a digit. A batch or a use has 1 to 1,000,000,000 whole credits, a batch lists up to 50 products, and a customer can have 2,000 batches for life, counting expired and void ones. A revision is 1 to 1,000,000,000, and a reason has 1 to 200 characters.

All the data is kept in memory as well as on disk. One customer with 2,000 batches and a million uses took about 500 MB. Their balance took 70 ms, or 2 s just after a report that came before all the others.

Most writes get 507 when the disk is full, or once three quarters of `STET_MEMORY` (or else of the machine's memory) is in use. A late report, a backdated batch or a correction may still be accepted, and leave no room to save the checkpoints again. That customer's balance and usage are then right but slower, since each read replays their uses. With memory full, two limits remain, and more memory lifts both:
- **Size.** A read gets 503 if it needs more than about 1% of the memory limit. The log's `memory:` line gives the figure at startup, and a burst of other requests lowers it. With 256M, a customer's balance and usage fit if they have 2,000 batches of one product each, or 100 batches of 50, but not 2,000 batches of 50.
- **Time.** A read gets 504 after 30 s. With 2,000 batches, a replay took about 3 s for each million uses. Reads have no rate limit, so many such reads at once slow each other and other callers, and some may get 429.

## What's proved
`stet prove` shows that the code keeps these promises to a customer, for every possible input. A batch or a use here means its highest revision.

- **Your credits add up.** Every batch's spent, lapsed and remaining credits come to what was issued, and none is negative. Credits neither lapse early nor outlast their batch. Your balance shows all of your batches, with the right totals, the right credits available and the right next lapse.
- **The right credits pay.** Only a batch that was valid for that product at that moment pays for a use. The batches pay in the order given above, and nothing is left unpaid while one of them could pay. Each use on a page of your usage shows just the batches that paid for it, and their shares.
- **You're charged once for each use.** A report that's sent again changes nothing, and your spent and unpaid credits add up to your usage.
- **The order of arrival doesn't matter.** Once the same batches, reports and corrections have been accepted, your balances are the same, in whatever order they came and however often. Of two that contradict each other, only the first is accepted, so there the order does matter.
- **Being late is no reason for a refusal.** Once you've been added, a valid report, batch, full correction or void is turned down only if it contradicts a stored one, is your 2,001st batch, or corrects a batch that was never issued.
- **A correction puts the past right.** Each batch has paid what it would have if the corrected versions had been sent in the first place, and the void ones never sent.
- **A short correction changes only what it gives.** It's accepted just when it follows a stored revision that isn't a void, leaves the dates in order and contradicts nothing stored. It gets `previous_revision_missing` just when the batch exists and the revision before doesn't. A refusal changes nothing.
- **Nothing is rewritten.** What's accepted is stored as it was given, and no route alters or removes an original or a correction. Each entry in your list is a stored correction, with why, who and when, and a batch's entry shows all five fields as that revision left them, unless it's a void.
- **Your figures are your own.** Your balance doesn't depend on any other customer's data. A page of your usage has only your uses, newest first, with none after `until`, none repeated and none left out between two that are shown. The check on who's reading admits only you and sales staff, and the two checks on who's writing admit only sales staff, and only a product.

That each entry in your list of corrections is your own is checked on every call.

### Where the proofs stop
- They begin once a request has been read, and end before the reply is written as JSON. So the server can still refuse a write for its date (`in_the_future`), or because the disk or memory is full.
- They're about calls that return, and say nothing of panics or of how long a reply takes.
- They take the library's store at its word, and leave out the hash tables of maps and sets, which no code can see.
- That checkpoints change no answer is proved from an empty store onward. Nothing checks their contents as the server runs, so any that an earlier build saved are trusted, and a release that changes which batch pays has to discard them. That the highest revisions stand is proved from any store that has no corrections onward. The other rules on stored data are also checked at every change.

`stet prove --list-claims` gives the exact statements.

## What's only tested
`stet test --scripts` tries these promises on examples, generated requests and simulated faults.

- **Nothing that was acknowledged is lost or counted twice,** despite crashes, disk faults and requests that race. A repeat gets 200 whatever the clock or an `idempotency-key` says.
- **No reply tells a customer about another,** or even whether they exist. Callers are signed in rightly, each route has the right check on its caller, a product reports and corrects only its own use, and a key can be replaced while the disk is full.
- **What's accepted in one order is accepted in any other,** so long as a batch comes before its corrections, and a short one after the revision just before it.
- **Paging reaches each use and each correction once.** A page isn't empty or short while rows are left, and doesn't depend on another customer's data. A query with an unknown name is refused, and so is a `from` that's damaged or from another list.
- **The rest of what's said of a correction is right.** The list has the last accepted first, with the right `original`, the right `contents` for a report or a void, and the sender's name in `by`. A reply has the right `standing` and `reported`. The route tells a short correction from a full one, and gives each of its other refusals the right status.
- **Checkpoints do get saved,** and a correction leaves as many of them as an equally late report.
- **Requests are read and acted on, and replies are written, as this page says,** and the server won't start with tokens that it can't use.
- **The limits hold on the built server.** It handles the largest customer that they allow (test/largest.stet). With memory full, each kind of change either gets 507 or leaves a large customer's balance and usage readable and right (test/full_memory.stet).

The payments are also compared with a slow model that shares nothing with the proofs (src/replay.tests).
