# Notes

## Open questions about the spec
- **What if the batches can't cover a use?** It has already happened, so the report is accepted. The batches pay what they can, and the rest shows as `unpaid`. A batch that's issued later pays that rest only if it was valid at the time of the use. Nobody is billed or cut off here.
- **What if two reports have the same id and disagree?** The first stands, and the second gets 409. So order is irrelevant only among reports that don't contradict each other.
- **Which batch pays when two expire together?** A promotional one before a purchased one, then the one that started first, then the lower id.
- **Is a balance ever final?** No. There's no cut-off for late reports, and a batch may be backdated, so credits that showed as lapsed can turn into spent ones.
- **Can a mistake be corrected?** Not yet. The spec has no refunds or cancellations, so a batch or a report stands once it's accepted.
- **Is 2,000 batches enough for a customer, for good?** The spec has no limit. Expired batches count, so a customer who's given one a day can't be issued any more after five and a half years. Counting only live ones would let balances grow without bound.
- **Should a batch for fewer products pay first, among those that expire together?** It doesn't. So a use may take a batch for all products, and leave another product's use unpaid while a narrower batch lapses.
- **How often may a customer ask?** There's no limit, and one very large customer who asks many times at once slows the others' reads. A rate limit would stop that, and would also refuse some legitimate callers.

## Rules that must always hold
1. Every batch's spent, lapsed and remaining credits add up to what was issued.
2. The same reports give the same balances in whatever order they arrive.
3. No use is paid from a batch that wasn't valid for that product at that moment.
4. My credits that expire soonest are spent first, and no use is left unpaid while I have credits that could pay for it.
5. I'm charged once for a use, however often it's reported, and never for more than I used.
6. A batch or a report that was acknowledged is never lost or altered.
7. Only sales staff issue credits, only a product's own servers report its use, and no other customer sees mine.

## Other rules
- A batch is valid from `starts_at` up to, but not including, `expires_at`. Times count to the microsecond, with anything finer dropped and a leap second read as the next day's first, and have to fall in the years 0 to 9999 in UTC.
- One use can be split across several batches.
- Uses at the same moment are paid for in the order of their product's name and then their report id, compared byte by byte.
- A batch's id is unique for its customer, and a report's id for its customer and product. Case matters in every id and name.
- A batch that's sent again with its products in another order is a repeat. A balance lists them once each, sorted byte by byte, except in a batch that an earlier build stored as they came.
- An `idempotency-key` header is ignored on a customer, a batch or a report. A request for a customer's key that repeats one gets 409 `already_done`, and the key stays as it is.
- A `from` that can't be read, or that comes from another customer's page, gets the first page.
- A report for a customer who hasn't been added gets 404, and can be sent again once they have.
- A new report dated more than 5 minutes ahead of the server's clock gets 400 `in_the_future`. One that's already stored is a repeat, whatever the clock says.
- A balance counts the uses up to and including its moment, and all of the batches issued so far, even if it's for a moment before they were issued.
- A batch that hasn't started counts as `remaining` and can be the next to lapse, but isn't `available`.
- A batch may list a product that has no token yet, and may already have expired when it's issued.
- When the disk or memory is full, a new customer, batch or report gets 507. Reads and repeats still work, and so does replacing a customer's key, while a small reserve lasts.
- Every member of the sales staff works with every customer. A product can't read balances or usage.
- The server won't start if a token is in both lists, or a product's name isn't one that a batch could list.
