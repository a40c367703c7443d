# Notes

## Open questions about the spec
None.

## Rules that must always hold
1. Every batch's spent, lapsed and remaining credits add up to what was issued.
2. The same batches, reports and corrections give the same balances in whatever order they're accepted.
3. No use is paid from a batch that wasn't valid for that product at that moment.
4. My credits that expire soonest are spent first, and no use is left unpaid while I have credits that could pay for it.
5. I'm charged once for a use, however often it's reported or corrected, and never for more than its standing version says.
6. No acknowledged original or correction is ever lost or altered, and nothing of mine is corrected without appearing in my list.
7. Only sales staff issue or correct credits, only a product's own servers report or correct its use, and no other customer sees mine.
8. My balances, and what paid for each use, are just what they'd be if the standing versions had been sent in the first place.
9. A correction changes only the fields of my batch that it gives.
10. My list shows the whole batch as each correction left it.
11. Accepting a change to my credits doesn't stop me reading my balance or usage, within the limits that README.md gives.
12. A query for my balance, usage or corrections is answered as I asked it, or refused.
13. A short correction whose previous revision is missing changes nothing, and I'm told that that's why.

## Other rules
- A batch is valid from `starts_at` up to, but not including, `expires_at`. Times count to the microsecond, with anything finer dropped and a leap second read as the next day's first, and have to fall in the years 0 to 9999 in UTC.
- One use can be split across several batches. What they can't cover shows as `unpaid`, and a batch that's issued later pays that only if it was valid at the time of the use. Nobody is billed or cut off here.
- Of two originals that have the same id and disagree, the first stands. So order is irrelevant only among those that don't contradict each other, and the same goes for two corrections with one revision.
- Among batches that expire together, one for fewer products has no preference.
- No balance is final. There's no cut-off for late reports or corrections, and a batch may be backdated.
- Reads have no rate limit.
- Uses at the same moment are paid for in the order of their product's name and then their report id, compared byte by byte.
- A batch's id is unique for its customer, and a report's id for its customer and product. Case matters in every id and name.
- A batch that's sent again with its products in another order is a repeat. A balance lists them once each, sorted byte by byte, except in a batch that an earlier build stored as they came.
- An `idempotency-key` header is ignored on a customer, a batch, a report or a correction. A request for a customer's key that repeats one gets 409 `already_done`, and the key stays as it is.
- Of a query's mistakes, its first unknown name is the one that's reported, even if that has no value. An unknown customer gets 404 before `from` is compared with their list.
- A `next` never expires, and still works if the use that its page ended with is moved or voided.
- A report or a correction for a customer who hasn't been added gets 404, and can be sent again once they have.
- A new report dated more than 5 minutes ahead of the server's clock gets 400 `in_the_future`. It gets that even if it already has a correction, and its `original` stays null until it's sent again in time. A new correction that's dated so gets it too, even if a higher revision stands. One that's already stored is a repeat, whatever the clock says.
- A correction with `"void": false`, a null or an `id` in its body gets 400. An id in its path that no batch or report could have gets 404.
- A short correction (one that gives only some of a batch's fields) keeps the values of the revision just before it, and not those of a higher one that came first. So a late one gets 400 if that revision is a void, and 201 if only a higher one is.
- Two corrections with one revision and reason are the same if they come to the same batch, whichever fields each gives. A short one that comes to no valid batch gets 400 even if its revision is taken, as a full one does.
- There's no limit on the number of corrections, and each is kept for good. Nothing can follow revision 1,000,000,000.
- A reason's characters are counted as Unicode code points. It's kept and compared just as it was sent, even if it's only spaces.
- A correction that another member of the sales staff sends again is a repeat, and keeps its first `by` and `received_at`.
- A report that has been voided still counts as `reported`.
- A balance counts the uses up to and including its moment, and all of the batches issued so far, even if it's for a moment before they were issued.
- A batch that hasn't started counts as `remaining` and can be the next to lapse, but isn't `available`.
- A batch may list a product that has no token yet, and may already have expired when it's issued.
- When the disk or memory is full, a new customer, batch, report or correction gets 507, unless it removes rows, as most voids do, and anything that discards checkpoints. That may be saved from the store's reserve. Repeats still work, and so do reads within the limits of size and time that README.md gives. So does replacing a customer's key, while that small reserve lasts.
- Every member of the sales staff works with every customer. A product can't read balances or usage.
- The server won't start if a token is in both lists, or a product's name isn't one that a batch could list.
