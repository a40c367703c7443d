# Notes

## Rules that must always hold
1. Every batch's spent, lapsed and remaining credits add up to what was issued.
2. My balances, and what paid for each use, are just what they'd be if the standing versions had been sent in the first place, in whatever order the batches, reports and corrections were accepted.
3. No use is paid from a batch that wasn't valid for that product at that moment.
4. My credits that expire soonest are spent first, and no use is left unpaid while I have credits that could pay for it.
5. I'm charged once for a use, however often it's reported or corrected, and never for more than its standing version says.
6. No acknowledged original or correction is ever lost or altered, and my list shows every correction of mine, with the whole batch as that correction left it.
7. Only sales staff issue or correct credits, only a product's own servers report or correct its use, and no other customer sees mine.
8. A correction changes only the fields of my batch that it gives. If it's a short one whose previous revision is missing, it changes nothing, and its sender is told why.
9. A query for my balance, usage or corrections is answered as I asked it, or refused.
10. Accepting a change to my credits doesn't stop me reading my balance or usage, within the limits that README.md gives.

## Other rules

### Times and names
- Times count to the microsecond, with anything finer dropped, and have to fall in the years 0 to 9999 in UTC.
- A leap second is taken only at the end of June or December in UTC, and is read as the next day's first second. At any other time it gets 400.
- A batch's id is unique for its customer, and a report's id for its customer and product. Case matters in every id and name.

### Paying and balances
- A batch is valid from `starts_at` up to, but not including, `expires_at`. It may be backdated, or already have expired when it's issued, and it pays for an earlier unpaid use only if it was valid at the time of that use.
- Uses at the same moment are paid for in the order of their product's name and then their report id, compared byte by byte.
- No balance is final, since there's no cut-off for late reports or corrections.
- A balance counts the uses up to and including its moment, so one that's dated a little ahead is in the usage before it's in the current balance. It counts all of the batches issued so far, even if it's for a moment before they were issued.
- A batch that hasn't started counts as `remaining` and can be the next to lapse, but isn't `available`.
- A balance lists a batch's products once each, sorted byte by byte, except in a batch that an earlier build stored as they came.

### Writes
- A batch that's sent again with its products in another order is a repeat.
- A batch, a report or a correction for a customer who hasn't been added gets 404, and can be sent again once they have.
- A report or a correction that's already stored is a repeat, whatever the clock says. A new report gets 400 `in_the_future` even if it already has a correction, and its `original` stays null until it's sent again in time. A new correction gets that even if a higher revision stands.
- An `idempotency-key` header is ignored on a customer, a batch, a report or a correction. A request for a customer's key that repeats one gets 409 `already_done`, and the key stays as it is.
- When the disk or memory is full, repeats still work. A write that removes rows, as most voids and anything that discards checkpoints do, may be saved from the store's small reserve, and so may a customer's new key.

### Corrections
- A correction with `"void": false`, a null or an `id` in its body gets 400. An id in its path that no batch or report could have gets 404.
- A short correction is judged as the batch that it makes of the revision just before it, whichever higher ones have come. So a late one gets 400 if that revision is a void, and 201 if only a higher one is. With the same revision and reason, it's a repeat of any correction that comes to the same batch. If it comes to no valid batch, it gets 400 even if its revision is taken, as a full one does.
- There's no limit on the number of corrections, but nothing can follow revision 1,000,000,000.
- A reason's characters are counted as Unicode code points. It's kept and compared just as it was sent, even if it's only spaces.
- A correction that another member of the sales staff sends again is a repeat, and keeps its first `by` and `received_at`.
- A report that has been voided still counts as `reported`.

### Queries
- Of a query's mistakes, its first unknown name is the one that's reported, even if that has no value or the customer doesn't exist. If that name is empty, the reply has no `field`. An unknown customer gets 404 before `from` is compared with their list.
- A `next` never expires, and still works if the use that its page ended with is moved or voided.

### Callers
- Every member of the sales staff works with every customer.
- The server won't start if a token is in both lists, or a product's name isn't one that a batch could list.
