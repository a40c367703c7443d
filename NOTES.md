# Notes

## Open questions about the spec
- **What if the batches can't cover a use?** It has already happened, so the report is accepted. The batches pay what they can, and the rest shows as `unpaid`. A batch that's issued later pays that rest only if it was valid at the time of the use. Nobody is billed or cut off here.
- **What if two reports have the same id and disagree?** The first stands, and the second gets 409. So order is irrelevant only among reports that don't contradict each other.
- **Which batch pays when two expire together?** A promotional one before a purchased one, then the one that started first, then the lower id.
- **Is a balance ever final?** No. There's no cut-off for late reports, and a batch may be backdated, so credits that showed as lapsed can turn into spent ones.
- **Can a mistake be corrected?** Not yet. The spec has no refunds or cancellations, so a batch or a report stands once it's accepted.

## Rules that must always hold
1. Every batch's spent, lapsed and remaining credits add up to what was issued.
2. The same reports give the same balances in whatever order they arrive.
3. No use is paid from a batch that wasn't valid for that product at that moment.
4. My credits that expire soonest are spent first, and no use is left unpaid while I have credits that could pay for it.
5. I'm charged once for a use, however often it's reported, and never for more than I used.
6. A batch or a report that was acknowledged is never lost or altered.
7. Only sales staff issue credits, only a product's own servers report its use, and no other customer sees mine.
