# Reviews

## 6 January 2027, at cfcd573
One small bug, in a refusal. No balance, payment or list was wrong, nobody reached what isn't theirs, and no panic was seen.

### What was tried, on the built server
- 48,000 random batches, reports, repeats, and full, short and void corrections, for six customers at once, with many ties and four restarts. Every status, and 504 readings of the balance, the usage and the list, matched a separately written model.
- Odd numbers, times, reasons, paths, cursors and tokens, and misspelt, repeated or null fields. Each route with each kind of caller, and a revoked key.
- Eight callers racing for one id or revision, and five racing with successive short corrections. Eight kills while busy lost none of 8,729 acknowledged corrections.
- Data files cut short, altered, removed, replaced while in use and reached through a link, and a second server on the same folder. Full memory, but not a full disk.
- One customer with 2,000 of the largest batches and a million uses. A restart took 2 s, and a balance 80 ms, or 4 s just after a batch's correction.

### Bug
1. **A short correction is called "different" from the same one sent in full** (minor: nothing stored is wrong).
   - Input: issue batch A with 100 credits. Send `{"revision": 2, "reason": "x", "credits": 80}`, which gets 409 `previous_revision_missing`. Send it in full, as that reply advises, with A's other four fields: 201. Then retry the short one.
   - Right answer: 409 `previous_revision_missing`, which README.md and NOTES.md both promise until revision 1 is stored, or else 200 as a repeat. README.md keeps `revision_reused` for other contents or another reason.
   - What it did: 409 `revision_reused`, "a different correction has that revision", which tells sales that their change wasn't made, though it stands. After `{"revision": 1, "reason": "x", "credits": 90}`, the very same request gets 200. A test in src/main.tests expects `revision_reused` here, so the owner may prefer to change the documents.

### For the owner to decide
Each was seen. They're documented choices or the server library's ways, so they aren't counted as bugs.
1. **A mistyped id in a report's correction charges the customer twice.** After `job-1` reported 80, a correction to 8 sent to `job1` got 201, and `spent` became 88. A correction may come before its report, so the reply looks like any other.
2. **A short correction can't skip a revision,** though the ticket doesn't forbid it (the open question in NOTES.md). With revision 10 standing, a short revision 20 gets 409. A short revision 1 gets 201 and changes no balance. After a void at revision 4, a short revision 6 gets 400, which a client won't retry, but the same request gets 201 once a full revision 5 has come.
3. **Among batches that expire together, the id can decide whether a use is paid.** A (render and search) and B (render only) had 100 credits each, and the same kind and dates. Render's use of 100 emptied A, so search's 100 the next day went unpaid, and all of B lapsed.
4. **Paging through usage can repeat or miss a use whose time is corrected meanwhile.** With u0 to u3, the first page was u3, u2. After u3 was moved earlier and u0 later, the second was u1, u3. Nothing warns a client that's adding up the pages.
5. **When memory is full, large reads fail,** though NOTES.md says that reads still work. With `STET_MEMORY=512M`, about 58,000 short corrections of the largest batches filled it. Another customer's balance of 2,000 such batches then got 503, as did a page of 500 corrections. Small reads and repeats worked.
6. **Reads have no rate limit.** Of 40 simultaneous balances for the largest customer, just after a batch's correction, 20 got 504 after 30 s and 5 got 429. Another customer's calls stayed under 50 ms.
7. **A journal that loses its end after a kill still opens.** With its last 1,500 bytes cut off by hand, it started without nine acknowledged corrections, and logged only an incomplete line. After a clean stop, the same cut is refused.
