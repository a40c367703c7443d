# Reviews

## 6 January 2027, at cfcd573
One small bug, in a refusal. No balance, payment or list was wrong, nobody reached what isn't theirs, and no panic was seen.

### What was tried, on the built server
- 48,000 random batches, reports, repeats, and full, short and void corrections, for six customers at once, with many ties and four restarts. Every status, and 504 readings of the balance, the usage and the list, matched a separately written model.
- Odd numbers, times, reasons, paths, cursors and tokens, and misspelt, repeated or null fields. Each route with each kind of caller, and a revoked key.
- Eight callers racing for one id or revision, and five racing with successive short corrections. Eight kills while busy lost none of 8,729 acknowledged corrections.
- Data files cut short, altered, removed, replaced while in use and reached through a link, and a second server on the same folder. Full memory, but not a full disk.
- One customer with 2,000 of the largest batches and a million uses. A restart took 2 s, and a balance 80 ms, or 4 s just after a batch's correction.

### Bug
1. **A short correction is called "different" from the same one sent in full** (minor: nothing stored is wrong).
   - Input: issue batch A with 100 credits. Send `{"revision": 2, "reason": "x", "credits": 80}`, which gets 409 `previous_revision_missing`. Send it in full, as that reply advises, with A's other four fields: 201. Then retry the short one.
   - Right answer: 409 `previous_revision_missing`, which README.md and NOTES.md both promise until revision 1 is stored, or else 200 as a repeat. README.md keeps `revision_reused` for other contents or another reason.
   - What it did: 409 `revision_reused`, "a different correction has that revision", which tells sales that their change wasn't made, though it stands. After `{"revision": 1, "reason": "x", "credits": 90}`, the very same request gets 200. A test in src/main.tests expects `revision_reused` here, so the owner may prefer to change the documents.

### For the owner to decide
Each was seen. They're documented choices or the server library's ways, so they aren't counted as bugs.
1. **A mistyped id in a report's correction charges the customer twice.** After `job-1` reported 80, a correction to 8 sent to `job1` got 201, and `spent` became 88. A correction may come before its report, so the reply looks like any other.
2. **A short correction can't skip a revision,** though the ticket doesn't forbid it (the open question in NOTES.md). With revision 10 standing, a short revision 20 gets 409. A short revision 1 gets 201 and changes no balance. After a void at revision 4, a short revision 6 gets 400, which a client won't retry, but the same request gets 201 once a full revision 5 has come.
3. **Among batches that expire together, the id can decide whether a use is paid.** A (render and search) and B (render only) had 100 credits each, and the same kind and dates. Render's use of 100 emptied A, so search's 100 the next day went unpaid, and all of B lapsed.
4. **Paging through usage can repeat or miss a use whose time is corrected meanwhile.** With u0 to u3, the first page was u3, u2. After u3 was moved earlier and u0 later, the second was u1, u3. Nothing warns a client that's adding up the pages.
5. **When memory is full, large reads fail,** though NOTES.md says that reads still work. With `STET_MEMORY=512M`, about 58,000 short corrections of the largest batches filled it. Another customer's balance of 2,000 such batches then got 503, as did a page of 500 corrections. Small reads and repeats worked.
6. **Reads have no rate limit.** Of 40 simultaneous balances for the largest customer, just after a batch's correction, 20 got 504 after 30 s and 5 got 429. Another customer's calls stayed under 50 ms.
7. **A journal that loses its end after a kill still opens.** With its last 1,500 bytes cut off by hand, it started without nine acknowledged corrections, and logged only an incomplete line. After a clean stop, the same cut is refused.

## 6 January 2027, second review, at 8221558
One bug, which needs full memory. No balance or payment was wrong, nothing acknowledged was lost, and no panic was seen. The code hasn't changed since the review above, so its bug and its questions are still open.

### What was tried, on the built server
- Data written in turn by the builds of f8befec, 2407f63 and 444cbee, and opened by today's after a kill or a clean stop. Keys, cursors and repeats carried over. Once there were corrections, the first two builds refused the data and left it usable, as README.md says.
- On that data, 30,000 uses for three customers, 40% of them at one moment so that checkpoints fall among ties, and 868 full, short and void corrections. 954 balances, and over 100 walks through all of a customer's usage, matched a separately written model.
- A full disk, imitated by a limit on file size and by failing the server's writes, and syncs that fail, each with six callers. It answered 507 or 503, recovered by itself, kept just what it had acknowledged after a kill, and counted each retry once. Neither imitation lets the reserve give room back, so replacing a key on a really full disk wasn't tried.
- Corrections, voids, new keys and restarts while memory is full.
- 100,000 customers with keys, 200 of them with 3,000 uses that came newest first. Three million uses of 50 products, newest first, for a customer with 2,000 batches. Their balance took 12 s just afterward.
- Twenty odd settings for tokens and data, odd queries and methods, bodies that are chunked, compressed, doubled, deep or cut short, and 400 bad keys in a row. No key or token was in the log or the data files.

### Bug
1. **With memory full, an accepted correction can leave a customer with no balance and no usage** (moderate: nothing stored is wrong, and it takes a large customer). Unlike item 5 above, this is a small read that worked with memory full until the correction came.
   - Input: start with `STET_MEMORY=256M`. Give customer a 2,000 batches of 100 credits, b0 to b1999, with the same dates, and 500,000 uses of 1 credit, a second apart. Send customer b's reports, with ids of 64 characters, until they get 507. Now a's balance gets 200 in 10 ms. Give b0 a later expiry by a short correction, which gets 201. At once, send b's reports until they get 507 again, as a product that retries would. Then read a's `balance`, and `usage?limit=1`.
   - Right answer: 200, with 200,000 spent and 300,000 unpaid. NOTES.md says that such a correction may be saved when memory is full, and that "reads and repeats still work".
   - What it did: both got 500 `over_cpu`, "ask for less at a time", with no other caller, and still did 90 s later. `/healthz` and b's balance got 200.
   - It was seen in three of four setups. One had just 24 batches and 3.2 million uses, and no report after the correction. A restart cleared two of them within 20 s. The other, which had five such corrections, still failed after a restart, and worked with more memory.

### For the owner to decide
Each was seen. They're documented choices or the server library's ways, so they aren't counted as bugs.
1. **A mistaken query gets 200, and the answer to another question.** `balance?until=2026-01-02T00:00:00Z` gave today's balance, and `usage?at=TIME`, `usage?from=TIME` and `usage?product=search` each listed every use. The two routes name their time differently, and `from` beside `until` looks like the start of a period, so someone who adds up a month that way counts the earlier months too.
2. **A batch for a misspelt product looks usable, and pays for nothing.** 100 credits for `Render` got 201, though only `render` has a token. After render used 60, the balance had `available` 100 and `unpaid` 60.
3. **A use that's dated a little ahead is in the usage, but not yet in the balance.** With a report 4 minutes ahead, the usage showed all 100 of a batch's credits paid out, while the balance showed `spent` 0 and `available` 100.
4. **Batches issued by mistake use up the limit for good.** After 2,000 were issued and all voided, the balance had no batches, and a new one got 409 `too_many_batches`. The only way to give that customer credits is to bring back a void id.
5. **`/healthz` gets 200 while every new report gets 507,** whether it's the disk or memory that's full. A monitor that watches only that won't see that usage is being turned away.
