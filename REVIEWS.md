# Reviews

## 2027-01-07, of caa7399

One bug, which misleads a rider but leaves the totals right. The examples use README.md's tariff from
2026-11, in UTC, and rides of 20 minutes unless it says otherwise.

### Bug: a statement shows a pass as valid after its month has ended
- **Input:** Ann rides on 30 November at 18:00, 20:00 and 22:00, and on 1 December at 08:00. She reads
  `GET /me/bills/2026-11`.
- **Right answer:** her day pass has a `valid_until` of `2026-12-01T00:00:00.000Z`. NOTES.md says that "a
  pass ends with its month", which the owner settled, and that a pass covers a ride that "started while
  the pass was valid".
- **What it did:** `valid_until` is `2026-12-01T18:00:00.000Z`, and yet the 08:00 ride is charged a single
  fare of 300. So her own statement says that she was charged while she held a pass. It's worse with a
  longer one. With a 30-day pass for 2,000 cents added to the tariff, and a ride at 10:00 each day from 24
  to 30 November, she's told that it's valid until 24 December, and is charged 300 on 1 December.

### Gaps for the owner to decide
README.md or NOTES.md names or allows each of these. All were seen on the built server.

1. **`order=highest` can miss a rider without warning, even one whose total fell.** The totals are
   1,000, 900, 600 and 300. After a first page with `limit=1`, void the 900 ride and have it reported
   again at 80 minutes, for 800. The rest of the list is 600 and 300, with a null `next`. NOTES.md allows
   that, but README.md only warns of a rider who moves up. That happens too: a rider who was charged
   43,200 between pages was never shown.
2. **An `order=highest` walk can be cut off.** Of 327 `next`s that were read while eight corrections at a
   time were being sent, 5 got `bad_from`, with the clock untouched. With a rider who was still to come
   refunded after every page, page 196 got 431.
3. **`order=highest` fails once memory is full.** With `STET_MEMORY=128M`, 10,000 riders and new rides
   getting 507, it got 503 even with `limit=10`, while the plain list worked. At 64M, every login and
   password change got 503 too, even after a restart, so the steps after a leak need more memory first.
4. **A thief's prices can lie in wait.** No route lists the months that have been given prices. A fare of
   1 cent that's set for 2029-07 outlasts a later `PUT /tariffs/2027-02`, and only reading 2029-07 or a
   later month shows it. README.md says to check "the coming months", and once one begins it's too late.
5. **The log doesn't always name a dock.** Step 4 after a leak relies on that, for keys that can't be
   listed. `République` is logged as `R~c3~a9publique`, and a name of 100 letters as its first 46 and a
   hash, which isn't enough to revoke its key.
6. **Already settled, and as described:** one journey under two ids is charged twice, six rides in ten
   hours across a month's end cost two day passes, the 1,001st ride is refused, and a mistake in this
   month's prices can't be mended.

### What else was tried, and held
- 1,200 bills on 30 drawn tariffs, with ties, free passes, edges to the microsecond, repeats and
  corrections, against a separate brute-force search. Each month was then paged by `order=highest`, with
  voids and kills between pages. A month of 10,000 riders came in the right order too.
- Odd times, months, ids, reasons, names, passwords, JSON and queries. A `from` that isn't UTF-8 gets 400
  `bad_request` where NOTES.md says `bad_from`, which does no harm.
- Strangers, riders and docks on routes that aren't theirs, and starts with odd operators and time zones.
- Sixteen callers with repeats and voids through six kills, which lost and doubled nothing. Each data
  file cut short or removed, which either lost nothing or stopped the start. A linked data folder, and a
  second server on the same one.
- Four riders' months of nearly 1,000 rides on the hardest tariff. Of their last 240 reports, sent at once,
  90 got 503 `busy` and 10 got 500 from the server library's CPU limit. One rider's were sent again, and
  each was then charged once. A fifth rider never waited more than 0.1 seconds.

A full disk and a clock that's set back weren't tried on the built server.
