# Reviews

## 2027-01-07, of caa7399

One bug, which misleads a rider but leaves the totals right. The examples use README.md's tariff from
2026-11, in UTC, and rides of 20 minutes unless it says otherwise.

### Bug: a statement shows a pass as valid after its month has ended
- **Input:** Ann rides on 30 November at 18:00, 20:00 and 22:00, and on 1 December at 08:00. She reads
  `GET /me/bills/2026-11`.
- **Right answer:** her day pass has a `valid_until` of `2026-12-01T00:00:00.000Z`. NOTES.md says that "a
  pass ends with its month", which the owner settled, and that a pass covers a ride that "started while
  the pass was valid".
- **What it did:** `valid_until` is `2026-12-01T18:00:00.000Z`, and yet the 08:00 ride is charged a single
  fare of 300. So her own statement says that she was charged while she held a pass. It's worse with a
  longer one. With a 30-day pass for 2,000 cents added to the tariff, and a ride at 10:00 each day from 24
  to 30 November, she's told that it's valid until 24 December, and is charged 300 on 1 December.

### Gaps for the owner to decide
README.md or NOTES.md names or allows each of these. All were seen on the built server.

1. **`order=highest` can miss a rider without warning, even one whose total fell.** The totals are
   1,000, 900, 600 and 300. After a first page with `limit=1`, void the 900 ride and have it reported
   again at 80 minutes, for 800. The rest of the list is 600 and 300, with a null `next`. NOTES.md allows
   that, but README.md only warns of a rider who moves up. That happens too: a rider who was charged
   43,200 between pages was never shown.
2. **An `order=highest` walk can be cut off.** Of 327 `next`s that were read while eight corrections at a
   time were being sent, 5 got `bad_from`, with the clock untouched. With a rider who was still to come
   refunded after every page, page 196 got 431.
3. **`order=highest` fails once memory is full.** With `STET_MEMORY=128M`, 10,000 riders and new rides
   getting 507, it got 503 even with `limit=10`, while the plain list worked. At 64M, every login and
   password change got 503 too, even after a restart, so the steps after a leak need more memory first.
4. **A thief's prices can lie in wait.** No route lists the months that have been given prices. A fare of
   1 cent that's set for 2029-07 outlasts a later `PUT /tariffs/2027-02`, and only reading 2029-07 or a
   later month shows it. README.md says to check "the coming months", and once one begins it's too late.
5. **The log doesn't always name a dock.** Step 4 after a leak relies on that, for keys that can't be
   listed. `République` is logged as `R~c3~a9publique`, and a name of 100 letters as its first 46 and a
   hash, which isn't enough to revoke its key.
6. **Already settled, and as described:** one journey under two ids is charged twice, six rides in ten
   hours across a month's end cost two day passes, the 1,001st ride is refused, and a mistake in this
   month's prices can't be mended.

### What else was tried, and held
- 1,200 bills on 30 drawn tariffs, with ties, free passes, edges to the microsecond, repeats and
  corrections, against a separate brute-force search. Each month was then paged by `order=highest`, with
  voids and kills between pages. A month of 10,000 riders came in the right order too.
- Odd times, months, ids, reasons, names, passwords, JSON and queries. A `from` that isn't UTF-8 gets 400
  `bad_request` where NOTES.md says `bad_from`, which does no harm.
- Strangers, riders and docks on routes that aren't theirs, and starts with odd operators and time zones.
- Sixteen callers with repeats and voids through six kills, which lost and doubled nothing. Each data
  file cut short or removed, which either lost nothing or stopped the start. A linked data folder, and a
  second server on the same one.
- Four riders' months of nearly 1,000 rides on the hardest tariff. Of their last 240 reports, sent at once,
  90 got 503 `busy` and 10 got 500 from the server library's CPU limit. One rider's were sent again, and
  each was then charged once. A fifth rider never waited more than 0.1 seconds.

A full disk and a clock that's set back weren't tried on the built server.

## 2027-01-07, a second review, of ec4c0ed

No new bug. The code is as it was for the review above, so its bug and gaps still stand. This one looked
where that didn't, on the built server, and its examples use the same tariff.

### Gaps for the owner to decide
None of these breaks a rule in SPEC.md, README.md or NOTES.md, but each could cost someone.

1. **A dock that follows README.md loses rides when its key is replaced.** It's told to send a report
   again after no reply, a 5xx or `in_future`. But from the moment that a new key is issued, as in step 3
   after a leak, its reports get 401, even ones that were under way. Nothing records them, and no step
   says to send them again. One that was sent again with the new key was charged as usual.
2. **Prices for a past month can't be taken back.** `PUT /tariffs/2026-02`, as a slip for 2027-02, gets
   200. It prices February to October 2026 for good, and 2027-02 stays as it was. A thief can do the same:
   after `PUT /tariffs/1999-01`, a made-up ride in April 2003 was charged 40,800. Step 5 after a leak only
   checks the coming months, and no route lists the months that have bills, so step 6 means reading each.
3. **One ride charged while the clock is ahead freezes the prices.** With the server's clock in January
   2037, a ride in that month was charged, and then voided. With the clock right again, and after a
   restart, `PUT /tariffs/2027-03` got 409 "That month has begun". No price can change before 2037-02.
4. **One pass covers any number of bikes at once.** Twenty rides of 55 minutes by one rider, all from
   10:00 on 20 December, came to 800, where single fares are 11,000. So a group can share an account, and
   `order=highest` won't bring it to the top. Neither SPEC.md nor NOTES.md mentions rides that overlap.
5. **A misspelt query name is ignored.** `?Order=highest` and `?sort=highest` get 200 and the plain list,
   which looks like a ranking but isn't. A cursor that's sent as `?next=` gets the first page again.
6. **A first start without `OPERATOR_NAME` serves anyway,** with a line in the log, though NOTES.md reads as
   if it would refuse. A stranger then joined as `city`, and the next start, with `OPERATOR_NAME=city`, had
   no operator. It logged its warning, and the cure is another name.

### What else was tried, and held
- **A full disk,** made by failing the server's writes past a quota. New rides got 507, and repeats, bills,
  corrections, revoking a key and changing the password all worked, through kills too. Riders' logins
  got 507 after about 1,200 more, while the operator's still worked. No charge that had a receipt was lost.
- **A clock that's moved,** across a month's start in Paris and then 11 days back, with kills. The prices
  stayed fixed, repeats got their receipts, and old tokens and keys stayed ended.
- **Upgrades** from builds of 2df91b4 and 91457b0, each after a clean stop and after a kill. Bills, tokens
  and keys carried over, and old rides could be corrected. Both builds then refused the data and left it
  whole. Odd queries with no `order` got the same answers as from 91457b0.
- **The data folder** removed, moved, swapped or overwritten while in use. Writes got 503 from the first or
  the second on. Six copies that were made under load each started, with every charge from before the copy.
- **Stops and hang-ups:** 12,785 rides from 16 callers, through six SIGTERMs and six new keys, and 600
  reports whose caller hung up and sent them again. Nothing was lost or doubled.
- **Each of the 598 time zones,** a microsecond either side of 25 months' starts, against Python reading
  the same zone data. Ten of them were also tried back to 2008, and with rides in the year 0.
- **`Idempotency-Key`** on reports, keys, joins, logins, logouts and password changes. None brought back an
  ended token or showed a key twice.
- **A thief who issued 6,553 keys** while the password was changed. Each was listed, logged and revocable.
  A dock with an odd name, such as a rider's id or `a%2Fb`, was either refused or got a key like any other.
- **Size:** four months of 1,000 rides on five kinds of pass, with one core and 128 MB, where no report took
  0.4 seconds. A bill with 6,000 voided rides took about 0.1 seconds for a report and its void. Memory was
  140 to 430 bytes a ride on ordinary tariffs, and 2,200 on the largest with one ride to a bill.
