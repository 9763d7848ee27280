# Notes

## Open questions about the spec
- When does a pass end if the clocks go back from just after the month's end into it, as they last did in
  Newfoundland in 2009? Rules 5 and 13 then clash. Here it's the first midnight, unless the bill has a ride
  that stands in the repeated time, and then it's the second. A pass that spans the change is then shown as
  valid during a time that belongs to the other month.

## Rules that must always hold
A rider's:

1. My charges for a month, less my refunds, are exactly what the cheapest mix of passes and fares would
   have cost me for my rides that *stand*, to the cent. Those are the ones that haven't been voided,
   with their corrected ends.
2. My total doesn't depend on when my rides were reported or corrected, or in which order.
3. I'm never charged twice for one ride.
4. No charge is more than a single fare for the ride as it was reported, and a charge never changes
   once it's made.
5. The passes and fares that I'm shown cover my rides that stand, and add up to my charges less my
   refunds.
6. Only a dock can put a ride on my bill, only the operator can correct one or set prices, and no
   other rider can see my rides or my corrections.

The operator's:

7. Once I've changed a password or replaced an operator, the old password and tokens can do nothing,
   even after a crash or a restart.
8. Every key that's been issued since there was a list of docks is in it for as long as it works, and
   no longer.
9. Following the pages of a month's totals never shows me a rider twice, in either order.

Both of theirs:

10. A correction never raises a total, is refunded once, and is never lost or undone by a repeat, a
    crash or a restart.

The operator's, of a month's totals:

11. With `order=highest`, the first page has the month's highest totals, in order. Following the pages
    shows me, exactly once, each rider who had a bill when I read the first.
12. Reading the totals changes no bill, and only I can read them, in either order.

A rider's, of a statement:

13. No pass is shown as valid at a time when it wouldn't cover my ride.

The operator's, of a first start:

14. Nobody can join before I have my account.

## Other rules
- A charge or a refund is an entry in the rider's bill for the month. No money moves here.
- A tariff has one price for extra minutes, whichever fare or pass the ride is on.
- A month is in `GET /tariffs` for good once prices are set for it, even if they're the month before's.
- A month's prices are fixed once it has begun, even if they're a mistake.
- The dock's id alone says whether two reports are one ride. So the same journey under a new id is a
  second ride, and one isn't charged if another dock has used its id.
- A rider's month holds 1,000 rides that stand, and more are refused (`too_many_rides`). Rules 1 and 2
  are about the rides that it holds. There's no limit on its voided rides or its corrections.
- Bills are kept for good, in memory.
- A correction prices its month afresh by the bill's own tariff, however old that is.
- A correction repeats an earlier one if it voids the same ride, or gives it the same end. It gets the
  first answer even after later corrections, and even if its reason is empty, too long or left out. The
  first reason stays.
- A ride that's shortened and then voided keeps its corrected end and its `reported_ended_at`, and
  gains `void`.
- Any other correction is refused, and nothing is saved, by the first of these that applies: its
  reason isn't 1 to 200 bytes, or it doesn't have exactly one of `"void": true` and `ended_at` (400); no
  ride has the id (`unknown_ride`); the ride is void (`voided`); the end is before the start
  (`bad_length`); the end isn't earlier than the present one (`not_shorter`).
- A correction with a null, an unknown field or a value of the wrong type gets 400, even as a repeat.
- A dock's report is compared with the ride as it was first reported. So its repeat gets the first
  receipt and undoes no correction, one with the corrected end gets `id_in_use`, and a voided ride's id
  stays taken.
- A rider's reports and corrections take turns. One that has waited 20 seconds gets 503 `busy`, and can
  be sent again.
- A rider whose rides are all voided stays in the month's totals, with 0 `rides`.
- A ride belongs to the month in which it started, and a pass covers it if it started while the pass
  was valid. A day pass that starts at 08:00 doesn't cover a ride at 08:00 the next day.
- A minute counts as soon as it has begun.
- A ride that a pass covers still goes on a single fare if that's cheaper than its extra minutes.
- The passes on a bill may be swapped for others as more rides come in. Where two covers cost the
  same, which is shown doesn't depend on the order of the reports.
- A ride can be reported however late, so no month's bill is ever closed.
- A free pass may be shown on a bill even though no ride needs it.
- A repeat gets its first receipt even if the clock has been set back, or newer time zone data would
  put the ride in another month.
- A report is refused, and nothing is saved, if the month has no prices (`no_tariff`), the rider is
  unknown (`unknown_rider`), or its id was used with another rider or other times (`id_in_use`). Ids
  are shared by all docks.
- A new ride can't start in the future, or end more than five minutes in it (`in_future`). It lasts
  from 0 seconds to 366 days (`bad_length`).
- A month that has begun can be given prices only if it has none, not even an earlier month's. Once a
  ride in it or in a later month has been charged, it counts as begun even if the clock is set back.
  Sending the tariff that was set for it again is accepted, and changes nothing.
- The time zone is saved, so a restart without `TIME_ZONE` keeps it. Once there is a tariff, the server
  won't start with another.
- A tariff has 1 to 8 fares and up to 8 passes, with different names. A price is at most 100,000,000
  cents.
- A dock has one key, and issuing another ends it. Names are case-sensitive, and revoking the key of a
  dock that has none is refused (`no_key`). The list of docks is in the order of their names' bytes,
  so capitals come first.
- A month's totals are in the order of the riders' ids, unless `order` is `highest`, and equal totals
  are in that order even then. An empty `order` is as if there were none. Any other is refused
  (`bad_order`), whatever `from` is, and case matters.
- A `from` that isn't the `next` of one of that month's pages of totals, in the same order, is refused
  (`bad_from`). An empty one means the first page. A `next` still works after any number of pages,
  rides, corrections, restarts or changes of the clock. In the plain list, a rider whose first ride of the
  month comes in meanwhile may belong on a page that's already been read.
- A password change is refused (`bad_password`) with 403 if the old one is wrong, and with 400 if the
  new one is the same, or is one that joining would refuse. Any two that contain a NUL count as the
  same.
- `OPERATOR_PASSWORD` is only an account's first password. A start whose `OPERATOR_NAME` is a new name,
  or a working operator's, makes that account the only operator. Case doesn't matter in a name.
- A start that names no working operator and can't add one changes nobody's access, and logs a warning
  if the name is set. That includes a new name when the disk is full. Only a store with no accounts
  yet refuses to start, whether the name is missing or empty, or it or the password is refused.
- If an earlier build left several operators, a start that names one of them fails unless it can save
  the end of the others' access.
- A former operator's name stays taken, and a login with it is refused as a wrong password is.
- A dock's key outlasts any change of password or operator.
