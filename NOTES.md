# Notes

## Open questions about the spec
Nobody could be asked, so each of these has an answer for now.
- **How is the money collected?** The spec names no payment provider. A charge is an entry in the
  rider's bill for the month, and the operator reads the bills to collect them.
- **Does a pass run on into the next month?** No. The spec prices "that month's rides", so each month
  is covered by itself. A weekend that straddles two months can cost two passes.
- **What do minutes past the included ones cost?** One price per minute for the whole tariff,
  whichever fare or pass the ride is on.
- **Can prices change in the middle of a month?** No, or a late ride could cost something else than
  one that was reported on time. A mistake in the current month's prices can't be corrected.
- **What makes two reports the same ride?** The id that the dock gives it. The same journey under a
  new id is a second ride, since one rider may take out two bikes. So a ride is charged twice if both
  of its docks report it under their own ids, and one isn't charged if another dock has used its id.
  The alternative is to know a ride by its rider and times, or by a bike's number.
- **May a rider's month have a limit?** It holds 1,000 rides, since the search's time can grow with the
  cube of their number. More are refused (`too_many_rides`), so past that limit rules 1 and 2 don't
  hold: the order of the reports decides which are charged. The alternative is a higher limit, with
  slower reports near it.
- **How is a wrong ride taken back?** It can't be. A bike that's badly docked for a week is charged for
  every minute, and a stolen dock key's rides stay on the bills. The alternative is a credit that the
  operator enters, or a most that one ride can cost.
- **How does an operator lose access?** They can't. An account can't be closed or its password changed,
  a new `OPERATOR_PASSWORD` is ignored, and a new `OPERATOR_NAME` adds a second operator. So a leaked
  password can issue dock keys for good. The alternative is routes to change a password and to disable
  an account.
- **How long are bills kept?** For good, and in memory, where a gigabyte holds about four million rides
  before new ones are refused. The alternative is to keep them on disk, or to close old months.

## Rules that must always hold
1. What I'm charged for a month is exactly what the cheapest mix of passes and fares would have cost
   me, to the cent.
2. My total doesn't depend on when my rides were reported, or in which order.
3. I'm never charged twice for one ride.
4. No ride costs me more than a single fare for it would have, and a charge never changes once it's
   made.
5. The passes and fares that I'm shown cover my rides, and add up to what I was charged.
6. Only a dock can put a ride on my bill, only the operator can set prices, and no other rider can
   see my rides.

## Other rules
- A ride belongs to the month in which it started, and a pass covers it if it started while the pass
  was valid. A day pass that starts at 08:00 doesn't cover a ride at 08:00 the next day.
- A minute counts as soon as it has begun.
- A ride that a pass covers still goes on a single fare if that's cheaper than its extra minutes.
- The passes on a bill may be swapped for others as more rides come in. Where two covers cost the
  same, which is shown doesn't depend on the order of the reports.
- A ride can be reported however late, so no month's bill is ever closed.
- A free pass may be shown on a bill even though no ride needs it.
- A repeat gets its first receipt even if the clock has been set back, or newer time zone data would
  put the ride in another month.
- A report is refused, and nothing is saved, if the month has no prices (`no_tariff`), the rider is
  unknown (`unknown_rider`), or its id was used with another rider or other times (`id_in_use`). Ids
  are shared by all docks.
- A new ride can't start in the future, or end more than five minutes in it (`in_future`). It lasts
  from 0 seconds to 366 days (`bad_length`).
- A month that has begun can be given prices only if it has none, not even an earlier month's. Once a
  ride in it or in a later month has been charged, it counts as begun even if the clock is set back.
  Sending the tariff that was set for it again is accepted, and changes nothing.
- The time zone is saved, so a restart without `TIME_ZONE` keeps it. Once there is a tariff, the server
  won't start with another.
- A tariff has 1 to 8 fares and up to 8 passes, with different names. A price is at most 100,000,000
  cents.
- A dock has one key, and issuing another ends it. Names are case-sensitive, and revoking the key of a
  dock that has none succeeds.
- A `from` that isn't the `next` of one of that month's pages starts the list of totals again.
