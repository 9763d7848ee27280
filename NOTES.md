# Notes

## Open questions about the spec
Nobody could be asked, so each of these has an answer for now.
- **How is the money collected?** The spec names no payment provider. A charge is an entry in the
  rider's bill for the month, and the operator reads the bills to collect them.
- **Does a pass run on into the next month?** No. The spec prices "that month's rides", so each month
  is covered by itself. A weekend that straddles two months can cost two passes.
- **What do minutes past the included ones cost?** One price per minute for the whole tariff,
  whichever fare or pass the ride is on.
- **Can prices change in the middle of a month?** No, or a late ride could cost something else than
  one that was reported on time. A mistake in the current month's prices can't be corrected.
- **What makes two reports the same ride?** The id that the dock gives it. The same journey under a
  new id is a second ride, since one rider may take out two bikes.

## Rules that must always hold
1. What I'm charged for a month is exactly what the cheapest mix of passes and fares would have cost
   me, to the cent.
2. My total doesn't depend on when my rides were reported, or in which order.
3. I'm never charged twice for one ride.
4. No ride costs me more than a single fare for it would have, and a charge never changes once it's
   made.
5. The passes and fares that I'm shown cover my rides, and add up to what I was charged.
6. Only a dock can put a ride on my bill, only the operator can set prices, and no other rider can
   see my rides.
