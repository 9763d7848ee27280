# Notes

## Rules that must always hold
README.md says, by these numbers, what's proved of each and what's only tested.

### A rider's bill
1. A month's charges, less its refunds, are exactly what the cheapest mix of passes and fares would have
   cost for the rides that *stand*, to the cent. Those are the ones that haven't been voided, with their
   corrected ends.
2. The total doesn't depend on when the rides were reported or corrected, or in which order.
3. No ride is charged twice.
4. No charge is more than a single fare for the ride as it was reported, and a charge never changes once
   it's made.
5. A correction never raises a total, is refunded once, and is never lost or undone by a repeat, a crash
   or a restart.
6. The passes and fares on a statement cover the rides that stand, and add up to the charges less the
   refunds.
7. No pass is shown as valid at a time when it wouldn't cover a ride. The one exception, for clocks that
   go back into the old month, is under "Passes and fares".

### A month's totals
8. Following the pages never shows a rider twice, in either order.
9. With `order=highest`, the first page has the month's highest totals, in order, and following the pages
   shows each rider who had a bill when the first was read.
10. Reading the totals changes no bill, and only the operator can read them.

### Access
11. Only a dock can put a ride on a bill, only the operator can correct one or set prices, and no other
    rider can see a rider's rides or corrections.
12. Nobody can join before the operator has an account.
13. Once a password has been changed or an operator replaced, the old password and tokens can do nothing,
    even after a crash or a restart.
14. Every key that's been issued since there was a list of docks is in it for as long as it works, and no
    longer.

## Other rules
These are the ones that neither SPEC.md nor README.md gives.

### Prices
- A tariff's fares and passes all have different names. It has one price for extra minutes, whichever
  fare or pass the ride is on.
- A month's prices are fixed once it has begun, unless it has none, not even an earlier month's. A ride
  that's charged in it or in a later month makes it count as begun, even if the clock is set back.
  Sending the tariff that was set for it again is accepted, and changes nothing.
- A month is in `GET /tariffs` once prices are set for it, even if they're the month before's.

### Passes and fares
- A ride belongs to the month in which it started, and a pass covers it if it started while the pass was
  valid. A day pass that starts at 08:00 doesn't cover a ride at 08:00 the next day.
- A minute counts as soon as it has begun.
- A ride that a pass covers still goes on a single fare if that's cheaper than its extra minutes.
- The passes on a bill may be swapped for others as more rides come in. Where two covers cost the same,
  which is shown doesn't depend on the order of the reports. A free pass may be shown even though no ride
  needs it.
- If the clocks go back from just after a month's end into it, as they last did in Newfoundland in 2009,
  its passes end at the first midnight. On a bill with a ride that stands in the repeated time, they end
  at the second, so they're also shown as valid for the moments that belonged to the next month.

### Reports
- The id alone says whether two reports are one ride, so the same journey under a new id is a second ride.
  A report with the id, rider and times that were first reported is a repeat. It gets the first receipt
  and changes nothing, even if the ride has been corrected, the clock has been set back or newer time zone
  data would put it in another month. With any other rider or times, even the corrected end, it gets
  `id_in_use`. A voided ride's id stays taken.
- A new ride can't start in the future, or end more than five minutes in it (`in_future`).
- A ride can be reported however late, so no month's bill is ever closed.

### Corrections
- A correction prices its month afresh by the bill's own tariff, however old that is.
- A correction repeats an earlier one if it voids the same ride, or gives it the same end. It gets the
  first receipt even after later corrections, and even if its reason is empty, too long or left out. The
  first reason stays.
- One with a null, an unknown field or a value of the wrong type gets 400, even as a repeat. Any other
  that isn't a repeat is refused, and nothing is saved, by the first of these that applies: its reason
  isn't 1 to 200 bytes, or it doesn't have exactly one of `"void": true` and `ended_at` (400); no ride has
  the id (`unknown_ride`); the ride is void (`voided`); the end is before the start (`bad_length`); the end
  isn't earlier than the present one (`not_shorter`).
- A ride that's shortened and then voided keeps its corrected end and its `reported_ended_at`, and gains
  `void`.
- A rider's reports and corrections take turns. One that has waited 20 seconds gets 503 `busy`.

### A month's totals
- A rider whose rides are all voided stays in the totals, with 0 `rides`.
- With `order=highest`, equal totals are in the order of the riders' ids.
- An empty `order` or `from` is as if there were none. Case matters in an `order`, and a bad one gets
  `bad_order` whatever `from` is.
- A `next` is only for its own month, where it still works after any number of pages, rides, corrections,
  restarts or changes of the clock. In the plain list, a rider whose first ride of the month comes in
  meanwhile may belong on a page that's already been read.

### Accounts and keys
- A password change is refused (`bad_password`) with 403 if the old one is wrong, and with 400 if the new
  one is the same, or is one that joining would refuse. Any two that contain a NUL count as the same.
- A start whose `OPERATOR_NAME` is a new name, or a working operator's, makes that account the only
  operator. Case doesn't matter in an account's name.
- A start that names no working operator and can't add one changes nobody's access, and logs a warning if
  the name is set. It only fails if there are no accounts yet.
- If an earlier build left several operators, a start that names one of them fails unless it can save the
  end of the others' access.
- A former operator's name stays taken, and a login with it is refused as a wrong password is.
- Docks' names are case-sensitive, and they're listed in the order of their bytes, so capitals come first.
