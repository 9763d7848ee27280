# Best Price Ride Capping

An HTTP service that charges pay-as-you-go bike riders what the cheapest mix of passes and single
fares would have cost them in hindsight. Docks report finished rides. After each one, the service
finds the cheapest way to cover that rider's month, and charges only the increase. That holds for up
to 1,000 rides in a rider's month, not counting voided ones. Any more are refused, so which of them are
charged then depends on the order of the reports. The operator can void or shorten a wrong ride, and
the rider is refunded the difference.

A pass can start at any moment, and passes can overlap: if a day pass includes more minutes per ride
than a week pass, a rider may earn both. One pass covers a rider's rides even when they overlap, however
many bikes they have out at once. A pass ends with its month, so a weekend that straddles two months can
cost two passes. Its `valid_until` is the end of its length, or the next month's first moment by the
city's clocks if that's earlier. [NOTES.md](NOTES.md) has the finer rules.

## Running it

    stet build
    OPERATOR_NAME=city OPERATOR_PASSWORD='a long password' TIME_ZONE=Europe/Paris tmp/main

It listens on `HOST` and `PORT` (127.0.0.1:8080), and saves its data in the folder `DATA` (data/).
All of the data is also held in memory, at about 200 bytes a ride, and new rides get 507 once it fills
three quarters of `STET_MEMORY` (the machine's memory). `TIME_ZONE` (UTC) says when a month begins. Set
it before the first tariff, since it can't change after that. It's saved, so later starts needn't set it.
Until there's an account, a start without `OPERATOR_NAME` and `OPERATOR_PASSWORD` fails before it listens.
Later starts need neither. `OPERATOR_PASSWORD` is only the account's first password, so setting another
changes nothing.

In another shell, the operator sets prices and gives a dock its key, and a rider joins:

    api=127.0.0.1:8080
    field() { python3 -c "import json, sys; print(json.load(sys.stdin)['$1'])"; }

    city=$(curl -s $api/login --json '{"name": "city", "password": "a long password"}' | field token)
    curl -X PUT $api/tariffs/2026-12 --oauth2-bearer $city --json '{
      "fares": [{"name": "single", "price_cents": 300, "included_minutes": 30}],
      "passes": [{"name": "day", "price_cents": 800, "included_minutes": 60, "valid_minutes": 1440}],
      "extra_minute_cents": 10}'
    dock=$(curl -s -X POST $api/docks/pier/key --oauth2-bearer $city | field key)
    ann=$(curl -s $api/join --json '{"name": "ann", "password": "another long password"}')

Her four rides are charged 300, 300, 200 and 0 cents, and her bill shows a day pass:

    for hour in 10 12 14 16; do
      curl $api/rides --oauth2-bearer $dock --json '{"id": "pier-'$hour'",
        "rider": "'$(echo $ann | field id)'",
        "started_at": "2026-12-05T'$hour':00:00Z", "ended_at": "2026-12-05T'$hour':20:00Z"}'
    done
    curl $api/me/bills/2026-12 --oauth2-bearer $(echo $ann | field token)

## What a dock has to do

**Keep each report until it has a receipt,** which is a 201, or a 200 for a repeat. The service keeps no
refused report, so a ride that the dock drops is never charged. Sending the same report again is always
safe, with any dock's key and however late. A ride's `id` has to be unique across all docks, and the same
each time that it's reported, so start it with the dock's name.

| Reply | What to do |
|-|-|
| None, 408, 429 or any 5xx | Send it again later, and wait longer after each try |
| 401 `bad_key` | Send it again once the dock has its new key. The old one ends as soon as it's replaced or revoked, even for reports that are under way |
| 422 `in_future` | Send it again once the server's clock has passed the ride's end |
| 409 `no_tariff` | Send it again once the operator has set prices for the ride's month |
| 409 `too_many_rides` | Send it again once the operator has voided a ride in that rider's month |
| 409 `id_in_use` | Mend it first. If the id was used for a different ride, give this one a new id. If it's the same ride with other times, it has been charged, and a new id would charge it twice |
| 422 `unknown_rider` | Mend it first, with the `id` that the rider got on joining |
| 400 `bad_length` | Mend it first, with the ride's real start and end |
| Any other | Keep it, and tell the operator. Send it again once the cause is mended |

A report that's waiting for one of these shouldn't hold up the others, since their order changes no total.

## Finding the highest bills

Before collecting a month, the operator gets its ten highest bills:

    curl "$api/bills/2026-12?order=highest&limit=10" --oauth2-bearer $city

For the next ten, send that page's `next` as `from`, with the same `order`. **The first page fixes who is
listed, and in what order.** So you can correct bills as you go, and each rider who had a bill when you read
it is shown exactly once. A `next` doesn't expire. That has two limits, until you read a new first page:

- Later pages go by the totals as they were, while each row has its rider's present figures. So the totals
  on them may be out of order, and a bill that has become the highest stays where it was.
- A rider whose first ride of the month is charged after the first page is left out.

Each of these pages reads the whole month, which takes about 0.2 seconds for 100,000 riders with a
million rides.

## Correcting a ride

The operator voids Ann's first ride, for a refund of 0, since the other three still earn the day pass.
Voiding her last one then refunds 200 cents, though it was charged 0:

    for ride in pier-10 pier-16; do
      curl $api/corrections --oauth2-bearer $city \
        --json '{"ride": "'$ride'", "void": true, "reason": "This ride was not yours."}'
    done

A ride that ran on too long is given its real end. It can be shortened again, or voided, later:

    curl $api/corrections --oauth2-bearer $city --json '{"ride": "pier-12",
      "ended_at": "2026-12-05T12:10:00Z", "reason": "The bike did not lock."}'

The answer looks like `{"ride": "pier-16", "rider": "…", "month": "2026-12", "refund_cents": 200}`. The
month is priced afresh on the rides that *stand*, which are those not voided, with their corrected ends.
Her bill still lists every ride and its charge, and its `corrections` show her each reason and refund.
The month's totals have each rider's `refunded_cents`, which `total_cents` already allows for.

Sending a correction again is safe, so do that after no reply or a 5xx. **A correction can't be undone.**
To charge a voided ride after all, or to another rider, have a dock report it under a new id.

Rides that an earlier build charged can be corrected too. Earlier builds refuse this one's data, so back
up `DATA` before you upgrade if you may want to go back.

## Limits

- A tariff has 1 to 8 fares and up to 8 passes, and a price is at most 100,000,000 cents.
- A ride lasts from 0 seconds to 366 days, and its id has 1 to 100 bytes.
- A rider's month holds 1,000 rides that stand. There's no limit on voided rides or corrections.
- A charge or a refund is an entry on a bill, which is kept for good. No money moves here.

## Routes

| Route | Who | What it does |
|-|-|-|
| `POST /join`, `/login`, `/logout` | Anyone | Accounts. Joining returns the rider's `id`, which docks use |
| `POST /password` | Rider or operator | Takes `password` and `new_password`, ends all of the account's tokens, and returns a new one |
| `GET /tariffs` | Operator | Each month for which prices were set, past or future, oldest first, as `{"months": ["2026-11", …]}` |
| `GET /tariffs/:month` | Anyone | The prices in force that month |
| `PUT /tariffs/:month` | Operator | Sets the prices from that month on |
| `GET /docks` | Operator | Each dock that has a working key, and when that was issued |
| `POST`, `DELETE /docks/:dock/key` | Operator | Issues or revokes a dock's key. Revoking gets 404 `no_key` if there's none |
| `POST /rides` | Dock | Charges a ride: 201, or 200 with the same receipt for a repeat |
| `POST /corrections` | Operator | Voids or shortens a ride: 201, or 200 with the same answer for a repeat |
| `GET /me/bills/:month` | Rider | Their total, savings, passes, rides and corrections |
| `GET /bills/:month/:rider` | Operator | The same, for any rider |
| `GET /bills/:month?order=&from=&limit=` | Operator | Each rider's total, refunds and number of rides that stand, by id or with `order=highest` by total. Another order gets 400 `bad_order`. Pass a page's `next` as `from`, with the same `order`. Any other gets 400 `bad_from` |
| `GET /healthz` | Anyone | Whether the server is ready |

A refusal looks like `{"error": "id_in_use", "message": "…"}`.

**Keys that were issued before `GET /docks` was added can't be listed.** They still work, and can be
revoked by the dock's name. To get such a dock listed, issue it a new key.

## After a leak

1. **Change the password.** That ends the old one, and every token that the account had:

       city=$(curl -s $api/password --oauth2-bearer $city \
         --json '{"password": "a long password", "new_password": "a brand new password"}' | field token)

2. **If the thief changed it first, replace the operator.** Restart with an `OPERATOR_NAME` that no
   account has had, and a new `OPERATOR_PASSWORD`. Every other operator loses access for good. Then log
   in with the new name. If you can't, nobody's access has changed, and the log has a warning: the name
   may be a rider's or a former operator's, the password may have been refused, or the disk may be full.
3. **Go through `GET /docks`,** since docks' keys outlast both of those steps. Revoke the key of each
   dock that you don't know. If one of yours has an `issued_at` that you can't account for, or its key
   may have been seen, issue it a new key, and do the same for any of yours that's missing. If a thief
   has made so many keys that the list gets 503, restart with a higher `STET_MEMORY`.
4. **If the leak may be older than that list,** look for `POST /docks/:dock/key` in the log's `audit`
   lines, which name each dock that was given a key.
5. **Give each of your docks its new key, and have it send again every report that has no receipt.** Its
   reports have been getting 401 since you or the thief ended its old key, and those rides aren't charged
   until it does. Any that were charged already get their first receipt.
6. **Put the coming months' prices right,** before the next month begins. `GET /tariffs` lists every month
   for which prices were set, however far off. Read each with `GET /tariffs/:month`, and `PUT` your own
   prices for each wrong one that hasn't begun. If this month's are the thief's, set next month's too. A
   month stays in the list, and its prices outlast any that you later set for an earlier month. So go
   through the list whenever you change your prices.
7. **Void the thief's rides.** Check the bills before you collect them, and send `POST /corrections` for
   each ride that a stolen key made up. It may be in any month from the first in `GET /tariffs` until now,
   listed or not, and the thief may have set prices for one that's older than any of yours. If such
   rides filled a rider's month, have the docks send the refused reports again. If one took a real
   ride's id, that ride needs a new one.
8. **Look for the thief's corrections.** The log's `audit` lines for `POST /corrections` say when any
   were sent, but not for which rides. So read the `corrections` on each bill, in old months too, for a
   `made_at` that you can't account for. Don't go by `refunded_cents` alone, since a refund may be 0.
9. **Charge those rides again,** since a correction can't be undone. Have a dock report a voided ride
   under a new id. If the thief shortened one, void it first, and have it reported with its real end,
   which is its `reported_ended_at` unless you'd corrected that. The thief's `reason` stays on the bill,
   so tell the rider to ignore it.

## What's proved, and what isn't

[src/promise.stet](src/promise.stet) defines "cheapest". It takes each month alone, so a pass never
covers a ride in the next one. The numbers in brackets are the rules in [NOTES.md](NOTES.md).

**Proved of the stored data,** whichever routes are called:
- A bill's charges less its refunds are what its rides that stand cost with its passes, and no other
  choice of passes, starting at any times, would cost less. [1]
- A bill is priced by the tariff that's in force in its month, and each ride on it started in that
  month. No change alters the prices of a month that has some, and has begun by the server's clock. [1, 2]
- Two bills with the same tariff, on which the same rides stand, have the same total, whatever reports
  and corrections led to them. [2]
- No ride's id is charged twice, on one bill or on two. [3]
- No charge is negative or more than a single fare for the ride as it was reported, and none is ever
  changed. [4]
- No refund is negative, no two are for the same correction, and none is ever changed or removed. Each
  correction stays in effect, and no ride is void or shortened without one. [5]

**Proved of a report:**
- Saving it puts the ride on the reported rider's bill, for the month and amount on the receipt. No
  other ride is added to any bill. [1, 3]
- If the ride is already on one of the rider's bills, saving it again alters nothing, and the receipt
  has the first charge. That's so whichever month the ride would be put in today. [3]
- The search always ends and finds the cheapest passes, so a new ride is priced and added if its month
  has prices, its id is free and its bill has room. [1]

**Proved of a correction:**
- Saving it voids or shortens the ride as asked, and alters no other ride or bill. The bill's total
  never rises, and falls by just the refund in the answer. [1, 5]
- If it has already been made, saving it again alters nothing, and the answer has the first refund. [5]
- Saving accepts a new one if its ride stands, and is voided or given an earlier end that isn't before
  its start. It refuses any other.

**Proved of a statement:**
- It shows just the stored bill's month, passes, rides and corrections. One for a rider who has no bill
  shows nothing to pay. [6]
- Each ride that stands names a fare, or one of those passes that's valid for it, and what it costs on
  that. A voided one names neither, and costs 0. [6]
- A pass's `valid_until` is its start plus its full length, or the month's end if that's earlier. Finding
  the month's end is only tested, and so is that the pass's rides start before it. [6, 7]
- Its total is its charges less its refunds, and also the sum of its passes and its rides' costs. Its
  savings are what single fares for the rides that stand would have cost beyond that, and are never
  negative. [6]
- Any statement that `GET /me/bills/:month` returns is the signed-in rider's, and doesn't depend on
  anyone else's bill. [11]

**Proved of the ranking that `order=highest` uses:**
- Each row names a rider who has a bill that month, with that bill's present total. [9]
- The first page has the month's highest totals, from the highest down, and equal ones go by id. It leaves
  bills out only if it's full, and it then has a `next`. [9]
- Whatever is saved after a first page, by any route, the stored data still tells who had a bill then, and
  what its total was. [9]
- From the place where a page ended, the next has just the riders who come next by those totals, in order.
  If any are left, it gives its own last row as the place to go on from. That a `next` is accepted, and
  leads back to that place, is only tested. [8, 9]

**Where the proofs stop:**
- They assume that the server's libraries work, including the store and sign-in. They say nothing of
  running out of time, memory or stack.
- They don't promise that a request gets its answer. Only pricing a new ride is proved not to crash. For
  the rest, such as a correction, a statement or a ranking, that's only tested.
- They start from an empty store, and nothing checks older rows. Before prices were tied to charges,
  a clock that was set back could have left a bill with a tariff that was then replaced.
- Which month a moment is in is only tested, in summer time too. It comes from the time zone data
  that's built into the program, so a build with newer data could move a ride near midnight to another
  month. The ride then stays on the bill that it was charged to.
- Once a tariff has been replaced or a ride moved like that, it's no longer proved that bills have their
  month's tariff and rides. It's still proved that each is exact by its own tariff, and that no id is
  charged twice.
- The proofs end at a receipt's or a statement's fields. That those are what's sent, as JSON, is only
  tested, and so are a receipt's status and a ride's `minutes`. The same goes for a correction's answer.

**Checked on every change,** and tested: only the operator sets prices, only the operator corrects a
ride, only a dock adds one, and the time zone stays as it is once there are prices. [11] A dock's entry
in the list is only added, altered or removed to match its key. [14] Each new charge or refund is numbered
after all of the earlier ones. [9]

**Checked by the compiler:** the route that lists the totals saves nothing. [10]

**Only tested:**
- That a valid report or correction passes the route's own checks and those on every change, and which
  refusal the others get. That the only receipt sent is the one from saving, and that a repeated
  correction, which usually skips saving, gets its first answer. Drawn reports, corrections, repeats, a
  clock that's set back and power failures are compared with a plain list.
- That a ride is free for as long as a pass is shown as valid, with drawn rides at a month's end in drawn
  time zones. [7]
- That a ride is charged once if its dock does as the table above says, for each refusal that it names by
  its code.
- That `GET /tariffs` has just the months for which prices were set, with drawn prices and restarts, and
  that only the operator can read it.
- That a rider with no rides gets an empty statement, or is refused if the month has no prices.
- That the operator's plain list of totals is right, that `order=highest` sends the ranking's page, and
  that the `rides` and `refunded_cents` in either are right.
- That only the operator can read the totals, in either order, or another rider's bill. No route's reply
  tells another rider or a stranger that someone has ridden or had a ride corrected, though how long it
  takes isn't compared. [10, 11]
- That a replaced password or operator, and their tokens, can do nothing. Drawn password changes, joins
  and restarts are compared with a plain list, and crashes, disk failures and races are simulated. [13]
- That the server never listens before it has an operator, with drawn settings for its first starts. [12]
- That the list of docks has just those whose keys work, as drawn keys are issued and revoked, and
  through crashes and races. The compiler only lets src/docks.stet issue or revoke one. [14]
- That each page of totals goes on from the last, and that any other `from` is refused, with drawn
  rides, voids, restarts and damaged cursors. [8]
- That following the `next`s with `order=highest` shows each rider of the first page's time once. Drawn
  rides, corrections, restarts and changes of the clock are compared with a plain list. Races, crashes,
  damaged cursors and bills that an earlier build saved are tried too. [8, 9]
- That charges and corrections outlast races, crashes and disk failures. [5]
- That rides from before there were corrections can be corrected, on data that an earlier build saved.
- That a restart keeps the time zone, and that one on a full disk still serves bills.
- That the passes shown don't depend on the order of the reports, and that two of a kind don't overlap.

The search is also tested against a model that tries every way of paying, for up to 30 rides and eight
kinds of pass. test/busiest_month.stet sends the built server a month of 1,000 rides, and corrects some.
slow/hardest_month.py does that with the tariff that's hardest to search, where the last rides and the
corrections take about half a second each, and the rides don't hold up other riders. It takes two
minutes, so run it by hand, with `PROGRAM=tmp/main`.
