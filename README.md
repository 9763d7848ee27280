# Best Price Ride Capping

This is an HTTP service for a city's bike scheme. It charges pay-as-you-go riders what the cheapest mix of
passes and single fares would have cost them in hindsight, so they never have to guess whether a pass will
pay off. The operator sets the prices, and docks report finished rides. After each ride, the service finds
the cheapest way to cover that rider's month, and charges only the increase.

## Charging a day's rides

Build the server and start it. The two settings create the operator's account.

```sh
stet build
OPERATOR_NAME=city OPERATOR_PASSWORD='a long password' tmp/main
```

In another shell, with curl and Python 3, the operator sets the prices and gives a dock its key, and Ann
joins. A single fare costs 300 cents, and a day pass costs 800.

```sh
api=127.0.0.1:8080
call() { curl -s -w '\n' "$@"; }
field() { python3 -c "import json, sys; print(json.load(sys.stdin)['$1'])"; }

city=$(call $api/login --json '{"name": "city", "password": "a long password"}' | field token)
call -X PUT $api/tariffs/2026-12 --oauth2-bearer $city --json '{
  "fares": [{"name": "single", "price_cents": 300, "included_minutes": 30}],
  "passes": [{"name": "day", "price_cents": 800, "included_minutes": 60, "valid_minutes": 1440}],
  "extra_minute_cents": 10}' > /dev/null
dock=$(call -X POST $api/docks/pier/key --oauth2-bearer $city | field key)
ann=$(call $api/join --json '{"name": "ann", "password": "another long password"}')
```

The dock reports four of her rides. She's charged until they add up to a day pass, and then no more.

```sh
for hour in 10 12 14 16; do
  call $api/rides --oauth2-bearer $dock --json '{"id": "pier-'$hour'",
    "rider": "'$(echo "$ann" | field id)'",
    "started_at": "2026-12-05T'$hour':00:00Z", "ended_at": "2026-12-05T'$hour':20:00Z"}'
done
```
```text
{"id":"pier-10","month":"2026-12","charged_cents":300}
{"id":"pier-12","month":"2026-12","charged_cents":300}
{"id":"pier-14","month":"2026-12","charged_cents":200}
{"id":"pier-16","month":"2026-12","charged_cents":0}
```

Her statement shows her total, what she saved on single fares, and the pass that she earned. It also lists
her `rides` and any `corrections`.

```sh
statement=$(call $api/me/bills/2026-12 --oauth2-bearer $(echo "$ann" | field token))
for name in total_cents saved_cents passes; do echo "$statement" | field $name; done
```
```text
800
400
[{'name': 'day', 'valid_from': '2026-12-05T10:00:00.000Z', 'valid_until': '2026-12-06T10:00:00.000Z', 'price_cents': 800}]
```

## Correcting a ride

The operator can void a wrong ride. The month is then priced afresh on the rides that *stand*, which are
those that aren't voided, and the rider is refunded the difference. Without Ann's first ride, the other
three still earn the day pass. Without her last one too, they don't.

```sh
for ride in pier-10 pier-16; do
  call $api/corrections --oauth2-bearer $city \
    --json '{"ride": "'$ride'", "void": true, "reason": "This ride was not yours."}' | field refund_cents
done
```
```text
0
200
```

To shorten a ride that ran on too long, send its real end in place of `void`, as in
`"ended_at": "2026-12-05T12:10:00Z"`. It can be shortened again, or voided, later. The rider sees each
reason and refund. Sending a correction again is safe, so do that after no reply or a 5xx. **A correction
can't be undone.** To charge a voided ride after all, have a dock report it under a new id.

## Finding the highest bills

Before collecting a month, the operator can list its ten highest bills. Each total already allows for its
refunds.

```sh
call "$api/bills/2026-12?order=highest&limit=10" --oauth2-bearer $city
```
```text
{"bills":[{"rider":"…","rides":2,"total_cents":600,"refunded_cents":200}],"next":null}
```

For the next ten, send that page's `next` as `from`, with the same `order`. **The first page fixes who is
listed, and in what order,** so you can correct bills as you go, and a `next` doesn't expire. Each row has
its rider's present figures, so the totals on later pages may be out of order. A rider whose first ride of
the month is charged meanwhile is left out, until you read a new first page.

## What's proved, and what's only tested

The numbers are those of the rules in [NOTES.md](NOTES.md), and [src/promise.stet](src/promise.stet)
defines "cheapest". `stet prove --thorough` checks the proofs, and `stet test --thorough --scripts` runs
the tests.

**These are proved:**
- Whichever routes are called, a stored bill's charges less its refunds are the least that any mix of its
  month's passes and fares would cost for its rides that stand. So the same rides come to the same
  total, however they were reported and corrected. Once a month has prices and has begun by the server's
  clock, they never change. [1, 2]
- No ride's id is charged twice. No charge is negative or more than a single fare, and none changes. [3, 4]
- Saving a new report charges it to the right rider, for the amount on its receipt, if the month has
  prices, the id is free and the bill has room. Saving a repeat changes nothing. [1, 3]
- Saving a valid correction voids or shortens its own ride and no other. The total falls by the refund on
  its receipt, which is never negative. It's refunded once, and no later change undoes it. [5]
- A statement shows the stored bill. Each ride that stands is on a fare or a pass that's valid for it, and
  the passes and rides add up to the total. A pass ends after its length, or at the month's end if that's
  earlier. [6, 7]
- A rider's own statement is theirs, and doesn't depend on anyone else's bill. [11]
- With `order=highest`, the first page has the month's highest totals, in order. From where a page ended,
  the next has just the riders who come next, by the totals that the first page found. [8, 9]

**These are checked on every change,** which isn't saved if it breaks one. Only a dock adds a ride, and
only the operator corrects one or sets prices [11]. A dock's entry in the list only changes to match its
key [14]. The compiler checks that reading the totals saves nothing [10].

**These are only tested:**
- A valid request gets past the route's own checks and those on every change, any other gets the right
  refusal, and the reply that's sent has the right status and JSON. That includes a repeated correction,
  which usually skips saving.
- A moment is put in the right month, a month's end is found, and a ride is covered for as long as its
  pass is shown as valid. [7]
- The plain list of totals is right, and so are `rides` and `refunded_cents` in either order. The route
  sends the page that was ranked, and a `next` leads back to where its page ended. [8, 9]
- No reply tells a rider or a stranger about another's rides, and only the operator reads the totals. How
  long a reply takes isn't compared. [10, 11]
- The server has an operator before it listens, replaced passwords and tokens can do nothing, and the list
  of docks has just the keys that work. [12, 13, 14]
- Charges and corrections outlast races, crashes, a failing disk and upgrades. [3, 5]

The proofs assume that the server's libraries work, including the store and sign-in, and say nothing of
running out of time, memory or stack. Only pricing a ride is proved never to crash. They start from an empty
store, and assume that the built-in time zone data stays the same (see [Upgrading](#upgrading)).

## Settings

| Setting | What it does |
|-|-|
| `HOST`, `PORT` | The server listens there, or on 127.0.0.1:8080 |
| `DATA` | It saves its data in that folder, or in data/ |
| `TIME_ZONE` | A name such as `Europe/Paris` says when a month begins, in place of UTC. It's saved, so later starts needn't set it. Once there's a tariff, the server won't start with another |
| `OPERATOR_NAME`, `OPERATOR_PASSWORD` | The first start fails without them, and later ones need neither. The password is only the account's first, so setting another changes nothing |
| `STET_MEMORY` | The server may use that much memory, or all of the machine's |

## Routes

| Route | Who | What it does |
|-|-|-|
| `POST /join`, `/login`, `/logout` | Anyone | Accounts. Joining returns the rider's `id`, which docks use |
| `POST /password` | Rider or operator | Takes `password` and `new_password`, ends all of the account's tokens, and returns a new one |
| `GET /tariffs` | Operator | Each month for which prices were set, past or future, oldest first, as `{"months": ["2026-11", …]}` |
| `GET /tariffs/:month` | Anyone | The prices in force that month |
| `PUT /tariffs/:month` | Operator | Sets the prices from that month on |
| `GET /docks` | Operator | Each dock that has a working key, and when that was issued |
| `POST`, `DELETE /docks/:dock/key` | Operator | Issues a dock's key, which ends any earlier one, or revokes it. Revoking gets 404 `no_key` if there's none |
| `POST /rides` | Dock | Charges a ride: 201, or 200 with the same receipt for a repeat |
| `POST /corrections` | Operator | Voids or shortens a ride: 201, or 200 with the same receipt for a repeat |
| `GET /me/bills/:month` | Rider | Their total, savings, passes, rides and corrections |
| `GET /bills/:month/:rider` | Operator | The same, for any rider |
| `GET /bills/:month?order=&from=&limit=` | Operator | Each rider's total, refunds and number of rides that stand, by id or with `order=highest` by total. Another order gets 400 `bad_order`. Pass a page's `next` as `from`, with the same `order`. Any other gets 400 `bad_from` |
| `GET /healthz` | Anyone | Whether the server is ready |

A refusal looks like `{"error": "id_in_use", "message": "…"}`.

## What a dock has to do

**Keep each report until it has a receipt,** which is a 201, or a 200 for a repeat. The service keeps no
refused report, so a ride that the dock drops is never charged. Sending the same report again is always
safe, with any dock's key and however late. A ride's `id` has to be unique across all docks, and the same
each time that it's reported, so start it with the dock's name.

| Reply | What to do |
|-|-|
| None, 408, 429 or any 5xx | Send it again later, and wait longer after each try |
| 401 `bad_key` | Send it again once the dock has its new key. The old one ends as soon as it's replaced or revoked, even for reports that are under way |
| 422 `in_future` | Send it again once the server's clock has passed the ride's end |
| 409 `no_tariff` | Send it again once the operator has set prices for the ride's month |
| 409 `too_many_rides` | Send it again once the operator has voided a ride in that rider's month |
| 409 `id_in_use` | Mend it first. If the id was used for a different ride, give this one a new id. If it's the same ride with other times, it has been charged, and a new id would charge it twice |
| 422 `unknown_rider` | Mend it first, with the `id` that the rider got on joining |
| 400 `bad_length` | Mend it first, with the ride's real start and end |
| Any other | Keep it, and tell the operator. Send it again once the cause is mended |

A report that's waiting for one of these shouldn't hold up the others, since their order changes no total.

## After a leak

1. **Change the password.** That ends the old one, and every token that the account had:

       city=$(curl -s $api/password --oauth2-bearer $city \
         --json '{"password": "a long password", "new_password": "a brand new password"}' | field token)

2. **If the thief changed it first, replace the operator.** Restart with an `OPERATOR_NAME` that no
   account has had, and a new `OPERATOR_PASSWORD`. Every other operator loses access for good. Then log
   in with the new name. If you can't, nobody's access has changed, and the log has a warning: the name
   may be a rider's or a former operator's, the password may have been refused, or the disk may be full.
3. **Go through `GET /docks`,** since docks' keys outlast both of those steps. Revoke the key of each
   dock that you don't know. If one of yours has an `issued_at` that you can't account for, or its key
   may have been seen, issue it a new key, and do the same for any of yours that's missing. If a thief
   has made so many keys that the list gets 503, restart with a higher `STET_MEMORY`.
4. **If the leak may be older than that list,** look for `POST /docks/:dock/key` in the log's `audit`
   lines, which name each dock that was given a key.
5. **Give each of your docks its new key, and have it send again every report that has no receipt.** Its
   reports have been getting 401 since you or the thief ended its old key, and those rides aren't charged
   until it does. Any that were charged already get their first receipt.
6. **Put the coming months' prices right,** before the next month begins. `GET /tariffs` lists every month
   for which prices were set, however far off. Read each with `GET /tariffs/:month`, and `PUT` your own
   prices for each wrong one that hasn't begun. If this month's are the thief's, set next month's too. A
   month stays in the list, and its prices outlast any that you later set for an earlier month. So go
   through the list whenever you change your prices.
7. **Void the thief's rides.** Check the bills before you collect them, and send `POST /corrections` for
   each ride that a stolen key made up. It may be in any month from the first in `GET /tariffs` until now,
   listed or not, and the thief may have set prices for one that's older than any of yours. If such
   rides filled a rider's month, have the docks send the refused reports again. If one took a real
   ride's id, that ride needs a new one.
8. **Look for the thief's corrections.** The log's `audit` lines for `POST /corrections` say when any
   were sent, but not for which rides. So read the `corrections` on each bill, in old months too, for a
   `made_at` that you can't account for. Don't go by `refunded_cents` alone, since a refund may be 0.
9. **Charge those rides again,** since a correction can't be undone. Have a dock report a voided ride
   under a new id. If the thief shortened one, void it first, and have it reported with its real end,
   which is its `reported_ended_at` unless you'd corrected that. The thief's `reason` stays on the bill,
   so tell the rider to ignore it.

## Limits

- A pass can start at any moment, and passes can overlap. One pass covers a rider's rides even when they
  overlap, however many bikes they have out at once.
- A pass ends with its month, by the city's clocks, so a weekend that straddles two months can cost two.
- A rider's month holds 1,000 rides that stand, and any number of voided ones and corrections. More rides
  are refused, so which of them are charged then depends on the order of the reports.
- A ride lasts from 0 seconds to 366 days, and its id has 1 to 100 bytes.
- A tariff has 1 to 8 fares and up to 8 passes, and a price is at most 100,000,000 cents.
- A charge or a refund is an entry on a bill. No money moves here.
- Bills are kept for good, and all of them are also held in memory, at about 200 bytes a ride. New rides
  get 507 once the data fills three quarters of `STET_MEMORY`.
- In a full month with the tariff that's hardest to search, a report or a correction takes about half a
  second, and other riders' reports don't wait for it. `PROGRAM=tmp/main slow/hardest_month.py`
  measures that, in about two minutes.
- A page of totals has 100 rows, or up to 1,000 with `limit`. With `order=highest`, each reads the whole
  month, which takes about 0.2 seconds for 100,000 riders with a million rides.

## Upgrading

This build opens any earlier build's data, and the rides in it can be corrected. An earlier build may
refuse this one's data, so back up `DATA` first if you may want to go back.

- Keys that were issued before `GET /docks` was added can't be listed. They still work, and can be revoked
  by the dock's name. To get such a dock listed, issue it a new key.
- If an earlier build left several operators, start with the `OPERATOR_NAME` of the one to keep.
- Nothing checks old bills against the proofs. An early build let a month's prices be replaced while the
  clock was set back, and newer time zone data can move a ride near midnight to another month. The ride
  then stays on its bill, and the bill keeps its tariff. It's still proved that each bill stays exact by
  its own tariff, and that no id is charged twice.
