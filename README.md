# Best Price Ride Capping

An HTTP service that charges pay-as-you-go bike riders what the cheapest mix of passes and single
fares would have cost them in hindsight. Docks report finished rides. After each one, the service
finds the cheapest way to cover that rider's month, and charges only the increase.

A pass can start at any moment, and passes can overlap: if a day pass includes more minutes per ride
than a week pass, a rider may earn both. [NOTES.md](NOTES.md) has the finer rules and open questions.

## Running it

    stet build
    OPERATOR_NAME=city OPERATOR_PASSWORD='a long password' TIME_ZONE=Europe/Paris tmp/main

It listens on `HOST` and `PORT` (127.0.0.1:8080), and saves its data in the folder `DATA` (data/).
All of the data is also held in memory. `TIME_ZONE` (UTC) says when a month begins. Set it before the
first tariff, since it can't change after that.

In another shell, the operator sets prices and gives a dock its key, and a rider joins:

    api=127.0.0.1:8080
    field() { python3 -c "import json, sys; print(json.load(sys.stdin)['$1'])"; }

    city=$(curl -s $api/login --json '{"name": "city", "password": "a long password"}' | field token)
    curl -X PUT $api/tariffs/2026-12 --oauth2-bearer $city --json '{
      "fares": [{"name": "single", "price_cents": 300, "included_minutes": 30}],
      "passes": [{"name": "day", "price_cents": 800, "included_minutes": 60, "valid_minutes": 1440}],
      "extra_minute_cents": 10}'
    dock=$(curl -s -X POST $api/docks/pier/key --oauth2-bearer $city | field key)
    ann=$(curl -s $api/join --json '{"name": "ann", "password": "another long password"}')

Her four rides are charged 300, 300, 200 and 0 cents, and her bill shows a day pass:

    for hour in 10 12 14 16; do
      curl $api/rides --oauth2-bearer $dock --json '{"id": "pier-'$hour'",
        "rider": "'$(echo $ann | field id)'",
        "started_at": "2026-12-05T'$hour':00:00Z", "ended_at": "2026-12-05T'$hour':20:00Z"}'
    done
    curl $api/me/bills/2026-12 --oauth2-bearer $(echo $ann | field token)

## Routes

| Route | Who | What it does |
|-|-|-|
| `POST /join`, `/login`, `/logout` | Anyone | Accounts. Joining returns the rider's `id`, which docks use |
| `GET /tariffs/:month` | Anyone | The prices in force that month |
| `PUT /tariffs/:month` | Operator | Sets the prices from that month on |
| `POST`, `DELETE /docks/:dock/key` | Operator | Issues or revokes a dock's key |
| `POST /rides` | Dock | Charges a ride: 201, or 200 with the same receipt for a repeat |
| `GET /me/bills/:month` | Rider | Their total, savings, passes and rides |
| `GET /bills/:month/:rider` | Operator | The same, for any rider |
| `GET /bills/:month?from=&limit=` | Operator | Each rider's total. Pass a page's `next` as `from` |
| `GET /healthz` | Anyone | Whether the server is ready |

A refusal looks like `{"error": "id_in_use", "message": "…"}`. A dock that gets no reply, a 5xx or
`in_future` should send the same report again later.

## What's proved, and what isn't

[src/promise.stet](src/promise.stet) defines "cheapest". These are **proved** of every stored bill,
whichever routes are called, assuming that the store's library works:
- Its charges add up to what its rides cost with its passes, and no other choice of its tariff's
  passes, starting at any times, would cost less.
- Two bills with the same tariff and rides have the same total, whatever order the rides came in.
- No ride's id is charged twice, on one bill or on two.
- No charge is negative or more than the ride would cost on a single fare, and none is ever changed.

The first rests on one step that's **checked on every call**. The search's price is proved to be no
more than that of any cover, and the passes that it picks are then checked to cost exactly that. If
they didn't, the report would get 500 and nothing would be charged. That they always do is tested,
against a model that tries every way of paying.

**Checked on every change,** and tested: only the operator sets prices, a month's prices stay as they
are once it has begun, and only a dock changes a bill.

**Only tested:** that a report reaches the right rider's bill, month and tariff; what receipts and
statements show; that riders can't see each other's bills; and that charges outlast crashes and disk
failures. test/busiest_month.stet sends the built server a month of 1,000 rides. slow/hardest_month.py
does that with the tariff that's hardest to search, where the last rides take about half a second
each and don't hold up other riders. It takes two minutes, so run it by hand, with `PROGRAM=tmp/main`.
