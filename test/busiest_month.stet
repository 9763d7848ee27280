// Fills one rider's month on the built server, out of order and from several docks at once, and
// checks that the bill outlasts a kill. Then it does the same with corrections.
import exec
import json { Json }
import settings
import tasks
import time
import web

data Session is Json { id: Text = "", token: Text }
data DockKey is Json { key: Text }
data Report is Json { id: Text, rider: Text, started_at: Moment, ended_at: Moment }
data Receipt is Json { charged_cents: Int }
data Correction is Json { ride: Text, reason: Text, void: Bool? = none, ended_at: Moment? = none }
data Refund is Json { refund_cents: Int }
data Line is Json { name: Text }
data Total is Json { rides: Int, total_cents: Int, refunded_cents: Int }
data Totals is Json { bills: List<Total> }

data Statement is Json {
  total_cents: Int,
  passes: List<Line>,
  rides: List<Receipt>,
  corrections: List<Refund>,
}

const max_rides = 1000
const docks = 4

// The shorter passes include more minutes, so they have to nest inside the longer ones.
const tariff = `{"fares":[{"name":"single","price_cents":300,"included_minutes":30}],"passes":[`
  + `{"name":"day","price_cents":800,"included_minutes":180,"valid_minutes":1440},`
  + `{"name":"week","price_cents":2000,"included_minutes":60,"valid_minutes":10080},`
  + `{"name":"month","price_cents":4000,"included_minutes":45,"valid_minutes":44640}],`
  + `"extra_minute_cents":10}`

// Starts the server, and waits until it says that it's ready.
fn start() -> exec.Child {
  program = settings.program("PROGRAM") else panic("PROGRAM isn't set")
  options = exec.Start {
    output: :pipe,
    error: :discard,
    overrides: exec.any_environment(),
    settings: [
      exec.EnvVar { name: "OPERATOR_NAME", value: "city" },
      exec.EnvVar { name: "OPERATOR_PASSWORD", value: "the city's password" },
    ],
  }

  :started(server) = exec.start(program, options) else panic("the server didn't start")
  if Exec.stream(server, :output)?.next() is none { panic("the server didn't start") }
  server
}

fn signed_in(url: Url, token: Str) -> web.Client {
  web.Client { site: web.site(url), auth: web.bearer_from_secret(copy token, url) }
}

fn id_of(number: Int) -> Text { "{number}".pad_start(100, '0') }

fn start_of(number: Int) -> Moment {
  month = time.parse("2026-01-01T00:00:00Z") else panic("that's a time")
  month + number * 44m
}

// Ride 500 is long enough to be worth a day pass.
fn report(rider: Str, number: Int) -> Text {
  started_at = start_of(number)
  ended_at = started_at + if number == 500 { 170m } else { 20m }
  json.encode(Report { id: id_of(number), rider, started_at, ended_at })
}

// Shortens ride 500 to the others' length, or voids any other.
fn correction(number: Int) -> Text {
  var wanted = Correction { ride: id_of(number), reason: "x".repeat(200) }
  if number == 500 { wanted.ended_at = start_of(number) + 20m } else { wanted.void = true }
  json.encode(wanted)
}

fn main() {
  url = settings.url("URL") else panic("URL isn't set")
  var server = start()
  guest = web.Client { site: web.site(url) }
  operator = guest.post_json<Session>("/login", `{"name":"city","password":"the city's password"}`)
  city = signed_in(url, operator.token)
  _ = city.request("/tariffs/2026-01", web.Request { method: "PUT", body: :json(tariff) })
  dock = signed_in(url, city.post_json<DockKey>("/docks/pier/key", `{}`).key)
  ann = guest.post_json<Session>("/join", `{"name":"ann","password":"a long password"}`)

  charged = tasks.map_index(docks, first => {
    var cents = 0
    for turn in first..max_rides by docks {
      cents += dock.post_json<Receipt>("/rides", report(ann.id, turn * 7 % max_rides)).charged_cents
    }

    cents
  })

  if charged.sum() != 4800 { panic("the charges add up to {charged.sum()}") }

  _ = exec.stop(server, :kill, 0s)
  server = start()
  bill = signed_in(url, ann.token).get_json<Statement>("/me/bills/2026-01")
  if bill.total_cents != 4800 or bill.rides.size != max_rides { panic("a charge is lost") }
  if bill.passes.map(pass => pass.name) != ["month", "day"] { panic("the passes are wrong") }

  // Every tenth ride is corrected, and the day pass is then no longer needed. A rider's corrections
  // take turns, so if all were sent at once, this client would give up on the last.
  refunded = tasks.map_index(docks, first => {
    var cents = 0
    for turn in first..max_rides / 10 by docks {
      cents += city.post_json<Refund>("/corrections", correction(turn * 10)).refund_cents
    }

    cents
  })

  if refunded.sum() != 800 { panic("the refunds add up to {refunded.sum()}") }

  _ = exec.stop(server, :kill, 0s)
  server = start()
  corrected = signed_in(url, ann.token).get_json<Statement>("/me/bills/2026-01")
  if corrected.total_cents != 4000 or corrected.corrections.size != max_rides / 10 {
    panic("a correction is lost")
  }

  if corrected.rides != bill.rides { panic("a charge has changed") }

  highest = city.get_json<Totals>("/bills/2026-01?order=highest&limit=1000")
  if highest.bills != [Total { rides: 901, total_cents: 4000, refunded_cents: 800 }] {
    panic("the month's totals are wrong")
  }

  if exec.stop(server, :term, 10s) is not :exited(0) { panic("the server didn't stop cleanly") }
}
