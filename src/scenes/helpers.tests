// What the scenes in this folder share. Each other file here has one subject. A scene runs the real
// server on a simulated network, disk and clock, and starts on Monday 2027-03-01, just after 09:00
// UTC.
import json
import time
import server/scenarios { Reply, TestClient, anonymous, as_user, kill, power_loss, start }
import ../entries { Fix }
import ../main

pub const operator_settings: List<Text> = ["OPERATOR_NAME=city", "OPERATOR_PASSWORD=city password"]

pub const usual_tariff = `{"fares":[{"name":"single","price_cents":300,"included_minutes":30}],`
  + `"passes":[{"name":"day","price_cents":800,"included_minutes":60,"valid_minutes":1440}],`
  + `"extra_minute_cents":10}`

pub const dearer_tariff = usual_tariff.replace("300", "350")

// An empty `zone` isn't set, so the server uses UTC.
pub fn with_server(zone: Str = "", scenario: fn()) {
  scenarios.run(main.main, settings: operator_settings + ["TIME_ZONE={zone}"], scenario)
}

pub fn with_prices(zone: Str = "", priced_from: Str = "2026-11", scenario: fn()) {
  with_server(zone, () => {
    expect log_in("city").put("/tariffs/{priced_from}", usual_tariff).status() == 200
    scenario()
  })
}

// The scenario is given the operator, the dock `pier` and the rider Ann.
pub fn with_scheme(
  zone: Str = "",
  priced_from: Str = "2026-11",
  scenario: fn(TestClient, TestClient, Rider),
) {
  with_prices(zone, priced_from, () => scenario(log_in("city"), new_dock("pier"), new_rider("ann")))
}

pub fn kill_and_restart() {
  kill()
  start([])
}

pub fn cut_power_and_restart() {
  power_loss()
  start([])
}

pub fn start_as(name: Str, password: Str) {
  start(["OPERATOR_NAME={name}", "OPERATOR_PASSWORD={password}"])
}

pub fn try_joining(name: Str, password: Str) -> Reply {
  anonymous().post("/join", json.object().put("name", name).put("password", password).finish())
}

pub fn try_login(name: Str, password: Str) -> Reply {
  anonymous().post("/login", json.object().put("name", name).put("password", password).finish())
}

pub data Rider { id: Text, client: TestClient }

// Unless a test changes it, an account's password is its name followed by " password".
pub fn new_rider(name: Str) -> Rider {
  joined = try_joining(name, "{name} password")
  Rider { id: joined.text_at("id"), client: as_user(name).with_login(joined) }
}

pub fn log_in(name: Str) -> TestClient {
  as_user(name).with_login(try_login(name, "{name} password"))
}

pub fn change_password(client: TestClient, password: Str, new_password: Str) -> Reply {
  body = json.object().put("password", password).put("new_password", new_password)
  client.post("/password", body.finish())
}

pub fn new_dock(name: Str) -> TestClient {
  as_user(name).with_login(log_in("city").post("/docks/{name}/key", ""), token_at: "key")
}

// Reads a time in RFC 3339, or one to the minute in UTC, such as "2026-12-05T10:00".
pub fn moment(text: Str) -> Moment {
  time.parse(text) else time.parse("{text}:00Z") else panic("that isn't a time")
}

// Unless it's given an id, a ride with the same rider and start as an earlier one is a repeat.
pub fn report(
  dock: TestClient,
  rider: Str,
  start: Str,
  length: Duration = 20m,
  id: Str? = none,
) -> Reply {
  body = json.object()
    .put("id", id else "{rider}-{start}")
    .put("rider", rider)
    .put("started_at", moment(start))
    .put("ended_at", moment(start) + length)
  dock.post("/rides", body.finish())
}

pub fn end_at(end: Str) -> Fix { :end_at(moment(end)) }

pub fn correct(
  client: TestClient,
  id: Str,
  fix: Fix,
  reason: Str = "The bike didn't lock.",
) -> Reply {
  body = json.object().put("ride", id).put("reason", reason)
  client.post("/corrections", match fix {
    :void => body.put("void", true).finish()
    :end_at(end) => body.put("ended_at", end).finish()
  })
}

pub fn statement(rider: Rider, month: Str) -> Reply { rider.client.get("/me/bills/{month}") }

pub fn single_fare_in(month: Str) -> Int {
  anonymous().get("/tariffs/{month}").int_at("fares.0.price_cents")
}

pub const highest = "/bills/2026-12?order=highest"

pub data Page { address: Text, reply: Reply }

// Reads a month's totals from the `first` address, following each `next` until it's null.
pub fn read_pages(city: TestClient, first: Str) -> List<Page> {
  var pages = List<Page>(), address: Text = first
  loop {
    reply = city.get(address)
    expect reply.status() == 200
    pages.push(Page { address, reply })
    if reply.json_at("next") == "null" { return pages }
    address = "{first}&from={reply.text_at("next")}"
  }
}

// Returns a field of each item in the reply's `list`.
pub fn column(reply: Reply, list: Str, field: Str) -> List<Text> {
  List.filled_by(reply.int_at("{list}.size"), i => reply.text_at("{list}.{i}.{field}"))
}

pub fn int_column(reply: Reply, list: Str, field: Str) -> List<Int> {
  List.filled_by(reply.int_at("{list}.size"), i => reply.int_at("{list}.{i}.{field}"))
}

pub fn expect_refusal(reply: Reply, status: Int, code: Str) {
  expect reply.status() == status and reply.text_at("error") == code
}

pub fn expect_charge(reply: Reply, status: Int, cents: Int) {
  expect reply.status() == status and reply.int_at("charged_cents") == cents
}

pub fn expect_refund(reply: Reply, status: Int, cents: Int) {
  expect reply.status() == status and reply.int_at("refund_cents") == cents
}

pub fn expect_december(rider: Rider, total: Int, saved: Int, passes: [Text]) {
  bill = statement(rider, "2026-12")
  expect bill.int_at("total_cents") == total and bill.int_at("saved_cents") == saved
  expect column(bill, "passes", "name") == passes
}
