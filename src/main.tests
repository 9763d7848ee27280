// These tests run the real server on a simulated network, disk and clock. Each starts on Monday
// 2027-03-01, just after 09:00 UTC.
import server/scenarios { TestClient, anonymous, as_user, day, wait }

with scenarios

const operator_settings: List<Text> = ["OPERATOR_NAME=city", "OPERATOR_PASSWORD=city password"]

const usual_tariff = `{"fares":[{"name":"single","price_cents":300,"included_minutes":30}],`
  + `"passes":[{"name":"day","price_cents":800,"included_minutes":60,"valid_minutes":1440}],`
  + `"extra_minute_cents":10}`

fn with_server(scenario: fn()) { scenarios.run(main, settings: operator_settings, scenario) }

fn sign_up(name: Str) -> TestClient {
  as_user(name).with_login(anonymous().post("/join", "name={name}&password={name}+password", :form))
}

fn log_in(name: Str) -> TestClient {
  as_user(name)
    .with_login(anonymous().post("/login", "name={name}&password={name}+password", :form))
}

test "only the operator sets prices" {
  with_server(() => {
    expect anonymous().put("/tariffs/2027-03", usual_tariff).status() == 401
    expect sign_up("ann").put("/tariffs/2027-03", usual_tariff).status() == 403
    expect log_in("city").put("/tariffs/2027-03", usual_tariff).body == usual_tariff
  })
}

test "a tariff that makes no sense is refused" {
  (good, bad) = each(
    (`"price_cents":300`, `"price_cents":-1`),
    (`"price_cents":300`, `"price_cents":2.5`),
    (`"valid_minutes":1440`, `"valid_minutes":0`),
    (`"name":"day"`, `"name":"single"`),
    (`{"name":"single","price_cents":300,"included_minutes":30}`, ""),
  )

  with_server(() => {
    expect log_in("city").put("/tariffs/2027-03", usual_tariff.replace(good, bad)).status() == 400
  })
}

const dearer_tariff = usual_tariff.replace("300", "350")

fn single_fare_in(month: Str) -> Int {
  anonymous().get("/tariffs/{month}").int_at("fares.0.price_cents")
}

test "a tariff is in force until the next one" {
  with_server(() => {
    city = log_in("city")
    expect city.put("/tariffs/2027-03", usual_tariff).status() == 200
    expect city.put("/tariffs/2027-05", dearer_tariff).status() == 200
    expect anonymous().get("/tariffs/2027-02").status() == 404
    expect single_fare_in("2027-04") == 300 and single_fare_in("2028-01") == 350
  })
}

test "prices can change until their month begins" {
  with_server(() => {
    city = log_in("city")
    expect city.put("/tariffs/2027-02", usual_tariff).status() == 200
    expect city.put("/tariffs/2027-02", dearer_tariff).status() == 409
    expect city.put("/tariffs/2027-03", dearer_tariff).status() == 409
    expect city.put("/tariffs/2027-04", usual_tariff).status() == 200
    expect city.put("/tariffs/2027-04", dearer_tariff).status() == 200

    wait(31 * day)
    expect log_in("city").put("/tariffs/2027-04", usual_tariff).status() == 409
    expect single_fare_in("2027-03") == 300 and single_fare_in("2027-04") == 350
  })
}

test "a month begins by the city's clocks" {
  scenarios.run(main, settings: operator_settings + ["TIME_ZONE=Asia/Tokyo"], () => {
    expect log_in("city").put("/tariffs/2027-03", usual_tariff).status() == 200

    wait(30 * day + 7h)  // It's 16:00 on March 31 in UTC, and 01:00 on April 1 in Tokyo.
    expect log_in("city").put("/tariffs/2027-04", dearer_tariff).status() == 409
  })
}

fn new_dock(name: Str) -> TestClient {
  as_user(name).with_login(log_in("city").post("/docks/{name}/key", ""), token_at: "key")
}

test "only the operator manages docks' keys, and a key can't set prices" {
  with_server(() => {
    // A key doesn't sign in at all on a route that isn't for docks.
    for (client, status) in [(sign_up("ann"), 403), (new_dock("pier"), 401)] {
      expect client.post("/docks/pier/key", "").status() == status
      expect client.delete("/docks/pier/key").status() == status
      expect client.put("/tariffs/2027-03", usual_tariff).status() == status
    }
  })
}
