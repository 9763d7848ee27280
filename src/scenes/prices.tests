// Setting, reading and listing the months' prices.
import server/scenarios { TestClient, anonymous, day, move_clock, wait }
import ./helpers {
  cut_power_and_restart, dearer_tariff, expect_refusal, kill_and_restart, log_in, new_dock,
  new_rider, report, single_fare_in, usual_tariff, with_scheme, with_server,
}

with scenarios

test "only the operator sets prices" {
  with_server(() => {
    expect anonymous().put("/tariffs/2027-03", usual_tariff).status() == 401
    expect new_rider("ann").client.put("/tariffs/2027-03", usual_tariff).status() == 403
    expect log_in("city").put("/tariffs/2027-03", usual_tariff).body == usual_tariff
  })
}

test "a tariff that makes no sense is refused" {
  (good, bad) = each(
    (`"price_cents":300`, `"price_cents":-1`),
    (`"price_cents":300`, `"price_cents":2.5`),
    (`"valid_minutes":1440`, `"valid_minutes":0`),
    (`"name":"day"`, `"name":"single"`),
    (`{"name":"single","price_cents":300,"included_minutes":30}`, ""),
  )

  with_server(() => {
    expect log_in("city").put("/tariffs/2027-03", usual_tariff.replace(good, bad)).status() == 400
  })
}

fn tariff_with(fares: Int, passes: Int, fare_cents: Int) -> Text {
  fare =
    `{"name":"fare N","price_cents":CENTS,"included_minutes":30}`.replace("CENTS", "{fare_cents}")
  pass = `{"name":"pass N","price_cents":800,"included_minutes":60,"valid_minutes":1440}`
  `{"fares":[FARES],"passes":[PASSES],"extra_minute_cents":10}`
    .replace("FARES", List.filled_by(fares, i => fare.replace("N", "{i}")).join(","))
    .replace("PASSES", List.filled_by(passes, i => pass.replace("N", "{i}")).join(","))
}

test "a tariff has up to eight fares and eight passes, and a fare up to 100,000,000 cents" {
  largest = tariff_with(8, 8, 100_000_000)
  with_scheme((city, _, _) => {
    expect city.put("/tariffs/2030-01", largest).status() == 200
    for (fares, passes, cents) in [(9, 8, 100_000_000), (8, 9, 100_000_000), (8, 8, 100_000_001)] {
      expect city.put("/tariffs/2030-01", tariff_with(fares, passes, cents)).status() == 400
      expect anonymous().get("/tariffs/2030-01").body == largest
    }
  })
}

test "a tariff is in force until the next one" {
  with_server(() => {
    city = log_in("city")
    expect city.put("/tariffs/2027-03", usual_tariff).status() == 200
    expect city.put("/tariffs/2027-05", dearer_tariff).status() == 200
    expect anonymous().get("/tariffs/2027-02").status() == 404
    expect single_fare_in("2027-04") == 300 and single_fare_in("2028-01") == 350
  })
}

test "prices can change until their month begins" {
  with_server(() => {
    city = log_in("city")
    expect city.put("/tariffs/2027-02", usual_tariff).status() == 200
    expect city.put("/tariffs/2027-02", usual_tariff).status() == 200
    expect_refusal(city.put("/tariffs/2027-02", dearer_tariff), 409, "conflict")
    expect city.put("/tariffs/2027-03", dearer_tariff).status() == 409
    expect city.put("/tariffs/2027-04", usual_tariff).status() == 200
    expect city.put("/tariffs/2027-04", dearer_tariff).status() == 200

    wait(31 * day)
    expect log_in("city").put("/tariffs/2027-04", usual_tariff).status() == 409
    expect single_fare_in("2027-03") == 300 and single_fare_in("2027-04") == 350
  })
}

test "setting the clock back doesn't reopen the prices that a ride was charged by" {
  month = each("2027-04", "2027-05")
  with_scheme((_, dock, ann) => {
    move_clock(62 * day)
    expect report(dock, ann.id, "2027-05-01T08:00").int_at("charged_cents") == 300

    move_clock(-62 * day)
    expect log_in("city").put("/tariffs/{month}", dearer_tariff).status() == 409
    expect log_in("city").put("/tariffs/2027-06", dearer_tariff).status() == 200

    move_clock(62 * day)
    bo = new_rider("bo")
    expect report(dock, bo.id, "2027-05-01T08:00").int_at("charged_cents") == 300
  })
}

test "the operator alone lists each month for which prices were set" {
  with_server(() => {
    city = log_in("city")
    empty = city.get("/tariffs")
    expect empty.status() == 200 and empty.body == `{"months":[]}`

    for month in ["2026-11", "2029-07", "2028-01", "1999-01", "2029-07"] {
      expect city.put("/tariffs/{month}", usual_tariff).status() == 200
    }

    expect city.put("/tariffs/2026-12", usual_tariff).status() == 409
    for _ in 0..2 {
      expect city.get("/tariffs").body == `{"months":["1999-01","2026-11","2028-01","2029-07"]}`
      kill_and_restart()
    }

    expect [new_rider("ann").client, new_dock("pier"), anonymous()].map(
      it => it.get("/tariffs").status()
    ) == [403, 401, 401]
  })
}

// A scene begins in March 2027. These are in order.
table DrawnMonth | text: Str | has_begun: Bool {
  first          | "0000-01" | true
  long_ago       | "1999-01" | true
  last_month     | "2027-02" | true
  this_month     | "2027-03" | true
  next_month     | "2027-04" | false
  autumn         | "2027-10" | false
  far_off        | "2029-07" | false
  last           | "9999-12" | false
}

type PriceStep = set(DrawnMonth, is_dearer: Bool) | restart
type PriceSteps = List<PriceStep> where it.size <= 12

fn priced_months(operator: TestClient) -> List<Text> {
  listed = operator.get("/tariffs")
  expect listed.status() == 200
  List.filled_by(listed.int_at("months.size"), i => listed.text_at("months.{i}"))
}

test "whatever prices a thief sets, the operator finds them and mends those to come" (
  steps: PriceSteps,
) {
  set_time_limit(120s)
  with_server(() => {
    (city, thief) = (log_in("city"), log_in("city"))
    var accepted = List<DrawnMonth>()
    for step in steps {
      match step {
        :set(month, is_dearer) => {
          prices = if is_dearer { dearer_tariff } else { usual_tariff.replace("300", "1") }
          if thief.put("/tariffs/{month.text}", prices).status() == 200 { accepted.push(month) }
        }
        :restart => cut_power_and_restart()
      }

      expect priced_months(city)
        == DrawnMonth.all.filter(month => accepted.has(month)).map(month => "{month.text}")
    }

    // No ride can be older than the first month in the list.
    listed = priced_months(city)
    for month in DrawnMonth.all {
      expect (anonymous().get("/tariffs/{month.text}").status() == 200)
        == (listed.first() is some(oldest) and oldest <= month.text)
    }

    // These are README.md's steps.
    for month in ["2027-04"] + listed.filter(month => month > "2027-04") {
      expect city.put("/tariffs/{month}", usual_tariff).status() == 200
    }

    expect DrawnMonth.all.all(month => month.has_begun or single_fare_in(month.text) == 300)
  })
}
