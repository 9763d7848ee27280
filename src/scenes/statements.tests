// A rider's statement for a month, and how long its passes are shown as valid.
import server/scenarios { TestClient }
import ./helpers {
  Rider, column, expect_charge, expect_december, int_column, log_in, new_dock, new_rider, report,
  statement, usual_tariff, with_scheme, with_server,
}

with scenarios

test "a rider sees the passes that they earned" {
  with_scheme((city, dock, ann) => {
    _ = report(dock, ann.id, "2027-02-20T08:00", id: "c")
    _ = report(dock, ann.id, "2027-02-10T17:00", 65m, id: "b")
    _ = report(dock, ann.id, "2027-02-10T08:00", id: "a")

    bill = statement(ann, "2027-02")
    expect bill.int_at("total_cents") == 1150 and bill.int_at("saved_cents") == 100
    expect bill.json_at("passes")
      == `[{"name":"day","valid_from":"2027-02-10T08:00:00.000Z",`
        + `"valid_until":"2027-02-11T08:00:00.000Z","price_cents":800}]`
    expect bill.json_at("rides.1")
      == `{"id":"b","started_at":"2027-02-10T17:00:00.000Z",`
        + `"ended_at":"2027-02-10T18:05:00.000Z","minutes":65,"pass":"day","cost_cents":50,`
        + `"charged_cents":650}`
    expect bill.text_at("rides.2.fare") == "single" and bill.int_at("rides.2.cost_cents") == 300
    expect city.get("/bills/2027-02/{ann.id}").body == bill.body
  })
}

test "a pass that would only cost as much as the fares isn't shown until it saves something" {
  with_scheme((_, dock, ann) => {
    for hour in [10, 12] {
      expect_charge(report(dock, ann.id, "2026-12-05T{hour}:00", 40m), 201, 400)
    }

    expect_december(ann, 800, 0, [])
    expect column(statement(ann, "2026-12"), "rides", "fare") == ["single", "single"]

    expect_charge(report(dock, ann.id, "2026-12-05T14:00", 1m), 201, 0)
    expect_december(ann, 800, 300, ["day"])
    bill = statement(ann, "2026-12")
    expect bill.text_at("passes.0.valid_from") == "2026-12-05T10:00:00.000Z"
    expect column(bill, "rides", "pass") == ["day", "day", "day"]
  })
}

test "rides are listed by their starts, and those that start together as they were reported" {
  with_scheme((_, dock, ann) => {
    for (id, hour) in [("z", "10"), ("a", "10"), ("m", "09")] {
      _ = report(dock, ann.id, "2026-12-05T{hour}:00", id: id)
    }

    bill = statement(ann, "2026-12")
    expect column(bill, "rides", "id") == ["m", "z", "a"]
    expect int_column(bill, "rides", "charged_cents") == [200, 300, 300]
  })
}

test "a month with no rides has an empty bill, unless it has no prices" {
  with_scheme((city, _, ann) => {
    expect statement(ann, "2027-02").body
      == `{"month":"2027-02","total_cents":0,"saved_cents":0,"passes":[],"rides":[],`
        + `"corrections":[]}`
    expect statement(ann, "2026-10").status() == 404
    expect city.get("/bills/2027-02/nobody").status() == 404
  })
}

// Reports rides at 18:00, 20:00 and 22:00 UTC, which earn a day pass, and returns their charges.
fn ride_all_evening(date: Str, dock: TestClient, rider: Rider) -> List<Int> {
  [18, 20, 22].map(hour => {
    report(dock, rider.id, "{date}T{hour}:00").int_at("charged_cents")
  })
}

test "a pass is shown as valid for its length, or until its month ends" {
  with_scheme((city, dock, ann) => {
    bo = new_rider("bo")
    expect ride_all_evening("2026-11-30", dock, ann) == [300, 300, 200]
    expect_charge(report(dock, ann.id, "2026-12-01T08:00"), 201, 300)
    _ = ride_all_evening("2026-11-10", dock, bo)

    anns = statement(ann, "2026-11")
    expect anns.int_at("total_cents") == 800
    expect anns.json_at("passes")
      == `[{"name":"day","valid_from":"2026-11-30T18:00:00.000Z",`
        + `"valid_until":"2026-12-01T00:00:00.000Z","price_cents":800}]`
    expect city.get("/bills/2026-11/{ann.id}").body == anns.body
    expect column(statement(bo, "2026-11"), "passes", "valid_until") == ["2026-11-11T18:00:00.000Z"]
  })
}

test "a long pass ends at the city's midnight" {
  monthly = `{"name":"month","price_cents":2000,"included_minutes":60,"valid_minutes":43200},`
  with_server("Europe/Paris", () => {
    (city, dock, ann) = (log_in("city"), new_dock("pier"), new_rider("ann"))
    prices = usual_tariff.replace(`"passes":[`, `"passes":[` + monthly)
    expect city.put("/tariffs/2026-11", prices).status() == 200
    for date in 24..=30 { _ = report(dock, ann.id, "2026-11-{date}T10:00") }

    bill = statement(ann, "2026-11")
    expect bill.int_at("total_cents") == 2000
    expect column(bill, "passes", "valid_until") == ["2026-11-30T23:00:00.000Z"]
  })
}

test "a pass ends when the next month begins, even if midnight comes twice or not at all" {
  (zone, month, date, end) = each(
    ("America/Havana", "2026-10", "2026-10-31", "2026-11-01T04:00:00.000Z"),
    ("America/Asuncion", "2023-09", "2023-09-30", "2023-10-01T04:00:00.000Z"),
  )

  with_scheme(zone, month, (_, dock, ann) => {
    _ = ride_all_evening(date, dock, ann)
    expect column(statement(ann, month), "passes", "valid_until") == [end]
  })
}
