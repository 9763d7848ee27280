// The city's time zone, which says when a month begins.
import time
import server/scenarios { checkpoint, day, kill, move_clock, start, wait }
import ./helpers {
  dearer_tariff, log_in, moment, new_dock, new_rider, report, statement, usual_tariff, with_prices,
  with_scheme, with_server,
}

with scenarios

test "a ride is in the month when it started, by the city's clocks" {
  with_scheme("Asia/Tokyo", (_, dock, ann) => {
    expect report(dock, ann.id, "2027-01-31T14:55").text_at("month") == "2027-01"
    expect report(dock, ann.id, "2027-01-31T15:00").text_at("month") == "2027-02"
    expect statement(ann, "2027-02").int_at("rides.size") == 1
  })
}

test "a month begins at the city's midnight, in summer time too" {
  (zone, month_before, month, midnight) = each(
    ("Europe/Paris", "2026-02", "2026-03", "2026-02-28T23:00:00Z"),
    ("Europe/Paris", "2026-03", "2026-04", "2026-03-31T22:00:00Z"),
    ("Australia/Sydney", "2026-12", "2027-01", "2026-12-31T13:00:00Z"),
    // The clocks go back that night.
    ("America/New_York", "2026-10", "2026-11", "2026-11-01T04:00:00Z"),
    // They skip its first hour.
    ("America/Asuncion", "2023-09", "2023-10", "2023-10-01T04:00:00Z"),
  )

  with_scheme(zone, "2023-01", (_, dock, ann) => {
    just_before = time.format(moment(midnight) - 1ms)
    expect report(dock, ann.id, just_before).text_at("month") == month_before
    expect report(dock, ann.id, midnight).text_at("month") == month
  })
}

test "a month begins by the city's clocks" {
  with_server("Asia/Tokyo", () => {
    expect log_in("city").put("/tariffs/2027-03", usual_tariff).status() == 200

    wait(30 * day + 7h)  // It's 16:00 on March 31 in UTC, and 01:00 on April 1 in Tokyo.
    expect log_in("city").put("/tariffs/2027-04", dearer_tariff).status() == 409
  })
}

test "prices are fixed at midnight in summer time" {
  with_server("Europe/Paris", () => {
    expect log_in("city").put("/tariffs/2027-03", usual_tariff).status() == 200

    move_clock(30 * day + 12h + 55m)  // It's 21:55 on March 31 in UTC, and 23:55 in Paris.
    expect log_in("city").put("/tariffs/2027-04", dearer_tariff).status() == 200
    move_clock(5m)
    expect log_in("city").put("/tariffs/2027-04", usual_tariff).status() == 409
  })
}

const february_in_tokyo = "2027-01-31T15:00:00Z"

test "a restart with the same time zone, or with none, keeps the saved one" {
  setting = each("TIME_ZONE=Asia/Tokyo", "TIME_ZONE=")  // An empty variable isn't set.
  with_scheme("Asia/Tokyo", (_, dock, ann) => {
    first = report(dock, ann.id, february_in_tokyo, id: "r")

    kill()
    start([setting])
    expect report(dock, ann.id, february_in_tokyo, id: "r").body == first.body
    expect report(dock, ann.id, february_in_tokyo, id: "new").text_at("month") == "2027-02"
  })
}

test "the time zone can be corrected until there are prices" {
  with_server("Europe/Paris", () => {
    kill()
    start(["TIME_ZONE=Asia/Tokyo"])
    expect log_in("city").put("/tariffs/2027-01", usual_tariff).status() == 200
    expect report(new_dock("pier"), new_rider("ann").id, february_in_tokyo).text_at("month")
      == "2027-02"
  })
}

test "the server won't start in another time zone once there are prices" {
  zone = each("UTC", "Europe/Paris", "Mars/Olympus")
  with_prices("Asia/Tokyo", () => {
    kill()
    since = checkpoint()
    start(["TIME_ZONE={zone}"])
    expect since.exit_codes() == [2] and since.was_logged("TIME_ZONE")

    start(["TIME_ZONE="])
    expect report(new_dock("pier"), new_rider("ann").id, february_in_tokyo).text_at("month")
      == "2027-02"
  })
}
