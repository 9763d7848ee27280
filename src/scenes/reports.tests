// Docks' reports of rides: what they're charged, repeats, refusals, races and failures.
import tasks
import server/scenarios {
  Reply, becomes_true, day, kill, move_clock, power_loss, set_disk_fault, start, wait,
}
import ./helpers {
  correct, dearer_tariff, expect_charge, expect_december, expect_refund, expect_refusal,
  kill_and_restart, new_dock, new_rider, report, single_fare_in, statement, usual_tariff,
  with_scheme,
}

with scenarios

test "each ride is charged only the increase, and each rider has their own cap" {
  with_scheme((_, dock, ann) => {
    receipts = List.filled_by(4, hour => report(dock, ann.id, "2027-02-10T0{hour}:00"))
    expect receipts.map(receipt => receipt.int_at("charged_cents")) == [300, 300, 200, 0]
    expect report(dock, new_rider("bo").id, "2027-02-10T05:00").int_at("charged_cents") == 300
  })
}

test "a repeated report gets the first receipt, from any dock" {
  with_scheme((_, dock, ann) => {
    first = report(dock, ann.id, "2027-02-10T01:00")
    again = report(new_dock("park"), ann.id, "2027-02-10T01:00")
    expect first.status() == 201 and again.status() == 200 and again.body == first.body
    expect report(dock, ann.id, "2027-02-10T02:00").int_at("charged_cents") == 300
  })
}

test "a repeat is recognized after a restart, to the microsecond" {
  with_scheme((_, dock, ann) => {
    expect report(dock, ann.id, "2027-02-10T08:00:00.000001Z", id: "r").status() == 201
    kill_and_restart()
    expect report(dock, ann.id, "2027-02-10T08:00:00.000001Z", id: "r").status() == 200
  })
}

test "a repeat gets its receipt after the clock is set back" {
  with_scheme((_, dock, ann) => {
    first = report(dock, ann.id, "2027-03-01T08:45", 10m, id: "r")
    move_clock(-20m)
    again = report(dock, ann.id, "2027-03-01T08:45", 10m, id: "r")
    expect again.status() == 200 and again.body == first.body
    expect_refusal(report(dock, ann.id, "2027-03-01T08:45", 10m, id: "new"), 422, "in_future")
  })
}

test "an id can't be used for another rider, month or length" {
  with_scheme((_, dock, ann) => {
    when = "2027-02-10T08:00:00Z"
    expect report(dock, ann.id, when, id: "r").status() == 201
    expect_refusal(report(dock, new_rider("bo").id, when, id: "r"), 409, "id_in_use")
    expect_refusal(report(dock, ann.id, "2027-01-10T08:00", id: "r"), 409, "id_in_use")
    expect_refusal(report(dock, ann.id, when, 11m, id: "r"), 409, "id_in_use")
    expect report(dock, ann.id, "2027-02-10T09:00:00+01:00", id: "r").status() == 200
  })
}

test "a ride that can't be priced is refused, and can be reported again" {
  with_scheme((_, dock, ann) => {
    expect_refusal(report(dock, "nobody", "2027-02-10T08:00", id: "r"), 422, "unknown_rider")
    expect_refusal(report(dock, ann.id, "2027-02-10T08:00", -1s, id: "r"), 400, "bad_length")
    expect_refusal(report(dock, ann.id, "2026-01-01T08:00", 367 * day, id: "r"), 400, "bad_length")
    expect_refusal(report(dock, ann.id, "2027-03-01T09:02", 1m, id: "r"), 422, "in_future")
    expect_refusal(report(dock, ann.id, "2027-03-01T08:00", 70m, id: "r"), 422, "in_future")
    expect_refusal(report(dock, ann.id, "9999-12-31T08:00", id: "r"), 422, "in_future")
    expect_refusal(report(dock, ann.id, "0000-01-01T00:00", id: "r"), 409, "no_tariff")
    expect report(dock, ann.id, "2027-03-01T08:00", 63m, id: "r").status() == 201
  })
}

test "an id has 1 to 100 bytes, and a ride lasts from 0 seconds to 366 days" {
  with_scheme(priced_from: "2025-01", (_, dock, ann) => {
    expect_charge(report(dock, ann.id, "2026-12-05T10:00", 0s, id: "r".repeat(100)), 201, 300)
    for size in [101, 0] {
      expect report(dock, ann.id, "2026-12-05T10:00", 0s, id: "r".repeat(size)).status() == 400
    }

    expect_refusal(report(dock, ann.id, "2025-01-01T00:00", 366 * day + 1s), 400, "bad_length")
    longest = report(dock, ann.id, "2025-01-01T00:00", 366 * day)
    expect_charge(longest, 201, 5_270_400)
    expect longest.text_at("month") == "2025-01"
  })
}

test "a report that has several things wrong is refused for the first" {
  with_scheme((_, dock, ann) => {
    bo = new_rider("bo")
    expect_charge(report(dock, ann.id, "2026-12-05T10:00", id: "r"), 201, 300)
    expect_refusal(report(dock, "nobody", "2099-01-01T10:00", -1m), 400, "bad_length")
    expect_refusal(report(dock, "nobody", "2099-01-01T10:00"), 422, "in_future")
    expect_refusal(report(dock, "nobody", "2026-10-05T10:00", id: "r"), 422, "unknown_rider")
    expect_refusal(report(dock, bo.id, "2026-10-05T10:00", id: "r"), 409, "id_in_use")
    expect_refusal(report(dock, bo.id, "2026-10-05T10:00"), 409, "no_tariff")
  })
}

test "a late ride is priced by its own month's tariff" {
  with_scheme((city, dock, ann) => {
    expect city.put("/tariffs/2027-04", dearer_tariff).status() == 200
    wait(40 * day)
    expect report(dock, ann.id, "2027-03-31T23:59").int_at("charged_cents") == 300
    expect report(dock, ann.id, "2027-04-01T00:00").int_at("charged_cents") == 350
  })
}

// With `only: []` there are no faults, and just the order of the server's tasks changes.
test "rides and repeats that arrive together are each charged once" {
  with_scheme((_, dock, ann) => {
    replies = simulate(
      only: [],
      () => tasks.map_index(8, i => report(dock, ann.id, "2027-02-10T0{i % 4}:00")),
    )
    charged = replies.filter(reply => reply.status() == 201)
    expect charged.size == 4 and replies.count(reply => reply.status() == 200) == 4
    expect charged.map(reply => reply.int_at("charged_cents")).sorted() == [0, 200, 300, 300]
    expect statement(ann, "2027-02").int_at("total_cents") == 800
  })
}

test "when two riders' reports race for one id, only one is charged" {
  with_scheme((_, dock, ann) => {
    riders = [ann, new_rider("bo")]
    statuses = simulate(only: [], () => {
      tasks.map_index(2, i => report(dock, riders[i].id, "2027-02-10T08:00", id: "r").status())
    })

    expect statuses.sorted() == [201, 409]
    expect riders.sum(rider => statement(rider, "2027-02").int_at("total_cents")) == 300
  })
}

// This runs many times, each with a different fault inside `simulate`: a crash, a power loss, a
// full disk or a failed sync, at each write and sync in turn.
test "whatever fails, an acknowledged charge is kept and a retry doesn't charge twice" {
  with_scheme((_, dock, ann) => {
    replies =
      simulate(() => tasks.map_index(3, hour => report(dock, ann.id, "2027-02-10T0{hour}:00")))

    // A dock that got no reply can't tell whether its ride was saved, so it reports it again.
    for hour, reply in replies {
      retry = report(dock, ann.id, "2027-02-10T0{hour}:00")
      if reply.end is :status(201) { expect retry.status() == 200 and retry.body == reply.body }
    }

    bill = statement(ann, "2027-02")
    expect bill.int_at("rides.size") == 3 and bill.int_at("total_cents") == 800
  })
}

// So nothing that `main` does on a later start may depend on being able to save, unless it's ending
// the access of an earlier build's second operator.
test "a restart on a full disk serves what was saved, and charges again once there's room" {
  setting = each(
    "TIME_ZONE=Europe/Paris",
    "TIME_ZONE=",
    "OPERATOR_NAME=town",
    "OPERATOR_PASSWORD=another password",
  )

  with_scheme("Europe/Paris", (city, dock, ann) => {
    expect report(dock, ann.id, "2027-02-10T01:00").status() == 201

    set_disk_fault(:full)
    expect report(dock, ann.id, "2027-02-10T02:00").status() == 507
    if each(true, false) { kill() } else { power_loss() }
    start([setting])
    expect statement(ann, "2027-02").int_at("total_cents") == 300
    expect city.get("/bills/2027-02").int_at("bills.0.total_cents") == 300
    expect single_fare_in("2027-02") == 300

    set_disk_fault(:ok)
    expect becomes_true(5m, () => report(dock, ann.id, "2027-02-10T02:00").status() == 201)
    expect statement(ann, "2027-02").int_at("total_cents") == 600
  })
}

const readme: [u8] = embed "../../README.md"

// Returns what README.md's table tells a dock to do about a refusal, or "" if it has no such row.
fn advice_for(refusal: Reply) -> Text {
  start = "| {refusal.status()} `{refusal.text_at("error")}` |"
  readme.utf8_lossy().lines().first_where(line => line.starts_with(start)) else ""
}

test "a dock whose key is replaced is told to send its reports again, and each is charged once" {
  with_scheme((_, dock, ann) => {
    expect_charge(report(dock, ann.id, "2026-12-05T10:00"), 201, 300)

    rekeyed = new_dock("pier")
    refusal = report(dock, ann.id, "2026-12-05T12:00")
    expect_refusal(refusal, 401, "bad_key")
    expect_december(ann, 300, 0, [])
    expect advice_for(refusal).contains("Send it again")

    expect_charge(report(rekeyed, ann.id, "2026-12-05T10:00"), 200, 300)
    expect_charge(report(rekeyed, ann.id, "2026-12-05T12:00"), 201, 300)
    expect_december(ann, 600, 0, [])
  })
}

// What can keep a real ride from being charged. A full month has a test of its own.
type Obstacle = revoked_key | slow_clock | no_prices | taken_id | wrong_rider | wrong_end

test "a dock that follows README.md gets a refused ride charged in the end, once" {
  obstacle = each(Obstacle.all)
  with_scheme((city, pier, ann) => {
    var dock = pier, id = "r", rider = ann.id, when = "2027-02-10T08:00:00Z", length = 20m
    match obstacle {
      :revoked_key => _ = city.delete("/docks/pier/key")
      :slow_clock => when = "2027-03-01T09:30:00Z"
      :no_prices => when = "2026-10-10T08:00:00Z"
      :taken_id => _ = report(dock, new_rider("bo").id, when, id: id)
      :wrong_rider => rider = "nobody"
      :wrong_end => length = -1m
    }

    advice = advice_for(report(dock, rider, when, length, id: id))
    is_reports_fault = obstacle is :taken_id | :wrong_rider | :wrong_end
    expect advice.contains(if is_reports_fault { "Mend it" } else { "Send it again" })

    match obstacle {
      :revoked_key => dock = new_dock("pier")
      :slow_clock => wait(1h)
      :no_prices => _ = city.put("/tariffs/2026-10", usual_tariff)
      :taken_id => id = "another"
      :wrong_rider => rider = ann.id
      :wrong_end => length = 20m
    }

    for status in [201, 200] {
      expect_charge(report(dock, rider, when, length, id: id), status, 300)
    }

    expect statement(ann, when[..7]).int_at("total_cents") == 300
  })
}

test "voiding a ride makes room for one more in a full month" {
  set_time_limit(5m)
  with_scheme((city, dock, ann) => {
    starts =
      List.filled_by(1000, i => "2026-11-03T{(i / 60).zero_pad(2)}:{(i % 60).zero_pad(2)}:00Z")
    expect starts.sum(start => report(dock, ann.id, start, 1m, id: start).int_at("charged_cents"))
      == 800

    (last, later, latest) = (starts[999], "2026-11-20T10:00:00Z", "2026-11-21T10:00:00Z")
    refusal = report(dock, ann.id, later)
    expect_refusal(refusal, 409, "too_many_rides")
    expect advice_for(refusal).contains("Send it again")
    voided = correct(city, last, :void)
    expect_refund(voided, 201, 0)
    expect voided.text_at("month") == "2026-11"
    expect_charge(report(dock, ann.id, later), 201, 300)
    expect_refusal(report(dock, ann.id, latest), 409, "too_many_rides")
    expect_charge(report(dock, ann.id, last, 1m, id: last), 200, 0)

    bill = statement(ann, "2026-11")
    expect bill.int_at("rides.size") == 1001 and bill.int_at("total_cents") == 1100
    expect city.get("/bills/2026-11").int_at("bills.0.rides") == 1000
  })
}
