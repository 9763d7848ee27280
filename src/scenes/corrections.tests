// Voiding and shortening rides: refunds, repeats, refusals, races and failures.
import tasks
import server/scenarios { Reply, TestClient, anonymous, day, move_clock, wait }
import ../entries { Fix }
import ./helpers {
  Rider, change_password, column, correct, cut_power_and_restart, dearer_tariff, end_at,
  expect_charge, expect_december, expect_refund, expect_refusal, int_column, kill_and_restart,
  log_in, new_rider, read_pages, report, start_as, statement, with_scheme,
}

with scenarios

test "a rider sees each correction of their ride, and its refund" {
  with_scheme((city, dock, ann) => {
    _ = report(dock, ann.id, "2027-02-10T08:00", 90m, id: "r")
    expect correct(city, "r", end_at("2027-02-10T08:40"), "Too long.").body
      == `{"ride":"r","rider":"ID","month":"2027-02","refund_cents":500}`.replace("ID", ann.id)
    wait(1h)
    expect_refund(correct(city, "r", :void, "Not yours."), 201, 400)

    bill = statement(ann, "2027-02")
    expect bill.json_at("rides")
      == `[{"id":"r","started_at":"2027-02-10T08:00:00.000Z",`
        + `"ended_at":"2027-02-10T08:40:00.000Z","reported_ended_at":"2027-02-10T09:30:00.000Z",`
        + `"minutes":40,"void":true,"cost_cents":0,"charged_cents":900}]`
    expect bill.json_at("corrections.0").replace(bill.text_at("corrections.0.made_at"), "TIME")
      == `{"ride":"r","ended_at":"2027-02-10T08:40:00.000Z","reason":"Too long.",`
        + `"made_at":"TIME","refund_cents":500}`
    expect bill.json_at("corrections.1").replace(bill.text_at("corrections.1.made_at"), "TIME")
      == `{"ride":"r","void":true,"reason":"Not yours.","made_at":"TIME","refund_cents":400}`
    expect bill.is_time_near("corrections.0.made_at", -1h)
    expect bill.is_time_near("corrections.1.made_at", 0s)
    expect city.get("/bills/2027-02/{ann.id}").body == bill.body
  })
}

test "a reason has 1 to 200 bytes, unless the correction is a repeat" {
  longest = "é".repeat(100)
  with_scheme((city, dock, ann) => {
    _ = report(dock, ann.id, "2027-02-10T08:00", id: "r")
    bad_reasons: List<Text> = ["", "{longest}."]
    for reason in bad_reasons {
      for id in ["r", "nope"] {
        expect_refusal(correct(city, id, :void, reason), 400, "bad_request")
      }
    }

    expect city.post("/corrections", `{"ride":"r","void":true}`).status() == 400
    expect_refund(correct(city, "r", :void, longest), 201, 300)
    expect_refund(city.post("/corrections", `{"ride":"r","void":true}`), 200, 300)
    for reason in bad_reasons {
      expect_refund(correct(city, "r", :void, reason), 200, 300)
      expect_refusal(correct(city, "r", end_at("2027-02-10T08:05"), reason), 400, "bad_request")
    }

    expect column(statement(ann, "2027-02"), "corrections", "reason") == [longest]
  })
}

test "a correction that isn't plainly one of the two kinds is refused, whatever its ride" {
  with_scheme((city, dock, ann) => {
    for id in ["standing", "voided"] { _ = report(dock, ann.id, "2027-02-10T08:00", id: id) }
    expect_refund(correct(city, "voided", :void), 201, 300)
    before = statement(ann, "2027-02")

    end = `,"ended_at":"2027-02-10T08:05:00Z"`
    unclear: List<Text> = [
      "",
      `,"void":false`,
      `,"void":"true"`,
      `,"void":true` + end,
      `,"void":false` + end,
      `,"void":null` + end,
    ]

    for id in ["standing", "voided", "nope"] {
      for fields in unclear {
        body = `{"ride":"ID","reason":"Why not."FIELDS}`.replace("ID", id).replace("FIELDS", fields)
        expect city.post("/corrections", body).status() == 400
      }
    }

    expect statement(ann, "2027-02").body == before.body
  })
}

test "an id or an end that no ride could have gets the usual refusal" {
  with_scheme((city, dock, ann) => {
    _ = report(dock, ann.id, "2027-02-10T08:00", id: "r")
    for size in [0, 101, 60_000] {
      expect_refusal(correct(city, "r".repeat(size), :void), 404, "unknown_ride")
    }

    expect_refusal(correct(city, "r", end_at("0000-01-01T00:00")), 400, "bad_length")
    expect_refusal(correct(city, "r", end_at("9999-12-31T00:00")), 409, "not_shorter")
  })
}

test "an old month is corrected by its own tariff" {
  with_scheme((_, dock, ann) => {
    for id in ["a", "b"] { _ = report(dock, ann.id, "2027-02-10T08:00", id: id) }
    expect log_in("city").put("/tariffs/2027-04", dearer_tariff).status() == 200
    move_clock(800 * day)
    expect_refund(correct(log_in("city"), "a", :void), 201, 300)
  })
}

test "only the operator corrects a ride" {
  with_scheme((former, dock, ann) => {
    _ = report(dock, ann.id, "2027-02-10T08:00", id: "r")
    start_as("town", "town password")

    // The others aren't told a repeat's answer either.
    for operators_status in [201, 200] {
      for (client, status) in [(ann.client, 403), (dock, 401), (former, 401), (anonymous(), 401)] {
        expect correct(client, "r", :void).status() == status
      }

      expect_refund(correct(log_in("town"), "r", :void), operators_status, 300)
    }
  })
}

// Ann has two rides of 90 minutes, and a short one that starts an hour before them.
fn with_wrong_rides(scenario: fn(TestClient, TestClient, Rider)) {
  with_scheme((city, dock, ann) => {
    for id in ["long", "made up"] { _ = report(dock, ann.id, "2027-02-10T08:00", 90m, id: id) }
    _ = report(dock, ann.id, "2027-02-10T07:00")
    scenario(city, dock, ann)
  })
}

fn mend_or_ride(which: Int, city: TestClient, dock: TestClient, ann: Rider) -> Reply {
  match which {
    0 => correct(city, "long", end_at("2027-02-10T08:20"))
    1 => correct(city, "made up", :void)
    else => report(dock, ann.id, "2027-02-10T09:00")
  }
}

test "corrections, repeats and reports that arrive together are each made once" {
  with_wrong_rides((city, dock, ann) => {
    replies = simulate(only: [], () => tasks.map_index(7, i => {
      if i < 6 { return mend_or_ride(i / 2, city, dock, ann) }
      report(dock, ann.id, "2027-02-10T08:00", 90m, id: "made up")
    }))

    for i in [0, 2, 4] {
      expect [replies[i].status(), replies[i + 1].status()].sorted() == [200, 201]
      expect replies[i].body == replies[i + 1].body
    }

    expect_charge(replies[6], 200, 500)
    bill = statement(ann, "2027-02")
    expect bill.int_at("total_cents") == 800 and bill.int_at("corrections.size") == 2
    expect 1400
        + replies[4].int_at("charged_cents")
        - [0, 2].sum(i => replies[i].int_at("refund_cents"))
      == 800
  })
}

test "when corrections of one ride race, the strongest stands" {
  is_voided = each(true, false)
  with_wrong_rides((city, _, ann) => {
    fixes = [
      end_at("2027-02-10T09:20"),
      end_at("2027-02-10T09:10"),
      if is_voided { Fix.void } else { end_at("2027-02-10T09:05") },
    ]

    replies = simulate(only: [], () => tasks.map_index(3, i => correct(city, "long", fixes[i])))
    expect replies[2].status() == 201 and replies.all(reply => reply.status() is 201 | 409)

    made = replies.filter(reply => reply.status() == 201)
    refunded = if is_voided { 300 } else { 250 }
    expect made.sum(reply => reply.int_at("refund_cents")) == refunded
    expect statement(ann, "2027-02").int_at("total_cents") == 1400 - refunded
    expect statement(ann, "2027-02").int_at("corrections.size") == made.size
  })
}

test "whatever fails, an acknowledged correction is kept and a retry doesn't refund twice" {
  set_time_limit(120s)
  with_wrong_rides((city, dock, ann) => {
    replies = simulate(() => tasks.map_index(3, i => mend_or_ride(i, city, dock, ann)))
    cut_power_and_restart()

    for i, reply in replies {
      retry = mend_or_ride(i, city, dock, ann)
      if reply.end is :status(201) { expect retry.status() == 200 and retry.body == reply.body }
    }

    bill = statement(ann, "2027-02")
    expect bill.int_at("total_cents") == 800 and bill.int_at("rides.size") == 4

    // Each amount depends on the order, but together they take the total from 1,400 to 800.
    refunds = int_column(bill, "corrections", "refund_cents")
    expect refunds.size == 2 and refunds.sum() - bill.int_at("rides.3.charged_cents") == 600
  })
}

test "a thief's corrections that are waiting their turn end with the password" {
  with_wrong_rides((city, _, ann) => {
    thief = log_in("city")
    replies = simulate(only: [], () => tasks.map_index(41, i => {
      if i < 40 {
        return correct(thief, "long", end_at("2027-02-10T08:{59 - i}"))
      }

      expect change_password(city, "city password", "a brand new password").status() == 200
      statement(ann, "2027-02")
    }))

    expect statement(ann, "2027-02").body == replies[40].body
  })
}

// The test above is too long to be run in many orders, and this one isn't.
test "a thief's correction is made before the password changes, or not at all" {
  with_wrong_rides((city, _, ann) => {
    (thief, ids) = (log_in("city"), ["long", "made up"])
    replies = simulate(only: [], () => tasks.map_index(3, i => {
      if i < 2 { return correct(thief, ids[i], :void) }

      expect change_password(city, "city password", "a brand new password").status() == 200
      statement(ann, "2027-02")
    }))

    expect statement(ann, "2027-02").body == replies[2].body
    made = column(replies[2], "corrections", "ride")
    for i, id in ids {
      expect replies[i].status() == if made.has(id) { 201 } else { 401 }
    }
  })
}

test "the operator corrects December's wrong rides, and sees whom to pay back" {
  with_scheme((city, dock, ann) => {
    bo = new_rider("bo")
    for i, cents in [300, 300, 200, 0] {
      expect_charge(report(dock, ann.id, "2026-12-05T{10 + 2 * i}:00", id: "a{i + 1}"), 201, cents)
    }

    expect_charge(report(dock, bo.id, "2026-12-05T10:00", 3 * day, id: "b1"), 201, 43_200)

    // Bo's ride is shortened twice.
    first = correct(city, "b1", end_at("2026-12-05T11:00"), "It didn't lock.")
    expect_refund(first, 201, 42_600)
    expect first.text_at("rider") == bo.id and first.text_at("month") == "2026-12"
    expect_refund(
      correct(city, "b1", end_at("2026-12-05T10:20"), "It was docked sooner."),
      201,
      300,
    )
    again = correct(city, "b1", end_at("2026-12-05T11:00"), "Another reason.")
    expect again.status() == 200 and again.body == first.body
    expect_december(bo, 300, 0, [])
    expect statement(bo, "2026-12").json_at("rides")
      == `[{"id":"b1","started_at":"2026-12-05T10:00:00.000Z",`
        + `"ended_at":"2026-12-05T10:20:00.000Z","reported_ended_at":"2026-12-08T10:00:00.000Z",`
        + `"minutes":20,"fare":"single","cost_cents":300,"charged_cents":43200}]`
    expect column(statement(bo, "2026-12"), "corrections", "reason")
      == ["It didn't lock.", "It was docked sooner."]

    // Two of Ann's are voided.
    expect_refund(correct(city, "a1", :void), 201, 0)
    expect_december(ann, 800, 100, ["day"])
    expect_refund(correct(city, "a4", :void), 201, 200)
    expect_december(ann, 600, 0, [])
    anns = statement(ann, "2026-12")
    expect int_column(anns, "rides", "charged_cents") == [300, 300, 200, 0]
    expect int_column(anns, "rides", "cost_cents") == [0, 300, 300, 0]
    expect anns.json_at("rides.0.void") == "true" and anns.json_at("rides.3.void") == "true"

    // Neither a report nor a restart undoes any of that.
    expect_charge(report(dock, ann.id, "2026-12-05T10:00", id: "a1"), 200, 300)
    expect_december(ann, 600, 0, [])
    expect_charge(report(dock, bo.id, "2026-12-05T10:00", 3 * day, id: "b1"), 200, 43_200)
    expect_december(bo, 300, 0, [])
    expect_refusal(report(dock, bo.id, "2026-12-05T10:00", id: "b1"), 409, "id_in_use")
    expect_refusal(report(dock, bo.id, "2026-12-05T10:00", id: "a1"), 409, "id_in_use")
    expect_charge(report(dock, ann.id, "2026-12-05T18:00", id: "a5"), 201, 200)
    expect_december(ann, 800, 100, ["day"])
    statements = [ann, bo].map(rider => statement(rider, "2026-12").body)
    kill_and_restart()
    expect [ann, bo].map(rider => statement(rider, "2026-12").body) == statements
    expect_refund(correct(city, "a4", :void), 200, 200)

    // Nor does a correction that's refused.
    expect_refusal(correct(city, "nope", :void), 404, "unknown_ride")
    expect_refusal(correct(city, "a1", end_at("2026-12-05T10:10")), 409, "voided")
    expect_refusal(correct(city, "a2", end_at("2026-12-05T11:59")), 400, "bad_length")
    expect_refusal(correct(city, "a2", end_at("2026-12-05T12:20")), 409, "not_shorter")
    expect_refusal(correct(city, "a2", end_at("2026-12-05T12:30")), 409, "not_shorter")
    expect_refusal(correct(city, "b1", end_at("2026-12-05T10:40")), 409, "not_shorter")
    for body in [
      `{"ride":"a2","reason":"","void":true}`,
      `{"ride":"a2","reason":"Wrong.","void":false}`,
      `{"ride":"a2","reason":"Wrong.","void":true,"ended_at":"2026-12-05T12:10:00Z"}`,
      `{"ride":"a2","reason":"Wrong."}`,
    ] {
      expect city.post("/corrections", body).status() == 400
    }

    expect [ann.client, dock, anonymous()].map(client => correct(client, "a2", :void).status())
      == [403, 401, 401]
    expect [ann, bo].map(rider => statement(rider, "2026-12").body) == statements

    // Cy's long ride is shortened before the others are reported, and Di's after.
    (cy, di) = (new_rider("cy"), new_rider("di"))
    expect_charge(report(dock, cy.id, "2026-12-10T08:00", 90m, id: "c1"), 201, 900)
    expect_refund(correct(city, "c1", end_at("2026-12-10T08:20")), 201, 600)
    expect_charge(report(dock, cy.id, "2026-12-10T12:00", id: "c2"), 201, 300)
    expect_charge(report(dock, cy.id, "2026-12-10T14:00", id: "c3"), 201, 200)
    expect_charge(report(dock, di.id, "2026-12-10T08:00", 90m, id: "d1"), 201, 900)
    expect_charge(report(dock, di.id, "2026-12-10T12:00", id: "d2"), 201, 200)
    expect_charge(report(dock, di.id, "2026-12-10T14:00", id: "d3"), 201, 0)
    expect_refund(correct(city, "d1", end_at("2026-12-10T08:20")), 201, 300)
    for rider in [cy, di] { expect_december(rider, 800, 100, ["day"]) }

    // Ed's only ride is voided once the operator has been through the totals.
    ed = new_rider("ed")
    expect_charge(report(dock, ed.id, "2026-12-12T10:00", id: "e1"), 201, 300)
    pages = read_pages(city, "/bills/2026-12?limit=1")
    expect_refund(correct(city, "e1", :void), 201, 300)

    riders = [ann, bo, cy, di, ed].map(rider => rider.id)
    expect pages.map(page => city.get(page.address).text_at("bills.0.rider")) == riders
    totals = city.get("/bills/2026-12")
    expect column(totals, "bills", "rider") == riders
    expect int_column(totals, "bills", "rides") == [3, 1, 3, 3, 0]
    expect int_column(totals, "bills", "total_cents") == [800, 300, 800, 800, 0]
    expect int_column(totals, "bills", "refunded_cents") == [200, 42_900, 600, 300, 300]
  })
}
