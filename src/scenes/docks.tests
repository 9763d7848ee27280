// Issuing, revoking and listing the docks' keys.
import tasks
import time
import server/scenarios { TestClient, anonymous, as_user, checkpoint, move_clock }
import ./helpers {
  column, cut_power_and_restart, expect_refusal, log_in, new_dock, new_rider, report, usual_tariff,
  with_prices, with_scheme, with_server,
}

with scenarios

test "only the operator manages docks' keys, and a key can't set prices" {
  with_server(() => {
    // A key doesn't sign in at all on a route that isn't for docks.
    for (client, status) in [(new_rider("ann").client, 403), (new_dock("pier"), 401)] {
      expect client.get("/docks").status() == status
      expect client.post("/docks/pier/key", "").status() == status
      expect client.delete("/docks/pier/key").status() == status
      expect client.put("/tariffs/2027-03", usual_tariff).status() == status
    }
  })
}

test "only a dock's current key can report a ride" {
  with_scheme((city, dock, ann) => {
    replacement = new_dock("pier")
    for client in [anonymous(), ann.client, city, dock] {
      expect report(client, ann.id, "2027-02-10T01:00").status() == 401
    }

    expect report(replacement, ann.id, "2027-02-10T01:00").status() == 201
    expect city.delete("/docks/pier/key").status() == 204
    expect report(replacement, ann.id, "2027-02-10T02:00").status() == 401
  })
}

test "revoking the key of a dock that has none is refused" {
  with_scheme((city, dock, ann) => {
    expect_refusal(city.delete("/docks/Pier/key"), 404, "no_key")
    expect report(dock, ann.id, "2027-02-10T01:00").status() == 201
    expect city.delete("/docks/pier/key").status() == 204
    expect_refusal(city.delete("/docks/pier/key"), 404, "no_key")
  })
}

test "the operator's list has each dock and its key's time, and not the key" {
  with_server(() => {
    city = log_in("city")
    expect city.get("/docks").body == `{"docks":[]}`
    expect anonymous().get("/docks").status() == 401

    _ = new_dock("pier")
    listed = city.get("/docks")
    expect listed.is_time_near("docks.0.issued_at", 0s)
    expect listed.body == `{"docks":[{"dock":"pier","issued_at":"TIME"}]}`.replace(
      "TIME",
      listed.text_at("docks.0.issued_at"),
    )
  })
}

// These are easily mistaken for each other. They're in order of name.
table DrawnDock | spelling: Str {
  capitalized   | "Pier"
  prefix        | "pie"
  pier          | "pier"
  spaced        | "pier "
  accented      | "piér"
}

type KeyStep = issue(DrawnDock) | revoke(DrawnDock) | restart
type KeySteps = List<KeyStep> where it.size <= 12

data IssuedKey { dock: DrawnDock, client: TestClient, issued_at: Moment, works: Bool = true }

// Returns whether the dock had a key that worked.
fn end_keys(edit keys: List<IssuedKey>, dock: DrawnDock) -> Bool {
  had_key = keys.any(key => key.dock == dock and key.works)
  for edit key in keys {
    if key.dock == dock { key.works = false }
  }

  had_key
}

test "what the operator is told of docks' keys agrees with which of them work" (steps: KeySteps) {
  set_time_limit(120s)
  with_prices(() => {
    (city, ann) = (log_in("city"), new_rider("ann"))
    var keys = List<IssuedKey>()
    for step in steps {
      match step {
        :issue(dock) => {
          _ = end_keys(edit keys, dock)
          move_clock(1h)
          client = new_dock(dock.spelling.percent_encode())
          keys.push(IssuedKey { dock, client, issued_at: Moment.from_ms(checkpoint().at) })
        }
        :revoke(dock) => {
          reply = city.delete("/docks/{dock.spelling.percent_encode()}/key")
          if end_keys(edit keys, dock) {
            expect reply.status() == 204
          } else {
            expect_refusal(reply, 404, "no_key")
          }
        }
        :restart => cut_power_and_restart()
      }

      for key in keys {
        status = report(key.client, ann.id, "2027-02-10T01:00").status()
        expect if key.works { status is 200 | 201 } else { status == 401 }
      }

      listed = city.get("/docks")
      working = keys.filter(key => key.works).sorted_by(key => Int(key.dock))
      expect column(listed, "docks", "dock") == working.map(key => "{key.dock.spelling}")
      for i, issued_at in column(listed, "docks", "issued_at") {
        expect time.parse(issued_at) is some(at) and 0s <= working[i].issued_at - at < 1s
      }
    }
  })
}

test "whatever fails, a dock is listed just while its key works" {
  with_scheme((city, pier, ann) => {
    _ = simulate(() => tasks.map_index(2, i => {
      if i == 0 { city.delete("/docks/pier/key") } else { city.post("/docks/park/key", "") }
    }))

    listed = column(city.get("/docks"), "docks", "dock")
    expect listed.has("pier") == (report(pier, ann.id, "2027-02-10T01:00").status() == 201)
    expect listed.has("park") == (city.delete("/docks/park/key").status() == 204)
  })
}

test "when keys are issued and revoked together, a dock is listed if one of them works" {
  with_scheme((city, _, ann) => {
    replies = simulate(only: [], () => tasks.map_index(3, i => {
      if i == 1 { city.delete("/docks/pier/key") } else { city.post("/docks/pier/key", "") }
    }))

    keys = [0, 2].map(i => as_user("pier").with_login(replies[i], token_at: "key"))
    expect keys.count(key => report(key, ann.id, "2027-02-10T01:00").status() != 401)
      == city.get("/docks").int_at("docks.size")
  })
}
