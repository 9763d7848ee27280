// Who the operator is: the first start, replacing them, and recovering from a leak.
import server/scenarios {
  Reply, TestClient, anonymous, as_user, checkpoint, move_clock, power_loss, start,
}
import ../main
import ./helpers {
  change_password, column, expect_refusal, kill_and_restart, log_in, new_dock, new_rider,
  operator_settings, report, start_as, statement, try_joining, try_login, usual_tariff, with_scheme,
  with_server,
}

with scenarios

fn with_empty_folder(scenario: fn()) { scenarios.run(main.main, autostart: false, scenario) }

test "a first start without an operator's name is refused, and a later one isn't" {
  given = each<List<Text>>([], ["OPERATOR_NAME="], ["OPERATOR_PASSWORD=city password"])
  with_empty_folder(() => {
    since = checkpoint()
    start(given)
    expect since.exit_codes() == [2] and since.was_logged("OPERATOR_NAME")
    expect since.output() == "" and try_joining("city", "a stranger's password").end is :refused

    start(operator_settings)
    expect since.output().contains("ready")
    expect log_in("city").put("/tariffs/2026-11", usual_tariff).status() == 200
    start_as("", "")
    expect log_in("city").get("/tariffs").status() == 200
  })
}

table FirstName | text: Str {
  missing       | ""
  blank         | " "
  malformed     | "no/such name"
  city          | "city"
}

data FirstStart { name: FirstName, password_size: Int where 0 <= it <= 13, sets_zone: Bool }
type FirstStarts = List<FirstStart> where it.size <= 5

test "whatever it's started with, the server only serves once it has an operator" (
  starts: FirstStarts,
) {
  set_time_limit(120s)
  with_empty_folder(() => {
    var first_password: Text? = none
    for drawn in starts {
      password = "city password".first_bytes(drawn.password_size)
      since = checkpoint()
      start([
        "OPERATOR_NAME={drawn.name.text}",
        "OPERATOR_PASSWORD={password}",
        if drawn.sets_zone { "TIME_ZONE=Europe/Paris" } else { "TIME_ZONE=" },
      ])

      if anonymous().get("/healthz").end is :refused {
        expect first_password is none and since.exit_codes() == [2] and since.output() == ""
        continue
      }

      first_password = first_password else password
      login = try_login("city", first_password else password)
      expect login.status() == 200
      expect as_user("city").with_login(login).get("/docks").status() == 200
    }
  })
}

test "a start with a new operator ends the old one's password and tokens, but no dock's key" {
  with_scheme((thief, dock, ann) => {
    start_as("town", "town password")
    expect thief.post("/docks/thief/key", "").status() == 401
    expect try_login("city", "city password").status() == 401
    expect column(log_in("town").get("/docks"), "docks", "dock") == ["pier"]
    expect report(dock, ann.id, "2027-02-10T01:00").status() == 201
    expect statement(ann, "2027-02").int_at("total_cents") == 300
  })
}

test "a start that names no working operator and can't add one says so, and changes nothing" {
  (name, password) = each(
    ("city", "city password"),
    ("ann", "ann password"),
    ("village", "short"),
    ("village", ""),
    ("no/such name", "a long password"),
  )

  with_server(() => {
    ann = new_rider("ann").client
    start_as("town", "town password")
    town = log_in("town")

    since = checkpoint()
    start_as(name, password)
    expect since.was_logged("nobody's access has changed")
    expect town.get("/docks").status() == 200 and ann.get("/docks").status() == 403
    expect try_login("city", "city password").status() == 401
  })
}

test "whatever fails during the start, there's one operator afterward" {
  set_time_limit(5m)
  with_server(() => {
    city = log_in("city")
    simulate(() => start_as("town", "town password"))
    power_loss()
    start_as("", "")
    expect (try_login("town", "town password").status() == 200)
      == (city.get("/docks").status() == 401)
  })
}

// `account` is whose name it is, since names that differ only in case are the same.
table DrawnName | spelling: Str      | account: Str {
  city          | "city"             | "city"
  town          | "town"             | "town"
  capitalized   | "Town"             | "town"
  address       | "ops@city.example" | "ops@city.example"
  ann           | "ann"              | "ann"
}

type AccessStep =
  | join(DrawnName)
  | change_password(token: u8, knows_old: Bool, is_long_enough: Bool)
  | restart(name: DrawnName?, is_long_enough: Bool)

type AccessSteps = List<AccessStep> where it.size <= 8

// Someone who may know a password, and the token that they got with it, if it ever worked.
data Credential {
  account: Text,
  password: Text,
  client: TestClient?,
  is_operator: Bool = false,
  works: Bool = false,
}

fn working_credential(login: Reply, account: Str, password: Str, is_operator: Bool) -> Credential {
  Credential {
    account,
    password,
    client: as_user(account).with_login(login),
    is_operator,
    works: true,
  }
}

test "just the passwords and tokens that haven't been replaced work" (steps: AccessSteps) {
  set_time_limit(120s)
  with_server(() => {
    first_login = try_login("city", "city password")
    var known: List<Credential> = [working_credential(first_login, "city", "city password", true)]
    for turn, step in steps {
      match step {
        :join(name) => {
          password = "password number {turn}"
          reply = try_joining(name.spelling, password)
          if known.any(it => it.account == name.account and it.client is not none) {
            expect_refusal(reply, 409, "taken")
          } else {
            known.push(working_credential(reply, name.account, password, false))
          }
        }
        :change_password(token, knows_old, is_long_enough) => {
          by = copy known[Int(token) % known.size]
          password = if is_long_enough { "password number {turn}" } else { "short" }
          old_password = if knows_old { by.password[..] } else { "a wrong password" }
          reply = change_password(by.client else continue, old_password, password)
          if by.works and knows_old and is_long_enough {
            for edit other in known {
              if other.account == by.account { other.works = false }
            }

            known.push(working_credential(reply, by.account, password, by.is_operator))
          } else {
            expect reply.status()
              == if not by.works { 401 } else if is_long_enough { 403 } else { 400 }
            known.push(Credential { account: by.account, password, client: none })
          }
        }
        :restart(drawn, is_long_enough) => {
          password = if is_long_enough { "password number {turn}" } else { "short" }
          power_loss()
          start_as(drawn?.spelling else "", password)
          name = drawn else continue

          theirs = known.filter(it => it.account == name.account and it.client is not none)
          is_added = theirs.is_empty() and is_long_enough
          if is_added or theirs.any(it => it.is_operator and it.works) {
            for edit other in known {
              if other.is_operator and other.account != name.account { other.works = false }
            }
          }

          known.push(
            if is_added {
              working_credential(try_login(name.spelling, password), name.account, password, true)
            } else {
              Credential { account: name.account, password, client: none }
            }
          )
        }
      }

      for it in known {
        client = it.client else continue
        expect client.get("/docks").status()
          == if not it.works { 401 } else if it.is_operator { 200 } else { 403 }
      }
    }

    for it in known {
      expect try_login(it.account, it.password).status() == if it.works { 200 } else { 401 }
    }
  })
}

fn listed_docks(operator: TestClient) -> List<Text> {
  column(operator.get("/docks"), "docks", "dock")
}

test "the operator recovers from a leak, and then collects December's bills" {
  with_scheme((_, pier, ann) => {
    (market, bo, cy) = (new_dock("market"), new_rider("bo"), new_rider("cy"))
    for rider in [ann, bo, cy] {
      expect report(market, rider.id, "2026-11-05T10:00").int_at("charged_cents") == 300
      expect report(pier, rider.id, "2026-12-05T10:00").int_at("charged_cents") == 300
    }

    // The operator changes their password.
    earlier = [log_in("city"), log_in("city")]
    expect_refusal(
      change_password(earlier[0], "wrong", "a brand new password"),
      403,
      "bad_password",
    )
    expect_refusal(change_password(earlier[0], "city password", "short"), 400, "bad_password")
    expect earlier.all(client => client.get("/docks").status() == 200)
    city = as_user("city")
      .with_login(change_password(earlier[0], "city password", "a brand new password"))
    for is_restarted in [false, true] {
      if is_restarted { kill_and_restart() }

      expect city.get("/docks").status() == 200
      expect earlier.all(client => client.get("/docks").status() == 401)
      expect try_login("city", "city password").status() == 401
      expect try_login("city", "a brand new password").status() == 200
    }

    // So does Ann, with a form.
    changed =
      ann.client.post("/password", "password=ann+password&new_password=her+new+password", :form)
    new_ann = as_user("ann").with_login(changed)
    expect changed.text_at("id") == ann.id
    expect statement(ann, "2026-12").status() == 401
    expect new_ann.get("/me/bills/2026-12").int_at("total_cents") == 300
    expect statement(bo, "2026-12").status() == 200
    for client in [pier, anonymous()] {
      expect change_password(client, "her new password", "another password").status() == 401
    }

    // A thief makes a key, and the operator is replaced.
    thief = as_user("thief").with_login(city.post("/docks/thief/key", ""), token_at: "key")
    start_as("town", "town password")
    town = log_in("town")
    expect try_login("city", "a brand new password").status() == 401
    expect city.get("/bills/2026-12").status() == 401
      and city.post("/docks/x/key", "").status() == 401
    late = report(pier, bo.id, "2026-12-09T10:00")
    expect late.status() == 201 and late.int_at("charged_cents") == 300

    // The new operator finds the thief's key, and revokes it.
    expect listed_docks(town) == ["market", "pier", "thief"]
    expect new_ann.get("/docks").status() == 403 and pier.get("/docks").status() == 401
    expect_refusal(town.delete("/docks/Thief/key"), 404, "no_key")
    expect listed_docks(town) == ["market", "pier", "thief"]
    expect town.delete("/docks/thief/key").status() == 204
    expect report(thief, ann.id, "2026-12-10T10:00").status() == 401
    expect listed_docks(town) == ["market", "pier"]
    expect_refusal(town.delete("/docks/thief/key"), 404, "no_key")
    move_clock(1h)
    expect town.post("/docks/pier/key", "").status() == 201
    expect listed_docks(town) == ["market", "pier"]
    expect town.get("/docks").is_time_near("docks.1.issued_at", 0s)

    // None of these starts changes anyone's access.
    for (name, password) in [
      ("city", "city password"),
      ("ann", "city password"),
      ("village", "short"),
      ("", ""),
    ] {
      start_as(name, password)
      expect log_in("town").get("/docks").status() == 200
      expect try_login("city", "city password").status() == 401
      expect try_login("city", "a brand new password").status() == 401
      expect new_ann.get("/docks").status() == 403
    }

    // The operator reads each total once.
    var page = town.get("/bills/2026-12?limit=1")
    next = page.text_at("next")
    novembers = town.get("/bills/2026-11?limit=1").text_at("next")
    for from in [next[..next.size - 1], "nonsense", novembers[..]] {
      expect_refusal(town.get("/bills/2026-12?limit=1&from={from}"), 400, "bad_from")
    }

    start([])
    for i, (rider, cents) in [(ann, 300), (bo, 600), (cy, 300)] {
      if i > 0 {
        page = town.get("/bills/2026-12?limit=1&from={page.text_at("next")}")
      }

      expect column(page, "bills", "rider") == [rider.id]
        and page.int_at("bills.0.total_cents") == cents
    }

    expect page.json_at("next") == "null"
  })
}
