// These tests run the real server on a simulated network, disk and clock.
import json
import server/access_test { Customer }
import server/api_keys
import server/request_search
import server/scenarios {
  Reply, TestClient, anonymous, as_user, checkpoint, day, kill, move_clock, power_loss,
  set_disk_fault, start,
}
import server/two_worlds
import server/verbs { Verbs }
import ./scenes/helpers {
  Rider, change_password, column, correct, cut_power_and_restart, dearer_tariff, end_at,
  expect_charge, expect_refund, expect_refusal, highest, int_column, kill_and_restart, log_in,
  new_dock, new_rider, operator_settings, report, start_as, statement, try_joining, try_login,
  usual_tariff, with_prices, with_scheme, with_server,
}

with scenarios

// Stands in for an earlier build, which kept every operator and had no list of docks.
fn earlier_build() {
  with saved_state.Store = database.open(), slots.Slots = slots.SlotTable.new() {
    members.add_admin_from_env("OPERATOR_NAME", "OPERATOR_PASSWORD", database, operator_role)
    http_config = http.Config { staff_role: operator_role }
    http.serve(
      "127.0.0.1",
      8090,
      http_config,
      sign_in,
      http.coded_errors,
      add_earlier_routes,
      store: database.upkeep(),
    )
  }
}

fn add_earlier_routes(edit router: http.Router<Text>) {
  accounts.add_routes(edit router)
  router.write("POST /docks/:dock/key", issue_unlisted_key)
}

fn issue_unlisted_key(
  operator: http.Staff<Text>,
  request: http.Request,
  dock: Str,
) -> http.Response {
  token = auth.new_token()
  database.write(request, operator, (_, tx) => {
    _ = api_keys.add(edit tx, http.caller_of_staff(operator), dock, token, rights: :team(dock))
    http.json(201, json.object().put("dock", dock).finish()).with_token("key", token)
  })
}

fn either_build() -> u8 {
  if Env.get("BUILD") != "earlier" { return main() }
  earlier_build() catch _ { return 1 }
  0
}

// The scenario upgrades with `start(["BUILD="])`.
fn with_earlier_build(scenario: fn()) {
  scenarios.run(either_build, settings: operator_settings + ["BUILD=earlier"], scenario)
}

test "a key that's older than the list works, and can be revoked or replaced" {
  with_earlier_build(() => {
    (pier, park, ann, city) = (new_dock("pier"), new_dock("park"), new_rider("ann"), log_in("city"))
    start(["BUILD="])
    expect city.put("/tariffs/2027-01", usual_tariff).status() == 200
    expect report(pier, ann.id, "2027-02-10T01:00").status() == 201
    expect report(park, ann.id, "2027-02-10T02:00").status() == 201
    expect city.get("/docks").int_at("docks.size") == 0

    expect city.delete("/docks/pier/key").status() == 204
    _ = new_dock("park")
    expect report(pier, ann.id, "2027-02-10T03:00").status() == 401
    expect report(park, ann.id, "2027-02-10T03:00").status() == 401
    expect column(city.get("/docks"), "docks", "dock") == ["park"]
  })
}

test "nobody else sees a rider's bill" {
  with_scheme((_, dock, ann) => {
    _ = report(dock, ann.id, "2027-02-10T01:00")
    bo = new_rider("bo").client
    expect bo.get("/me/bills/2027-02").int_at("rides.size") == 0
    for (client, status) in [(bo, 403), (dock, 401), (anonymous(), 401)] {
      expect client.get("/bills/2027-02").status() == status
      expect client.get("/bills/2027-02/{ann.id}").status() == status
    }
  })
}

type Secret = ride | correction

// The server runs once with the secret and once without, and Bo and a stranger try every route.
fn expect_only_ann_to_know_of(secret: Secret) {
  two_worlds.run(
    scene => with_prices(scene),
    worlds => {
      (city, dock, ann, bo) = (log_in("city"), new_dock("pier"), new_rider("ann"), new_rider("bo"))
      _ = report(dock, bo.id, "2027-02-10T01:00", id: "{bo.id}-1")
      if secret is :correction {
        _ = report(dock, ann.id, "2027-02-10T01:00", id: "{ann.id}-1")
        _ = correct(city, "{bo.id}-1", :void)
      }

      _ = change_password(bo.client, "ann password", "another password")
      _ = worlds.secretly(
        owner: ann.client,
        outsiders: [bo.client, anonymous()],
        () => match secret {
          :ride => report(dock, ann.id, "2027-02-10T02:00")
          :correction => correct(city, "{ann.id}-1", :void)
        },
      )

      worlds.also_get([
        "/me/bills/2027-02",
        "/bills/2027-02",
        "/bills/2027-02?order=highest",
        "/bills/2027-02/{ann.id}",
        "/tariffs/2027-02",
      ])
    },
  )
}

test "nobody else can tell whether a rider has ridden" {
  set_time_limit(120s)
  expect_only_ann_to_know_of(:ride)
}

test "nobody else can tell whether a rider's ride has been corrected" {
  set_time_limit(120s)
  expect_only_ann_to_know_of(:correction)
}

test "a start with a new operator ends the old one's password and tokens, but no dock's key" {
  with_scheme((thief, dock, ann) => {
    start_as("town", "town password")
    expect thief.post("/docks/thief/key", "").status() == 401
    expect try_login("city", "city password").status() == 401
    expect column(log_in("town").get("/docks"), "docks", "dock") == ["pier"]
    expect report(dock, ann.id, "2027-02-10T01:00").status() == 201
    expect statement(ann, "2027-02").int_at("total_cents") == 300
  })
}

test "a start that names no working operator and can't add one says so, and changes nothing" {
  (name, password) = each(
    ("city", "city password"),
    ("ann", "ann password"),
    ("village", "short"),
    ("village", ""),
    ("no/such name", "a long password"),
  )

  with_server(() => {
    ann = new_rider("ann").client
    start_as("town", "town password")
    town = log_in("town")

    since = checkpoint()
    start_as(name, password)
    expect since.was_logged("nobody's access has changed")
    expect town.get("/docks").status() == 200 and ann.get("/docks").status() == 403
    expect try_login("city", "city password").status() == 401
  })
}

test "whatever fails during the start, there's one operator afterward" {
  set_time_limit(5m)
  with_server(() => {
    city = log_in("city")
    simulate(() => start_as("town", "town password"))
    power_loss()
    start_as("", "")
    expect (try_login("town", "town password").status() == 200)
      == (city.get("/docks").status() == 401)
  })
}

// Runs a scenario on data in which an earlier build has left `city` and `town` as operators.
fn with_two_operators(scenario: fn(TestClient, TestClient)) {
  with_earlier_build(() => {
    start_as("town", "town password")
    scenario(log_in("city"), log_in("town"))
  })
}

test "naming one of an earlier build's operators ends the other's access, for good" {
  with_two_operators((city, town) => {
    start(["BUILD=", "OPERATOR_NAME="])
    expect city.get("/docks").status() == 200 and town.get("/docks").status() == 200

    for name in ["City", "town"] {
      start_as(name, "short")  // The password isn't needed.
      expect city.get("/docks").status() == 200 and town.get("/docks").status() == 401
      expect try_login("city", "city password").status() == 200
      expect try_login("town", "town password").status() == 401
    }
  })
}

test "the server won't start if it can't save the end of another operator's access" {
  with_two_operators((city, town) => {
    kill()
    set_disk_fault(:full)
    since = checkpoint()
    start(["BUILD="])
    expect since.exit_codes() == [1]

    set_disk_fault(:ok)
    start([])
    expect city.get("/docks").status() == 401 and town.get("/docks").status() == 200
  })
}

// `account` is whose name it is, since names that differ only in case are the same.
table DrawnName | spelling: Str      | account: Str {
  city          | "city"             | "city"
  town          | "town"             | "town"
  capitalized   | "Town"             | "town"
  address       | "ops@city.example" | "ops@city.example"
  ann           | "ann"              | "ann"
}

type AccessStep =
  | join(DrawnName)
  | change_password(token: u8, knows_old: Bool, is_long_enough: Bool)
  | restart(name: DrawnName?, is_long_enough: Bool)

type AccessSteps = List<AccessStep> where it.size <= 8

// Someone who may know a password, and the token that they got with it, if it ever worked.
data Credential {
  account: Text,
  password: Text,
  client: TestClient?,
  is_operator: Bool = false,
  works: Bool = false,
}

fn working_credential(login: Reply, account: Str, password: Str, is_operator: Bool) -> Credential {
  Credential {
    account,
    password,
    client: as_user(account).with_login(login),
    is_operator,
    works: true,
  }
}

test "just the passwords and tokens that haven't been replaced work" (steps: AccessSteps) {
  set_time_limit(120s)
  with_server(() => {
    first_login = try_login("city", "city password")
    var known: List<Credential> = [working_credential(first_login, "city", "city password", true)]
    for turn, step in steps {
      match step {
        :join(name) => {
          password = "password number {turn}"
          reply = try_joining(name.spelling, password)
          if known.any(it => it.account == name.account and it.client is not none) {
            expect_refusal(reply, 409, "taken")
          } else {
            known.push(working_credential(reply, name.account, password, false))
          }
        }
        :change_password(token, knows_old, is_long_enough) => {
          by = copy known[Int(token) % known.size]
          password = if is_long_enough { "password number {turn}" } else { "short" }
          old_password = if knows_old { by.password[..] } else { "a wrong password" }
          reply = change_password(by.client else continue, old_password, password)
          if by.works and knows_old and is_long_enough {
            for edit other in known {
              if other.account == by.account { other.works = false }
            }

            known.push(working_credential(reply, by.account, password, by.is_operator))
          } else {
            expect reply.status()
              == if not by.works { 401 } else if is_long_enough { 403 } else { 400 }
            known.push(Credential { account: by.account, password, client: none })
          }
        }
        :restart(drawn, is_long_enough) => {
          password = if is_long_enough { "password number {turn}" } else { "short" }
          power_loss()
          start_as(drawn?.spelling else "", password)
          name = drawn else continue

          theirs = known.filter(it => it.account == name.account and it.client is not none)
          is_added = theirs.is_empty() and is_long_enough
          if is_added or theirs.any(it => it.is_operator and it.works) {
            for edit other in known {
              if other.is_operator and other.account != name.account { other.works = false }
            }
          }

          known.push(
            if is_added {
              working_credential(try_login(name.spelling, password), name.account, password, true)
            } else {
              Credential { account: name.account, password, client: none }
            }
          )
        }
      }

      for it in known {
        client = it.client else continue
        expect client.get("/docks").status()
          == if not it.works { 401 } else if it.is_operator { 200 } else { 403 }
      }
    }

    for it in known {
      expect try_login(it.account, it.password).status() == if it.works { 200 } else { 401 }
    }
  })
}

fn listed_docks(operator: TestClient) -> List<Text> {
  column(operator.get("/docks"), "docks", "dock")
}

test "the operator recovers from a leak, and then collects December's bills" {
  with_scheme((_, pier, ann) => {
    (market, bo, cy) = (new_dock("market"), new_rider("bo"), new_rider("cy"))
    for rider in [ann, bo, cy] {
      expect report(market, rider.id, "2026-11-05T10:00").int_at("charged_cents") == 300
      expect report(pier, rider.id, "2026-12-05T10:00").int_at("charged_cents") == 300
    }

    // The operator changes their password.
    earlier = [log_in("city"), log_in("city")]
    expect_refusal(
      change_password(earlier[0], "wrong", "a brand new password"),
      403,
      "bad_password",
    )
    expect_refusal(change_password(earlier[0], "city password", "short"), 400, "bad_password")
    expect earlier.all(client => client.get("/docks").status() == 200)
    city = as_user("city")
      .with_login(change_password(earlier[0], "city password", "a brand new password"))
    for is_restarted in [false, true] {
      if is_restarted { kill_and_restart() }

      expect city.get("/docks").status() == 200
      expect earlier.all(client => client.get("/docks").status() == 401)
      expect try_login("city", "city password").status() == 401
      expect try_login("city", "a brand new password").status() == 200
    }

    // So does Ann, with a form.
    changed =
      ann.client.post("/password", "password=ann+password&new_password=her+new+password", :form)
    new_ann = as_user("ann").with_login(changed)
    expect changed.text_at("id") == ann.id
    expect statement(ann, "2026-12").status() == 401
    expect new_ann.get("/me/bills/2026-12").int_at("total_cents") == 300
    expect statement(bo, "2026-12").status() == 200
    for client in [pier, anonymous()] {
      expect change_password(client, "her new password", "another password").status() == 401
    }

    // A thief makes a key, and the operator is replaced.
    thief = as_user("thief").with_login(city.post("/docks/thief/key", ""), token_at: "key")
    start_as("town", "town password")
    town = log_in("town")
    expect try_login("city", "a brand new password").status() == 401
    expect city.get("/bills/2026-12").status() == 401
      and city.post("/docks/x/key", "").status() == 401
    late = report(pier, bo.id, "2026-12-09T10:00")
    expect late.status() == 201 and late.int_at("charged_cents") == 300

    // The new operator finds the thief's key, and revokes it.
    expect listed_docks(town) == ["market", "pier", "thief"]
    expect new_ann.get("/docks").status() == 403 and pier.get("/docks").status() == 401
    expect_refusal(town.delete("/docks/Thief/key"), 404, "no_key")
    expect listed_docks(town) == ["market", "pier", "thief"]
    expect town.delete("/docks/thief/key").status() == 204
    expect report(thief, ann.id, "2026-12-10T10:00").status() == 401
    expect listed_docks(town) == ["market", "pier"]
    expect_refusal(town.delete("/docks/thief/key"), 404, "no_key")
    move_clock(1h)
    expect town.post("/docks/pier/key", "").status() == 201
    expect listed_docks(town) == ["market", "pier"]
    expect town.get("/docks").is_time_near("docks.1.issued_at", 0s)

    // None of these starts changes anyone's access.
    for (name, password) in [
      ("city", "city password"),
      ("ann", "city password"),
      ("village", "short"),
      ("", ""),
    ] {
      start_as(name, password)
      expect log_in("town").get("/docks").status() == 200
      expect try_login("city", "city password").status() == 401
      expect try_login("city", "a brand new password").status() == 401
      expect new_ann.get("/docks").status() == 403
    }

    // The operator reads each total once.
    var page = town.get("/bills/2026-12?limit=1")
    next = page.text_at("next")
    novembers = town.get("/bills/2026-11?limit=1").text_at("next")
    for from in [next[..next.size - 1], "nonsense", novembers[..]] {
      expect_refusal(town.get("/bills/2026-12?limit=1&from={from}"), 400, "bad_from")
    }

    start([])
    for i, (rider, cents) in [(ann, 300), (bo, 600), (cy, 300)] {
      if i > 0 {
        page = town.get("/bills/2026-12?limit=1&from={page.text_at("next")}")
      }

      expect column(page, "bills", "rider") == [rider.id]
        and page.int_at("bills.0.total_cents") == cents
    }

    expect page.json_at("next") == "null"
  })
}

// The build at commit 91457b0, the last without corrections, saved this. It has `usual_tariff` from
// 2026-11, and Ann's and Bo's rides as the test above first reports them. Never write it afresh
// with a later build.
const earlier_data: [(Str, [u8])] = embed "../test/before_corrections/"

test "rides that were charged before there were corrections can be corrected" {
  with_saved_data(earlier_data, town => {
    month = "/bills/2026-12"
    dock = as_user("park").with_login(town.post("/docks/park/key", ""), token_at: "key")
    [ann, bo] = column(town.get(month), "bills", "rider") else panic("two riders have bills")
    expect int_column(town.get(month), "bills", "total_cents") == [800, 43_200]
    expect town.get("{month}/{ann}").json_at("corrections") == "[]"

    expect_refund(correct(town, "b1", end_at("2026-12-05T11:00")), 201, 42_600)
    expect_refund(correct(town, "b1", end_at("2026-12-05T10:20")), 201, 300)
    expect_refund(correct(town, "a1", :void), 201, 0)
    expect_refund(correct(town, "a4", :void), 201, 200)
    expect_charge(report(dock, ann, "2026-12-05T10:00", id: "a1"), 200, 300)
    expect_charge(report(dock, bo, "2026-12-05T10:00", 3 * day, id: "b1"), 200, 43_200)
    expect_charge(report(dock, ann, "2026-12-05T18:00", id: "a5"), 201, 200)

    // The next start reads what both builds wrote.
    cut_power_and_restart()
    expect_refund(correct(town, "a4", :void), 200, 200)
    expect int_column(town.get(month), "bills", "total_cents") == [800, 300]
    expect int_column(town.get(month), "bills", "refunded_cents") == [200, 42_900]
    anns = town.get("{month}/{ann}")
    expect int_column(anns, "rides", "charged_cents") == [300, 300, 200, 0, 200]
    expect column(anns, "passes", "name") == ["day"]
  })
}

// The build at commit 740e9b6 saved this. It has Ann's and Bo's rides from the test above. On 5
// December, Bo also rides for 90 minutes, and Cy's ride of 100 is shortened to 60. Never write it
// afresh with a later build.
const unnumbered_data: [(Str, [u8])] = embed "../test/before_serials/"

// A scene can't check the real password hashes in saved data, so it needs an operator of its own.
fn with_saved_data(files: [(Str, [u8])], scenario: fn(TestClient)) {
  given: List<Text> = ["DATA=.", "OPERATOR_NAME=town", "OPERATOR_PASSWORD=town password"]
  scenarios.run(main, settings: given, files: files, () => scenario(log_in("town")))
}

test "a pass that an earlier build saved ends with its month too" {
  with_saved_data(unnumbered_data, town => {
    riders = column(town.get("/bills/2026-11"), "bills", "rider")
    bills = riders.map(rider => town.get("/bills/2026-11/{rider}"))
    expect bills.map(bill => bill.int_at("total_cents")) == [800, 800]
    expect bills.flat_map(bill => column(bill, "passes", "valid_until"))
      == ["2026-12-01T00:00:00.000Z", "2026-11-11T18:00:00.000Z"]
  })
}

// The build that saved `unnumbered_data` gave this as its first page's `next`.
const earlier_next = "cXrPkXsibW9udGgiOiIyMDI2LTEyIiwibWFya3MiOlt7InJpZGVyIjoibTA2NjQ3NmM2NzQ1Zm"
  + "E4NDIwYzdjMzIzZjgyZjM1M2U4IiwidG90YWxfY2VudHMiOjkwMCwiYXNfb2YiOiIyMDI3LTAxLTA3VDA4OjM5OjE4"
  + "Ljc0NDU3N1oiLCJyZWZ1bmRlZF9jZW50cyI6NDAwfV19"

test "bills that an earlier build saved keep the places that the first page gave them" {
  with_saved_data(unnumbered_data, town => {
    dock = as_user("park").with_login(town.post("/docks/park/key", ""), token_at: "key")
    expect_refusal(town.get("{highest}&from={earlier_next}"), 400, "bad_from")
    expect int_column(town.get(highest), "bills", "total_cents") == [900, 600, 300]
    [_, cy, ann] = column(town.get(highest), "bills", "rider") else panic("three riders have bills")

    next = town.get("{highest}&limit=1").text_at("next")
    for id in ["b", "c"] { expect correct(town, id, :void).status() == 201 }
    expect_charge(report(dock, ann, "2026-12-10T10:00", 3 * day), 201, 43_200)
    cut_power_and_restart()

    rest = town.get("{highest}&from={next}")
    expect column(rest, "bills", "rider") == [cy, ann]
    expect int_column(rest, "bills", "total_cents") == [0, 43_500]
  })
}

fn with_empty_folder(scenario: fn()) { scenarios.run(main, autostart: false, scenario) }

test "a first start without an operator's name is refused, and a later one isn't" {
  given = each<List<Text>>([], ["OPERATOR_NAME="], ["OPERATOR_PASSWORD=city password"])
  with_empty_folder(() => {
    since = checkpoint()
    start(given)
    expect since.exit_codes() == [2] and since.was_logged("OPERATOR_NAME")
    expect since.output() == "" and try_joining("city", "a stranger's password").end is :refused

    start(operator_settings)
    expect since.output().contains("ready")
    expect log_in("city").put("/tariffs/2026-11", usual_tariff).status() == 200
    start_as("", "")
    expect log_in("city").get("/tariffs").status() == 200
  })
}

table FirstName | text: Str {
  missing       | ""
  blank         | " "
  malformed     | "no/such name"
  city          | "city"
}

data FirstStart { name: FirstName, password_size: Int where 0 <= it <= 13, sets_zone: Bool }
type FirstStarts = List<FirstStart> where it.size <= 5

test "whatever it's started with, the server only serves once it has an operator" (
  starts: FirstStarts,
) {
  set_time_limit(120s)
  with_empty_folder(() => {
    var first_password: Text? = none
    for drawn in starts {
      password = "city password".first_bytes(drawn.password_size)
      since = checkpoint()
      start([
        "OPERATOR_NAME={drawn.name.text}",
        "OPERATOR_PASSWORD={password}",
        if drawn.sets_zone { "TIME_ZONE=Europe/Paris" } else { "TIME_ZONE=" },
      ])

      if anonymous().get("/healthz").end is :refused {
        expect first_password is none and since.exit_codes() == [2] and since.output() == ""
        continue
      }

      first_password = first_password else password
      login = try_login("city", first_password else password)
      expect login.status() == 200
      expect as_user("city").with_login(login).get("/docks").status() == 200
    }
  })
}

// The next two tests find each route by themselves, including any that's added later.
fn set_up_customer(name: Str) -> Customer {
  // The password is changed and then changed back, so that a copy of the first request works.
  away = change_password(new_rider(name).client, "{name} password", "another password")
  back = change_password(as_user(name).with_login(away), "another password", "{name} password")
  rider = Rider { id: back.text_at("id"), client: as_user(name).with_login(back) }
  (spare, city) = (log_in(name), log_in("city"))
  dock = new_dock("dock-{name}")
  _ = report(dock, rider.id, "2027-02-10T08:00", id: "ride of {name}")
  _ = report(dock, new_rider("friend-of-{name}").id, "2027-02-10T01:00")
  _ = correct(city, "ride of {name}", end_at("2027-02-10T08:05"), "reason for {name}")
  _ = report(dock, rider.id, "2027-02-11T08:00", id: "wrong ride of {name}")
  _ = correct(city, "wrong ride of {name}", :void, "other reason for {name}")
  _ = statement(rider, "2027-02")
  _ = city.get("/bills/2027-02?from={city.get("/bills/2027-02?limit=1").text_at("next")}")
  ranked = "/bills/2027-02?order=highest"
  _ = city.get("{ranked}&from={city.get("{ranked}&limit=1").text_at("next")}")
  _ = city.get("/bills/2027-02/{rider.id}")
  _ = city.put("/tariffs/2027-06", dearer_tariff)
  _ = city.get("/tariffs")
  Customer {
    people: [rider.client],
    leavers: [(spare, spare.new_request("POST", "/logout", ""))],
    staff: [city],
    staff_only: [
      "/bills/*",
      "/docks/*",
      "POST /corrections",
      "GET /tariffs",
      "PUT /tariffs/:month",
    ],
  }
}

test "each route keeps riders apart" {
  set_time_limit(5m)
  access_test.run(scene => with_prices(scene), set_up_customer, [
    :shared("GET /tariffs/:month"),  // Prices are public.
    :untested("POST /rides"),        // Only docks may send it, which a scenario above tests.
  ])
}

// This fails if a generated request breaks a rule in state.stet, causes a panic or gets a 500.
test "no sequence of requests breaks a rule" (seed: request_search.Seed) {
  set_time_limit(5m)
  request_search.run(scene => with_prices(scene), seed, name => {
    var customer = set_up_customer(name)
    dock = new_dock("other-dock-{name}")
    _ = report(dock, new_rider("other-{name}").id, "2027-02-10T01:00")
    customer.people.push(dock)
    customer
  })
}
