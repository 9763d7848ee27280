// Starting on what an earlier build left: keys that aren't listed, several operators, and bills
// from before there were corrections or serials.
import json
import server/api_keys
import server/auth
import server/http
import server/members
import server/saved_state
import server/scenarios { TestClient, as_user, checkpoint, day, kill, set_disk_fault, start }
import server/slots
import server/verbs { Verbs }
import ../accounts
import ../main
import ../state { database, operator_role }
import ./helpers {
  column, correct, cut_power_and_restart, end_at, expect_charge, expect_refund, expect_refusal,
  highest, int_column, log_in, new_dock, new_rider, operator_settings, report, start_as, try_login,
  usual_tariff,
}

with scenarios

// Stands in for an earlier build, which kept every operator and had no list of docks.
fn earlier_build() {
  with saved_state.Store = database.open(), slots.Slots = slots.SlotTable.new() {
    members.add_admin_from_env("OPERATOR_NAME", "OPERATOR_PASSWORD", database, operator_role)
    http_config = http.Config { staff_role: operator_role }
    http.serve(
      "127.0.0.1",
      8090,
      http_config,
      earlier_sign_in,
      http.coded_errors,
      add_earlier_routes,
      store: database.upkeep(),
    )
  }
}

fn earlier_sign_in(request: http.SignInRequest) -> auth.SignIn<Text> {
  members.identify_caller(request, database.members())
}

fn add_earlier_routes(edit router: http.Router<Text>) {
  accounts.add_routes(edit router)
  router.write("POST /docks/:dock/key", issue_unlisted_key)
}

fn issue_unlisted_key(
  operator: http.Staff<Text>,
  request: http.Request,
  dock: Str,
) -> http.Response {
  token = auth.new_token()
  database.write(request, operator, (_, tx) => {
    _ = api_keys.add(edit tx, http.caller_of_staff(operator), dock, token, rights: :team(dock))
    http.json(201, json.object().put("dock", dock).finish()).with_token("key", token)
  })
}

fn either_build() -> u8 {
  if Env.get("BUILD") != "earlier" { return main.main() }
  earlier_build() catch _ { return 1 }
  0
}

// The scenario upgrades with `start(["BUILD="])`.
fn with_earlier_build(scenario: fn()) {
  scenarios.run(either_build, settings: operator_settings + ["BUILD=earlier"], scenario)
}

test "a key that's older than the list works, and can be revoked or replaced" {
  with_earlier_build(() => {
    (pier, park, ann, city) = (new_dock("pier"), new_dock("park"), new_rider("ann"), log_in("city"))
    start(["BUILD="])
    expect city.put("/tariffs/2027-01", usual_tariff).status() == 200
    expect report(pier, ann.id, "2027-02-10T01:00").status() == 201
    expect report(park, ann.id, "2027-02-10T02:00").status() == 201
    expect city.get("/docks").int_at("docks.size") == 0

    expect city.delete("/docks/pier/key").status() == 204
    _ = new_dock("park")
    expect report(pier, ann.id, "2027-02-10T03:00").status() == 401
    expect report(park, ann.id, "2027-02-10T03:00").status() == 401
    expect column(city.get("/docks"), "docks", "dock") == ["park"]
  })
}

// Runs a scenario on data in which an earlier build has left `city` and `town` as operators.
fn with_two_operators(scenario: fn(TestClient, TestClient)) {
  with_earlier_build(() => {
    start_as("town", "town password")
    scenario(log_in("city"), log_in("town"))
  })
}

test "naming one of an earlier build's operators ends the other's access, for good" {
  with_two_operators((city, town) => {
    start(["BUILD=", "OPERATOR_NAME="])
    expect city.get("/docks").status() == 200 and town.get("/docks").status() == 200

    for name in ["City", "town"] {
      start_as(name, "short")  // The password isn't needed.
      expect city.get("/docks").status() == 200 and town.get("/docks").status() == 401
      expect try_login("city", "city password").status() == 200
      expect try_login("town", "town password").status() == 401
    }
  })
}

test "the server won't start if it can't save the end of another operator's access" {
  with_two_operators((city, town) => {
    kill()
    set_disk_fault(:full)
    since = checkpoint()
    start(["BUILD="])
    expect since.exit_codes() == [1]

    set_disk_fault(:ok)
    start([])
    expect city.get("/docks").status() == 401 and town.get("/docks").status() == 200
  })
}

// A scene can't check the real password hashes in saved data, so it needs an operator of its own.
fn with_saved_data(files: [(Str, [u8])], scenario: fn(TestClient)) {
  given: List<Text> = ["DATA=.", "OPERATOR_NAME=town", "OPERATOR_PASSWORD=town password"]
  scenarios.run(main.main, settings: given, files: files, () => scenario(log_in("town")))
}

// The build at commit 91457b0, the last without corrections, saved this. It has `usual_tariff` from
// 2026-11, Ann's four short rides on 5 December, a1 to a4, and Bo's ride of three days, b1. Never
// write it afresh with a later build.
const data_before_corrections: [(Str, [u8])] = embed "../../test/before_corrections/"

test "rides that were charged before there were corrections can be corrected" {
  with_saved_data(data_before_corrections, town => {
    month = "/bills/2026-12"
    dock = as_user("park").with_login(town.post("/docks/park/key", ""), token_at: "key")
    [ann, bo] = column(town.get(month), "bills", "rider") else panic("two riders have bills")
    expect int_column(town.get(month), "bills", "total_cents") == [800, 43_200]
    expect town.get("{month}/{ann}").json_at("corrections") == "[]"

    expect_refund(correct(town, "b1", end_at("2026-12-05T11:00")), 201, 42_600)
    expect_refund(correct(town, "b1", end_at("2026-12-05T10:20")), 201, 300)
    expect_refund(correct(town, "a1", :void), 201, 0)
    expect_refund(correct(town, "a4", :void), 201, 200)
    expect_charge(report(dock, ann, "2026-12-05T10:00", id: "a1"), 200, 300)
    expect_charge(report(dock, bo, "2026-12-05T10:00", 3 * day, id: "b1"), 200, 43_200)
    expect_charge(report(dock, ann, "2026-12-05T18:00", id: "a5"), 201, 200)

    // The next start reads what both builds wrote.
    cut_power_and_restart()
    expect_refund(correct(town, "a4", :void), 200, 200)
    expect int_column(town.get(month), "bills", "total_cents") == [800, 300]
    expect int_column(town.get(month), "bills", "refunded_cents") == [200, 42_900]
    anns = town.get("{month}/{ann}")
    expect int_column(anns, "rides", "charged_cents") == [300, 300, 200, 0, 200]
    expect column(anns, "passes", "name") == ["day"]
  })
}

// The build at commit 740e9b6, which had no serials, saved this. Ann earns a day pass on the
// evening of 30 November and rides once in December, and Bo earns one on 10 November. On 5
// December, Bo rides for 90 minutes, and Cy's ride of 100 is shortened to 60. Never write it afresh
// with a later build.
const data_before_serials: [(Str, [u8])] = embed "../../test/before_serials/"

test "a pass that an earlier build saved ends with its month too" {
  with_saved_data(data_before_serials, town => {
    riders = column(town.get("/bills/2026-11"), "bills", "rider")
    bills = riders.map(rider => town.get("/bills/2026-11/{rider}"))
    expect bills.map(bill => bill.int_at("total_cents")) == [800, 800]
    expect bills.flat_map(bill => column(bill, "passes", "valid_until"))
      == ["2026-12-01T00:00:00.000Z", "2026-11-11T18:00:00.000Z"]
  })
}

// The build that saved `data_before_serials` gave this as its first page's `next`.
const next_before_serials =
  "cXrPkXsibW9udGgiOiIyMDI2LTEyIiwibWFya3MiOlt7InJpZGVyIjoibTA2NjQ3NmM2NzQ1Zm"
    + "E4NDIwYzdjMzIzZjgyZjM1M2U4IiwidG90YWxfY2VudHMiOjkwMCwiYXNfb2YiOiIyMDI3LTAxLTA3VDA4OjM5OjE4"
    + "Ljc0NDU3N1oiLCJyZWZ1bmRlZF9jZW50cyI6NDAwfV19"

test "bills that an earlier build saved keep the places that the first page gave them" {
  with_saved_data(data_before_serials, town => {
    dock = as_user("park").with_login(town.post("/docks/park/key", ""), token_at: "key")
    expect_refusal(town.get("{highest}&from={next_before_serials}"), 400, "bad_from")
    expect int_column(town.get(highest), "bills", "total_cents") == [900, 600, 300]
    [_, cy, ann] = column(town.get(highest), "bills", "rider") else panic("three riders have bills")

    next = town.get("{highest}&limit=1").text_at("next")
    for id in ["b", "c"] { expect correct(town, id, :void).status() == 201 }
    expect_charge(report(dock, ann, "2026-12-10T10:00", 3 * day), 201, 43_200)
    cut_power_and_restart()

    rest = town.get("{highest}&from={next}")
    expect column(rest, "bills", "rider") == [cy, ann]
    expect int_column(rest, "bills", "total_cents") == [0, 43_500]
  })
}

// The build at commit e99c9e4 saved this. Ann, Bo and Cy join in that order, and ride from 10:00 on
// 5 December for 60, 100 and 20 minutes, as a, b and c. Never write it afresh with a later build.
const data_with_serials: [(Str, [u8])] = embed "../../test/with_serials/"

// That build gave these as the `next` of a first page with one row, in each order.
const plain_next = "aSLW2G0wNjY0Nzc5ZDMwNTliZDVhZmNlMjAzZGJkYWNjNDkzNw"

const highest_next = "P0_5EnsibW9udGgiOiIyMDI2LTEyIiwiYXNfb2YiOjMsInJpZGVyIjoibTA2NjQ3NzlkMzA5NTIy"
  + "MmU0YzE1NGY3NDI4MTk5ZTQ4IiwiY2VudHMiOjEwMDB9"

test "a `next` keeps its form, and goes on after an upgrade" {
  with_saved_data(data_with_serials, town => {
    month = "/bills/2026-12"
    [ann, bo, cy] = column(town.get(month), "bills", "rider") else panic("three riders have bills")
    expect town.get("{month}?limit=1").text_at("next") == plain_next
    expect town.get("{highest}&limit=1").text_at("next") == highest_next
    expect_refund(correct(town, "a", :void), 201, 600)

    plain = town.get("{month}?from={plain_next}")
    expect column(plain, "bills", "rider") == [bo, cy]
    expect int_column(plain, "bills", "total_cents") == [1000, 300]

    ranked = town.get("{highest}&from={highest_next}")
    expect column(ranked, "bills", "rider") == [ann, cy]
    expect int_column(ranked, "bills", "total_cents") == [0, 300]
  })
}
